// Compares n with a plain walk through the numbers.
import ./driving { enter_solution }
import ./party { Party }

// All that makes a party the puzzle that it is.
fn essence(party: Party) -> Text {
  habits = party.cards.map(card => "{card.usual} {card.after_win}")
  watchers = party.watchers.map(watcher => Int(watcher)).sorted()
  "{habits} {watchers} {party.shortest} {party.longest}"
}

// The number that n should lead to, and whether a repeat lies on the way.
fn walk_on(left: App, level: Level) -> (Int, Bool) {
  var seed: Int = left.seed, has_met_repeat = false
  loop {
    seed = if seed == 9999 { 1 } else { seed + 1 }
    offered = App.new(level, seed, left.music) catch _ { continue }
    if essence(offered.game.puzzle.party) != essence(left.game.puzzle.party) {
      return (seed, has_met_repeat)
    }

    has_met_repeat = true
  }
}

// `level` is the one that she should be taken to.
fn check_next_party(edit app: App, level: Level) {
  (seed, has_met_repeat) = walk_on(app, level)
  has_skipped = (seed - app.seed).floor_mod(9999) != 1
  is_held_back = app.game.is_won() and level == app.level and level < 6
  shut_out = "No party at level 2 suits this music"
  notice: Text? = match (is_held_back, has_skipped, has_met_repeat) {
    (false, false, _) => none
    (false, true, false) => "Skipped on to party {seed}, the next that suits this music."
    (false, true, true) => "Skipped on to party {seed}, so as not to repeat the same puzzle."
    (true, false, _) => "{shut_out}, so here's another at level 1."
    (true, true, _) => "{shut_out}. Skipped on to party {seed} at level 1."
  }

  expected = App { ..App.new(level, seed, app.music), notice }
  app.obey(:new_party)
  while app.is_between_parties() {
    if app.activity is :arriving(_) { app.arrive() } else { app.keep_looking() }
  }

  expect (app.seed, app.notice) == (expected.seed, expected.notice)
  expect app == expected
}

// Level 1 has the fewest different puzzles, above all with music of one length.
test "n skips just repeats and parties that don't suit, and says why" (seed: Seed, music: Music?) {
  var app = App.at_or_after(1, seed, music) else panic("level 1 has parties for any music")
  for _ in 0..5 { check_next_party(edit app, 1) }
}

test "n goes round from the last number to the first, which isn't a skip" {
  var app = App.new(1, 9999, each(none, Music.read("1-2")))
  check_next_party(edit app, 1)
  expect app.seed == 1 and app.notice is none
}

test "a search of several steps goes round too" {
  var app = App.new(5, 9993, Music.read("5-6"))
  check_next_party(edit app, 5)
  expect app.seed == 22
}

test "after a win too, n says whenever it has skipped, whatever the music" (seed: Seed) {
  set_time_limit(120s)
  for shortest in 1..=6 {
    for longest in shortest..=6 {
      var app = App.at_or_after(1, seed, Music { shortest, longest })
        else panic("level 1 has parties for any music")
      _ = enter_solution(edit app)
      check_next_party(edit app, if shortest == longest { 1 } else { 2 })
    }
  }
}
