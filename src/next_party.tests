// The tests of n: when it asks first, where it goes, what it skips, and the wait for a party.
import extra/term_ui as ui
import extra/tui { Key }
import ./driving {
  enter_solution, first_win, keys_but_q, press, render, screen_after, screen_with_music, stops_on,
  with_arrows,
}
import ./party { Party }
import ./reading
import ./samples { music_of }

test "n asks before it throws away a plan" {
  expect screen_after("n").contains("level 1, party 2")
  expect screen_after(stops_on([2]) + "n").contains("Press n again")
  expect screen_after(stops_on([2]) + "n>n").contains("level 1, party 1")
  expect screen_after(stops_on([2]) + "nn").contains("level 1, party 2")
}

test "after a look at the help, n warns her afresh" {
  warning = "Press n again to give up this plan and go to a new party."
  var app = App.new(1, 1)
  warned = press(edit app, stops_on([2, 4, 6, 8]) + "n")
  expect warned.contains(warning)
  expect not press(edit app, "? ").contains(warning)
  expect press(edit app, "n") == warned
  expect press(edit app, "n").contains("level 1, party 2 ")
}

test "a win is celebrated, and n then goes up a level" {
  expect screen_after(first_win).contains("HOORAY!")
  expect screen_after(first_win + "n").contains("level 2, party 2")
}

test "a win that she has rewound isn't celebrated, but n still goes up a level without asking" {
  rewound = first_win + "r"
  expect not screen_after(rewound).contains("HOORAY!")
  expect screen_after("{rewound}n").contains("level 2, party 2 ")
}

test "n twice after a win goes on twice, where parties are quick to find" {
  keys = first_win + "nn"
  expect screen_after(keys).contains("level 2, party 3 ")
  expect screen_with_music(1, "2-5", keys).contains("level 2, party 3 ")
}

test "the last party of the last level leads to the first of that level" {
  var app = App.new(6, 9999)
  expect enter_solution(edit app).contains("HOORAY!")
  expect press(edit app, "n").contains("level 6, party 1 ")
}

test "after a win at the last level, n keeps the level and the music, with nothing to explain" {
  screen = screen_with_music(6, "2-5", stops_on([5, 8, 12, 14, 17, 21, 23, 25]) + "n")
  expect screen.contains("level 6, party 2 ") and screen.contains("Stop every 2 to 5 beats")

  var by_number = App.new(6, 2, music_of("2-5"))
  expect screen == press(edit by_number, "")
}

test "n carries the music on to the next level" {
  keys = each(stops_on([2, 5, 7, 12]), first_win) + "n"
  screen = screen_with_music(1, "2-5", keys)
  expect screen.contains("level 2, party 2 ") and screen.contains("Stop every 2 to 5 beats")
  expect screen.contains("Gran (-_-)") and not screen.contains("Skipped")
  expect screen_with_music(1, "2-5", keys + stops_on([2, 5, 7, 10, 12])).contains("HOORAY!")
}

test "n carries the music on when she gives up, even if it was the party's own" {
  screen = screen_with_music(2, "3-5", each("nnn", stops_on([2]) + "nnnn"))
  expect screen.contains("level 2, party 4 ") and screen.contains("Stop every 3 to 5 beats")
}

test "n skips the parties that don't suit the music, and says so" {
  screen = screen_with_music(1, "2-3", first_win + "n")
  expect screen.contains("level 2, party 4 ") and screen.contains("Stop every 2 to 3 beats")
  expect screen.contains("Skipped on to party 4, the next that suits this music.")
}

// Types these keys at a party of level 1, and returns the new party's number and the notice.
fn arrival_after(number: PartyNumber, music: Music?, keys: Str) -> (Int, Text?) {
  var app = App.new(1, number, music)
  screen = press(edit app, keys)
  expect screen.contains("level 1, party {app.number} ")
  if app.notice is some(notice) { expect reading.read_commentary(screen).1 == notice }
  (app.number, app.notice)
}

test "n says that it skipped when it goes round past the last number" {
  expect arrival_after(9988, music_of("3-3"), "n")
    == (13, "Skipped on to party 13, the next that suits this music.")
}

test "n passes over the puzzle that she's leaving, and says so" {
  expect arrival_after(141, none, "n")
    == (143, "Skipped on to party 143, so as not to repeat the same puzzle.")
  expect arrival_after(262, music_of("4-4"), "n")
    == (458, "Skipped on to party 458, so as not to repeat the same puzzle.")
}

test "a party that repeats the one before can still be had by its number" {
  var app = App.new(1, 142)
  for (keys, names) in [("", "Amir Bea Cai Dot"), ("n", "Arlo Ben Cora Dev")] {
    expect reading.read_cards(press(edit app, keys)).map(card => card.name).join(" ") == names
  }

  expect app.number == 143 and app.notice is none
}

test "after a win, n stays at the level if no party above suits the music" {
  screen = screen_with_music(1, "1-1", stops_on([1, 2, 3, 4]) + "n")
  expect screen.contains("level 1, party 5 ") and screen.contains("Stop every beat")
}

test "when n stays at the level, it says why, and whether it skipped any parties" {
  (start, number, notice) = each(
    (1, 5, "No party at level 2 suits this music. Skipped on to party 5 at level 1."),
    (108, 121, "No party at level 2 suits this music. Skipped on to party 121 at level 1."),
    (30, 31, "No party at level 2 suits this music, so here's another at level 1."),
  )
  keys = stops_on([1, 2, 3, 4]) + "n"
  expect arrival_after(PartyNumber(start), music_of("1-1"), keys) == (number, "{notice}")
}

const looking = "Looking for a party that suits this music…"

// The next party that suits this music is 874.
fn start_looking(edit session: ui.Session) -> App {
  var app = App.new(6, 867, music_of("3-4"))
  session.send_keys(with_arrows(stops_on([3]) + "nn"))
  expect render(edit session, edit app).contains(looking)
  app
}

test "no key but q does anything while the game looks for a party, or is saved up" (
  keys: [Key; 2],
  commands: [u8; 4],
) {
  var session = ui.Session.new((80, 24))
  var app = start_looking(edit session)
  while render(edit session, edit app).contains(looking) {
    before = copy app
    for key in keys_but_q(commands, keys) { session.send_event(:key(key, :plain)) }
    expect render(edit session, edit app).contains(looking) and app == before
    session.advance(session.next_timeout() else panic("the search has stalled"))
  }

  notice = "Skipped on to party 874, the next that suits this music."
  expect app == App { ..App.new(6, 874, music_of("3-4")), notice }
  expect not session.has_quit() and session.next_timeout() is none
}

test "q quits while the game looks for a party, even after ?" {
  var session = ui.Session.new((80, 24))
  var app = start_looking(edit session)
  session.send_keys(each("q", "?q"))
  _ = render(edit session, edit app)
  expect session.has_quit()
}

test "the search waits while the window is too small, and then carries on" {
  var session = ui.Session.new((80, 24))
  var app = start_looking(edit session)
  for (size, number) in [((60, 20), 867), ((80, 24), 874)] {
    session.resize(size)
    for _ in 0..20 {
      _ = render(edit session, edit app)
      session.advance(1s)
    }

    expect app.number == number
  }
}

test "a search after a win goes up a level, and says that it skipped until the next key" {
  skipped = "Skipped on to party 45, the next that suits this music."
  var app = App.new(5, 3, music_of("2-3")), session = ui.Session.new((80, 24))
  expect press(edit app, stops_on([3, 5, 8, 10, 13, 16, 19])).contains("HOORAY!")

  session.send_keys("n")
  while render(edit session, edit app).contains(looking) {
    session.advance(session.next_timeout() else panic("the search has stalled"))
  }

  screen = press(edit app, "")
  expect screen.contains("level 6, party 45 ") and screen.contains(skipped)
  expect not press(edit app, ">").contains(skipped)
}

// The rest of this file compares n with a plain walk through the numbers.

// All that makes a party the puzzle that it is.
fn essence(party: Party) -> Text {
  habits = party.cards.map(card => "{card.usual} {card.after_win}")
  watchers = party.watchers.map(watcher => Int(watcher)).sorted()
  "{habits} {watchers} {party.shortest} {party.longest}"
}

// The number that n should lead to, and whether a repeat lies on the way.
fn walk_on(left: App, level: Level) -> (Int, Bool) {
  var number: Int = left.number, has_met_repeat = false
  loop {
    number = if number == 9999 { 1 } else { number + 1 }
    offered = App.new(level, number, left.music) catch _ { continue }
    if essence(offered.game.puzzle.party) != essence(left.game.puzzle.party) {
      return (number, has_met_repeat)
    }

    has_met_repeat = true
  }
}

// `level` is the one that she should be taken to.
fn check_next_party(edit app: App, level: Level) {
  (number, has_met_repeat) = walk_on(app, level)
  has_skipped = (number - app.number).floor_mod(9999) != 1
  is_held_back = app.game.is_won() and level == app.level and level < 6
  shut_out = "No party at level 2 suits this music"
  notice: Text? = match (is_held_back, has_skipped, has_met_repeat) {
    (false, false, _) => none
    (false, true, false) => "Skipped on to party {number}, the next that suits this music."
    (false, true, true) => "Skipped on to party {number}, so as not to repeat the same puzzle."
    (true, false, _) => "{shut_out}, so here's another at level 1."
    (true, true, _) => "{shut_out}. Skipped on to party {number} at level 1."
  }

  expected = App { ..App.new(level, number, app.music), notice }
  app.obey(:new_party)
  while app.is_between_parties() {
    if app.activity is :arriving(_) { app.arrive() } else { app.keep_looking() }
  }

  expect (app.number, app.notice) == (expected.number, expected.notice)
  expect app == expected
}

// Level 1 has the fewest different puzzles, above all with music of one length.
test "n skips just repeats and parties that don't suit, and says why" (
  number: PartyNumber,
  music: Music?,
) {
  var app = App.at_or_after(1, number, music) else panic("level 1 has parties for any music")
  for _ in 0..5 { check_next_party(edit app, 1) }
}

test "n goes round from the last number to the first, which isn't a skip" {
  var app = App.new(1, 9999, each(none, Music.read("1-2")))
  check_next_party(edit app, 1)
  expect app.number == 1 and app.notice is none
}

test "a search of several steps goes round too" {
  var app = App.new(5, 9993, Music.read("5-6"))
  check_next_party(edit app, 5)
  expect app.number == 22
}

test "after a win too, n says whenever it has skipped, whatever the music" (number: PartyNumber) {
  set_time_limit(120s)
  for shortest in 1..=6 {
    for longest in shortest..=6 {
      var app = App.at_or_after(1, number, Music { shortest, longest })
        else panic("level 1 has parties for any music")
      _ = enter_solution(edit app)
      check_next_party(edit app, if shortest == longest { 1 } else { 2 })
    }
  }
}
