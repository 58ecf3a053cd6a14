// A model of a player who knows only the help page. She reads the cards off the screen, and has to
// be able to foresee everything that the game then shows.
import extra/term_ui as ui
import ./app { App }
import ./puzzle { Level, Seed }
import ./reading { ReadCard, ReadParcel }
import ./view

fn press(edit app: App, keys: Str) -> Text {
  var session = ui.Session.new((80, 24))
  session.send_keys(keys)
  session.render((edit provider) => with ui.View = edit provider { view.show(edit app) }).text()
}

data Foresight { holder: Int = 0, way: Int = 1, waited: Int = 0, winners: List<Int> = [] }

fn Foresight.beat(edit self, cards: [ReadCard]) {
  card = cards[@holder]
  words = if @winners.last() == some(@holder) { card.after_win } else { card.usual }
  @waited += 1
  if words == "clings 1 beat" and @waited <= 1 { return }
  if words == "gloats 2 beats" and @waited <= 2 { return }

  @waited = 0
  if words == "sends it back" { @way = -@way }
  ahead = List.filled_by(cards.size - 1, i => (@holder + (i + 1) * @way).floor_mod(cards.size))
  if words.strip_prefix("throws to ") is some(name) {
    @holder = cards.find_where(other => other.name == name) else panic("there's no {name}")
  } else if words == "skips a child" {
    @holder = ahead[1]
  } else if words == "skips winners" {
    @holder = ahead.first_where(seat => not @winners.has(seat)) else ahead[0]
  } else {
    expect ["passes it on", "sends it back", "clings 1 beat", "gloats 2 beats"].has(words)
    @holder = ahead[0]
  }
}

fn Foresight.stop(edit self) {
  @winners.push(@holder)
  @waited = 0
}

// `first_cards` are the ones that she read at the start.
fn check_circle(screen: Str, first_cards: [ReadCard], now: Foresight, is_won: Bool) {
  cards = reading.read_cards(screen)
  expect cards.size == first_cards.size
  for seat, card in cards {
    first = first_cards[seat]
    expect (card.name, card.usual, card.after_win) == (first.name, first.usual, first.after_win)
    expect card.has_heavy_border == (seat == now.holder)
    expect card.marked_lines == [if now.winners.last() == some(seat) { 1 } else { 0 }]
    expect card.treats == now.winners.count(winner => winner == seat)

    // This face is how she can tell that a child has already begun to cling or gloat.
    expect (card.face == "(>_<)") == (seat == now.holder and now.waited > 0)
  }

  layers = cards.size - now.winners.size
  expect reading.read_parcel(screen, cards) == ReadParcel { seat: now.holder, layers }
  expect reading.read_way(screen) == if is_won { none } else { some(now.way) }
  expect screen.contains("HOORAY!") == is_won
}

// Plays a stretch of music of each length, and checks each screen against her foresight. Returns
// whether the game announced a win.
fn play(edit app: App, lengths: [Int]) -> Bool {
  start = press(edit app, "")
  cards = reading.read_cards(start)
  (shortest, longest) = reading.read_permitted(start)
  var foresight = Foresight {}, is_won = false
  check_circle(start, cards, foresight, is_won)
  for length in lengths {
    for _ in 0..length {
      foresight.beat(cards)
      check_circle(press(edit app, "\x1b[C"), cards, foresight, is_won)
    }

    foresight.stop()
    is_won = Set.of(foresight.winners).size == cards.size
      and lengths.all(other => shortest <= other <= longest)
    check_circle(press(edit app, " "), cards, foresight, is_won)
  }

  is_won
}

type Length = Int where 1 <= it <= 4

test "the cards on the screen foretell any party" (level: Level, seed: Seed, lengths: [Length; 8]) {
  var app = App.new(level, seed)
  played = lengths[..app.game.puzzle.party.headcount()].map(length => Int(length))
  _ = play(edit app, played)
}

fn wins_by_known_solution(level: Level, seed: Seed) -> Bool {
  var app = App.new(level, seed)
  solution = copy app.game.puzzle.solution
  play(edit app, List.filled_by(solution.stops.size, index => solution.music_length(index)))
}

test "the known solution wins by the cards on the screen" (level: Level, seed: Seed) {
  expect wins_by_known_solution(level, seed)
}

// A quick run draws only a few levels, and each size of circle has its own layout.
test "she can foresee a win at every level" {
  expect wins_by_known_solution(Level(each(1..=6)), Seed(each(1..=3)))
}
