// A model of a player who knows only the help page. She reads the cards off the screen, and has to
// be able to foresee everything that the game then shows.
import extra/term_ui as ui
import ./app { App }
import ./puzzle { Level, Seed }
import ./reading { HelpEntry, ReadCard, ReadParcel }
import ./view

fn press(edit app: App, keys: Str) -> Text {
  var session = ui.Session.new((80, 24))
  session.send_keys(keys)
  session.render((edit provider) => with ui.View = edit provider { view.show(edit app) }).text()
}

// What she learns before the music starts.
data Briefing { cards: List<ReadCard>, help: List<HelpEntry>, shortest: Int, longest: Int }

fn read_briefing(edit app: App) -> Briefing {
  help = reading.read_help(press(edit app, "?"))
  screen = press(edit app, "?")
  (shortest, longest) = reading.read_permitted(screen)
  Briefing { cards: reading.read_cards(screen), help, shortest, longest }
}

// The sentences that she understands. Only the help page tells her which goes with which habit.
table Move    | meaning: Str {
  pass        | "hands it to the next child"
  keep        | "keeps it for 1 or 2 extra beats, and then passes it on"
  throw       | "throws it to the child who is named"
  skip        | "hands it to the next child but one"
  turn_around | "turns the parcel around, and it stays going that way"
  seek_out    | "takes it to the next child with no treat, or else passes it on"
}

fn Briefing.look_up(self, habit: Str) -> Move {
  entry = @help.first_where(
    entry => entry.term.split_text(", ").any(term => habit.starts_with(term))
  ) else panic("the help page doesn't explain {habit}")
  Move.all.first_where(move => move.meaning == entry.meaning)
    else panic("she doesn't understand {entry.meaning}")
}

data Foresight { holder: Int = 0, way: Int = 1, waited: Int = 0, winners: List<Int> = [] }

fn Foresight.beat(edit self, briefing: Briefing) {
  cards = briefing.cards
  card = cards[@holder]
  habit = if @winners.last() == some(@holder) { card.after_win } else { card.usual }
  move = briefing.look_up(habit)
  @waited += 1
  if move is :keep {
    [beats] = habit.words().filter_map(word => word.to_int()) else panic("{habit} for how long?")
    if @waited <= beats { return }
  }

  @waited = 0
  if move is :turn_around { @way = -@way }
  ahead = List.filled_by(cards.size - 1, i => (@holder + (i + 1) * @way).floor_mod(cards.size))
  @holder = match move {
    :pass | :keep | :turn_around => ahead[0]
    :throw => cards.find_where(other => habit == "throws to {other.name}")
      else panic("she can't find who it {habit}")
    :skip => ahead[1]
    :seek_out => ahead.first_where(seat => not @winners.has(seat)) else ahead[0]
  }
}

fn Foresight.stop(edit self) {
  @winners.push(@holder)
  @waited = 0
}

fn check_circle(screen: Str, briefing: Briefing, now: Foresight, is_won: Bool) {
  cards = reading.read_cards(screen)
  expect cards.size == briefing.cards.size
  for seat, card in cards {
    first = briefing.cards[seat]
    expect (card.name, card.usual, card.after_win) == (first.name, first.usual, first.after_win)
    expect card.has_heavy_border == (seat == now.holder)
    expect card.marked_lines == [if now.winners.last() == some(seat) { 1 } else { 0 }]
    expect card.treats == now.winners.count(winner => winner == seat)

    // This face is how she can tell that a child has already begun to cling or gloat.
    expect (card.face == "(>_<)") == (seat == now.holder and now.waited > 0)
  }

  layers = cards.size - now.winners.size
  expect reading.read_parcel(screen, cards) == ReadParcel { seat: now.holder, layers }
  expect reading.read_way(screen) == if is_won { none } else { some(now.way) }
  expect screen.contains("HOORAY!") == is_won
}

// Plays a stretch of music of each length, and checks each screen against her foresight. Returns
// whether the game announced a win.
fn play(edit app: App, lengths: [Int]) -> Bool {
  briefing = read_briefing(edit app)
  var foresight = Foresight {}, is_won = false
  check_circle(press(edit app, ""), briefing, foresight, is_won)
  for length in lengths {
    for _ in 0..length {
      foresight.beat(briefing)
      check_circle(press(edit app, "\x1b[C"), briefing, foresight, is_won)
    }

    foresight.stop()
    is_won = Set.of(foresight.winners).size == briefing.cards.size
      and lengths.all(other => briefing.shortest <= other <= briefing.longest)
    check_circle(press(edit app, " "), briefing, foresight, is_won)
  }

  is_won
}

type Length = Int where 1 <= it <= 4

test "the cards on the screen foretell any party" (level: Level, seed: Seed, lengths: [Length; 8]) {
  var app = App.new(level, seed)
  played = lengths[..app.game.puzzle.party.headcount()].map(length => Int(length))
  _ = play(edit app, played)
}

fn wins_by_known_solution(level: Level, seed: Seed) -> Bool {
  var app = App.new(level, seed)
  solution = copy app.game.puzzle.solution
  play(edit app, List.filled_by(solution.stops.size, index => solution.music_length(index)))
}

test "the known solution wins by the cards on the screen" (level: Level, seed: Seed) {
  expect wins_by_known_solution(level, seed)
}

// A quick run draws only a few levels, and each size of circle has its own layout.
test "she can foresee a win at every level" {
  expect wins_by_known_solution(Level(each(1..=6)), Seed(each(1..=3)))
}
