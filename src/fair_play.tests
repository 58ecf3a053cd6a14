// A model of a player who knows only the help page. She reads the cards off the screen, and has to
// be able to foresee everything that the game then shows.
import extra/term_ui as ui
import ./app { App }
import ./puzzle { Level, Seed }
import ./view

fn press(edit app: App, keys: Str) -> Text {
  var session = ui.Session.new((80, 24))
  session.send_keys(keys)
  session.render((edit provider) => with ui.View = edit provider { view.show(edit app) }).text()
}

data ReadCard { name: Text, usual: Text, after_win: Text }

// The 20 characters of a card's line that begin at this column, without the space around them.
fn card_line(line: Str, column: Int) -> Text {
  var text = ""
  for char in line.char_list()[column..column + 20] { text.push_char(char) }
  text.trim()
}

// The cards in alphabetical order, which is clockwise.
fn read_cards(screen: Str) -> List<ReadCard> {
  lines = screen.lines()
  var cards = List<ReadCard>()
  for row, line in lines {
    for column, char in line.char_list() {
      if char is not '╭' and char is not '┏' { continue }
      cards.push(ReadCard {
        name: card_line(line, column + 3).cut(' ').0,
        usual: card_line(lines[row + 1], column + 3),
        after_win: card_line(lines[row + 2], column + 3).trim_prefix("won: "),
      })
    }
  }

  cards.sorted_by(card => card.name[..])
}

data Foresight { holder: Int = 0, way: Int = 1, waited: Int = 0, winners: List<Int> = [] }

fn Foresight.beat(edit self, cards: [ReadCard]) {
  card = cards[@holder]
  words = if @winners.last() == some(@holder) { card.after_win } else { card.usual }
  @waited += 1
  if words == "clings 1 beat" and @waited <= 1 { return }
  if words == "gloats 2 beats" and @waited <= 2 { return }

  @waited = 0
  if words == "sends it back" { @way = -@way }
  ahead = List.filled_by(cards.size - 1, i => (@holder + (i + 1) * @way).floor_mod(cards.size))
  if words.strip_prefix("throws to ") is some(name) {
    @holder = cards.find_where(other => other.name == name) else panic("there's no {name}")
  } else if words == "skips a child" {
    @holder = ahead[1]
  } else if words == "skips winners" {
    @holder = ahead.first_where(seat => not @winners.has(seat)) else ahead[0]
  } else {
    expect ["passes it on", "sends it back", "clings 1 beat", "gloats 2 beats"].has(words)
    @holder = ahead[0]
  }
}

// Plays a stretch of music of each length, and checks each screen against her foresight. Returns
// whether the game announced a win.
fn play(edit app: App, lengths: [Int]) -> Bool {
  var screen = press(edit app, ""), foresight = Foresight {}
  cards = read_cards(screen)
  [_, _, shortest, longest] = screen.lines()[0]
      .replace(",", "")
      .words()
      .filter_map(word => word.to_int())
    else panic("the title doesn't give the permitted lengths")

  for length in lengths {
    for _ in 0..length {
      foresight.beat(cards)
      expect press(edit app, "\x1b[C").contains("┏━ {cards[foresight.holder].name} (")
    }

    foresight.winners.push(foresight.holder)
    foresight.waited = 0
    screen = press(edit app, " ")
    starred_cards = screen.count("★ ─") + screen.count("★ ━") + screen.count("★×")
    expect starred_cards == Set.of(foresight.winners).size
  }

  is_win = Set.of(foresight.winners).size == cards.size
    and lengths.all(length => shortest <= length <= longest)
  expect screen.contains("HOORAY!") == is_win
  is_win
}

type Length = Int where 1 <= it <= 4

test "the cards on the screen foretell any party" (level: Level, seed: Seed, lengths: [Length; 8]) {
  var app = App.new(level, seed)
  played = lengths[..app.game.puzzle.party.headcount()].map(length => Int(length))
  _ = play(edit app, played)
}

test "the known solution wins by the cards on the screen" (level: Level, seed: Seed) {
  var app = App.new(level, seed)
  solution = copy app.game.puzzle.solution
  expect play(edit app, List.filled_by(solution.stops.size, index => solution.music_length(index)))
}
