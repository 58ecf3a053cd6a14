// Reads an 80×24 screen as a player would. Nothing here may use the code that draws it.
import math { tau }

// `x` and `y` are columns and rows from the middle of the circle.
data Spot { x: F64, y: F64 }

// The angle clockwise from straight up, as a fraction of a turn. A row is as tall as two columns.
fn Spot.bearing(self) -> F64 {
  turns = @x.atan2(-2.0 * @y) / tau
  if turns < 0.0 { turns + 1.0 } else { turns }
}

fn spot_at(column: Int, row: Int) -> Spot { Spot { x: F64(column - 40), y: F64(row) - 8.0 } }

pub data ReadCard {
  name: Text,
  face: Text,
  usual: Text,
  after_win: Text,
  // The lines that have a ▸, where 0 is the usual habit and 1 is the one after "won:".
  marked_lines: List<Int>,
  treats: Int,
  has_heavy_border: Bool,
  bearing: F64,
}

// The characters of a line that begin at this column, without the space around them.
fn cells(line: Str, column: Int, width: Int) -> Text {
  var text = ""
  for char in line.pad_end(200).char_list()[column..column + width] { text.push_char(char) }
  text.trim()
}

fn read_card(lines: [Str], column: Int, row: Int) -> ReadCard {
  title = cells(lines[row], column + 3, 20)
  [name, face, ..] = title.words().list() else panic("the card {title} has no face")
  after_win = cells(lines[row + 2], column + 3, 20)
  ReadCard {
    name,
    face,
    usual: cells(lines[row + 1], column + 3, 20),
    after_win: after_win.strip_prefix("won: ") else panic("{name} has no habit after a win"),
    marked_lines: [0, 1].filter(line => cells(lines[row + 1 + line], column + 1, 1) == "▸"),
    treats: title.cut_text("★×").1?.first_bytes(1).to_int() else title.count("★"),
    has_heavy_border: cells(lines[row], column, 1) == "┏",
    bearing: spot_at(column + 12, row + 1).bearing(),
  }
}

// The cards as they sit, clockwise from the top.
pub fn read_cards(screen: Str) -> List<ReadCard> {
  lines = screen.lines()
  var cards = List<ReadCard>()
  for row, line in lines {
    for column, char in line.char_list() {
      if char is '╭' | '┏' { cards.push(read_card(lines, column, row)) }
    }
  }

  cards.sorted_by(card => card.bearing)
}

pub data ReadWatcher { name: Text, rule: Text, has_noticed: Bool }

// The watchers' cards from left to right. Each has to be whole.
pub fn read_watchers(screen: Str) -> List<ReadWatcher> {
  lines = screen.lines()
  var watchers = List<ReadWatcher>()
  for row, line in lines {
    for column, char in line.char_list() {
      if char is '┌' | '╔' { watchers.push(read_watcher(lines[row..row + 4], column)) }
    }
  }

  watchers
}

fn read_watcher(lines: [Str], column: Int) -> ReadWatcher {
  edges = lines.map(line => cells(line, column, 1) + cells(line, column + 26, 1)).join("")
  insides = lines.map(line => cells(line, column + 1, 25).replace("╌", "").replace("═", ""))
  [name, face, verb] = insides[0].words().list() else panic("a watcher's card says {insides[0]}")
  has_noticed = match (face, verb, edges[..]) {
    ("(-_-)", "notices", "┌┐╎╎╎╎└┘") => false
    ("(O_O)", "NOTICED!", "╔╗║║║║╚╝") => true
    else => panic("{name}'s card is neither calm nor alarmed")
  }

  ReadWatcher { name, rule: insides[1..].map(line => line.trim()).join(" "), has_noticed }
}

// The column and row where this text first appears.
fn locate(screen: Str, text: Str) -> (Int, Int)? {
  for row, line in screen.lines() {
    if line.cut_text(text) is (before, some(_)) { return (before.char_count(), row) }
  }

  none
}

// The seat of the card that a spot inside the circle is in front of.
fn seat_facing(cards: [ReadCard], spot: Spot) -> Int {
  cards.find_min_by(card => {
    gap = (card.bearing - spot.bearing()).abs()
    min(gap, 1.0 - gap)
  }) else panic("there are no cards")
}

pub data ReadParcel { seat: Int, layers: Int }

pub fn read_parcel(screen: Str, cards: [ReadCard]) -> ReadParcel {
  (column, row) =
    (locate(screen, "▄>o<▄") else locate(screen, "\\ ★ /")) else panic("there's no parcel")
  label = cells(screen.lines()[row + 1], column, 5)
  layers = if label == "└───┘" { some(0) } else { label.to_int() }
  ReadParcel {
    seat: seat_facing(cards, spot_at(column + 2, row)),
    layers: layers else panic("the parcel says {label}"),
  }
}

// The seat where the parcel's trail begins, which is a row below where its lid was.
pub fn read_trail(screen: Str, cards: [ReadCard]) -> Int? {
  (column, row) = try locate(screen, "○")
  seat_facing(cards, spot_at(column, row - 1))
}

// The way that the middle of the circle says the parcel is going: 1 is clockwise, and -1 isn't.
pub fn read_way(screen: Str) -> Int? {
  if screen.contains("anticlockwise") { return -1 }
  if screen.contains("clockwise") { 1 } else { none }
}

// The shortest and the longest music that the title permits.
pub fn read_permitted(screen: Str) -> (Int, Int) {
  (_, some(rule)) = screen.lines()[0].cut_text("Stop every ") else panic("the title has no rule")
  numbers = rule.words().filter_map(word => word.to_int())
  match numbers {
    [] if rule.trim() == "beat" => (1, 1)
    [only] if only > 1 and rule.trim() == "{only} beats" => (only, only)
    [low, high] if low < high and rule.trim() == "{low} to {high} beats" => (low, high)
    else => panic("nobody would say to stop every {rule}")
  }
}

pub data HelpEntry { term: Text, meaning: Text }

// A wide gap comes between a term and its meaning, and between the page's two columns.
pub fn read_help(page: Str) -> List<HelpEntry> {
  var entries = List<HelpEntry>()
  for line in page.lines() {
    parts = line.split_text("  ").map(part => part.trim()).filter(part => not part.is_empty())
    for pair in parts.chunks(2) {
      if pair is [term, meaning] { entries.push(HelpEntry { term, meaning }) }
    }
  }

  entries
}

// One beat's column of the timeline. A row that's blank there gives none, or an empty text.
pub data ReadBeat { number: Int?, initial: Text, music: Text, guide: Text }

// The beats that are in sight, from left to right.
pub fn read_timeline(screen: Str) -> List<ReadBeat> {
  [numbers, initials, music, guides] = screen.lines()[17..21] else panic("there's no timeline")
  var beats = List<ReadBeat>()
  for column, mark in music.char_list() {
    if column < " Parcel".size or mark is ' ' | '‹' | '›' { continue }
    beats.push(ReadBeat {
      number: cells(numbers, column, 2).to_int(),
      initial: cells(initials, column, 2),
      music: "{mark}",
      guide: cells(guides, column, 1),
    })
  }

  beats
}

pub fn beats_marked(screen: Str, mark: Str) -> List<Int> {
  read_timeline(screen)
    .filter(beat => beat.music == mark or beat.guide == mark)
    .map(beat => beat.number else panic("a {mark} has no number"))
}

// The timeline's rows, with single spaces between their marks.
pub fn timeline_rows(screen: Str) -> List<Text> {
  screen.lines()[18..20].map(line => line.words().list().join(" "))
}

// The line that tells the beat, and the remark below it.
pub fn read_commentary(screen: Str) -> (Text, Text) {
  lines = screen.lines()
  (lines[21].trim(), lines[22].trim())
}
