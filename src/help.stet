// The pages that explain the game, and the line of keys that's always shown.
import extra/tui { Frame }
import ./stage

pub type Page = basics | watchers

const aim = [
  "When the music stops, whoever has the parcel unwraps a layer and gets a treat.",
  "There's a layer for each child. Plan the stops so that every child gets one,",
  "and keep each stretch of music to a permitted length, or people will notice.",
]

const habits = [
  ("passes it on", "hands it to the next child"),
  ("clings, gloats", "keeps it for 1 or 2 extra beats, and then passes it on"),
  ("throws", "throws it to the child who is named"),
  ("skips a child", "hands it to the next child but one"),
  ("sends it back", "turns the parcel around, and it stays going that way"),
  ("skips winners", "takes it to the next child with no treat, or else passes it on"),
  ("won: …", "what the child does from winning until the next stop"),
]

const marks = [
  ("★  ×  !", "a first treat, a second treat, and a suspicious stop"),
  ("═══", "where the next stop is permitted"),
]

const keys = [
  ("← →", "step a beat"),
  ("↑ ↓", "jump back or on to a stop"),
  ("r", "rewind to the start"),
  ("Enter", "play or pause"),
  ("h", "hint"),
  ("Space", "stop here, or take it back"),
  ("- +", "move a stop and those after it"),
  ("x", "clear the stops from here on"),
  ("n", "new party"),
  ("q", "quit"),
]

const main_keys = [
  ("←→", "step"),
  ("Space", "stop"),
  ("-+", "move"),
  ("x", "clear"),
  ("Enter", "play"),
  ("h", "hint"),
  ("?", "help"),
  ("q", "quit"),
]

const watching = [
  "From level 2, grown-ups are watching. Their cards are in the top corners.",
  "A stop that one of them notices is suspicious, like one of the wrong length.",
  "It takes off its layer, but it's marked ! and the plan can't win.",
]

const watchers = [
  ("Gran", "counts the beats. She notices a stop whose stretch of music is"),
  ("", "exactly as long as each of the two before it. The first stretch"),
  ("", "counts from beat 0."),
  ("", ""),
  ("Uncle", "watches the parcel. He notices a stop on a beat when it didn't change"),
  ("", "hands, because a child clung or gloated. A stop on the beat when it"),
  ("", "reaches that child is fine."),
  ("", ""),
  ("Auntie", "watches the seats. She notices a stop when it and the two before it"),
  ("", "went, in order, to three children who sit in a row, either way round"),
  ("", "the circle. A row may run past the top seat."),
]

const foresight = [
  "They remember every earlier stop, even a suspicious one or a second treat.",
  "They never change how a child passes. The ═══ band and the pause in playing",
  "follow the lengths alone, so you have to foresee the watchers yourself.",
]

// A page has the rows between the title and the keys to itself, so it numbers them by hand.
pub fn draw_page(edit frame: Frame, page: Page) {
  match page {
    :basics => draw_basics(edit frame)
    :watchers => draw_watchers(edit frame)
  }
}

fn draw_basics(edit frame: Frame) {
  draw_lines(edit frame, 2, aim)
  draw_terms(edit frame, 1, 6, 16, habits)
  draw_terms(edit frame, 1, 14, 16, marks)
  draw_terms(edit frame, 1, 17, 7, keys[..5])
  draw_terms(edit frame, 41, 17, 7, keys[5..])
  prompt = "Press w for the grown-ups who watch, or any other key to go back to the party."
  frame.put(1, stage.key_row, prompt, stage.notice)
}

fn draw_watchers(edit frame: Frame) {
  draw_lines(edit frame, 2, watching)
  draw_terms(edit frame, 1, 6, 8, watchers)
  draw_lines(edit frame, 18, foresight)
  frame.put(1, stage.key_row, "Press any key to go back to the party.", stage.notice)
}

fn draw_lines(edit frame: Frame, row: Int, lines: [Str]) {
  for index, line in lines { frame.put(1, row + index, line, stage.plain) }
}

fn draw_terms(edit frame: Frame, column: Int, row: Int, indent: Int, terms: [(Str, Str)]) {
  for index, (term, meaning) in terms {
    frame.put(column, row + index, term, stage.strong)
    frame.put(column + indent, row + index, meaning, stage.plain)
  }
}

pub fn draw_key_line(edit frame: Frame) {
  var column = 1
  for (key, action) in main_keys {
    frame.put(column, stage.key_row, key, stage.strong)
    column += key.char_count() + 1
    frame.put(column, stage.key_row, action, stage.faint)
    column += action.char_count() + 2
  }
}
