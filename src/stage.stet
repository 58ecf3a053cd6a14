// The fixed area that the game is drawn in, which rows each part has, and the styles they share.
import extra/tui { Color, Frame, Style }
import ./party { Seat }

pub const columns = 80
pub const rows = 24

// The rows, from the top. The help takes all those below the title.
pub const title_row = 0
pub const circle_top = title_row + 1
pub const circle_height = 16
pub const beat_row = circle_top + circle_height  // This and the next three are the timeline.
pub const parcel_row = beat_row + 1
pub const music_row = parcel_row + 1
pub const guide_row = music_row + 1
pub const event_row = guide_row + 1  // This and the next are the commentary.
pub const remark_row = event_row + 1
pub const key_row = remark_row + 1

expect key_row == rows - 1

// A child's card and a watcher's both have this many rows.
pub const card_height = 4

pub const plain = Style {}
pub const faint = Style { dim: true }
pub const strong = Style { bold: true }
pub const good = Style { color: :green, bold: true }
pub const bad = Style { color: :red, bold: true }
pub const notice = Style { color: :cyan, bold: true }

// Middle tones, which can be read on a light or a dark terminal.
const party_colors: [u8; 8] = [203, 208, 178, 71, 37, 33, 135, 205]

// The colours repeat, so any number picks one.
pub fn party_color(number: Int) -> Color { :numbered(party_colors[number.floor_mod(8)]) }

pub fn child_style(seat: Seat) -> Style { Style { color: party_color(seat), bold: true } }

pub fn put_centered(edit frame: Frame, middle: Int, row: Int, text: Str, style: Style) {
  frame.put(middle - text.char_count() / 2, row, text, style)
}

pub table Border | lines: [Str; 6] {
  light          | ["╭", "─", "╮", "│", "╰", "╯"]
  heavy          | ["┏", "━", "┓", "┃", "┗", "┛"]
  dashed         | ["┌", "╌", "┐", "╎", "└", "┘"]
  double         | ["╔", "═", "╗", "║", "╚", "╝"]
}

// Draws a border, and blanks what's inside it.
pub fn draw_box(
  edit frame: Frame,
  column: Int,
  row: Int,
  width: Int,
  height: Int,
  border: Border,
  style: Style,
) {
  [top_left, across, top_right, side, bottom_left, bottom_right] = border.lines
  frame.put(column, row, "{top_left}{across.repeat(width - 2)}{top_right}", style)
  for inside in 1..height - 1 {
    frame.put(column, row + inside, "{side}{" ".repeat(width - 2)}{side}", style)
  }

  frame.put(
    column,
    row + height - 1,
    "{bottom_left}{across.repeat(width - 2)}{bottom_right}",
    style,
  )
}
