// The fixed area that the game is drawn in, and the styles that its parts share.
import extra/tui { Color, Frame, Style }
import ./party { Seat }

pub const columns = 80
pub const rows = 24

pub const plain = Style {}
pub const faint = Style { dim: true }
pub const strong = Style { bold: true }
pub const good = Style { color: :green, bold: true }
pub const bad = Style { color: :red, bold: true }
pub const notice = Style { color: :cyan, bold: true }

// Middle tones, which can be read on a light or a dark terminal.
const party_colors: [u8; 8] = [203, 208, 178, 71, 37, 33, 135, 205]

// The colours repeat, so any number picks one.
pub fn party_color(number: Int) -> Color { :numbered(party_colors[number.floor_mod(8)]) }

pub fn child_style(seat: Seat) -> Style { Style { color: party_color(seat), bold: true } }

pub fn put_centered(edit frame: Frame, middle: Int, row: Int, text: Str, style: Style) {
  frame.put(middle - text.char_count() / 2, row, text, style)
}

pub table Border | lines: [Str; 6] {
  light          | ["╭", "─", "╮", "│", "╰", "╯"]
  heavy          | ["┏", "━", "┓", "┃", "┗", "┛"]
  dashed         | ["┌", "╌", "┐", "╎", "└", "┘"]
  double         | ["╔", "═", "╗", "║", "╚", "╝"]
}

// Draws a border, and blanks what's inside it.
pub fn draw_box(
  edit frame: Frame,
  column: Int,
  row: Int,
  width: Int,
  height: Int,
  border: Border,
  style: Style,
) {
  [top_left, across, top_right, side, bottom_left, bottom_right] = border.lines
  frame.put(column, row, "{top_left}{across.repeat(width - 2)}{top_right}", style)
  for inside in 1..height - 1 {
    frame.put(column, row + inside, "{side}{" ".repeat(width - 2)}{side}", style)
  }

  frame.put(
    column,
    row + height - 1,
    "{bottom_left}{across.repeat(width - 2)}{bottom_right}",
    style,
  )
}
