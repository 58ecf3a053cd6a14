// Draws the children's cards in a circle, with the parcel in front of whoever has it.
import random
import extra/tui { Frame, Style }
import ./game { Game }
import ./party { Habit, Headcount, Party, Seat }
import ./playback
import ./scene { Scene }
import ./stage

const top = stage.circle_top
const card_width = 24
const middle = stage.columns / 2
const middle_row = top + stage.circle_height / 2 - 1  // The upper of the two.

// The top left corner of each card, in columns and in rows below `top`. They're placed by eye to
// fit `stage.circle_height`, with room for a watcher's card at the top of each side.
table card_corners(headcount: Headcount) -> List<(Int, Int)> {
  4 => [(28, 0), (56, 6), (28, 12), (0, 6)]
  5 => [(28, 0), (56, 4), (44, 12), (12, 12), (0, 4)]
  6 => [(28, 0), (55, 4), (55, 9), (28, 12), (1, 9), (1, 4)]
  7 => [(28, 0), (53, 4), (56, 8), (42, 12), (14, 12), (0, 8), (3, 4)]
  8 => [(28, 0), (53, 4), (56, 8), (53, 12), (28, 12), (3, 12), (0, 8), (3, 4)]
}

pub fn draw(edit frame: Frame, game: Game) {
  party = game.puzzle.party
  now = game.scene()
  if game.is_won() {
    draw_confetti(edit frame)
  } else if game.playhead > 0 {
    before = playback.scene_at(party, game.plan, game.playhead - 1)
    draw_trail(edit frame, parcel_spot(party, before.holder), parcel_spot(party, now.holder))
  }

  for seat in 0..party.headcount() { draw_card(edit frame, party, now, seat) }
  draw_middle(edit frame, game, now)
  draw_parcel(edit frame, parcel_spot(party, now.holder), now.layers_left(party))
}

fn habit_words(party: Party, seat: Seat, habit: Habit) -> Text {
  match habit {
    :passes => "passes it on"
    :clings => "clings 1 beat"
    :gloats => "gloats 2 beats"
    :throws => "throws to {party.cards[party.across_from(seat)].name}"
    :skips_one => "skips a child"
    :sends_back => "sends it back"
    :skips_winners => "skips winners"
  }
}

fn face(party: Party, now: Scene, seat: Seat) -> Str {
  if seat == now.holder and now.held > 0 { return ">_<" }
  if now.has_just_won(seat) { return "^O^" }
  if now.has_treat(seat) { return "^_^" }
  if now.layers_left(party) == 0 { return "T_T" }
  if seat == now.holder { "*o*" } else { "o_o" }
}

fn draw_card(edit frame: Frame, party: Party, now: Scene, seat: Seat) {
  (column, row_below_top) = card_corners(party.headcount())[seat]
  row = top + row_below_top
  is_holder = seat == now.holder
  border = Style { color: stage.party_color(seat), bold: is_holder }
  stage.draw_box(
    edit frame,
    column,
    row,
    card_width,
    stage.card_height,
    if is_holder { :heavy } else { :light },
    border,
  )

  card = party.cards[seat]
  frame.put(column + 2, row, " {card.name} ({face(party, now, seat)}) ", stage.child_style(seat))
  treats = now.treats(seat)
  if treats > 0 {
    stars = if treats == 1 { " ★ " } else { " ★×{treats} " }
    style = if treats == 1 { stage.good } else { stage.bad }
    frame.put(column + card_width - 2 - stars.char_count(), row, stars, style)
  }

  has_just_won = now.has_just_won(seat)
  draw_habit(
    edit frame,
    column + 1,
    row + 1,
    habit_words(party, seat, card.usual),
    not has_just_won,
  )
  after_win = "won: {habit_words(party, seat, card.after_win)}"
  draw_habit(edit frame, column + 1, row + 2, after_win, has_just_won)
}

fn draw_habit(edit frame: Frame, column: Int, row: Int, words: Str, applies: Bool) {
  if applies {
    frame.put(column, row, "▸ {words}", stage.strong)
  } else {
    frame.put(column, row, "  {words}", stage.faint)
  }
}

// The middle of the parcel's lid, on a smaller circle inside the cards.
fn parcel_spot(party: Party, seat: Seat) -> (Int, Int) {
  (column, row) = card_corners(party.headcount())[seat]
  (middle + (column + card_width / 2 - middle) * 2 / 5, top + stage.card_height + row / 2)
}

// Dots the way that the parcel has just come.
fn draw_trail(edit frame: Frame, from: (Int, Int), to: (Int, Int)) {
  across = to.0 - from.0
  down = to.1 - from.1
  steps = max(across.abs() / 2, down.abs())
  for step in 0..steps {
    mark = if step == 0 { "○" } else { "·" }
    frame.put(from.0 + across * step / steps, from.1 + 1 + down * step / steps, mark, stage.plain)
  }
}

// The seed is fixed, so that the confetti stays put when the screen is drawn again.
fn draw_confetti(edit frame: Frame) {
  var rng = random.new(1)
  for piece in 0..140 {
    column = rng.below(stage.columns)
    row = top + rng.below(stage.circle_height)
    frame.put(column, row, ["*", "•", "~", "°", "+"][piece % 5], Style {
      color: stage.party_color(piece),
    })
  }
}

// Each layer is wrapped in a different colour.
fn draw_parcel(edit frame: Frame, spot: (Int, Int), layers: Int) {
  (column, row) = spot
  paper = Style { color: stage.party_color(layers * 3), bold: true }
  if layers == 0 {
    stage.put_centered(edit frame, column, row, "\\ ★ /", paper)
    stage.put_centered(edit frame, column, row + 1, "└───┘", paper)
  } else {
    stage.put_centered(edit frame, column, row, "▄>o<▄", paper)
    stage.put_centered(edit frame, column, row + 1, "  {layers}  ", Style {
      ..paper,
      reverse: true,
    })
  }
}

fn draw_middle(edit frame: Frame, game: Game, now: Scene) {
  if game.is_won() {
    return stage.put_centered(edit frame, middle, middle_row, " HOORAY! ", Style {
      ..stage.good,
      reverse: true,
    })
  }

  if game.plan.stops_at(game.playhead) {
    stage.put_centered(edit frame, middle, middle_row, " STOP! ", Style {
      bold: true,
      reverse: true,
    })
  } else if game.playhead > 0 {
    notes = if game.playhead % 2 == 0 { "♪ ♫ ♪" } else { "♫ ♪ ♫" }
    stage.put_centered(edit frame, middle, middle_row, notes, stage.strong)
  }

  stage.put_centered(edit frame, middle, middle_row + 1, now.direction.name, stage.faint)
}
