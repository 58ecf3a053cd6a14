// A Session runs the view with no terminal.
import ./puzzle { Level, Seed }

// Types these keys, where > and < stand for the right and left arrows, and returns the screen.
fn press(edit app: App, keys: Str, size: (Int, Int) = (80, 24)) -> Text {
  var session = ui.Session.new(size)
  session.send_keys(keys.replace(">", "\x1b[C").replace("<", "\x1b[D"))
  session.render((edit provider) => with ui.View = edit provider { show(edit app) }).text()
}

// At this party Arlo throws, Ben and Cai cling, and Dev passes. It's won at beats 3, 5, 7 and 10.
fn screen_after(keys: Str) -> Text {
  var app = App.new(1, 1)
  press(edit app, keys)
}

test "a card shows both habits, and points to the one that applies" {
  start = screen_after("")
  expect start.contains("┏━ Arlo (*o*)") and start.contains("▸ throws to Cai")
  expect start.contains("  won: skips a child") and start.contains("Stop every 2 to 4 beats")

  stopped = screen_after(">> ")
  expect stopped.contains("┏━ Cai (^O^) ━━━━━━ ★ ━┓") and stopped.contains("▸ won: skips a child")
}

test "rewinding shows the start again" { expect screen_after(">>><<<<") == screen_after("") }

test "no card is hidden by another, or by the parcel" (level: Level, seed: Seed, beats: u8) {
  var app = App.new(level, seed)
  screen = press(edit app, ">".repeat(beats % 16))
  cards = app.game.puzzle.party.cards
  expect cards.all(card => screen.contains(" {card.name} ("))
  expect screen.count("▸") == cards.size and screen.count("won: ") == cards.size
  expect screen.count("│") == 4 * (cards.size - 1) and screen.count("┃") == 4
}

test "a small window gets a message in place of half a party" {
  var app = App.new(1, 1)
  expect press(edit app, "", each((79, 24), (80, 23), (30, 2))).contains("The party needs 80×24.")
}
