// The screen as a whole, and the keys. Each part of the game has a file of tests of its own.
import ./driving { press, screen_after, stops_on }
import ./levels { Level, PartyNumber }

// Lets other tests press every key that has a command.
pub const game_keys: List<Key> = bindings.map(binding => binding.0)

test "rewinding shows the start again" { expect screen_after(">>><<<<") == screen_after("") }

test "a large window shows the same party, in its middle" {
  var app = App.new(1, 1)
  lines = press(edit app, stops_on([3]) + ">", (100, 30)).lines()
  expect lines[3..27].map(line => line.trim_prefix(" ".repeat(10)))
    == screen_after(stops_on([3]) + ">").lines()
}

test "the keys move, nudge and clear stops" {
  expect screen_after(stops_on([2, 4]) + "\x1b[A+\x1b[B") == screen_after(stops_on([3, 5]))
  expect screen_after(stops_on([3, 5]) + "-") == screen_after(stops_on([3, 4]))
  expect screen_after(stops_on([2, 4]) + "rx") == screen_after("")
}

test "Home rewinds, and = is + without the shift key" {
  expect screen_after(stops_on([2]) + ">\x1b[H") == screen_after(stops_on([2]) + ">r")
  expect screen_after(stops_on([2]) + "=") == screen_after(stops_on([2]) + "+")
}

test "a refusal is explained until the next key" {
  expect screen_after(" ").contains("The music hasn't started yet.")
  expect screen_after(" >") == screen_after(">")
  expect screen_after(stops_on([2, 4, 6, 8]) + "< ").contains("Every layer already has a stop.")
}

test "no keys break the screen, or cut a sentence short" (
  level: Level,
  number: PartyNumber,
  choices: List<u8>,
) {
  keys = [
    ">", ">", ">>>", ">>> ", "<", " ", " ", "\x1b[A", "\x1b[B", "r", "-", "+", "x", "h", "\r", "n",
  ]
  var app = App.new(level, number)
  for choice in choices.first_items(60) {
    screen = press(edit app, keys[choice % keys.size])
    expect screen.contains("▲") and screen.contains(commentary.event(app.game))
    expect screen.contains(app.message() else commentary.outlook(app.game).text)
  }
}
