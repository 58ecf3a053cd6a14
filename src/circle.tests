import ./app { App }
import ./driving { press, screen_after, stops_on }
import ./levels { Level, PartyNumber }
import ./reading { timeline_rows }

test "a card shows both habits, and points to the one that applies" {
  start = screen_after("")
  expect start.contains("┏━ Arlo (*o*)") and start.contains("▸ throws to Cai")
  expect start.contains("  won: skips a child") and start.contains("Stop every 2 to 4 beats")

  stopped = screen_after(stops_on([2]))
  expect stopped.contains("┏━ Cai (^O^) ━━━━━━ ★ ━┓") and stopped.contains("▸ won: skips a child")
}

test "a child who unwraps every layer gets each treat in turn, and the others cry" {
  var app = App.new(1, 1)
  for treat in ["a toffee", "a whistle", "a yo-yo", "a sticker"] {
    expect press(edit app, ">> ").contains("Stop! Cai unwraps {treat}.")
  }

  screen = press(edit app, "")
  expect app.game.plan.stops == [2, 4, 6, 8] and screen.contains("★×4")
  expect reading.read_cards(screen).map(card => "{card.name} {card.face} {card.treats}")
    == ["Arlo (T_T) 0", "Ben (T_T) 0", "Cai (^O^) 4", "Dev (T_T) 0"]
}

test "no card is hidden by another, or by the parcel" (
  level: Level,
  number: PartyNumber,
  beats: u8,
) {
  var app = App.new(level, number)
  screen = press(edit app, ">".repeat(beats % 16))
  cards = app.game.puzzle.party.cards
  expect reading.read_watchers(screen).size == app.game.puzzle.party.watchers.size
  expect cards.all(card => screen.contains(" {card.name} ("))
  expect screen.count("▸") == cards.size and screen.count("won: ") == cards.size
  expect screen.count("│") == 4 * (cards.size - 1) and screen.count("┃") == 4
}

test "the parcel doesn't cover the corner of the fourth of eight cards" {
  var app = App.new(6, 1)
  expect press(edit app, ">>").contains("┏━ Dina (*o*)")
}

fn check_ten_cards_are_whole(screen: Str) {
  expect Set.of(reading.read_watchers(screen).map(watcher => watcher.name)).size == 2
  expect reading.read_cards(screen).size == 8 and screen.count("won: ") == 8
  expect screen.count("╰{"─".repeat(22)}╯") == 7 and screen.count("┗{"━".repeat(22)}┛") == 1
  expect screen.count("│") == 28 and screen.count("┃") == 4
  expect screen.count("─╮") == 7 and screen.count("━┓") == 1
}

test "following the hints wins the first party of level 6, with every card whole on every beat" {
  var app = App.new(6, 1)
  for _ in 0..8 {
    (_, hint) = reading.read_commentary(press(edit app, "h"))
    beat = hint.trim_suffix(".").cut_last(' ').1?.to_int() else panic("{hint} names no beat")
    for _ in app.game.playhead..beat { check_ten_cards_are_whole(press(edit app, ">")) }
    check_ten_cards_are_whole(press(edit app, " "))
  }

  screen = press(edit app, "")
  expect screen.contains("HOORAY!") and timeline_rows(screen)[1].count("★") == 8
  expect not timeline_rows(screen)[1].contains("!")
}
