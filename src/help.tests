import extra/term_ui as ui
import extra/tui { Key, Mods }
import ./app { App }
import ./driving { press, render, screen_after, stops_on, with_arrows }
import ./view { game_keys }

test "? shows the help" {
  expect screen_after("").contains("? help  q quit")
  expect screen_after("?").contains("turns the parcel around")
}

// The model player in fair_play.tests takes these for granted. She looks up the habits herself.
test "the help page gives the aim, how long a win lasts, and the marks" {
  page = screen_after("?").words().list().join(" ")
  expect page.contains(
    each(
      "When the music stops, whoever has the parcel unwraps a layer and gets a treat.",
      "There's a layer for each child. Plan the stops so that every child gets one, and keep",
      "keep each stretch of music to a permitted length, or people will notice.",
      "won: … what the child does from winning until the next stop",
      "★ × ! a first treat, a second treat, and a suspicious stop",
      "═══ where the next stop is permitted",
    )
  )
}

test "w turns to the help's second page, which explains each watcher" {
  expect screen_after("?").contains("Press w for the grown-ups who watch, or any other key")
  page = screen_after("?w").words().list().join(" ")
  expect page.contains(
    each(
      "Gran counts the beats. She notices a stop whose stretch of music is exactly as long as each",
      "each of the two before it. The first stretch counts from beat 0.",
      "Uncle watches the parcel. He notices a stop on a beat when it didn't change hands, because",
      "a child clung or gloated. A stop on the beat when it reaches that child is fine.",
      "Auntie watches the seats. She notices a stop when it and the two before it went, in order,",
      "to three children who sit in a row, either way round the circle. A row may run past the top",
      "They remember every earlier stop, even a suspicious one or a second treat.",
    )
  )
}

test "w does nothing at the party" { expect screen_after(">>w") == screen_after(">>") }

test "q and Ctrl-A go back from the help to her plan, and only a further q quits" {
  var app = App.new(1, 1), session = ui.Session.new((80, 24))
  session.send_keys(with_arrows(stops_on([3, 5, 7])) + each("?wq", "?q", "?\x01"))
  screen = render(edit session, edit app)
  expect not session.has_quit() and screen == screen_after(stops_on([3, 5, 7]))

  session.send_keys("q")
  _ = render(edit session, edit app)
  expect session.has_quit()
}

fn check_key_leaves_the_help(key: Key, mods: Mods) {
  opening = each("?", "?w")
  var app = App.new(1, 1), session = ui.Session.new((80, 24))
  _ = press(edit app, stops_on([2]))
  var expected = copy app
  if mods is :ctrl and key is :char('c' | 'z' | 'l') {
    expected.activity = :reading_help(if opening == "?" { :basics } else { :watchers })
  } else if opening == "?" and key == :char('w') and mods is :plain {
    expected.activity = :reading_help(:watchers)
  }

  session.send_keys(opening)
  session.send_event(:key(key, mods))
  _ = render(edit session, edit app)
  expect app == expected and session.has_quit() == (key == :char('c') and mods is :ctrl)
}

test "any key goes back from the help, and does nothing else" (key: Key, mods: Mods) {
  check_key_leaves_the_help(key, mods)
}

// A drawn key is seldom one that means something.
test "each letter and each of the game's keys goes back from the help, and does nothing else" {
  keys = List.filled_by(26, i => Key.char(Char(u8('a' + i)))) + game_keys
  check_key_leaves_the_help(each(keys), each(:plain, :ctrl, :alt))
}
