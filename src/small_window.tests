// The game waits while the window is smaller than 80×24.
import extra/term_ui as ui
import extra/tui { Key }
import ./app { App }
import ./driving { keys_but_q, press, render, stops_on, with_arrows }

test "a small window gets a message in place of half a party" {
  var app = App.new(1, 1)
  expect press(edit app, "", each((79, 24), (80, 23), (30, 2))).contains("The party needs 80×24.")
}

test "a plan isn't cleared or given up while a small window hides it" {
  var app = App.new(1, 1)
  before = press(edit app, stops_on([3, 5]))
  _ = press(edit app, each("x", "nn", ">"), each((79, 24), (200, 1)))
  expect press(edit app, "") == before
}

type SmallWindow = narrow(TooFewColumns) | short(TooFewRows)
type TooFewColumns = Int where 1 <= it < 80
type TooFewRows = Int where 1 <= it < 24

fn SmallWindow.size(self) -> (Int, Int) {
  match self {
    :narrow(columns) => (columns, 24)
    :short(rows) => (80, rows)
  }
}

test "no key and no wait changes anything while the window is too small" (
  window: SmallWindow,
  keys: [Key; 3],
  commands: [u8; 5],
) {
  // She's planning, playing, reading the help, or being asked whether to give up.
  var app = App.new(1, 1), session = ui.Session.new((80, 24))
  session.send_keys(with_arrows(stops_on([3, 5]) + "<" + each("", "\r", "?", "n")))
  screen = render(edit session, edit app)
  before = copy app

  // The real event loop draws as soon as the window changes.
  session.resize(window.size())
  _ = render(edit session, edit app)
  for key in keys_but_q(commands, keys) {
    session.send_event(:key(key, :plain))
    session.advance(1s)
    _ = render(edit session, edit app)
    expect app == before
  }

  session.resize((80, 24))
  expect render(edit session, edit app) == screen
}

test "playing carries on once the window is large enough again" {
  var app = App.new(1, 1), session = ui.Session.new((80, 24))
  session.send_keys("\r")
  for size in [(80, 24), (79, 24), (80, 24)] {
    session.resize(size)
    _ = render(edit session, edit app)
    session.advance(700ms)
    _ = render(edit session, edit app)
  }

  expect app.game.playhead == 2 and app.activity is :playing
}

test "q quits from a small window, even if the help is open" {
  var app = App.new(1, 1), session = ui.Session.new((80, 24))
  session.send_keys(each("", "?", "?w"))
  _ = render(edit session, edit app)
  session.resize(each((79, 24), (60, 20)))
  expect render(edit session, edit app).contains("q to quit") and not session.has_quit()

  session.send_keys("q")
  _ = render(edit session, edit app)
  expect session.has_quit()
}
