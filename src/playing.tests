// The party plays by itself after Enter.
import extra/term_ui as ui
import ./app { App }
import ./driving { first_win, press, render, stops_on, watched_app, with_arrows }
import ./samples { music_of }

// Types these keys, and lets this many tenths of a second pass.
fn press_and_wait(edit session: ui.Session, edit app: App, keys: Str, tenths: Int) {
  session.send_keys(with_arrows(keys))
  for _ in 0..=tenths {
    _ = render(edit session, edit app)
    session.advance(100ms)
  }
}

fn app_after_waiting(keys: Str, tenths: Int) -> App {
  var app = App.new(1, 1), session = ui.Session.new((80, 24))
  press_and_wait(edit session, edit app, keys, tenths)
  app
}

test "Enter plays the party, and lingers on each stop" {
  expect app_after_waiting(stops_on([3]) + "r\r", 21).game.playhead == 3
  expect app_after_waiting(stops_on([3]) + "r\r", 35).game.playhead == 3
  expect app_after_waiting(stops_on([3]) + "r\r", 36).game.playhead == 4
}

test "Enter at the end plays it all again" {
  expect app_after_waiting(first_win + "\r", 7).game.playhead == 1
  expect app_after_waiting(first_win + "\r", 100).game.is_won()
}

test "playing pauses before the music gets suspiciously long" {
  app = app_after_waiting(stops_on([3]) + "r\r", 100)
  expect app.game.playhead == 7 and app.activity is :planning
}

test "playing pauses at the longest chosen length" {
  var app = App.new(1, 1, music_of("2-3"))
  _ = press(edit app, "\r")
  while app.activity is :playing { app.play_beat() }
  expect app.game.playhead == 3
}

test "playing stops for the lengths alone, and goes on past a beat that Gran would notice" {
  var app = watched_app([:gran])
  _ = press(edit app, stops_on([3, 6]) + "\r")
  while app.activity is :playing { app.play_beat() }
  expect app.game.playhead == 10
}

test "any key pauses" {
  expect app_after_waiting(">\r" + each("\r", " ", "h"), 20).game.playhead == 1
}

test "the help pauses playing, which stays paused until Enter" {
  var app = App.new(1, 1), session = ui.Session.new((80, 24))
  for (keys, tenths, playhead) in [(">\r?", 20, 1), (" ", 20, 1), ("\r", 100, 4)] {
    press_and_wait(edit session, edit app, keys, tenths)
    expect app.game.playhead == playhead and app.game.plan.stops.is_empty()
    expect app.activity is not :playing
  }
}
