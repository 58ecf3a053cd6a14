import ./app { App }
import ./driving { first_win, press, screen_after, stops_on, watched_screen_after }
import ./reading { timeline_rows }

test "the timeline shows who has the parcel, as far as she has planned or stepped" {
  expect timeline_rows(screen_after(stops_on([3, 5]) + "r"))
    == ["Parcel A C C D D A", "Music ├ ♪ ♪ ★ ♪ ★ · · · · · · · · · · ·"]
  expect timeline_rows(screen_after(">>"))[0] == "Parcel A C C"
}

test "the timeline marks a suspicious stop, and a second treat" {
  expect timeline_rows(screen_after(stops_on([1, 6])))[1].starts_with("Music ├ ! ♪ ♪ ♪ ♪ ! ·")
  expect timeline_rows(screen_after(stops_on([2, 4])))[1].starts_with("Music ├ ♪ ★ ♪ × ·")
}

test "a noticed stop is marked, and keeps a treat for everyone from being a win" {
  screen = watched_screen_after([:gran], stops_on([3, 6, 9, 11]))
  expect timeline_rows(screen)[1] == "Music ├ ♪ ♪ ★ ♪ ♪ ★ ♪ ♪ ! ♪ ★"
  expect screen.count(" ★ ─╮") + screen.count(" ★ ━┓") == 4 and not screen.contains("HOORAY!")
  expect screen.contains("Plan spoiled! Gran noticed stop 3.")
  expect watched_screen_after([:gran], first_win).contains("HOORAY!")
  expect screen_after(stops_on([3, 6, 9, 11])).contains("HOORAY!")
}

test "the permitted beats for the next stop are underlined" {
  lines = screen_after(stops_on([3])).lines()
  expect lines[17].starts_with(" Beat   0   1   2   3   4   5   6   7   8")
  expect lines[20].trim_end() == "                    ▲       ═════════"
}

test "nothing below the circle warns of a watcher before the stop is made" {
  keys = stops_on([3, 6]) + each("", ">>>", ">>>>")
  expect watched_screen_after([:gran], keys).lines()[17..] == screen_after(keys).lines()[17..]
}

test "a long timeline scrolls to keep the playhead in sight" {
  var app = App.new(6, 2)
  expect press(edit app, "").contains("›")
  for _ in 0..40 { expect press(edit app, ">").contains("▲") }
  expect app.game.playhead == 40 and press(edit app, "").contains("‹")
}
