// The screen and the rules follow the music that she chose.
import ./app { App }
import ./driving { first_win, press, screen_after, screen_with_music, stops_on }
import ./reading { beats_marked }
import ./samples { music_of }

test "chosen music keeps the cards, and sets the title, the band and the timeline's length" {
  screen = screen_with_music(1, "2-5", "")
  expect screen.lines()[1..17] == screen_after("").lines()[1..17]
  expect screen.contains("Stop every 2 to 5 beats") and beats_marked(screen, "═") == [2, 3, 4, 5]
  expect reading.read_timeline(screen).last()?.number == 20
}

test "the title gives music of one length just once" {
  var app = App.new(1, 13, music_of("3-3"))
  expect press(edit app, "").contains("Stop every 3 beats")
  expect press(edit app, stops_on([3, 6, 9, 12])).contains("HOORAY!")
}

test "the title gives any music in plain English" {
  shortest = each(1..=6)
  longest = each(shortest..=6)
  var app = App.at_or_after(1, 1, music_of("{shortest}-{longest}"))
    else panic("level 1 has parties for any music")
  expect reading.read_permitted(press(edit app, "")) == (shortest, longest)
}

test "choosing a party's own lengths changes no screen" (choices: List<u8>) {
  keys = [">", ">> ", ">>> ", "<", " ", "\x1b[A", "\x1b[B", "r", "-", "+", "x", "h", "\r", "?"]
  var plain = App.new(1, 1), chosen = App.new(1, 1, music_of("2-4"))
  script = choices.first_items(30).map(choice => "{keys[choice % keys.size]}")
  for typed in ["", stops_on([2, 5, 7, 12])] + script {
    expect press(edit chosen, typed) == press(edit plain, typed)
  }
}

test "wider music allows more wins" {
  (music, keys) =
    each(("2-5", stops_on([2, 5, 7, 12])), ("2-5", first_win), ("1-6", stops_on([1, 2, 3, 4])))
  expect screen_with_music(1, music, keys).contains("HOORAY!")

  unchosen = screen_after(stops_on([2, 5, 7, 12]))
  expect not unchosen.contains("HOORAY!") and beats_marked(unchosen, "!") == [12]
}

test "narrower music decides the marks, the commentary, the hints and the win" {
  expect screen_with_music(1, "2-3", first_win).contains("HOORAY!")

  late = stops_on([3, 5, 7, 11])
  expect beats_marked(screen_with_music(1, "2-3", late), "!") == [11]
  expect screen_with_music(1, "2-3", late).contains("Stop 4 looked suspicious: it took all of 4")
  expect screen_with_music(1, "2-3", "{late}h")
    .contains("Hint: stop 4 can't lead to a win. Try it on beat 10 instead.")
}

test "under Uncle's eye, the hints and the marks follow the chosen music" {
  var app = App.new(2, 1, music_of("2-4"))
  expect press(edit app, "").contains("Uncle (-_-)")
  for (before, beat) in [(0, 2), (2, 5), (5, 8), (8, 11), (11, 14)] {
    expect press(edit app, "h").contains(" on beat {beat}.")
    _ = press(edit app, stops_on([beat - before]))
  }

  expect press(edit app, "").contains("HOORAY!")

  own_win = stops_on([5, 8, 11, 14, 19])
  var unchosen = App.new(2, 1)
  expect press(edit unchosen, own_win).contains("HOORAY!")
  expect beats_marked(screen_with_music(2, "2-4", own_win), "!") == [5, 19]
}

test "at the last level, chosen music changes the hints and the wins, and Gran still counts" {
  expect screen_with_music(6, "2-5", stops_on([5]) + "h").contains("Try stop 2 on beat 8.")
  expect screen_with_music(6, "2-5", stops_on([5, 8, 12, 14, 17, 21, 23, 25])).contains("HOORAY!")
  expect screen_with_music(6, "2-5", stops_on([5, 10, 15])).contains("Gran noticed 3 equal")
}
