// The colours of the children, of treats and of mistakes.
import extra/tui { Color, Run }
import ./app { App }
import ./driving { first_win, frame_after, stops_on, watched_app }

// Types these keys, and returns the runs of one style that make up each row of the screen.
fn runs_after(edit app: App, keys: Str) -> List<List<Run>> { frame_after(edit app, keys).runs() }

// The colour of each place where this text appears in these rows.
fn colors_of(rows: [List<Run>], text: Str) -> List<Color> {
  rows.flat_map(row => row.flat_map(run => List.filled(run.text.count(text), run.style.color)))
}

test "each child has a colour of their own, on their card and on the timeline" {
  var app = App.new(6, 2), seen = List<Color>()
  rows = runs_after(edit app, stops_on([3, 6, 11, 16, 20, 25, 30, 35]))

  // The whole party doesn't fit on the timeline at once.
  initials = rows[18..19] + runs_after(edit app, "r")[18..19]
  for card in app.game.puzzle.party.cards {
    [color] = colors_of(rows[1..17], " {card.name} (") else panic("{card.name} has no card")
    on_timeline = colors_of(initials, card.name.first_bytes(1))
    expect not on_timeline.is_empty() and on_timeline.all(other => other == color)
    expect not seen.has(color)
    seen.push(color)
  }
}

test "a first treat is green, and each kind of mistake is red" {
  var app = App.new(1, 1)
  rows = runs_after(edit app, stops_on([2, 4, 10]))
  music = rows[19..20]
  expect colors_of(music, "★") == [:green]
  expect colors_of(music, "×") == [:red] and colors_of(music, "!") == [:red]
  expect colors_of(music, "♪") == [:usual, :usual, :usual, :usual, :usual, :usual, :red]
  expect colors_of(rows, "★×") == [:red] and colors_of(rows, "a second treat") == [:red]
  expect colors_of(runs_after(edit app, "rx" + first_win), "Every child has a treat") == [:green]
}

test "a watcher who has noticed is red" {
  var app = watched_app([:gran])
  rows = runs_after(edit app, stops_on([3, 6, 9]))
  expect colors_of(rows, "NOTICED!") == [:red] and colors_of(rows, "Gran noticed") == [:red]
  expect colors_of(rows[19..20], "!") == [:red]
}
