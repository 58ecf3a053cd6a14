import ./app { App }
import ./driving { enter_solution, first_win, press, screen_after, stops_on }
import ./levels { Level, PartyNumber }
import ./music { Music }
import ./puzzle { puzzle_of }
import ./samples { first_party, plan_of }

// This party is won at beats 3, 5, 7 and 10.
fn hint_after(stops: [Beat]) -> Text { words(Puzzle.generate(1, 1), plan_of(stops), 0) }

expect hint_after([]) == "Hint: try stop 1 on beat 3."
expect hint_after([3, 5]) == "Hint: so far, so good. Try stop 3 on beat 7."
expect hint_after([3, 4, 7]) == "Hint: stop 2 can't lead to a win. Try it on beat 5 instead."
expect hint_after([3, 5, 7, 10]) == "Hint: this plan wins. Watch it to the end."

test "a hint leads past the watchers" {
  watched = puzzle_of(first_party([:gran, :auntie]))
  expect words(watched, plan_of([3, 5, 7, 10]), 0)
    == "Hint: stop 2 can't lead to a win. Try it on beat 7 instead."
  expect words(watched, plan_of([3, 7, 10, 12]), 0) == "Hint: this plan wins. Watch it to the end."
}

test "a hint never asks her to give up a stop that could win" (level: Level, number: PartyNumber) {
  made = Puzzle.generate(level, number)
  for solution in solver.survey(made.party).solutions {
    for count in 0..=solution.stops.size {
      expect nearest_win(made, plan_of(solution.stops[..count])).kept == count
    }
  }
}

fn check_hints_lead_to_a_win(made: Puzzle, stops: [Beat]) {
  var planned = plan_of(stops.first_items(made.party.headcount()))
  for _ in made.party.cards {
    // A hint's numbers are a stop and its beat.
    numbers = words(made, planned, 0).words().filter_map(word => word.trim_suffix(".").to_int())
    [number, beat] = numbers else break
    planned.keep_first(number - 1)
    planned.add(beat)
  }

  expect playback.wins(made.party, planned)
}

test "doing as the hints say wins from any plan" (
  level: Level,
  number: PartyNumber,
  stops: List<Beat>,
) {
  check_hints_lead_to_a_win(Puzzle.generate(level, number), stops)
}

test "doing as the hints say wins with any music that suits the party" (
  level: Level,
  number: PartyNumber,
  music: Music,
  stops: List<Beat>,
) {
  made = Puzzle.numbered(level, number, music) catch _ { return }
  check_hints_lead_to_a_win(made, stops)
}

test "h gives a hint" {
  expect screen_after(stops_on([3]) + "h").contains("Try stop 2 on beat 5.")
}

test "the hint for a winning plan only says to watch it if there's more to see" {
  expect screen_after(first_win + "h").contains("Hint: this plan wins. Press n for a new party.")
  expect screen_after(first_win + "<h").contains("Hint: this plan wins. Watch it to the end.")
}

test "on each beat of any win, the hint suggests something that can be done" (
  level: Level,
  number: PartyNumber,
) {
  var app = App.new(level, number)
  _ = enter_solution(edit app)
  expect press(edit app, "h").contains("wins. Press n for a new party.")
  while app.game.playhead > 0 {
    expect press(edit app, "<h").contains("wins. Watch it to the end.")
  }
}
