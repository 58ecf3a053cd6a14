// Finds the win that keeps the most of her plan, and gives away one stop of it.
import ./plan { Plan }
import ./playback
import ./puzzle { Puzzle }
import ./solver

// `goal` begins with the first `kept` stops of her plan.
data Hint { goal: Plan, kept: Size }

fn nearest_win(puzzle: Puzzle, plan: Plan) -> Hint {
  claim playback.wins(puzzle.party, result.goal)
  claim result.kept == shared_stops(plan, result.goal)

  var goal = puzzle.solution
  for solution in solver.survey(puzzle.party).solutions {
    if shared_stops(plan, solution) > shared_stops(plan, goal) { goal = solution }
  }

  if not playback.wins(puzzle.party, goal) { panic("the solver's plan doesn't win") }
  Hint { kept: shared_stops(plan, goal), goal }
}

// How many stops two plans have in common before they first differ.
fn shared_stops(a: Plan, b: Plan) -> Size {
  claim result <= a.stops.size and result <= b.stops.size
  claim every i in 0..result { a.stops[i] == b.stops[i] }
  claim result == a.stops.size or result == b.stops.size or a.stops[result] != b.stops[result]

  var count = 0
  while count < a.stops.size and count < b.stops.size and a.stops[count] == b.stops[count] {
    count += 1
  }

  count
}

pub fn words(puzzle: Puzzle, plan: Plan) -> Text {
  hint = nearest_win(puzzle, plan)
  beat = hint.goal.stops.get(hint.kept) else return "Hint: this plan wins. Watch it to the end."
  number = hint.kept + 1
  if hint.kept < plan.stops.size {
    return "Hint: stop {number} can't lead to a win. Try it on beat {beat} instead."
  }

  if hint.kept == 0 { return "Hint: try stop 1 on beat {beat}." }
  "Hint: so far, so good. Try stop {number} on beat {beat}."
}
