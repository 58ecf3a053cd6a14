// Finds the win that keeps the most of her plan, and gives away one stop of it.
import ./party { Party }
import ./plan { Beat, Plan }
import ./playback
import ./puzzle { Puzzle }
import ./solver

// `goal` begins with the first `kept` stops of her plan.
data Hint { goal: Plan, kept: Size }

fn nearest_win(puzzle: Puzzle, plan: Plan) -> Hint {
  claim playback.wins(puzzle.party, result.goal)
  claim result.kept == shared_stops(plan, result.goal)
  claim every other: Plan {
    if playback.wins(puzzle.party, other) { shared_stops(plan, other) <= result.kept }
  }

  var goal = puzzle.solution
  solutions = solver.survey(puzzle.party).solutions
  for at, solution in solutions {
    invariant every seen in solutions[..at] { shared_stops(plan, seen) <= shared_stops(plan, goal) }

    if shared_stops(plan, solution) > shared_stops(plan, goal) { goal = solution }
  }

  if not playback.wins(puzzle.party, goal) { panic("the solver's plan doesn't win") }
  Hint { kept: shared_stops(plan, goal), goal }
}

// How many stops two plans have in common before they first differ.
fn shared_stops(a: Plan, b: Plan) -> Size {
  claim result <= a.stops.size and result <= b.stops.size
  claim every i in 0..result { a.stops[i] == b.stops[i] }
  claim result == a.stops.size or result == b.stops.size or a.stops[result] != b.stops[result]

  var count = 0
  while count < a.stops.size and count < b.stops.size and a.stops[count] == b.stops[count] {
    count += 1
  }

  count
}

// `index` counts her stops from 0, and `beat` is where that stop should be.
type Advice = already_wins | add_stop(index: Size, beat: Beat) | move_stop(index: Size, beat: Beat)

spec fn can_lead_to_win(party: Party, stops: [Beat]) -> Bool {
  any win: Plan { playback.wins(party, win) and stops.is_prefix_of(win.stops) }
}

fn advise(puzzle: Puzzle, plan: Plan) -> Advice {
  require plan.stops.size <= puzzle.party.cards.size

  claim (result is :already_wins) == playback.wins(puzzle.party, plan)
  claim if result is :add_stop(index, beat) {
    index == plan.stops.size and can_lead_to_win(puzzle.party, plan.stops + [beat])
  }

  // She's only asked to give up a stop that can't lead to a win, and for one that can.
  claim if result is :move_stop(index, beat) {
    index < plan.stops.size
      and not can_lead_to_win(puzzle.party, plan.stops[..index + 1])
      and can_lead_to_win(puzzle.party, plan.stops[..index] + [beat])
  }

  hint = nearest_win(puzzle, plan)
  beat = hint.goal.stops.get(hint.kept) else return :already_wins
  if hint.kept < plan.stops.size { :move_stop(hint.kept, beat) } else { :add_stop(hint.kept, beat) }
}

pub fn words(puzzle: Puzzle, plan: Plan, playhead: Beat) -> Text {
  match advise(puzzle, plan) {
    :already_wins if playhead < plan.end() => "Hint: this plan wins. Watch it to the end."
    :already_wins => "Hint: this plan wins. Press n for a new party."
    :add_stop(0, beat) => "Hint: try stop 1 on beat {beat}."
    :add_stop(index, beat) => "Hint: so far, so good. Try stop {index + 1} on beat {beat}."
    :move_stop(index, beat) =>
      "Hint: stop {index + 1} can't lead to a win. Try it on beat {beat} instead."
  }
}
