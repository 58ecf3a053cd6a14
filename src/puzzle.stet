// Makes up parties that can be won, and that take some thought.
part suitability

import random
import ./guests { draw_party, draw_watchers }
import ./levels { Level, PartyNumber, recipe }
import ./music { Music }
import ./party { Party, Watcher }
import ./plan { Plan }
import ./playback
import ./scene { behaves_differently_after_a_win }
import ./solver
import ./vetting { has_lookalike_habits, is_obvious, lets_a_chance_go_by, rules_out_a_win }

pub type Puzzle { pub readonly party: Party, pub readonly solution: Plan }
  claim playback.wins(@party, @solution)
  claim every seat in 0..@party.cards.size { behaves_differently_after_a_win(@party, seat) }

// The same level and number always give the same puzzle.
pub fn Puzzle.generate(level: Level, number: PartyNumber) -> Puzzle {
  claim result.party.cards.size == recipe(level).headcount
  claim result.party.watchers.size == recipe(level).watcher_count
  claim solver.survey(result.party).solutions.size <= recipe(level).max_solutions
  claim solver.survey(result.party).dead_ends >= recipe(level).min_dead_ends
  claim every plan: Plan {
    if playback.wins(result.party, plan) { lets_a_chance_go_by(result.party, plan) }
  }

  // No watcher is decoration.
  claim every watcher in result.party.watchers {
    any plan: Plan {
      playback.wins(result.party.without(watcher), plan) and not playback.wins(result.party, plan)
    }
  }

  wanted = recipe(level)
  var rng = random.stream(number, level)

  // These are drawn once, or the watchers who are easiest to suit would turn up the most.
  watchers = draw_watchers(wanted.watcher_count, edit rng)
  loop {
    party = draw_party(wanted, watchers, edit rng)
    if has_lookalike_habits(party) { continue }

    found = solver.survey(party)
    solution = found.solutions.first() else continue
    if found.solutions.size > wanted.max_solutions { continue }
    if found.dead_ends < wanted.min_dead_ends or is_obvious(party, found.solutions) { continue }
    if not party.watchers.all(watcher => rules_out_a_win(watcher, party)) { continue }

    if not playback.wins(party, solution) { panic("the solver's plan doesn't win") }
    return Puzzle { party, solution }
  }
}
