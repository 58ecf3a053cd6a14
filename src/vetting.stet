// Looks for what would make a party a poor puzzle: two habits that are really one, a watcher who
// doesn't matter, or an obvious win.
import ./party { Party, Watcher }
import ./plan { Plan }
import ./playback
import ./scene { behaves_differently_after_a_win }
import ./solver
import ./watcher_rules { would_anyone_notice }

// In a circle of four or five, the child who is across is also the next but one.
pub fn has_lookalike_habits(party: Party) -> Bool {
  claim result
    == any seat in 0..party.cards.size { not behaves_differently_after_a_win(party, seat) }

  party.across_from(0) == 2
    and party.cards.any(
      card => (card.usual, card.after_win) is (:throws, :skips_one) | (:skips_one, :throws)
    )
}

// Whether some plan loses only because of this watcher.
pub fn rules_out_a_win(watcher: Watcher, party: Party) -> Bool {
  claim result == any plan: Plan {
    playback.wins(party.without(watcher), plan) and not playback.wins(party, plan)
  }

  solver.survey(party.without(watcher)).solutions.any(plan => not playback.wins(party, plan))
}

// Whether the music plays on past a beat when it could have stopped, unnoticed, on a child who has
// no treat.
pub spec fn lets_a_chance_go_by(party: Party, plan: Plan) -> Bool {
  shown = playback.scenes(party, plan, plan.end())
  any index in 0..plan.stops.size {
    start = if index == 0 { 0 } else { plan.stops[index - 1] }
    any beat in start + party.shortest..plan.stops[index] {
      not shown[beat].winners.has(shown[beat].holder)
        and not would_anyone_notice(party, plan.stops[..index], beat, shown[beat])
    }
  }
}

// Whether she'd win just by stopping as soon as she may, unnoticed, on any child who has no treat.
pub fn is_obvious(party: Party, solutions: [Plan]) -> Bool {
  solutions.any(solution => takes_every_chance(party, solution))
}

fn takes_every_chance(party: Party, plan: Plan) -> Bool {
  claim result == not lets_a_chance_go_by(party, plan)

  shown = playback.scenes(party, plan, plan.end())
  for index, stop in plan.stops {
    for beat in plan.music_start(index) + party.shortest..stop {
      if shown[beat].has_treat(shown[beat].holder) { continue }
      if not would_anyone_notice(party, plan.stops[..index], beat, shown[beat]) { return false }
    }
  }

  true
}
