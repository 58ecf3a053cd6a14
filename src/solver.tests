import ./party { Card, Habit, PermittedLength }
import ./plan { Beat }
import ./playback
import ./samples { party_of, plan_of, small_party }

// Tries every plan whose music is of a permitted length.
fn all_winning_stops(party: Party) -> List<List<Beat>> {
  var plans: List<List<Beat>> = [[]]
  for _ in party.cards {
    var longer = List<List<Beat>>()
    for stops in plans {
      for length in party.shortest..=party.longest {
        longer.push(stops + [Beat((stops.last() else 0) + length)])
      }
    }

    plans = longer
  }

  plans.filter(stops => playback.wins(party, plan_of(stops)))
}

// Counts the unfinished plans that start with `stops` and give nobody two treats, but soon have to.
fn count_dead_ends(party: Party, stops: List<Beat>) -> Int {
  if stops.size == party.cards.size { return 0 }

  var count = 0, can_go_on = false
  for length in party.shortest..=party.longest {
    beat = Beat((stops.last() else 0) + length)
    winners = playback.scene_at(party, plan_of(stops + [beat]), beat).winners
    if Set.of(winners).size == winners.size {
      can_go_on = true
      count += count_dead_ends(party, stops + [beat])
    }
  }

  if can_go_on { count } else { 1 }
}

test "it finds the plan that was worked through by hand" {
  expect survey(small_party()).solutions.has(plan_of([2, 4, 8, 11]))
}

test "a party can't be won if the throwers keep the parcel to themselves" {
  // Ada or Cleo wins first, and either one then gloats for longer than the music can last.
  party = party_of([(:throws, :gloats), (:passes, :clings), (:throws, :gloats), (:passes, :clings)])
  expect survey(Party { ..party, shortest: 1, longest: 2 }) == Survey { dead_ends: 2 }
}

type Spread = Int where 0 <= it <= 2

test "it finds just the plans that win, and counts the dead ends" (
  cards: [Card; 8],
  headcount: party.Headcount,
  shortest: PermittedLength,
  spread: Spread,
) {
  drawn = Party { cards: copy cards[..headcount], shortest, longest: min(shortest + spread, 9) }

  expect survey(drawn).solutions.map(found => found.stops) == all_winning_stops(drawn)
  expect survey(drawn).dead_ends == count_dead_ends(drawn, [])
}
