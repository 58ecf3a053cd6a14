import ./party { Card, Habit, PermittedLength, Watcher }
import ./plan { Beat }
import ./playback
import ./samples { first_party, party_of, plan_of, small_party }

// Tries every plan whose music is of a permitted length.
fn all_winning_stops(party: Party) -> List<List<Beat>> {
  var plans: List<List<Beat>> = [[]]
  for _ in party.cards {
    var longer = List<List<Beat>>()
    for stops in plans {
      for length in party.shortest..=party.longest {
        longer.push(stops + [Beat((stops.last() else 0) + length)])
      }
    }

    plans = longer
  }

  plans.filter(stops => playback.wins(party, plan_of(stops)))
}

// Counts the unfinished plans that start with `stops` and have no mistake, but soon have to.
fn count_dead_ends(party: Party, stops: List<Beat>) -> Int {
  if stops.size == party.cards.size { return 0 }

  var count = 0, can_go_on = false
  for length in party.shortest..=party.longest {
    beat = Beat((stops.last() else 0) + length)
    longer = plan_of(stops + [beat])
    winners = playback.scene_at(party, longer, beat).winners
    if Set.of(winners).size == winners.size
        and not playback.is_suspicious(party, longer, stops.size) {
      can_go_on = true
      count += count_dead_ends(party, stops + [beat])
    }
  }

  if can_go_on { count } else { 1 }
}

test "it finds the plan that was worked through by hand" {
  expect survey(small_party()).solutions.has(plan_of([2, 4, 8, 11]))
}

test "a party can't be won if the throwers keep the parcel to themselves" {
  // Ada or Cleo wins first, and either one then gloats for longer than the music can last.
  party = party_of([(:throws, :gloats), (:passes, :clings), (:throws, :gloats), (:passes, :clings)])
  expect survey(Party { ..party, shortest: 1, longest: 2 }) == Survey { dead_ends: 2 }
}

fn winning_stops(watchers: [Watcher]) -> List<List<Beat>> {
  survey(first_party(watchers)).solutions.map(found => found.stops)
}

test "watchers can leave one win, or none" {
  expect winning_stops([:gran, :auntie]) == [[3, 7, 10, 12]]
  expect winning_stops([:uncle]).is_empty()
}

test "a stop that would be noticed is no way out of a dead end" {
  // The only way on is to stop on every beat, as the parcel goes from each child to the next.
  children = party_of(List.filled(4, (Habit.passes, Habit.skips_winners)))
  party = Party { ..children, shortest: 1, longest: 1 }
  expect survey(party) == Survey { solutions: [plan_of([1, 2, 3, 4])] }
  expect survey(Party { ..party, watchers: [each(:gran, :auntie)] }) == Survey { dead_ends: 1 }
}

type Spread = Int where 0 <= it <= 2

test "it finds just the plans that win, and counts the dead ends" (
  cards: [Card; 8],
  headcount: party.Headcount,
  shortest: PermittedLength,
  spread: Spread,
  watchers: [Watcher?; 2],
) {
  drawn = Party {
    cards: copy cards[..headcount],
    shortest,
    longest: min(shortest + spread, 9),
    watchers: Set.of(watchers.filter_map(watcher => watcher)).keys(),
  }

  expect survey(drawn).solutions.map(found => found.stops) == all_winning_stops(drawn)
  expect survey(drawn).dead_ends == count_dead_ends(drawn, [])
}
