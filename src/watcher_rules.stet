// What each grown-up notices. They're only shown the party as far as the stop that they judge.
import ./party { Party, Seat, Watcher }
import ./plan { Beat }
import ./scene { Scene }

// Whether they'd notice a stop on `beat`, which follows the stops on the `earlier` beats. `passed`
// is the scene on that beat, once the child has acted and before the music stops.
pub fn would_notice(
  watcher: Watcher,
  party: Party,
  earlier: [Beat],
  beat: Beat,
  passed: Scene,
) -> Bool {
  match watcher {
    :gran => is_third_equal_stretch(earlier, beat)
    :uncle => passed.held > 0
    :auntie => is_third_in_a_row(party, passed.winners, passed.holder)
  }
}

pub fn would_anyone_notice(party: Party, earlier: [Beat], beat: Beat, passed: Scene) -> Bool {
  party.watchers.any(watcher => would_notice(watcher, party, earlier, beat, passed))
}

fn is_third_equal_stretch(earlier: [Beat], beat: Beat) -> Bool {
  count = earlier.size
  if count < 2 { return false }

  start = if count == 2 { 0 } else { earlier[count - 3] }
  length = beat - earlier[count - 1]
  earlier[count - 1] - earlier[count - 2] == length and earlier[count - 2] - start == length
}

fn is_third_in_a_row(party: Party, winners: [Seat], third: Seat) -> Bool {
  if winners.size < 2 { return false }

  first = winners[winners.size - 2]
  second = winners[winners.size - 1]
  party.seat_after(first) == second and party.seat_after(second) == third
    or party.seat_after(third) == second and party.seat_after(second) == first
}
