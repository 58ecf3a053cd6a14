// What happens when a plan is tried at a party, and whether it wins.
//
// Every scene is worked out afresh from the party and the plan, so rewinding has nothing to undo.
part watcher_proofs

import ./music { Music }
import ./party { Party, Seat, Watcher }
import ./plan { Beat, Plan }
import ./scene { Scene }
import ./watcher_rules

// Returns the scene at each beat from 0 to `last`. A stop comes just after its beat's pass.
pub fn scenes(party: Party, plan: Plan, last: Beat) -> List<Scene> {
  claim result.size == last + 1 and result[0] == Scene {}
  claim every scene in result { scene.holder < party.cards.size }

  // The solver's proof plays plans that the code never does, so it needs to know that this returns.
  claim every beat in 0..=last { result[beat].winners.size <= beat }
  claim never panics

  // A stop takes off one layer, which goes to the holder, and no other beat takes off any.
  claim every beat in 1..=last {
    result[beat].winners
      == result[beat - 1].winners + if plan.stops.has(beat) { [result[beat].holder] } else { [] }
  }

  // Nothing but a child's card moves the parcel.
  claim every beat in 1..=last {
    passed = result[beat - 1].after_beat(party)
    result[beat] == if plan.stops.has(beat) { passed.after_stop() } else { passed }
  }

  var shown: List<Scene> = [Scene {}]
  for beat in 1..last + 1 {
    shown.push(next_scene(party, shown[beat - 1], plan.stops_at(beat)))
  }

  shown
}

fn next_scene(party: Party, before: Scene, is_stop: Bool) -> Scene {
  require before.holder < party.cards.size

  passed = before.after_beat(party)
  if is_stop { passed.after_stop() } else { passed }
}

pub fn scene_at(party: Party, plan: Plan, beat: Beat) -> Scene {
  claim result == scenes(party, plan, beat)[beat]

  scenes(party, plan, beat)[beat]
}

pub type Timing = too_short | natural | too_long

pub fn timing(party: Party, length: Int) -> Timing {
  if length < party.shortest { return :too_short }
  if length > party.longest { :too_long } else { :natural }
}

// Whether this watcher notices a stop, where `index` counts the plan's stops from 0.
pub fn notices(watcher: Watcher, party: Party, plan: Plan, index: Size) -> Bool {
  require index < plan.stops.size

  beat = plan.stops[index]
  passed = scene_at(party, plan, beat - 1).after_beat(party)
  watcher_rules.would_notice(watcher, party, plan.stops[..index], beat, passed)
}

// Those who notice a stop on this beat, which is nobody if the music plays on.
pub fn who_notices(party: Party, plan: Plan, beat: Beat) -> List<Watcher> {
  claim every watcher: Watcher {
    result.has(watcher)
      == (party.watchers.has(watcher) and any i in 0..plan.stops.size {
        plan.stops[i] == beat and notices(watcher, party, plan, i)
      })
  }

  index = plan.stops.find(beat) else return []
  party.watchers.filter(watcher => notices(watcher, party, plan, index))
}

// Whether a stop comes too early or too late, or a watcher notices it.
pub fn is_suspicious(party: Party, plan: Plan, index: Size) -> Bool {
  require index < plan.stops.size

  timing(party, plan.music_length(index)) is not :natural
    or party.watchers.any(watcher => notices(watcher, party, plan, index))
}

fn first_suspicious_stop(party: Party, plan: Plan) -> Size? {
  for index in 0..plan.stops.size {
    if is_suspicious(party, plan, index) { return index }
  }

  none
}

pub fn wins(party: Party, plan: Plan) -> Bool {
  claim result
    == (plan.stops.size == party.cards.size
      and (every i in 0..plan.stops.size {
        party.shortest
          <= plan.stops[i] - (if i == 0 { 0 } else { plan.stops[i - 1] })
          <= party.longest
      })
      and (every i in 0..plan.stops.size {
        every watcher in party.watchers { not notices(watcher, party, plan, i) }
      })
      and every seat in 0..party.cards.size { scene_at(party, plan, plan.end()).winners.has(seat) })

  if plan.stops.size != party.headcount() { return false }
  if first_suspicious_stop(party, plan) is not none { return false }

  ending = scene_at(party, plan, plan.end())
  for seat in 0..party.headcount() {
    if not ending.has_treat(seat) { return false }
  }

  true
}

// Two plans that agree up to a beat show the same scene at that beat, however far each is played.
pub proof fn the_past_never_changes(
  party: Party,
  a: Plan,
  b: Plan,
  a_last: Beat,
  b_last: Beat,
  beat: Beat,
) {
  require beat <= a_last and beat <= b_last
  require every earlier: Beat {
    if earlier <= beat { a.stops.has(earlier) == b.stops.has(earlier) }
  }

  claim scenes(party, a, a_last)[beat] == scenes(party, b, b_last)[beat]

  if beat > 0 {
    the_past_never_changes(party, a, b, a_last, b_last, beat - 1)
  }
}

// The parcel has lost as many layers as there have been stops, so it can't run out early.
pub proof fn one_layer_for_each_stop(
  party: Party,
  plan: Plan,
  last: Beat,
  beat: Beat,
  count: Size,
) {
  require beat <= last and count <= plan.stops.size
  require every i in 0..plan.stops.size { (plan.stops[i] <= beat) == (i < count) }

  claim scenes(party, plan, last)[beat].winners.size == count

  if beat > 0 {
    earlier = if plan.stops.has(beat) { count - 1 } else { count }
    one_layer_for_each_stop(party, plan, last, beat - 1, earlier)
  }
}

// A win is fair: no child goes without, and no child has two.
pub proof fn a_win_is_one_treat_each(party: Party, plan: Plan) {
  require wins(party, plan)

  claim every seat in 0..party.cards.size {
    scene_at(party, plan, plan.end()).winners.count(winner => winner == seat) == 1
  }

  one_layer_for_each_stop(party, plan, plan.end(), plan.end(), plan.stops.size)
  one_each(scene_at(party, plan, plan.end()).winners)
}

proof fn one_each(winners: [Seat]) {
  require every seat in 0..winners.size { winners.has(seat) }

  claim every seat in 0..winners.size { winners.count(winner => winner == seat) == 1 } by {
    a_second_treat_needs_an_extra_layer(winners, winners.size, seat)
  }
}

proof fn a_second_treat_needs_an_extra_layer(winners: [Seat], seats: Int, seat: Int) {
  require seats >= 0 and seat >= 0
  require every other in 0..seats { winners.has(other) }

  claim winners.count(winner => winner < seats)
    >= seats + if seat < seats { winners.count(winner => winner == seat) - 1 } else { 0 }

  if seats > 0 {
    a_second_treat_needs_an_extra_layer(winners, seats - 1, seat)
  }
}
