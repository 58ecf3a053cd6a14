// What happens when a plan is tried at a party, and whether it wins.
//
// Every scene is worked out afresh from the party and the plan, so rewinding has nothing to undo.
import ./party { Party }
import ./plan { Beat, Plan }
import ./scene { Scene }

// Returns the scene at each beat from 0 to `last`. A stop comes just after its beat's pass.
pub fn scenes(party: Party, plan: Plan, last: Beat) -> List<Scene> {
  claim result.size == last + 1 and result[0] == Scene {}
  claim every scene in result { scene.holder < party.cards.size }

  // A stop takes off one layer, which goes to the holder, and no other beat takes off any.
  claim every beat in 1..=last {
    result[beat].winners
      == result[beat - 1].winners + if plan.stops.has(beat) { [result[beat].holder] } else { [] }
  }

  // Nothing but a child's card moves the parcel.
  claim every beat in 1..=last {
    passed = result[beat - 1].after_beat(party)
    result[beat] == if plan.stops.has(beat) { passed.after_stop() } else { passed }
  }

  var shown: List<Scene> = [Scene {}]
  for beat in 1..last + 1 {
    shown.push(next_scene(party, shown[beat - 1], plan.stops_at(beat)))
  }

  shown
}

fn next_scene(party: Party, before: Scene, is_stop: Bool) -> Scene {
  require before.holder < party.cards.size

  passed = before.after_beat(party)
  if is_stop { passed.after_stop() } else { passed }
}

pub fn scene_at(party: Party, plan: Plan, beat: Beat) -> Scene { scenes(party, plan, beat)[beat] }

pub type Timing = too_short | natural | too_long

pub fn timing(party: Party, length: Int) -> Timing {
  if length < party.shortest { return :too_short }
  if length > party.longest { :too_long } else { :natural }
}

// The first stop that comes suspiciously early or late.
pub fn first_suspicious_stop(party: Party, plan: Plan) -> Size? {
  for index in 0..plan.stops.size {
    if timing(party, plan.music_length(index)) is not :natural { return index }
  }

  none
}

pub fn wins(party: Party, plan: Plan) -> Bool {
  claim result
    == (plan.stops.size == party.cards.size
      and (every i in 0..plan.stops.size {
        party.shortest
          <= plan.stops[i] - (if i == 0 { 0 } else { plan.stops[i - 1] })
          <= party.longest
      })
      and every seat in 0..party.cards.size { scene_at(party, plan, plan.end()).winners.has(seat) })

  if plan.stops.size != party.headcount() { return false }
  if first_suspicious_stop(party, plan) is not none { return false }

  ending = scene_at(party, plan, plan.end())
  for seat in 0..party.headcount() {
    if not ending.has_treat(seat) { return false }
  }

  true
}
