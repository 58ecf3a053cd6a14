// Finds every way to win a party.
import ./party { Party }
import ./plan { Plan }
import ./scene { Scene }

pub data Survey {
  // Those with earlier stops come first.
  solutions: List<Plan> = [],
  // The unfinished plans that look right, but whose next stop can only go to a child with a treat.
  dead_ends: Size = 0,
}

pub fn survey(party: Party) -> Survey {
  var found = Survey {}
  explore(party, Plan.new(), Scene {}, edit found)
  found
}

// `start` is the scene at the last stop of `so_far`, where nobody has had two treats.
fn explore(party: Party, so_far: Plan, start: Scene, edit found: Survey) {
  if start.layers_left(party) == 0 { return found.solutions.push(so_far) }

  var scene = copy start, is_dead_end = true
  for length in 1..=party.longest {
    scene = scene.after_beat(party)
    if length < party.shortest or scene.has_treat(scene.holder) { continue }

    is_dead_end = false
    var longer = copy so_far

    // allow(slow-guard): a plan has at most eight stops.
    longer.add(so_far.end() + length)
    explore(party, longer, (copy scene).after_stop(), edit found)
  }

  if is_dead_end { found.dead_ends += 1 }
}
