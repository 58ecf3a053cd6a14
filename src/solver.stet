// Finds every way to win a party.
part solver_proofs

import ./party { Party, Seat, max_permitted_length }
import ./plan { Beat, Plan }
import ./playback { scene_at, wins }
import ./scene { Scene }
import ./watcher_rules { would_anyone_notice }

pub data Survey {
  // Those with earlier stops come first.
  solutions: List<Plan> = [],
  // The unfinished plans that look right, but whose next stop can only go to a child with a treat
  // or be noticed.
  dead_ends: Size = 0,
}

pub fn survey(party: Party) -> Survey {
  claim every plan: Plan { result.solutions.has(plan) == wins(party, plan) }

  var found = Survey {}
  explore(party, Plan.new(), Scene {}, edit found)
  found
}

// `start` is the scene at the last stop of `so_far`, where nobody has had two treats.
fn explore(party: Party, so_far: Plan, start: Scene, edit found: Survey) {
  proved require so_far.stops.size <= party.cards.size
  proved require so_far.end() <= max_permitted_length * so_far.stops.size
  proved require start == scene_at(party, so_far, so_far.end())
  proved require looks_right(party, so_far, start)

  // It adds only wins, and every win that begins with `so_far`.
  claim every plan in found.solutions { (old found.solutions).has(plan) or wins(party, plan) }
  claim every plan: Plan {
    if (old found.solutions).has(plan) or leads_to_win(party, so_far, plan) {
      found.solutions.has(plan)
    }
  }

  proof playback.one_layer_for_each_stop(
    party,
    so_far,
    so_far.end(),
    so_far.end(),
    so_far.stops.size,
  )
  proof pigeonhole_in_range(start.winners, seat => Int(seat), 0, party.cards.size)
  if start.layers_left(party) == 0 { return found.solutions.push(so_far) }

  var scene = copy start, is_dead_end = true
  for length in 1..party.longest + 1 {
    invariant scene == scene_at(party, so_far, so_far.end() + length - 1)
    invariant scene.winners == start.winners

    // Only wins have been added, including all those whose next stop comes sooner than this.
    invariant every plan in found.solutions { (old found.solutions).has(plan) or wins(party, plan) }
    invariant every plan: Plan {
      if (old found.solutions).has(plan)
          or leads_to_win(party, so_far, plan)
            and plan.stops[so_far.stops.size] < so_far.end() + length {
        found.solutions.has(plan)
      }
    }

    spec beat = so_far.end() + length
    proof one_beat_later(party, so_far, beat)
    scene = scene.after_beat(party)
    prove every plan: Plan {
      if leads_to_win(party, so_far, plan) and plan.stops[so_far.stops.size] == beat {
        length >= party.shortest
          and not scene.has_treat(scene.holder)
          and not would_anyone_notice(party, so_far.stops, beat, scene)
      }
    } by {
      a_win_never_stops_on_a_winner(party, so_far, plan)

      // A stop that the search skips as noticed would be noticed in the finished plan too.
      watchers_are_foreseen(party, so_far, plan)
    }

    if length < party.shortest or scene.has_treat(scene.holder) { continue }
    if would_anyone_notice(party, so_far.stops, so_far.end() + length, scene) { continue }

    is_dead_end = false
    var longer = copy so_far

    // allow(slow-guard): a plan has at most eight stops.
    longer.add(so_far.end() + length)
    prove longer.stops == so_far.stops + [Beat(beat)]
    proof one_stop_later(party, so_far, longer)
    proof watchers_are_foreseen(party, so_far, longer)
    proof earlier_stops_stay_unnoticed(party, so_far, longer)
    explore(party, longer, (copy scene).after_stop(), edit found)
  }

  if is_dead_end { found.dead_ends += 1 }
}
