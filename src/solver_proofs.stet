// Why the solver, which steps from one stop to the next, agrees with playing each plan in full.
part of solver

spec fn leads_to_win(party: Party, so_far: Plan, plan: Plan) -> Bool {
  wins(party, plan) and so_far.stops.is_prefix_of(plan.stops)
}

// No stop so far was suspicious, and each went to a different child.
spec fn looks_right(party: Party, plan: Plan, scene: Scene) -> Bool {
  (every i in 0..plan.stops.size { party.shortest <= plan.music_length(i) <= party.longest })
    and (every i in 0..plan.stops.size {
      every watcher in party.watchers { not playback.notices(watcher, party, plan, i) }
    })
    and (every seat in scene.winners { seat < party.cards.size })
    and scene.winners.all_distinct(seat => Int(seat))
}

proof fn one_beat_later(party: Party, plan: Plan, beat: Beat) {
  require beat >= 1

  spec passed = scene_at(party, plan, beat - 1).after_beat(party)
  claim scene_at(party, plan, beat)
    == if plan.stops.has(beat) { passed.after_stop() } else { passed }

  playback.the_past_never_changes(party, plan, plan, beat - 1, beat, beat - 1)
}

// The scene at the first stop that `longer` adds to `so_far`.
proof fn one_stop_later(party: Party, so_far: Plan, longer: Plan) {
  require so_far.stops.size < longer.stops.size and so_far.stops.is_prefix_of(longer.stops)

  spec beat = longer.stops[so_far.stops.size]
  claim scene_at(party, longer, beat) == scene_at(party, so_far, beat).after_stop()

  playback.the_past_never_changes(party, so_far, longer, beat - 1, beat - 1, beat - 1)
  one_beat_later(party, so_far, beat)
  one_beat_later(party, longer, beat)
}

proof fn treats_are_kept(party: Party, plan: Plan, seat: Seat, earlier: Beat, later: Beat) {
  require earlier <= later

  claim scene_at(party, plan, earlier).treats(seat) <= scene_at(party, plan, later).treats(seat)

  if earlier < later {
    treats_are_kept(party, plan, seat, earlier, later - 1)
    one_beat_later(party, plan, later)
  }
}

// This is why the search can give up on a plan as soon as a child has a second treat.
proof fn a_win_never_stops_on_a_winner(party: Party, so_far: Plan, plan: Plan) {
  require so_far.stops.size < plan.stops.size and leads_to_win(party, so_far, plan)

  spec beat = plan.stops[so_far.stops.size]
  spec scene = scene_at(party, so_far, beat)
  claim not scene.has_treat(scene.holder)

  one_stop_later(party, so_far, plan)
  treats_are_kept(party, plan, scene.holder, beat, plan.end())
  playback.a_win_is_one_treat_each(party, plan)
  prove scene.holder < party.cards.size
  prove scene_at(party, plan, plan.end()).treats(scene.holder) == 1
  prove scene_at(party, plan, beat).treats(scene.holder) == scene.treats(scene.holder) + 1
}

// The solver asks about a stop before it's made, and gets the answer that playing it would.
proof fn watchers_are_foreseen(party: Party, so_far: Plan, longer: Plan) {
  require so_far.stops.size < longer.stops.size and so_far.stops.is_prefix_of(longer.stops)

  spec index = so_far.stops.size
  spec beat = longer.stops[index]
  claim would_anyone_notice(party, so_far.stops, beat, scene_at(party, so_far, beat))
    == any watcher in party.watchers { playback.notices(watcher, party, longer, index) }

  playback.the_past_never_changes(party, so_far, longer, beat - 1, beat - 1, beat - 1)
  one_beat_later(party, so_far, beat)
}

proof fn earlier_stops_stay_unnoticed(party: Party, so_far: Plan, longer: Plan) {
  require so_far.stops.is_prefix_of(longer.stops)

  claim every i in 0..so_far.stops.size {
    every watcher in party.watchers {
      playback.notices(watcher, party, so_far, i) == playback.notices(watcher, party, longer, i)
    }
  } by {
    playback.watchers_judge_only_the_past(watcher, party, so_far, longer, i)
  }
}
