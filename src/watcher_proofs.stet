// What can be relied on about the watchers, whatever the party and the plan.
part of playback

// Says what each watcher's card means, without the helpers that the code uses.
spec fn card_says(watcher: Watcher, party: Party, plan: Plan, index: Int) -> Bool {
  if not 0 <= index < plan.stops.size { return false }

  stops = plan.stops
  seat = scene_at(party, plan, stops[index]).holder
  match watcher {
    :gran => index >= 2
      and stops[index] - stops[index - 1] == stops[index - 1] - stops[index - 2]
      and stops[index] - stops[index - 1]
        == stops[index - 2] - (if index == 2 { 0 } else { stops[index - 3] })
    :uncle => seat == scene_at(party, plan, stops[index] - 1).holder
    :auntie => index >= 2
      and sit_in_a_row(
        party.cards.size,
        scene_at(party, plan, stops[index - 2]).holder,
        scene_at(party, plan, stops[index - 1]).holder,
        seat,
      )
  }
}

// Going clockwise, the top seat comes after the last one.
spec fn sit_in_a_row(size: Int, first: Int, second: Int, third: Int) -> Bool {
  gaps = [second - first, third - second]
  (every gap in gaps { gap == 1 or gap == 1 - size })
    or every gap in gaps { gap == -1 or gap == size - 1 }
}

pub proof fn watchers_follow_their_cards(watcher: Watcher, party: Party, plan: Plan, index: Size) {
  require index < plan.stops.size

  claim notices(watcher, party, plan, index) == card_says(watcher, party, plan, index)

  spec beat = plan.stops[index]
  the_past_never_changes(party, plan, plan, beat - 1, beat, beat - 1)
  one_layer_for_each_stop(party, plan, beat - 1, beat - 1, index)
  if index >= 2 {
    each_layer_went_to_the_holder(party, plan, beat - 1, index - 1)
    each_layer_went_to_the_holder(party, plan, beat - 1, index - 2)
  }
}

proof fn each_layer_went_to_the_holder(party: Party, plan: Plan, beat: Beat, index: Size) {
  require index < plan.stops.size and plan.stops[index] <= beat

  claim index < scene_at(party, plan, beat).winners.size
    and scene_at(party, plan, beat).winners[index]
      == scene_at(party, plan, plan.stops[index]).holder

  the_past_never_changes(party, plan, plan, beat - 1, beat, beat - 1)
  if beat == plan.stops[index] {
    one_layer_for_each_stop(party, plan, beat, beat - 1, index)
  } else {
    each_layer_went_to_the_holder(party, plan, beat - 1, index)
  }
}

// Two plans that agree as far as a stop get the same verdict on it.
pub proof fn watchers_judge_only_the_past(
  watcher: Watcher,
  party: Party,
  a: Plan,
  b: Plan,
  index: Size,
) {
  require index < a.stops.size and index < b.stops.size
  require every i in 0..=index { a.stops[i] == b.stops[i] }

  claim notices(watcher, party, a, index) == notices(watcher, party, b, index)

  spec before = a.stops[index] - 1
  the_past_never_changes(party, a, b, before, before, before)
}

pub proof fn watchers_never_change_a_pass(a: Party, b: Party, plan: Plan, last: Beat, beat: Beat) {
  require a.cards == b.cards and beat <= last

  claim scenes(a, plan, last)[beat] == scenes(b, plan, last)[beat]

  if beat > 0 { watchers_never_change_a_pass(a, b, plan, last, beat - 1) }
}

// The same plan gives the same party, and the same stops are noticed, whatever music is chosen.
pub proof fn music_changes_no_pass_or_verdict(party: Party, music: Music, plan: Plan) {
  spec chosen = party.with_music(music)
  claim every beat: Beat { scene_at(chosen, plan, beat) == scene_at(party, plan, beat) }

  claim every index in 0..plan.stops.size {
    every watcher: Watcher {
      notices(watcher, chosen, plan, index) == notices(watcher, party, plan, index)
    }
  }
}
