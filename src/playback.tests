import ./samples { first_party, plan_of, small_party }

fn winners(stops: [Beat]) -> List<Seat> {
  planned = plan_of(stops)
  scene_at(small_party(), planned, planned.end()).winners
}

test "a party that was worked through by hand" {
  // Ben clings and wins. He then passes at once, and Cleo hands it to Dev, who wins and passes to
  // Ada in place of throwing. It comes back round to Cleo, who wins and sends it back past Ben.
  shown = scenes(small_party(), plan_of([2, 4, 8, 11]), 11)
  expect shown.map(scene => scene.holder) == [0, 1, 1, 2, 3, 0, 1, 1, 2, 1, 1, 0]
  expect shown.map(scene => scene.layers_left(small_party()))
    == [4, 4, 3, 3, 2, 2, 2, 2, 1, 1, 1, 0]
  expect wins(small_party(), plan_of([2, 4, 8, 11]))
}

test "it isn't a win if a child is left out" {
  expect winners([2, 4, 8, 10]) == [1, 3, 2, 1]
  expect not wins(small_party(), plan_of([2, 4, 8, 10]))
  expect not wins(small_party(), plan_of([2, 4, 8])) and not wins(small_party(), Plan.new())
}

test "it isn't a win if everyone has a treat but the music was too short or too long" {
  expect winners([1, 3, 7, 10]) == [1, 3, 2, 0]
  expect not wins(small_party(), plan_of([1, 3, 7, 10]))
  expect winners([5, 7, 11, 14]) == [1, 3, 2, 0]
  expect not wins(small_party(), plan_of([5, 7, 11, 14]))
}

test "it isn't a win if everyone has a treat but a watcher noticed a stop" {
  equal_stretches = plan_of([3, 6, 9, 11])
  seats_in_a_row = plan_of([3, 5, 7, 10])
  expect wins(first_party([]), equal_stretches) and wins(first_party([]), seats_in_a_row)
  expect not wins(first_party([:gran]), equal_stretches)
  expect wins(first_party([:gran]), seats_in_a_row)
  expect wins(first_party([:auntie]), equal_stretches)
  expect not wins(first_party([:auntie]), seats_in_a_row)
  expect not wins(first_party([:gran, :auntie]), each(equal_stretches, seats_in_a_row))
}

test "changing the later stops doesn't change what came before" (
  party: Party,
  stops: List<Beat>,
  others: List<Beat>,
  beat: Beat,
) {
  changed = plan_of(stops.filter(stop => stop <= beat) + others.filter(stop => stop > beat))
  expect scenes(party, changed, 72)[..beat + 1] == scenes(party, plan_of(stops), beat)
}
