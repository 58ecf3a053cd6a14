import ./playback
import ./samples { first_party, party_of, plan_of }

// The beats of the stops that this watcher notices.
fn noticed(watcher: Watcher, stops: [Beat], party: Party = first_party([])) -> List<Beat> {
  planned = plan_of(stops)
  var beats = List<Beat>()
  for index, stop in planned.stops {
    if playback.notices(watcher, party, planned, index) { beats.push(stop) }
  }

  beats
}

// Arlo, Ben, Cai and Dev are 0 to 3.
fn winners(stops: [Beat]) -> List<Seat> {
  planned = plan_of(stops)
  playback.scene_at(first_party([]), planned, planned.end()).winners
}

test "Gran notices a third equal stretch, but not a second" {
  expect winners([3, 6, 9, 11]) == [3, 2, 0, 1]
  expect noticed(:gran, [3, 6, 9, 11]) == [9]
  expect noticed(:gran, [3, 5, 7, 10]).is_empty()
  expect noticed(:gran, [3, 5, 7, 9]) == [9]
}

test "Gran remembers suspicious stops" {
  expect noticed(:gran, [3, 6, 9, 12]) == [9, 12]
  expect noticed(:gran, [1, 2, 3]) == [3]
}

test "Uncle notices a stop while a child clings, but not as the parcel reaches them" {
  expect winners([2]) == [2] and noticed(:uncle, [2]) == [2]
  expect winners([3, 6]) == [3, 2] and noticed(:uncle, [3, 6]).is_empty()
  expect noticed(:uncle, [3, 7]) == [7]
}

test "Uncle notices both beats of a gloat, even straight after a stop" {
  party = party_of([(:gloats, :clings), (:passes, :gloats), (:passes, :clings), (:passes, :clings)])
  expect noticed(:uncle, [1], party) == [1] and noticed(:uncle, [2], party) == [2]
  expect noticed(:uncle, [3, 4], party) == [4]
}

test "Auntie notices three seats in a row, even past the top seat" {
  expect winners([3, 5, 7, 10]) == [3, 0, 1, 2]
  expect noticed(:auntie, [3, 5, 7, 10]) == [7, 10]
  expect noticed(:auntie, [3, 6, 9, 11]).is_empty()
}

test "Auntie notices a row that runs the other way, but not one that turns back" {
  passed = Scene { winners: [1, 0] }
  expect would_notice(:auntie, first_party([]), [2, 4], 7, Scene { ..passed, holder: 3 })
  expect not would_notice(:auntie, first_party([]), [2, 4], 7, Scene { ..passed, holder: 1 })
}

test "Auntie remembers second treats" {
  expect winners([3, 4, 6, 8]) == [3, 3, 0, 1] and noticed(:auntie, [3, 4, 6, 8]) == [8]
}
