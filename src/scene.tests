import ./samples { party_of, small_party }

// The first child has these habits, and the rest just pass.
fn led_by(usual: Habit, after_win: Habit, headcount: Int = 6) -> Party {
  party_of(List.filled_by(headcount, i => if i == 0 {
    (usual, after_win)
  } else {
    (:passes, :clings)
  }))
}

// Who has the parcel after each beat.
fn route(party: Party, beats: Int, start: Scene = Scene {}) -> List<Seat> {
  var scene = copy start, holders = List<Seat>()
  for _ in 0..beats {
    scene = scene.after_beat(party)
    holders.push(scene.holder)
  }

  holders
}

expect route(led_by(:passes, :clings), 7) == [1, 2, 3, 4, 5, 0, 1]
expect route(led_by(:clings, :passes), 9) == [0, 1, 2, 3, 4, 5, 0, 0, 1]
expect route(led_by(:gloats, :passes), 4) == [0, 0, 1, 2]
expect route(led_by(:throws, :passes), 5) == [3, 4, 5, 0, 3]
expect route(led_by(:skips_one, :passes), 3) == [2, 3, 4]
expect route(led_by(:sends_back, :passes), 8) == [5, 4, 3, 2, 1, 0, 1, 2]
expect route(small_party(), 7) == [1, 1, 2, 3, 1, 1, 2]

test "a throw goes to the same child whichever way the parcel is going" {
  start = Scene { direction: each(Direction.all) }
  expect route(led_by(:throws, :passes, 5), 1, start) == [2]
}

test "a child who skips winners finds the next child with no treat" {
  party = led_by(:skips_winners, :passes)
  expect route(party, 1) == [1]
  expect route(party, 1, Scene { winners: [2, 1, 5] }) == [3]
  expect route(party, 1, Scene { winners: [2, 1, 5], direction: :anticlockwise }) == [4]
  expect route(party, 1, Scene { winners: [1, 2, 3, 4, 5] }) == [1]
}

test "a winner behaves differently until the next stop" {
  party = led_by(:passes, :throws)
  expect route(party, 5, Scene {}.after_stop()) == [3, 4, 5, 0, 3]
  expect route(party, 1, Scene { winners: [0, 4] }) == [1]
}

test "beats spent clinging before a stop don't count after it" {
  party = led_by(:clings, :gloats)
  expect route(party, 3, Scene {}.after_beat(party).after_stop()) == [0, 0, 1]
}
