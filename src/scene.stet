// One moment of a party, and the two things that can happen next: a beat of music, or a stop.
import ./party { Habit, Party, Seat }
import ./plan { longest_song }

pub table Direction | opposite: Direction {
  clockwise         | :anticlockwise
  anticlockwise     | :clockwise
}

pub data Scene {
  holder: Seat = 0,
  direction: Direction = :clockwise,
  // How many extra beats the holder has kept the parcel for, since getting it or since a stop.
  held: Size = 0,
  // Who unwrapped each layer, outermost first.
  winners: List<Seat> = [],
}

pub fn Scene.has_treat(self, seat: Seat) -> Bool { @winners.has(seat) }

pub fn Scene.treats(self, seat: Seat) -> Size { @winners.count(winner => winner == seat) }

pub fn Scene.has_just_won(self, seat: Seat) -> Bool { @winners.last() == some(seat) }

pub fn Scene.layers_left(self, party: Party) -> Int { party.headcount() - @winners.size }

// The line of the holder's card that applies now.
pub fn Scene.habit(self, party: Party) -> Habit {
  require @holder < party.cards.size

  card = party.cards[@holder]
  if @has_just_won(@holder) { card.after_win } else { card.usual }
}

// The seat that's this many places on from the holder, the way that the parcel is going.
fn Scene.seat_ahead(self, party: Party, places: Int) -> Seat {
  require @holder < party.cards.size and 0 <= places < party.cards.size

  claim result < party.cards.size and places_on(party.cards.size, self, result) == places

  seat = match @direction {
    :clockwise => @holder + places
    :anticlockwise => @holder - places
  }

  seat.floor_mod(party.headcount())
}

// If all the others have a treat, it's just the neighbour.
fn Scene.next_without_treat(self, party: Party) -> Seat {
  require @holder < party.cards.size

  claim result < party.cards.size and is_next_without_treat(party.cards.size, self, result)

  for places in 1..party.headcount() {
    invariant every other: Seat {
      if other < party.cards.size and 1 <= places_on(party.cards.size, self, other) < places {
        @winners.has(other)
      }
    }

    seat = @seat_ahead(party, places)
    if not @has_treat(seat) { return seat }
  }

  @seat_ahead(party, 1)
}

// Says what each habit means, without the helpers that the code uses.
pub spec fn follows_card(party: Party, before: Scene, after: Scene) -> Bool {
  card = party.cards.get(before.holder) else return false
  habit = if before.winners.last() == some(before.holder) { card.after_win } else { card.usual }
  if habit is :clings and before.held < 1 or habit is :gloats and before.held < 2 {
    return after.holder == before.holder
      and after.direction == before.direction
      and after.held == before.held + 1
  }

  size = party.cards.size
  moved = places_on(size, before, after.holder)
  goes_to_right_child = match habit {
    :passes | :clings | :gloats => moved == 1
    :throws => (after.holder - before.holder).floor_mod(size) == size / 2
    :skips_one => moved == 2
    :sends_back => moved == size - 1
    :skips_winners => is_next_without_treat(size, before, after.holder)
  }

  goes_to_right_child
    and after.held == 0
    and (after.direction != before.direction) == (habit is :sends_back)
}

spec fn places_on(size: Int, scene: Scene, seat: Int) -> Int {
  gap = if scene.direction is :clockwise { seat - scene.holder } else { scene.holder - seat }
  if gap < 0 { gap + size } else { gap }
}

spec fn is_next_without_treat(size: Int, scene: Scene, seat: Seat) -> Bool {
  has_treat = scene.winners.has(seat)
  moved = places_on(size, scene, seat)
  moved >= 1 and (moved == 1 or not has_treat) and every other: Seat {
    if other < size and other != scene.holder and not scene.winners.has(other) {
      not has_treat and moved <= places_on(size, scene, other)
    }
  }
}

pub fn Scene.after_beat(take self, party: Party) -> Scene {
  require @holder < party.cards.size

  // The parcel stays in the circle, and no layer comes off while the music plays.
  claim result.holder < party.cards.size and result.winners == @winners
  claim follows_card(party, self, result)

  habit = @habit(party)
  if @held < habit.extra_beats { return Scene { ..self, held: @held + 1 } }

  holder = match habit {
    :passes | :clings | :gloats => @seat_ahead(party, 1)
    :throws => party.across_from(@holder)
    :skips_one => @seat_ahead(party, 2)
    :sends_back => @seat_ahead(party, party.headcount() - 1)
    :skips_winners => @next_without_treat(party)
  }

  direction = if habit is :sends_back { @direction.opposite } else { @direction }
  Scene { holder, direction, held: 0, winners: @winners }
}

// The music stops, and the holder unwraps a layer.
pub fn Scene.after_stop(take self) -> Scene {
  require @winners.size < longest_song  // Each stop has a beat of its own.

  claim result.winners == @winners + [@holder]
  claim result.holder == @holder and result.direction == @direction and result.held == 0

  Scene { ..self, held: 0, winners: @winners + [@holder] }
}

// Whether having just won can change what this child does with the parcel, which it may not even if
// the two habits have different names. It has to show going clockwise, since the parcel may never
// turn around.
pub spec fn behaves_differently_after_a_win(party: Party, seat: Int) -> Bool {
  0 <= seat < party.cards.size and any other in 0..party.cards.size {
    other != seat and any held in 0..=1 {
      usual = Scene { holder: seat, held, winners: [other] }.after_beat(party)
      won = Scene { holder: seat, held, winners: [other, seat] }.after_beat(party)
      (usual.holder, usual.direction) != (won.holder, won.direction)
    }
  }
}

pub proof fn only_the_cards_make_habits_differ(a: Party, b: Party, seat: Int) {
  require a.cards == b.cards and behaves_differently_after_a_win(a, seat)

  claim behaves_differently_after_a_win(b, seat)
}
