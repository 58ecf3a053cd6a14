// One moment of a party, and the two things that can happen next: a beat of music, or a stop.
import ./party { Habit, Party, Seat }

pub table Direction | step: Int | opposite: Direction {
  clockwise         | 1         | :anticlockwise
  anticlockwise     | -1        | :clockwise
}

pub data Scene {
  holder: Seat = 0,
  direction: Direction = :clockwise,
  // How many extra beats the holder has kept the parcel for, since getting it or since a stop.
  held: Size = 0,
  // Who unwrapped each layer, outermost first.
  winners: List<Seat> = [],
}

pub fn Scene.has_treat(self, seat: Seat) -> Bool { @winners.has(seat) }

pub fn Scene.has_just_won(self, seat: Seat) -> Bool { @winners.last() == some(seat) }

pub fn Scene.layers_left(self, party: Party) -> Int { party.headcount() - @winners.size }

// The line of the holder's card that applies now.
pub fn Scene.habit(self, party: Party) -> Habit {
  require @holder < party.cards.size

  card = party.cards[@holder]
  if @has_just_won(@holder) { card.after_win } else { card.usual }
}

// The seat that's this many places on from the holder, the way that the parcel is going.
fn Scene.seat_ahead(self, party: Party, places: Int) -> Seat {
  require -8 <= places <= 8

  (@holder + places * @direction.step).floor_mod(party.headcount())
}

// If all the others have a treat, it's just the neighbour.
fn Scene.next_without_treat(self, party: Party) -> Seat {
  for places in 1..party.headcount() {
    seat = @seat_ahead(party, places)
    if not @has_treat(seat) { return seat }
  }

  @seat_ahead(party, 1)
}

pub fn Scene.after_beat(take self, party: Party) -> Scene {
  require @holder < party.cards.size

  habit = @habit(party)
  if @held < habit.extra_beats { return Scene { ..self, held: @held + 1 } }

  holder = match habit {
    :passes | :clings | :gloats => @seat_ahead(party, 1)
    :throws => party.across_from(@holder)
    :skips_one => @seat_ahead(party, 2)
    :sends_back => @seat_ahead(party, -1)
    :skips_winners => @next_without_treat(party)
  }

  direction = if habit is :sends_back { @direction.opposite } else { @direction }
  Scene { holder, direction, held: 0, winners: @winners }
}

// The music stops, and the holder unwraps a layer.
pub fn Scene.after_stop(take self) -> Scene {
  Scene { ..self, held: 0, winners: @winners + [@holder] }
}
