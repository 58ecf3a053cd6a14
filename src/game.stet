// One attempt at a puzzle: the plan so far, and the beat that the parent is looking at.
import ./party { Party }
import ./plan { Beat, Plan }
import ./playback
import ./puzzle { Puzzle }
import ./scene { Scene }

pub type Game {
  pub readonly puzzle: Puzzle,
  pub readonly plan: Plan = Plan.new(),
  pub readonly playhead: Beat = 0,
}
  // No stop is ever planned for a layer that isn't there.
  claim @plan.stops.size <= @puzzle.party.cards.size
  claim @plan.end() <= song_length(@puzzle.party)
  claim @playhead <= last_beat(@puzzle.party, @plan)

// Why a change to the plan wasn't made.
pub type Refusal = music_not_started | no_layer_left | no_stop | no_room

pub type Nudge = earlier | later

// There's enough music for every layer to take as long as is permitted.
pub fn song_length(party: Party) -> Beat { party.headcount() * party.longest }

// The song never runs out on a plan that would win.
pub proof fn every_win_fits_the_song(party: Party, plan: Plan) {
  require playback.wins(party, plan)

  claim plan.end() <= song_length(party)
}

// The party ends when the last layer comes off, or else when the song runs out.
fn last_beat(party: Party, plan: Plan) -> Beat {
  if plan.stops.size == party.headcount() { plan.end() } else { song_length(party) }
}

pub fn Game.new(puzzle: Puzzle) -> Game { Game { puzzle } }

pub fn Game.end(self) -> Beat { last_beat(@puzzle.party, @plan) }

pub fn Game.scene(self) -> Scene { playback.scene_at(@puzzle.party, @plan, @playhead) }

// A winning plan counts once she has reached its last stop.
pub fn Game.is_won(self) -> Bool {
  claim result == (playback.wins(@puzzle.party, @plan) and @playhead == @plan.end())

  @playhead == @end() and playback.wins(@puzzle.party, @plan)
}

// Goes as near to this beat as the party's start and end allow.
pub fn Game.seek(edit self, beat: Int) {
  claim @plan == old @plan and @puzzle == old @puzzle
  claim if 0 <= beat <= @end() { @playhead == beat }

  @playhead = beat.clamp(0, @end())
}

pub fn Game.seek_previous_stop(edit self) { @seek(@plan.latest_stop(@playhead - 1)) }

pub fn Game.seek_next_stop(edit self) {
  if @plan.stops.first_where(stop => stop > @playhead) is some(stop) { @seek(stop) }
}

// Stops the music at the playhead, or takes away the stop that's there.
pub fn Game.toggle_stop(edit self) {
  claim if fails { self == old self }
  claim succeeds
    == (@playhead >= 1
      and ((old @plan).stops.has(@playhead) or (old @plan).stops.size < @puzzle.party.cards.size))

  // Only the beat at the playhead changes.
  claim @puzzle == old @puzzle and @playhead == old @playhead
  claim if succeeds {
    every beat: Beat {
      (@plan.stops.has(beat) != (old @plan).stops.has(beat)) == (beat == @playhead)
    }
  }

  if @playhead == 0 { fail Refusal.music_not_started }
  if @plan.stops.find(@playhead) is some(index) { return @plan.remove(index) }
  if @plan.stops.size == @puzzle.party.headcount() { fail Refusal.no_layer_left }
  @plan.add(@playhead)
}

// Moves the latest stop at or before the playhead, which goes with it.
pub fn Game.nudge_stop(edit self, nudge: Nudge) {
  claim if fails { self == old self }
  claim @plan.stops.size == (old @plan).stops.size
  claim if nudge is :later {
    succeeds
      == ((old @plan).stops.any(stop => stop <= old @playhead)
        and (old @plan).end() < song_length(@puzzle.party))
  }

  // It can't go back onto the start, or onto another stop.
  spec moved = (old @plan).latest_stop(old @playhead)
  spec step = if nudge is :earlier { -1 } else { 1 }
  claim if nudge is :earlier {
    succeeds == (moved > 1 and not (old @plan).stops.has(moved - 1))
  }

  // The stops before it stay put, and those after it keep their distance from it.
  claim @puzzle == old @puzzle
  claim if succeeds {
    @playhead == moved + step and every i, stop in (old @plan).stops {
      @plan.stops[i] == if stop < moved { stop } else { stop + step }
    }
  }

  index = @plan.stops.find_last_where(stop => stop <= @playhead) else fail Refusal.no_stop
  beats = if nudge is :earlier { -1 } else { 1 }
  if @plan.music_length(index) + beats < 1 or @plan.end() + beats > song_length(@puzzle.party) {
    fail Refusal.no_room
  }

  @plan.shift(index, beats)
  @playhead = @plan.stops[index]
}

// Takes away the stop at the playhead and all those after it.
pub fn Game.clear_from_playhead(edit self) {
  claim @puzzle == old @puzzle and @playhead == old @playhead
  claim every beat: Beat {
    @plan.stops.has(beat) == (beat < @playhead and (old @plan).stops.has(beat))
  }

  if @plan.stops.find_where(stop => stop >= @playhead) is some(index) { @plan.keep_first(index) }
}
