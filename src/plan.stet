// The beats on which the parent means to stop the music.
import ./party { max_headcount, max_permitted_length }

// In beats. It lets every layer at the largest party have the longest music.
pub const longest_song = max_headcount * max_permitted_length

// A moment on the timeline, where 0 is just before the music starts.
pub type Beat = Int where 0 <= it <= longest_song

pub type Plan { pub readonly stops: List<Beat> = [] }
  claim every i in 0..@stops.size { @stops[i] >= 1 }
  claim every i in 0..@stops.size {
    every j in 0..i { @stops[j] < @stops[i] }
  }

pub fn Plan.new() -> Plan { Plan {} }

pub fn Plan.stops_at(self, beat: Beat) -> Bool { @stops.has(beat) }

// The beat of the last stop, or 0 if there isn't one.
pub fn Plan.end(self) -> Beat {
  claim every stop in @stops { stop <= result }
  claim if @stops.is_empty() { result == 0 } else { @stops.has(result) }

  @stops.last() else 0
}

// The last stop at or before this beat, or 0 if there isn't one.
pub fn Plan.latest_stop(self, beat: Int) -> Beat {
  claim result == 0 or result <= beat and @stops.has(result)
  claim every stop in @stops { stop <= result or stop > beat }

  @stops.last_where(stop => stop <= beat) else 0
}

// Where the music that leads up to this stop begins. It may be the stop that's to be planned next.
pub fn Plan.music_start(self, index: Size) -> Beat {
  require index <= @stops.size

  if index == 0 { 0 } else { @stops[index - 1] }
}

pub fn Plan.music_length(self, index: Size) -> Int {
  require index < @stops.size

  @stops[index] - @music_start(index)
}

pub fn Plan.add(edit self, beat: Beat) {
  require beat >= 1 and not @stops_at(beat)

  claim @stops.size == old @stops.size + 1
  claim every other: Beat {
    @stops.has(other) == (other == beat or (old @stops).has(other))
  }

  index = @stops.find_where(stop => stop > beat) else @stops.size
  @stops.insert(index, beat)
}

pub fn Plan.remove(edit self, index: Size) {
  require index < @stops.size

  claim @stops == (old @stops)[..index] + (old @stops)[index + 1..]

  @stops.remove(index)
}

pub fn Plan.keep_first(edit self, count: Size) {
  require count <= @stops.size

  claim @stops == (old @stops)[..count]

  @stops.truncate(count)
}

// Moves a stop and all those after it, so that only one stretch of music changes its length.
pub fn Plan.shift(edit self, index: Size, beats: Int) {
  require index < @stops.size and -1 <= beats <= 1
  require @music_length(index) + beats >= 1 and @end() + beats <= longest_song

  claim @stops.size == old @stops.size
  claim every i in 0..@stops.size {
    @stops[i] == (old @stops)[i] + if i >= index { beats } else { 0 }
  }

  for i in index..@stops.size { @stops[i] += beats }
}
