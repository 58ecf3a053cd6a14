// Goes round a level's numbers for the next party to offer. n takes the search a step at a time, so
// that the game can answer keys in between, and a random start runs it to its end.
import ./levels { Level, PartyNumber, last_number, number_after }
import ./music { Music }
import ./party { Party }
import ./puzzle { Puzzle, is_fit_to_offer, party_numbered, shuts_out_level, suits }

// It looks for a party that suits the music, and isn't the same puzzle as `previous`.
// slow/every_music.stet shows that there's always one, unless the music shuts out the level.
pub type Search {
  pub readonly level: Level,
  pub readonly music: Music?,
  // The party that she's leaving, unless this is to be her first.
  pub readonly previous: Party?,
  pub readonly start: PartyNumber,
  // The number that was found, or else the next to try.
  pub readonly number: PartyNumber,
  pub readonly found: Puzzle? = none,
  pub readonly has_passed_repeat: Bool = false,
}
  claim if @found is some(made) {
    made.party == party_numbered(@level, @number, @music) and is_wanted(made.party, @previous)
  }

  // No party that she could have had is passed over.
  claim every passed: PartyNumber {
    if places_after(@start, passed) < places_after(@start, @number) {
      not is_wanted(party_numbered(@level, passed, @music), @previous)
    }
  }

spec fn is_wanted(party: Party, previous: Party?) -> Bool {
  is_fit_to_offer(party) and not (previous is some(left) and party.is_same_puzzle(left))
}

// How far it is from one number on to another, going round past the last.
spec fn places_after(start: Int, number: Int) -> Int {
  if number >= start { number - start } else { number + last_number - start }
}

pub fn Search.new(level: Level, start: PartyNumber, music: Music?, previous: Party?) -> Search {
  Search { level, music, previous, start, number: start }
}

// A step takes about a fortieth of a second, and a higher level's parties take longer to make.
table tries_per_step(level: Level) -> Int {
  1 or 2 => 400
  3      => 200
  4      => 60
  5      => 15
  6      => 3
}

pub fn Search.step(edit self) {
  require @found is none

  for _ in 0..tries_per_step(@level) {
    @try_number()
    if @found is not none { return }
  }
}

fn Search.try_number(edit self) {
  made = Puzzle.numbered(@level, @number, @music) catch _ {
    @number = number_after(@number)
    return
  }

  if @previous is some(left) and made.party.is_same_puzzle(left) {
    @has_passed_repeat = true
    @number = number_after(@number)
  } else {
    @found = made
  }
}

// The first party that suits the music, counting on from `start` and round past the last number.
pub fn first_suitable(level: Level, start: PartyNumber, music: Music?) -> PartyNumber? {
  claim if music is none { result == start }
  claim if music is not none and result is some(found) {
    suits(level, found, music) and every number: PartyNumber {
      if places_after(start, number) < places_after(start, found) {
        not suits(level, number, music)
      }
    }
  }

  claim every number: PartyNumber {
    if result is none and Puzzle.generate(level, number) returns _ {
      not suits(level, number, music)
    }
  }

  chosen = music else return start
  if shuts_out_level(level, chosen) { return none }

  var search = Search.new(level, start, music, previous: none)
  loop {
    search.try_number()
    if search.found is not none { return search.number }
    if search.number == start { return none }
  }
}
