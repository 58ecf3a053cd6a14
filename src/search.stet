// Looks for the next party a few numbers at a time, so that the game can answer keys in between.
import ./levels { Level, Seed, places_after, seed_after }
import ./music { Music }
import ./party { Party }
import ./puzzle { Puzzle, is_fit_to_offer, party_numbered }

// It goes round the numbers until one suits the music and isn't the puzzle of the `previous` party.
// slow/every_music.stet shows that there's always one, unless the music shuts out the level.
pub type Search {
  pub readonly level: Level,
  pub readonly music: Music?,
  pub readonly previous: Party,
  pub readonly start: Seed,
  // The number that was found, or else the next to try.
  pub readonly seed: Seed,
  pub readonly found: Puzzle? = none,
  pub readonly has_passed_repeat: Bool = false,
}
  claim if @found is some(made) {
    made.party == party_numbered(@level, @seed, @music) and is_wanted(made.party, @previous)
  }

  // No party that she could have had is passed over.
  claim every passed: Seed {
    if places_after(@start, passed) < places_after(@start, @seed) {
      not is_wanted(party_numbered(@level, passed, @music), @previous)
    }
  }

spec fn is_wanted(party: Party, previous: Party) -> Bool {
  is_fit_to_offer(party) and not party.is_same_puzzle(previous)
}

pub fn Search.new(level: Level, start: Seed, music: Music?, previous: Party) -> Search {
  Search { level, music, previous, start, seed: start }
}

// A step takes about a fortieth of a second, and a higher level's parties take longer to make.
table tries_per_step(level: Level) -> Int {
  1 or 2 => 400
  3      => 200
  4      => 60
  5      => 15
  6      => 3
}

pub fn Search.step(edit self) {
  require @found is none

  for _ in 0..tries_per_step(@level) {
    @try_number()
    if @found is not none { return }
  }
}

fn Search.try_number(edit self) {
  made = Puzzle.numbered(@level, @seed, @music) catch _ {
    @seed = seed_after(@seed)
    return
  }

  if made.party.is_same_puzzle(@previous) {
    @has_passed_repeat = true
    @seed = seed_after(@seed)
  } else {
    @found = made
  }
}
