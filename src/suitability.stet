// Gives a puzzle the music that the player chose, if its party suits that.
part of puzzle

// Why a party isn't offered with the music that was chosen.
pub type Unsuitable = no_win | idle_watcher(Watcher)

// It can be won, and each of its watchers rules out a plan that would otherwise win.
pub spec fn is_fit_to_offer(party: Party) -> Bool {
  (any plan: Plan { playback.wins(party, plan) }) and every watcher in party.watchers {
    any plan: Plan {
      playback.wins(party.without(watcher), plan) and not playback.wins(party, plan)
    }
  }
}

// The same children and watchers, with other lengths of music. That may be easier or harder than
// their level, but it still has to be winnable, and each watcher still has to matter.
pub fn Puzzle.with_music(self, music: Music) -> Puzzle {
  claim succeeds == is_fit_to_offer(@party.with_music(music))
  claim if succeeds { result.party == @party.with_music(music) }

  party = @party.with_music(music)
  solution = solver.survey(party).solutions.first() else fail Unsuitable.no_win
  if party.watchers.first_where(watcher => not rules_out_a_win(watcher, party)) is some(watcher) {
    fail Unsuitable.idle_watcher(watcher)
  }

  if not playback.wins(party, solution) { panic("the solver's plan doesn't win") }
  prove every seat in 0..party.cards.size { behaves_differently_after_a_win(party, seat) } by {
    scene.only_the_cards_make_habits_differ(@party, party, seat)
  }

  Puzzle { party, solution }
}

pub spec fn party_numbered(level: Level, seed: Seed, music: Music?) -> Party {
  own = Puzzle.generate(level, seed).party
  if music is some(chosen) { own.with_music(chosen) } else { own }
}

// The party that a level and a number stand for, with the chosen music or else its own.
pub fn Puzzle.numbered(level: Level, seed: Seed, music: Music?) -> Puzzle {
  spec own = Puzzle.generate(level, seed)
  claim if music is none { succeeds and result == own }
  claim if succeeds and music is some(chosen) { result.party == own.party.with_music(chosen) }
  claim if succeeds { is_fit_to_offer(result.party) }
  claim if music is some(chosen) { succeeds == is_fit_to_offer(own.party.with_music(chosen)) }

  made = Puzzle.generate(level, seed)
  if music is some(chosen) { made.with_music(chosen) } else { made }
}

fn suits(level: Level, seed: Seed, music: Music) -> Bool {
  claim result == is_fit_to_offer(Puzzle.generate(level, seed).party.with_music(music))

  _ = Puzzle.generate(level, seed).with_music(music) catch _ { return false }
  true
}

// One length allows only one plan, which can't both win and be ruled out by a watcher. Finding that
// out party by party would take over a minute at the last level.
pub fn shuts_out_level(level: Level, music: Music) -> Bool {
  claim every seed: Seed {
    if result { not suits(level, seed, music) }
  } by {
    one_length_suits_no_watcher(Puzzle.generate(level, seed).party.with_music(music))
  }

  music.shortest == music.longest and recipe(level).watcher_count > 0
}

// The first party that suits the music, counting on from `start` and round past the last number.
pub fn first_suitable(level: Level, start: Seed, music: Music?) -> Seed? {
  claim if music is none { result == start }
  claim if music is some(chosen) and result is some(found) {
    suits(level, found, chosen) and every seed: Seed {
      if places_after(start, seed) < places_after(start, found) { not suits(level, seed, chosen) }
    }
  }

  claim if music is some(chosen) and result is none {
    every seed: Seed { not suits(level, seed, chosen) }
  }

  chosen = music else return start
  if shuts_out_level(level, chosen) { return none }

  for seed in start..last_seed + 1 {
    if suits(level, seed, chosen) { return seed }
  }

  for seed in 1..start {
    if suits(level, seed, chosen) { return seed }
  }

  none
}

proof fn one_length_suits_no_watcher(party: Party) {
  claim if party.shortest == party.longest and party.watchers.size > 0 {
    not is_fit_to_offer(party)
  }

  if party.shortest == party.longest and party.watchers.size > 0 {
    spec unwatched = party.without(party.watchers[0])
    prove every a: Plan {
      every b: Plan {
        if playback.wins(party, a) and playback.wins(unwatched, b) { a == b }
      }
    }
  }
}
