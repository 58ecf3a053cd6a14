// Gives a puzzle the music that the player chose, if its party suits that.
part of puzzle

// Why a party isn't offered with the music that was chosen.
pub type Unsuitable = no_win | idle_watcher(Watcher)

// It can be won, and each of its watchers rules out a plan that would otherwise win.
pub spec fn is_fit_to_offer(party: Party) -> Bool {
  (any plan: Plan { playback.wins(party, plan) }) and every watcher in party.watchers {
    any plan: Plan {
      playback.wins(party.without(watcher), plan) and not playback.wins(party, plan)
    }
  }
}

// The same children and watchers, with other lengths of music. That may be easier or harder than
// their level, but it still has to be winnable, and each watcher still has to matter.
pub fn Puzzle.with_music(self, music: Music) -> Puzzle {
  claim succeeds == is_fit_to_offer(@party.with_music(music))
  claim if succeeds { result.party == @party.with_music(music) }

  party = @party.with_music(music)
  solution = solver.survey(party).solutions.first() else fail Unsuitable.no_win
  if party.watchers.first_where(watcher => not rules_out_a_win(watcher, party)) is some(watcher) {
    fail Unsuitable.idle_watcher(watcher)
  }

  if not playback.wins(party, solution) { panic("the solver's plan doesn't win") }
  prove every seat in 0..party.cards.size { behaves_differently_after_a_win(party, seat) } by {
    scene.only_the_cards_make_habits_differ(@party, party, seat)
  }

  Puzzle { party, solution }
}

// The party that a level and a number stand for, with the chosen music or else its own.
pub spec fn party_numbered(level: Level, number: PartyNumber, music: Music?) -> Party {
  own = Puzzle.generate(level, number).party
  if music is some(chosen) { own.with_music(chosen) } else { own }
}

pub spec fn suits(level: Level, number: PartyNumber, music: Music?) -> Bool {
  is_fit_to_offer(party_numbered(level, number, music))
}

// Fails if the party doesn't suit the music.
pub fn Puzzle.numbered(level: Level, number: PartyNumber, music: Music?) -> Puzzle {
  claim succeeds == suits(level, number, music)
  claim if succeeds { result.party == party_numbered(level, number, music) }
  claim if music is none { succeeds and result == Puzzle.generate(level, number) }

  made = Puzzle.generate(level, number)
  if music is some(chosen) { made.with_music(chosen) } else { made }
}

// One length allows only one plan, which can't both win and be ruled out by a watcher. Finding that
// out party by party would take over a minute at the last level.
pub fn shuts_out_level(level: Level, music: Music) -> Bool {
  claim every number: PartyNumber {
    if result and Puzzle.generate(level, number) returns _ { not suits(level, number, music) }
  } by {
    one_length_suits_no_watcher(party_numbered(level, number, music))
  }

  music.shortest == music.longest and recipe(level).watcher_count > 0
}

proof fn one_length_suits_no_watcher(party: Party) {
  claim if party.shortest == party.longest and party.watchers.size > 0 {
    not is_fit_to_offer(party)
  }

  if party.shortest == party.longest and party.watchers.size > 0 {
    spec unwatched = party.without(party.watchers[0])
    prove every a: Plan {
      every b: Plan {
        if playback.wins(party, a) and playback.wins(unwatched, b) { a == b }
      }
    }
  }
}
