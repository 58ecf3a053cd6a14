// Makes up parties that can be won, and that take some thought.
import random { Rng }
import ./music { Music }
import ./party { Card, Habit, Headcount, Party, PermittedLength, Watcher }
import ./plan { Plan }
import ./playback
import ./scene { behaves_differently_after_a_win }
import ./solver
import ./watching { would_anyone_notice }

pub type Level = Int where 1 <= it <= 6
pub const last_level: Level = 6

// With the level, this picks a party. It's short so that a player can pass it on to a friend.
pub type Seed = Int where 1 <= it <= 9999
pub const last_seed: Seed = 9999

pub fn seed_after(seed: Seed) -> Seed { seed % last_seed + 1 }

pub type Puzzle { pub readonly party: Party, pub readonly solution: Plan }
  claim playback.wins(@party, @solution)
  claim every seat in 0..@party.cards.size { behaves_differently_after_a_win(@party, seat) }

data Recipe {
  headcount: Headcount,
  // The children can have this many of `habits_by_difficulty`.
  habit_count: Size,
  watcher_count: Size,
  max_solutions: Size,
  min_dead_ends: Size,
}

const habits_by_difficulty: List<Habit> = [
  :passes,
  :clings,
  :throws,
  :skips_one,
  :sends_back,
  :gloats,
  :skips_winners,
]

table recipe(level: Level) -> Recipe {
  1 => Recipe { headcount: 4, habit_count: 4, watcher_count: 0, max_solutions: 4, min_dead_ends: 2 }
  2 => Recipe { headcount: 5, habit_count: 5, watcher_count: 1, max_solutions: 3, min_dead_ends: 5 }
  3 => Recipe { headcount: 6, habit_count: 6, watcher_count: 1, max_solutions: 3, min_dead_ends: 10 }
  4 => Recipe { headcount: 6, habit_count: 7, watcher_count: 1, max_solutions: 2, min_dead_ends: 15 }
  5 => Recipe { headcount: 7, habit_count: 7, watcher_count: 2, max_solutions: 2, min_dead_ends: 25 }
  6 => Recipe { headcount: 8, habit_count: 7, watcher_count: 2, max_solutions: 1, min_dead_ends: 40 }
}

// Each level has more children or more habits, has no fewer watchers, allows no more solutions, and
// asks for more dead ends.
claim every level in 2..=last_level {
  easier = recipe(level - 1)
  harder = recipe(level)
  harder.headcount >= easier.headcount
    and harder.habit_count >= easier.habit_count
    and harder.headcount + harder.habit_count > easier.headcount + easier.habit_count
    and harder.watcher_count >= easier.watcher_count
    and harder.max_solutions <= easier.max_solutions
    and harder.min_dead_ends > easier.min_dead_ends
}

// The seats run alphabetically, so a child's initial is enough to find them in the circle.
const names_by_seat = [
  ["Ada", "Amir", "Arlo"],
  ["Bea", "Ben", "Bo"],
  ["Cai", "Cleo", "Cora"],
  ["Dev", "Dina", "Dot"],
  ["Eli", "Esme", "Ezra"],
  ["Fay", "Femi", "Finn"],
  ["Gia", "Gus", "Gwen"],
  ["Hal", "Hana", "Hugo"],
]

// The same level and seed always give the same puzzle.
pub fn Puzzle.generate(level: Level, seed: Seed) -> Puzzle {
  claim result.party.cards.size == recipe(level).headcount
  claim result.party.watchers.size == recipe(level).watcher_count
  claim solver.survey(result.party).solutions.size <= recipe(level).max_solutions
  claim solver.survey(result.party).dead_ends >= recipe(level).min_dead_ends
  claim every plan: Plan {
    if playback.wins(result.party, plan) { lets_a_chance_go_by(result.party, plan) }
  }

  // No watcher is decoration.
  claim every watcher in result.party.watchers {
    any plan: Plan {
      playback.wins(result.party.without(watcher), plan) and not playback.wins(result.party, plan)
    }
  }

  wanted = recipe(level)
  var rng = random.stream(seed, level)

  // These are drawn once, or the watchers who are easiest to suit would turn up the most.
  watchers = draw_watchers(wanted.watcher_count, edit rng)
  loop {
    party = draw_party(wanted, watchers, edit rng)
    if has_lookalike_habits(party) { continue }

    found = solver.survey(party)
    solution = found.solutions.first() else continue
    if found.solutions.size > wanted.max_solutions { continue }
    if found.dead_ends < wanted.min_dead_ends or is_obvious(party, found.solutions) { continue }
    if not party.watchers.all(watcher => rules_out_a_win(watcher, party)) { continue }

    if not playback.wins(party, solution) { panic("the solver's plan doesn't win") }
    return Puzzle { party, solution }
  }
}

// Why a party isn't offered with the music that was chosen.
pub type Unsuitable = no_win | idle_watcher(Watcher)

// It can be won, and each of its watchers rules out a plan that would otherwise win.
pub spec fn is_fit_to_offer(party: Party) -> Bool {
  (any plan: Plan { playback.wins(party, plan) }) and every watcher in party.watchers {
    any plan: Plan {
      playback.wins(party.without(watcher), plan) and not playback.wins(party, plan)
    }
  }
}

// The same children and watchers, with other lengths of music. That may be easier or harder than
// their level, but it still has to be winnable, and each watcher still has to matter.
pub fn Puzzle.with_music(self, music: Music) -> Puzzle {
  claim succeeds == is_fit_to_offer(@party.with_music(music))
  claim if succeeds { result.party == @party.with_music(music) }

  party = @party.with_music(music)
  solution = solver.survey(party).solutions.first() else fail Unsuitable.no_win
  if party.watchers.first_where(watcher => not rules_out_a_win(watcher, party)) is some(watcher) {
    fail Unsuitable.idle_watcher(watcher)
  }

  if not playback.wins(party, solution) { panic("the solver's plan doesn't win") }
  prove every seat in 0..party.cards.size { behaves_differently_after_a_win(party, seat) } by {
    scene.only_the_cards_make_habits_differ(@party, party, seat)
  }

  Puzzle { party, solution }
}

pub spec fn party_numbered(level: Level, seed: Seed, music: Music?) -> Party {
  own = Puzzle.generate(level, seed).party
  if music is some(chosen) { own.with_music(chosen) } else { own }
}

// The party that a level and a number stand for, with the chosen music or else its own.
pub fn Puzzle.numbered(level: Level, seed: Seed, music: Music?) -> Puzzle {
  spec own = Puzzle.generate(level, seed)
  claim if music is none { succeeds and result == own }
  claim if succeeds and music is some(chosen) { result.party == own.party.with_music(chosen) }
  claim if succeeds { is_fit_to_offer(result.party) }
  claim if music is some(chosen) { succeeds == is_fit_to_offer(own.party.with_music(chosen)) }

  made = Puzzle.generate(level, seed)
  if music is some(chosen) { made.with_music(chosen) } else { made }
}

fn suits(level: Level, seed: Seed, music: Music) -> Bool {
  claim result == is_fit_to_offer(Puzzle.generate(level, seed).party.with_music(music))

  _ = Puzzle.generate(level, seed).with_music(music) catch _ { return false }
  true
}

// One length allows only one plan, which can't both win and be ruled out by a watcher. Finding that
// out party by party would take over a minute at the last level.
pub fn shuts_out_level(level: Level, music: Music) -> Bool {
  claim every seed: Seed {
    if result { not suits(level, seed, music) }
  } by {
    one_length_suits_no_watcher(Puzzle.generate(level, seed).party.with_music(music))
  }

  music.shortest == music.longest and recipe(level).watcher_count > 0
}

// The first party that suits the music, counting on from `start` and round past the last number.
pub fn first_suitable(level: Level, start: Seed, music: Music?) -> Seed? {
  claim if music is none { result == start }
  claim if music is some(chosen) and result is some(found) {
    suits(level, found, chosen) and every seed: Seed {
      if places_after(start, seed) < places_after(start, found) { not suits(level, seed, chosen) }
    }
  }

  claim if music is some(chosen) and result is none {
    every seed: Seed { not suits(level, seed, chosen) }
  }

  chosen = music else return start
  if shuts_out_level(level, chosen) { return none }

  for seed in start..last_seed + 1 {
    if suits(level, seed, chosen) { return seed }
  }

  for seed in 1..start {
    if suits(level, seed, chosen) { return seed }
  }

  none
}

pub spec fn places_after(start: Int, seed: Int) -> Int {
  if seed >= start { seed - start } else { seed + last_seed - start }
}

proof fn one_length_suits_no_watcher(party: Party) {
  claim if party.shortest == party.longest and party.watchers.size > 0 {
    not is_fit_to_offer(party)
  }

  if party.shortest == party.longest and party.watchers.size > 0 {
    spec unwatched = party.without(party.watchers[0])
    prove every a: Plan {
      every b: Plan {
        if playback.wins(party, a) and playback.wins(unwatched, b) { a == b }
      }
    }
  }
}

// With no watchers this draws no numbers, so that level 1's parties stay as players know them.
fn draw_watchers(count: Size, edit rng: Rng) -> List<Watcher> {
  var watchers = List<Watcher>()
  while watchers.size < count { watchers.push_unique(pick(Watcher.all, edit rng)) }
  watchers
}

// Every party has a child who clings and another who throws.
fn draw_party(wanted: Recipe, watchers: [Watcher], edit rng: Rng) -> Party {
  claim result.cards.size == wanted.headcount and result.watchers == watchers

  habits = habits_by_difficulty[..wanted.habit_count]
  var usual_habits: List<Habit> = [:clings, :throws]
  while usual_habits.size < wanted.headcount {
    // Plain passing is common, so that the parcel still goes around.
    usual_habits.push(if rng.below(2) == 0 { :passes } else { pick(habits, edit rng) })
  }

  rng.shuffle(edit usual_habits)
  var cards = List<Card>()
  for seat, usual in usual_habits {
    name = pick(names_by_seat[seat], edit rng)
    after_win = pick(habits.filter(habit => habit != usual), edit rng)
    cards.push(Card { name, usual, after_win })
  }

  shortest = PermittedLength(rng.between(2, 3))
  Party { cards, shortest, longest: shortest + 2, watchers: copy watchers }
}

fn pick<T: Copy>(choices: [T], edit rng: Rng) -> T { choices[rng.below(choices.size)] }

// In a circle of four or five, the child who is across is also the next but one.
fn has_lookalike_habits(party: Party) -> Bool {
  claim result
    == any seat in 0..party.cards.size { not behaves_differently_after_a_win(party, seat) }

  party.across_from(0) == 2
    and party.cards.any(
      card => (card.usual, card.after_win) is (:throws, :skips_one) | (:skips_one, :throws)
    )
}

// Whether some plan loses only because of this watcher.
fn rules_out_a_win(watcher: Watcher, party: Party) -> Bool {
  claim result == any plan: Plan {
    playback.wins(party.without(watcher), plan) and not playback.wins(party, plan)
  }

  solver.survey(party.without(watcher)).solutions.any(plan => not playback.wins(party, plan))
}

// Whether the music plays on past a beat when it could have stopped, unnoticed, on a child who has
// no treat.
spec fn lets_a_chance_go_by(party: Party, plan: Plan) -> Bool {
  shown = playback.scenes(party, plan, plan.end())
  any index in 0..plan.stops.size {
    start = if index == 0 { 0 } else { plan.stops[index - 1] }
    any beat in start + party.shortest..plan.stops[index] {
      not shown[beat].winners.has(shown[beat].holder)
        and not would_anyone_notice(party, plan.stops[..index], beat, shown[beat])
    }
  }
}

// Whether she'd win just by stopping as soon as she may, unnoticed, on any child who has no treat.
fn is_obvious(party: Party, solutions: [Plan]) -> Bool {
  solutions.any(solution => takes_every_chance(party, solution))
}

fn takes_every_chance(party: Party, plan: Plan) -> Bool {
  claim result == not lets_a_chance_go_by(party, plan)

  shown = playback.scenes(party, plan, plan.end())
  for index, stop in plan.stops {
    for beat in plan.music_start(index) + party.shortest..stop {
      if shown[beat].has_treat(shown[beat].holder) { continue }
      if not would_anyone_notice(party, plan.stops[..index], beat, shown[beat]) { return false }
    }
  }

  true
}
