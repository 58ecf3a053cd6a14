// The levels, how their parties are numbered, and what makes each level harder than the last.
import ./party { Habit, Headcount }

pub type Level = Int where 1 <= it <= 6
pub const last_level: Level = 6

// With the level, this picks a party. It's short so that a player can pass it on to a friend.
pub type PartyNumber = Int where 1 <= it <= 9999
pub const last_number: PartyNumber = 9999

pub fn number_after(number: PartyNumber) -> PartyNumber { number % last_number + 1 }

pub data Recipe {
  headcount: Headcount,
  // The children can have this many of `habits_by_difficulty`.
  habit_count: Size,
  watcher_count: Size,
  max_solutions: Size,
  min_dead_ends: Size,
}

pub const habits_by_difficulty: List<Habit> = [
  :passes,
  :clings,
  :throws,
  :skips_one,
  :sends_back,
  :gloats,
  :skips_winners,
]

pub table recipe(level: Level) -> Recipe {
  1 => Recipe { headcount: 4, habit_count: 4, watcher_count: 0, max_solutions: 4, min_dead_ends: 2 }
  2 => Recipe { headcount: 5, habit_count: 5, watcher_count: 1, max_solutions: 3, min_dead_ends: 5 }
  3 => Recipe { headcount: 6, habit_count: 6, watcher_count: 1, max_solutions: 3, min_dead_ends: 10 }
  4 => Recipe { headcount: 6, habit_count: 7, watcher_count: 1, max_solutions: 2, min_dead_ends: 15 }
  5 => Recipe { headcount: 7, habit_count: 7, watcher_count: 2, max_solutions: 2, min_dead_ends: 25 }
  6 => Recipe { headcount: 8, habit_count: 7, watcher_count: 2, max_solutions: 1, min_dead_ends: 40 }
}

// Each level has more children or more habits, has no fewer watchers, allows no more solutions, and
// asks for more dead ends.
claim every level in 2..=last_level {
  easier = recipe(level - 1)
  harder = recipe(level)
  harder.headcount >= easier.headcount
    and harder.habit_count >= easier.habit_count
    and harder.headcount + harder.habit_count > easier.headcount + easier.habit_count
    and harder.watcher_count >= easier.watcher_count
    and harder.max_solutions <= easier.max_solutions
    and harder.min_dead_ends > easier.min_dead_ends
}
