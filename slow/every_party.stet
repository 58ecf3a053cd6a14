// Generates every party that the game can offer, which shows that the search always ends.
import /src/puzzle { Puzzle, last_level, last_seed }

fn main() {
  for level in 1..=last_level {
    var slowest = 0s
    for seed in 1..=last_seed {
      start = Clock.monotonic()
      _ = Puzzle.generate(level, seed)
      slowest = max(slowest, Clock.monotonic() - start)
    }

    Console.print(
      "level {level}: all {last_seed} parties were made, and the slowest took {slowest}"
    )
  }
}
