// Generates every party that the game can offer, which shows that the search always ends, and
// within a second.
import /src/levels { last_level, last_number }
import /src/puzzle { Puzzle }

fn main() {
  for level in 1..=last_level {
    var slowest = 0s
    for number in 1..=last_number {
      start = Clock.monotonic()
      _ = Puzzle.generate(level, number)
      slowest = max(slowest, Clock.monotonic() - start)
    }

    Console.print(
      "level {level}: all {last_number} parties were made, and the slowest took {slowest}"
    )
    if slowest >= 1s { panic("a party took too long to appear") }
  }
}
