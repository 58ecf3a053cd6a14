// Tries every party with every choice of music. That shows that a hint always comes within a
// second, and that a level has parties for any music, unless it has watchers and the music has one
// length.
import /src/hint
import /src/music { Music }
import /src/plan { Plan }
import /src/puzzle { Puzzle, last_level, last_seed }

fn check_music(level: Int, puzzles: [Puzzle], music: Music) {
  var suited = 0, slowest = 0s
  for own in puzzles {
    made = own.with_music(music) catch _ { continue }
    suited += 1
    start = Clock.monotonic()
    _ = hint.words(made, Plan.new())
    slowest = max(slowest, Clock.monotonic() - start)
  }

  Console.print("level {level}: {suited} parties suit {music}, and the slowest hint took {slowest}")
  if slowest >= 1s { panic("a hint took too long") }
  if (suited == 0) != (level > 1 and music.shortest == music.longest) {
    panic("NOTES.md is wrong about which music a level has parties for")
  }
}

fn main() {
  for level in 1..=last_level {
    puzzles = List.filled_by(last_seed, index => Puzzle.generate(level, index + 1))
    for shortest in 1..=6 {
      for longest in shortest..=6 { check_music(level, puzzles, Music { shortest, longest }) }
    }
  }
}
