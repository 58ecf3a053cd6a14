// Tries every party with every choice of music. That shows that a hint always comes within a
// second, and that a level has at least two different puzzles for any music, so that n always finds
// one. The exception is a level with watchers and music of one length, which has none.
import /src/hint
import /src/levels { last_level, last_number }
import /src/music { Music }
import /src/party { Party }
import /src/plan { Plan }
import /src/puzzle { Puzzle }

fn check_music(level: Int, puzzles: [Puzzle], music: Music) {
  var suited = List<Party>(), slowest = 0s
  for own in puzzles {
    made = own.with_music(music) catch _ { continue }
    suited.push(made.party)
    start = Clock.monotonic()
    _ = hint.words(made, Plan.new(), 0)
    slowest = max(slowest, Clock.monotonic() - start)
  }

  Console.print(
    "level {level}: {suited.size} parties suit {music}, and the slowest hint took {slowest}"
  )
  if slowest >= 1s { panic("a hint took too long") }
  if suited.is_empty() != (level > 1 and music.shortest == music.longest) {
    panic("README.md is wrong about which music a level has parties for")
  }

  if suited.first() is some(first) and suited.all(other => other.is_same_puzzle(first)) {
    panic("n would have no other puzzle to go to")
  }
}

fn main() {
  for level in 1..=last_level {
    puzzles = List.filled_by(last_number, index => Puzzle.generate(level, index + 1))
    for shortest in 1..=6 {
      for longest in shortest..=6 { check_music(level, puzzles, Music { shortest, longest }) }
    }
  }
}
