import ./samples { plan_of, small_party }
import ./scene { Scene }

// Lets other tests play a party that was made by hand.
pub fn puzzle_of(party: Party) -> Puzzle {
  solution = solver.survey(party).solutions.first() else panic("the party can't be won")
  Puzzle { party, solution }
}

// Stops the music at the first chance on each child who has no treat, without asking the solver.
fn first_chances_win(party: Party) -> Bool {
  var planned = Plan.new()
  for _ in party.cards {
    shown = playback.scenes(party, planned, 72)
    beat = List
        .filled_by(party.longest - party.shortest + 1, i => planned.end() + party.shortest + i)
        .first_where(beat => not shown[beat].winners.has(shown[beat].holder))
      else return false
    planned.add(beat)
  }

  playback.wins(party, planned)
}

// The habits that each level adds to those of the levels below it.
const new_habits: List<List<Habit>> = [
  [:passes, :clings, :throws, :skips_one],
  [:sends_back],
  [:gloats],
  [:skips_winners],
  [],
  [],
]

fn habits_up_to(level: Level) -> Set<Habit> { Set.of(new_habits[..level].flat_map(added => added)) }

fn habits_at(party: Party) -> Set<Habit> {
  Set.of(party.cards.flat_map(card => [card.usual, card.after_win]))
}

// The numbers are written out from NOTES.md, so that a slip in `recipe` can't change them too.
fn check_promises(level: Level, party: Party) {
  cards = party.cards
  expect cards.size == [4, 5, 6, 6, 7, 8][level - 1]
  expect cards.any(card => card.usual is :clings) and cards.any(card => card.usual is :throws)
  expect habits_up_to(level).has_all(habits_at(party))
  expect [(2, 4), (3, 5)].has((party.shortest, party.longest))

  found = solver.survey(party)
  expect 1 <= found.solutions.size <= [4, 3, 3, 2, 2, 1][level - 1]
  expect found.dead_ends >= [2, 5, 10, 15, 25, 40][level - 1]
  expect not first_chances_win(party)
}

test "a party is as its level describes" (level: Level, seed: Seed) {
  check_promises(level, Puzzle.generate(level, seed).party)
}

// If a level let the wrong parties through, most of its parties might still be right by chance.
test "a level's first parties are all as it describes, and have all of its habits" {
  level = Level(each(1..=6))
  var habits = Set<Habit>()
  for seed in 1..=30 {
    made = Puzzle.generate(level, seed)
    check_promises(level, made.party)
    habits.add_all(habits_at(made.party))
  }

  expect habits == habits_up_to(level)
}

test "a party can be had again by its number" (level: Level, seed: Seed) {
  expect Puzzle.generate(level, seed) == Puzzle.generate(level, seed)
}

test "a plan is obvious if it never lets a chance go by" {
  expect is_obvious(small_party(), [plan_of([2, 4, 8, 11])])
  expect not is_obvious(small_party(), [plan_of([3])])
}

expect first_chances_win(small_party())

test "in circles of four and five, each child sends the parcel somewhere new after a win" {
  (level, seed) = each((1, 2), (2, 46))
  drawn = Puzzle.generate(Level(level), Seed(seed)).party
  for seat in 0..drawn.headcount() {
    usual = Scene { holder: seat }
    expect usual.after_stop().after_beat(drawn).holder != usual.after_beat(drawn).holder
  }
}
