import ./samples { plan_of, small_party }

test "a party is as its level describes" (level: Level, seed: Seed) {
  made = Puzzle.generate(level, seed)
  cards = made.party.cards
  expect cards.size == [4, 5, 6, 6, 7, 8][level - 1]
  expect cards.any(card => card.usual is :clings) and cards.any(card => card.usual is :throws)
  expect solver.survey(made.party).solutions.size <= [4, 3, 3, 2, 2, 1][level - 1]
}

test "a party can be had again by its number" (level: Level, seed: Seed) {
  expect Puzzle.generate(level, seed) == Puzzle.generate(level, seed)
}

test "a plan is obvious if it never lets a chance go by" {
  expect is_obvious(small_party(), [plan_of([2, 4, 8, 11])])
  expect not is_obvious(small_party(), [plan_of([3])])
}
