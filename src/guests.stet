// Picks a party's watchers and children at random, whether or not they'd make a good puzzle.
import random { Rng }
import ./levels { Recipe, habits_by_difficulty }
import ./party { Card, Habit, Party, PermittedLength, Watcher }

// The seats run alphabetically, so a child's initial is enough to find them in the circle.
const names_by_seat = [
  ["Ada", "Amir", "Arlo"],
  ["Bea", "Ben", "Bo"],
  ["Cai", "Cleo", "Cora"],
  ["Dev", "Dina", "Dot"],
  ["Eli", "Esme", "Ezra"],
  ["Fay", "Femi", "Finn"],
  ["Gia", "Gus", "Gwen"],
  ["Hal", "Hana", "Hugo"],
]

// With no watchers this draws no numbers, so that level 1's parties stay as players know them.
pub fn draw_watchers(count: Size, edit rng: Rng) -> List<Watcher> {
  var watchers = List<Watcher>()
  while watchers.size < count { watchers.push_unique(pick(Watcher.all, edit rng)) }
  watchers
}

// Every party has a child who clings and another who throws.
pub fn draw_party(wanted: Recipe, watchers: [Watcher], edit rng: Rng) -> Party {
  claim result.cards.size == wanted.headcount and result.watchers == watchers

  habits = habits_by_difficulty[..wanted.habit_count]
  var usual_habits: List<Habit> = [:clings, :throws]
  while usual_habits.size < wanted.headcount {
    // Plain passing is common, so that the parcel still goes around.
    usual_habits.push(if rng.below(2) == 0 { :passes } else { pick(habits, edit rng) })
  }

  rng.shuffle(edit usual_habits)
  var cards = List<Card>()
  for seat, usual in usual_habits {
    name = pick(names_by_seat[seat], edit rng)
    after_win = pick(habits.filter(habit => habit != usual), edit rng)
    cards.push(Card { name, usual, after_win })
  }

  shortest = PermittedLength(rng.between(2, 3))
  Party { cards, shortest, longest: shortest + 2, watchers: copy watchers }
}

fn pick<T: Copy>(choices: [T], edit rng: Rng) -> T { choices[rng.below(choices.size)] }
