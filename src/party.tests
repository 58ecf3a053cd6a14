import ./samples { first_party }

test "other names, or the watchers in another order, make the same puzzle" {
  var other = first_party([:auntie, :gran])
  other.cards[0].name = "Amir"
  expect first_party([:gran, :auntie]).is_same_puzzle(other)
}

type Change =
  | usual_habit
  | habit_after_win
  | swapped_habits
  | seats
  | extra_child
  | other_watcher
  | extra_watcher
  | shortest
  | longest

test "any other change makes another puzzle" {
  party = first_party([:gran])
  var other = copy party
  match each(Change.all) {
    :usual_habit => other.cards[3].usual = :gloats
    :habit_after_win => other.cards[3].after_win = :gloats
    :swapped_habits => other.cards[3] = Card { name: "Dev", usual: :clings, after_win: :passes }
    :seats => other.cards.swap(1, 2)
    :extra_child => other.cards.push(party.cards[0])
    :other_watcher => other.watchers = [:uncle]
    :extra_watcher => other.watchers = [:gran, :uncle]
    :shortest => other.shortest = 1
    :longest => other.longest = 5
  }

  expect not party.is_same_puzzle(other) and not other.is_same_puzzle(party)
}
