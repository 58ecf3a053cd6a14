// Parties that several modules' tests share.
import ./music { Music }
import ./party { Card, Habit, Party, Watcher }
import ./plan { Beat, Plan }

const names = ["Ada", "Ben", "Cleo", "Dev", "Esme", "Finn", "Gus", "Hana"]

// Each pair is a child's usual habit, and their habit after a win. Music may last 2 to 4 beats.
pub fn party_of(habits: [(Habit, Habit)]) -> Party {
  var cards = List<Card>()
  for seat, (usual, after_win) in habits {
    cards.push(Card { name: names[seat], usual, after_win })
  }

  Party { cards, shortest: 2, longest: 4 }
}

// Ben clings and Dev throws.
pub fn small_party() -> Party {
  party_of([(:passes, :skips_one), (:clings, :passes), (:passes, :sends_back), (:throws, :passes)])
}

// The children of level 1, party 1, under these watchers' eyes.
pub fn first_party(watchers: [Watcher]) -> Party {
  cards: List<Card> = [
    Card { name: "Arlo", usual: :throws, after_win: :passes },
    Card { name: "Ben", usual: :clings, after_win: :throws },
    Card { name: "Cai", usual: :clings, after_win: :skips_one },
    Card { name: "Dev", usual: :passes, after_win: :clings },
  ]

  Party { cards, shortest: 2, longest: 4, watchers: copy watchers }
}

pub fn plan_of(stops: [Beat]) -> Plan {
  var planned = Plan.new()
  for stop in stops {
    if stop >= 1 and not planned.stops_at(stop) { planned.add(stop) }
  }

  planned
}

pub fn music_of(text: Str) -> Music { Music.read(text) else panic("{text} can't be chosen") }
