// Who is at the party, the habits on their cards, who is watching, and how long the music may play.
import ./music { Music }

pub const max_headcount = 8

// The rules and their proofs allow for this many beats, which is more than a player can choose.
pub const max_permitted_length = 9

// Seats are numbered clockwise, and the parcel starts at seat 0.
pub type Seat = Int where 0 <= it < max_headcount
pub type Headcount = Int where 4 <= it <= max_headcount

// The length of a stretch of music that nobody would question, in beats.
pub type PermittedLength = Int where 1 <= it <= max_permitted_length

// `extra_beats` is how long a child keeps the parcel before letting go of it.
pub table Habit | extra_beats: Int {
  passes        | 0
  clings        | 1
  gloats        | 2
  throws        | 0
  skips_one     | 0
  sends_back    | 0
  skips_winners | 0
}

// A child follows `after_win` from unwrapping a layer until the music next stops.
pub data Card { name: Text, usual: Habit, after_win: Habit } where usual != after_win

// A grown-up who looks out for one sign that the music is rigged.
pub table Watcher | title: Str {
  gran            | "Gran"
  uncle           | "Uncle"
  auntie          | "Auntie"
}

pub data Party {
  cards: List<Card>,
  shortest: PermittedLength,
  longest: PermittedLength,
  watchers: List<Watcher> = [],
} where 4 <= cards.size <= max_headcount, shortest <= longest, are_few_and_different(watchers)

fn are_few_and_different(watchers: [Watcher]) -> Bool {
  watchers.size < 2 or watchers.size == 2 and watchers[0] != watchers[1]
}

// The parcel starts with this many layers too.
pub fn Party.headcount(self) -> Headcount { @cards.size }

// In an odd circle two children sit opposite, and this is the first of them going clockwise.
pub fn Party.across_from(self, seat: Seat) -> Seat { (seat + @headcount() / 2) % @headcount() }

// The next seat clockwise.
pub fn Party.seat_after(self, seat: Seat) -> Seat {
  if seat + 1 < @headcount() { seat + 1 } else { 0 }
}

pub fn Party.without(self, watcher: Watcher) -> Party {
  claim result.cards == @cards and result.shortest == @shortest and result.longest == @longest
  claim every other: Watcher {
    result.watchers.has(other) == (@watchers.has(other) and other != watcher)
  }

  Party { ..self, watchers: @watchers.filter(other => other != watcher) }
}

pub fn Party.with_music(self, music: Music) -> Party {
  claim result.cards == @cards and result.watchers == @watchers
  claim result.shortest == music.shortest and result.longest == music.longest

  Party { ..self, shortest: music.shortest, longest: music.longest }
}

// Only the children's names, and the order of the watchers' cards, may differ.
pub fn Party.is_same_puzzle(self, other: Party) -> Bool {
  claim result
    == (@cards.size == other.cards.size
      and (every seat, card in @cards {
        card.usual == other.cards[seat].usual and card.after_win == other.cards[seat].after_win
      })
      and (every watcher: Watcher { @watchers.has(watcher) == other.watchers.has(watcher) })
      and @shortest == other.shortest
      and @longest == other.longest)

  @habits() == other.habits()
    and Watcher.all.all(watcher => @watchers.has(watcher) == other.watchers.has(watcher))
    and (@shortest, @longest) == (other.shortest, other.longest)
}

fn Party.habits(self) -> List<(Habit, Habit)> { @cards.map(card => (card.usual, card.after_win)) }
