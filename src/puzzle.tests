import ./party { Habit }
import ./plan { Beat }
import ./samples { first_party, music_of, plan_of, small_party }
import ./scene { Scene }

// Lets other tests play a party that was made by hand.
pub fn puzzle_of(party: Party) -> Puzzle {
  solution = solver.survey(party).solutions.first() else panic("the party can't be won")
  Puzzle { party, solution }
}

// Stops the music at the first unnoticed chance on each child who has no treat, without asking the
// solver.
fn first_chances_win(party: Party) -> Bool {
  var planned = Plan.new()
  for _ in party.cards {
    shown = playback.scenes(party, planned, 72)
    beat = List
        .filled_by(party.longest - party.shortest + 1, i => planned.end() + party.shortest + i)
        .filter(beat => not shown[beat].winners.has(shown[beat].holder))
        .first_where(
          beat => playback.who_notices(party, plan_of(planned.stops + [Beat(beat)]), beat)
            .is_empty()
        )
      else return false
    planned.add(beat)
  }

  playback.wins(party, planned)
}

// The habits that each level adds to those of the levels below it.
const new_habits: List<List<Habit>> = [
  [:passes, :clings, :throws, :skips_one],
  [:sends_back],
  [:gloats],
  [:skips_winners],
  [],
  [],
]

fn habits_up_to(level: Level) -> Set<Habit> { Set.of(new_habits[..level].flat_map(added => added)) }

fn habits_at(party: Party) -> Set<Habit> {
  Set.of(party.cards.flat_map(card => [card.usual, card.after_win]))
}

fn spoilers(party: Party, plan: Plan) -> Set<Watcher> {
  Set.of(plan.stops.flat_map(stop => playback.who_notices(party, plan, stop)))
}

fn each_watcher_spoils_a_plan_alone(party: Party) -> Bool {
  unwatched_wins = solver.survey(Party { ..party, watchers: [] }).solutions
  party.watchers.all(
    watcher => unwatched_wins.any(plan => spoilers(party, plan) == Set.of([watcher]))
  )
}

// The numbers are written out from README.md, so that a slip in `recipe` can't change them too.
fn check_promises(level: Level, party: Party) {
  cards = party.cards
  expect cards.size == [4, 5, 6, 6, 7, 8][level - 1]
  expect cards.any(card => card.usual is :clings) and cards.any(card => card.usual is :throws)
  expect habits_up_to(level).has_all(habits_at(party))
  expect [(2, 4), (3, 5)].has((party.shortest, party.longest))

  found = solver.survey(party)
  expect 1 <= found.solutions.size <= [4, 3, 3, 2, 2, 1][level - 1]
  expect found.dead_ends >= [2, 5, 10, 15, 25, 40][level - 1]
  expect not first_chances_win(party)

  expect Set.of(party.watchers).size == [0, 1, 1, 1, 2, 2][level - 1]
  expect each_watcher_spoils_a_plan_alone(party)
}

test "a party is as its level describes" (level: Level, number: PartyNumber) {
  check_promises(level, Puzzle.generate(level, number).party)
}

// If a level let the wrong parties through, most of its parties might still be right by chance.
test "a level's first parties are all as it describes, and have all of its habits and watchers" {
  level = Level(each(1..=6))
  var habits = Set<Habit>(), watchers = Set<Watcher>()
  for number in 1..=30 {
    made = Puzzle.generate(level, number)
    check_promises(level, made.party)
    habits.add_all(habits_at(made.party))
    watchers.extend(made.party.watchers)
  }

  expect habits == habits_up_to(level)
  expect watchers.size == if level == 1 { 0 } else { 3 }
}

expect Puzzle.generate(1, 1).party == first_party([])

// The checksum was taken before there were watchers.
test "level 1's parties stay as they were" {
  var checksum = 0
  for number in 1..=300 {
    drawn = Puzzle.generate(1, number).party
    cards = drawn.cards.map(card => "{card.name} {card.usual} {card.after_win}").join(" ")
    for byte in "{cards} {drawn.shortest} {drawn.longest}".bytes {
      checksum = (checksum * 31 + byte) % 1_000_000_007
    }
  }

  expect checksum == 177_621_862
}

// These checksums were taken before the music could be chosen.
test "with no choice of music, the parties of levels 2 to 6 stay as they were" {
  level = Level(each(2..=6))
  var checksum = 0
  for number in 1..=20 {
    drawn = Puzzle.numbered(level, number, none).party
    cards = drawn.cards.map(card => "{card.name} {card.usual} {card.after_win}").join(" ")
    for byte in "{cards} {drawn.shortest} {drawn.longest} {drawn.watchers}".bytes {
      checksum = (checksum * 31 + byte) % 1_000_000_007
    }
  }

  expect checksum == [753_796_641, 904_246_541, 697_806_408, 641_603_933, 586_723_967][level - 2]
}

test "a party can be had again by its number" (level: Level, number: PartyNumber) {
  expect Puzzle.generate(level, number) == Puzzle.generate(level, number)
}

expect first_chances_win(small_party())

test "in circles of four and five, each child sends the parcel somewhere new after a win" {
  (level, number) = each((1, 2), (2, 8))
  drawn = Puzzle.generate(Level(level), PartyNumber(number)).party
  for seat in 0..drawn.headcount() {
    usual = Scene { holder: seat }
    expect usual.after_stop().after_beat(drawn).holder != usual.after_beat(drawn).holder
  }
}

test "other music changes only the lengths, and is refused just where it would spoil the party" (
  level: Level,
  number: PartyNumber,
  music: Music,
) {
  made = Puzzle.generate(level, number)
  wanted = Party { ..made.party, shortest: music.shortest, longest: music.longest }
  if solver.survey(wanted).solutions.is_empty() {
    expect made.with_music(music) fails :no_win
  } else if each_watcher_spoils_a_plan_alone(wanted) {
    expect made.with_music(music).party == wanted
  } else {
    expect made.with_music(music) fails :idle_watcher(_)
  }
}

test "choosing a party's own lengths changes nothing" (level: Level, number: PartyNumber) {
  made = Puzzle.generate(level, number)
  expect made.with_music(music_of("{made.party.shortest}-{made.party.longest}")) == made
}

expect Puzzle.generate(1, 1).with_music(music_of("3-3")) fails :no_win
expect Puzzle.generate(2, 2).with_music(music_of("2-3")) fails :idle_watcher(:gran)

test "other music may make a party obvious" {
  expect first_chances_win(Puzzle.generate(1, 1).with_music(music_of("1-6")).party)
}
