// A model of a player who knows only the help page. She reads the cards off the screen, and has to
// be able to foresee everything that the game then shows.
import ./app { App }
import ./driving { press, watched_app }
import ./levels { Level, PartyNumber }
import ./music { Music }
import ./reading { HelpEntry, ReadCard, ReadParcel, ReadWatcher }
import ./samples { music_of }

// What she learns before the music starts.
data Briefing {
  cards: List<ReadCard>,
  watchers: List<ReadWatcher>,
  help: List<HelpEntry>,
  shortest: Int,
  longest: Int,
}

fn read_briefing(edit app: App) -> Briefing {
  help = reading.read_help(press(edit app, "?"))
  screen = press(edit app, "?")
  (shortest, longest) = reading.read_permitted(screen)
  Briefing {
    cards: reading.read_cards(screen),
    watchers: reading.read_watchers(screen),
    help,
    shortest,
    longest,
  }
}

// The sentences that she understands. Only the help page tells her which goes with which habit.
table Move    | meaning: Str {
  pass        | "hands it to the next child"
  keep        | "keeps it for 1 or 2 extra beats, and then passes it on"
  throw       | "throws it to the child who is named"
  skip        | "hands it to the next child but one"
  turn_around | "turns the parcel around, and it stays going that way"
  seek_out    | "takes it to the next child with no treat, or else passes it on"
}

fn Briefing.look_up(self, habit: Str) -> Move {
  entry = @help.first_where(
    entry => entry.term.split_text(", ").any(term => habit.starts_with(term))
  ) else panic("the help page doesn't explain {habit}")
  Move.all.first_where(move => move.meaning == entry.meaning)
    else panic("she doesn't understand {entry.meaning}")
}

data Foresight { holder: Int = 0, way: Int = 1, waited: Int = 0, winners: List<Int> = [] }

fn Foresight.habit(self, briefing: Briefing) -> Text {
  card = briefing.cards[@holder]
  if @winners.last() == some(@holder) { card.after_win } else { card.usual }
}

fn Foresight.beat(edit self, briefing: Briefing) {
  cards = briefing.cards
  habit = @habit(briefing)
  move = briefing.look_up(habit)
  @waited += 1
  if move is :keep {
    [beats] = habit.words().filter_map(word => word.to_int()) else panic("{habit} for how long?")
    if @waited <= beats { return }
  }

  @waited = 0
  if move is :turn_around { @way = -@way }
  ahead = List.filled_by(cards.size - 1, i => (@holder + (i + 1) * @way).floor_mod(cards.size))
  @holder = match move {
    :pass | :keep | :turn_around => ahead[0]
    :throw => cards.find_where(other => habit == "throws to {other.name}")
      else panic("she can't find who it {habit}")
    :skip => ahead[1]
    :seek_out => ahead.first_where(seat => not @winners.has(seat)) else ahead[0]
  }
}

fn Foresight.stop(edit self) {
  @winners.push(@holder)
  @waited = 0
}

// She remembers the stops that she has planned, and which beat she has stepped to.
data Player { briefing: Briefing, stops: List<Int> = [], playhead: Int = 0 }

fn Player.foresee(self, last: Int) -> Foresight {
  var foresight = Foresight {}
  for beat in 1..=last {
    foresight.beat(@briefing)
    if @stops.has(beat) { foresight.stop() }
  }

  foresight
}

fn Player.name(self, seat: Int) -> Text { @briefing.cards[seat].name }

fn Player.stop_before(self, beat: Int) -> Int { @stops.filter(stop => stop < beat).max() else 0 }

fn Player.last_stop(self) -> Int { @stops.max() else 0 }

fn Player.song_length(self) -> Int { @briefing.cards.size * @briefing.longest }

fn Player.last_beat(self) -> Int {
  if @stops.size == @briefing.cards.size { @last_stop() } else { @song_length() }
}

// How long the music has played when it comes to this beat.
fn Player.music_length(self, beat: Int) -> Int { beat - @stop_before(beat) }

fn Player.is_permitted(self, length: Int) -> Bool {
  @briefing.shortest <= length <= @briefing.longest
}

// The rules that she understands. Only a watcher's card tells her which is theirs.
table Sign  | rule: Str | reason: Str {
  rhythm    | "music exactly as long as each of the two stretches before it" | "3 equal stretches"
  stillness | "a stop on a beat when the parcel didn't move (clung or gloated)" | "it wasn't passed"
  row       | "3 stops running that go along 3 seats in a row, either way round" | "3 seats in a row"
}

fn sign_for(watcher: ReadWatcher) -> Sign {
  Sign.all.first_where(sign => sign.rule == watcher.rule)
    else panic("she doesn't understand {watcher.rule}")
}

fn Player.notices(self, watcher: ReadWatcher, beat: Int) -> Bool {
  if not @stops.has(beat) { return false }

  so_far = @stops.filter(stop => stop <= beat)
  latest = so_far.last_items(3)
  match sign_for(watcher) {
    :rhythm => latest.size == 3 and latest.all(stop => @music_length(stop) == @music_length(beat))
    :stillness => @foresee(beat).holder == @foresee(beat - 1).holder
    :row => {
      seats = latest.map(stop => @foresee(stop).holder)
      [1, -1].any(
        way => seats == List.filled_by(3, i => (seats[0] + i * way).floor_mod(@briefing.cards.size))
      )
    }
  }
}

fn Player.who_notices(self, beat: Int) -> List<Text> {
  @briefing.watchers.filter(watcher => @notices(watcher, beat)).map(watcher => watcher.name)
}

fn Player.is_suspicious(self, stop: Int) -> Bool {
  not @is_permitted(@music_length(stop)) or not @who_notices(stop).is_empty()
}

fn Player.has_won(self) -> Bool {
  Set.of(@foresee(@playhead).winners).size == @briefing.cards.size
    and not @stops.any(stop => @is_suspicious(stop))
}

fn Player.check_circle(self, screen: Str) {
  now = @foresee(@playhead)
  cards = reading.read_cards(screen)
  expect cards.size == @briefing.cards.size
  for seat, card in cards {
    first = @briefing.cards[seat]
    expect (card.name, card.usual, card.after_win) == (first.name, first.usual, first.after_win)
    expect card.has_heavy_border == (seat == now.holder)
    expect card.marked_lines == [if now.winners.last() == some(seat) { 1 } else { 0 }]
    expect card.treats == now.winners.count(winner => winner == seat)

    // This face is how she can tell that a child has already begun to cling or gloat.
    expect (card.face == "(>_<)") == (seat == now.holder and now.waited > 0)
  }

  layers = cards.size - now.winners.size
  expect reading.read_parcel(screen, cards) == ReadParcel { seat: now.holder, layers }
  expect reading.read_way(screen) == if @has_won() { none } else { some(now.way) }
  expect screen.contains("HOORAY!") == @has_won()
  expect screen.contains("STOP!") == (@stops.has(@playhead) and not @has_won())

  giver = @foresee(@playhead - 1).holder
  has_trail = giver != now.holder and not @has_won()
  expect reading.read_trail(screen, cards) == if has_trail { some(giver) } else { none }
}

fn Player.check_watchers(self, screen: Str) {
  expect reading.read_watchers(screen) == @briefing.watchers.map(watcher => ReadWatcher {
    ..watcher,
    has_noticed: @notices(watcher, @playhead),
  })
}

fn Player.music_mark(self, beat: Int, then: Foresight) -> Text {
  if beat == 0 { return "├" }
  if not @stops.has(beat) { return "♪" }
  if @is_suspicious(beat) { return "!" }
  if @foresee(beat - 1).winners.has(then.holder) { "×" } else { "★" }
}

fn Player.check_timeline(self, screen: Str) {
  columns = reading.read_timeline(screen)
  playhead_at = columns.find_where(column => column.guide == "▲") else panic("there's no playhead")
  expect columns[playhead_at].number == @playhead

  first = @playhead - playhead_at
  last = first + columns.size - 1
  expect 0 <= first and last <= @last_beat()
  expect screen.contains("‹") == (first > 0) and screen.contains("›") == (last < @last_beat())
  for index, column in columns {
    beat = first + index
    if column.number is some(number) { expect number == beat }
    if beat != @playhead {
      expect (column.guide == "═") == @is_permitted(beat - @stop_before(@playhead + 1))
    }

    if beat > max(@playhead, @last_stop()) {
      expect (column.initial, column.music) == ("", "·")
    } else {
      then = @foresee(beat)
      expect @briefing.cards.map(card => card.name.first_bytes(1) == column.initial)
        == List.filled_by(@briefing.cards.size, seat => seat == then.holder)
      expect column.music == @music_mark(beat, then)
    }
  }
}

fn Player.tell_pass(self) -> Text {
  before = @foresee(@playhead - 1)
  seat = @foresee(@playhead).holder
  habit = before.habit(@briefing)
  giver = @name(before.holder)
  taker = @name(seat)
  match @briefing.look_up(habit) {
    :pass => "{giver} passes it to {taker}."
    :keep if giver != taker => "{giver} finally lets {taker} have it."
    :keep if habit.starts_with("clings") => "{giver} clings to the parcel."
    :keep => "{giver} gloats over the parcel."
    :throw => "{giver} throws it across to {taker}."
    :skip => "{giver} reaches past a child to {taker}."
    :turn_around => "{giver} sends it back the other way, to {taker}."
    :seek_out if before.winners.has(seat) => "{giver} has to pass it to {taker}."
    :seek_out => "{giver} takes it to {taker}, who has had nothing."
  }
}

// This is empty unless a watcher notices this beat's stop, or has spoiled a plan that ends here.
fn Player.tell_watchers(self) -> Text {
  is_over = @foresee(@playhead).winners.size == @briefing.cards.size
  told = @briefing.watchers
    .filter_map(watcher => {
      if @notices(watcher, @playhead) {
        return some("{watcher.name} noticed {sign_for(watcher).reason}.")
      }

      index = try @stops.find_where(stop => is_over and @notices(watcher, stop))
      some("{watcher.name} noticed stop {index + 1}.")
    })
    .join(" ")
  if is_over and not told.is_empty() { "Plan spoiled! {told}" } else { told }
}

// The part of the remark that gives the verdict, and names the stop or the child that it's about.
fn Player.verdict(self) -> Text {
  if @has_won() { return "Every child has a treat" }
  if not @tell_watchers().is_empty() { return @tell_watchers() }

  for index, stop in @stops.filter(stop => stop <= @playhead) {
    length = @music_length(stop)
    suspicion = "Stop {index + 1} looked suspicious"
    if length < @briefing.shortest { return "{suspicion}: it came after only {length} beat" }
    if length > @briefing.longest { return "{suspicion}: it took all of {length} beats" }

    noticers = @who_notices(stop)
    if not noticers.is_empty() { return "{suspicion} to {noticers.join(" and ")}." }

    winner = @foresee(stop).holder
    if @foresee(stop - 1).winners.has(winner) {
      return "Stop {index + 1} gave {@name(winner)} a second treat"
    }
  }

  now = @foresee(@playhead)
  if @playhead == 0 { return "Everyone needs a treat." }
  if @stops.has(@playhead) { return "{@name(now.holder)} has just won" }

  length = @music_length(@playhead)
  played = "played for {length.with_noun("beat", "beats")}."
  if length < @briefing.shortest { return "{played} It's too soon to stop." }
  if length > @briefing.longest { return "{played} People are staring." }
  if now.winners.has(now.holder) { return "{played} {@name(now.holder)} already has a treat." }
  "{played} {@name(now.holder)} is waiting for a treat."
}

fn Player.check_commentary(self, screen: Str, refusal: Str?) {
  (event, remark) = reading.read_commentary(screen)
  holder = @name(@foresee(@playhead).holder)
  if @playhead == 0 {
    expect event.starts_with("It's {holder}'s birthday, and the parcel has {@briefing.cards.size} ")
  } else if @stops.has(@playhead) {
    expect event.starts_with("{@tell_pass()} Stop! {holder} unwraps a ")
  } else {
    expect event == @tell_pass()
  }

  expect remark.contains(refusal else @verdict())
}

fn Player.check(self, screen: Str, refusal: Str? = none) {
  @check_circle(screen)
  @check_watchers(screen)
  @check_timeline(screen)
  @check_commentary(screen, refusal)
}

// She finds each action's key on the help page. If a line there has two keys, `place` picks one.
table Action   | meaning: Str                     | place: Size {
  step_back    | "step a beat"                    | 0
  step_on      | "step a beat"                    | 1
  jump_back    | "jump back or on to a stop"      | 0
  jump_on      | "jump back or on to a stop"      | 1
  rewind       | "rewind to the start"            | 0
  toggle_stop  | "stop here, or take it back"     | 0
  move_earlier | "move a stop and those after it" | 0
  move_later   | "move a stop and those after it" | 1
  clear        | "clear the stops from here on"   | 0
}

fn Briefing.key(self, action: Action) -> Text {
  entry = @help.first_where(entry => entry.meaning == action.meaning)
    else panic("the help page doesn't say how to {action.meaning}")
  match entry.term.words().list()[action.place] {
    "↑" => "\x1b[A"
    "↓" => "\x1b[B"
    "→" => "\x1b[C"
    "←" => "\x1b[D"
    "Space" => " "
    letter => letter
  }
}

// Works out what an action should do. If it should be refused, returns some of the words for that.
fn Player.imagine(edit self, action: Action) -> Text? {
  here = @playhead
  match action {
    :step_back => @playhead = max(here - 1, 0)
    :step_on => @playhead = min(here + 1, @last_beat())
    :jump_back => @playhead = @stop_before(here)
    :jump_on => @playhead = @stops.first_where(stop => stop > here) else here
    :rewind => @playhead = 0
    :toggle_stop if here == 0 => return "The music hasn't started"
    :toggle_stop if @stops.has(here) => @stops.retain(stop => stop != here)
    :toggle_stop if @stops.size == @briefing.cards.size => return "Every layer already has a stop"
    :toggle_stop => @stops = (@stops + [here]).sorted()
    :move_earlier => return @imagine_move(-1)
    :move_later => return @imagine_move(1)
    :clear => @stops.retain(stop => stop < here)
  }

  none
}

fn Player.imagine_move(edit self, beats: Int) -> Text? {
  moved = @stops.last_where(stop => stop <= @playhead) else return "There's no stop here"
  if moved + beats == @stop_before(moved) or @last_stop() + beats > @song_length() {
    return "There's no room"
  }

  @playhead = moved + beats
  @stops = @stops.map(stop => if stop >= moved { stop + beats } else { stop })
  none
}

fn Player.act(edit self, edit app: App, action: Action) {
  refusal = @imagine(action)
  @check(press(edit app, @briefing.key(action)), refusal)
}

// Plays a stretch of music of each length, and checks each screen against her foresight.
fn play(edit app: App, lengths: [Int]) -> Player {
  var player = Player { briefing: read_briefing(edit app) }
  player.check(press(edit app, ""))
  for length in lengths {
    for _ in 0..length { player.act(edit app, :step_on) }
    player.act(edit app, :toggle_stop)
  }

  player
}

fn play_solution(edit app: App) -> Player {
  solution = copy app.game.puzzle.solution
  lengths = List.filled_by(solution.stops.size, index => solution.music_length(index))
  play(edit app, lengths)
}

type Length = Int where 1 <= it <= 4

test "the cards on the screen foretell any party" (
  level: Level,
  number: PartyNumber,
  lengths: [Length; 8],
) {
  var app = App.new(level, number)
  played = lengths[..app.game.puzzle.party.headcount()].map(length => Int(length))
  _ = play(edit app, played)
}

test "she foresees every screen as she rewinds and adjusts a plan" (
  level: Level,
  number: PartyNumber,
  lengths: List<Length>,
  actions: List<Action>,
) {
  var app = App.new(level, number)
  played = lengths.first_items(app.game.puzzle.party.headcount()).map(length => Int(length))
  var player = play(edit app, played)
  for action in actions.first_items(40) { player.act(edit app, action) }
}

// Watchers notice the most at a small party.
test "the watchers' cards foretell which stops they notice" (lengths: [Length; 4]) {
  var app = watched_app([:gran, :auntie])
  _ = play(edit app, lengths.map(length => Int(length)))
}

// This party's 40 beats don't all fit on the timeline, and random plans seldom get that far.
test "she foresees each action at both ends of the longest song" {
  var app = App.new(6, 2)
  var player = play(edit app, [1, 6, 25, 5, 3])
  for _ in 0..each(0, 1, 4, 5) { player.act(edit app, :jump_back) }
  player.act(edit app, each(Action.all))
}

fn wins_by_known_solution(level: Level, number: PartyNumber) -> Bool {
  var app = App.new(level, number)
  play_solution(edit app).has_won()
}

test "the known solution wins by the cards on the screen" (level: Level, number: PartyNumber) {
  expect wins_by_known_solution(level, number)
}

// A quick run draws only a few levels, and each size of circle has its own layout.
test "she can foresee a win at every level" {
  expect wins_by_known_solution(Level(each(1..=6)), PartyNumber(each(1..=3)))
}

// Plays the party's known solution, and then does these things. She knows the lengths only from the
// title, which has to show the chosen ones.
fn win_and_adjust(take app: App, music: Music, actions: [Action]) {
  var player = play_solution(edit app)
  expect player.briefing.shortest == music.shortest and player.briefing.longest == music.longest
  expect player.has_won()
  for action in actions { player.act(edit app, action) }
}

// At the two levels above these, tight music can take seconds to find a party for.
type QuickLevel = Int where 1 <= it <= 4

test "she foresees every screen, whatever music is chosen" (
  level: QuickLevel,
  number: PartyNumber,
  music: Music,
  actions: List<Action>,
) {
  found = App.at_or_after(level, number, music)
  expect (found is none) == (level > 1 and music.shortest == music.longest)
  if found is some(app) { win_and_adjust(app, music, actions.first_items(20)) }
}

test "she can foresee a win at the last two levels, with tight or loose music" {
  (level, number, text) = each((5, 3, "2-3"), (5, 1, "1-6"), (6, 56, "1-2"), (6, 49, "5-6"))
  music = music_of(text)
  win_and_adjust(App.new(Level(level), PartyNumber(number), music), music, [
    :move_later,
    :jump_back,
    :clear,
  ])
}

test "she foresees each action at both ends of the longest song that can be chosen" {
  var app = App.new(6, 1, music_of("1-6"))
  var player = play(edit app, [1, 7, 34, 6])
  for _ in 0..each(0, 4) { player.act(edit app, :jump_back) }
  player.act(edit app, each(Action.all))
}
