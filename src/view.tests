import extra/tui { Color, Mods, Run }
import ./driving {
  enter_solution, first_win, frame_after, press, render, screen_after, screen_with_music, stops_on,
  watched_app, watched_screen_after, with_arrows,
}
import ./levels { Level, Seed }
import ./reading { beats_marked, timeline_rows }
import ./samples { music_of }

// Lets other tests press every key that has a command.
pub const game_keys: List<Key> = bindings.map(binding => binding.0)

test "a card shows both habits, and points to the one that applies" {
  start = screen_after("")
  expect start.contains("┏━ Arlo (*o*)") and start.contains("▸ throws to Cai")
  expect start.contains("  won: skips a child") and start.contains("Stop every 2 to 4 beats")

  stopped = screen_after(stops_on([2]))
  expect stopped.contains("┏━ Cai (^O^) ━━━━━━ ★ ━┓") and stopped.contains("▸ won: skips a child")
}

test "rewinding shows the start again" { expect screen_after(">>><<<<") == screen_after("") }

test "no card is hidden by another, or by the parcel" (level: Level, seed: Seed, beats: u8) {
  var app = App.new(level, seed)
  screen = press(edit app, ">".repeat(beats % 16))
  cards = app.game.puzzle.party.cards
  expect reading.read_watchers(screen).size == app.game.puzzle.party.watchers.size
  expect cards.all(card => screen.contains(" {card.name} ("))
  expect screen.count("▸") == cards.size and screen.count("won: ") == cards.size
  expect screen.count("│") == 4 * (cards.size - 1) and screen.count("┃") == 4
}

test "a large window shows the same party, in its middle" {
  var app = App.new(1, 1)
  lines = press(edit app, stops_on([3]) + ">", (100, 30)).lines()
  expect lines[3..27].map(line => line.trim_prefix(" ".repeat(10)))
    == screen_after(stops_on([3]) + ">").lines()
}

test "the timeline shows who has the parcel, as far as she has planned or stepped" {
  expect timeline_rows(screen_after(stops_on([3, 5]) + "r"))
    == ["Parcel A C C D D A", "Music ├ ♪ ♪ ★ ♪ ★ · · · · · · · · · · ·"]
  expect timeline_rows(screen_after(">>"))[0] == "Parcel A C C"
}

test "the timeline marks a suspicious stop, and a second treat" {
  expect timeline_rows(screen_after(stops_on([1, 6])))[1].starts_with("Music ├ ! ♪ ♪ ♪ ♪ ! ·")
  expect timeline_rows(screen_after(stops_on([2, 4])))[1].starts_with("Music ├ ♪ ★ ♪ × ·")
}

// Types these keys, and returns the runs of one style that make up each row of the screen.
fn runs_after(edit app: App, keys: Str) -> List<List<Run>> { frame_after(edit app, keys).runs() }

// The colour of each place where this text appears in these rows.
fn colors_of(rows: [List<Run>], text: Str) -> List<Color> {
  rows.flat_map(row => row.flat_map(run => List.filled(run.text.count(text), run.style.color)))
}

test "a first treat is green, and each kind of mistake is red" {
  var app = App.new(1, 1)
  rows = runs_after(edit app, stops_on([2, 4, 10]))
  music = rows[19..20]
  expect colors_of(music, "★") == [:green]
  expect colors_of(music, "×") == [:red] and colors_of(music, "!") == [:red]
  expect colors_of(music, "♪") == [:usual, :usual, :usual, :usual, :usual, :usual, :red]
  expect colors_of(rows, "★×") == [:red] and colors_of(rows, "a second treat") == [:red]
  expect colors_of(runs_after(edit app, "rx" + first_win), "Every child has a treat") == [:green]
}

test "a watcher who has noticed is red" {
  var app = watched_app([:gran])
  rows = runs_after(edit app, stops_on([3, 6, 9]))
  expect colors_of(rows, "NOTICED!") == [:red] and colors_of(rows, "Gran noticed") == [:red]
  expect colors_of(rows[19..20], "!") == [:red]
}

test "each child has a colour of their own, on their card and on the timeline" {
  var app = App.new(6, 2), seen = List<Color>()
  rows = runs_after(edit app, stops_on([3, 6, 11, 16, 20, 25, 30, 35]))

  // The whole party doesn't fit on the timeline at once.
  initials = rows[18..19] + runs_after(edit app, "r")[18..19]
  for card in app.game.puzzle.party.cards {
    [color] = colors_of(rows[1..17], " {card.name} (") else panic("{card.name} has no card")
    on_timeline = colors_of(initials, card.name.first_bytes(1))
    expect not on_timeline.is_empty() and on_timeline.all(other => other == color)
    expect not seen.has(color)
    seen.push(color)
  }
}

test "the permitted beats for the next stop are underlined" {
  lines = screen_after(stops_on([3])).lines()
  expect lines[17].starts_with(" Beat   0   1   2   3   4   5   6   7   8")
  expect lines[20].trim_end() == "                    ▲       ═════════"
}

test "the keys move, nudge and clear stops" {
  expect screen_after(stops_on([2, 4]) + "\x1b[A+\x1b[B") == screen_after(stops_on([3, 5]))
  expect screen_after(stops_on([3, 5]) + "-") == screen_after(stops_on([3, 4]))
  expect screen_after(stops_on([2, 4]) + "rx") == screen_after("")
}

test "Home rewinds, and = is + without the shift key" {
  expect screen_after(stops_on([2]) + ">\x1b[H") == screen_after(stops_on([2]) + ">r")
  expect screen_after(stops_on([2]) + "=") == screen_after(stops_on([2]) + "+")
}

test "a long timeline scrolls to keep the playhead in sight" {
  var app = App.new(6, 2)
  expect press(edit app, "").contains("›")
  for _ in 0..40 { expect press(edit app, ">").contains("▲") }
  expect app.game.playhead == 40 and press(edit app, "").contains("‹")
}

test "the commentary tells each beat" {
  expect screen_after("").contains("It's Arlo's birthday, and the parcel has 4 layers")
  expect screen_after(">").contains("Arlo throws it across to Cai.")
  expect screen_after(">>").contains("Cai clings to the parcel.")
  expect screen_after(stops_on([3]))
    .contains("Cai finally lets Dev have it. Stop! Dev unwraps a toffee.")
  expect screen_after(stops_on([2]) + ">").contains("Cai reaches past a child to Arlo.")
}

test "the commentary says whether the music could stop here" {
  expect screen_after(">").contains("played for 1 beat. It's too soon to stop.")
  expect screen_after(">>").contains("Cai is waiting for a treat.")
  expect screen_after(stops_on([2]) + ">>").contains("Cai already has a treat.")
  expect screen_after(">>>>>").contains("played for 5 beats. People are staring.")
}

test "the first mistake is named until she rewinds past it" {
  expect screen_after(stops_on([1, 6]))
    .contains("Stop 1 looked suspicious: it came after only 1 beat.")
  expect screen_after(stops_on([2, 7]))
    .contains("Stop 2 looked suspicious: it took all of 5 beats.")
  expect screen_after(stops_on([2, 4]) + ">").contains("Stop 2 gave Cai a second treat")
  expect not screen_after(stops_on([2, 4]) + "<").contains("second treat")
}

test "a win is announced" {
  expect screen_after(first_win).contains("nobody suspects a thing")
}

test "a child who unwraps every layer gets each treat in turn, and the others cry" {
  var app = App.new(1, 1)
  for treat in ["a toffee", "a whistle", "a yo-yo", "a sticker"] {
    expect press(edit app, ">> ").contains("Stop! Cai unwraps {treat}.")
  }

  screen = press(edit app, "")
  expect app.game.plan.stops == [2, 4, 6, 8] and screen.contains("★×4")
  expect reading.read_cards(screen).map(card => "{card.name} {card.face} {card.treats}")
    == ["Arlo (T_T) 0", "Ben (T_T) 0", "Cai (^O^) 4", "Dev (T_T) 0"]
}

test "a watcher's card shows a noticed stop until she steps back" {
  noticed = watched_screen_after([:gran, :auntie], stops_on([3, 5, 7]))
  expect noticed.contains("Gran (-_-) notices") and noticed.contains("Auntie (O_O) NOTICED!")
  expect watched_screen_after([:gran, :auntie], stops_on([3, 5, 7]) + "<")
    .contains("Auntie (-_-) notices")
  expect reading.read_watchers(screen_after("")).is_empty()
}

test "a noticed stop is marked, and keeps a treat for everyone from being a win" {
  screen = watched_screen_after([:gran], stops_on([3, 6, 9, 11]))
  expect timeline_rows(screen)[1] == "Music ├ ♪ ♪ ★ ♪ ♪ ★ ♪ ♪ ! ♪ ★"
  expect screen.count(" ★ ─╮") + screen.count(" ★ ━┓") == 4 and not screen.contains("HOORAY!")
  expect screen.contains("Plan spoiled! Gran noticed stop 3.")
  expect watched_screen_after([:gran], first_win).contains("HOORAY!")
  expect screen_after(stops_on([3, 6, 9, 11])).contains("HOORAY!")
}

test "the commentary says who noticed and why, and names them until she rewinds past it" {
  expect watched_screen_after([:gran], stops_on([3, 6, 9]))
    .contains(" Gran noticed 3 equal stretches.")
  expect watched_screen_after([:gran], stops_on([3, 6, 9]) + ">")
    .contains("Stop 3 looked suspicious to Gran.")
  expect watched_screen_after([:gran], stops_on([3, 6, 9]) + "<")
    .contains("Cai already has a treat.")
}

test "an earlier mistake doesn't hide what a watcher has just noticed" {
  expect watched_screen_after([:gran], stops_on([1, 2, 3]))
    .contains("Gran noticed 3 equal stretches.")
  expect watched_screen_after([:gran], stops_on([1, 2, 3]) + ">")
    .contains("Stop 1 looked suspicious: it came")
}

test "nothing below the circle warns of a watcher before the stop is made" {
  keys = stops_on([3, 6]) + each("", ">>>", ">>>>")
  expect watched_screen_after([:gran], keys).lines()[17..] == screen_after(keys).lines()[17..]
}

test "a refusal is explained until the next key" {
  expect screen_after(" ").contains("The music hasn't started yet.")
  expect screen_after(" >") == screen_after(">")
  expect screen_after(stops_on([2, 4, 6, 8]) + "< ").contains("Every layer already has a stop.")
}

test "h gives a hint" {
  expect screen_after(stops_on([3]) + "h").contains("Try stop 2 on beat 5.")
}

test "the hint for a winning plan only says to watch it if there's more to see" {
  expect screen_after(first_win + "h").contains("Hint: this plan wins. Press n for a new party.")
  expect screen_after(first_win + "<h").contains("Hint: this plan wins. Watch it to the end.")
}

test "on each beat of any win, the hint suggests something that can be done" (
  level: Level,
  seed: Seed,
) {
  var app = App.new(level, seed)
  _ = enter_solution(edit app)
  expect press(edit app, "h").contains("wins. Press n for a new party.")
  while app.game.playhead > 0 {
    expect press(edit app, "<h").contains("wins. Watch it to the end.")
  }
}

test "? shows the help, and the key that closes it does nothing else" {
  expect screen_after("").contains("? help  q quit")
  expect screen_after("?").contains("turns the parcel around")
  expect screen_after(">>?" + each(" ", ">", "?", "z", "\r")) == screen_after(">>")
}

// The model player in fair_play.tests takes these for granted. She looks up the habits herself.
test "the help page gives the aim, how long a win lasts, and the marks" {
  page = screen_after("?").words().list().join(" ")
  expect page.contains(
    each(
      "When the music stops, whoever has the parcel unwraps a layer and gets a treat.",
      "There's a layer for each child. Plan the stops so that every child gets one, and keep",
      "keep each stretch of music to a permitted length, or people will notice.",
      "won: … what the child does from winning until the next stop",
      "★ × ! a first treat, a second treat, and a suspicious stop",
      "═══ where the next stop is permitted",
    )
  )
}

test "w turns to the help's second page, which explains each watcher" {
  expect screen_after("?").contains("Press w for the grown-ups who watch, or any other key")
  page = screen_after("?w").words().list().join(" ")
  expect page.contains(
    each(
      "Gran counts the beats. She notices a stop whose stretch of music is exactly as long as each",
      "each of the two before it. The first stretch counts from beat 0.",
      "Uncle watches the parcel. He notices a stop on a beat when it didn't change hands, because",
      "a child clung or gloated. A stop on the beat when it reaches that child is fine.",
      "Auntie watches the seats. She notices a stop when it and the two before it went, in order,",
      "to three children who sit in a row, either way round the circle. A row may run past the top",
      "They remember every earlier stop, even a suspicious one or a second treat.",
    )
  )
}

test "any key closes the help's second page, and w does nothing at the party" {
  expect screen_after(">>" + each("?w ", "?w>", "?w?", "?ww", "w")) == screen_after(">>")
}

test "q and Ctrl-A go back from the help to her plan, and only a further q quits" {
  var app = App.new(1, 1), session = ui.Session.new((80, 24))
  session.send_keys(with_arrows(stops_on([3, 5, 7])) + each("?wq", "?q", "?\x01"))
  screen = render(edit session, edit app)
  expect not session.has_quit() and screen == screen_after(stops_on([3, 5, 7]))

  session.send_keys("q")
  _ = render(edit session, edit app)
  expect session.has_quit()
}

fn check_key_leaves_the_help(key: Key, mods: Mods) {
  opening = each("?", "?w")
  var app = App.new(1, 1), session = ui.Session.new((80, 24))
  _ = press(edit app, stops_on([2]))
  var expected = copy app
  if mods is :ctrl and key is :char('c' | 'z' | 'l') {
    expected.activity = :reading_help(if opening == "?" { :basics } else { :watchers })
  } else if opening == "?" and key == :char('w') and mods is :plain {
    expected.activity = :reading_help(:watchers)
  }

  session.send_keys(opening)
  session.send_event(:key(key, mods))
  _ = render(edit session, edit app)
  expect app == expected and session.has_quit() == (key == :char('c') and mods is :ctrl)
}

test "any key goes back from the help, and does nothing else" (key: Key, mods: Mods) {
  check_key_leaves_the_help(key, mods)
}

// A drawn key is seldom one that means something.
test "each letter and each of the game's keys goes back from the help, and does nothing else" {
  keys = List.filled_by(26, i => Key.char(Char(u8('a' + i)))) + game_keys
  check_key_leaves_the_help(each(keys), each(:plain, :ctrl, :alt))
}

test "no keys break the screen, or cut a sentence short" (
  level: Level,
  seed: Seed,
  choices: List<u8>,
) {
  keys = [
    ">", ">", ">>>", ">>> ", "<", " ", " ", "\x1b[A", "\x1b[B", "r", "-", "+", "x", "h", "\r", "n",
  ]
  var app = App.new(level, seed)
  for choice in choices.first_items(60) {
    screen = press(edit app, keys[choice % keys.size])
    expect screen.contains("▲") and screen.contains(commentary.event(app.game))
    expect screen.contains(app.message() else commentary.outlook(app.game).text)
  }
}

test "the parcel doesn't cover the corner of the fourth of eight cards" {
  var app = App.new(6, 1)
  expect press(edit app, ">>").contains("┏━ Dina (*o*)")
}

fn check_ten_cards_are_whole(screen: Str) {
  expect Set.of(reading.read_watchers(screen).map(watcher => watcher.name)).size == 2
  expect reading.read_cards(screen).size == 8 and screen.count("won: ") == 8
  expect screen.count("╰{"─".repeat(22)}╯") == 7 and screen.count("┗{"━".repeat(22)}┛") == 1
  expect screen.count("│") == 28 and screen.count("┃") == 4
  expect screen.count("─╮") == 7 and screen.count("━┓") == 1
}

test "following the hints wins the first party of level 6, with every card whole on every beat" {
  var app = App.new(6, 1)
  for _ in 0..8 {
    (_, hint) = reading.read_commentary(press(edit app, "h"))
    beat = hint.trim_suffix(".").cut_last(' ').1?.to_int() else panic("{hint} names no beat")
    for _ in app.game.playhead..beat { check_ten_cards_are_whole(press(edit app, ">")) }
    check_ten_cards_are_whole(press(edit app, " "))
  }

  screen = press(edit app, "")
  expect screen.contains("HOORAY!") and timeline_rows(screen)[1].count("★") == 8
  expect not timeline_rows(screen)[1].contains("!")
}

test "chosen music keeps the cards, and sets the title, the band and the timeline's length" {
  screen = screen_with_music(1, "2-5", "")
  expect screen.lines()[1..17] == screen_after("").lines()[1..17]
  expect screen.contains("Stop every 2 to 5 beats") and beats_marked(screen, "═") == [2, 3, 4, 5]
  expect reading.read_timeline(screen).last()?.number == 20
}

test "the title gives music of one length just once" {
  var app = App.new(1, 13, music_of("3-3"))
  expect press(edit app, "").contains("Stop every 3 beats")
  expect press(edit app, stops_on([3, 6, 9, 12])).contains("HOORAY!")
}

test "the title gives any music in plain English" {
  shortest = each(1..=6)
  longest = each(shortest..=6)
  var app = App.at_or_after(1, 1, music_of("{shortest}-{longest}"))
    else panic("level 1 has parties for any music")
  expect reading.read_permitted(press(edit app, "")) == (shortest, longest)
}

test "wider music allows more wins" {
  (music, keys) =
    each(("2-5", stops_on([2, 5, 7, 12])), ("2-5", first_win), ("1-6", stops_on([1, 2, 3, 4])))
  expect screen_with_music(1, music, keys).contains("HOORAY!")

  unchosen = screen_after(stops_on([2, 5, 7, 12]))
  expect not unchosen.contains("HOORAY!") and beats_marked(unchosen, "!") == [12]
}

test "choosing a party's own lengths changes no screen" (choices: List<u8>) {
  keys = [">", ">> ", ">>> ", "<", " ", "\x1b[A", "\x1b[B", "r", "-", "+", "x", "h", "\r", "?"]
  var plain = App.new(1, 1), chosen = App.new(1, 1, music_of("2-4"))
  script = choices.first_items(30).map(choice => "{keys[choice % keys.size]}")
  for typed in ["", stops_on([2, 5, 7, 12])] + script {
    expect press(edit chosen, typed) == press(edit plain, typed)
  }
}

test "narrower music decides the marks, the commentary, the hints and the win" {
  expect screen_with_music(1, "2-3", first_win).contains("HOORAY!")

  late = stops_on([3, 5, 7, 11])
  expect beats_marked(screen_with_music(1, "2-3", late), "!") == [11]
  expect screen_with_music(1, "2-3", late).contains("Stop 4 looked suspicious: it took all of 4")
  expect screen_with_music(1, "2-3", "{late}h")
    .contains("Hint: stop 4 can't lead to a win. Try it on beat 10 instead.")
}

test "under Uncle's eye, the hints and the marks follow the chosen music" {
  var app = App.new(2, 1, music_of("2-4"))
  expect press(edit app, "").contains("Uncle (-_-)")
  for (before, beat) in [(0, 2), (2, 5), (5, 8), (8, 11), (11, 14)] {
    expect press(edit app, "h").contains(" on beat {beat}.")
    _ = press(edit app, stops_on([beat - before]))
  }

  expect press(edit app, "").contains("HOORAY!")

  own_win = stops_on([5, 8, 11, 14, 19])
  var unchosen = App.new(2, 1)
  expect press(edit unchosen, own_win).contains("HOORAY!")
  expect beats_marked(screen_with_music(2, "2-4", own_win), "!") == [5, 19]
}

test "at the last level, chosen music changes the hints and the wins, and Gran still counts" {
  expect screen_with_music(6, "2-5", stops_on([5]) + "h").contains("Try stop 2 on beat 8.")
  expect screen_with_music(6, "2-5", stops_on([5, 8, 12, 14, 17, 21, 23, 25])).contains("HOORAY!")
  expect screen_with_music(6, "2-5", stops_on([5, 10, 15])).contains("Gran noticed 3 equal")
}
