// Helpers that play the game by its keys. A Session runs the view with no terminal.
import extra/term_ui as ui
import extra/tui { Frame, Key }
import ./app { App }
import ./game { Game }
import ./levels { Level }
import ./party { Watcher }
import ./puzzle { puzzle_of }
import ./samples { first_party, music_of }
import ./view { game_keys }

// In these tests, > and < stand for the right and left arrows.
pub fn with_arrows(keys: Str) -> Text { keys.replace(">", "\x1b[C").replace("<", "\x1b[D") }

// The keys that stop the music on these beats, starting from beat 0.
pub fn stops_on(beats: [Int]) -> Text {
  var keys = "", playhead = 0
  for beat in beats {
    keys.add(">".repeat(beat - playhead) + " ")
    playhead = beat
  }

  keys
}

// The keys that win level 1, party 1.
pub const first_win = stops_on([3, 5, 7, 10])

// Turns a test's generated values into keys: some of the game's own, and then any others but q.
pub fn keys_but_q(choices: [u8], others: [Key]) -> List<Key> {
  choices.map(choice => game_keys[choice % game_keys.size])
    + others.filter(key => key != :char('q'))
}

fn render_frame(edit session: ui.Session, edit app: App) -> Frame {
  session.render((edit provider) => with ui.View = edit provider { view.show(edit app) })
}

pub fn render(edit session: ui.Session, edit app: App) -> Text {
  render_frame(edit session, edit app).text()
}

pub fn frame_after(edit app: App, keys: Str, size: (Int, Int) = (80, 24)) -> Frame {
  var session = ui.Session.new(size)
  session.send_keys(with_arrows(keys))
  render_frame(edit session, edit app)
}

// Types these keys, and returns the screen.
pub fn press(edit app: App, keys: Str, size: (Int, Int) = (80, 24)) -> Text {
  frame_after(edit app, keys, size).text()
}

// Types in the party's known solution, and returns the screen.
pub fn enter_solution(edit app: App) -> Text {
  press(edit app, stops_on(app.game.puzzle.solution.stops.map(stop => Int(stop))))
}

// This is level 1, party 1, where Arlo throws, Ben and Cai cling, and Dev passes.
pub fn screen_after(keys: Str) -> Text {
  var app = App.new(1, 1)
  press(edit app, keys)
}

// The same children, with these watchers.
pub fn watched_app(watchers: [Watcher]) -> App {
  App { level: 1, number: 1, game: Game.new(puzzle_of(first_party(watchers))) }
}

pub fn watched_screen_after(watchers: [Watcher], keys: Str) -> Text {
  var app = watched_app(watchers)
  press(edit app, keys)
}

// This is party 1 of the level.
pub fn screen_with_music(level: Level, music: Str, keys: Str) -> Text {
  var app = App.new(level, 1, music_of(music))
  press(edit app, keys)
}
