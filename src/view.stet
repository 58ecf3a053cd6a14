// What the screen shows, and what each key does.
import extra/term_ui as ui
import extra/tui { Frame, Key, Style }
import ./app { App, Command }
import ./circle
import ./commentary
import ./help
import ./stage
import ./timeline
import ./watcher_cards

const bindings: List<(Key, Command)> = [
  (:right, :step_forward),
  (:left, :step_back),
  (:down, :next_stop),
  (:up, :previous_stop),
  (:char('r'), :rewind),
  (:home, :rewind),
  (:char(' '), :toggle_stop),
  (:char('-'), :nudge(:earlier)),
  (:char('+'), :nudge(:later)),
  (:char('='), :nudge(:later)),
  (:char('x'), :clear),
  (:char('h'), :hint),
  (:char('n'), :new_party),
  (:char('?'), :help),
  (:enter, :play_or_pause),
]

pub fn show(edit app: App) {
  ui.with_size((columns, rows) => {
    if columns < stage.columns or rows < stage.rows { ask_for_room() } else { show_party(edit app) }
  })

  if ui.is_pressed(:char('q')) { ui.quit() }
}

// The party waits, and takes no keys, since she couldn't see what they did.
fn ask_for_room() {
  ui.canvas((edit screen) => {
    screen.put(0, 0, "The party needs {stage.columns}×{stage.rows}.", stage.strong)
    screen.put(0, 1, "Enlarge the window, or q to quit.", stage.plain)
  })
}

fn show_party(edit app: App) {
  ui.canvas((edit screen) => draw_screen(edit screen, app))
  if app.activity is :reading_help(_) { turn_or_close_help(edit app) }
  for (key, command) in bindings {
    if ui.is_pressed(key) { app.obey(command) }
  }

  run_timers(edit app)
}

fn run_timers(edit app: App) {
  match app.activity {
    :planning | :reading_help(_) | :warned => {}

    // The timer is named after the beat, so that each beat gets its own full time.
    :playing => if ui.after("beat {app.game.playhead}", app.beat_time()) { app.play_beat() }
    :searching(_) => if ui.every("search", 1ms) { app.keep_looking() }

    // The event loop runs an overdue timer before it reads keys. So a party that's been found waits
    // for a moment, or it would get the keys that were pressed during the search's last step. That
    // wait begins a tick after the last step, which would otherwise use it up, because a timer
    // counts from the start of the event that sets it.
    :arriving(_) => if ui.after("arrival", 20ms) { app.arrive() }
  }
}

// w turns to the second page, and any other key closes the help. The key does nothing else.
fn turn_or_close_help(edit app: App) {
  ui.intercept_keys(event => {
    // The event loop interrupts, suspends and redraws at these.
    if event is :key(:char('c' | 'z' | 'l'), :ctrl) { return false }
    turns_page = app.activity is :reading_help(:basics) and event is :key(:char('w'), :plain)
    app.activity = if turns_page { :reading_help(:watchers) } else { :planning }
    true
  })
}

fn draw_screen(edit screen: Frame, app: App) {
  var frame = Frame.new((stage.columns, stage.rows))
  draw_title(edit frame, app)
  if app.activity is :reading_help(page) {
    help.draw_page(edit frame, page)
  } else {
    circle.draw(edit frame, app.game)
    watcher_cards.draw(edit frame, app.game.puzzle.party, app.game.plan, app.game.playhead)
    timeline.draw(edit frame, app.game)
    draw_commentary(edit frame, app)
    help.draw_key_line(edit frame)
  }

  screen.put_frame((screen.columns - stage.columns) / 2, (screen.rows - stage.rows) / 2, frame)
}

fn draw_title(edit frame: Frame, app: App) {
  party = app.game.puzzle.party
  title = " Rigging Pass the Parcel · level {app.level}, party {app.number}"
  rule = "Stop every {length_words(party.shortest, party.longest)} "
  gap = " ".repeat(stage.columns - title.char_count() - rule.char_count())
  frame.put(0, stage.title_row, "{title}{gap}{rule}", Style { bold: true, reverse: true })
}

fn length_words(shortest: Int, longest: Int) -> Text {
  if shortest < longest { return "{shortest} to {longest} beats" }
  if longest == 1 { "beat" } else { "{longest} beats" }
}

fn draw_commentary(edit frame: Frame, app: App) {
  frame.put(1, stage.event_row, commentary.event(app.game), stage.strong)
  if app.message() is some(message) { return frame.put(1, stage.remark_row, message, stage.notice) }

  remark = commentary.outlook(app.game)
  style = match remark.mood {
    :calm => stage.plain
    :trouble => stage.bad
    :triumph => stage.good
  }

  frame.put(1, stage.remark_row, remark.text, style)
}
