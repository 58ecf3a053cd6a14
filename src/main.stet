// parcel
//
// Runs the puzzle on the whole terminal until the player quits.
import cli
import io
import screen_io { ScreenIo }
import system
import terminal
import extra/term_ui as ui
import ./app { App }
import ./levels
import ./music { Music }
import ./view

// Time the music so that every child unwraps a layer.
data Options {
  level: levels.Level = 1,     // how hard the party is
  party: levels.PartyNumber?,  // which party, in place of a random one
  music: Music?,               // how many beats the music may last, from 1 to 6, such as 2-5
}

Options is cli.Cli {
  level as "-l --level N", party as "-p --party N", music as "-m --music MIN-MAX"
}

// How long the program has to finish after a signal such as SIGTERM.
const time_to_stop = 5s

// Takes over the terminal, runs the view until it ends, and then puts the terminal back.
fn run_on_screen(edit app: App) -> ui.Ending {
  (ending, received) = terminal.full_screen(time_to_stop, screen => with ScreenIo = screen.io() {
    ui.run(edit app, (edit draft, edit provider) => with ui.View = edit provider {
      view.show(edit draft)
    })
  })

  // If a signal stopped the program, it exits by that signal once main has returned.
  if received is some(signal) { Signals.exit_with_signal(signal) }
  ending
}

// Fails if the party that she names doesn't suit the music, or if none at the level does.
fn starting_app(options: Options) -> App {
  level = options.level
  number = options.party else {
    return App.at_or_after(level, 1 + Random.below(levels.last_number), options.music)
      else fail cli.invalid(
        "parcel",
        "no party at level {level} suits this --music. Allow more lengths",
      )
  }

  App.new(level, number, options.music) catch reason {
    problem: LogLine = match reason {
      :no_win => "it couldn't be won"
      :idle_watcher(watcher) => "{system.unquoted_line(watcher.title)} would have no plan to spoil"
    }

    fail cli.invalid("parcel", "level {level}, party {number} doesn't suit this --music: {problem}")
  }
}

fn main() -> u8 {
  options = cli.read<Options>("parcel") catch e { return cli.report(e) }
  var app = starting_app(options) catch e { return cli.report(e) }
  ending = run_on_screen(edit app) catch e {
    return io.report(1, "parcel: can't use the terminal: {e}")
  }

  match ending {
    :quit => 0
    :interrupted => 130  // as a shell reports Ctrl-C
  }
}
