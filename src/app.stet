// The state of the interface, and what the player can do to it.
import ./game { Game, Nudge }
import ./puzzle { Level, Puzzle, Seed }

pub data App { level: Level, seed: Seed, game: Game }

pub type Command =
  | step_forward
  | step_back
  | next_stop
  | previous_stop
  | rewind
  | toggle_stop
  | nudge(Nudge)
  | clear

pub fn App.new(level: Level, seed: Seed) -> App {
  App { level, seed, game: Game.new(Puzzle.generate(level, seed)) }
}

pub fn App.obey(edit self, command: Command) {
  match command {
    :step_forward => @game.seek(@game.playhead + 1)
    :step_back => @game.seek(@game.playhead - 1)
    :next_stop => @game.seek_next_stop()
    :previous_stop => @game.seek_previous_stop()
    :rewind => @game.seek(0)
    :toggle_stop => @game.toggle_stop() catch _ {}
    :nudge(nudge) => @game.nudge_stop(nudge) catch _ {}
    :clear => @game.clear_from_playhead()
  }
}
