// The state of the interface, and what the player can do to it.
import ./game { Game }
import ./puzzle { Level, Puzzle, Seed }

pub data App { level: Level, seed: Seed, game: Game }

pub type Command = step_forward | step_back | toggle_stop

pub fn App.new(level: Level, seed: Seed) -> App {
  App { level, seed, game: Game.new(Puzzle.generate(level, seed)) }
}

pub fn App.obey(edit self, command: Command) {
  match command {
    :step_forward => @game.seek(@game.playhead + 1)
    :step_back => @game.seek(@game.playhead - 1)
    :toggle_stop => @game.toggle_stop() catch _ {}
  }
}
