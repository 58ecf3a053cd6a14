// The state of the interface, and what the player can do to it.
import ./game { Game, Nudge, Refusal }
import ./hint
import ./puzzle { Level, Puzzle, Seed }

pub data App {
  level: Level,
  seed: Seed,
  game: Game,
  // An answer to the last command, which is shown until the next.
  notice: Text? = none,
}

pub type Command =
  | step_forward
  | step_back
  | next_stop
  | previous_stop
  | rewind
  | toggle_stop
  | nudge(Nudge)
  | clear
  | hint

pub fn App.new(level: Level, seed: Seed) -> App {
  App { level, seed, game: Game.new(Puzzle.generate(level, seed)) }
}

pub fn App.obey(edit self, command: Command) {
  @notice = none
  @carry_out(command) catch refusal { @notice = refusal_words(refusal) }
}

table refusal_words(refusal: Refusal) -> Str {
  :music_not_started => "The music hasn't started yet. Step with → first."
  :no_layer_left     => "Every layer already has a stop. Move one with - or +, or clear with x."
  :no_stop           => "There's no stop here or earlier to move."
  :no_room           => "There's no room to move that stop any further."
}

fn App.carry_out(edit self, command: Command) {
  match command {
    :step_forward => @game.seek(@game.playhead + 1)
    :step_back => @game.seek(@game.playhead - 1)
    :next_stop => @game.seek_next_stop()
    :previous_stop => @game.seek_previous_stop()
    :rewind => @game.seek(0)
    :toggle_stop => @game.toggle_stop()
    :nudge(nudge) => @game.nudge_stop(nudge)
    :clear => @game.clear_from_playhead()
    :hint => @notice = hint.words(@game.puzzle, @game.plan)
  }
}
