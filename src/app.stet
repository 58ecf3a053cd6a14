// The state of the interface, and what the player can do to it.
part next_party

import ./game { Game, Nudge, Refusal }
import ./help
import ./hint
import ./levels { Level, PartyNumber, last_level, number_after }
import ./music { Music }
import ./plan { Beat }
import ./playback
import ./puzzle { Puzzle }
import ./search { Search, first_suitable }

pub data App {
  level: Level,
  number: PartyNumber,
  game: Game,
  // The lengths that she has chosen for every party of this run.
  music: Music? = none,
  activity: Activity = :planning,
  // An answer to the last command, which is shown until the next.
  notice: Text? = none,
}

// What she's doing. The last three are the stages of n, which next_party.stet takes her through.
pub type Activity =
  | planning
  | playing  // The party plays by itself.
  | reading_help(help.Page)
  | warned  // She has pressed n, and been told that her plan would be lost.
  | searching(Search)
  | arriving(Search)  // The search has its party, which is about to be shown.

pub type Command =
  | step_forward
  | step_back
  | next_stop
  | previous_stop
  | rewind
  | toggle_stop
  | nudge(Nudge)
  | clear
  | hint
  | play_or_pause
  | new_party
  | help

// The party is the one that her level and number stand for, with any music that she chose.
spec fn App.is_as_chosen(self) -> Bool {
  @game.puzzle.party == puzzle.party_numbered(@level, @number, @music)
}

// Fails if the party doesn't suit the music.
pub fn App.new(level: Level, number: PartyNumber, music: Music? = none) -> App {
  claim fails == (music is not none and not puzzle.suits(level, number, music))
  claim if succeeds {
    result.level == level and result.number == number and result.music == music
  }

  claim if succeeds {
    result.is_as_chosen() and puzzle.is_fit_to_offer(result.game.puzzle.party)
  }

  App { level, number, music, game: Game.new(Puzzle.numbered(level, number, music)) }
}

// Begins at this party, or the next that suits the music. It's none if the level has no such party.
pub fn App.at_or_after(level: Level, start: PartyNumber, music: Music?) -> App? {
  number = try first_suitable(level, start, music)
  App.new(level, number, music) catch _ { panic("the party that was found doesn't suit the music") }
}

// The first beat that a command is meant to affect.
spec fn first_edited_beat(game: Game, command: Command) -> Int {
  match command {
    :nudge(:earlier) => game.plan.latest_stop(game.playhead) - 1
    :nudge(:later) => game.plan.latest_stop(game.playhead)
    else => game.playhead
  }
}

pub fn App.obey(edit self, command: Command) {
  // Looking around, asking for a hint and playing leave the party and the plan alone.
  claim command is :new_party or @game.puzzle == old @game.puzzle
  claim command is :new_party | :toggle_stop | :nudge(_) | :clear or @game.plan == old @game.plan

  // Her choice of music lasts for the run, and never leads to a party that it spoils.
  claim @music == old @music
  claim if (old self).is_as_chosen() and (old self).any_search_follows_on() {
    @is_as_chosen() and @any_search_follows_on()
  }

  claim if puzzle.is_fit_to_offer(old @game.puzzle.party) {
    puzzle.is_fit_to_offer(@game.puzzle.party)
  }

  // No command does anything during a search.
  claim if (old self).is_between_parties() { self == old self }

  // n asks first, or leaves a search under way, or gives her another puzzle at once.
  claim if command is :new_party {
    if @activity is :warned or @is_between_parties() {
      @game == old @game
    } else {
      @has_moved_on_from(old self)
    }
  }

  // Changing a stop never changes what came before it.
  spec party = old @game.puzzle.party
  spec edited = first_edited_beat(old @game, command)
  claim command is :new_party or every beat: Beat {
    if beat < edited {
      @game.plan.stops.has(beat) == (old @game.plan).stops.has(beat)
    }
  }

  claim every beat: Beat {
    if command is not :new_party and beat < edited {
      playback.scene_at(party, @game.plan, beat) == playback.scene_at(party, old @game.plan, beat)
    }
  } by {
    playback.the_past_never_changes(party, @game.plan, old @game.plan, beat, beat, beat)
  }

  if @is_between_parties() { return }

  // Any command ends what she was doing.
  interrupted = replace(edit @activity, :planning)
  @notice = none
  @carry_out(command, interrupted) catch refusal { @notice = refusal_words(refusal) }
}

// What the game has to tell her, in place of its remark on how the party is going.
pub fn App.message(self) -> Text? {
  match @activity {
    :planning | :playing | :reading_help(_) => @notice
    :warned => "Press n again to give up this plan and go to a new party."
    :searching(_) | :arriving(_) => "Looking for a party that suits this music…"
  }
}

table refusal_words(refusal: Refusal) -> Str {
  :music_not_started => "The music hasn't started yet. Step with → first."
  :no_layer_left     => "Every layer already has a stop. Move one with - or +, or clear with x."
  :no_stop           => "There's no stop here or earlier to move."
  :no_room           => "There's no room to move that stop any further."
}

fn App.carry_out(edit self, command: Command, interrupted: Activity) {
  match command {
    :step_forward => @game.seek(@game.playhead + 1)
    :step_back => @game.seek(@game.playhead - 1)
    :next_stop => @game.seek_next_stop()
    :previous_stop => @game.seek_previous_stop()
    :rewind => @game.seek(0)
    :toggle_stop => @game.toggle_stop()
    :nudge(nudge) => @game.nudge_stop(nudge)
    :clear => @game.clear_from_playhead()
    :hint => @notice = hint.words(@game.puzzle, @game.plan, @game.playhead)
    :play_or_pause => if interrupted is not :playing { @start_playing() }
    :new_party if interrupted is not :warned and @has_plan_to_lose() => @activity = :warned
    :new_party => @leave_party()
    :help => @activity = :reading_help(:basics)
  }
}

// Playing by itself goes through the plan, and then as far as the next stop could be.
fn App.has_more_to_play(self) -> Bool {
  @game.playhead < min(@game.end(), @game.plan.end() + @game.puzzle.party.longest)
}

fn App.start_playing(edit self) {
  @activity = :playing
  if not @has_more_to_play() { @game.seek(0) }
}

// How long the beat at the playhead stays on the screen. A stop leaves time for the unwrapping.
pub fn App.beat_time(self) -> Duration {
  if @game.plan.stops_at(@game.playhead) { 1500ms } else { 700ms }
}

pub fn App.play_beat(edit self) {
  claim @game.puzzle == old @game.puzzle and @game.plan == old @game.plan
  claim @music == old @music

  @game.seek(@game.playhead + 1)
  if not @has_more_to_play() { @activity = :planning }
}
