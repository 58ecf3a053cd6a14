// The state of the interface, and what the player can do to it.
import ./game { Game, Nudge, Refusal }
import ./help
import ./hint
import ./music { Music }
import ./plan { Beat }
import ./playback
import ./puzzle { Level, Puzzle, Seed, last_level, seed_after }
import ./search { Search }

pub data App {
  level: Level,
  seed: Seed,
  game: Game,
  // The lengths that she has chosen for every party of this run.
  music: Music? = none,
  // An answer to the last command, which is shown until the next.
  notice: Text? = none,
  is_playing: Bool = false,
  help_page: help.Page? = none,
  // She has just asked for a new party, and been warned that her plan would be lost.
  is_leaving: Bool = false,
  // She has left this party, and is waiting for the next.
  search: Search? = none,
  // The search is over, and its party is about to be shown.
  is_arriving: Bool = false,
}

pub type Command =
  | step_forward
  | step_back
  | next_stop
  | previous_stop
  | rewind
  | toggle_stop
  | nudge(Nudge)
  | clear
  | hint
  | play_or_pause
  | new_party
  | help

// The party's lengths are the ones that she chose, or its own if she chose none. Any search is for
// a party to follow this one, with the same choice.
spec fn App.is_as_chosen(self) -> Bool {
  @game.puzzle.party == puzzle.party_numbered(@level, @seed, @music)
    and if @search is some(search) {
      search.music == @music
        and search.leaving == @game.puzzle.party
        and search.start == seed_after(@seed)
    }
}

// She has another puzzle, and a notice unless its number is the very next.
spec fn App.has_moved_on_from(self, left: App) -> Bool {
  not @game.puzzle.party.is_same_puzzle(left.game.puzzle.party)
    and (@seed == left.seed + 1 or (left.seed, @seed) == (9999, 1) or @notice is not none)
}

// Fails if the party doesn't suit the music.
pub fn App.new(level: Level, seed: Seed, music: Music? = none) -> App {
  claim fails
    == (music is some(chosen)
      and not puzzle.is_fit_to_offer(Puzzle.generate(level, seed).party.with_music(chosen)))
  claim if succeeds {
    result.level == level and result.seed == seed and result.music == music
  }

  claim if succeeds {
    result.is_as_chosen() and puzzle.is_fit_to_offer(result.game.puzzle.party)
  }

  App { level, seed, music, game: Game.new(Puzzle.numbered(level, seed, music)) }
}

// Begins at this party, or the next that suits the music. It's none if the level has no such party.
pub fn App.at_or_after(level: Level, start: Seed, music: Music?) -> App? {
  seed = try puzzle.first_suitable(level, start, music)
  App.new(level, seed, music) catch _ { panic("the party that was found doesn't suit the music") }
}

// The first beat that a command is meant to affect.
spec fn first_edited_beat(game: Game, command: Command) -> Int {
  match command {
    :nudge(:earlier) => game.plan.latest_stop(game.playhead) - 1
    :nudge(:later) => game.plan.latest_stop(game.playhead)
    else => game.playhead
  }
}

pub fn App.obey(edit self, command: Command) {
  // Looking around, asking for a hint and playing leave the party and the plan alone.
  claim command is :new_party or @game.puzzle == old @game.puzzle
  claim command is :new_party | :toggle_stop | :nudge(_) | :clear or @game.plan == old @game.plan

  // Her choice of music lasts for the run, and never leads to a party that it spoils.
  claim @music == old @music
  claim if (old self).is_as_chosen() { @is_as_chosen() }
  claim if puzzle.is_fit_to_offer(old @game.puzzle.party) {
    puzzle.is_fit_to_offer(@game.puzzle.party)
  }

  // No command does anything during a search.
  claim if old @search is not none { self == old self }

  // n asks first, or leaves a search under way, or gives her another puzzle at once.
  claim if command is :new_party {
    if @is_leaving or @search is not none {
      @game == old @game
    } else {
      @has_moved_on_from(old self)
    }
  }

  // Changing a stop never changes what came before it.
  spec party = old @game.puzzle.party
  spec edited = first_edited_beat(old @game, command)
  claim command is :new_party or every beat: Beat {
    if beat < edited {
      @game.plan.stops.has(beat) == (old @game.plan).stops.has(beat)
    }
  }

  claim every beat: Beat {
    if command is not :new_party and beat < edited {
      playback.scene_at(party, @game.plan, beat) == playback.scene_at(party, old @game.plan, beat)
    }
  } by {
    playback.the_past_never_changes(party, @game.plan, old @game.plan, beat, beat, beat)
  }

  if @search is not none { return }

  @notice = none
  if command is not :play_or_pause { @is_playing = false }
  if command is not :new_party { @is_leaving = false }
  @carry_out(command) catch refusal { @notice = refusal_words(refusal) }
}

table refusal_words(refusal: Refusal) -> Str {
  :music_not_started => "The music hasn't started yet. Step with → first."
  :no_layer_left     => "Every layer already has a stop. Move one with - or +, or clear with x."
  :no_stop           => "There's no stop here or earlier to move."
  :no_room           => "There's no room to move that stop any further."
}

fn App.carry_out(edit self, command: Command) {
  match command {
    :step_forward => @game.seek(@game.playhead + 1)
    :step_back => @game.seek(@game.playhead - 1)
    :next_stop => @game.seek_next_stop()
    :previous_stop => @game.seek_previous_stop()
    :rewind => @game.seek(0)
    :toggle_stop => @game.toggle_stop()
    :nudge(nudge) => @game.nudge_stop(nudge)
    :clear => @game.clear_from_playhead()
    :hint => @notice = hint.words(@game.puzzle, @game.plan, @game.playhead)
    :play_or_pause => @play_or_pause()
    :new_party => @leave_party()
    :help => @help_page = :basics
  }
}

// Playing by itself goes through the plan, and then as far as the next stop could be.
fn App.has_more_to_play(self) -> Bool {
  @game.playhead < min(@game.end(), @game.plan.end() + @game.puzzle.party.longest)
}

fn App.play_or_pause(edit self) {
  @is_playing = not @is_playing
  if @is_playing and not @has_more_to_play() { @game.seek(0) }
}

// How long the beat at the playhead stays on the screen. A stop leaves time for the unwrapping.
pub fn App.beat_time(self) -> Duration {
  if @game.plan.stops_at(@game.playhead) { 1500ms } else { 700ms }
}

pub fn App.play_beat(edit self) {
  claim @game.puzzle == old @game.puzzle and @game.plan == old @game.plan
  claim @music == old @music

  @game.seek(@game.playhead + 1)
  @is_playing = @has_more_to_play()
}

// A win leads to the next level, and giving up to another party at the same one.
fn App.earned_level(self) -> Level {
  has_won = playback.wins(@game.puzzle.party, @game.plan)
  if has_won and @level < last_level { @level + 1 } else { @level }
}

fn App.leave_party(edit self) {
  has_won = playback.wins(@game.puzzle.party, @game.plan)
  if not has_won and not @game.plan.stops.is_empty() and not @is_leaving {
    @is_leaving = true
    @notice = "Press n again to give up this plan and go to a new party."
    return
  }

  earned = @earned_level()
  must_stay = @music is some(chosen) and puzzle.shuts_out_level(earned, chosen)
  level = if must_stay { @level } else { earned }
  var search = Search.new(level, seed_after(@seed), @music, @game.puzzle.party)

  // Most searches take only one step, and then she needn't wait at all.
  search.step()
  @search = search
  @notice = "Looking for a party that suits this music…"
  if search.found is not none { @arrive() }
}

// The step that finds a party doesn't set `is_arriving` itself. A timer counts from the start of
// the event that sets it, so that step would use up the view's pause before the arrival.
pub fn App.keep_looking(edit self) {
  claim self == App { ..old self, search: @search, is_arriving: @is_arriving }
  claim if (old self).is_as_chosen() { @is_as_chosen() }

  edit search = @search else panic("there's no search")
  if search.found is none { search.step() } else { @is_arriving = true }
}

pub fn App.arrive(edit self) {
  claim @music == old @music and puzzle.is_fit_to_offer(@game.puzzle.party)
  claim if (old self).is_as_chosen() { @is_as_chosen() and @has_moved_on_from(old self) }

  search = @search else panic("there's no search")
  game = Game.new(search.found else panic("no party has been found"))
  notice = arrival_words(search, @earned_level())
  self = App { level: search.level, seed: search.seed, music: @music, game, notice }
}

fn arrival_words(search: Search, earned: Level) -> Text? {
  shut_out = "No party at level {earned} suits this music"
  if search.seed == search.start {
    if search.level == earned { return none }
    return "{shut_out}, so here's another at level {search.level}."
  }

  skipped = "Skipped on to party {search.seed}"
  if search.level != earned { return "{shut_out}. {skipped} at level {search.level}." }
  if search.has_passed_repeat { return "{skipped}, so as not to repeat the same puzzle." }
  "{skipped}, the next that suits this music."
}
