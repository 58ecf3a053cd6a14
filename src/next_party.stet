// What n does. If she has a plan to lose, it only warns her, and she has to press it again. Then it
// searches for another party, a step at a time, and she arrives there.
part of app

fn App.has_plan_to_lose(self) -> Bool {
  not @game.plan.stops.is_empty() and not playback.wins(@game.puzzle.party, @game.plan)
}

// She has left the party that's on the screen, and is waiting for the next.
fn App.is_between_parties(self) -> Bool { @activity is :searching(_) | :arriving(_) }

// Any search is for a party to follow this one, with the same choice of music.
spec fn App.any_search_follows_on(self) -> Bool {
  if @activity is :searching(search) | :arriving(search) {
    search.music == @music
      and search.previous == @game.puzzle.party
      and search.start == number_after(@number)
  }
}

// She has another puzzle, and a message unless its number is the very next.
spec fn App.has_moved_on_from(self, left: App) -> Bool {
  not @game.puzzle.party.is_same_puzzle(left.game.puzzle.party)
    and (@number == left.number + 1
      or (left.number, @number) == (9999, 1)
      or @message() is not none)
}

// A win leads to the next level, and giving up to another party at the same one.
fn App.earned_level(self) -> Level {
  has_won = playback.wins(@game.puzzle.party, @game.plan)
  if has_won and @level < last_level { @level + 1 } else { @level }
}

fn App.leave_party(edit self) {
  earned = @earned_level()
  must_stay = @music is some(chosen) and puzzle.shuts_out_level(earned, chosen)
  level = if must_stay { @level } else { earned }
  var search = Search.new(level, number_after(@number), @music, @game.puzzle.party)

  // Most searches take only one step, and then she needn't wait at all.
  search.step()
  if search.found is none { @activity = :searching(search) } else { @go_to_party(search) }
}

// The view calls this and `arrive` from its timers, and says there why each has a turn of its own.
pub fn App.keep_looking(edit self) {
  claim self == App { ..old self, activity: @activity } and @is_between_parties()
  claim if (old self).any_search_follows_on() { @any_search_follows_on() }

  :searching(search) = edit @activity else panic("there's no search")
  if search.found is none { search.step() } else { @activity = :arriving(search) }
}

pub fn App.arrive(edit self) {
  claim @music == old @music and puzzle.is_fit_to_offer(@game.puzzle.party)
  claim @activity is :planning
  claim if (old self).any_search_follows_on() { @is_as_chosen() and @has_moved_on_from(old self) }

  :arriving(search) = @activity else panic("she isn't arriving")
  @go_to_party(search)
}

fn App.go_to_party(edit self, search: Search) {
  game = Game.new(search.found else panic("no party has been found"))
  notice = arrival_words(search, @earned_level())
  self = App { level: search.level, number: search.number, music: @music, game, notice }
}

fn arrival_words(search: Search, earned: Level) -> Text? {
  shut_out = "No party at level {earned} suits this music"
  if search.number == search.start {
    if search.level == earned { return none }
    return "{shut_out}, so here's another at level {search.level}."
  }

  skipped = "Skipped on to party {search.number}"
  if search.level != earned { return "{shut_out}. {skipped} at level {search.level}." }
  if search.has_passed_repeat { return "{skipped}, so as not to repeat the same puzzle." }
  "{skipped}, the next that suits this music."
}
