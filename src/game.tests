import ./levels { Level, PartyNumber }

// The usual party here has four children, and music of 2 to 4 beats.
fn game_with(stops: [Beat], made: Puzzle = Puzzle.generate(1, 1)) -> Game {
  var game = Game.new(made)
  for stop in stops {
    game.seek(stop)
    game.toggle_stop()
  }

  game
}

test "a stop can be added anywhere in the music, and taken away again" {
  var game = game_with([6, 2, 4])
  expect game.plan.stops == [2, 4, 6] and game.scene().winners.size == 2
  game.toggle_stop()
  expect game.plan.stops == [2, 6] and game.scene().winners.size == 1
  game.seek(0)
  expect game.toggle_stop() fails :music_not_started
}

test "the party ends with its last layer, or with the song" {
  var game = game_with([2, 4, 6, 8])
  game.seek(99)
  expect game.playhead == 8
  game.seek(7)
  expect game.toggle_stop() fails :no_layer_left

  game.clear_from_playhead()
  game.seek(99)
  expect game.plan.stops == [2, 4, 6] and game.playhead == 16
}

test "she can jump from stop to stop" {
  var game = game_with([2, 5])
  game.seek_next_stop()
  expect game.playhead == 5
  game.seek_previous_stop()
  expect game.playhead == 2
  game.seek_previous_stop()
  expect game.playhead == 0
  game.seek_next_stop()
  expect game.playhead == 2
}

test "moving a stop takes the later ones with it" {
  var game = game_with([2, 4, 7])
  game.seek(5)
  game.nudge_stop(:later)
  expect game.plan.stops == [2, 5, 8] and game.playhead == 5
  game.nudge_stop(:earlier)
  game.nudge_stop(:earlier)
  expect game.plan.stops == [2, 3, 6] and game.playhead == 3
  expect game.nudge_stop(:earlier) fails :no_room
  game.seek(1)
  expect game.nudge_stop(:later) fails :no_stop
}

test "a stop can't be pushed past the end of the song" {
  var game = game_with([16, 3])
  expect game.nudge_stop(:later) fails :no_room
}

test "the known solution can be entered, and wins at its last stop" (
  level: Level,
  number: PartyNumber,
) {
  made = Puzzle.generate(level, number)
  stops = made.solution.stops
  for count in 0..stops.size { expect not game_with(stops[..count], made).is_won() }

  var game = game_with(stops, made)
  expect game.is_won()
  game.seek(game.playhead - 1)
  expect not game.is_won()
}
