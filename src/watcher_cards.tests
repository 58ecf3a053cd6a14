import ./driving { screen_after, stops_on, watched_screen_after }
import ./reading { ReadWatcher }
import ./samples { first_party, plan_of }

fn cards_at(watchers: [Watcher], stops: [Beat], beat: Beat) -> List<ReadWatcher> {
  var frame = Frame.new((80, 24))
  draw(edit frame, first_party(watchers), plan_of(stops), beat)
  reading.read_watchers(frame.text())
}

fn alarmed_at(watchers: [Watcher], stops: [Beat], beat: Beat) -> List<Text> {
  cards_at(watchers, stops, beat).filter(card => card.has_noticed).map(card => card.name)
}

test "each card has a name, and says what its watcher notices" {
  cards = cards_at([:gran, :uncle], [], 0) + cards_at([:auntie], [], 0)
  expect cards.map(card => "{card.name}: {card.rule}") == [
    "Gran: music exactly as long as each of the two stretches before it",
    "Uncle: a stop on a beat when the parcel didn't move (clung or gloated)",
    "Auntie: 3 stops running that go along 3 seats in a row, either way round",
  ]
}

// No plan wins under these two, so the whole game can't be set up with them.
test "both cards show a stop that both noticed, and are calm a beat before it" {
  expect alarmed_at([:uncle, :auntie], [3, 5, 7], 7) == ["Uncle", "Auntie"]
  expect playback.scene_at(first_party([:uncle, :auntie]), plan_of([3, 5, 7]), 7).has_treat(1)
  expect alarmed_at([:uncle, :auntie], [3, 5, 7], 6).is_empty()
}

test "a card shows only the stops that its own watcher noticed" {
  expect alarmed_at([:gran, :auntie], [3, 6, 9, 12], each(9, 12)) == ["Gran"]
  expect alarmed_at([:gran, :auntie], [3, 6, 9, 12], each(6, 8, 10, 11)).is_empty()
}

test "a watcher's card shows a noticed stop until she steps back" {
  noticed = watched_screen_after([:gran, :auntie], stops_on([3, 5, 7]))
  expect noticed.contains("Gran (-_-) notices") and noticed.contains("Auntie (O_O) NOTICED!")
  expect watched_screen_after([:gran, :auntie], stops_on([3, 5, 7]) + "<")
    .contains("Auntie (-_-) notices")
  expect reading.read_watchers(screen_after("")).is_empty()
}
