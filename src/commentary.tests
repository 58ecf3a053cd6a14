import ./driving { first_win, screen_after, stops_on, watched_screen_after }
import ./samples { first_party, plan_of }

// The words at the last of these stops.
fn words_after(watchers: [Watcher], stops: [Beat]) -> Text? {
  planned = plan_of(stops)
  watchers_words(first_party(watchers), planned, planned.end())
}

test words_after {
  [:uncle], [2]                    => "Uncle noticed it wasn't passed."
  [:uncle], [3, 6]                 => none
  [:uncle, :auntie], [3, 5, 7]     => "Uncle noticed it wasn't passed. Auntie noticed 3 seats in a row."
  [:gran], [3, 6, 9, 12]           => "Plan spoiled! Gran noticed 3 equal stretches."
  [:uncle, :auntie], [3, 5, 7, 10] => "Plan spoiled! Uncle noticed stop 3. Auntie noticed 3 seats in a row."
  [:gran], [1, 2, 4, 9]            => none
}

test "the longest remark about two watchers fits on its line" {
  sizes = Watcher.all.map(watcher => " {watcher.title} noticed {sighting(watcher)}.".size).sorted()
  expect " Plan spoiled!".size + sizes.last_items(2).sum() <= 80
}

test "the commentary tells each beat" {
  expect screen_after("").contains("It's Arlo's birthday, and the parcel has 4 layers")
  expect screen_after(">").contains("Arlo throws it across to Cai.")
  expect screen_after(">>").contains("Cai clings to the parcel.")
  expect screen_after(stops_on([3]))
    .contains("Cai finally lets Dev have it. Stop! Dev unwraps a toffee.")
  expect screen_after(stops_on([2]) + ">").contains("Cai reaches past a child to Arlo.")
}

test "the commentary says whether the music could stop here" {
  expect screen_after(">").contains("played for 1 beat. It's too soon to stop.")
  expect screen_after(">>").contains("Cai is waiting for a treat.")
  expect screen_after(stops_on([2]) + ">>").contains("Cai already has a treat.")
  expect screen_after(">>>>>").contains("played for 5 beats. People are staring.")
}

test "the first mistake is named until she rewinds past it" {
  expect screen_after(stops_on([1, 6]))
    .contains("Stop 1 looked suspicious: it came after only 1 beat.")
  expect screen_after(stops_on([2, 7]))
    .contains("Stop 2 looked suspicious: it took all of 5 beats.")
  expect screen_after(stops_on([2, 4]) + ">").contains("Stop 2 gave Cai a second treat")
  expect not screen_after(stops_on([2, 4]) + "<").contains("second treat")
}

test "a win is announced" {
  expect screen_after(first_win).contains("nobody suspects a thing")
}

test "the commentary says who noticed and why, and names them until she rewinds past it" {
  expect watched_screen_after([:gran], stops_on([3, 6, 9]))
    .contains(" Gran noticed 3 equal stretches.")
  expect watched_screen_after([:gran], stops_on([3, 6, 9]) + ">")
    .contains("Stop 3 looked suspicious to Gran.")
  expect watched_screen_after([:gran], stops_on([3, 6, 9]) + "<")
    .contains("Cai already has a treat.")
}

test "an earlier mistake doesn't hide what a watcher has just noticed" {
  expect watched_screen_after([:gran], stops_on([1, 2, 3]))
    .contains("Gran noticed 3 equal stretches.")
  expect watched_screen_after([:gran], stops_on([1, 2, 3]) + ">")
    .contains("Stop 1 looked suspicious: it came")
}
