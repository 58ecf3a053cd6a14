import ./samples { first_party, plan_of }

// The words at the last of these stops.
fn words_after(watchers: [Watcher], stops: [Beat]) -> Text? {
  planned = plan_of(stops)
  watchers_words(first_party(watchers), planned, planned.end())
}

test words_after {
  [:uncle], [2]                    => "Uncle noticed it wasn't passed."
  [:uncle], [3, 6]                 => none
  [:uncle, :auntie], [3, 5, 7]     => "Uncle noticed it wasn't passed. Auntie noticed 3 seats in a row."
  [:gran], [3, 6, 9, 12]           => "Plan spoiled! Gran noticed 3 equal stretches."
  [:uncle, :auntie], [3, 5, 7, 10] => "Plan spoiled! Uncle noticed stop 3. Auntie noticed 3 seats in a row."
  [:gran], [1, 2, 4, 9]            => none
}

test "the longest remark about two watchers fits on its line" {
  sizes = Watcher.all.map(watcher => " {watcher.title} noticed {sighting(watcher)}.".size).sorted()
  expect " Plan spoiled!".size + sizes.last_items(2).sum() <= 80
}
