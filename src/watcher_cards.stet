// Draws the watchers' cards, in the top corners, which circle.stet leaves free.
import extra/tui { Frame }
import ./party { Party, Watcher }
import ./plan { Beat, Plan }
import ./playback
import ./stage

const top = stage.circle_top
const card_width = 27
const card_columns = [0, stage.columns - card_width]

// What each one notices. The last line is in the card's bottom border.
table rule_words(watcher: Watcher) -> [Str; 3] {
  :gran   => ["music exactly as long", "as each of the two", "stretches before it"]
  :uncle  => ["a stop on a beat when", "the parcel didn't move", "(clung or gloated)"]
  :auntie => ["3 stops running that go", "along 3 seats in a row,", "either way round"]
}

pub fn draw(edit frame: Frame, party: Party, plan: Plan, beat: Beat) {
  noticers = playback.who_notices(party, plan, beat)
  for place, watcher in party.watchers {
    draw_card(edit frame, card_columns[place], watcher, noticers.has(watcher))
  }
}

fn draw_card(edit frame: Frame, column: Int, watcher: Watcher, has_noticed: Bool) {
  if has_noticed {
    stage.draw_box(edit frame, column, top, card_width, stage.card_height, :double, stage.bad)
    frame.put(column + 2, top, " {watcher.title} (O_O) NOTICED! ", stage.bad)
  } else {
    stage.draw_box(edit frame, column, top, card_width, stage.card_height, :dashed, stage.faint)
    frame.put(column + 2, top, " {watcher.title} (-_-) notices ", stage.strong)
  }

  for index, line in rule_words(watcher) {
    frame.put(column + 1, top + 1 + index, " {line} ", stage.plain)
  }
}
