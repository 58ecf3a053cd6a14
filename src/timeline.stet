// Draws the plan as a strip of beats, with who has the parcel and where the music stops.
import extra/tui { Frame, Style }
import ./game { Game, song_length }
import ./party { Party }
import ./plan { Beat, Plan }
import ./playback
import ./scene { Scene }
import ./stage { beat_row, guide_row, music_row, parcel_row }

// The labels are to the left of this column, and there's room for a scroll mark on each side.
const left = 8
const width = stage.columns - left - 2

pub fn draw(edit frame: Frame, game: Game) {
  for (row, label) in [(beat_row, "Beat"), (parcel_row, "Parcel"), (music_row, "Music")] {
    frame.put(1, row, label, stage.faint)
  }

  party = game.puzzle.party
  beat_count = song_length(party) + 1
  beat_width = (width / beat_count).clamp(2, 4)
  visible = min(width / beat_width, beat_count)
  first = (game.playhead - visible / 2).clamp(0, beat_count - visible)
  last = min(first + visible - 1, game.end())
  if first > 0 { frame.put(left - 1, music_row, "‹", stage.strong) }
  if last < game.end() { frame.put(stage.columns - 2, music_row, "›", stage.strong) }

  // What follows the last stop is left for her to work out, or to step through.
  shown = playback.scenes(party, game.plan, max(game.playhead, game.plan.end()))
  for beat in first..=last {
    column = left + (beat - first) * beat_width
    draw_number(edit frame, column, beat, beat_width, game.playhead)
    if shown.get(beat) is some(then) {
      initial = party.cards[then.holder].name.first_bytes(1)
      style = Style { ..stage.child_style(then.holder), reverse: game.plan.stops_at(beat) }
      frame.put(column, parcel_row, initial, style)
      (mark, mark_style) = music_mark(party, game.plan, beat, then)
      frame.put(column, music_row, mark, mark_style)
    } else {
      frame.put(column, music_row, "·", stage.faint)
    }

    if is_permitted_next_stop(game, beat) {
      is_joined = beat < last and is_permitted_next_stop(game, beat + 1)
      frame.put(column, guide_row, "═".repeat(if is_joined { beat_width } else { 1 }), stage.good)
    }

    if beat == game.playhead { frame.put(column, guide_row, "▲", stage.strong) }
  }
}

// Narrow beats only have room for every other number.
fn draw_number(edit frame: Frame, column: Int, beat: Beat, beat_width: Int, playhead: Beat) {
  if beat == playhead {
    frame.put(column, beat_row, "{beat}", Style { bold: true, reverse: true })
  } else if beat_width > 2 or beat % 2 == 0 and (beat - playhead).abs() > 1 {
    frame.put(column, beat_row, "{beat}", stage.faint)
  }
}

fn music_mark(party: Party, plan: Plan, beat: Beat, then: Scene) -> (Str, Style) {
  if beat == 0 { return ("├", stage.plain) }

  index = plan.stops.find(beat) else {
    timing = playback.timing(party, beat - plan.latest_stop(beat - 1))
    return ("♪", if timing is :too_long { stage.bad } else { stage.plain })
  }

  if playback.is_suspicious(party, plan, index) { return ("!", stage.bad) }
  if then.treats(then.holder) > 1 { ("×", stage.bad) } else { ("★", stage.good) }
}

// Whether the music that's playing at the playhead, or is about to, could stop on this beat.
fn is_permitted_next_stop(game: Game, beat: Beat) -> Bool {
  playback.timing(game.puzzle.party, beat - game.plan.latest_stop(game.playhead)) is :natural
}
