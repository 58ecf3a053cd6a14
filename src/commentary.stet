// Puts into words what has just happened, and how the party is going.
import ./game { Game }
import ./party { Party, Watcher }
import ./plan { Beat, Plan }
import ./playback
import ./scene { Scene }

pub type Mood = calm | trouble | triumph
pub data Remark { text: Text, mood: Mood = :calm }

const treats = [
  "a sticker", "a yo-yo", "a whistle", "a toffee", "a balloon", "a badge", "a crayon", "a marble",
]

// What happened on the beat at the playhead.
pub fn event(game: Game) -> Text {
  party = game.puzzle.party
  now = game.scene()
  holder = party.cards[now.holder].name
  if game.playhead == 0 {
    return "It's {holder}'s birthday, and the parcel has {party.headcount()} layers: one for each child."
  }

  pass = pass_words(party, playback.scene_at(party, game.plan, game.playhead - 1), now)
  if not game.plan.stops_at(game.playhead) { return pass }
  "{pass} Stop! {holder} unwraps {treats[now.layers_left(party)]}."
}

fn pass_words(party: Party, before: Scene, after: Scene) -> Text {
  giver = party.cards[before.holder].name
  taker = party.cards[after.holder].name
  is_kept = before.holder == after.holder
  match before.habit(party) {
    :passes => "{giver} passes it to {taker}."
    :clings if is_kept => "{giver} clings to the parcel."
    :gloats if is_kept => "{giver} gloats over the parcel."
    :clings | :gloats => "{giver} finally lets {taker} have it."
    :throws => "{giver} throws it across to {taker}."
    :skips_one => "{giver} reaches past a child to {taker}."
    :sends_back => "{giver} sends it back the other way, to {taker}."
    :skips_winners if before.has_treat(after.holder) => "{giver} has to pass it to {taker}."
    :skips_winners => "{giver} takes it to {taker}, who has had nothing."
  }
}

// What the watchers have just noticed, or the earliest thing that has gone wrong by the playhead,
// or else what to do next.
pub fn outlook(game: Game) -> Remark {
  if game.is_won() {
    return Remark {
      text: "Every child has a treat, and nobody suspects a thing! Press n for more.",
      mood: :triumph,
    }
  }

  party = game.puzzle.party
  trouble = watchers_words(party, game.plan, game.playhead) else first_mistake(game)
  if trouble is some(text) { return Remark { text, mood: :trouble } }

  now = game.scene()
  length = game.playhead - game.plan.latest_stop(game.playhead)
  holder = party.cards[now.holder].name
  if game.playhead == 0 {
    return Remark { text: "Step with →, and stop the music with Space. Everyone needs a treat." }
  }

  if length == 0 {
    return Remark { text: "{holder} has just won, and behaves differently until the next stop." }
  }

  played = "The music has played for {length.with_noun("beat", "beats")}."
  match playback.timing(party, length) {
    :too_short => Remark { text: "{played} It's too soon to stop." }
    :too_long => Remark { text: "{played} People are staring. Rewind with ←.", mood: :trouble }
    :natural if now.has_treat(now.holder) => Remark {
      text: "{played} {holder} already has a treat.",
    }
    :natural => Remark { text: "{played} {holder} is waiting for a treat." }
  }
}

// Any two of these fit on a line, after "Plan spoiled!".
table sighting(watcher: Watcher) -> Str {
  :gran   => "3 equal stretches"
  :uncle  => "it wasn't passed"
  :auntie => "3 seats in a row"
}

// Who notices a stop on this beat, and why. At the last layer, it names all who spoiled the plan.
fn watchers_words(party: Party, plan: Plan, beat: Beat) -> Text? {
  is_last_layer = plan.stops.size == party.headcount() and beat == plan.end()
  var sentences = List<Text>()
  for watcher in party.watchers {
    if playback.who_notices(party, plan, beat).has(watcher) {
      sentences.push("{watcher.title} noticed {sighting(watcher)}.")
    } else if is_last_layer and first_noticed_stop(watcher, party, plan) is some(index) {
      sentences.push("{watcher.title} noticed stop {index + 1}.")
    }
  }

  if sentences.is_empty() { return none }
  if is_last_layer { sentences.insert(0, "Plan spoiled!") }
  sentences.join(" ")
}

fn first_noticed_stop(watcher: Watcher, party: Party, plan: Plan) -> Size? {
  plan.stops.find_where(stop => playback.who_notices(party, plan, stop).has(watcher))
}

fn first_mistake(game: Game) -> Text? {
  party = game.puzzle.party
  winners = game.scene().winners
  for index, winner in winners {
    length = game.plan.music_length(index)
    beats = length.with_noun("beat", "beats")
    match playback.timing(party, length) {
      :too_short => return "Stop {index + 1} looked suspicious: it came after only {beats}."
      :too_long => return "Stop {index + 1} looked suspicious: it took all of {beats}."
      :natural => {}
    }

    noticers = playback.who_notices(party, game.plan, game.plan.stops[index])
    if not noticers.is_empty() {
      names = noticers.map(watcher => watcher.title).join(" and ")
      return "Stop {index + 1} looked suspicious to {names}."
    }

    if winners[..index].has(winner) {
      name = party.cards[winner].name
      return "Stop {index + 1} gave {name} a second treat, so another child will go without."
    }
  }

  none
}
