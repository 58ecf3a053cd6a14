// The state of the interface, and what the player can do to it.
import ./party { Card, Party }
import ./scene { Scene }

pub data App { party: Party, scene: Scene = Scene {} }

pub fn App.new() -> App {
  cards: List<Card> = [
    Card { name: "Ada", usual: :passes, after_win: :skips_one },
    Card { name: "Ben", usual: :clings, after_win: :passes },
    Card { name: "Cleo", usual: :passes, after_win: :sends_back },
    Card { name: "Dev", usual: :throws, after_win: :passes },
  ]
  App { party: Party { cards, shortest: 2, longest: 4 } }
}

pub fn App.step(edit self) { @scene = @scene.after_beat(@party) }
