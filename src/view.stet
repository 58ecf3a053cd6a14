// What the screen shows, and what each key does.
import extra/term_ui as ui
import ./app { App }

pub fn show(edit app: App) {
  ui.label("{app.party.cards[app.scene.holder].name} has the parcel.")
  if ui.is_pressed(:right, help: "step") { app.step() }
  if ui.is_pressed(:char('q'), help: "quit") { ui.quit() }
  ui.key_help()
}
