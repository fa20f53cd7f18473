// The frame around every screen.
import extra/term_ui as ui
import ./app { App }
import ./artists_screen
import ./prompts

// This runs again after every key, so change the state only inside a handler, such as
// `if ui.is_pressed(…)`.
pub fn show(edit state: App) {
  ui.column(height: :fill, padding: (1, 0), () => {
    ui.column(height: :fill, () => artists_screen.show(edit state))
    if ui.is_pressed(:char('q'), help: "quit") { ui.quit() }
    ui.key_help()
  })

  prompts.show(edit state)
}
