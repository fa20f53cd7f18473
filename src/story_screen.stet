// One painting, as the worker and the artist go through it.
import extra/term_ui as ui
import ./app { App }
import ./look
import ./prompts
import ./register { PaintingId }

pub fn show(edit state: App, id: PaintingId) {
  records = copy state.register
  painting = records.painting(id)
  details = painting.details
  look.heading("{details.catalog_number}  {details.title}")
  facts = [records.artist(painting.artist).name, details.year, details.medium, details.size]
  ui.label(facts.filter(fact => not fact.is_empty()).join(" · "))
  ui.separator()

  if ui.is_pressed(:char('d'), help: "details") {
    state.prompt = prompts.edit_painting(id, details)
  }

  if ui.is_pressed(:escape, help: "back") { state.screen = :lists }
}
