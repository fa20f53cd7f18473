// Narrows a long list to the rows that have some text.
import text_search
import extra/term_ui as ui
import ./app { App }
import ./look
import ./prompts

pub fn matches(query: Str, texts: [Str]) -> Bool {
  query.is_empty() or texts.any(text => text_search.contains(text, query))
}

// Handles the keys, and says when the list isn't whole.
pub fn show(edit state: App, found: Size) {
  if ui.is_pressed(:char('/'), help: "find") { state.prompt = prompts.find() }
  if state.query.is_empty() { return }
  ui.label("Found {found} with \"{state.query}\"", style: look.caution)
  if ui.is_pressed(:escape, help: "show all") { state.set_query("") }
}
