// Narrows a long list to the rows that have some text.
import text_search
import extra/term_ui as ui
import ./app { App }
import ./look
import ./prompts

pub fn matches(query: Str, texts: [Str]) -> Bool {
  query.is_empty() or texts.any(text => text_search.contains(text, query))
}

// What a list is narrowed to, and the row that's selected among those that are left.
pub data Search { query: Text = "", row: Size = 0 }

// Handles the keys, and says when the list isn't whole. Returns true when the worker asks to see
// all of it again.
pub fn show(edit state: App, query: Str, found: Size) -> Bool {
  if ui.is_pressed(:char('/'), help: "find") { state.prompt = prompts.find() }
  if query.is_empty() { return false }
  ui.label("Found {found} with \"{query}\"", style: look.caution)
  ui.is_pressed(:escape, help: "show all")
}

// Narrows whichever list is shown.
pub fn look_for(edit state: App, query: Str) {
  match edit state.screens.shown() {
    some(:words(screen)) => screen.search = Search { query }
    some(:reuse(screen)) => screen.search = Search { query }
    else => state.lists.set_query(query)
  }
}
