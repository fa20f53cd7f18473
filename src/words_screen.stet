// Everything that one artist has said, across all of their paintings.
import extra/term_ui as ui
import ./app { App }
import ./find
import ./look
import ./register { ArtistId, Register }

const columns = [
  ui.TableColumn { title: "Words" },
  ui.TableColumn { title: "Paintings", width: :fixed(9) },
]

// Returns each different passage, in the catalog's order, with how many paintings have it.
fn entries_of(records: Register, artist: ArtistId) -> Map<Text, Int> {
  var entries = Map<Text, Int>()
  for id in records.paintings_of(artist) {
    passages = records.painting(id).story
    for at, passage in passages {
      is_repeat = passages[..at].any(earlier => earlier.words == passage.words)
      if not is_repeat { entries.increment(passage.words) }
    }
  }

  entries
}

pub fn show(edit state: App, artist: ArtistId) {
  surveyed = copy state.survey
  records = surveyed.records
  look.heading("The words of {records.artist(artist).name}")
  ui.separator()

  entries = entries_of(records, artist)
  if entries.is_empty() {
    ui.text("None of their paintings has a story.")
  } else if choose(edit state, entries) is some(words) {
    if ui.is_pressed(:enter, help: "read") { state.screen = :entry(artist, words) }
    if ui.is_pressed(:char('x'), help: "close") { state.open_closing(artist, :words(words)) }
  }

  if ui.is_pressed(:char('a'), help: "close all") { state.open_closing(artist, :all_words) }
  if ui.is_pressed(:char('l'), help: "closures") {
    state.screen = :closures(artist)
    state.closure_row = 0
  }

  if state.query.is_empty() and ui.is_pressed(:escape, help: "back") {
    state.restore_place()
    state.screen = :lists
  }
}

// Draws the list, and returns the words that are selected, unless a search has found none.
fn choose(edit state: App, entries: Map<Text, Int>) -> Text? {
  found = entries.entry_list().filter(entry => find.matches(state.query, [entry.key]))
  find.show(edit state, found.size)
  state.entry_row = ui.table_list(
    "entries",
    columns,
    found.size,
    state.entry_row,
    (row, column) => {
      if column == 0 { look.opening(found[row].key) } else { ui.label("{found[row].value}") }
    },
  )

  found.get(state.entry_row)?.key
}

pub fn show_entry(edit state: App, artist: ArtistId, words: Str) {
  surveyed = copy state.survey
  records = surveyed.records
  look.heading("A passage from {records.artist(artist).name}")
  ui.separator()
  ui.scroll("entry", () => {
    ui.text(words)
    look.blank_line()

    closed = records.closed_kinds(artist, words)
    for id in records.paintings_of(artist) {
      painting = records.painting(id)
      for passage in painting.story {
        if passage.words == words {
          look.answers(painting.details.catalog_number, passage, closed)
        }
      }
    }
  })

  if ui.is_pressed(:char('x'), help: "close") { state.open_closing(artist, :words(words)) }
  if ui.is_pressed(:escape, help: "back") { state.screen = :words(artist) }
}
