// Everything that one artist has said, across all of their paintings.
import extra/term_ui as ui
import ./app { App }
import ./closures_screen { Closing, ClosureList }
import ./find { Search }
import ./look
import ./register { ArtistId, Register }

const columns = [
  ui.TableColumn { title: "Words" },
  ui.TableColumn { title: "Paintings", width: :fixed(9) },
]

// Returns each different passage, in the catalog's order, with how many paintings have it.
fn entries_of(records: Register, artist: ArtistId) -> Map<Text, Int> {
  var entries = Map<Text, Int>()
  for id in records.paintings_of(artist) {
    passages = records.painting(id).story
    for at, passage in passages {
      is_repeat = passages[..at].any(earlier => earlier.words == passage.words)
      if not is_repeat { entries.increment(passage.words) }
    }
  }

  entries
}

pub type WordList { artist: ArtistId, pub search: Search = Search {} }

pub fn WordList.new(artist: ArtistId) -> WordList { WordList { artist } }

pub fn show(edit state: App, edit screen: WordList) {
  artist = screen.artist
  surveyed = copy state.survey
  records = surveyed.records
  look.heading("The words of {records.artist(artist).name}")
  ui.separator()

  entries = entries_of(records, artist)
  if entries.is_empty() {
    ui.text("None of their paintings has a story.")
  } else if choose(edit state, edit screen.search, entries) is some(words) {
    if ui.is_pressed(:enter, help: "read") { state.screens.open(:entry(Entry { artist, words })) }
    if ui.is_pressed(:char('x'), help: "close") {
      state.screens.open(:closing(Closing(surveyed.value, artist, :words(words))))
    }
  }

  if ui.is_pressed(:char('a'), help: "close all") {
    state.screens.open(:closing(Closing(surveyed.value, artist, :all_words)))
  }

  if ui.is_pressed(:char('l'), help: "closures") {
    state.screens.open(:closures(ClosureList(artist)))
  }

  if screen.search.query.is_empty() and ui.is_pressed(:escape, help: "back") {
    state.screens.go_back()
  }
}

// Draws the list, and returns the words that are selected, unless a search has found none.
fn choose(edit state: App, edit search: Search, entries: Map<Text, Int>) -> Text? {
  found = entries.entry_list().filter(entry => find.matches(search.query, [entry.key]))
  if find.show(edit state, search.query, found.size) { search = Search {} }
  search.row = ui.table_list("entries", columns, found.size, search.row, (row, column) => {
    if column == 0 { look.opening(found[row].key) } else { ui.label("{found[row].value}") }
  })

  found.get(search.row)?.key
}

// One of those passages in full, with its answers on each painting.
pub type Entry { artist: ArtistId, words: Text }

pub fn show_entry(edit state: App, screen: Entry) {
  (artist, words) = (screen.artist, screen.words)
  surveyed = copy state.survey
  records = surveyed.records
  look.heading("A passage from {records.artist(artist).name}")
  ui.separator()
  ui.scroll("entry", () => {
    ui.text(words)
    look.blank_line()

    closed = records.closed_kinds(artist, words)
    for id in records.paintings_of(artist) {
      painting = records.painting(id)
      for passage in painting.story {
        if passage.words == words {
          look.answers(painting.details.catalog_number, passage, closed)
        }
      }
    }
  })

  if ui.is_pressed(:char('x'), help: "close") {
    state.screens.open_instead(:closing(Closing(surveyed.value, artist, :words(words))))
  }

  if ui.is_pressed(:escape, help: "back") { state.screens.go_back() }
}
