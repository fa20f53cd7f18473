// The list of artists.
import extra/term_ui as ui
import ./app { App }
import ./find
import ./look
import ./prompts
import ./register { Artist, ArtistId, PaintingId, Register }
import ./words_screen { WordList }

const columns = [
  ui.TableColumn { title: "Preferred name" },
  ui.TableColumn { title: "Language or community" },
]

pub fn show(edit state: App) {
  surveyed = copy state.survey
  records = surveyed.records
  if ui.is_pressed(:char('n'), help: "new artist") { state.prompt = prompts.add_artist() }
  if records.artists.is_empty() { return ui.text("No artists yet. Press n to add one.") }

  id = choose(edit state, records) else return
  if ui.is_pressed(:enter, help: "new painting") {
    state.prompt = prompts.add_painting(id, records.artist(id))
  }

  if ui.is_pressed(:char('s'), help: "their words") { state.screens.open(:words(WordList(id))) }

  if ui.is_pressed(:char('w'), help: "withdraw their name") {
    state.prompt = prompts.replace_name(id, records.artist(id))
  }

  if ui.is_pressed(:char('e'), help: "edit") {
    state.prompt = prompts.edit_artist(id, records.artist(id))
  }
}

// For a painting that was cataloged under the wrong artist. It has no list of its own, but uses
// that of Artists, with its search and its selection.
pub type Reassigning {
  painting: PaintingId,
  // The artist who gets the painting, if the worker confirms it.
  to: ArtistId? = none,
}

pub fn open_reassign(edit state: App, painting: PaintingId) {
  state.lists.set_query("")
  state.lists.artist_row = Int(state.survey.records.painting(painting).artist)
  state.screens.open(:reassign(Reassigning { painting }))
}

pub fn show_reassign(edit state: App, edit screen: Reassigning) {
  surveyed = copy state.survey
  painting = screen.painting
  look.heading("Whose painting is {surveyed.records.painting(painting).details.catalog_number}?")
  ui.separator()
  if choose(edit state, surveyed.records) is some(artist)
      and ui.is_pressed(:enter, help: "choose") {
    if artist == surveyed.records.painting(painting).artist {
      state.lists.set_query("")
      state.screens.go_back()
    } else {
      screen.to = artist
    }
  }

  if state.lists.query.is_empty() and ui.is_pressed(:escape, help: "back") {
    state.screens.go_back()
  }

  if screen.to is some(artist) {
    confirm_reassignment(edit state, edit screen, surveyed.records, artist)
  }
}

fn confirm_reassignment(
  edit state: App,
  edit screen: Reassigning,
  records: Register,
  artist: ArtistId,
) {
  id = screen.painting
  painting = records.painting(id)
  ui.dialog("reassign", "Reassign {painting.details.catalog_number}?", () => {
    ui.text("From {described(records.artist(painting.artist))}")
    ui.text("To {described(records.artist(artist))}")
    look.blank_line()
    ui.text("Every yes will have to be asked for again, even if the painting is moved back.")
    look.blank_line()
    if ui.is_pressed(:char('y'), help: "reassign") {
      screen.to = none
      if state.try_change(changed => changed.reassign(id, artist)) {
        state.lists.set_query("")
        state.screens.open_story(id)
      }
    }

    if ui.is_pressed(:char('n'), help: "keep") or ui.is_pressed(:escape) { screen.to = none }

    ui.key_help()
  })
}

// Artists may share a name.
fn described(artist: Artist) -> Text {
  if artist.community.is_empty() { artist.name } else { "{artist.name} ({artist.community})" }
}

// Draws the list, and returns the artist who is selected, unless a search has found nobody.
fn choose(edit state: App, records: Register) -> ArtistId? {
  ids = List.filled_by(records.artists.size, at => ArtistId(at)).filter(id => {
    find.matches(state.lists.query, [records.artist(id).name, records.artist(id).community])
  })

  if find.show(edit state, state.lists.query, ids.size) { state.lists.set_query("") }

  state.lists.artist_row = ui.table_list(
    "artists",
    columns,
    ids.size,
    state.lists.artist_row,
    (row, column) => {
      artist = records.artist(ids[row])
      ui.label(if column == 0 { artist.name } else { artist.community })
    },
  )

  ids.get(state.lists.artist_row)
}
