// The list of artists.
import extra/term_ui as ui
import ./app { App }
import ./find
import ./look
import ./prompts
import ./register { ArtistId, PaintingId, Register }

const columns = [
  ui.TableColumn { title: "Preferred name" },
  ui.TableColumn { title: "Language or community" },
]

pub fn show(edit state: App) {
  surveyed = copy state.survey
  records = surveyed.records
  if ui.is_pressed(:char('n'), help: "new artist") { state.prompt = prompts.add_artist() }
  if records.artists.is_empty() { return ui.text("No artists yet. Press n to add one.") }

  id = choose(edit state, records) else return
  if ui.is_pressed(:enter, help: "new painting") {
    state.prompt = prompts.add_painting(id, records.artist(id))
  }

  if ui.is_pressed(:char('w'), help: "withdraw their name") {
    state.prompt = prompts.replace_name(id, records.artist(id))
  }

  if ui.is_pressed(:char('e'), help: "edit") {
    state.prompt = prompts.edit_artist(id, records.artist(id))
  }
}

// For a painting that was cataloged under the wrong artist.
pub fn show_reassign(edit state: App, painting: PaintingId) {
  surveyed = copy state.survey
  look.heading("Whose painting is {surveyed.records.painting(painting).details.catalog_number}?")
  ui.separator()
  if choose(edit state, surveyed.records) is some(artist)
      and ui.is_pressed(:enter, help: "reassign")
      and state.try_change(records => records.reassign(painting, artist)) {
    state.set_query("")
    state.open_painting(painting)
  }

  if state.query.is_empty() and ui.is_pressed(:escape, help: "back") {
    state.screen = :story(painting)
  }
}

// Draws the list, and returns the artist who is selected, unless a search has found nobody.
fn choose(edit state: App, records: Register) -> ArtistId? {
  ids = List.filled_by(records.artists.size, at => ArtistId(at)).filter(id => {
    find.matches(state.query, [records.artist(id).name, records.artist(id).community])
  })

  find.show(edit state, ids.size)

  state.artist_row = ui.table_list(
    "artists",
    columns,
    ids.size,
    state.artist_row,
    (row, column) => {
      artist = records.artist(ids[row])
      ui.label(if column == 0 { artist.name } else { artist.community })
    },
  )

  ids.get(state.artist_row)
}
