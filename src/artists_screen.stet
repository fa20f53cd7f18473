// The list of artists.
import extra/term_ui as ui
import ./app { App }
import ./find
import ./prompts
import ./register { ArtistId, Register }

const columns = [
  ui.TableColumn { title: "Preferred name" },
  ui.TableColumn { title: "Language or community" },
]

pub fn show(edit state: App) {
  surveyed = copy state.survey
  records = surveyed.records
  if ui.is_pressed(:char('n'), help: "new artist") { state.prompt = prompts.add_artist() }
  if records.artists.is_empty() { return ui.text("No artists yet. Press n to add one.") }

  id = choose(edit state, records) else return
  if ui.is_pressed(:enter, help: "new painting") {
    state.prompt = prompts.add_painting(id, records.artist(id))
  }

  if ui.is_pressed(:char('w'), help: "withdraw their name") {
    state.prompt = prompts.replace_name(id, records.artist(id))
  }

  if ui.is_pressed(:char('e'), help: "edit") {
    state.prompt = prompts.edit_artist(id, records.artist(id))
  }
}

// Draws the list, and returns the artist who is selected, unless a search has found nobody.
fn choose(edit state: App, records: Register) -> ArtistId? {
  ids = List.filled_by(records.artists.size, at => ArtistId(at)).filter(id => {
    find.matches(state.query, [records.artist(id).name, records.artist(id).community])
  })

  find.show(edit state, ids.size)

  state.artist_row = ui.table_list(
    "artists",
    columns,
    ids.size,
    state.artist_row,
    (row, column) => {
      artist = records.artist(ids[row])
      ui.label(if column == 0 { artist.name } else { artist.community })
    },
  )

  ids.get(state.artist_row)
}
