// The list of artists.
import extra/term_ui as ui
import ./app { App }
import ./prompts
import ./register { ArtistId }

const columns = [
  ui.TableColumn { title: "Preferred name" },
  ui.TableColumn { title: "Language or community" },
]

pub fn show(edit state: App) {
  surveyed = copy state.survey
  records = surveyed.records
  if ui.is_pressed(:char('n'), help: "new artist") { state.prompt = prompts.add_artist() }
  if records.artists.is_empty() { return ui.text("No artists yet. Press n to add one.") }

  state.artist_row = ui.table_list(
    "artists",
    columns,
    records.artists.size,
    state.artist_row,
    (row, column) => {
      ui.label(if column == 0 { records.artists[row].name } else { records.artists[row].community })
    },
  )

  id = ArtistId(state.artist_row)
  if ui.is_pressed(:enter, help: "new painting") {
    state.prompt = prompts.add_painting(id, records.artist(id))
  }

  if ui.is_pressed(:char('w'), help: "withdraw their name") {
    state.prompt = prompts.replace_name(id, records.artist(id))
  }

  if ui.is_pressed(:char('e'), help: "edit") {
    state.prompt = prompts.edit_artist(id, records.artist(id))
  }
}
