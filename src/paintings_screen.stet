// The catalog, with the newest painting first.
import extra/term_ui as ui
import ./app { App }
import ./find
import ./register { PaintingId, Register }

const columns = [
  ui.TableColumn { title: "Catalog no.", width: :at_most(16) },
  ui.TableColumn { title: "Title" },
  ui.TableColumn { title: "Artist" },
]

fn cell(records: Register, id: PaintingId, column: Size) -> Text {
  painting = records.painting(id)
  match column {
    0 => painting.details.catalog_number
    1 => painting.details.title
    else => records.artist(painting.artist).name
  }
}

pub fn show(edit state: App) {
  surveyed = copy state.survey
  records = surveyed.records
  if ui.is_pressed(:char('n'), help: "new painting") {
    state.lists.open_tab(:artists)
    state.notice = "Choose the artist and press Enter, or press n to add them."
  }

  if records.paintings.is_empty() { return ui.text("No paintings yet. Press n to catalog one.") }

  ids = List.filled_by(records.paintings.size, at => PaintingId(at)).reversed().filter(id => {
    painting = records.painting(id)
    artist = records.artist(painting.artist)
    find.matches(state.lists.query, [
      painting.details.catalog_number,
      painting.details.title,
      artist.name,
    ])
  })

  if find.show(edit state, state.lists.query, ids.size) { state.lists.set_query("") }
  if ids.is_empty() { return }

  state.lists.painting_row = ui.table_list(
    "paintings",
    columns,
    ids.size,
    state.lists.painting_row,
    (row, column) => { ui.label(cell(records, ids[row], column)) },
  )

  if ui.is_pressed(:enter, help: "open") { state.screens.open_story(ids[state.lists.painting_row]) }
}
