// Reusing the story of another of the artist's paintings.
import extra/term_ui as ui
import ./app { App }
import ./find
import ./look
import ./register { Painting, PaintingId }

const columns = [
  ui.TableColumn { title: "Catalog no.", width: :at_most(16) },
  ui.TableColumn { title: "Title", width: :at_most(24) },
  ui.TableColumn { title: "Story" },
]

fn is_found(painting: Painting, query: Str) -> Bool {
  find.matches(query, [painting.details.catalog_number, painting.details.title])
    or painting.story.any(passage => find.matches(query, [passage.words]))
}

pub fn show_sources(edit state: App, id: PaintingId) {
  surveyed = copy state.survey
  records = surveyed.records
  look.heading("Reuse which painting's story for {records.painting(id).details.catalog_number}?")
  ui.separator()

  sources = records.paintings_of(records.painting(id).artist).reversed().filter(other => {
    painting = records.painting(other)
    other != id and not painting.story.is_empty() and is_found(painting, state.query)
  })

  find.show(edit state, sources.size)
  if not sources.is_empty() {
    state.source_row = ui.table_list(
      "sources",
      columns,
      sources.size,
      state.source_row,
      (row, column) => { show_cell(records.painting(sources[row]), column) },
    )

    if ui.is_pressed(:enter, help: "add its passages") {
      add_passages(edit state, id, sources[state.source_row])
    }
  } else if state.query.is_empty() {
    ui.text("None of this artist's other paintings has a story.")
  }

  if state.query.is_empty() and ui.is_pressed(:escape, help: "back") { state.screen = :story(id) }
}

fn show_cell(painting: Painting, column: Size) {
  match column {
    0 => ui.label(painting.details.catalog_number)
    1 => ui.label(painting.details.title)
    else => look.opening(painting.story[0].words)
  }
}

fn add_passages(edit state: App, id: PaintingId, source: PaintingId) {
  first = state.survey.records.painting(id).story.size
  if not state.try_change(records => records.reuse_story(id, source)) { return }

  state.set_query("")
  state.screen = :story(id)
  if state.survey.records.painting(id).story.size == first {
    state.notice = "Nothing was added, since this story has all of those passages."
  } else {
    state.passage_row = first
  }
}
