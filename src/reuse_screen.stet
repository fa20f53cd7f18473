// Reusing the story of another of the artist's paintings.
import extra/term_ui as ui
import ./app { App }
import ./consent_screen { elsewhere_warning, reach_warning }
import ./find { Search }
import ./look
import ./prompts
import ./register { Painting, PaintingId, Register }
import ./reuse { Reused }
import ./story { Kind, Passage, others_reached }

const columns = [
  ui.TableColumn { title: "Catalog no.", width: :at_most(16) },
  ui.TableColumn { title: "Title", width: :at_most(24) },
  ui.TableColumn { title: "Story" },
]

fn matches_search(painting: Painting, query: Str) -> Bool {
  find.matches(query, [painting.details.catalog_number, painting.details.title])
    or painting.story.any(passage => find.matches(query, [passage.words]))
}

// The stories that could be reused for this painting.
pub type Sources { painting: PaintingId, pub search: Search = Search {} }

pub fn Sources.new(painting: PaintingId) -> Sources { Sources { painting } }

pub fn show_sources(edit state: App, edit screen: Sources) {
  id = screen.painting
  surveyed = copy state.survey
  records = surveyed.records
  look.heading("Reuse which painting's story for {records.painting(id).details.catalog_number}?")
  ui.separator()

  sources = records.paintings_of(records.painting(id).artist).reversed().filter(other => {
    painting = records.painting(other)
    other != id and not painting.story.is_empty() and matches_search(painting, screen.search.query)
  })

  if find.show(edit state, screen.search.query, sources.size) { screen.search = Search {} }
  if not sources.is_empty() {
    screen.search.row = ui.table_list(
      "sources",
      columns,
      sources.size,
      screen.search.row,
      (row, column) => { show_cell(records.painting(sources[row]), column) },
    )

    if ui.is_pressed(:enter, help: "add its passages") {
      add_passages(edit state, id, sources[screen.search.row])
    }
  } else if screen.search.query.is_empty() {
    ui.text("None of this artist's other paintings has a story.")
  }

  if screen.search.query.is_empty() and ui.is_pressed(:escape, help: "back") {
    state.screens.go_back()
  }
}

fn show_cell(painting: Painting, column: Size) {
  match column {
    0 => ui.label(painting.details.catalog_number)
    1 => ui.label(painting.details.title)
    else => look.opening(painting.story[0].words)
  }
}

fn add_passages(edit state: App, id: PaintingId, source: PaintingId) {
  reused = state.change(records => records.reuse_story(id, source)) catch not_done {
    state.notice = not_done.message
    return
  }

  if reused.originals.is_empty() {
    state.screens.go_back()
    state.notice = "Nothing was added, since this story has all of those passages."
  } else {
    elsewhere = refused_elsewhere(state.survey.records, reused)
    state.screens.story().row = reused.first
    state.screens.open_instead(:same_answers(SameAnswers { reused, elsewhere }))
  }
}

// For each added passage, returns the artist's other paintings that have its words, if it has a no.
fn refused_elsewhere(records: Register, reused: Reused) -> List<List<PaintingId>> {
  reused.originals.map(original => {
    if original.noes().is_empty() {
      []
    } else {
      records.others_with(reused.painting, original.words)
    }
  })
}

// The offer of the source's answers. `elsewhere` is what `refused_elsewhere` found, since that
// takes a while.
pub type SameAnswers { reused: Reused, elsewhere: List<List<PaintingId>> }

pub fn show_same_answers(edit state: App, screen: SameAnswers) {
  (reused, elsewhere) = (screen.reused, screen.elsewhere)
  surveyed = copy state.survey
  records = surveyed.records
  (painting, originals) = (records.painting(reused.painting), reused.originals)
  from = records.painting(reused.source).details.catalog_number
  to = painting.details.catalog_number
  look.heading("Added {originals.size.with_noun("passage", "passages")} to {to}")
  ui.text("These are the answers on {from}. None has been given for {to} yet.")
  ui.separator()
  ui.scroll_list("added", originals.size, row => {
    original = originals[row]
    closed = records.closed_kinds(painting.artist, original.words)
    look.answers("{reused.first + row + 1}.", original, closed)
    ui.text(original.words)
    show_noes(original, closed, painting.story[..reused.first])
    if not elsewhere[row].is_empty() {
      ui.text(elsewhere_warning(records, elsewhere[row]), style: look.caution)
    }

    look.blank_line()
  })

  if ui.is_pressed(:char('y'), help: "give the same answers") {
    state.prompt = prompts.same_answers(reused)
  }

  if ui.is_pressed(:char('n'), help: "leave them not asked") or ui.is_pressed(:escape) {
    state.screens.go_back()
  }
}

// Says what this passage's noes would do that its line of answers doesn't show.
fn show_noes(original: Passage, closed: [Kind], existing: [Passage]) {
  refused = Kind.all.filter(kind => original.is_refused(kind))
  if refused.is_empty() { return }

  hidden = refused.filter(kind => closed.has(kind))
  if not hidden.is_empty() {
    ui.text("It also has a no for: {story.titles(hidden)}.", style: look.caution)
  }

  reached = others_reached(existing + [original], existing.size)
  if not reached.is_empty() { ui.text(reach_warning(reached), style: look.caution) }
}
