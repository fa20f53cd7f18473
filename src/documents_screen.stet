// The issued documents: those that need replacing, or all of them.
import extra/term_ui as ui
import ./app { App }
import ./look
import ./page
import ./preview_screen { Preview }
import ./prompts
import ./register { IssueId }
import ./survey { Survey }
import ./wording { differences }

const columns = [
  ui.TableColumn { title: "No.", width: :fit, align: :right },
  ui.TableColumn { title: "State", width: :fixed(11) },
  ui.TableColumn { title: "Kind", width: :fixed(14) },
  ui.TableColumn { title: "Catalog no.", width: :at_most(16) },
  ui.TableColumn { title: "Went to" },
]

// A long name mustn't crowd out the list.
const most_buyer_rows = 2

fn cell(surveyed: Survey, id: IssueId, column: Size) -> Text {
  issued = surveyed.records.issued(id)
  match column {
    0 => "{id.number()}"
    1 => surveyed.standing(id).title
    2 => issued.wording.kind.title
    3 => issued.wording.details.catalog_number
    else => issued.destination
  }
}

pub type DocumentList {
  shows_all: Bool = false,
  // A change can reorder the documents, so the row counts only if this one has left the list.
  selected: IssueId? = none,
  row: Size = 0,
}

pub fn DocumentList.new() -> DocumentList { DocumentList {} }

pub fn show(edit state: App) {
  surveyed = copy state.survey
  edit list = state.lists.documents
  if ui.is_pressed(
    :char('a'),
    help: if list.shows_all { "only to replace" } else { "all issued" },
  ) {
    list = DocumentList { shows_all: not list.shows_all }
  }

  ids = if list.shows_all {
    List.filled_by(surveyed.standings.size, at => IssueId(at)).reversed()
  } else {
    surveyed.value.to_replace()
  }

  if surveyed.records.confirmations.last() is some(stamp) {
    ui.text("The last hold was ended {stamp.on} by {stamp.by}.", style: look.muted)
  }

  if not state.unrecorded.is_empty() { show_unrecorded(state.unrecorded) }
  look.heading(if list.shows_all { "All issued: {ids.size}" } else { "To replace: {ids.size}" })
  if ids.is_empty() { return }

  list.row = ui.table_list(
    "documents",
    columns,
    ids.size,
    ids.find_where(id => list.selected == id) else list.row,
    (row, column) => { ui.label(cell(surveyed.value, ids[row], column)) },
  )

  id = ids[list.row]
  list.selected = id
  issued = surveyed.records.issued(id)
  ui.separator()
  if not issued.wording.buyer.is_empty() {
    ui.column(height: :at_most(most_buyer_rows), () => ui.text("Buyer: {issued.wording.buyer}"))
  }

  ui.text(explain(surveyed.value, id).join("\n"))
  if ui.is_pressed(:enter, help: "preview the replacement") {
    state.screens.open(:preview(Preview { painting: issued.painting, replacing: id }))
    state.screens.preview_tab = Int(issued.wording.kind)
  }

  if issued.taken_back is none and ui.is_pressed(:char('t'), help: "taken back") {
    state.prompt = prompts.take_back(id)
  }
}

fn show_unrecorded(names: [Text]) {
  ui.text(
    "These files don't match the register, as happens when it's restored from a backup. Don't send them. Take back any that went out, enter again any answers or names that were lost, and then delete the files from unrecorded/.",
    style: look.caution,
  )
  ui.label(names.join(", "))
  ui.separator()
}

fn explain(surveyed: Survey, id: IssueId) -> List<Text> {
  issued = surveyed.records.issued(id)
  to = if issued.destination.is_empty() { "" } else { " to {issued.destination}" }
  var lines: List<Text> = ["Issued {issued.on}{to}, as {page.file_name(id, issued)}."]
  if issued.taken_back is some(stamp) {
    lines.push("Taken back {stamp.on} by {stamp.by}.")
  } else {
    held =
      surveyed.records.unreviewed(issued.painting, issued.wording, surveyed.records.watchlist())
    if not held.is_empty() { lines.push("It has a withdrawn name.") }
    (artist, kind) = (surveyed.records.painting(issued.painting).artist, issued.wording.kind)
    if issued.wording.story.any(words => surveyed.records.closes(artist, words, kind)) {
      lines.push("It has words that are closed.")
    }

    now = surveyed.records.wording(issued.painting, kind, issued.wording.buyer)
    lines.append(differences(issued.wording, now))
  }

  lines
}
