// Each of a painting's documents, as it would be written now.
import extra/term_ui as ui
import ./app { App }
import ./look
import ./prompts
import ./register { PaintingId }
import ./story { Kind, Passage }
import ./wording { Wording }

pub fn show(edit state: App, id: PaintingId) {
  surveyed = copy state.survey
  records = surveyed.records
  ui.tabs("kind", Kind.all.map(kind => kind.title), edit state.preview_tab, takes_focus: false)
  kind = Kind.all[state.preview_tab]
  ui.separator()
  ui.scroll(kind.name, () => show_wording(records.wording(id, kind)))
  ui.separator()
  ui.text(left_out(records.painting(id).story, kind), style: look.muted)

  if ui.is_pressed(:char('w'), help: "write") { state.prompt = prompts.issue(id, kind) }
  if ui.is_pressed(:escape, help: "back") {
    state.screen = if state.tab is :documents { :lists } else { :story(id) }
  }
}

fn show_wording(shown: Wording) {
  for fact in shown.facts() {
    ui.row(gap: 1, () => {
      ui.label(fact.label, style: look.muted, width: :fixed(22))
      ui.text(shown.fact(fact), width: :fill)
    })
  }

  for words in shown.story {
    look.blank_line()
    ui.text(words)
  }
}

// This is for the worker. The document itself gives no sign that anything was left out.
fn left_out(passages: [Passage], kind: Kind) -> Text {
  included = passages.count(passage => passage.may_appear(kind))
  unasked = passages.count(passage => passage.latest(kind) is none)
  refused = passages.size - included - unasked
  "Passages: {included} included, {refused} refused, {unasked} not asked about. Left and Right show the other documents."
}
