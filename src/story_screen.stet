// One painting, as the worker and the artist go through it.
import extra/term_ui as ui
import ./app { App }
import ./look
import ./prompts
import ./register { PaintingId, Register }

pub fn show(edit state: App, id: PaintingId) {
  surveyed = copy state.survey
  records = surveyed.records
  painting = records.painting(id)
  details = painting.details
  look.heading("{details.catalog_number}  {details.title}")
  facts = [records.artist(painting.artist).name, details.year, details.medium, details.size]
  ui.label(facts.filter(fact => not fact.is_empty()).join(" · "))
  ui.separator()

  if ui.is_pressed(:char('a'), help: "add passage") { state.prompt = prompts.add_passage(id) }
  if ui.is_pressed(:char('u'), help: "reuse a story") {
    state.keep_place()
    state.screen = :reuse(id)
  }

  if painting.story.is_empty() {
    ui.text("No story yet. Press a to add its first passage.")
  } else {
    show_passages(edit state, records, id)
  }

  if ui.is_pressed(:char('p'), help: "preview") { state.screen = :preview(id, none) }
  if ui.is_pressed(:char('d'), help: "details") {
    state.prompt = prompts.edit_painting(id, details)
  }

  if ui.is_pressed(:char('r'), help: "reassign") {
    state.set_query("")
    state.artist_row = Int(painting.artist)
    state.screen = :reassign(id)
  }

  if ui.is_pressed(:escape, help: "back") { state.screen = :lists }
}

fn show_passages(edit state: App, records: Register, id: PaintingId) {
  artist = records.painting(id).artist
  passages = records.painting(id).story
  at = ui.list("passages", passages.size, state.passage_row, row => {
    look.answers("{row + 1}.", passages[row], records.closed_kinds(artist, passages[row].words))
    ui.text(passages[row].words)
    look.blank_line()
  })

  state.passage_row = at

  if ui.is_pressed(:enter, help: "consent") {
    if state.decider.is_empty() {
      state.prompt = prompts.decider(id, at)
    } else {
      state.open_consent(id, at)
    }
  }

  if ui.is_pressed(:char('e'), help: "edit") {
    state.prompt = prompts.reword_passage(id, at, passages[at].words)
  }

  if ui.is_pressed(:char('-'), help: "earlier") and at > 0 {
    move_passage(edit state, id, at, at - 1)
  }

  if ui.is_pressed(:char('+'), help: "later") and at + 1 < passages.size {
    move_passage(edit state, id, at, at + 1)
  }

  if ui.is_pressed(:char('x'), help: "remove") { state.is_removing_passage = true }
  if state.is_removing_passage { confirm_removal(edit state, id, at) }
}

fn move_passage(edit state: App, id: PaintingId, from: Size, to: Size) {
  if state.try_change(records => records.swap_passages(id, from, to)) { state.passage_row = to }
}

fn confirm_removal(edit state: App, id: PaintingId, at: Size) {
  ui.dialog("remove", "Remove passage {at + 1}?", () => {
    ui.text("Its words and its answers can't be got back.")
    ui.text("Any no that stands on it is kept with this painting.")
    look.blank_line()
    if ui.is_pressed(:char('y'), help: "remove") {
      _ = state.try_change(records => records.remove_passage(id, at))
      state.is_removing_passage = false
    }

    if ui.is_pressed(:char('n'), help: "keep") or ui.is_pressed(:escape) {
      state.is_removing_passage = false
    }

    ui.key_help()
  })
}
