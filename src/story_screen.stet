// One painting, as the worker and the artist go through it.
import extra/term_ui as ui
import ./app { App }
import ./artists_screen
import ./consent_screen
import ./look
import ./preview_screen { Preview }
import ./prompts
import ./register { PaintingId, Register }
import ./reuse_screen { Sources }

pub type OpenStory {
  painting: PaintingId,
  // The selected passage. Adding or reusing passages selects the first that's new.
  pub row: Size = 0,
  // Who is giving the answers. It's empty until the worker has been asked.
  pub decider: Text = "",
  is_removing_passage: Bool = false,
}

pub fn OpenStory.new(painting: PaintingId) -> OpenStory { OpenStory { painting } }

pub fn show(edit state: App, edit screen: OpenStory) {
  id = screen.painting
  surveyed = copy state.survey
  records = surveyed.records
  painting = records.painting(id)
  details = painting.details
  look.heading("{details.catalog_number}  {details.title}")
  facts = [records.artist(painting.artist).name, details.year, details.medium, details.size]
  ui.label(facts.filter(fact => not fact.is_empty()).join(" · "))
  ui.separator()

  if ui.is_pressed(:char('a'), help: "add passage") { state.prompt = prompts.add_passage(id) }
  if ui.is_pressed(:char('u'), help: "reuse a story") { state.screens.open(:reuse(Sources(id))) }

  if painting.story.is_empty() {
    ui.text("No story yet. Press a to add its first passage.")
  } else {
    show_passages(edit state, edit screen, records)
  }

  if ui.is_pressed(:char('p'), help: "preview") {
    state.screens.open(:preview(Preview { painting: id }))
  }

  if ui.is_pressed(:char('d'), help: "details") {
    state.prompt = prompts.edit_painting(id, details)
  }

  if ui.is_pressed(:char('r'), help: "reassign") { artists_screen.open_reassign(edit state, id) }

  if ui.is_pressed(:escape, help: "back") { state.screens.go_back() }
}

fn show_passages(edit state: App, edit screen: OpenStory, records: Register) {
  id = screen.painting
  artist = records.painting(id).artist
  passages = records.painting(id).story
  at = ui.list("passages", passages.size, screen.row, row => {
    look.answers("{row + 1}.", passages[row], records.closed_kinds(artist, passages[row].words))
    ui.text(passages[row].words)
    look.blank_line()
  })

  screen.row = at

  if ui.is_pressed(:enter, help: "consent") {
    if screen.decider.is_empty() {
      state.prompt = prompts.decider(id, at)
    } else {
      consent_screen.open(edit state, id, at)
    }
  }

  if ui.is_pressed(:char('e'), help: "edit") {
    state.prompt = prompts.reword_passage(id, at, passages[at].words)
  }

  if ui.is_pressed(:char('-'), help: "earlier") and at > 0 {
    move_passage(edit state, edit screen, at - 1)
  }

  if ui.is_pressed(:char('+'), help: "later") and at + 1 < passages.size {
    move_passage(edit state, edit screen, at + 1)
  }

  if ui.is_pressed(:char('x'), help: "remove") { screen.is_removing_passage = true }
  if screen.is_removing_passage { confirm_removal(edit state, edit screen) }
}

fn move_passage(edit state: App, edit screen: OpenStory, to: Size) {
  (id, from) = (screen.painting, screen.row)
  if state.try_change(records => records.swap_passages(id, from, to)) { screen.row = to }
}

fn confirm_removal(edit state: App, edit screen: OpenStory) {
  (id, at) = (screen.painting, screen.row)
  ui.dialog("remove", "Remove passage {at + 1}?", () => {
    ui.text("Its words and its answers can't be got back.")
    ui.text("Any no that stands on it is kept with this painting.")
    look.blank_line()
    if ui.is_pressed(:char('y'), help: "remove") {
      _ = state.try_change(records => records.remove_passage(id, at))
      screen.is_removing_passage = false
    }

    if ui.is_pressed(:char('n'), help: "keep") or ui.is_pressed(:escape) {
      screen.is_removing_passage = false
    }

    ui.key_help()
  })
}
