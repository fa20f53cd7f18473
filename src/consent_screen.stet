// One passage in full, and the question for each kind of document.
import unicode
import extra/term_ui as ui
import ./app { App }
import ./look
import ./matching
import ./prompts
import ./register { Painting, PaintingId, Refusal, Register }
import ./story { Decision, Kind, Passage, Stamp, others_reached }

// More passage numbers than this would crowd out the passage, so they go where they can scroll.
const most_numbers_in_view = 40

// A longer name would wrap, so it's cut short there, and given whole where it can scroll.
const widest_name_in_view = 36

pub type Asking {
  painting: PaintingId,
  // The passage's position in the story.
  at: Size,
  // The artist's other paintings that have these words. They're found once, since it takes a while,
  // and no answer can change them.
  elsewhere: List<PaintingId>,
  pub readonly question_row: Size = 0,
}

pub fn open(edit state: App, painting: PaintingId, at: Size) {
  records = state.survey.records
  elsewhere = records.others_with(painting, records.painting(painting).story[at].words)
  state.screens.open(:consent(Asking { painting, at, elsewhere }))
}

pub fn show(edit state: App, edit screen: Asking) {
  (id, at) = (screen.painting, screen.at)
  surveyed = copy state.survey
  records = surveyed.records
  passage = records.painting(id).story[at]
  reached = others_reached(records.painting(id).story, at)
  earlier = earlier_noes(records.painting(id), passage)
  look.heading("Passage {at + 1}")
  ui.separator()
  ui.scroll("words", takes_focus: false, () => {
    ui.text(passage.words)
    for (kind, stamp) in earlier {
      if unicode.display_width(stamp.by) > widest_name_in_view {
        ui.text("\n{no_warning(kind, stamp)}", style: look.bad)
      }
    }

    if reached.size > most_numbers_in_view {
      ui.text("\n{reach_warning(reached)}", style: look.caution)
    }

    if not screen.elsewhere.is_empty() {
      ui.text("\n{elsewhere_warning(records, screen.elsewhere)}", style: look.caution)
    }

    show_history(passage)
  })

  ui.separator()
  for (kind, stamp) in earlier {
    by = unicode.truncate(stamp.by, widest_name_in_view)
    ui.label(no_warning(kind, Stamp { ..stamp, by }), style: look.bad)
  }

  show_repeats(reached, screen.elsewhere.size)
  ui.label("A no doesn't reach {matching.beyond_reach}.", style: look.muted)
  ui.label("Deciding: {state.screens.story().decider}")
  show_questions(
    edit screen,
    passage,
    records.closed_kinds(records.painting(id).artist, passage.words),
  )

  if ui.is_pressed(:char('y'), help: "yes") { answer(edit state, edit screen, true) }
  if ui.is_pressed(:char('n'), help: "no") { answer(edit state, edit screen, false) }
  if ui.is_pressed(:char('w'), help: "who is deciding") { state.prompt = prompts.decider(id, at) }
  if ui.is_pressed(:escape, help: "back") { state.screens.go_back() }
}

// Returns each kind that the passage hasn't been asked about, though a no on its painting would
// reach it, with who gave that no.
fn earlier_noes(painting: Painting, passage: Passage) -> List<(Kind, Stamp)> {
  Kind.all.filter(kind => passage.latest(kind) is none).filter_map(kind => {
    stamp = try painting.refused_by(passage.words, kind)
    (kind, stamp)
  })
}

fn no_warning(kind: Kind, stamp: Stamp) -> Text {
  "{kind.title}: refused on {stamp.on} by {stamp.by}"
}

pub fn elsewhere_warning(records: Register, elsewhere: [PaintingId]) -> Text {
  numbers = elsewhere.map(other => records.painting(other).details.catalog_number)
  "Same words, with their own answers, in: {numbers.join(", ")}"
}

pub fn reach_warning(reached: [Size]) -> Text {
  var numbers = reached.map(at => "{at + 1}")
  last = numbers.pop() else panic("there's nothing to warn of")
  if numbers.is_empty() { return "A no also reaches passage {last}." }
  "A no also reaches passages {numbers.join(", ")} and {last}."
}

// Warns that the artist has used these words elsewhere, since a no may be meant for there too.
fn show_repeats(reached: [Size], other_paintings: Size) {
  if reached.size > most_numbers_in_view {
    ui.label(
      "A no also reaches other passages, listed under this one (Page Down).",
      style: look.caution,
    )
  } else if not reached.is_empty() {
    ui.text(reach_warning(reached), style: look.caution)
  }

  if other_paintings > 0 {
    count = other_paintings.with_noun("other painting", "other paintings")
    ui.label("Same words in {count}, listed under the passage (Page Down).", style: look.caution)
  }
}

// These aren't a `ui.list`, which would take Page Up and Page Down from the passage.
fn show_questions(edit screen: Asking, passage: Passage, closed: [Kind]) {
  for row, kind in Kind.all {
    style = if row == screen.question_row { look.chosen } else { look.plain }
    ui.row(gap: 1, () => {
      ui.label("May it appear {kind.place}?", style: style, width: :fixed(40))
      ui.styled_text([look.answer(passage, kind, closed)])
    })
  }

  if ui.is_pressed(:up, help: "previous") and screen.question_row > 0 { screen.question_row -= 1 }
  if ui.is_pressed(:down, help: "next") and screen.question_row + 1 < Kind.all.size {
    screen.question_row += 1
  }
}

fn show_history(passage: Passage) {
  if not passage.decisions.is_empty() { ui.text("\nAnswers, the latest first:", style: look.muted) }
  for at, decision in reverse passage.decisions {
    word = if decision.is_yes { "yes" } else { "no" }
    note = if passage.has_lapsed(at) { " (lapsed on reassignment)" } else { "" }
    ui.text(
      "{decision.stamp.on}  {decision.kind.title}: {word}, from {decision.stamp.by}{note}",
      style: look.muted,
    )
  }
}

// Records the answer to the selected question, and goes on to the next.
fn answer(edit state: App, edit screen: Asking, is_yes: Bool) {
  (id, at) = (screen.painting, screen.at)
  decision = Decision {
    kind: Kind.all[screen.question_row],
    is_yes,
    stamp: state.stamp(state.screens.story().decider),
  }

  painting = state.survey.records.painting(id)
  words = painting.story[at].words
  if is_yes
      and state.survey.records.closed_by(painting.artist, words, decision.kind) is some(stamp) {
    state.notice = "{Refusal.closed.message} {stamp.by} closed them on {stamp.on}."
    return
  }

  if not state.try_change(records => records.decide(id, at, decision)) { return }
  if screen.question_row + 1 < Kind.all.size {
    screen.question_row += 1
  } else {
    state.screens.go_back()
  }
}
