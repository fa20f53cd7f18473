// Each of a painting's documents, as it would be written now.
import unicode
import extra/term_ui as ui
import extra/tui { Run }
import ./app { App }
import ./look
import ./names { Watchlist }
import ./printable { if_visible }
import ./prompts
import ./register { IssueId, PaintingId, Refusal, Register, Review }
import ./story { Kind }
import ./wording { Wording }

// `replacing` is the document that it was opened from, in Documents.
pub data Preview { painting: PaintingId, replacing: IssueId? = none }

pub fn show(edit state: App, screen: Preview) {
  id = screen.painting
  surveyed = copy state.survey
  records = surveyed.records
  ui.tabs(
    "kind",
    Kind.all.map(kind => kind.title),
    edit state.screens.preview_tab,
    takes_focus: false,
  )
  kind = Kind.all[state.screens.preview_tab]
  ui.separator()
  (destination, buyer) = carried_over(records, screen.replacing, kind)
  shown = records.wording(id, kind, buyer)
  watched = records.watchlist()
  held = records.names_holding(id, shown, watched)
  ui.scroll(kind.name, () => show_wording(shown, watched))
  ui.separator()
  ui.text(left_out(records, id, kind), style: look.muted)

  if not held.is_empty() {
    ui.text(prompts.held_warning(held), style: look.bad)
    if ui.is_pressed(:char('r'), help: "review") {
      state.prompt = prompts.review(id, kind, buyer, held)
    }
  } else if latest_review(records.painting(id).reviews, shown) is some(review) {
    ui.text("Reviewed {review.stamp.on} by {review.stamp.by}.", style: look.good)
  }

  // A name that's only in the buyer doesn't keep the form shut, since it can be changed there.
  if not held.is_empty()
      and not records.unreviewed(id, records.wording(id, kind), watched).is_empty() {
    if ui.is_pressed(:char('w')) { state.notice = Refusal.held.message }
  } else if records.is_on_hold {
    if ui.is_pressed(:char('w')) { state.notice = Refusal.on_hold.message }
  } else if ui.is_pressed(:char('w'), help: "write") {
    state.prompt = prompts.issue(id, kind, destination, buyer)
  }

  if ui.is_pressed(:char('e'), help: "edit the story") { state.screens.open_story(id) }
  if ui.is_pressed(:escape, help: "back") {
    if state.lists.tab is :documents {
      state.screens.go_back_to_lists()
    } else {
      state.screens.go_back()
    }
  }
}

// Returns the destination and the buyer that a document of this kind starts with.
fn carried_over(records: Register, replacing: IssueId?, kind: Kind) -> (Text, Text) {
  if replacing is some(id) and records.issued(id).wording.kind == kind {
    (records.issued(id).destination, if_visible(records.issued(id).wording.buyer))
  } else {
    ("", "")
  }
}

fn latest_review(reviews: [Review], shown: Wording) -> read Review? {
  reviews.last_where(review => review.wording == shown)
    else reviews.last_where(review => review.wording.is_same_but_for_buyer(shown))
}

fn show_wording(shown: Wording, watched: Watchlist) {
  for fact in shown.facts() {
    ui.row(gap: 1, () => {
      ui.label(fact.label, style: look.muted, width: :fixed(22))
      ui.styled_text(marked(shown.fact(fact), watched), width: :fill)
    })
  }

  for words in shown.story {
    look.blank_line()
    ui.styled_text(marked(words, watched))
  }
}

// Highlights each word that has any of a withdrawn name in it, to show the reviewer where to look.
fn marked(text: Str, watched: Watchlist) -> List<Run> {
  var runs = List<Run>(), rest = text
  for is_named in watched.pieces_named(text) {
    (blank, from_word) = unicode.split_prefix_where(rest, char => char.is_space())
    (word, after) = unicode.split_prefix_where(from_word, char => not char.is_space())
    runs.push(Run { text: blank })
    runs.push(Run { text: word, style: if is_named { look.marked } else { look.plain } })
    rest = after
  }

  runs.push(Run { text: rest })
  runs
}

// This is for the worker. The document itself gives no sign that anything was left out.
fn left_out(records: Register, id: PaintingId, kind: Kind) -> Text {
  artist = records.painting(id).artist
  whole = records.painting(id).story
  passages = whole.filter(passage => not records.closes(artist, passage.words, kind))
  closed = if passages.size < whole.size { "{whole.size - passages.size} closed, " } else { "" }
  included = passages.count(passage => passage.may_appear(kind))
  unasked = passages.count(passage => passage.latest(kind) is none)
  refused = passages.size - included - unasked
  "Passages: {included} included, {refused} refused, {closed}{unasked} not asked about. Left and Right show the other documents."
}
