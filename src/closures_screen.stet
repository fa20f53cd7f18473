// Closing an artist's words on all of their paintings, and reopening them.
import extra/term_ui as ui
import ./app { App }
import ./closures { Closure, ClosureId, Scope }
import ./look
import ./matching
import ./prompts
import ./register { ArtistId, PaintingId, Refusal, Register }
import ./story { Kind }
import ./survey { Reach, Survey }

pub type Closing {
  artist: ArtistId,
  scope: Scope,
  // This is worked out once, since it takes a while, and no key on this screen can change it.
  reach: Reach,
  kinds: List<Kind> = [],
}

pub fn Closing.new(surveyed: Survey, artist: ArtistId, scope: Scope) -> Closing {
  Closing { artist, scope, reach: surveyed.reach(artist, scope) }
}

pub fn show_closing(edit state: App, edit screen: Closing) {
  artist = screen.artist
  scope = screen.scope
  reach = screen.reach
  surveyed = copy state.survey
  records = surveyed.records
  paintings = reach.paintings.size.with_noun("painting", "paintings")
  look.heading("Close words of {records.artist(artist).name}")
  ui.separator()
  ui.scroll("closing", () => {
    ui.text(described(scope))
    show_paintings("It reaches", records, reach.paintings)
  })

  ui.separator()
  if scope is :words(_) {
    ui.label("A closure doesn't reach {matching.beyond_reach}.", style: look.muted)
  }

  choose_kinds(edit screen.kinds)
  kinds = screen.kinds
  urgent = reach.documents.count(id => kinds.has(records.issued(id).wording.kind))
  documents = urgent.with_noun("current document", "current documents")
  effect = "It reaches {paintings}. {documents} would become Urgent."
  ui.text(effect, style: look.caution)

  if ui.is_pressed(:enter, help: "close") {
    if kinds.is_empty() {
      state.notice = Refusal.no_kind.message
    } else {
      state.prompt = prompts.close(artist, scope, kinds, effect)
    }
  }

  if ui.is_pressed(:escape, help: "back") { state.screens.go_back() }
}

fn described(scope: Scope) -> Str {
  match scope {
    :all_words => "(All of the artist's words)"
    :words(words) => words
  }
}

fn show_paintings(label: Str, records: Register, ids: [PaintingId]) {
  numbers = ids.map(id => records.painting(id).details.catalog_number)
  if not ids.is_empty() {
    ui.text("\n{label}: {numbers.join(", ")}", style: look.caution)
  }
}

fn choose_kinds(edit chosen: List<Kind>) {
  keys: [Char] = ['1', '2', '3']
  for at, kind in Kind.all {
    ui.label("{keys[at]} [{if chosen.has(kind) { "x" } else { " " }}] {kind.title}")
    if ui.is_pressed(:char(keys[at]), help: kind.title.lower_ascii()) {
      chosen = Kind.all.filter(each => chosen.has(each) != (each == kind))
    }
  }
}

// The artist's closures, the latest first.
pub type ClosureList { artist: ArtistId, row: Size = 0 }

pub fn ClosureList.new(artist: ArtistId) -> ClosureList { ClosureList { artist } }

pub fn show_list(edit state: App, edit screen: ClosureList) {
  artist = screen.artist
  surveyed = copy state.survey
  records = surveyed.records
  look.heading("Closures for {records.artist(artist).name}")
  ui.separator()

  ids = List
    .filled_by(records.closures.size, at => ClosureId(at))
    .reversed()
    .filter(id => { records.closure(id).artist == artist })

  if ids.is_empty() { ui.text("None of their words has been closed.") }
  screen.row = ui.list("closures", ids.size, screen.row, row => {
    closure = records.closure(ids[row])
    look.opening(described(closure.scope))
    show_record(closure)
    look.blank_line()
  })

  if ids.get(screen.row) is some(id) and ui.is_pressed(:enter, help: "read or reopen") {
    state.screens.open(:closure(ClosureReading { id, freed: records.freed_by(id) }))
  }

  if ui.is_pressed(:escape, help: "back") { state.screens.go_back() }
}

fn show_record(closure: Closure) {
  ui.text("For: {story.titles(closure.kinds)}")
  ui.text(
    "Closed {closure.stamp.on} by {closure.stamp.by}.",
    style: if closure.reopened is none { look.bad } else { look.muted },
  )
  if closure.reopened is some(stamp) {
    ui.text("Reopened {stamp.on} by {stamp.by}.", style: look.good)
  }
}

// `freed` has the paintings on which words would come back.
pub type ClosureReading { id: ClosureId, freed: List<PaintingId> }

pub fn show_closure(edit state: App, screen: ClosureReading) {
  (id, freed) = (screen.id, screen.freed)
  surveyed = copy state.survey
  records = surveyed.records
  closure = records.closure(id)
  look.heading("A closure for {records.artist(closure.artist).name}")
  ui.separator()
  ui.scroll("closure", () => {
    show_record(closure)
    ui.text("\n{described(closure.scope)}")
    show_paintings("Words would come back on", records, freed)
  })

  if closure.reopened is none {
    effect = "Reopening brings words back on {freed.size.with_noun("painting", "paintings")}."
    ui.separator()
    ui.text(effect, style: look.caution)
    if ui.is_pressed(:char('r'), help: "reopen") { state.prompt = prompts.reopen(id, effect) }
  }

  if ui.is_pressed(:escape, help: "back") { state.screens.go_back() }
}
