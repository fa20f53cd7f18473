// Closing an artist's words on all of their paintings.
import extra/term_ui as ui
import ./app { App }
import ./closures { Scope }
import ./look
import ./prompts
import ./register { ArtistId, PaintingId, Refusal, Register }
import ./story { Kind }
import ./survey { Reach }

pub fn show_closing(edit state: App, artist: ArtistId, scope: Scope, reach: Reach) {
  surveyed = copy state.survey
  records = surveyed.records
  paintings = reach.paintings.size.with_noun("painting", "paintings")
  look.heading("Close words of {records.artist(artist).name}")
  ui.separator()
  ui.scroll("closing", () => {
    ui.text(described(scope))
    show_paintings("It reaches", records, reach.paintings)
  })

  ui.separator()
  if scope is :words(_) {
    ui.label("A closure doesn't reach {story.beyond_reach}.", style: look.muted)
  }

  choose_kinds(edit state.closing_kinds)
  kinds = state.closing_kinds
  urgent = reach.documents.count(id => kinds.has(records.issued(id).wording.kind))
  documents = urgent.with_noun("current document", "current documents")
  effect = "It reaches {paintings}. {documents} would become Urgent."
  ui.text(effect, style: look.caution)

  if ui.is_pressed(:enter, help: "close") {
    if kinds.is_empty() {
      state.notice = Refusal.no_kind.message
    } else {
      state.prompt = prompts.close(artist, scope, kinds, effect)
    }
  }

  if ui.is_pressed(:escape, help: "back") { state.screen = :words(artist) }
}

fn described(scope: Scope) -> Str {
  match scope {
    :all_words => "(All of the artist's words)"
    :words(words) => words
  }
}

fn show_paintings(label: Str, records: Register, ids: [PaintingId]) {
  numbers = ids.map(id => records.painting(id).details.catalog_number)
  if not ids.is_empty() {
    ui.text("\n{label}: {numbers.join(", ")}", style: look.caution)
  }
}

fn choose_kinds(edit chosen: List<Kind>) {
  keys: [Char] = ['1', '2', '3']
  for at, kind in Kind.all {
    ui.label("{keys[at]} [{if chosen.has(kind) { "x" } else { " " }}] {kind.title}")
    if ui.is_pressed(:char(keys[at]), help: kind.title.lower_ascii()) {
      chosen = Kind.all.filter(each => chosen.has(each) != (each == kind))
    }
  }
}
