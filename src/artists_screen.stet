// The list of artists.
import extra/term_ui as ui
import ./app { App }
import ./find
import ./look
import ./prompts
import ./register { Artist, ArtistId, PaintingId, Register }

const columns = [
  ui.TableColumn { title: "Preferred name" },
  ui.TableColumn { title: "Language or community" },
]

pub fn show(edit state: App) {
  surveyed = copy state.survey
  records = surveyed.records
  if ui.is_pressed(:char('n'), help: "new artist") { state.prompt = prompts.add_artist() }
  if records.artists.is_empty() { return ui.text("No artists yet. Press n to add one.") }

  id = choose(edit state, records) else return
  if ui.is_pressed(:enter, help: "new painting") {
    state.prompt = prompts.add_painting(id, records.artist(id))
  }

  if ui.is_pressed(:char('s'), help: "their words") {
    state.keep_place()
    state.screen = :words(id)
  }

  if ui.is_pressed(:char('w'), help: "withdraw their name") {
    state.prompt = prompts.replace_name(id, records.artist(id))
  }

  if ui.is_pressed(:char('e'), help: "edit") {
    state.prompt = prompts.edit_artist(id, records.artist(id))
  }
}

// For a painting that was cataloged under the wrong artist.
pub fn show_reassign(edit state: App, painting: PaintingId) {
  surveyed = copy state.survey
  look.heading("Whose painting is {surveyed.records.painting(painting).details.catalog_number}?")
  ui.separator()
  if choose(edit state, surveyed.records) is some(artist)
      and ui.is_pressed(:enter, help: "choose") {
    if artist == surveyed.records.painting(painting).artist {
      state.set_query("")
      state.screen = :story(painting)
    } else {
      state.reassigning_to = artist
    }
  }

  if state.query.is_empty() and ui.is_pressed(:escape, help: "back") {
    state.screen = :story(painting)
  }

  if state.reassigning_to is some(artist) {
    confirm_reassignment(edit state, surveyed.records, painting, artist)
  }
}

fn confirm_reassignment(edit state: App, records: Register, id: PaintingId, artist: ArtistId) {
  painting = records.painting(id)
  ui.dialog("reassign", "Reassign {painting.details.catalog_number}?", () => {
    ui.text("From {described(records.artist(painting.artist))}")
    ui.text("To {described(records.artist(artist))}")
    look.blank_line()
    ui.text("Every yes will have to be asked for again, even if the painting is moved back.")
    look.blank_line()
    if ui.is_pressed(:char('y'), help: "reassign") {
      state.reassigning_to = none
      if state.try_change(changed => changed.reassign(id, artist)) {
        state.set_query("")
        state.open_painting(id)
      }
    }

    if ui.is_pressed(:char('n'), help: "keep") or ui.is_pressed(:escape) {
      state.reassigning_to = none
    }

    ui.key_help()
  })
}

// Artists may share a name.
fn described(artist: Artist) -> Text {
  if artist.community.is_empty() { artist.name } else { "{artist.name} ({artist.community})" }
}

// Draws the list, and returns the artist who is selected, unless a search has found nobody.
fn choose(edit state: App, records: Register) -> ArtistId? {
  ids = List.filled_by(records.artists.size, at => ArtistId(at)).filter(id => {
    find.matches(state.query, [records.artist(id).name, records.artist(id).community])
  })

  find.show(edit state, ids.size)

  state.artist_row = ui.table_list(
    "artists",
    columns,
    ids.size,
    state.artist_row,
    (row, column) => {
      artist = records.artist(ids[row])
      ui.label(if column == 0 { artist.name } else { artist.community })
    },
  )

  ids.get(state.artist_row)
}
