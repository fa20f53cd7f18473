// Each form that the program can open: what it asks, and what's done with the answers.
import ./app { App }
import ./form { Field, Form, field }
import ./register { Artist, ArtistId }

type Purpose = add_artist | edit_artist(ArtistId)

pub type Prompt { purpose: Purpose, form: Form }

fn artist_fields(artist: Artist) -> List<Field> {
  [field("Preferred name", artist.name), field("Language or community", artist.community)]
}

fn artist_from(filled: Form) -> Artist {
  Artist { name: filled.answer(0), community: filled.answer(1) }
}

pub fn add_artist() -> Prompt {
  Prompt { purpose: :add_artist, form: Form("New artist", artist_fields(Artist { name: "" })) }
}

pub fn edit_artist(id: ArtistId, artist: Artist) -> Prompt {
  Prompt { purpose: :edit_artist(id), form: Form("Edit the artist", artist_fields(artist)) }
}

fn submit(edit state: App, prompt: Prompt) {
  filled = prompt.form
  match prompt.purpose {
    :add_artist => {
      id = state.change(records => records.add_artist(artist_from(filled)))
      state.artist_row = Int(id)
    }
    :edit_artist(id) => state.change(records => records.update_artist(id, artist_from(filled)))
  }
}

// Draws the open form, if there is one. A form that's refused stays open, with what was typed.
pub fn show(edit state: App) {
  var prompt = state.prompt.take() else return
  match prompt.form.show() {
    :open => state.prompt = prompt
    :canceled => {}
    :submitted => submit(edit state, prompt) catch not_done {
      prompt.form.problem = not_done.message
      state.prompt = prompt
    }
  }
}
