// The state of the interface, and the one path by which it changes the register.
import zone { Zone }
import ./prompts { Prompt }
import ./register { PaintingId, Refusal, Register }
import ./store { Store }
import ./story { Stamp }

// A change wasn't made. The message tells the worker why.
pub data NotDone { message: Text }

pub table Tab | key: Char | title: Str {
  paintings   | '1'       | "Paintings"
  artists     | '2'       | "Artists"
}

pub type Screen = lists | story(PaintingId) | consent(PaintingId, Size) | preview(PaintingId)

pub type App {
  folder: Store,
  local_zone: Zone,
  // The state is copied at each key, so the register is shared between the copies.
  pub readonly register: Frozen<Register>,
  pub screen: Screen = :lists,
  pub tab: Tab = :paintings,
  pub painting_row: Size = 0,
  pub artist_row: Size = 0,
  pub passage_row: Size = 0,
  pub question_row: Size = 0,
  pub preview_tab: Size = 0,
  // Who is giving the answers for the open painting. It's empty until the worker has been asked.
  pub decider: Text = "",
  pub is_removing_passage: Bool = false,
  pub prompt: Prompt? = none,
  pub notice: Text = "",
}

pub fn App.new(take folder: Store, take register: Register, take local_zone: Zone) -> App {
  App { folder, local_zone, register: Frozen.of(register) }
}

// Makes a change completely or not at all. The screen shows it only once it's on disk.
pub fn App.change<R>(edit self, make: fn(edit Register) -> R fails Refusal) -> R {
  var changed = copy @register.value
  made = make(edit changed) catch refusal { fail NotDone { message: refusal.message } }
  @folder.save(changed) catch e { fail NotDone { message: "Not saved: {e}" } }
  @register = Frozen.of(changed)
  made
}

// For a change that one key makes, with no form to show a problem in. Returns whether it was made.
pub fn App.try_change(edit self, make: fn(edit Register) fails Refusal) -> Bool {
  @change(make) catch not_done {
    @notice = not_done.message
    return false
  }

  true
}

pub fn App.open_painting(edit self, id: PaintingId) {
  @screen = :story(id)
  @passage_row = 0
  @decider.clear()
}

pub fn App.open_consent(edit self, id: PaintingId, at: Size) {
  @screen = :consent(id, at)
  @question_row = 0
}

pub fn App.stamp(self, by: Str) -> Stamp {
  Stamp { by, on: @local_zone.to_local(Clock.now()).date }
}
