// The state of the interface, and the one path by which it changes the register.
import ./prompts { Prompt }
import ./register { Refusal, Register }
import ./store { Store }

// A change wasn't made. The message tells the worker why.
pub data NotDone { message: Text }

pub type App {
  folder: Store,
  // The state is copied at each key, so the register is shared between the copies.
  pub readonly register: Frozen<Register>,
  pub artist_row: Size = 0,
  pub prompt: Prompt? = none,
}

pub fn App.new(take folder: Store, take register: Register) -> App {
  App { folder, register: Frozen.of(register) }
}

// Makes a change completely or not at all. The screen shows it only once it's on disk.
pub fn App.change<R>(edit self, make: fn(edit Register) -> R fails Refusal) -> R {
  var changed = copy @register.value
  made = make(edit changed) catch refusal { fail NotDone { message: refusal.message } }
  @folder.save(changed) catch e { fail NotDone { message: "Not saved: {e}" } }
  @register = Frozen.of(changed)
  made
}
