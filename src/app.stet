// The state of the interface, and the one path by which it changes the register.
import io
import time { Date }
import zone { Zone }
import ./document_folder { DocumentFolder }
import ./lists { Lists }
import ./prompts { Prompt }
import ./register { Refusal, Register, keeps_issues }
import ./screens { Screens }
import ./store { Store, Swapped }
import ./story { Stamp }
import ./survey { Survey }

// A change wasn't made. The message tells the worker why.
pub data NotDone { message: Text }

const swapped_advice = "Quit and start again. Something else has changed register.json, so nothing can be saved or written."

pub type App {
  store: Store,
  documents: DocumentFolder,
  local_zone: Zone,
  // The state is copied at each key, so the register is shared between the copies.
  pub readonly survey: Frozen<Survey>,
  // Why the documents folder isn't right now, or empty if it is.
  pub readonly folder_problem: Text = "",
  // The files that were moved out of that folder and that the register still has no record of.
  pub readonly unrecorded: List<Text> = [],
  pub lists: Lists = Lists(),
  pub screens: Screens = Screens(),
  pub prompt: Prompt? = none,
  pub notice: Text = "",
}

pub fn App.new(take store: Store, take register: Register, take local_zone: Zone) -> App {
  documents = store.document_folder()
  var state = App { store, documents, local_zone, survey: Frozen.of(Survey(register)) }
  state.publish()
  state
}

// Makes a change completely or not at all. The screen shows it only once it's on disk.
pub fn App.change<R>(edit self, make: fn(edit Register) -> R fails Refusal) -> R {
  // Whatever `make` does, the record of an issued document is never saved over.
  claim before Store.save(_, saved) { keeps_issues((old self).survey.records.issues, saved.issues) }

  // Files and screens go by a register only once it has been saved.
  claim before DocumentFolder.publish(_, surveyed, _) {
    last Store.save(_, saved) returned _ and saved == surveyed.records
  }

  claim if succeeds {
    last Store.save(_, saved) returned _ and saved == @survey.records
  }

  claim if fails { @survey.records == (old self).survey.records }

  var changed = copy @survey.records
  made = make(edit changed) catch refusal { fail NotDone { message: refusal.message } }
  if not changed.has_issues_of(@survey.records) { panic("a change lost the record of a document") }
  @store.save(changed) catch e {
    fail NotDone { message: if e is Swapped(_) { swapped_advice } else { "Not saved: {e}" } }
  }

  @survey = Frozen.of(@survey.value.after_change(changed))
  @publish()
  made
}

// A failure here doesn't undo the change, which is saved already.
pub fn App.publish(edit self) {
  @folder_problem.clear()

  // Wrong documents are removed even if this fails, as it would on a full disk.
  @store.settle() catch e {
    @folder_problem = "Don't restore a backup, which might not be noticed: {e}"
  }

  @unrecorded = @documents.publish(@survey.value, @store) catch e {
    @folder_problem = match e {
      Swapped(_) => swapped_advice
      io.Error(reason) => "Don't use the documents folder, which isn't up to date: {reason}"
    }

    return
  }
}

// For a change that one key makes, with no form to show a problem in. Returns whether it was made.
pub fn App.try_change(edit self, make: fn(edit Register) fails Refusal) -> Bool {
  @change(make) catch not_done {
    @notice = not_done.message
    return false
  }

  true
}

pub fn App.today(self) -> Date { @local_zone.to_local(Clock.now()).date }

pub fn App.stamp(self, by: Str) -> Stamp { Stamp { by, on: @today() } }
