// story-consent FOLDER
//
// An art center's intake form, which records where each part of an artist's story may appear.
import cli
import io
import screen_io { ScreenIo }
import system
import terminal
import zone
import extra/term_ui as ui
import ./app { App }
import ./consent_screen
import ./document_folder { DocumentFolder }
import ./prompts
import ./register
import ./store { Store }
import ./view

// Records where each part of an artist's story may appear, and writes documents to match.
data Options {
  folder: cli.File,  // where the records are kept; it's created if it's missing
}

Options is cli.Cli { folder as "FOLDER" }

// Only three functions put anything in a file. One saves the register, one records which register
// that was, and the third has to be given a document that's on record and may go out. One more
// removes a document that may not, one removes any that was left unfinished, and one moves a file
// out of the documents folder.
claim never uses files except [
  files.read,
  io.lock,
  io.make_folders,
  io.sync,
  Store.save,
  Store.record_trust,
  DocumentFolder.write_document,
  DocumentFolder.remove_document,
  DocumentFolder.remove_unfinished,
  DocumentFolder.set_aside,
]

// Every change is saved by the one function that checks it.
claim never uses Store.save except [App.change]

// The only answers are those that are given on the consent screen, or by the form for giving
// the same answers.
claim never uses register.Register.decide except [consent_screen.answer]
claim never uses register.Register.repeat_answers except [prompts.submit]

// Words are closed and reopened only by a form that somebody fills in.
claim never uses register.Register.close except [prompts.submit]
claim never uses register.Register.reopen except [prompts.submit]

// A hold is started only as the register is read, and ended only by a form that somebody fills in.
claim never uses register.Register.start_hold except [Store.load]
claim never uses register.Register.end_hold except [prompts.submit]

type Failure { message: LogLine }

// How long the program has to finish after a signal such as SIGTERM.
const time_to_stop = 5s

// Takes over the terminal, runs the view until it ends, and then puts the terminal back.
fn run_on_screen(edit state: App) -> ui.Ending {
  (ending, received) = terminal.full_screen(time_to_stop, screen => with ScreenIo = screen.io() {
    ui.run(edit state, (edit draft, edit provider) => with ui.View = edit provider {
      view.show(edit draft)
    })
  })

  // If a signal stopped the program, it exits by that signal once main has returned.
  if received is some(signal) { Signals.exit_with_signal(signal) }
  ending
}

fn run(take folder: Store) -> ui.Ending {
  _lock = folder.lock() catch e {
    if e.reason is :busy {
      fail Failure { message: "that folder is open in another window" }
    }

    fail Failure { message: "can't use the folder: {e}" }
  }

  // Publishing does this too, but the start may not get that far.
  folder.document_folder().remove_unfinished() catch e {
    Log.line("story-consent: can't tidy documents/: {e}")
  }

  records = folder.load() catch e { fail Failure { message: "can't read the register: {e}" } }
  local_zone = zone.local(system.time_zone()) catch e { fail Failure { message: "{e}" } }
  var state = App.new(folder, records, local_zone)
  run_on_screen(edit state) catch e { fail Failure { message: "can't use the terminal: {e}" } }
}

fn main() -> u8 {
  options = cli.read<Options>("story-consent") catch e { return cli.report(e) }
  ending = run(Store(options.folder.path())) catch failure {
    return io.report(1, "story-consent: {failure.message}")
  }

  // Each change was saved as it was made, so there's nothing left to do.
  match ending {
    :quit => 0
    :interrupted => 130  // as a shell reports Ctrl-C
  }
}
