// The state of the interface, and the one path by which it changes the register.
import io
import time { Date }
import zone { Zone }
import ./closures { ClosureId, Scope }
import ./prompts { Prompt }
import ./register { ArtistId, IssueId, PaintingId, Refusal, Register, keeps_issues }
import ./reuse { Reused }
import ./store { Store, Swapped }
import ./story { Kind, Stamp }
import ./survey { Reach, Survey }

// A change wasn't made. The message tells the worker why.
pub data NotDone { message: Text }

const swapped_advice = "Quit and start again. Something else has changed register.json, so nothing can be saved or written."

pub table Tab | key: Char | title: Str {
  paintings   | '1'       | "Paintings"
  artists     | '2'       | "Artists"
  documents   | '3'       | "Documents"
  names       | '4'       | "Withdrawn names"
}

pub type Screen =
  | lists
  | story(PaintingId)
  | consent(PaintingId, Size, elsewhere: List<PaintingId>)
  | preview(PaintingId, replacing: IssueId?)
  | reassign(PaintingId)
  | reuse(PaintingId)
  | same_answers(Reused, elsewhere: List<List<PaintingId>>)
  | words(ArtistId)
  | entry(ArtistId, Text)
  | closing(ArtistId, Scope, Reach)
  | closures(ArtistId)
  | closure(ClosureId, List<PaintingId>)

// Where the worker is in the lists of paintings and artists.
data Place { query: Text = "", painting_row: Size = 0, artist_row: Size = 0 }

pub type App {
  folder: Store,
  local_zone: Zone,
  // The state is copied at each key, so the register is shared between the copies.
  pub readonly survey: Frozen<Survey>,
  // How many documents had been issued when the documents folder was last known to be right.
  published: Size = 0,
  // Why that folder isn't right now, or empty if it is.
  pub readonly folder_problem: Text = "",
  // The files that were moved out of that folder and that the register still has no record of.
  pub readonly unrecorded: List<Text> = [],
  pub screen: Screen = :lists,
  pub tab: Tab = :paintings,
  // What the lists of paintings, artists and words are narrowed to.
  pub readonly query: Text = "",
  pub painting_row: Size = 0,
  pub artist_row: Size = 0,
  kept_place: Place = Place {},
  pub entry_row: Size = 0,
  pub source_row: Size = 0,
  // A change can reorder the documents, so the row counts only if this one has left the list.
  pub selected_document: IssueId? = none,
  pub document_row: Size = 0,
  pub shows_all_documents: Bool = false,
  pub closure_row: Size = 0,
  pub name_row: Size = 0,
  pub passage_row: Size = 0,
  pub question_row: Size = 0,
  pub preview_tab: Size = 0,
  // Who is giving the answers for the open painting. It's empty until the worker has been asked.
  pub decider: Text = "",
  pub is_removing_passage: Bool = false,
  // The artist who gets the open painting, if the worker confirms it.
  pub reassigning_to: ArtistId? = none,
  pub closing_kinds: List<Kind> = [],
  pub prompt: Prompt? = none,
  pub notice: Text = "",
}

pub fn App.new(take folder: Store, take register: Register, take local_zone: Zone) -> App {
  var state = App { folder, local_zone, survey: Frozen.of(Survey(register)) }
  state.publish()
  state
}

// Makes a change completely or not at all. The screen shows it only once it's on disk.
pub fn App.change<R>(edit self, make: fn(edit Register) -> R fails Refusal) -> R {
  // Whatever `make` does, the record of an issued document is never saved over.
  claim before Store.save(_, saved) { keeps_issues((old self).survey.records.issues, saved.issues) }

  // Files and screens go by a register only once it has been saved.
  claim before Store.publish(_, surveyed, _) {
    last Store.save(_, saved) returned _ and saved == surveyed.records
  }

  claim if succeeds {
    last Store.save(_, saved) returned _ and saved == @survey.records
  }

  claim if fails { @survey.records == (old self).survey.records }

  var changed = copy @survey.records
  made = make(edit changed) catch refusal { fail NotDone { message: refusal.message } }
  if not changed.has_issues_of(@survey.records) { panic("a change lost the record of a document") }
  @folder.save(changed) catch e {
    fail NotDone { message: if e is Swapped(_) { swapped_advice } else { "Not saved: {e}" } }
  }

  @survey = Frozen.of(@survey.value.after_change(changed))
  @publish()
  made
}

// A failure here doesn't undo the change, which is saved already.
pub fn App.publish(edit self) {
  @folder_problem.clear()

  // Wrong documents are removed even if this fails, as it would on a full disk.
  @folder.settle() catch e {
    @folder_problem = "Don't restore a backup, which might not be noticed: {e}"
  }

  {
    @folder.publish(@survey.value, @published)
    @unrecorded = @folder.unrecorded_names(@survey.records)
  } catch e {
    @folder_problem = match e {
      Swapped(_) => swapped_advice
      io.Error(reason) => "Don't use the documents folder, which isn't up to date: {reason}"
    }

    return
  }

  @published = @survey.records.issues.size
}

// For a change that one key makes, with no form to show a problem in. Returns whether it was made.
pub fn App.try_change(edit self, make: fn(edit Register) fails Refusal) -> Bool {
  @change(make) catch not_done {
    @notice = not_done.message
    return false
  }

  true
}

pub fn App.set_query(edit self, query: Str) {
  @query = query
  @painting_row = 0
  @artist_row = 0
  @entry_row = 0
  @source_row = 0
}

// For a screen with a search of its own, which calls `restore_place` as it's left.
pub fn App.keep_place(edit self) {
  @kept_place = Place { query: @query, painting_row: @painting_row, artist_row: @artist_row }
  @set_query("")
}

pub fn App.restore_place(edit self) {
  @query = @kept_place.query
  @painting_row = @kept_place.painting_row
  @artist_row = @kept_place.artist_row
}

pub fn App.open_tab(edit self, tab: Tab) {
  @screen = :lists
  @tab = tab
  if not @query.is_empty() { @set_query("") }
}

pub fn App.open_painting(edit self, id: PaintingId) {
  @screen = :story(id)
  @passage_row = 0
  @decider.clear()
}

// The other paintings are found once, since it takes a while, and no answer can change them.
pub fn App.open_consent(edit self, id: PaintingId, at: Size) {
  records = @survey.records
  @screen = :consent(id, at, records.others_with(id, records.painting(id).story[at].words))
  @question_row = 0
}

// The reach is worked out once, since it takes a while, and no key on that screen can change it.
pub fn App.open_closing(edit self, artist: ArtistId, scope: Scope) {
  @screen = :closing(artist, scope, @survey.value.reach(artist, scope))
  @closing_kinds.clear()
}

pub fn App.today(self) -> Date { @local_zone.to_local(Clock.now()).date }

pub fn App.stamp(self, by: Str) -> Stamp { Stamp { by, on: @today() } }
