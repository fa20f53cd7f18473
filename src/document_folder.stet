// Looks after documents/, which has the documents that may go out, and unrecorded/, which has the
// files that were found there and don't match the register.
import file_trees
import io
import ./page
import ./register { IssueId, Register }
import ./store { Store }
import ./survey { Survey }

// Whether a file said what the register has for its document, when it had this `Stat`.
data Verdict { stat: io.Stat, is_recorded: Bool }

pub type DocumentFolder {
  // The art center's folder, which has both.
  center: Path,
  // How many documents had been issued when documents/ was last known to be right.
  checked: Size = 0,
  // A record's page never changes, so a file in unrecorded/ is read again only if the file does.
  verdicts: Frozen<Map<Text, Verdict>> = Frozen.of(Map()),
}

pub fn DocumentFolder.new(center: Path) -> DocumentFolder { DocumentFolder { center } }

fn DocumentFolder.documents(self) -> Path { "{@center}/documents" }

fn DocumentFolder.unrecorded(self) -> Path { "{@center}/unrecorded" }

fn names_in(folder: Path) -> List<Text> {
  io.list_names(folder) catch io.Error { reason: :missing, .. } { [] }
}

pub fn DocumentFolder.has_documents(self) -> Bool {
  names_in(@documents()).any(name => page.is_file_name(name))
}

// `present` has the names that were in documents/ as publishing began, and `recorded` has the name
// of each issued document's file, in the register's order.
data Listing { present: Set<Text>, recorded: List<Text> }

// Returns the files that are named like documents, but not like any that's on record.
fn Listing.unknown(self) -> List<Text> {
  known = Set.of(@recorded)
  @present.keys().filter(name => not known.has(name) and page.is_file_name(name))
}

// Makes documents/ hold the current documents, and none that it would be wrong to send. It goes by
// the saved register, so it also finishes what a crash interrupted. Returns the files in
// unrecorded/ that the worker has to be warned of.
pub fn DocumentFolder.publish(edit self, surveyed: Survey, store: Store) -> List<Text> {
  claim before DocumentFolder.write_document(_, _, _) { Store.check_register returned _ }

  listing = @list(surveyed.records)

  // Removals come first, since they matter more and work on a full disk.
  mismatched = @remove_wrong(surveyed, listing)
  if listing.present.any(name => is_unfinished_document(name)) { @remove_unfinished() }

  store.check_register()
  for name in listing.unknown() + mismatched { @set_aside(name) }
  @write_missing(surveyed, listing)

  warned_of = @unrecorded_names(surveyed.records)
  @checked = surveyed.records.issues.size
  warned_of
}

fn DocumentFolder.list(self, records: Register) -> Listing {
  io.make_folders(@documents())
  Listing {
    present: Set.of(io.list_names(@documents())),
    recorded: List.filled_by(
      records.issues.size,
      at => page.file_name(IssueId(at), records.issues[at]),
    ),
  }
}

// Whether the file that has this document's name really is that document. After a restore it may be
// one that the register has no record of, so it's read unless that has been done already.
fn DocumentFolder.is_as_recorded(self, surveyed: Survey, id: IssueId) -> Bool {
  Int(id) < @checked
    or page.is_page_of(io.read(@document_path(surveyed, id)), id, surveyed.records.issued(id))
}

// Removes each document that may not go out. Returns the files that it left because they have such
// a document's name, but say something else.
fn DocumentFolder.remove_wrong(self, surveyed: Survey, listing: Listing) -> List<Text> {
  var mismatched = List<Text>(), has_removed = false
  for at, name in listing.recorded {
    if surveyed.may_go_out(IssueId(at)) or not listing.present.has(name) { continue }
    if @is_as_recorded(surveyed, IssueId(at)) {
      @remove_document(surveyed, IssueId(at))
      has_removed = true
    } else {
      mismatched.push(name)
    }
  }

  // One name can affect thousands of files, so they share a sync.
  if has_removed { io.sync(@documents()) }
  mismatched
}

// Writes each document that may go out and isn't there, after setting aside any file in its way.
fn DocumentFolder.write_missing(self, surveyed: Survey, listing: Listing) {
  for at, name in listing.recorded {
    if not surveyed.may_go_out(IssueId(at)) { continue }
    if listing.present.has(name) {
      if @is_as_recorded(surveyed, IssueId(at)) { continue }
      @set_aside(name)
    }

    @write_document(surveyed, IssueId(at))
  }
}

// `io.save` writes to a hidden file that's named after the real one, and a kill leaves it there.
fn is_unfinished_document(name: Str) -> Bool {
  hidden = name.strip_prefix(".") else return false
  file_trees.is_unfinished(name) and page.is_file_name("{hidden.cut_text(".html.").0}.html")
}

// These never went out, so they needn't be kept, whatever the register says.
pub fn DocumentFolder.remove_unfinished(self) {
  for name in names_in(@documents()) {
    if is_unfinished_document(name) { io.remove("{@documents()}/{name}") }
  }
}

fn DocumentFolder.document_path(self, surveyed: Survey, id: IssueId) -> Path {
  "{@documents()}/{page.file_name(id, surveyed.records.issued(id))}"
}

fn DocumentFolder.write_document(self, surveyed: Survey, id: IssueId) {
  proved require not surveyed.records.is_on_hold and surveyed.standing(id) is :current

  io.save(@document_path(surveyed, id), page.render(id, surveyed.records.issued(id)).text())
}

fn DocumentFolder.remove_document(self, surveyed: Survey, id: IssueId) {
  proved require surveyed.records.is_on_hold or surveyed.standing(id) is not :current

  io.remove(@document_path(surveyed, id), durable: false)
}

// Nothing shows that this file has consent, so it can't stay. But it may be the only trace of a
// document that went out, so it isn't removed, and doesn't replace another.
fn DocumentFolder.set_aside(self, name: Str) {
  io.make_private_folders(@unrecorded())
  var free_name = Text(name), count = 1
  while io.exists("{@unrecorded()}/{free_name}") {
    count += 1
    free_name = "{name.trim_suffix(".html")}-{count}.html"
  }

  io.rename_new("{@documents()}/{name}", "{@unrecorded()}/{free_name}")
}

// Returns the names of the files that were set aside, and that nobody has dealt with yet, apart
// from those that say just what the register has for their document, as after putting the right one
// back.
fn DocumentFolder.unrecorded_names(edit self, records: Register) -> List<Text> {
  entries = io.list(@unrecorded()) catch io.Error { reason: :missing, .. } { [] }
  var names = List<Text>(), verdicts = Map<Text, Verdict>()
  for entry in entries {
    if not entry.name.ends_with(".html") { continue }
    verdict = @verdict_on(entry, records)
    if verdict is some(found) { verdicts[entry.name] = found }
    if verdict?.is_recorded != true { names.push(entry.name) }
  }

  @verdicts = Frozen.of(verdicts)
  names
}

// Returns none if the register has no document with this file's number, or it can't be read.
fn DocumentFolder.verdict_on(self, entry: io.Entry, records: Register) -> Verdict? {
  number = try entry.name.cut('-').0.to_int()
  if not (1 <= number <= records.issues.size) { return none }
  if @verdicts.value.get(entry.name) is some(known) and known.stat == entry.stat { return known }

  contents = io.read("{@unrecorded()}/{entry.name}") catch _ { return none }
  id = IssueId(number - 1)
  Verdict { stat: entry.stat, is_recorded: page.is_page_of(contents, id, records.issued(id)) }
}
