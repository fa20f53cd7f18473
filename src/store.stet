// The art center's folder on disk. No other module changes files.
import codec
import file_trees
import io
import json
import xxh
import ./page
import ./register { IssueId, Register }
import ./survey { Survey }

// register.json isn't what this program last read or saved.
pub data Swapped {}

// Tells one register's file from another. It's for noticing mistakes, and wouldn't stop a forger.
fn fingerprint(contents: [u8]?) -> Text {
  if contents is some(bytes) { codec.hex(xxh.xxh64(bytes).be_bytes()) } else { "no register" }
}

// Whether a file said what the register has for its document, when it had this `Stat`.
data Verdict { stat: io.Stat, is_recorded: Bool }

pub type Store {
  folder: Path,
  // The fingerprint of the register that was last read or saved, and that of each save since then,
  // since one that failed may still have reached the disk.
  known: List<Text> = [fingerprint(none)],
  // The registers that the next start may open without starting a hold. There are none from the
  // time that a swap is noticed until a register has been saved with the hold in it.
  trusted: List<Text> = [fingerprint(none)],
  // Whether last-saved.txt lists just those.
  is_trust_recorded: Bool = false,
  // A record's page never changes, so a file in unrecorded/ is read again only if the file does.
  verdicts: Frozen<Map<Text, Verdict>> = Frozen.of(Map()),
}

pub fn Store.new(folder: Path) -> Store { Store { folder } }

fn Store.register_path(self) -> Path { "{@folder}/register.json" }

fn Store.last_saved_path(self) -> Path { "{@folder}/last-saved.txt" }

fn Store.documents(self) -> Path { "{@folder}/documents" }

fn Store.unrecorded(self) -> Path { "{@folder}/unrecorded" }

// Makes the folder if it's new, and keeps other copies of the program out of it, since each would
// save over what the other had recorded.
pub fn Store.lock(self) -> io.Lock {
  io.make_folders(@folder)
  io.lock("{@folder}/", 0s)
}

fn read_if_there(path: Path) -> List<u8>? {
  io.read(path) catch io.Error { reason: :missing, .. } { return none }
}

fn names_in(folder: Path) -> List<Text> {
  io.list_names(folder) catch io.Error { reason: :missing, .. } { [] }
}

// The register is on hold if it isn't the one that was last saved in this folder.
pub fn Store.load(edit self) -> Register {
  saved = read_if_there(@register_path())
  var records = if saved is some(contents) {
    json.decode_saved<Register>(contents)
  } else {
    Register.new()
  }

  found = fingerprint(saved)
  last_saved = read_if_there(@last_saved_path())
    .map(listed => listed.utf8_lossy().lines().map(line => Text(line)))
  is_swapped = if last_saved is some(listed) {
    not listed.has(found)
  } else {
    // The folder is new, or from a version that didn't keep track.
    if saved is none {
      names_in(@documents()).any(name => page.is_file_name(name))
    } else {
      records.is_tracked
    }
  }

  if is_swapped { records.start_hold() }
  records.start_tracking()
  @known = [found]
  @trusted = if is_swapped { [] } else { [found] }
  @is_trust_recorded = last_saved == @trusted
  records
}

fn Store.check_register(self) {
  if not @known.has(fingerprint(read_if_there(@register_path()))) { fail Swapped {} }
}

// The register has words that nobody has agreed to share, so only its owner can read the file.
pub fn Store.save(edit self, records: Register) {
  // Its caller acts on the change once this returns, so a failed write can't be passed over.
  claim if succeeds { io.rename returned _ and last Store.record_trust returned _ }
  claim before io.rename(written, _, _) { io.save_private(written, _) returned _ }
  claim before io.rename(_, _, _) { last Store.check_register returned _ }

  @check_register()
  contents = json.encode(records)
  saving = fingerprint(contents.bytes)

  // Writing takes time, so it's done beside the register, which is checked again at the end.
  draft: Path = "{@folder}/register.json.new"
  io.save_private(draft, contents)
  {
    // A crash could leave either register, and neither is to start a hold.
    _ = @trusted.push_unique(saving)
    @record_trust()
    @check_register()
    _ = @known.push_unique(saving)
    io.rename(draft, @register_path())
  } catch e {
    io.remove(draft)
    fail e
  }

  // Until this is done, the register from before the change could be put back unnoticed.
  @known = [saving]
  @trusted = [saving]
  @record_trust()
}

fn Store.record_trust(edit self) {
  @is_trust_recorded = false
  io.save_private(@last_saved_path(), @trusted.map(each => "{each}\n").join(""))
  @is_trust_recorded = true
}

// Records what `load` found, so that it still counts at the next start.
pub fn Store.settle(edit self) {
  if @is_trust_recorded { return }

  // A run that was killed may not have synced its register, and that has to last if this does.
  io.sync(@folder)
  @record_trust()
}

// Makes the documents folder hold the current documents, and none that it would be wrong to send.
// It goes by the saved register, so it also finishes what a crash interrupted.
//
// After the register is restored from a backup, a file may be a document that it has no record of,
// even under a recorded document's name. So from position `first_unchecked` on, files are read.
pub fn Store.publish(self, surveyed: Survey, first_unchecked: Size) {
  claim before Store.write_document(_, _, _) { Store.check_register returned _ }

  io.make_folders(@documents())
  present = Set.of(io.list_names(@documents()))
  names = List.filled_by(
    surveyed.standings.size,
    at => page.file_name(IssueId(at), surveyed.records.issues[at]),
  )

  recorded = Set.of(names)
  var strays = present.keys().filter(name => not recorded.has(name) and page.is_file_name(name))

  // Removals come first, since they matter more and work on a full disk.
  var has_removed = false
  for at, name in names {
    if surveyed.may_go_out(IssueId(at)) or not present.has(name) { continue }
    if at < first_unchecked or @has_page_of(surveyed, IssueId(at)) {
      @remove_document(surveyed, IssueId(at))
      has_removed = true
    } else {
      strays.push(name)
    }
  }

  // One name can affect thousands of files, so they share a sync.
  if has_removed { io.sync(@documents()) }
  if present.any(name => is_unfinished_document(name)) { @remove_unfinished() }

  @check_register()
  for name in strays { @set_aside(name) }

  for at, name in names {
    if not surveyed.may_go_out(IssueId(at)) { continue }
    if present.has(name) {
      if at < first_unchecked or @has_page_of(surveyed, IssueId(at)) { continue }
      @set_aside(name)
    }

    @write_document(surveyed, IssueId(at))
  }
}

// `io.save` writes to a hidden file that's named after the real one, and a kill leaves it there.
fn is_unfinished_document(name: Str) -> Bool {
  hidden = name.strip_prefix(".") else return false
  file_trees.is_unfinished(name) and page.is_file_name("{hidden.cut_text(".html.").0}.html")
}

// These never went out, so they needn't be kept, whatever the register says.
pub fn Store.remove_unfinished(self) {
  for name in names_in(@documents()) {
    if is_unfinished_document(name) { io.remove("{@documents()}/{name}") }
  }
}

fn Store.document_path(self, surveyed: Survey, id: IssueId) -> Path {
  "{@documents()}/{page.file_name(id, surveyed.records.issued(id))}"
}

fn Store.has_page_of(self, surveyed: Survey, id: IssueId) -> Bool {
  page.is_page_of(io.read(@document_path(surveyed, id)), id, surveyed.records.issued(id))
}

fn Store.write_document(self, surveyed: Survey, id: IssueId) {
  proved require not surveyed.records.is_on_hold and surveyed.standing(id) is :current

  io.save(@document_path(surveyed, id), page.render(id, surveyed.records.issued(id)).text())
}

fn Store.remove_document(self, surveyed: Survey, id: IssueId) {
  proved require surveyed.records.is_on_hold or surveyed.standing(id) is not :current

  io.remove(@document_path(surveyed, id), durable: false)
}

// Nothing shows that this file has consent, so it can't stay. But it may be the only trace of a
// document that went out, so it isn't removed, and doesn't replace another.
fn Store.set_aside(self, name: Str) {
  io.make_private_folders(@unrecorded())
  var free_name = Text(name), count = 1
  while io.exists("{@unrecorded()}/{free_name}") {
    count += 1
    free_name = "{name.trim_suffix(".html")}-{count}.html"
  }

  io.rename_new("{@documents()}/{name}", "{@unrecorded()}/{free_name}")
}

// Returns the names of the files that were set aside, and that nobody has dealt with yet, apart
// from those that say just what the register has for their document, as after putting the right one
// back.
pub fn Store.unrecorded_names(edit self, records: Register) -> List<Text> {
  entries = io.list(@unrecorded()) catch io.Error { reason: :missing, .. } { [] }
  var names = List<Text>(), verdicts = Map<Text, Verdict>()
  for entry in entries {
    if not entry.name.ends_with(".html") { continue }
    verdict = @verdict_on(entry, records)
    if verdict is some(found) { verdicts[entry.name] = found }
    if verdict?.is_recorded != true { names.push(entry.name) }
  }

  @verdicts = Frozen.of(verdicts)
  names
}

// Returns none if the register has no document with this file's number, or it can't be read.
fn Store.verdict_on(self, entry: io.Entry, records: Register) -> Verdict? {
  number = try entry.name.cut('-').0.to_int()
  if not (1 <= number <= records.issues.size) { return none }
  if @verdicts.value.get(entry.name) is some(known) and known.stat == entry.stat { return known }

  contents = io.read("{@unrecorded()}/{entry.name}") catch _ { return none }
  id = IssueId(number - 1)
  Verdict { stat: entry.stat, is_recorded: page.is_page_of(contents, id, records.issued(id)) }
}
