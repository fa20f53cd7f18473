// The art center's folder on disk. No other module changes files.
import codec
import io
import json
import xxh
import ./page
import ./register { IssueId, Register }
import ./survey { Survey }

// register.json isn't what this program last read or saved.
pub data Swapped {}

// Tells one register's file from another. It's for noticing mistakes, and wouldn't stop a forger.
fn fingerprint(contents: [u8]?) -> Text {
  if contents is some(bytes) { codec.hex(xxh.xxh64(bytes).be_bytes()) } else { "no register" }
}

pub type Store {
  folder: Path,
  // The fingerprint of the register that was last read or saved, and that of each save since then,
  // since one that failed may still have reached the disk.
  known: List<Text> = [fingerprint(none)],
}

pub fn Store.new(folder: Path) -> Store { Store { folder } }

fn Store.register_path(self) -> Path { "{@folder}/register.json" }

fn Store.documents(self) -> Path { "{@folder}/documents" }

fn Store.unrecorded(self) -> Path { "{@folder}/unrecorded" }

// Makes the folder if it's new, and keeps other copies of the program out of it, since each would
// save over what the other had recorded.
pub fn Store.lock(self) -> io.Lock {
  io.make_folders(@folder)
  io.lock("{@folder}/", 0s)
}

fn read_if_there(path: Path) -> List<u8>? {
  io.read(path) catch io.Error { reason: :missing, .. } { return none }
}

pub fn Store.load(edit self) -> Register {
  saved = read_if_there(@register_path())
  @known = [fingerprint(saved)]
  if saved is some(contents) { json.decode_saved<Register>(contents) } else { Register.new() }
}

fn Store.check_register(self) {
  if not @known.has(fingerprint(read_if_there(@register_path()))) { fail Swapped {} }
}

// The register has words that nobody has agreed to share, so only its owner can read the file.
pub fn Store.save(edit self, records: Register) {
  // Its caller acts on the change once this returns, so a failed write can't be passed over.
  claim if succeeds { io.save_private returned _ and io.rename returned _ }
  claim before io.rename(_, _, _) { last Store.check_register returned _ }

  contents = json.encode(records)
  saving = fingerprint(contents.bytes)

  // Writing takes time, so it's done beside the register, which is checked at the last moment.
  draft: Path = "{@folder}/register.json.new"
  io.save_private(draft, contents)
  {
    @check_register()
    _ = @known.push_unique(saving)
    io.rename(draft, @register_path())
  } catch e {
    io.remove(draft)
    fail e
  }

  @known = [saving]
}

// Makes the documents folder hold the current documents, and none that it would be wrong to send.
// It goes by the saved register, so it also finishes what a crash interrupted.
//
// After the register is restored from a backup, a file may be a document that it has no record of,
// even under a recorded document's name. So from position `first_unchecked` on, files are read.
pub fn Store.publish(self, surveyed: Survey, first_unchecked: Size) {
  claim before Store.write_document(_, _, _) { Store.check_register returned _ }

  io.make_folders(@documents())
  present = Set.of(io.list_names(@documents()))
  names = List.filled_by(
    surveyed.standings.size,
    at => page.file_name(IssueId(at), surveyed.records.issues[at]),
  )

  recorded = Set.of(names)
  var strays = present.keys().filter(name => not recorded.has(name) and page.is_file_name(name))

  // Removals come first, since they matter more and work on a full disk.
  var has_removed = false
  for at, name in names {
    if surveyed.standing(IssueId(at)) is :current or not present.has(name) { continue }
    if at < first_unchecked or @has_page_of(surveyed, IssueId(at)) {
      @remove_document(surveyed, IssueId(at))
      has_removed = true
    } else {
      strays.push(name)
    }
  }

  // One name can affect thousands of files, so they share a sync.
  if has_removed { io.sync(@documents()) }

  @check_register()
  for name in strays { @set_aside(name) }

  for at, name in names {
    if surveyed.standing(IssueId(at)) is not :current { continue }
    if present.has(name) {
      if at < first_unchecked or @has_page_of(surveyed, IssueId(at)) { continue }
      @set_aside(name)
    }

    @write_document(surveyed, IssueId(at))
  }
}

fn Store.document_path(self, surveyed: Survey, id: IssueId) -> Path {
  "{@documents()}/{page.file_name(id, surveyed.records.issued(id))}"
}

fn Store.has_page_of(self, surveyed: Survey, id: IssueId) -> Bool {
  page.is_page_of(io.read(@document_path(surveyed, id)), id, surveyed.records.issued(id))
}

fn Store.write_document(self, surveyed: Survey, id: IssueId) {
  proved require surveyed.standing(id) is :current

  io.save(@document_path(surveyed, id), page.render(id, surveyed.records.issued(id)).text())
}

fn Store.remove_document(self, surveyed: Survey, id: IssueId) {
  proved require surveyed.standing(id) is not :current

  io.remove(@document_path(surveyed, id), durable: false)
}

// Nothing shows that this file has consent, so it can't stay. But it may be the only trace of a
// document that went out, so it isn't removed, and doesn't replace another.
fn Store.set_aside(self, name: Str) {
  io.make_private_folders(@unrecorded())
  var free_name = Text(name), count = 1
  while io.exists("{@unrecorded()}/{free_name}") {
    count += 1
    free_name = "{name.trim_suffix(".html")}-{count}.html"
  }

  io.rename_new("{@documents()}/{name}", "{@unrecorded()}/{free_name}")
}

// Returns the names of the files that were set aside, and that nobody has dealt with yet.
pub fn Store.unrecorded_names(self) -> List<Text> {
  names = io.list_names(@unrecorded()) catch io.Error { reason: :missing, .. } { return [] }
  names.filter(name => name.ends_with(".html"))
}
