// The art center's folder on disk. No other module changes files.
import io
import json
import ./page
import ./register { IssueId, Register }
import ./survey { Survey }

pub type Store { folder: Path }

pub fn Store.new(folder: Path) -> Store { Store { folder } }

fn Store.register_path(self) -> Path { "{@folder}/register.json" }

fn Store.documents(self) -> Path { "{@folder}/documents" }

// Makes the folder if it's new, and keeps other copies of the program out of it, since each would
// save over what the other had recorded.
pub fn Store.lock(self) -> io.Lock {
  io.make_folders(@folder)
  io.lock("{@folder}/", 0s)
}

pub fn Store.load(self) -> Register {
  saved = io.read(@register_path()) catch io.Error { reason: :missing, .. } {
    return Register.new()
  }

  json.decode_saved<Register>(saved)
}

// The register has words that nobody has agreed to share, so only its owner can read the file.
pub fn Store.save(self, records: Register) {
  io.save_private(@register_path(), json.encode(records))
}

// Makes the documents folder hold the current documents, and none that it would be wrong to send.
// It goes by the saved register, so it also finishes what a crash interrupted. Documents from
// position `first_new` on are written even if a file has their name, as one may if the register was
// restored from a backup.
pub fn Store.publish(self, surveyed: Survey, first_new: Size) {
  io.make_folders(@documents())
  present = Set.of(io.list_names(@documents()))
  names = List.filled_by(
    surveyed.standings.size,
    at => page.file_name(IssueId(at), surveyed.records.issues[at]),
  )

  // Removals come first, since they matter more and work on a full disk.
  var has_removed = false
  for at, name in names {
    if surveyed.standing(IssueId(at)) is not :current and present.has(name) {
      io.remove("{@documents()}/{name}", durable: false)
      has_removed = true
    }
  }

  // One name can affect thousands of files, so they share a sync.
  if has_removed { io.sync(@documents()) }

  for at, name in names {
    if surveyed.standing(IssueId(at)) is :current and (at >= first_new or not present.has(name)) {
      @write_document(surveyed, IssueId(at))
    }
  }
}

fn Store.write_document(self, surveyed: Survey, id: IssueId) {
  proved require surveyed.standing(id) is :current

  issued = surveyed.records.issued(id)
  io.save("{@documents()}/{page.file_name(id, issued)}", page.render(id, issued).text())
}
