// The register's file in the art center's folder, and which register is trusted there. Only this
// module and document_folder change files.
import codec
import io
import json
import xxh
import ./document_folder { DocumentFolder }
import ./register { Register }

// register.json isn't what this program last read or saved.
pub data Swapped {}

// Tells one register's file from another. It's for noticing mistakes, and wouldn't stop a forger.
fn fingerprint(contents: [u8]?) -> Text {
  if contents is some(bytes) { codec.hex(xxh.xxh64(bytes).be_bytes()) } else { "no register" }
}

pub type Store {
  folder: Path,
  // The fingerprint of the register that was last read or saved, and that of each save since then,
  // since one that failed may still have reached the disk.
  known: List<Text> = [fingerprint(none)],
  // The registers that the next start may open without starting a hold. There are none from the
  // time that a swap is noticed until a register has been saved with the hold in it.
  trusted: List<Text> = [fingerprint(none)],
  // Whether last-saved.txt lists just those.
  is_trust_recorded: Bool = false,
}

pub fn Store.new(folder: Path) -> Store { Store { folder } }

fn Store.register_path(self) -> Path { "{@folder}/register.json" }

fn Store.last_saved_path(self) -> Path { "{@folder}/last-saved.txt" }

pub fn Store.document_folder(self) -> DocumentFolder { DocumentFolder(@folder) }

// Makes the folder if it's new, and keeps other copies of the program out of it, since each would
// save over what the other had recorded.
pub fn Store.lock(self) -> io.Lock {
  io.make_folders(@folder)
  io.lock("{@folder}/", 0s)
}

fn read_if_there(path: Path) -> List<u8>? {
  io.read(path) catch io.Error { reason: :missing, .. } { return none }
}

// The register is on hold if it isn't the one that was last saved in this folder.
pub fn Store.load(edit self) -> Register {
  saved = read_if_there(@register_path())
  var records = if saved is some(contents) {
    json.decode_saved<Register>(contents)
  } else {
    Register.new()
  }

  found = fingerprint(saved)
  last_saved = read_if_there(@last_saved_path())
    .map(listed => listed.utf8_lossy().lines().map(line => Text(line)))
  is_swapped = if last_saved is some(listed) {
    not listed.has(found)
  } else {
    // The folder is new, or from a version that didn't keep track.
    if saved is none { @document_folder().has_documents() } else { records.is_tracked }
  }

  if is_swapped { records.start_hold() }
  records.start_tracking()
  @known = [found]
  @trusted = if is_swapped { [] } else { [found] }
  @is_trust_recorded = last_saved == @trusted
  records
}

pub fn Store.check_register(self) {
  if not @known.has(fingerprint(read_if_there(@register_path()))) { fail Swapped {} }
}

// The register has words that nobody has agreed to share, so only its owner can read the file.
pub fn Store.save(edit self, records: Register) {
  // Its caller acts on the change once this returns, so a failed write can't be passed over.
  claim if succeeds { io.rename returned _ and last Store.record_trust returned _ }
  claim before io.rename(written, _, _) { io.save_private(written, _) returned _ }
  claim before io.rename(_, _, _) { last Store.check_register returned _ }

  @check_register()
  contents = json.encode(records)
  saving = fingerprint(contents.bytes)

  // Writing takes time, so it's done beside the register, which is checked again at the end.
  draft: Path = "{@folder}/register.json.new"
  io.save_private(draft, contents)
  {
    // A crash could leave either register, and neither is to start a hold.
    _ = @trusted.push_unique(saving)
    @record_trust()
    @check_register()
    _ = @known.push_unique(saving)
    io.rename(draft, @register_path())
  } catch e {
    io.remove(draft)
    fail e
  }

  // Until this is done, the register from before the change could be put back unnoticed.
  @known = [saving]
  @trusted = [saving]
  @record_trust()
}

fn Store.record_trust(edit self) {
  @is_trust_recorded = false
  io.save_private(@last_saved_path(), @trusted.map(each => "{each}\n").join(""))
  @is_trust_recorded = true
}

// Records what `load` found, so that it still counts at the next start.
pub fn Store.settle(edit self) {
  if @is_trust_recorded { return }

  // A run that was killed may not have synced its register, and that has to last if this does.
  io.sync(@folder)
  @record_trust()
}
