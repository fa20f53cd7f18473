// Somebody puts another register in the folder: whether that's noticed, and the hold that follows.
// What becomes of the files that it has no record of is for folder.tests.
import file_details
import io
import json
import system { FakeDisk }
import ./disk { back_up, files_in }
import ./keys { back, down, escape, right }
import ./register { Artist, PaintingId }
import ./samples { last_year }
import ./story { Decision, Kind }
import ./worker { Worker }

with Fs, Disk, FileInfo, FileControl = FakeDisk.new()

const soak = "The women dig at the soak."

fn register_file() -> List<u8>? { Fs.files.get("center/register.json") }

// The worker is at the preview of Daisy's C-1, whose passage has three yeses. Certificate 1 is out.
fn after_certificate() -> Worker {
  var worker = Worker.start()
  worker.press("2nDaisy\r\r\rC-1\r\r\r\r\ra{soak}\r\rDaisy\ryyypw\r\r")
  worker
}

// The register as it might be on another computer, with a gallery's certificate and then a no.
fn from_elsewhere() -> List<u8> {
  var records = Worker.saved()
  stamp = last_year()
  _ = records.issue(PaintingId(0), :certificate, "A gallery", stamp.on)
  records.decide(PaintingId(0), 0, Decision { kind: :certificate, is_yes: false, stamp })
  json.encode(records).into_bytes()
}

test "a register that's replaced while the program is open isn't saved over" {
  var worker = after_certificate()
  replacement = from_elsewhere()
  io.save("center/register.json", replacement)
  worker.press("w\r\r")
  expect worker.sees("Quit and start again.")

  worker.press(escape)
  worker.press("e\rJune\rn")
  expect worker.sees("Quit and start again.")
  expect register_file() == replacement and files_in("documents") == ["0001-certificate.html"]

  worker = Worker.start()
  worker.press("\r")
  expect worker.sees("Certificate: no") and worker.is_on_hold()
  expect worker.state.survey.records.issues[1].destination == "A gallery"
}

type Swap = replace | remove | empty | change_a_letter

fn swap_register(swap: Swap) {
  path: Path = "center/register.json"
  match swap {
    :replace => io.save(path, from_elsewhere())
    :remove => io.remove(path)
    :empty => io.save(path, "")
    :change_a_letter => io.save(path, io.read_text(path).replace("Daisy", "Maisy"))
  }
}

// From the preview, these make every kind of change but a review and restoring a name.
const changes: List<Text> = [
  "w\r\r",
  "e\rJune\ry",
  "e\rJune\rn",
  "eaMore.\r",
  "ee More.\r",
  "exy",
  "ed\rKapi\r\r\r\r",
  "er{down}\ry",
  "e{back}2nAlice\r\r",
  "e{back}2wKumanjayi\rJune\r",
  "e{back}3atJune\r",
  "e{back}4wMary\rJune\r",
]

test "however the register is swapped, no change is saved and no file is written" {
  var worker = after_certificate()
  _ = worker.state.change(records => records.add_artist(Artist { name: "Ada" }))
  swap_register(each(Swap.all))
  io.remove("center/documents/0001-certificate.html")
  (swapped, before) = (register_file(), copy worker.state.survey.records)
  worker.press(each(changes))
  expect register_file() == swapped and worker.state.survey.records == before
  expect worker.sees("Quit and start again.") and files_in("documents").is_empty()
  expect Fs.files.keys().count(path => path.contains("register"))
    == if swapped is none { 0 } else { 1 }
}

test "a document that was waiting to be written isn't, until the register is put back" {
  var worker = after_certificate()
  Fs.denied = ["center/documents"]
  worker.press("w\r\r")
  Fs.denied = []
  saved = back_up()
  swap_register(each(Swap.all))
  worker.session.advance(5s)
  worker.press("")
  expect files_in("documents").size == 1 and worker.sees("Quit and start again.")

  io.save("center/register.json", saved)
  worker.session.advance(5s)
  worker.press("w\r\r")
  expect files_in("documents").size == 3 and not worker.sees("Quit")
}

test "what a failed save left behind isn't taken for somebody else's register" {
  var worker = after_certificate()
  Fs.failing_changes = [each(0..most_disk_changes)]
  worker.press("e\rJune\rn")
  Fs.failing_changes = []
  worker.press("{back}aMore.\r")
  expect Worker.saved().paintings[0].story.size == 2
}

// A backup from before a no for the certificate has been put back.
fn after_losing_a_no() -> Worker {
  _ = after_certificate()
  backup = back_up()
  var worker = Worker.start()
  worker.press("\r\rJune\rn")
  Worker.restored_from(backup)
}

test "a restored backup holds every document until somebody confirms that it has been mended" {
  var worker = after_losing_a_no()
  expect files_in("documents").is_empty() and worker.is_on_hold()

  worker.press("\rp")
  for _ in Kind.all { worker.press("w\r\r{right}") }
  expect files_in("documents").is_empty() and Worker.saved().issues.size == 1

  worker.press("e\rJune\rn{back}")
  for n in 0..5 { worker.press("aPart {n}.\r") }
  worker = Worker.start()
  expect worker.is_on_hold() and Worker.saved().paintings[0].story.size == 6

  worker.press("c \r")
  expect worker.sees("A name is needed.") and worker.is_on_hold()

  worker.press("June\r3")
  expect not worker.is_on_hold() and worker.sees("Urgent") and files_in("documents").is_empty()

  worker.press("1\rp{right}w\r")
  expect io.read_text("center/documents/0002-wall-label.html").contains(soak)

  worker = Worker.start()
  worker.press("3")
  expect not worker.is_on_hold() and worker.sees("ended {worker.stamp().on} by June")
}

test "a copy of the register that was last saved starts no hold" {
  _ = after_certificate()
  expect not Worker.restored_from(back_up()).is_on_hold()
  expect files_in("documents") == ["0001-certificate.html"]
}

test "a register that has gone missing starts a hold" {
  _ = after_certificate()
  io.remove("center/register.json")
  expect Worker.start().is_on_hold() and files_in("documents").is_empty()
}

type Event = add_artist | write | confirm | back_up | restart | restore(u8) | lose_register

type History = List<Event> where it.size <= 8

test "documents go out only from the register that was last saved, or after a confirmation" (
  earlier: History,
  later: History,
) {
  set_time_limit(120s)
  var worker = after_certificate(), is_held = false
  var backups: List<List<u8>?> = [register_file(), from_elsewhere()]
  var last_saved = register_file()
  worker.press("{back}{back}")
  swap: List<Event> = [each(Event.restore(1), Event.lose_register)]
  for event in earlier + swap + later {
    (file_before, before) = (register_file(), Worker.saved())
    match event {
      :add_artist => worker.press("2nAlice\r\r")
      :write => if not before.paintings.is_empty() { worker.press("1\rpw\r\r{back}{back}") }
      :confirm => if is_held {
        worker.press("cJune\r")
        is_held = false
      }
      :back_up => backups.push(register_file())
      :restart => {}
      :restore(pick) => put_back(backups[pick % backups.size])
      :lose_register => put_back(none)
    }

    if event is :restart | :restore(_) | :lose_register {
      worker = Worker.start()
      if register_file() != last_saved { is_held = true }
    } else {
      if register_file() != file_before { last_saved = register_file() }
      is_written = event is :write and not is_held and not before.paintings.is_empty()
      expect Worker.saved().issues.size == before.issues.size + if is_written { 1 } else { 0 }
    }

    current = worker.state.survey.standings.count(standing => standing is :current)
    expect files_in("documents").size == if is_held { 0 } else { current }
    expect worker.is_on_hold() == is_held
  }
}

fn put_back(backup: [u8]?) {
  if backup is some(contents) {
    io.save("center/register.json", contents)
  } else {
    io.remove("center/register.json")
  }
}

test "every screen and form shows the hold" {
  var worker = after_losing_a_no()
  worker.press(each("1", "2", "3", "4", "c", "2n", "\r", "\rp", "\rr", "\rx", "\ra", "\r\rJune\r"))
  expect worker.is_on_hold() and worker.sees("entered again")
}

// The folder is new, or it's from a version that kept nothing but the register and the documents.
fn make_older_folder(is_new: Bool) {
  if not is_new {
    _ = after_certificate()
    path: Path = "center/register.json"
    io.save(path, io.read_text(path).replace(`,"is_tracked":true`, ""))
  }

  io.make_folders("center")
  for name in io.list_names("center") {
    if name is not "register.json" | "documents" { io.remove("center/{name}") }
  }
}

test "a new or older folder opens without a hold, and a swap is noticed from then on" {
  is_new = each(true, false)
  make_older_folder(is_new)
  expect not Worker.start().is_on_hold() and files_in("documents").is_empty() == is_new
  expect Worker.restored_from(`{"artists":[{"name":"Alice"}]}`).is_on_hold()
}

test "a register that's copied alone into a new folder is held there, and not where it came from" {
  make_older_folder(each(true, false))
  var worker = Worker.start()
  worker.press("2nAlice\r\r")
  io.make_folders("new")
  io.copy_file("center/register.json", "new/register.json")
  for _ in 0..2 { expect Worker.start("new").is_on_hold() }
  expect io.list_names("new/documents").is_empty() and not Worker.start().is_on_hold()

  worker = Worker.start("new")
  worker.press("cJune\r")
  expect not Worker.start("new").is_on_hold()
  expect io.list_names("new/documents") == files_in("documents")
}

test "a register that arrives with its documents, but no record of its save, is held" {
  _ = after_certificate()
  io.remove("center/last-saved.txt")
  expect Worker.start().is_on_hold() and files_in("documents").is_empty()
}

test "an older folder that has documents but has lost its register is held" {
  make_older_folder(false)
  io.remove("center/register.json")
  for _ in 0..2 { expect Worker.start().is_on_hold() }
}

test "a full disk doesn't keep the program from starting, or change whether it's held" {
  is_restored = each(true, false)
  if is_restored { _ = after_certificate() } else { make_older_folder(false) }
  if is_restored { io.save("center/register.json", from_elsewhere()) }
  Fs.free_bytes = 0
  expect Worker.start().is_on_hold() == is_restored
  expect files_in("documents").is_empty() == is_restored
}

// Types the keys, during which the disk fails once, or stops for good. Then the power may go too.
fn press_through_fault(edit worker: Worker, keys: Str) {
  at = each(0..most_disk_changes)
  is_cut = each(true, false)
  if is_cut { Disk.power_loss_after = at } else { Fs.failing_changes = [at] }
  before = Fs.changes_tried
  worker.press(keys)
  expect Fs.changes_tried - before < most_disk_changes
  Fs.failing_changes = []
  if is_cut { Disk.restart(each(0..4)) }
}

// More than one key ever makes, so that a fault is tried at every one of them.
const most_disk_changes = 40

test "no fault in a save starts a hold, or lets a later restore go unnoticed" {
  set_time_limit(120s)
  var worker = after_certificate()
  backup = back_up()
  worker.press("e\rJune\r")
  press_through_fault(edit worker, "n")
  is_known = worker.sees("needs replacing")
  if not is_known or each(true, false) { expect not Worker.start().is_on_hold() }

  has_no = not Worker.saved().paintings[0].story[0].may_appear(:certificate)
  expect has_no or not is_known
  expect Worker.restored_from(backup).is_on_hold() == has_no
}

test "no fault in a save ends a hold, unless the confirmation is kept" {
  set_time_limit(120s)
  var worker = after_losing_a_no()
  press_through_fault(edit worker, each("2nAlice\r\r", "cMaisie\r"))
  is_confirmed = io.read("center/register.json").contains("Maisie")
  expect Worker.start().is_on_hold() != is_confirmed
  expect files_in("documents").is_empty() != is_confirmed
}

test "a refused change doesn't vouch for a swapped register that happens to have the same one" {
  var worker = after_certificate(), records = Worker.saved()
  _ = records.issue(PaintingId(0), :certificate, "", worker.stamp().on)
  io.save("center/register.json", json.encode(records))
  worker.press("w\r\r")
  expect worker.sees("Quit and start again.") and Worker.start().is_on_hold()
}

test "a folder that was restored with read-only files can be saved to, and is private again" {
  _ = after_certificate()
  for name in ["register.json", "last-saved.txt"] { file_details.chmod("center/{name}", 0o444) }
  var worker = Worker.start()
  worker.press("2nAlice\r\r")
  expect Worker.saved().artists.size == 2
  expect file_details.metadata("center/register.json", true).map(file => file.mode & 0o777) == 0o600
}
