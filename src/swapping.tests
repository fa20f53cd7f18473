// Somebody puts another register in the folder.
import io
import json
import system { FakeDisk }
import ./register { PaintingId }
import ./story { Decision, Kind }
import ./worker { Worker, back, escape, last_year, right }

with Fs, Disk, FileInfo, FileControl = FakeDisk.new()

const soak = "The women dig at the soak."

fn register_file() -> List<u8>? { Fs.files.get("center/register.json") }

fn files_in(folder: Str) -> List<Text> { io.list_names("center/{folder}") }

// The worker is at the preview of Daisy's C-1, whose passage has three yeses. Certificate 1 is out.
fn after_certificate() -> Worker {
  var worker = Worker.start()
  worker.press("2nDaisy\r\r\rC-1\r\r\r\r\ra{soak}\r\rDaisy\ryyypw\r")
  worker
}

// The register as it might be on another computer, with a gallery's certificate and then a no.
fn from_elsewhere() -> List<u8> {
  var records = Worker.saved()
  stamp = last_year()
  _ = records.issue(PaintingId(0), :certificate, "A gallery", stamp.on)
  records.decide(PaintingId(0), 0, Decision { kind: :certificate, is_yes: false, stamp })
  json.encode(records).into_bytes()
}

test "a register that's replaced while the program is open isn't saved over" {
  var worker = after_certificate()
  replacement = from_elsewhere()
  io.save("center/register.json", replacement)
  worker.press("w\r")
  expect worker.sees("Quit and start again.")

  worker.press(escape)
  worker.press("e\rJune\rn")
  expect worker.sees("Quit and start again.")
  expect register_file() == replacement and files_in("documents") == ["0001-certificate.html"]

  worker = Worker.start()
  worker.press("\r")
  expect worker.sees("Certificate: no") and is_on_hold(worker)
  expect worker.state.survey.records.issues[1].destination == "A gallery"
}

type Swap = replace | remove | empty | change_a_letter

fn swap_register(swap: Swap) {
  path: Path = "center/register.json"
  match swap {
    :replace => io.save(path, from_elsewhere())
    :remove => io.remove(path)
    :empty => io.save(path, "")
    :change_a_letter => io.save(path, io.read_text(path).replace("Daisy", "Maisy"))
  }
}

// From the preview, these make every kind of change but a review and restoring a name.
const changes: List<Text> = [
  "w\r",
  "e\rJune\ry",
  "e\rJune\rn",
  "eaMore.\r",
  "ee More.\r",
  "exy",
  "ed\rKapi\r\r\r\r",
  "e{back}2nAlice\r\r",
  "e{back}2wKumanjayi\rJune\r",
  "e{back}3atJune\r",
  "e{back}4wMary\rJune\r",
]

test "however the register is swapped, no change is saved and no file is written" {
  var worker = after_certificate()
  swap_register(each(Swap.all))
  io.remove("center/documents/0001-certificate.html")
  (swapped, before) = (register_file(), copy worker.state.survey.records)
  worker.press(each(changes))
  expect register_file() == swapped and worker.state.survey.records == before
  expect worker.sees("Quit and start again.") and files_in("documents").is_empty()
  expect Fs.files.keys().count(path => path.contains("register"))
    == if swapped is none { 0 } else { 1 }
}

test "a document that was waiting to be written isn't, until the register is put back" {
  var worker = after_certificate()
  Fs.denied = ["center/documents"]
  worker.press("w\r")
  Fs.denied = []
  saved = io.read("center/register.json")
  swap_register(each(Swap.all))
  worker.session.advance(5s)
  worker.press("")
  expect files_in("documents").size == 1 and worker.sees("Quit and start again.")

  io.save("center/register.json", saved)
  worker.session.advance(5s)
  worker.press("w\r")
  expect files_in("documents").size == 3 and not worker.sees("Quit")
}

test "what a failed save left behind isn't taken for somebody else's register" {
  var worker = after_certificate()
  Fs.failing_changes = [each(0..30)]
  worker.press("e\rJune\rn")
  Fs.failing_changes = []
  worker.press("{back}aMore.\r")
  expect Worker.saved().paintings[0].story.size == 2
}

fn is_on_hold(worker: Worker) -> Bool { worker.sees("On hold: the register") }

fn restored_from(backup: [u8]) -> Worker {
  io.save("center/register.json", backup)
  Worker.start()
}

// A backup from before a no for the certificate has been put back.
fn after_losing_a_no() -> Worker {
  _ = after_certificate()
  backup = io.read("center/register.json")
  var worker = Worker.start()
  worker.press("\r\rJune\rn")
  restored_from(backup)
}

test "a restored backup holds every document until somebody confirms that it has been mended" {
  var worker = after_losing_a_no()
  expect files_in("documents").is_empty() and is_on_hold(worker)

  worker.press("\rp")
  for _ in Kind.all { worker.press("w\r{right}") }
  expect files_in("documents").is_empty() and Worker.saved().issues.size == 1

  worker.press("e\rJune\rn{back}")
  for n in 0..5 { worker.press("aPart {n}.\r") }
  worker = Worker.start()
  expect is_on_hold(worker) and Worker.saved().paintings[0].story.size == 6

  worker.press("c \r")
  expect worker.sees("A name is needed.") and is_on_hold(worker)

  worker.press("June\r3")
  expect not is_on_hold(worker) and worker.sees("Urgent") and files_in("documents").is_empty()

  worker.press("1\rp{right}w\r")
  expect io.read_text("center/documents/0002-wall-label.html").contains(soak)

  worker = Worker.start()
  worker.press("3")
  expect not is_on_hold(worker) and worker.sees("ended {worker.stamp().on} by June")
}

test "in a hold, a lost document's file is set aside, and the others come back afterwards" {
  _ = after_certificate()
  backup = io.read("center/register.json")
  var worker = Worker.start()
  worker.press("\rp{right}w\r")
  worker = restored_from(backup)
  expect is_on_hold(worker) and files_in("documents").is_empty()
  expect files_in("unrecorded") == ["0002-wall-label.html"]

  worker.press("cJune\r")
  expect files_in("documents") == ["0001-certificate.html"]
}

test "a copy of the register that was last saved starts no hold" {
  _ = after_certificate()
  expect not is_on_hold(restored_from(io.read("center/register.json")))
  expect files_in("documents") == ["0001-certificate.html"]
}

test "a register that has gone missing starts a hold" {
  _ = after_certificate()
  io.remove("center/register.json")
  expect is_on_hold(Worker.start()) and files_in("documents").is_empty()
}
