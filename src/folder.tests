// What becomes of each file in documents/ and unrecorded/ after a kill, a restore or a change by
// hand. Whether a restore is noticed at all is for swapping.tests.
import file_details
import io
import system { FakeDisk }
import ./daisy { approved }
import ./disk { back_up, files_in }
import ./keys { down, escape, home, right }
import ./worker { Worker }

with Fs, Disk, FileInfo, FileControl = FakeDisk.new()

// Saves Daisy's C-1, with nothing issued, and returns a backup of that.
fn first_backup() -> List<u8> {
  var worker = Worker(approved())
  worker.press("2e\r\r")
  back_up()
}

fn write_certificate(buyer: Str) {
  var worker = Worker.start()
  worker.press("\rpw\r{buyer}\r")
}

fn refuse_cave(edit worker: Worker) {
  worker.ask_about(1, 2)
  worker.press("n{home}")
}

// A kill left a file with this name while the real program was writing a certificate.
const unfinished = ".0001-certificate.html.5f1c0e7a9b3d2468.saving~"

test "a certificate that a kill left unfinished doesn't outlast a restore" {
  backup = first_backup()
  own: List<Text> = [".notes", "prices.txt"]
  for name in own { io.save("center/documents/{name}", "Ours.") }
  write_certificate("Helen Okafor")
  io.rename("center/documents/0001-certificate.html", "center/documents/{unfinished}")
  var worker = Worker.restored_from(backup)
  expect worker.sees("On hold") and files_in("documents") == own

  refuse_cave(edit worker)
  worker.press("cJune\r")
  expect not Worker.start().sees("On hold") and files_in("documents") == own
}

test "in a hold, a lost document's file is set aside, and the others come back afterwards" {
  _ = daisy.typed_in()
  write_certificate("")
  backup = back_up()
  var worker = Worker.start()
  worker.press("\rp{right}w\r")
  worker = Worker.restored_from(backup)
  expect worker.is_on_hold() and files_in("documents").is_empty()
  expect files_in("unrecorded") == ["0002-wall-label.html"]

  worker.press("cJune\r")
  expect files_in("documents") == ["0001-certificate.html"]
}

test "a label that a restored register doesn't know of leaves the folder, and is listed" {
  var worker = Worker.with_story(["One."])
  worker.press("\rthe artist\ryyypw\r\r")
  backup = back_up()
  worker.press("{right}w\r")
  label = io.read("center/documents/0002-wall-label.html")

  worker = Worker.restored_from(backup)
  worker.press("cJune\r\r\rJune\r{down}n")
  expect files_in("documents") == ["0001-certificate.html"]
  expect io.read("center/unrecorded/0002-wall-label.html") == label
  expect worker.sees("1 document isn't in the register")

  worker = Worker.start()
  worker.press("3")
  expect worker.sees("Don't send") and worker.sees("0002-wall-label.html")

  io.remove("center/unrecorded/0002-wall-label.html")
  worker.session.advance(5s)
  worker.press("")
  expect not worker.sees("register")
}

test "another document's file isn't taken for the recorded one, or lost, because of its name" {
  is_refused = each(true, false)
  var worker = Worker.with_story(["One.", "Two."])
  worker.press("\rthe artist\ryyy")
  unissued = back_up()
  worker.press("pw\r\r{escape}")
  if is_refused { worker.press("\rn") }
  with_two = back_up()

  worker = Worker.restored_from(unissued)
  worker.press("cJune\r\r\rJune\ryyypw\r\r")
  worker = Worker.restored_from(with_two)
  worker.press("cJune\r")
  expect files_in("documents").size == if is_refused { 0 } else { 1 }
  expect files_in("documents")
    .all(name => not io.read_text("center/documents/{name}").contains("One."))

  kept = files_in("unrecorded").map(name => io.read_text("center/unrecorded/{name}"))
  expect kept.count(text => text.contains("One.")) == 1
  expect kept.size == if is_refused { 1 } else { 2 }
}

test "a file whose words were shortened by hand is written again at the next start" {
  _ = Worker.after_issuing()
  written = io.read_text("center/documents/0002-wall-label.html")
  io.save("center/documents/0002-wall-label.html", written.replace("One.", "O..."))
  expect Worker.start().sees("1 document isn't in the register")
  expect io.read_text("center/documents/0002-wall-label.html") == written
}

test "an ordinary start leaves every file alone, even one with an older style" {
  _ = Worker.after_issuing()
  written = io.read_text("center/documents/0002-wall-label.html")
  io.save("center/documents/0002-wall-label.html", written.replace("Georgia", "Palatino"))
  for name in ["2027-prices.html", "1-listing.html", "0009-listing.html.txt", "copy-listing.html"] {
    io.save("center/documents/{name}", "")
  }

  before = copy Fs.files
  expect not Worker.start().sees("register") and Fs.files == before
}

test "a file that can't be set aside doesn't keep a wrong one in the folder, and it's tried again" {
  var worker = Worker.after_issuing()
  io.save("center/documents/0009-listing.html", "One.")
  Fs.denied = ["center/unrecorded"]
  worker.press("\rn")
  expect worker.sees("Don't use the documents folder")
  expect files_in("documents") == ["0002-wall-label.html", "0009-listing.html"]

  Fs.denied = []
  worker.session.advance(5s)
  worker.press("")
  expect files_in("documents") == ["0002-wall-label.html"] and worker.sees("1 document isn't")
}

test "words that have no consent are kept where only their owner can read them" {
  _ = Worker.after_issuing()
  io.save("center/documents/0009-listing.html", "Two.")
  _ = Worker.start()
  expect file_details.metadata("center/register.json", true).map(file => file.mode & 0o777) == 0o600
  expect file_details.metadata("center/unrecorded", true).map(file => file.mode & 0o777) == 0o700
}

// Whether Documents says that this file, and no other, isn't in the register.
fn warns_of(edit worker: Worker, name: Str) -> Bool {
  worker.press("{home}3")
  worker.sees("1 document isn't in the register") and worker.sees(name)
}

fn warns_of_none(edit worker: Worker) -> Bool {
  worker.press("{home}3")
  not worker.sees("the register.") and not worker.sees("unrecorded/")
}

test "a file that was set aside isn't warned of while the register has its record" {
  (backup, name) = (first_backup(), "0001-certificate.html")
  write_certificate("Helen Okafor")
  newer = back_up()
  var worker = Worker.restored_from(backup)
  expect warns_of(edit worker, name)

  worker = Worker.restored_from(newer)
  worker.press("cJune\r3a")
  expect worker.sees("Current") and files_in("documents") == [name]
  expect warns_of_none(edit worker)

  refuse_cave(edit worker)
  expect warns_of_none(edit worker) and worker.sees("Urgent")

  worker = Worker.start()
  expect warns_of_none(edit worker) and files_in("unrecorded") == [name]

  worker = Worker.restored_from(backup)
  expect warns_of(edit worker, name)

  refuse_cave(edit worker)
  worker.press("cJune\r\rpw\rRiverbend Gallery\r")
  expect io.read_text("center/documents/{name}").contains("Riverbend Gallery")
  expect warns_of(edit worker, name)
  expect io.read_text("center/unrecorded/{name}").contains("Helen Okafor")
}

test "a second file that's set aside under one name doesn't replace the first" {
  var worker = daisy.typed_in()
  for (buyer, confirmer) in [("Helen Okafor", "June"), ("Riverbend Gallery", "May")] {
    backup = back_up()
    write_certificate(buyer)
    worker = Worker.restored_from(backup)
    worker.press("c{confirmer}\r3")
  }

  expect worker.sees("The last hold was ended {worker.stamp().on} by May.")
  expect worker.sees("2 documents aren't in the register") and files_in("documents").is_empty()
  expect io.read_text("center/unrecorded/0001-certificate.html").contains("Helen Okafor")
  expect io.read_text("center/unrecorded/0001-certificate-2.html").contains("Riverbend Gallery")
}

type Event = write(Bool) | refuse | take_back | restore(u8) | restart | scribble(u8)

type History = List<Event> where 4 <= it.size <= 12

// A register, and the page of each of its documents, as it was first written.
data Backup { register: List<u8>, pages: List<List<u8>> }

test "after any restores, the files warned of are just those that the register didn't write" (
  history: History,
) {
  set_time_limit(120s)
  var backups: List<Backup> = [Backup { register: first_backup(), pages: [] }]
  var worker = Worker.start(), pages = List<List<u8>>(), set_aside = List<Text>()
  io.make_folders("center/unrecorded")
  opening: List<Event> = [:write(true), :restore(0)]
  for event in opening + history {
    match event {
      :write(is_helen) => {
        if worker.sees("On hold") { worker.press("cJune\r") }
        worker.press("{home}1\rpw\r{if is_helen { "Helen" } else { "Tom" }}\r{home}")
        pages.push(io.read("center/documents/{(pages.size + 1).zero_pad(4)}-certificate.html"))
        backups.push(Backup { register: back_up(), pages })
      }
      :refuse => refuse_cave(edit worker)
      :take_back => if worker.sees("replacing") { worker.press("3tJune\r") }
      :restore(pick) => {
        backup = backups[pick % backups.size]
        worker = Worker.restored_from(backup.register)
        pages = backup.pages
      }
      :restart => worker = Worker.start()
      :scribble(pick) => {
        path: Path = "center/unrecorded/{set_aside[pick % set_aside.size]}"
        io.save(path, io.read_text(path).replace("country", "own country"))
        worker.press("2e\r\r")
      }
    }

    expect set_aside.all(name => files_in("unrecorded").has(name))
    set_aside = files_in("unrecorded")
    expect worker.state.unrecorded
      == set_aside.filter(name => not pages.has(io.read("center/unrecorded/{name}")))
  }
}
