// What's left in documents/ and unrecorded/ after a kill or a restore.
import io
import system { FakeDisk }
import ./daisy { approved }
import ./keys { home }
import ./worker { Worker }

with Fs, Disk, FileInfo, FileControl = FakeDisk.new()

fn files_in(folder: Str) -> List<Text> { io.list_names("center/{folder}") }

// Saves Daisy's C-1, with nothing issued, and returns a backup of that.
fn first_backup() -> List<u8> {
  var worker = Worker(approved())
  worker.press("2e\r\r")
  io.read("center/register.json")
}

fn write_certificate(buyer: Str) {
  var worker = Worker.start()
  worker.press("\rpw\r{buyer}\r")
}

fn restored_from(backup: [u8]) -> Worker {
  io.save("center/register.json", backup)
  Worker.start()
}

fn refuse_cave(edit worker: Worker) {
  worker.ask_about(1, 2)
  worker.press("n{home}")
}

// A kill left a file with this name while the real program was writing a certificate.
const unfinished = ".0001-certificate.html.5f1c0e7a9b3d2468.saving~"

test "a certificate that a kill left unfinished doesn't outlast a restore" {
  backup = first_backup()
  own: List<Text> = [".notes", "prices.txt"]
  for name in own { io.save("center/documents/{name}", "Ours.") }
  write_certificate("Helen Okafor")
  io.rename("center/documents/0001-certificate.html", "center/documents/{unfinished}")
  var worker = restored_from(backup)
  expect worker.sees("On hold") and files_in("documents") == own

  refuse_cave(edit worker)
  worker.press("cJune\r")
  expect not Worker.start().sees("On hold") and files_in("documents") == own
}

// Whether Documents says that this file, and no other, isn't in the register.
fn warns_of(edit worker: Worker, name: Str) -> Bool {
  worker.press("{home}3")
  worker.sees("1 document isn't in the register") and worker.sees(name)
}

fn warns_of_none(edit worker: Worker) -> Bool {
  worker.press("{home}3")
  not worker.sees("the register.") and not worker.sees("unrecorded/")
}

test "a file that was set aside isn't warned of while the register has its record" {
  (backup, name) = (first_backup(), "0001-certificate.html")
  write_certificate("Helen Okafor")
  right = io.read("center/register.json")
  var worker = restored_from(backup)
  expect warns_of(edit worker, name)

  worker = restored_from(right)
  worker.press("cJune\r3a")
  expect worker.sees("Current") and files_in("documents") == [name]
  expect warns_of_none(edit worker)

  refuse_cave(edit worker)
  expect warns_of_none(edit worker) and worker.sees("Urgent")

  worker = Worker.start()
  expect warns_of_none(edit worker) and files_in("unrecorded") == [name]

  worker = restored_from(backup)
  expect warns_of(edit worker, name)

  refuse_cave(edit worker)
  worker.press("cJune\r\rpw\rRiverbend Gallery\r")
  expect io.read_text("center/documents/{name}").contains("Riverbend Gallery")
  expect warns_of(edit worker, name)
  expect io.read_text("center/unrecorded/{name}").contains("Helen Okafor")
}

test "a second file that's set aside under one name doesn't replace the first" {
  var worker = daisy.typed_in()
  for (buyer, confirmer) in [("Helen Okafor", "June"), ("Riverbend Gallery", "May")] {
    backup = io.read("center/register.json")
    write_certificate(buyer)
    worker = restored_from(backup)
    worker.press("c{confirmer}\r3")
  }

  expect worker.sees("The last hold was ended {worker.stamp().on} by May.")
  expect worker.sees("2 documents aren't in the register") and files_in("documents").is_empty()
  expect io.read_text("center/unrecorded/0001-certificate.html").contains("Helen Okafor")
  expect io.read_text("center/unrecorded/0001-certificate-2.html").contains("Riverbend Gallery")
}

type Event = write(Bool) | refuse | take_back | restore(u8) | restart | scribble(u8)

type History = List<Event> where 4 <= it.size <= 12

// A register, and the page of each of its documents, as it was first written.
data Backup { register: List<u8>, pages: List<List<u8>> }

test "after any restores, the files warned of are just those that the register didn't write" (
  history: History,
) {
  set_time_limit(120s)
  var backups: List<Backup> = [Backup { register: first_backup(), pages: [] }]
  var worker = Worker.start(), pages = List<List<u8>>(), set_aside = List<Text>()
  io.make_folders("center/unrecorded")
  opening: List<Event> = [:write(true), :restore(0)]
  for event in opening + history {
    match event {
      :write(is_helen) => {
        if worker.sees("On hold") { worker.press("cJune\r") }
        worker.press("{home}1\rpw\r{if is_helen { "Helen" } else { "Tom" }}\r{home}")
        pages.push(io.read("center/documents/{(pages.size + 1).zero_pad(4)}-certificate.html"))
        backups.push(Backup { register: io.read("center/register.json"), pages })
      }
      :refuse => refuse_cave(edit worker)
      :take_back => if worker.sees("replacing") { worker.press("3tJune\r") }
      :restore(pick) => {
        backup = backups[pick % backups.size]
        worker = restored_from(backup.register)
        pages = backup.pages
      }
      :restart => worker = Worker.start()
      :scribble(pick) => {
        path: Path = "center/unrecorded/{set_aside[pick % set_aside.size]}"
        io.save(path, io.read_text(path).replace("country", "own country"))
        worker.press("2e\r\r")
      }
    }

    expect set_aside.all(name => files_in("unrecorded").has(name))
    set_aside = files_in("unrecorded")
    expect worker.state.unrecorded
      == set_aside.filter(name => not pages.has(io.read("center/unrecorded/{name}")))
  }
}
