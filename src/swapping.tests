// Somebody puts another register in the folder.
import io
import json
import system { FakeDisk }
import ./register { PaintingId }
import ./story { Decision }
import ./worker { Worker, escape, last_year }

with Fs, Disk, FileInfo, FileControl = FakeDisk.new()

const soak = "The women dig at the soak."

fn register_file() -> List<u8>? { Fs.files.get("center/register.json") }

fn files_in(folder: Str) -> List<Text> { io.list_names("center/{folder}") }

// The worker is at the preview of Daisy's C-1, whose passage has three yeses. Certificate 1 is out.
fn after_certificate() -> Worker {
  var worker = Worker.start()
  worker.press("2nDaisy\r\r\rC-1\r\r\r\r\ra{soak}\r\rDaisy\ryyypw\r")
  worker
}

// The register as it might be on another computer, with a gallery's certificate and then a no.
fn from_elsewhere() -> List<u8> {
  var records = Worker.saved()
  stamp = last_year()
  _ = records.issue(PaintingId(0), :certificate, "A gallery", stamp.on)
  records.decide(PaintingId(0), 0, Decision { kind: :certificate, is_yes: false, stamp })
  json.encode(records).into_bytes()
}

test "a register that's replaced while the program is open isn't saved over" {
  var worker = after_certificate()
  replacement = from_elsewhere()
  io.save("center/register.json", replacement)
  worker.press("w\r")
  expect worker.sees("Quit and start again.")

  worker.press(escape)
  worker.press("e\rJune\rn")
  expect worker.sees("Quit and start again.")
  expect register_file() == replacement and files_in("documents") == ["0001-certificate.html"]

  worker = Worker.start()
  worker.press("\r")
  expect worker.sees("Certificate: no")
  expect worker.state.survey.records.issues[1].destination == "A gallery"
}
