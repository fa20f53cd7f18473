import io
import system { FakeDisk }
import ./disk { files_in }
import ./keys { down, escape }
import ./samples { catalog, last_year }
import ./worker { Worker }

with Fs, Disk, FileInfo, FileControl = FakeDisk.new()

// A certificate with this passage is out, and the worker is at the lists.
fn after_issuing(words: Str) -> Worker {
  var worker = Worker.with_story([words])
  worker.press("\rthe artist\ryyypwA. Buyer\r\r{escape}")
  worker.press(escape)
  worker
}

test "withdrawing an artist's name renames them, and lists what has the old name" {
  var worker = after_issuing("One.")
  worker.press("2wKumanjayi Smith\rJune, her daughter\r")
  expect worker.sees("Now watching for: Mary Smith, Mary.")
    and worker.sees("1 issued document needs")
  expect files_in("documents").is_empty()

  worker.press("3")
  expect worker.sees("Urgent") and worker.sees("It has a withdrawn name.")

  worker.press("\rw\r\r")
  certificate = io.read_text("center/documents/0002-certificate.html")
  expect certificate.contains("Kumanjayi Smith") and not certificate.contains("Mary")
}

test "an artist isn't renamed unless the old name is withdrawn too" {
  var worker = after_issuing("One.")
  worker.press(each("2wKumanjayi\r\r", "2w\rJune\r"))
  records = worker.state.survey.records
  expect worker.sees("A name is needed.")
  expect records.artists[0].name == "Mary Smith" and records.withdrawals.is_empty()
}

test "a relative's name is withdrawn, caught in a story and restored" {
  var worker = after_issuing("Tommyku ngura.")
  worker.press("4wTommy\rhis son\r")
  expect worker.sees("Withdrawn") and worker.sees("1 issued document needs")

  worker.press("rhis family\r")
  expect worker.sees("Restored") and not worker.sees("needs replacing")
  expect files_in("documents") == ["0001-certificate.html"]
}

test "r restores the selected withdrawal, and not a namesake's" {
  row = each(0..3)
  var records = catalog()
  for name in ["Maisie", "Jack", "Maisie"] { _ = records.withdraw_name(name, last_year()) }
  var worker = Worker(records), expected = copy records.withdrawals
  worker.press("4{down.repeat(row)}rJune\r")
  expected[2 - row].restored = worker.stamp()
  expect Worker.saved().withdrawals == expected
  expect worker.sees("3 issued documents need") and files_in("documents").is_empty()
}
