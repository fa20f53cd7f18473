import system { FakeDisk }
import ./keys { escape }
import ./worker { Worker }

with Fs, Disk, FileInfo, FileControl = FakeDisk.new()

// A painting has a story, a document that needs replacing and a withdrawn name.
fn busy_worker() -> Worker {
  var worker = Worker.with_story(["One.", "Mary's place."])
  worker.press("\rthe artist\ryyypw\r\r{escape}")
  worker.press(escape)
  worker.press("2wKumanjayi\rJune\r")
  worker
}

// The keys that lead to each screen and to a dialog.
const routes: List<Text> = [
  "1", "2", "3", "4", "1\r", "1\rp", "1\rr", "1\rx", "1\ra", "1\r\rJune\r", "2s", "2s\r",
  "2sx1", "2sa1\r", "2\rC-2\r\r\r\r\ru", "3\rrJune\rw\rMary\r",
  "2\rC-3\r\r\r\r\ru\r", "2sx1\rJune\rl", "2sa2\rJune\rl\r",
]

type Choices = List<u8> where it.size <= 60

test "no keys or clicks crash it, or leave the disk behind the screen" (
  route: u8,
  choices: Choices,
) {
  set_time_limit(120s)
  var worker = busy_worker()
  worker.press(routes[Int(route) % routes.size])
  for choice in choices {
    events = worker.session.active_events()
    worker.session.send_event(events[choice % events.size])
    worker.press("")
  }

  expect Worker.saved() == worker.state.survey.records
}

test "every screen can be drawn at any size" (columns: u8, rows: u8) {
  set_time_limit(120s)
  var worker = busy_worker()
  for keys in routes {
    worker.press(keys)
    worker.session.resize((Int(columns), Int(rows)))
    worker.press("")
    for _ in 0..4 { worker.press(escape) }
  }
}
