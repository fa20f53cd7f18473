import system { FakeDisk }
import ./register { Artist, Details }
import ./worker { Worker, catalog, clear_field, down, escape }

with Fs, Disk, FileInfo, FileControl = FakeDisk.new()

test "an artist is added, and then corrected" {
  var worker = Worker()
  worker.press("2n Mery Smith \rLuritja\r")
  expect worker.state.survey.records.artists
    == [Artist { name: "Mery Smith", community: "Luritja" }]

  worker.press("e{clear_field}Mary Smith\r\r")
  expect worker.state.survey.records.artists
    == [Artist { name: "Mary Smith", community: "Luritja" }]
  expect worker.sees("Mary Smith") and not worker.sees("Mery")
}

test "an artist needs a name, and the form stays open to get one" {
  var worker = Worker()
  worker.press("2n \rLuritja\r")
  expect worker.sees("A name is needed.") and worker.sees("Luritja")
  expect worker.state.survey.records.artists.is_empty()
}

test "one stray key doesn't discard typing" {
  leave = each(escape, "\x03")
  var worker = Worker()
  worker.press("2nMary{leave}")
  expect worker.sees("This isn't saved.")

  worker.press(" Smith{leave}")
  expect worker.sees("Mary Smith")

  worker.press(leave)
  expect not worker.sees("Mary") and not worker.session.has_quit()
}

test "a form with nothing typed in it closes at once" {
  var worker = Worker()
  worker.press("2n{escape}")
  expect worker.state.prompt is none
}

test "a change that can't be saved isn't made, and can be tried again" {
  var worker = Worker()
  Fs.free_bytes = 0
  worker.press("2nMary Smith\r\r")
  expect worker.sees("Not saved") and worker.state.survey.records.artists.is_empty()

  Fs.free_bytes = 1 << 20
  worker.press("\r")
  expect worker.state.survey.records.artists == [Artist { name: "Mary Smith" }]
}

test "a painting under the wrong artist is reassigned, and its documents are listed" {
  var worker = Worker.with_story([])
  worker.press("pw\r{escape}")
  worker.press(escape)
  worker.press("2nTom Jones\r\r1\rr{down}{escape}")
  expect worker.sees("Mary Smith · 2027")

  worker.press("r{down}\r")
  expect worker.sees("Tom Jones · 2027") and worker.sees("1 issued document needs replacing")
}

test "each key acts on the selected artist, and nobody else" {
  (choice, at) = each((down, 1), ("{down}{down}", 2), ("/Ada\r", 2))
  id = ArtistId(at)
  var expected = catalog()
  var worker = Worker(expected)
  worker.press("2{choice}")
  match each(0..3) {
    0 => {
      worker.press("e{clear_field}Kumanjayi\r\r")
      expected.update_artist(id, Artist { name: "Kumanjayi" })
    }
    1 => {
      worker.press("wKumanjayi\rJune\r")
      _ = expected.replace_name(id, "Kumanjayi", worker.stamp())
    }
    else => {
      worker.press("\rC-3\r\r\r\r\r")
      _ = expected.add_painting(id, Details { catalog_number: "C-3" })
    }
  }

  expect Worker.saved() == expected
}
