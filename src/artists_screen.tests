import system { FakeDisk }
import ./daisy
import ./keys { back, clear_field, down, escape, up }
import ./register { Artist, Details }
import ./samples { catalog }
import ./worker { Worker }

with Fs, Disk, FileInfo, FileControl = FakeDisk.new()

test "an artist is added, and then corrected" {
  var worker = Worker()
  worker.press("2n Mery Smith \rLuritja\r")
  expect worker.state.survey.records.artists
    == [Artist { name: "Mery Smith", community: "Luritja" }]

  worker.press("e{clear_field}Mary Smith\r\r")
  expect worker.state.survey.records.artists
    == [Artist { name: "Mary Smith", community: "Luritja" }]
  expect worker.sees("Mary Smith") and not worker.sees("Mery")
}

test "an artist needs a name, and the form stays open to get one" {
  var worker = Worker()
  worker.press("2n \rLuritja\r")
  expect worker.sees("A name is needed.") and worker.sees("Luritja")
  expect worker.state.survey.records.artists.is_empty()
}

test "one stray key doesn't discard typing" {
  leave = each(escape, "\x03")
  var worker = Worker()
  worker.press("2nMary{leave}")
  expect worker.sees("This isn't saved.")

  worker.press(" Smith{leave}")
  expect worker.sees("Mary Smith")

  worker.press(leave)
  expect not worker.sees("Mary") and not worker.session.has_quit()
}

test "a form with nothing typed in it closes at once" {
  var worker = Worker()
  worker.press("2n{escape}")
  expect worker.state.prompt is none
}

test "a change that can't be saved isn't made, and can be tried again" {
  var worker = Worker()
  Fs.free_bytes = 0
  worker.press("2nMary Smith\r\r")
  expect worker.sees("Not saved") and worker.state.survey.records.artists.is_empty()

  Fs.free_bytes = 1 << 20
  worker.press("\r")
  expect worker.state.survey.records.artists == [Artist { name: "Mary Smith" }]
}

test "a painting under the wrong artist is reassigned, and its documents are listed" {
  var worker = Worker.with_story([])
  worker.press("pw\r\r{escape}")
  worker.press(escape)
  worker.press("2nTom Jones\r\r1\rr{down}{escape}")
  expect worker.sees("Mary Smith · 2027")

  worker.press("r{down}\ry")
  expect worker.sees("Tom Jones · 2027") and worker.sees("1 issued document needs replacing")
}

test "each key acts on the selected artist, and nobody else" {
  (choice, at) = each((down, 1), ("{down}{down}", 2), ("/Ada\r", 2))
  id = ArtistId(at)
  var expected = catalog()
  var worker = Worker(expected)
  worker.press("2{choice}")
  match each(0..3) {
    0 => {
      worker.press("e{clear_field}Kumanjayi\r\r")
      expected.update_artist(id, Artist { name: "Kumanjayi" })
    }
    1 => {
      worker.press("wKumanjayi\rJune\r")
      _ = expected.replace_name(id, "Kumanjayi", worker.stamp())
    }
    else => {
      worker.press("\rC-3\r\r\r\r\r")
      _ = expected.add_painting(id, Details { catalog_number: "C-3" })
    }
  }

  expect Worker.saved() == expected
}

// The worker is at Daisy's C-1. Its passage has yes, no and yes, and certificate 1 is out.
fn at_daisys_painting() -> Worker {
  var worker = Worker.start()
  worker.press("2nAlice\r\rnDaisy\r\r\rC-1\r\r\r\r\raThis is my father's country.\r")
  worker.press("\rDaisy\rynypw\r\r{back}")
  worker
}

test "r and Enter don't give a painting to another artist" {
  var worker = at_daisys_painting()
  before = copy Fs.files
  worker.press("r\r")
  expect Fs.files == before and worker.sees("Certificate: yes")

  worker.press("r{up}\r")
  expect worker.sees("From Daisy") and worker.sees("To Alice")

  worker.press(escape)
  expect Fs.files == before and not worker.sees("To Alice")
}

test "a yes lapses when the painting is reassigned, even if it's moved back" {
  lapsed = "Certificate: not asked  Wall label: no  Public listing: not asked"
  var worker = at_daisys_painting()
  worker.press("r{up}\ry")
  expect worker.sees(lapsed) and worker.state.survey.standings == [:shows_withdrawn]

  worker.press("p")
  expect worker.sees("Alice") and not worker.sees("country")

  worker.press("{back}r{down}\ry")
  worker = Worker.start()
  worker.press("\r")
  expect worker.sees("Daisy") and worker.sees(lapsed)
  expect worker.state.survey.standings == [:shows_withdrawn]

  worker.press("\rDaisy\ry")
  expect worker.state.survey.standings == [:current]
  expect worker.screen.count("Certificate: yes, from Daisy") == 2
  expect worker.screen.count("yes, from Daisy (lapsed") == 2 and worker.sees("no, from Daisy")
}

test "the list opens on the painting's own artist, whoever was selected or looked for last" {
  var records = catalog()
  for n in 0..60 { _ = records.add_artist(Artist { name: "Painter {n}" }) }
  artist = ArtistId(each(0, 2, 50))
  _ = records.add_painting(artist, Details { catalog_number: "C-3" })
  var worker = Worker(records)
  worker.press(each("\r", "2{down}1\r", "/C-3\r\r", "\rr/Tom\r{back}{back}"))
  worker.press("r")
  expect worker.highlighted.contains(records.artist(artist).name)

  worker.press("\r")
  expect worker.state.survey.records == records and worker.sees("No story yet.")
}

test "only y confirms a reassignment" {
  var worker = at_daisys_painting()
  before = Worker.saved()
  worker.press("r{up}\r")
  others = worker.session.active_events().filter(event => event is not :key(:char('y'), _))
  worker.session.send_event(others[each(0..others.size)])
  worker.press("\r\r")
  expect Worker.saved() == before
}

test "the question before reassigning tells two artists of one name apart" {
  var worker = daisy.typed_in()
  worker.press("2e\rWarlpiri\rnDaisy\rLuritja\r1\rr{down}\r")
  expect worker.sees("From Daisy (Warlpiri)") and worker.sees("To Daisy (Luritja)")

  worker.press("n{back}")
  expect worker.answers_shown() == ["yes, yes, yes", "yes, yes, yes"]
}
