// What each screen remembers while another is open, and what starts afresh.
import system { FakeDisk }
import ./daisy { approved, cave, country, longer }
import ./keys { back, down, home, right }
import ./samples { catalog }
import ./worker { Worker }

with Fs, Disk, FileInfo, FileControl = FakeDisk.new()

test "a story keeps its passage and who is deciding while another screen is open" {
  var worker = Worker(approved([[longer]]))
  worker.ask_about(1, 2)
  worker.press("wMay\r{back}{each("p", "u", "r")}{back}\r")
  expect worker.sees("Passage 2") and worker.sees("Deciding: May")
}

test "a story starts afresh when it's opened from its preview" {
  var worker = Worker(approved())
  worker.ask_about(1, 2)
  worker.press("{back}pe\r")
  expect worker.sees("Who is deciding?")

  worker.press("June\r")
  expect worker.sees("Passage 1")

  worker.press(back.repeat(2))
  expect worker.sees("1 Paintings")
}

test "a preview opens on the kind that was last shown, for any painting" {
  var worker = Worker(catalog())
  worker.press("\rp{right}{home}{down}\rp")
  expect worker.sees("C-1") and worker.highlighted.starts_with("Wall label")
}

test "a preview goes back to Documents if the worker came from there, even by way of the story" {
  var worker = Worker(catalog())
  worker.press("3a{down}\r{each("", "ep")}{back}")
  expect worker.sees("All issued: 3") and worker.sees("to Place 1, as")
}

test "reassigning uses the list of artists, and backing out of it loses the search" {
  var worker = Worker(approved([[longer]]))
  worker.press("/C-1\r\rr{back}{back}")
  expect worker.sees("C-2") and not worker.sees("Found")

  worker.press("2\r")
  expect worker.sees("New painting by Daisy")
}

test "an artist's words keep their search and their entry until they're left" {
  var worker = Worker(approved([[longer]]))
  worker.press("2/Daisy\rs/cave\r{down}")
  worker.press(each("\r{back}", "\rx{back}", "\rx1\rJune\r", "a{back}", "l{back}"))
  expect worker.sees(`Found 2 with "cave"`) and worker.highlighted.contains(longer)

  worker.press(back.repeat(2))
  expect worker.sees(`Found 1 with "Daisy"`)

  worker.press("s")
  expect not worker.sees("Found") and worker.highlighted.contains(country)
}

test "a closure stays selected while it's read or reopened, but not once the list is left" {
  var worker = Worker(approved())
  worker.press("2{down}sx1\rJune\r{down}x1\rJune\rl{down}\r{each(back, "rMay\r")}\r")
  expect worker.sees("A closure for") and worker.sees(country)

  worker.press("{back}{back}l\r")
  expect worker.sees("A closure for") and worker.sees(cave)
}
