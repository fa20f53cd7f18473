import system { FakeDisk }
import ./worker { Worker, right, up }

with Fs, Disk, FileInfo, FileControl = FakeDisk.new()

test "each preview has just the passages that were approved for it" {
  var worker = Worker.with_story(["Unasked.", "For buyers.", "For everyone."])
  worker.press("\rthe artist\ryyy{up}\rynnp")
  expect worker.sees("Mary Smith") and worker.sees("27-001") and not worker.sees("Medium")
  expect worker.sees("For buyers.") and worker.sees("For everyone.") and not worker.sees("Unasked.")

  for _ in 0..2 {
    worker.press(right)
    expect worker.sees("For everyone.")
      and not worker.sees("For buyers.")
      and not worker.sees("Unasked.")
    expect worker.sees("1 included, 1 refused, 1 not asked about")
  }
}

test "a long passage wraps and scrolls, and every word of it can be read" {
  numbered = List.filled_by(600, at => "w{at}.")
  var worker = Worker.with_story([numbered.join(" ")]), seen = ""
  worker.press("\rthe artist\ryyyp")
  for _ in 0..5 {
    seen += worker.screen
    worker.press("\x1b[6~")
  }

  expect numbered.all(word => seen.contains(word))
}
