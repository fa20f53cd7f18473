import system { FakeDisk }
import ./worker { Worker, clear_field, down, escape, up }

with Fs, Disk, FileInfo, FileControl = FakeDisk.new()

fn words(worker: Worker) -> List<Text> {
  worker.state.survey.records.paintings[0].story.map(passage => passage.words)
}

test "a passage is kept exactly as it was typed" {
  var worker = Worker.with_story([])
  worker.press("a  Ngayuku ngura,  Uluṟu.\nKapi <tjukula> & \"puḻi\" \r")
  expect words(worker) == ["  Ngayuku ngura,  Uluṟu.\nKapi <tjukula> & \"puḻi\" "]
}

test "a pasted passage keeps its lines and tabs" {
  var worker = Worker.with_story([])
  worker.press("a\x1b[200~One.\r\nTwo.\r\tThree.\x1b[201~\r")
  expect words(worker) == ["One.\nTwo.\n\tThree."]
}

test "a blank passage is refused" {
  var worker = Worker.with_story([])
  worker.press("a \r")
  expect worker.sees("A passage needs some words.") and words(worker).is_empty()
}

test "a passage is reworded" {
  var worker = Worker.with_story(["One.", "Two."])
  worker.press("{up}e{clear_field}First.\r")
  expect words(worker) == ["First.", "Two."]
}

test "a passage moves as far as either end, and stays selected" {
  var worker = Worker.with_story(["One.", "Two.", "Three."])
  worker.press("+---")
  expect words(worker) == ["Three.", "One.", "Two."]

  worker.press("{down}+++")
  expect words(worker) == ["Three.", "Two.", "One."]
}

test "a passage is removed only after a yes" {
  var worker = Worker.with_story(["One.", "Two."])
  worker.press("x\r{escape}")
  expect words(worker) == ["One.", "Two."]

  worker.press("xy")
  expect words(worker) == ["One."]

  worker.press("xy")
  expect words(worker).is_empty() and worker.sees("No story yet.")
}
