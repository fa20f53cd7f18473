import system { FakeDisk }
import ./keys { clear_field, down, escape, pasted, up }
import ./register { ArtistId, Details }
import ./samples { catalog }
import ./worker { Worker }

with Fs, Disk, FileInfo, FileControl = FakeDisk.new()

fn words(worker: Worker) -> List<Text> {
  worker.state.survey.records.paintings[0].story.map(passage => passage.words)
}

test "a passage is kept exactly as it was typed" {
  var worker = Worker.with_story([])
  worker.press("a  Ngayuku ngura,  Uluṟu.\nKapi <tjukula> & \"puḻi\" \r")
  expect words(worker) == ["  Ngayuku ngura,  Uluṟu.\nKapi <tjukula> & \"puḻi\" "]
}

test "a pasted passage keeps its lines and tabs" {
  var worker = Worker.with_story([])
  worker.press("a{pasted("One.\r\nTwo.\r\tThree.")}\r")
  expect words(worker) == ["One.\nTwo.\n\tThree."]
}

test "a blank passage is refused" {
  var worker = Worker.with_story([])
  worker.press("a \r")
  expect worker.sees("A passage needs some words.") and words(worker).is_empty()
}

test "a passage is reworded" {
  var worker = Worker.with_story(["One.", "Two."])
  worker.press("{up}e{clear_field}First.\r")
  expect words(worker) == ["First.", "Two."]
}

test "a passage moves as far as either end, and stays selected" {
  var worker = Worker.with_story(["One.", "Two.", "Three."])
  worker.press("+---")
  expect words(worker) == ["Three.", "One.", "Two."]

  worker.press("{down}+++")
  expect words(worker) == ["Three.", "Two.", "One."]
}

test "a passage is removed only after a yes" {
  var worker = Worker.with_story(["One.", "Two."])
  worker.press("x\r{escape}")
  expect words(worker) == ["One.", "Two."]

  worker.press("xy")
  expect words(worker) == ["One."]

  worker.press("xy")
  expect words(worker).is_empty() and worker.sees("No story yet.")
}

test "each key changes the open painting and the selected passage, and nothing else" {
  n = each(1, 2)
  id = PaintingId(n)
  var expected = catalog()
  var worker = Worker.at_painting(expected, n)
  worker.press(down)
  match each(0..7) {
    0 => {
      worker.press("aMore.\r")
      _ = expected.add_passage(id, "More.")
    }
    1 => {
      worker.press("e More.\r")
      expected.reword_passage(id, 1, "Maisie told part 1 of story {n}. More.")
    }
    2 => {
      worker.press("-")
      expected.swap_passages(id, 1, 0)
    }
    3 => {
      worker.press("+")
      expected.swap_passages(id, 1, 2)
    }
    4 => {
      worker.press("xy")
      expected.remove_passage(id, 1)
    }
    5 => {
      worker.press("d\rKapi\r\r\r\r")
      expected.update_details(id, Details { catalog_number: "C-{n}", title: "Kapi" })
    }
    else => {
      worker.press("r/Tom\r\ry")
      expected.reassign(id, ArtistId(1))
    }
  }

  expect Worker.saved() == expected
}

test "editing a passage doesn't tidy its spaces" {
  var worker = Worker.with_story([" One.\n"])
  more = each("", "Two. ")
  worker.press("e{more}\r")
  expect words(worker) == [" One.\n{more}"]
}
