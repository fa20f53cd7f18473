import system { FakeDisk }
import ./keys { clear_field, escape }
import ./register { Details }
import ./worker { Worker }

with Fs, Disk, FileInfo, FileControl = FakeDisk.new()

test "a painting by a new artist is cataloged, and opens for its story" {
  var worker = Worker()
  worker.press("nnMary Smith\r\r\r27-001\rSeven Sisters\r2027\rAcrylic on linen\r91 x 122 cm\r")
  expect worker.sees("Mary Smith · 2027 · Acrylic on linen · 91 x 122 cm")
  expect worker.state.survey.records.paintings.map(painting => painting.details) == [
    Details {
      catalog_number: "27-001",
      title: "Seven Sisters",
      year: "2027",
      medium: "Acrylic on linen",
      size: "91 x 122 cm",
    },
  ]
}

test "the newest painting is first, and its details can be changed" {
  var worker = Worker()
  worker.press("nnMary Smith\r\r\r27-001\r\r\r\r\r{escape}")
  worker.press("n\r27-002\r\r\r\r\r{escape}")
  worker.press("\rd\rRockhole\r\r\r\r")
  expect worker.sees("27-002  Rockhole")
}

test "each painting needs a catalog number of its own" {
  var worker = Worker()
  worker.press("nnMary Smith\r\r\r\r\r\r\r\r")
  expect worker.sees("A catalog number is needed.")

  worker.press("{escape}")
  worker.press("\rA-1\r\r\r\r\r{escape}")
  worker.press("n\ra-1\r\r\r\r\r")
  expect worker.sees("Another painting has that catalog number.")
  expect worker.state.survey.records.paintings.size == 1
}

test "a painting can't be given another's number later" {
  var worker = Worker()
  worker.press("nnMary Smith\r\r\rA-1\r\r\r\r\r{escape}")
  worker.press("n\rA-2\r\r\r\r\rd{clear_field}A-1\r\r\r\r\r")
  expect worker.sees("Another painting has that catalog number.")
}
