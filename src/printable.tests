// What's pasted into the fields that are printed.
import io
import system { FakeDisk }
import ./daisy { approved }
import ./disk { files_in }
import ./keys { down, home, left, pasted }
import ./worker { Worker }

with Fs, Disk, FileInfo, FileControl = FakeDisk.new()

fn certificate() -> Text { io.read_text("center/documents/0001-certificate.html") }

// From the lists, `to` leads to the field, and `on` goes on from it and saves the form.
table Printed   | label: Str              | to: Text               | on: Str {
  name          | "Preferred name"        | "2n"                   | "\r\r"
  community     | "Language or community" | "2nAda\r"              | "\r"
  new_name      | "Preferred name"        | "2{down}e"             | "\r\r"
  new_community | "Language or community" | "2{down}e\r"           | "\r"
  name_now      | "Name to use now"       | "2{down}w"             | "\rJune\r"
  number        | "Catalog number"        | "2{down}\r"            | "\r\r\r\r\r"
  title         | "Title"                 | "2{down}\rC-2\r"       | "\r\r\r\r"
  year          | "Year"                  | "2{down}\rC-2\r\r"     | "\r\r\r"
  medium        | "Medium"                | "2{down}\rC-2\r\r\r"   | "\r\r"
  size          | "Size"                  | "2{down}\rC-2\r\r\r\r" | "\r"
  new_number    | "Catalog number"        | "\rd"                  | "\r\r\r\r\r"
  new_title     | "Title"                 | "\rd\r"                | "\r\r\r\r"
  new_year      | "Year"                  | "\rd\r\r"              | "\r\r\r"
  new_medium    | "Medium"                | "\rd\r\r\r"            | "\r\r"
  new_size      | "Size"                  | "\rd\r\r\r\r"          | "\r"
  buyer         | "Buyer"                 | "\rpw\r"               | "\r"
}

fn is_refused(worker: Worker, label: Str) -> Bool {
  worker.sees("\"{label}\" has a control character") and worker.sees("Esc cancel")
}

test "a buyer with a vertical tab is refused, until a space is put in its place" {
  var worker = Worker(approved())
  worker.press("\rpw\r{pasted("Helen\x0bOkafor")}\r")
  expect is_refused(worker, "Buyer") and worker.state.survey.records == approved()
  expect files_in("documents").is_empty()

  worker.press("{left.repeat(6)}\x7f \r")
  expect certificate().contains(">Helen Okafor<")
}

test "every printed field refuses a control character, wherever it is, and says which has it" {
  field = each(Printed.all)
  text = each("Ke\x07la", "Ke\x00la", "\x0bKela", "Kela\u{85}")
  var worker = Worker(approved())
  worker.press("{field.to}{pasted(text)}{field.on}")
  expect is_refused(worker, field.label) and worker.state.survey.records == approved()
}

test "a buyer is refused for a control character while it's being reviewed" {
  var worker = Worker(approved())
  worker.press("4wHelen\rJune\r{home}1\rpw\rHelen\r")
  before = Worker.saved()
  worker.press("{pasted("\x07")}\rJune\r")
  expect is_refused(worker, "Buyer") and Worker.saved() == before
}

test "a buyer with nothing visible is blank" {
  buyer = each("\u{200b}", " \u{feff}\u{a0}\u{2060} ", "\u{3164}", "\u{2800}", "\u{fff9}")
  var worker = Worker(approved())
  worker.press("\rpw\r{pasted(buyer)}\r")
  expect not certificate().contains("Buyer") and Worker.saved().issues[0].wording.buyer == ""
}

test "a buyer that has something visible keeps its invisible characters" {
  buyer = each("Zo\u{200c}e", "\u{200f}Helen", "—")
  var worker = Worker(approved())
  worker.press("\rpw\r{pasted(buyer)}\r")
  expect certificate().contains(">{buyer}<")
}

// This is what the last version to take these characters wrote, apart from the pages' heads.
fn write_earlier_folder() {
  artist = `{"name":"Daisy","community":""}`
  details =
    `"details":{"catalog_number":"C-1","title":"Ka\u0007pi","year":"","medium":"","size":""}`
  issues = [`Helen\u000bOkafor`, "\u{200b}"].map(buyer => {
    `{"painting":0,"wording":{"kind":"certificate","artist":`
      + artist
      + ","
      + details
      + `,"story":[],"buyer":"`
      + buyer
      + `"},"destination":"","on":"2027-01-07"}`
  })

  saved = `{"artists":[`
    + artist
    + `],"paintings":[{"stet_version":3,"artist":0,`
    + details
    + `,"story":[],"reviews":[]}],"issues":[`
    + issues.join(",")
    + `],"withdrawals":[],"closures":[],"is_on_hold":false,"confirmations":[],"is_tracked":true}`
  io.make_folders("center/documents")
  io.save("center/register.json", saved)
  io.save("center/last-saved.txt", "204876821ed3b822\n")
  for at, buyer in ["Helen\x0bOkafor", "\u{200b}"] {
    page = """
      </head>
      <body class="certificate">
      <h1>Certificate</h1>
      <dl>
      <dt>Artist</dt><dd class="artist">Daisy</dd>
      <dt>Title</dt><dd class="title">Ka\x07pi</dd>
      <dt>Catalog number</dt><dd class="catalog_number">C-1</dd>
      <dt>Buyer</dt><dd class="buyer">{buyer}</dd>
      </dl>
      <div class="signature">Signed for the art center</div>
      <footer>Document {at + 1}, issued 2027-01-07</footer>
      </body>
      </html>

      """
    io.save("center/documents/000{at + 1}-certificate.html", page)
  }
}

test "what was recorded with these characters opens and prints as before" {
  write_earlier_folder()
  before = copy Fs.files
  var worker = Worker.start()
  worker.press("3a")
  expect worker.screen.count("Current") == 2 and not worker.sees("On hold")
  expect Fs.files == before and not io.exists("center/unrecorded")

  worker.press("1\rpw\r\r")
  expect io.read_text("center/documents/0003-certificate.html").contains(">Ka\x07pi<")
}

test "a replacement doesn't take on an earlier buyer's control character, or an invisible buyer" {
  write_earlier_folder()
  var worker = Worker.start()
  worker.press("3a\r")
  expect worker.sees("C-1") and not worker.sees("Buyer")

  worker.press("w\r\r{home}3{down.repeat(2)}\rw\r\r")
  expect is_refused(worker, "Buyer")
  expect Worker.saved().issues[2..].map(issued => issued.wording.buyer) == [""]
}
