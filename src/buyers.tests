// A certificate's buyer, from the keys that are pressed to the files that are written.
import html
import io
import system { FakeDisk }
import ./daisy { cave, country, paint }
import ./keys { back, clear_field, down, home, left, pasted, right, up }
import ./register { Artist, PaintingId, Register }
import ./samples { catalog }
import ./story { Kind }
import ./worker { Worker }

with Fs, Disk, FileInfo, FileControl = FakeDisk.new()

fn certificate_path(number: Int) -> Path { "center/documents/000{number}-certificate.html" }

fn certificate(number: Int) -> Text { io.read_text(certificate_path(number)) }

// Returns what a certificate says between its catalog number and its signature, as a browser would
// read it.
fn after_catalog_number(number: Int) -> List<Text> {
  var said = List<Text>()
  for token in html.tokens(certificate(number)) {
    if token is :text(text) and not text.is_blank() { said.push(text) }
  }

  at = said.find("C-1") else panic("it has no catalog number")
  copy said[at + 1..said.size - 2]
}

// The worker is at the preview of C-1's certificate, and nothing has been issued.
fn at_preview() -> Worker {
  var records = Register.new()
  artist = records.add_artist(Artist { name: "Daisy" })
  paint(edit records, [(country, "yyy"), (cave, "yyy")], artist)
  var worker = Worker(records)
  worker.press("\rp")
  worker
}

fn after_selling_to_helen() -> Worker {
  var worker = at_preview()
  worker.press("wPost to 4 Gap Road\r  Helen Okafor \r")
  worker
}

// Returns what's in the open form's field with this label, if it has one.
fn in_field(worker: Worker, label: Str) -> Text? {
  rest = try worker.screen.cut_text("│ {label}:").1
  Text(rest.cut_text("│").0.trim())
}

const long_buyer: Text = List.filled(12, Text("The Riverbend Collection")).join(" ")

test "the buyer is printed after the catalog number, and where it's going isn't" {
  var worker = after_selling_to_helen()
  expect after_catalog_number(1) == ["Buyer", "Helen Okafor", country, cave]
  expect not certificate(1).contains("Gap Road")

  worker.press("{home}3a")
  expect worker.sees("Current") and worker.sees("Buyer: Helen Okafor") and not worker.sees("is now")
}

test "each certificate has its own buyer or none, and they're all current" {
  var worker = after_selling_to_helen()
  worker.press("{each("", "{back}p")}w")
  expect in_field(worker, "Going to") == "" and in_field(worker, "Buyer") == ""
  expect worker.sees(`"Going to" is private`) and worker.sees(`"Buyer" is printed`)

  worker.press("\rRiverbend Gallery\rw\r   \r")
  expect worker.state.survey.standings == [:current, :current, :current]
  expect after_catalog_number(2) == ["Buyer", "Riverbend Gallery", country, cave]
  expect not certificate(2).contains("Helen") and not certificate(3).contains("Buyer")
}

test "a wall label and a listing don't ask for a buyer, or name one" {
  (moves, name) = each((1, "0002-wall-label.html"), (2, "0002-listing.html"))
  var worker = after_selling_to_helen()
  worker.press("{right.repeat(moves)}w")
  expect in_field(worker, "Going to") == "" and not worker.sees("Buyer")

  worker.press("Front gallery\r")
  page = io.read_text("center/documents/{name}")
  expect ["Buyer", "Helen", "gallery"].all(word => not page.contains(word))
}

test "any buyer is on the page whole, and leaves Documents its list and its keys" {
  buyer = each(Text("Zoë & 李明 <Trust>"), long_buyer, long_buyer.repeat(20))
  var worker = after_selling_to_helen()
  worker.press("w\r{pasted(buyer)}\r{home}3a")
  expect after_catalog_number(2) == ["Buyer", buyer, country, cave]
  expect worker.sees("Buyer: {buyer.first_bytes(49)}") and not worker.sees("Helen")
  expect worker.screen.count("Current") == 2
  expect worker.sees("preview the replacement") and worker.sees("quit")

  worker.press(down)
  expect worker.sees("Buyer: Helen Okafor")
}

test "a long buyer can be read whole in the form" {
  var worker = at_preview()
  worker.press("w\r{long_buyer}")
  expect worker.screen.count("Riverbend") == 12

  worker.press("\r")
  expect after_catalog_number(1)[1] == long_buyer
}

test "a buyer is one line, whatever is typed or pasted" {
  var worker = at_preview()
  worker.press("w\r{each("Helen\nOkafor", pasted("Helen\r\nOkafor\r\n"))}\r")
  expect after_catalog_number(1)[1] == "Helen Okafor"
}

test "a file that's written again has its buyer" {
  var worker = after_selling_to_helen()
  written = certificate(1)
  worker.press("{home}2s{down}x1\rJune\r")
  expect not io.exists(certificate_path(1))

  worker.press("l\rrJune\r")
  expect certificate(1) == written

  io.remove(certificate_path(1))
  for _ in 0..2 {
    _ = Worker.start()
    expect certificate(1) == written and not io.exists("center/unrecorded")
  }
}

test "a replacement's form starts with the old certificate's destination and buyer" {
  var worker = after_selling_to_helen()
  worker.press("e{down}\rDaisy\rn{home}3")
  expect worker.sees("Urgent")

  worker.press("\rw")
  expect in_field(worker, "Going to") == "Post to 4 Gap Road"
  expect in_field(worker, "Buyer") == "Helen Okafor"

  worker.press("\r\r{back}")
  expect after_catalog_number(2) == ["Buyer", "Helen Okafor", country]
  expect Worker.saved().issues[1].destination == "Post to 4 Gap Road"
  expect worker.sees("To replace: 1") and worker.sees("0001-certificate.html")

  worker.press("\r{right}w")
  expect worker.sees("Write: Wall label") and in_field(worker, "Going to") == ""

  worker.press("{home}1\rp{left}w")
  expect in_field(worker, "Going to") == "" and in_field(worker, "Buyer") == ""
}

test "a replacement's destination and buyer can be changed, and the old record isn't" {
  buyer = each("", "Riverbend Gallery")
  var worker = after_selling_to_helen()
  worker.press("{home}3a\rw{clear_field}The shop\r{clear_field}{buyer}\r")
  expect Worker.saved().issues.map(issued => "{issued.destination}/{issued.wording.buyer}")
    == ["Post to 4 Gap Road/Helen Okafor", "The shop/{buyer}"]
  expect not certificate(2).contains("Helen")
}

test "only the form for the replaced document's own kind starts with its destination" {
  (n, kind) = (each(0..3), each(Kind.all))
  records = catalog()
  var worker = Worker(records)
  moves = Int(kind) - Int(records.issues[n].wording.kind)
  worker.press(
    "3a{down.repeat(2 - n)}\r{(if moves < 0 { left } else { right }).repeat(moves.abs())}w"
  )
  expect worker.sees("Write: {kind.title}")
  expect in_field(worker, "Going to") == if moves == 0 { "Place {n}" } else { "" }
}

test "nothing is carried over once the replacement's preview has been left" {
  var worker = after_selling_to_helen()
  worker.press("{home}3a\r{each("e", "w{back}e", "{back}1\r")}pw")
  expect in_field(worker, "Going to") == "" and in_field(worker, "Buyer") == ""

  worker.press("\r\r")
  expect not certificate(2).contains("Helen")
}

// Helen's certificate is out, her name has been withdrawn, and the worker is at Documents.
fn after_withdrawing_helen() -> Worker {
  var worker = after_selling_to_helen()
  worker.press("{home}4wHelen\rJune\r3")
  worker
}

test "a certificate whose buyer has a withdrawn name is urgent, until it's reviewed with that buyer" {
  var worker = after_withdrawing_helen()
  expect worker.sees("Urgent") and worker.sees("It has a withdrawn name.")
  expect not io.exists(certificate_path(1))

  worker.press("\r")
  expect worker.sees("Held for review") and worker.highlighted.lines() == ["Certificate", "Helen"]

  worker.press("rMay\r")
  expect worker.sees("by May.") and worker.state.survey.standings == [:current]
  expect after_catalog_number(1)[1] == "Helen Okafor"
}

test "a certificate that's held for its buyer can be replaced by one with another name" {
  var worker = after_withdrawing_helen()
  worker.press("\rw\r{clear_field}Ms Okafor\r")
  expect after_catalog_number(2)[1] == "Ms Okafor"
  expect worker.state.survey.standings == [:shows_withdrawn, :current]
}

// The worker has tried to save a certificate for a buyer who has a withdrawn name.
fn at_held_buyer() -> Worker {
  var worker = at_preview()
  worker.press("{home}4wHelen Smith\rJune\r1\rpwThe shop\rHelen Okafor\r")
  worker
}

test "a buyer with a withdrawn name isn't written until somebody signs for that buyer" {
  var worker = at_held_buyer(), expected = Worker.saved()
  expect worker.sees("Held for review. Withdrawn names in it: Helen") and expected.issues.is_empty()
  expect in_field(worker, "Going to") == "The shop" and in_field(worker, "Buyer") == "Helen Okafor"

  worker.press("\r \r")
  expect worker.sees("A name is needed.") and Worker.saved() == expected

  worker.press("June\r")
  expected.review(PaintingId(0), :certificate, worker.stamp(), "Helen Okafor")
  _ = expected.issue(PaintingId(0), :certificate, "The shop", worker.stamp().on, "Helen Okafor")
  expect Worker.saved() == expected and after_catalog_number(1)[1] == "Helen Okafor"

  worker.press("w\rHelen Jones\r")
  expect worker.sees("Held for review") and Worker.saved() == expected
}

test "a held buyer can be changed, and then nothing is reviewed" {
  var worker = at_held_buyer()
  worker.press("{clear_field}Ms Okafor\r{each("", "June")}\r")
  expect after_catalog_number(1)[1] == "Ms Okafor"
    and Worker.saved().paintings[0].reviews.is_empty()
}

test "a signature doesn't pass a name that the form hadn't listed" {
  var worker = at_held_buyer()
  before = Worker.saved()
  worker.press("-Smith\rJune\r")
  expect worker.sees("in it: Helen, Smith") and in_field(worker, "Reviewed by") == ""
  expect Worker.saved() == before
}

test "leaving a held buyer's form takes two tries, and saves nothing" {
  var worker = at_held_buyer()
  before = Worker.saved()
  worker.press(back)
  expect worker.sees("This isn't saved.")

  worker.press(back)
  expect not worker.sees("Helen") and Worker.saved() == before
}

test "one review of the painting's own words does for every buyer" {
  var worker = after_selling_to_helen()
  worker.press("w\r\r{home}4wDaisy\rJune\r{each("3\r", "1\rp")}w")
  expect worker.sees("someone has to review it first") and not worker.sees("Going to")

  worker.press("rMay\r{home}1\rp")
  expect worker.sees("by May.")

  worker.press("w\rRiverbend Gallery\r")
  expect worker.state.survey.standings == [:current, :current, :current]
}

test "each certificate's preview names whoever reviewed its own buyer" {
  var worker = daisy.typed_in()
  worker.press("4wHelen Smith\rJune\r{down}")
  expect worker.highlighted.contains("Helen") and not worker.highlighted.contains("Smith")
  expect worker.sees("Helen Smith was withdrawn")

  worker.press("1\rpw\rHelen Okafor\r\rMay\rw\rHelen Jones\r\rTom\r{home}3a")
  expect worker.state.survey.standings == [:current, :current]

  worker.press("{down}\r")
  expect worker.sees("Helen Okafor") and worker.sees("Reviewed {worker.stamp().on} by May.")

  worker.press("{back}{up}\r")
  expect worker.sees("Helen Jones") and worker.sees("Reviewed {worker.stamp().on} by Tom.")
}

test "a control character isn't refused in where it's going, since that isn't printed" {
  var worker = daisy.typed_in()
  worker.press("\rpw{pasted("4 Gap\x0bRoad")}\rHelen Okafor\r")
  expect after_catalog_number(1) == ["Buyer", "Helen Okafor", country, cave]
  expect ["Going to", "Gap", "\x0b", "Road"].all(text => not certificate(1).contains(text))
  expect Worker.saved().issues[0].destination == "4 Gap\x0bRoad"
}

// This is what the last version without buyers wrote, byte for byte, apart from the page's head.
fn write_earlier_folder() {
  said = `","is_yes":true,"stamp":{"by":"Daisy","on":"2027-01-07"}}`
  yeses = ["certificate", "wall_label", "listing"].map(kind => `{"kind":"` + kind + said).join(",")
  details = `"details":{"catalog_number":"C-1","title":"","year":"","medium":"","size":""}`
  saved = `{"artists":[{"name":"Daisy","community":""}],"paintings":[{"stet_version":3,"artist":0,`
    + details
    + `,"story":[{"words":"This is my father's country.","decisions":[`
    + yeses
    + `],"inherited":0},{"words":"The old men sang at the cave.","decisions":[`
    + yeses
    + `],"inherited":0}],"reviews":[]}],"issues":[{"painting":0,"wording":{"kind":"certificate",`
    + `"artist":{"name":"Daisy","community":""},`
    + details
    + `,"story":["This is my father's country.","The old men sang at the cave."]},`
    + `"destination":"Helen Okafor","on":"2027-01-07"}],"withdrawals":[],"closures":[],`
    + `"is_on_hold":false,"confirmations":[],"is_tracked":true}`
  page = """
    </head>
    <body class="certificate">
    <h1>Certificate</h1>
    <dl>
    <dt>Artist</dt><dd class="artist">Daisy</dd>
    <dt>Catalog number</dt><dd class="catalog_number">C-1</dd>
    </dl>
    <p>This is my father&#39;s country.</p>
    <p>The old men sang at the cave.</p>
    <div class="signature">Signed for the art center</div>
    <footer>Document 1, issued 2027-01-07</footer>
    </body>
    </html>

    """
  io.make_folders("center/documents")
  io.save("center/register.json", saved)
  io.save("center/last-saved.txt", "62a498687a7458d8\n")
  io.save(certificate_path(1), page)
}

test "a folder from before certificates had buyers opens as it was" {
  write_earlier_folder()
  before = copy Fs.files
  var worker = Worker.start()
  worker.press("3a")
  expect worker.sees("Current") and worker.sees("to Helen Okafor, as")
  expect not worker.sees("On hold") and not worker.sees("Buyer")
  expect Fs.files == before and not io.exists("center/unrecorded")
}
