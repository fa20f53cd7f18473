// A certificate's buyer, from the keys that are pressed to the files that are written.
import io
import system { FakeDisk }
import ./worker { Worker }

with Fs, Disk, FileInfo, FileControl = FakeDisk.new()

fn certificate_path(number: Int) -> Path { "center/documents/000{number}-certificate.html" }

// This is what the last version without buyers wrote, byte for byte, apart from the page's head.
fn write_earlier_folder() {
  said = `","is_yes":true,"stamp":{"by":"Daisy","on":"2027-01-07"}}`
  yeses = ["certificate", "wall_label", "listing"].map(kind => `{"kind":"` + kind + said).join(",")
  details = `"details":{"catalog_number":"C-1","title":"","year":"","medium":"","size":""}`
  saved = `{"artists":[{"name":"Daisy","community":""}],"paintings":[{"stet_version":3,"artist":0,`
    + details
    + `,"story":[{"words":"This is my father's country.","decisions":[`
    + yeses
    + `],"inherited":0},{"words":"The old men sang at the cave.","decisions":[`
    + yeses
    + `],"inherited":0}],"reviews":[]}],"issues":[{"painting":0,"wording":{"kind":"certificate",`
    + `"artist":{"name":"Daisy","community":""},`
    + details
    + `,"story":["This is my father's country.","The old men sang at the cave."]},`
    + `"destination":"Helen Okafor","on":"2027-01-07"}],"withdrawals":[],"closures":[],`
    + `"is_on_hold":false,"confirmations":[],"is_tracked":true}`
  page = """
    </head>
    <body class="certificate">
    <h1>Certificate</h1>
    <dl>
    <dt>Artist</dt><dd class="artist">Daisy</dd>
    <dt>Catalog number</dt><dd class="catalog_number">C-1</dd>
    </dl>
    <p>This is my father&#39;s country.</p>
    <p>The old men sang at the cave.</p>
    <div class="signature">Signed for the art center</div>
    <footer>Document 1, issued 2027-01-07</footer>
    </body>
    </html>

    """
  io.make_folders("center/documents")
  io.save("center/register.json", saved)
  io.save("center/last-saved.txt", "62a498687a7458d8\n")
  io.save(certificate_path(1), page)
}

test "a folder from before certificates had buyers opens as it was" {
  write_earlier_folder()
  before = copy Fs.files
  var worker = Worker.start()
  worker.press("3a")
  expect worker.sees("Current") and worker.sees("to Helen Okafor, as")
  expect not worker.sees("On hold") and not worker.sees("Buyer")
  expect Fs.files == before and not io.exists("center/unrecorded")
}
