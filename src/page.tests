import html
import time { Date }
import ./register { Artist, Details, PaintingId }
import ./story { Kind }
import ./wording { Wording }

fn page_with(kind: Kind, take passages: List<Text>) -> Text {
  wording = Wording {
    kind,
    artist: Artist { name: "Mary <Smith>", community: "Luritja" },
    details: Details {
      catalog_number: "27/1",
      title: "Kapi & Puḻi",
      year: "2027",
      medium: "Acrylic",
      size: "9 x 9",
    },
    story: passages,
  }

  on = Date.of(2027, 1, 7) else panic("that's a date")
  render(IssueId(6), Issue { painting: PaintingId(0), wording, destination: "A. Buyer", on }).text()
}

// Returns the text of each element with this tag, as a browser would read it.
fn texts_of(source: Str, tag_name: Str) -> List<Text> {
  var texts = List<Text>(), is_inside = false
  for token in html.tokens(source) {
    match token {
      :start(tag) if tag.name == tag_name => {
        is_inside = true
        texts.push("")
      }
      :text(text) if is_inside => texts[texts.size - 1].add(text)
      else => is_inside = false
    }
  }

  texts
}

test "the page has every detail, and its number, but not who it went to" {
  source = page_with(each(Kind.all), [])
  expect texts_of(source, "dd")
    == ["Mary <Smith>", "Luritja", "Kapi & Puḻi", "2027", "Acrylic", "9 x 9", "27/1"]
  expect texts_of(source, "footer") == ["Document 7, issued 2027-01-07"]
  expect not source.contains("Buyer")
}

test "markup, spacing and very long passages come through exactly" {
  passages: List<Text> = [
    "</p><script>&amp; \"it's\"",
    "\n  two  spaces\n\n\ta tab ",
    "Uluṟu ".repeat(5000),
  ]
  expect texts_of(page_with(each(Kind.all), passages), "p") == passages
}

test "any passages come through exactly" (kind: Kind, passages: List<Text>) {
  // The register refuses NUL and CR, along with other control characters. HTML can't carry them.
  allowed = passages.map(words => words.replace("\x00", "").replace("\r", ""))
  expect texts_of(page_with(kind, allowed), "p") == allowed
}
