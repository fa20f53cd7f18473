import html
import time { Date }
import ./register { Artist, Details, PaintingId }
import ./wording { Wording }

fn page_with(kind: Kind, take passages: List<Text>, buyer: Str = "") -> Text {
  wording = Wording {
    kind,
    artist: Artist { name: "Mary <Smith>", community: "Luritja" },
    details: Details {
      catalog_number: "27/1",
      title: "Kapi & Puḻi",
      year: "2027",
      medium: "Acrylic",
      size: "9 x 9",
    },
    story: passages,
    buyer,
  }

  on = Date.of(2027, 1, 7) else panic("that's a date")
  render(IssueId(6), Issue { painting: PaintingId(0), wording, destination: "A. Buyer", on }).text()
}

// Returns the text of each element with this tag, as a browser would read it.
fn texts_of(source: Str, tag_name: Str) -> List<Text> {
  var texts = List<Text>(), is_inside = false
  for token in html.tokens(source) {
    match token {
      :start(tag) if tag.name == tag_name => {
        is_inside = true
        texts.push("")
      }
      :text(text) if is_inside => texts[texts.size - 1].add(text)
      else => is_inside = false
    }
  }

  texts
}

test "the page has every detail, and its number, but not who it went to" {
  source = page_with(each(Kind.all), [])
  expect texts_of(source, "dd")
    == ["Mary <Smith>", "Luritja", "Kapi & Puḻi", "2027", "Acrylic", "9 x 9", "27/1"]
  expect texts_of(source, "footer") == ["Document 7, issued 2027-01-07"]
  expect not source.contains("Buyer")
}

test "markup, spacing and very long passages come through exactly" {
  passages: List<Text> = [
    "</p><script>&amp; \"it's\"",
    "\n  two  spaces\n\n\ta tab ",
    "Uluṟu ".repeat(5000),
  ]
  expect texts_of(page_with(each(Kind.all), passages), "p") == passages
}

test "any passages come through exactly" (kind: Kind, passages: List<Text>) {
  // The register refuses NUL and CR, along with other control characters. HTML can't carry them.
  allowed = passages.map(words => words.replace("\x00", "").replace("\r", ""))
  expect texts_of(page_with(kind, allowed), "p") == allowed
}

test "any buyer comes through exactly, after the catalog number" (typed: Text) {
  // HTML can't carry NUL or CR, and a buyer that has one is refused.
  buyer = "<Zoë> &  " + typed.replace("\x00", "").replace("\r", "")
  source = page_with(:certificate, ["One."], buyer)
  expect texts_of(source, "dt").last_items(2) == ["Catalog number", "Buyer"]
  expect texts_of(source, "dd").last_items(2) == ["27/1", buyer]
}

data StyleRule { selector: Text, property: Text, value: Text }

// Returns each declaration in the page's style sheets. It's a failure if there's anything that this
// can't read, such as an @media block.
fn style_rules(source: Str) -> List<StyleRule> {
  var sheet = "", rules = List<StyleRule>()
  for at, part in texts_of(source, "style").join("").split_text("/*").list() {
    sheet.add(if at == 0 { part } else { part.cut_text("*/").1 else panic("a comment has no end") })
  }

  for block in sheet.trim().trim_suffix("}").split('}') {
    (selector, some(body)) = block.cut('{') else panic("this isn't a rule: {block}")
    for declaration in body.trim().trim_suffix(";").split(';') {
      (property, some(value)) = declaration.cut(':') else panic("can't read {declaration}")
      rules.push(StyleRule {
        selector: selector.trim(),
        property: property.trim(),
        value: value.trim(),
      })
    }
  }

  rules
}

// Too many properties can clip, hide or alter text to list those, so this lists the ones that
// can't. Before you add one, print a story that's several pages long.
fn leaves_words_whole(rule: StyleRule) -> Bool {
  match rule.property {
    "font-weight" | "font-style" | "text-align" | "border" | "border-top" | "border-bottom" => true
    "margin" | "margin-top" | "margin-bottom" | "padding" | "gap" | "letter-spacing" =>
      not rule.value.contains("-")
    "font" | "font-size" => rule.value.cut('p').0.to_int() is some(points) and points >= 8
    "max-width" => rule.value.strip_suffix("mm")?.to_int() is some(width) and 100 <= width <= 180
    "white-space" => rule.value == "pre-wrap"
    "overflow-wrap" => rule.value == "anywhere"
    "grid-template-columns" => rule.value == "max-content 1fr"
    "display" => rule.value is "block" | "grid" or rule.selector == ".wall_label dt"
    "color" => rule.selector == "dt, footer"
    "width" => rule.selector == ".signature"
    else => false
  }
}

test "no style can cut off, hide or alter the words" {
  rules = style_rules(page_with(each(Kind.all), ["One."]))
  expect rules.filter(rule => not leaves_words_whole(rule)) == []

  // Without these, spaces and line breaks would be lost, and a long word would run off the paper.
  expect rules.has(StyleRule { selector: "p, dd", property: "white-space", value: "pre-wrap" })
  expect rules.has(StyleRule { selector: "p, dd", property: "overflow-wrap", value: "anywhere" })
}

test "no markup can hide the words, or bring in another style" {
  plain_tags = [
    "html", "head", "title", "style", "body", "h1", "dl", "dt", "dd", "p", "div", "footer",
  ]
  for token in html.tokens(page_with(each(Kind.all), ["One."])) {
    :start(tag) = token else continue
    if tag.name == "meta" { continue }
    expect plain_tags.has(tag.name)
    expect tag.attributes.all(((name, _)) => name == "class" and tag.name != "p")
  }
}

test "the page says nothing but its details, its story and its own few words" {
  kind = each(Kind.all)
  var said = List<Text>()
  for token in html.tokens(page_with(kind, ["One.", "Two."]).cut_text("</head>").1 else "") {
    if token is :text(text) and not text.is_blank() { said.push(text) }
  }

  facts = "Artist|Mary <Smith>|Language or community|Luritja|Title|Kapi & Puḻi|Year|2027|Medium|Acrylic|Size|9 x 9|Catalog number|27/1"
  footer = "Document 7, issued 2027-01-07"
  expect said.join("|")
    == if kind is :certificate {
      "Certificate|{facts}|One.|Two.|Signed for the art center|{footer}"
    } else {
      "{facts}|One.|Two.|{footer}"
    }
}

// Each start compares the files with what `render` gives now. So if this test has to change, then
// `is_page_of` has to accept the old body too, or every document that's out would be set aside.
test "the body is the same as in the files that have been written" {
  facts = """
    <dl>
    <dt>Artist</dt><dd class="artist">Mary &lt;Smith&gt;</dd>
    <dt>Language or community</dt><dd class="community">Luritja</dd>
    <dt>Title</dt><dd class="title">Kapi &amp; Puḻi</dd>
    <dt>Year</dt><dd class="year">2027</dd>
    <dt>Medium</dt><dd class="medium">Acrylic</dd>
    <dt>Size</dt><dd class="size">9 x 9</dd>
    <dt>Catalog number</dt><dd class="catalog_number">27/1</dd>
    </dl>
    """
  (kind, name, heading, signature) = each(
    (
      Kind.certificate,
      "certificate",
      "<h1>Certificate</h1>",
      `<div class="signature">Signed for the art center</div>`,
    ),
    (Kind.wall_label, "wall_label", "", ""),
    (Kind.listing, "listing", "", ""),
  )
  expect page_with(kind, ["One.", `"It's"`]).cut_text("</head>\n").1 == """
    <body class="{name}">
    {heading}
    {facts}
    <p>One.</p>
    <p>&quot;It&#39;s&quot;</p>
    {signature}
    <footer>Document 7, issued 2027-01-07</footer>
    </body>
    </html>

    """
}
