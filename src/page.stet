// An issued document as a web page, which any browser can print.
import markup
import ./register { Issue, IssueId }
import ./story { Kind }

const style: Html = embed "page_style.html"

// The name has nothing that anybody typed, so it can't show a name that's later withdrawn.
pub fn file_name(id: IssueId, issue: Issue) -> Text {
  "{id.number().zero_pad(4)}-{name_ending(issue.wording.kind)}"
}

fn name_ending(kind: Kind) -> Text { "{kind.name.replace("_", "-")}.html" }

// Whether `file_name` could have chosen this name, for any document.
pub fn is_file_name(name: Str) -> Bool {
  (number, some(ending)) = name.cut('-') else return false
  number.size >= 4
    and number.bytes.all(byte => byte.is_digit())
    and Kind.all.any(kind => name_ending(kind) == ending)
}

// Whether a file holds this document. Only the body counts, so that the style can be changed.
pub fn is_page_of(contents: [u8], id: IssueId, issue: Issue) -> Bool {
  expected = render(id, issue).text()
  contents.cut_bytes("</head>").1 == expected.bytes.cut_bytes("</head>").1
}

pub fn render(id: IssueId, issue: Issue) -> Html {
  wording = issue.wording
  var facts = List<Html>(), passages = List<Html>()
  for fact in wording.facts() {
    facts.push("<dt>{fact.label}</dt><dd class=\"{fact.name}\">{wording.fact(fact)}</dd>\n")
  }

  for words in wording.story { passages.push("<p>{words}</p>\n") }

  is_certificate = wording.kind is :certificate
  heading: Html = if is_certificate { "<h1>Certificate</h1>" } else { "" }
  signature: Html = if is_certificate {
    "<div class=\"signature\">Signed for the art center</div>"
  } else {
    ""
  }

  """
    <!doctype html>
    <html>
    <head>
    <meta charset="utf-8">
    <meta name="viewport" content="width=device-width">
    <title>{wording.kind.title} {wording.details.catalog_number}</title>
    {style}</head>
    <body class="{wording.kind.name}">
    {heading}
    <dl>
    {facts}</dl>
    {passages}{signature}
    <footer>Document {id.number()}, issued {issue.on.text()}</footer>
    </body>
    </html>

    """
}

// Wherever a document is going, its page is the same.
pub proof fn destination_is_private(id: IssueId, issue: Issue, destination: Text) {
  claim render(id, issue).text() == render(id, Issue { ..issue, destination }).text()
}
