import ./samples { answer, stamp }

const painting = PaintingId(0)

fn add_approved(edit records: Register, words: Str) {
  at = records.add_passage(painting, words)
  for kind in Kind.all { answer(edit records, at, kind, true) }
}

// Tom's painting, after another artist's name has been withdrawn.
fn without_mary() -> Register {
  var records = Register.new()
  artist = records.add_artist(Artist { name: "Tom" })
  _ = records.add_painting(artist, Details { catalog_number: "1" })
  _ = records.withdraw_name("Mary Smith", stamp())
  records
}

fn is_held(take records: Register, kind: Kind = :listing, buyer: Str = "") -> Bool {
  _ = records.issue(painting, kind, "", stamp().on, buyer) catch :held { return true }
  false
}

test "words with a control character are refused" {
  var records = without_mary()
  expect records.add_passage(painting, each("a\x00b", "a\rb", "a\x1b[2Jb")) fails :control_character
}

test "a new name with a control character withdraws nothing" {
  var records = without_mary()
  expect records.replace_name(ArtistId(0), "Kuman\x07jayi", stamp()) fails :control_character
  expect records == without_mary()
}

test "a withdrawn name holds a document, whichever field it's in" {
  var records = without_mary()
  expect not is_held(records)

  details = Details { catalog_number: "1" }
  match each(0..8) {
    0 => records.update_artist(ArtistId(0), Artist { name: "Tom Smith" })
    1 => records.update_artist(ArtistId(0), Artist { name: "Tom", community: "Mary's outstation" })
    2 => records.update_details(painting, Details { catalog_number: "MARY-1" })
    3 => records.update_details(painting, Details { ..details, title: "For Mary" })
    4 => records.update_details(painting, Details { ..details, year: "When Mary left" })
    5 => records.update_details(painting, Details { ..details, medium: "Mary's ochre" })
    6 => records.update_details(painting, Details { ..details, size: "As tall as Mary" })
    else => add_approved(edit records, "Maryku ngura.")
  }

  expect is_held(records, each(Kind.all))
}

test "a withdrawn name in a buyer holds that certificate, and no other" {
  expect is_held(without_mary(), :certificate, "Mary Okafor")
  expect not is_held(without_mary(), :certificate, "Helen Okafor")
}

test "a name in a passage that's left out holds nothing" {
  var records = without_mary()
  _ = records.add_passage(painting, "Mary taught me.")
  expect not is_held(records)
}

test "a review needs a reviewer, and frees just the document that was read" {
  var records = without_mary()
  add_approved(edit records, "Mary taught me.")
  expect records.review(painting, :listing, stamp(" ")) fails :no_name

  records.review(painting, :listing, stamp())
  expect not is_held(records) and is_held(records, :certificate) and is_held(records, :wall_label)
}

test "a review doesn't cover other words, another name or a second withdrawal of the same one" {
  var records = without_mary()
  add_approved(edit records, "Mary taught me.")
  records.review(painting, :listing, stamp())
  match each(0..3) {
    0 => add_approved(edit records, "She was my aunt.")
    1 => _ = records.withdraw_name("Tom", stamp())
    else => _ = records.withdraw_name("Mary Jones", stamp())
  }

  expect is_held(records)
}

test "a name that two families withdrew holds a document until both have restored it" {
  var records = without_mary()
  add_approved(edit records, "Jack taught me.")
  ids = [NameId(records.withdrawals.size), NameId(records.withdrawals.size + 1)]
  for _ in ids { _ = records.withdraw_name("Jack", stamp()) }
  first = each(0, 1)
  expect records.restore_name(ids[first], stamp(" ")) fails :no_name

  records.restore_name(ids[first], stamp())
  expect is_held(records)

  records.restore_name(ids[1 - first], stamp())
  expect not is_held(records)
}

test "a withdrawal needs a name that could be found, and somebody who asked for it" {
  var records = without_mary()
  expect records.withdraw_name(each("", " - "), stamp()) fails :no_name
  expect records.withdraw_name("Tom", stamp("")) fails :no_name
}

test "a no reaches the same words, whatever their case or spacing, and outlasts its passage" {
  var records = without_mary()
  for words in ["Uluṟu is here.", "Uluṟu is near. And more."] { add_approved(edit records, words) }
  _ = records.add_passage(painting, each("Uluṟu is here.", " ULUṞU  is\nhere. "))
  answer(edit records, 2, :listing, false)
  match each(0..3) {
    0 => records.remove_passage(painting, 2)
    1 => records.reword_passage(painting, 2, "Something else.")
    else => {}
  }

  expect records.wording(painting, :listing).story == ["Uluṟu is near. And more."]
  expect records.wording(painting, :certificate).story.size == 2
}

test "a yes is for one passage, even if another has the same words" {
  var records = without_mary()
  for _ in 0..2 { _ = records.add_passage(painting, "One.") }
  if each(true, false) { answer(edit records, 0, :listing, false) }
  answer(edit records, 1, :listing, true)
  expect records.wording(painting, :listing).story == ["One."]

  reopened = json.decode_saved<Register>(json.encode(records))
  expect reopened == records
}

test "in a register from before a no reached the same words, the no stands" {
  said = `"stamp":{"by":"June","on":"2027-01-07"}`
  yes = `{"kind":"listing","is_yes":true,` + said + `},{"kind":"certificate","is_yes":true,` + said
  no = `{"kind":"listing","is_yes":false,` + said
  passages = [("One.", yes), ("One.", no), ("Two.", yes)].map(((words, answers)) => {
    `{"words":"` + words + `","decisions":[` + answers + `}]}`
  })

  saved = `{"artists":[{"name":"Tom"}],"paintings":[{"artist":0,"details":{"catalog_number":"1"},`
    + `"story":[`
    + (if each(true, false) { passages } else { passages.reversed() }).join(",")
    + `]}]}`
  records = json.decode_saved<Register>(saved)
  expect records.wording(painting, :listing).story == ["Two."]
  expect records.wording(painting, :certificate).story.sorted() == ["One.", "Two."]
}

test "a no reaches the same words whatever is blank between them, and no other words" (
  choices: [u8; 5],
) {
  blanks = ["", " ", "\n\t", "\u{a0}", "\u{202f}", "\u{3000}", "\u{200b}", "\u{ad}", "\u{feff}"]
  var spaced = ""
  for at, word in ["", "Uluṟu", "rock", "hole", "."] {
    spaced += word + blanks[choices[at] % blanks.size]
  }

  var records = without_mary()
  others = ["Uluṟu rock.", "Uluṟu hole rock.", "Uluṟu rock holes."]
  for words in [spaced, "Uluṟu rock hole."] { add_approved(edit records, words) }
  for words in others { add_approved(edit records, words) }
  answer(edit records, each(0, 1), :listing, false)
  expect records.wording(painting, :listing).story.join("|") == others.join("|")
}

test "in a register from before a no reached any spacing, a yes stands only if it came later" {
  said = `"stamp":{"by":"June","on":"2027-01-07"}}`
  yes = `{"kind":"listing","is_yes":true,` + said
  no = `{"kind":"listing","is_yes":false,` + said
  passages = [("At home.", no), ("At\u{a0}home.", yes), ("AT  HOME.", "{no},{yes}")].map(
    ((words, answers)) => `{"words":"` + words + `","decisions":[` + answers + `]}`
  )

  saved = `{"artists":[{"name":"Tom"}],"paintings":[{"stet_version":2,"artist":0,`
    + `"details":{"catalog_number":"1"},"story":[`
    + passages.join(",")
    + `]}]}`
  expect json.decode_saved<Register>(saved).wording(painting, :listing).story == ["AT  HOME."]
}

// Each row is one word, in some of the ways that it might be typed.
const spellings: List<List<Text>> = [
  ["soak", "SOAK", "sóak", "so\u{301}ak"],
  ["soakage", "SoakAge"],
  ["Uluṟu", "uluru", "Ulur\u{331}u", "U\u{332}l\u{332}uru", "Ｕｌｕｒｕ"],
  ["resoak", "ReSoak"],
  ["27", "２７"],
  ["27th"],
]

const marks: List<Text> = [" ", ", ", ". ", "\n", " — ", "-", "!” ", "…", "\u{a0}", "¹ "]

// Chooses a word, its spelling and what follows it.
type Told = List<(u8, u8, u8)> where it.size <= 4

fn words_of(told: Told) -> List<Int> { told.map(((word, _, _)) => word % spellings.size) }

fn typed(told: Told) -> Text {
  var text = ""
  for (word, spelling, mark) in told {
    ways = spellings[word % spellings.size]
    text += ways[spelling % ways.size] + marks[mark % marks.size]
  }

  text
}

test "a no takes out just the passages that have its words together, however they're typed" (
  refused: Told,
  others: [Told; 3],
  retyping: (u8, u8),
) {
  if refused.is_empty() { return }
  again =
    refused.map(((word, spelling, mark)) => (word, spelling +% retyping.0, mark +% retyping.1))
  passages: List<List<Told>> = [
    [refused],
    [again],
    [others[0], again, others[1]],
    [again[1..], others[2]],
    [again[..1], others[0], again[1..]],
    [others[1], others[2]],
  ]

  var records = without_mary(), kept = List<Text>()
  said = words_of(refused)
  for parts in passages {
    (text, words) =
      ("“{parts.map(part => typed(part)).join("")}", parts.flat_map(part => words_of(part)))
    add_approved(edit records, text)
    if not List.filled_by(words.size, at => words[at..].first_items(said.size) == said).has(true) {
      kept.push(text)
    }
  }

  answer(edit records, 0, :listing, false)
  expect records.wording(painting, :listing).story == kept
  expect records.wording(painting, :certificate).story.size == passages.size
}

test "ø, ł and ı are other spellings of o, l and i, for a no and for a withdrawn name" {
  (one, other) = each(("søak", "soak"), ("Ułuru", "Uluru"), ("kapı", "kapi"))
  var records = without_mary()
  for words in [one, other] { add_approved(edit records, words) }
  _ = records.withdraw_name(one, stamp())
  answer(edit records, 0, :listing, false)
  expect records.wording(painting, :listing).story == [other] and not is_held(records)
}

test "a no for a passage with no letter or digit reaches only its copies" {
  var records = without_mary()
  for words in ["* * *", "***", "…", "* * * *", "One. * * * Two."] {
    add_approved(edit records, words)
  }

  answer(edit records, 0, :listing, false)
  expect records.wording(painting, :listing).story == ["…", "* * * *", "One. * * * Two."]
}

test "answers that were recorded when a no reached less stay as they are" {
  said = `"stamp":{"by":"June","on":"2027-01-07"}}]}`
  saved = `{"artists":[{"name":"Tom"}],"paintings":[{"stet_version":`
    + each("1", "2", "3")
    + `,"artist":0,"details":{"catalog_number":"1"},"story":[`
    + `{"words":"At home.","decisions":[{"kind":"listing","is_yes":false,`
    + said
    + `,{"words":"At home!","decisions":[{"kind":"listing","is_yes":true,`
    + said
    + `]}]}`
  expect json.decode_saved<Register>(saved).wording(painting, :listing).story == ["At home!"]
}

test "the count of answers from before a reassignment keeps its name in the file" {
  saved = `{"artists":[{"name":"Tom"}],"paintings":[{"stet_version":3,"artist":0,`
    + `"details":{"catalog_number":"1"},"story":[{"words":"One.","inherited":1,"decisions":[`
    + `{"kind":"listing","is_yes":true,"stamp":{"by":"June","on":"2027-01-07"}}]}]}]}`
  records = json.decode_saved<Register>(saved)
  expect records.wording(painting, :listing).story.is_empty()
  expect json.encode(records).contains(`"inherited":1`)

  var problem = ""
  _ = json.decode_saved<Register>(saved.replace(`"inherited":1`, `"inherited":2`)) catch e {
    problem = "{e}"
  }

  expect problem.ends_with(`breaks a rule on "decisions" and "inherited"`)
}

test "a review from before certificates had buyers still frees its document" {
  said = `"stamp":{"by":"June","on":"2027-01-07"}`
  saved = `{"artists":[{"name":"Tom"}],"withdrawals":[{"name":"Tom","full_name":"Tom",`
    + said
    + `}],"paintings":[{"stet_version":`
    + each("1", "2", "3")
    + `,"artist":0,"details":{"catalog_number":"1"},"reviews":[{"wording":{"kind":"certificate",`
    + `"artist":{"name":"Tom"},"details":{"catalog_number":"1"},"story":[]},"passed":[0],`
    + said
    + `}]}]}`
  records = json.decode_saved<Register>(saved)
  expect not is_held(records, :certificate) and is_held(records, :listing)
  expect is_held(records, :certificate, "Tom Okafor")
}

test "a closure needs a name and a kind, and reopening it needs a name and ends no other" {
  var records = without_mary()
  add_approved(edit records, "One.")
  expect records.close(ArtistId(0), :all_words, [], stamp()) fails :no_kind
  expect records.close(ArtistId(0), :all_words, [:listing], stamp(" ")) fails :no_name

  for _ in 0..2 {
    records.close(ArtistId(0), :words("One."), [:listing], stamp())
  }

  first = each(0, 1)
  expect records.reopen(ClosureId(first), stamp(" ")) fails :no_name

  records.reopen(ClosureId(first), stamp())
  expect records.reopen(ClosureId(first), stamp("Tom")) fails :already_reopened
  expect records.wording(painting, :listing).story.is_empty()
  expect answer(edit records, 0, :listing, true) fails :closed

  records.reopen(ClosureId(1 - first), stamp())
  expect records.wording(painting, :listing).story == ["One."]
}
