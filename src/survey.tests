import ./names { NameId }
import ./register { Artist, ArtistId, Details, PaintingId }
import ./samples { answer, stamp }
import ./story { Kind }

const painting = PaintingId(0)

// One document of each kind is out, with the first two of three passages.
fn all_issued() -> Register {
  var records = Register.new()
  artist = records.add_artist(Artist { name: "Mary Smith" })
  _ = records.add_painting(artist, Details { catalog_number: "27-001" })
  for words in ["One.", "Two.", "Three."] { _ = records.add_passage(painting, words) }
  for kind in Kind.all {
    for at in 0..2 { answer(edit records, at, kind, true) }
    _ = records.issue(painting, kind, "", stamp().on)
  }

  records
}

test "a no affects just that kind of document, until it's a yes again" {
  var records = all_issued()
  answer(edit records, 0, :wall_label, false)
  expect Survey(records).standings == [:current, :shows_withdrawn, :current]

  answer(edit records, 0, :wall_label, true)
  expect Survey(records).to_replace().is_empty()
}

test "a new yes is listed too, after what's urgent" {
  var records = all_issued()
  answer(edit records, 2, :certificate, true)
  answer(edit records, 1, :listing, false)
  expect Survey(records).to_replace() == [IssueId(2), IssueId(0)]
}

test "removing or rewording an issued passage is urgent" {
  var records = all_issued()
  if each(true, false) {
    records.remove_passage(painting, 0)
  } else {
    records.reword_passage(painting, 0, "One!")
  }

  expect Survey(records).standings.all(standing => standing is :shows_withdrawn)
}

test "a new name, title or order puts every document out of date" {
  var records = all_issued()
  match each(0..3) {
    0 => records.update_artist(ArtistId(0), Artist { name: "Mary N. Smith" })
    1 => records.update_details(painting, Details { catalog_number: "27-001", title: "Kapi" })
    else => records.swap_passages(painting, 0, 1)
  }

  expect Survey(records).standings.all(standing => standing is :outdated)
}

test "a change to a passage that was never issued lists nothing" {
  var records = all_issued()
  answer(edit records, 2, :listing, false)
  records.reword_passage(painting, 2, "Four.")
  expect Survey(records).to_replace().is_empty()
}

test "writing a replacement doesn't take the old one off the wall" {
  var records = all_issued()
  answer(edit records, 0, :wall_label, false)
  _ = records.issue(painting, :wall_label, "", stamp().on)
  expect Survey(records).to_replace() == [IssueId(1)]

  records.take_back(IssueId(1), stamp())
  expect Survey(records).to_replace().is_empty()
  expect records.take_back(IssueId(1), stamp()) fails :already_taken_back
}

test "a withdrawn name makes each document that has it urgent, until it's reviewed or restored" {
  var records = all_issued()
  _ = records.withdraw_name("Mary", stamp())
  expect Survey(records).standings.all(standing => standing is :shows_withdrawn)

  records.review(painting, :listing, stamp())
  expect Survey(records).standings == [:shows_withdrawn, :shows_withdrawn, :current]

  records.restore_name(NameId(0), stamp())
  expect Survey(records).to_replace().is_empty()
}

// Documents 4 and 5 are certificates with buyers.
fn with_buyers() -> Register {
  var records = all_issued()
  for buyer in ["Helen Okafor", "Mary Jones"] {
    _ = records.issue(painting, :certificate, "", stamp().on, buyer)
  }

  records
}

test "a buyer puts a certificate on the list only if it has a withdrawn name" {
  var records = with_buyers()
  expect Survey(records).to_replace().is_empty()

  _ = records.withdraw_name("Helen", stamp())
  expect Survey(records).to_replace() == [IssueId(3)]
  expect Survey(records).standing(IssueId(3)) is :shows_withdrawn
}

test "a review frees the certificate for any buyer, except another who has the name too" {
  var records = with_buyers()
  _ = records.withdraw_name("Mary", stamp())
  records.review(painting, :certificate, stamp(), each("", "Helen Okafor", "Mary Jonas"))
  expect Survey(records).to_replace() == [IssueId(1), IssueId(2), IssueId(4)]

  records.review(painting, :certificate, stamp(), "Mary Jones")
  expect Survey(records).to_replace() == [IssueId(1), IssueId(2)]
}
