// Dates, answers and registers that the tests make without a screen.
import time { Date }
import ./register { Artist, ArtistId, Details, PaintingId, Register }
import ./story { Decision, Kind, Stamp }

pub fn stamp(by: Str = "June") -> Stamp {
  Stamp { by, on: Date.of(2027, 1, 7) else panic("that's a date") }
}

pub fn last_year() -> Stamp {
  Stamp { by: "the artist", on: Date.of(2026, 5, 1) else panic("that's a date") }
}

// June answers for a passage of the first painting.
pub fn answer(edit records: Register, at: Size, kind: Kind, is_yes: Bool) {
  records.decide(PaintingId(0), at, Decision { kind, is_yes, stamp: stamp() })
}

// There are three of everything, and no id matches another by luck, so a key that acts on the wrong
// one shows. Every passage is approved. The documents are C-1's listing, C-2's certificate and
// C-0's wall label.
pub fn catalog() -> Register {
  var records = Register.new()
  for name in ["Mary Smith", "Tom Jones", "Ada West"] { _ = records.add_artist(Artist { name }) }
  for n in 0..3 {
    id = records.add_painting(ArtistId((n + 1) % 3), Details { catalog_number: "C-{n}" })
    for part in 0..3 {
      at = records.add_passage(id, "Maisie told part {part} of story {n}.")
      for kind in Kind.all {
        records.decide(id, at, Decision { kind, is_yes: true, stamp: last_year() })
      }
    }
  }

  for n in 0..3 {
    painting = PaintingId((n + 1) % 3)
    _ = records.issue(painting, Kind.all[(n + 2) % 3], "Place {n}", last_year().on)
  }

  records
}
