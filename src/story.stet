// The passages of an artist's account, and what has been agreed about each.
import json { Json }
import time { Date }

// The kinds of document that a passage could appear in.
pub table Kind | title: Str       | place: Str {
  certificate  | "Certificate"    | "on a buyer's certificate"
  wall_label   | "Wall label"     | "on a wall label"
  listing      | "Public listing" | "in a public listing"
}

// Who said so, and when.
pub data Stamp { by: Text, on: Date }

pub data Decision { kind: Kind, is_yes: Bool, stamp: Stamp }

// `decisions` are about these very words. They're in the order that they were recorded, which
// counts for more than their dates, since a computer's clock can be wrong.
pub type Passage { pub readonly words: Text, pub readonly decisions: List<Decision> = [] }

pub Passage is Json

// Somebody said yes for this kind of document, and nobody has said no since.
pub spec fn has_consent(passage: Passage, kind: Kind) -> Bool {
  answers = passage.decisions
  any yes in 0..answers.size {
    answers[yes].kind == kind and answers[yes].is_yes and every later in yes + 1..answers.size {
      answers[later].kind != kind or answers[later].is_yes
    }
  }
}

pub fn Passage.new(words: Str) -> Passage {
  claim result.words == words and result.decisions.is_empty()

  Passage { words }
}

pub fn Passage.latest(self, kind: Kind) -> read Decision? {
  @decisions.last_where(decision => decision.kind == kind)
}

pub fn Passage.may_appear(self, kind: Kind) -> Bool {
  claim result == has_consent(self, kind)

  @latest(kind) is some(decision) and decision.is_yes
}

pub fn Passage.decide(edit self, take decision: Decision) {
  claim @words == old @words and @decisions == old @decisions + [decision]

  // An answer takes effect, and only for the kind of document that was asked about.
  claim @may_appear(decision.kind) == decision.is_yes
  claim every other: Kind {
    other == decision.kind or @may_appear(other) == (old self).may_appear(other)
  }

  @decisions.push(decision)
}

pub fn Passage.reword(edit self, words: Str) {
  claim @words == words

  // Consent never carries over to words that the artist hasn't been asked about.
  claim if words == old @words {
    self == old self
  } else {
    every kind: Kind { not has_consent(self, kind) }
  }

  if words != @words { self = Passage.new(words) }
}
