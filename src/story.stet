// The passages of an artist's account, and what has been agreed about each.
import json { Json }
import time { Date }
import ./matching { reaches }

// The kinds of document that a passage could appear in.
pub table Kind | title: Str       | place: Str {
  certificate  | "Certificate"    | "on a buyer's certificate"
  wall_label   | "Wall label"     | "on a wall label"
  listing      | "Public listing" | "in a public listing"
}

pub fn titles(kinds: [Kind]) -> Text { kinds.map(kind => kind.title).join(", ") }

// Who said so, and when.
pub data Stamp { by: Text, on: Date }

pub data Decision { kind: Kind, is_yes: Bool, stamp: Stamp }

// A no that stood on a passage with these words.
pub data No { words: Text, kind: Kind, stamp: Stamp }

// `decisions` are about these very words. They're in the order that they were recorded, which
// counts for more than their dates, since a computer's clock can be wrong.
pub type Passage {
  pub readonly words: Text,
  pub readonly decisions: List<Decision> = [],
  // How many of those are from before the painting last changed artist.
  pub readonly before_reassignment: Size = 0,
} where before_reassignment <= decisions.size, `breaks a rule on "decisions" and "inherited"`
  claim @before_reassignment <= @decisions.size

// Files have always called that count "inherited", and so does the message for a damaged one.
pub Passage is Json { before_reassignment as "inherited" }

// Since the painting last changed artist, somebody said yes for this kind of document, and nobody
// has said no after that.
pub spec fn has_consent(passage: Passage, kind: Kind) -> Bool {
  answers = passage.decisions
  any yes in passage.before_reassignment..answers.size {
    answers[yes].kind == kind and answers[yes].is_yes and every later in yes + 1..answers.size {
      answers[later].kind != kind or answers[later].is_yes
    }
  }
}

pub fn Passage.new(words: Str) -> Passage {
  claim result.words == words and result.decisions.is_empty()

  Passage { words }
}

// Whether the answer at this position is a yes that no longer counts.
pub fn Passage.has_lapsed(self, at: Size) -> Bool {
  at < @before_reassignment and @decisions[at].is_yes
}

// Returns the answer that stands, or none if the artist has to be asked.
pub fn Passage.latest(self, kind: Kind) -> read Decision? {
  at = try @decisions.find_last_where(decision => decision.kind == kind)
  if @has_lapsed(at) { return none }
  @decisions.get(at)
}

pub fn Passage.may_appear(self, kind: Kind) -> Bool {
  claim result == has_consent(self, kind)

  @latest(kind) is some(decision) and decision.is_yes
}

pub fn Passage.is_refused(self, kind: Kind) -> Bool {
  // The last answer for this kind was a no, even if the painting has changed artist since.
  claim result == any at, no in @decisions {
    no.kind == kind
      and not no.is_yes
      and every later in at + 1..@decisions.size { @decisions[later].kind != kind }
  }

  @latest(kind) is some(decision) and not decision.is_yes
}

// Returns the noes that stand.
pub fn Passage.noes(self) -> List<No> {
  claim every kind: Kind {
    @is_refused(kind) == any no in result { no.kind == kind }
  }

  claim every no in result { no.words == @words and @latest(no.kind)?.stamp == no.stamp }

  Kind.all.filter_map(kind => {
    decision = try @latest(kind)
    if decision.is_yes { none } else { No { words: @words, kind, stamp: decision.stamp } }
  })
}

pub fn Passage.decide(edit self, take decision: Decision) {
  claim @words == old @words and @decisions == old @decisions + [decision]
  claim @before_reassignment == old @before_reassignment

  // An answer takes effect, and only for the kind of document that was asked about.
  claim @may_appear(decision.kind) == decision.is_yes
  claim every other: Kind {
    other == decision.kind or @may_appear(other) == (old self).may_appear(other)
  }

  @decisions.push(decision)
}

// For when the painting changes artist.
pub fn Passage.lapse(edit self) {
  claim @words == old @words and @decisions == old @decisions
  claim every kind: Kind { not has_consent(self, kind) }

  @before_reassignment = @decisions.size
}

pub fn Passage.reword(edit self, words: Str) {
  claim @words == words

  // Consent never carries over to words that the artist hasn't been asked about.
  claim if words == old @words {
    self == old self
  } else {
    every kind: Kind { not has_consent(self, kind) }
  }

  if words != @words { self = Passage.new(words) }
}

// Returns the positions of the other passages that a no for the one at `at` would reach.
pub fn others_reached(passages: [Passage], at: Size) -> List<Size> {
  claim every other: Size {
    result.has(other)
      == (other < passages.size
        and other != at
        and reaches(passages[at].words, passages[other].words))
  }

  var reached = List<Size>()
  for other, passage in passages {
    if other != at and reaches(passages[at].words, passage.words) { reached.push(other) }
  }

  reached
}

// The answer was added to the passage at `at`, and a no also to those that it reaches. Nothing else
// changed.
pub spec fn is_answered(before: [Passage], after: [Passage], at: Size, decision: Decision) -> Bool {
  at < before.size and after.size == before.size and every other, was in before {
    is_reached = other == at or (not decision.is_yes and reaches(before[at].words, was.words))
    after[other].words == was.words
      and after[other].before_reassignment == was.before_reassignment
      and after[other].decisions
        == if is_reached { was.decisions + [decision] } else { was.decisions }
  }
}

// Records an answer about one passage of a story. A yes is for that passage alone, but a no is
// about the words, wherever the story has them. It's kept with each of those passages, so that it
// still stands if this one is removed or reworded.
pub fn record_answer(edit passages: List<Passage>, at: Size, decision: Decision) {
  spec before = old passages
  claim is_answered(before, passages, at, decision)

  // After a no, those words have no consent anywhere in the story.
  claim if not decision.is_yes {
    every passage in passages {
      if passage.words == before[at].words { not has_consent(passage, decision.kind) }
    }
  }

  refused = copy passages[at].words
  for other in 0..passages.size {
    if other == at or (not decision.is_yes and reaches(refused, passages[other].words)) {
      passages[other].decide(decision)
    }
  }
}

pub spec fn gives_no_consent(before: [Passage], after: [Passage]) -> Bool {
  after.size == before.size and every at, was in before {
    after[at].words == was.words and every kind: Kind {
      if has_consent(after[at], kind) { has_consent(was, kind) }
    }
  }
}
