// Carrying a story from one of an artist's paintings to another.
import ./register { PaintingId }
import ./story { Decision, Kind, Passage, Stamp, gives_no_consent, has_consent }

// Returns the source's passages that reusing it adds to a story which has the `existing` ones.
pub fn to_add(source: [Passage], existing: [Passage]) -> List<Passage> {
  claim result == source.filter(passage => every had in existing { had.words != passage.words })

  source.filter(passage => not existing.any(had => had.words == passage.words))
}

// The passages that have just been added to a painting's story. The `originals` are as the source
// has them, with its answers, and their copies begin at position `first`.
pub data Reused { painting: PaintingId, source: PaintingId, first: Size, originals: List<Passage> }

// Whether the painting's story and the source's are still as reusing left them.
pub fn Reused.fits(self, passages: [Passage], source: [Passage]) -> Bool {
  @first <= passages.size
    and @originals == to_add(source, passages[..@first])
    and passages[@first..] == @originals.map(original => Passage.new(original.words))
}

// Every passage keeps its words and its answers, and any new answer has this name and date.
pub spec fn only_adds_answers(before: [Passage], after: [Passage], stamp: Stamp) -> Bool {
  after.size == before.size and every at, was in before {
    after[at].words == was.words
      and was.decisions.size <= after[at].decisions.size
      and every nth, decision in after[at].decisions {
        if nth < was.decisions.size {
          decision == was.decisions[nth]
        } else {
          decision.stamp == stamp
        }
      }
  }
}

// The story ends with the copies of the `originals`.
pub fn repeat_noes(edit passages: List<Passage>, originals: [Passage], stamp: Stamp) {
  spec before = old passages
  claim only_adds_answers(before, passages, stamp) and gives_no_consent(before, passages)

  first = passages.size - originals.size
  for at, original in originals {
    invariant only_adds_answers(before, passages, stamp) and gives_no_consent(before, passages)

    for kind in Kind.all {
      if original.is_refused(kind) {
        story.record_answer(edit passages, first + at, Decision { kind, is_yes: false, stamp })
      }
    }
  }
}

// A passage, by its position in the story, and a kind of document.
pub data Question { at: Size, kind: Kind }

// Returns the yeses that stand on the `originals`, whose copies begin at `first`.
pub fn yeses_on(originals: [Passage], first: Size) -> List<Question> {
  claim every yes in result {
    first <= yes.at < first + originals.size and has_consent(originals[yes.at - first], yes.kind)
  }

  var yeses = List<Question>()
  for at, original in originals {
    for kind in Kind.all {
      if original.may_appear(kind) { yeses.push(Question { at: first + at, kind }) }
    }
  }

  yeses
}

pub fn give_yeses(edit passages: List<Passage>, yeses: [Question], stamp: Stamp) {
  spec before = old passages
  claim only_adds_answers(before, passages, stamp)
  claim every at, passage in passages {
    every kind: Kind {
      if has_consent(passage, kind) {
        has_consent(before[at], kind) or yeses.has(Question { at, kind })
      }
    }
  }

  for yes in yeses {
    passages[yes.at].decide(Decision { kind: yes.kind, is_yes: true, stamp })
  }
}
