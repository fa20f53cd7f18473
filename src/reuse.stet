// Carrying a story from one of an artist's paintings to another.
import ./story { Decision, Kind, Passage, Stamp, has_consent, reaches }

// Returns the source's passages that reusing it adds to a story which has the `existing` ones.
pub fn to_add(source: [Passage], existing: [Passage]) -> List<Passage> {
  claim result == source.filter(passage => every had in existing { had.words != passage.words })

  source.filter(passage => not existing.any(had => had.words == passage.words))
}

// Whether the story's passages from `first` on are as reusing the source leaves them.
pub fn is_reused(passages: [Passage], first: Size, source: [Passage]) -> Bool {
  first <= passages.size
    and passages[first..]
      == to_add(source, passages[..first]).map(original => Passage.new(original.words))
}

// Whether a no that stands in this story would reach the words.
pub fn is_refused_in(passages: [Passage], words: Str, kind: Kind) -> Bool {
  passages.any(passage => passage.is_refused(kind) and reaches(passage.words, words))
}

// Here and in `repeat_yeses`, the story ends with the words of the `originals`.
pub fn repeat_noes(edit passages: List<Passage>, originals: [Passage], stamp: Stamp) {
  first = passages.size - originals.size
  for at, original in originals {
    for kind in Kind.all {
      if original.is_refused(kind) {
        story.record_answer(edit passages, first + at, Decision { kind, is_yes: false, stamp })
      }
    }
  }
}

// Returns how many yeses were skipped.
pub fn repeat_yeses(
  edit passages: List<Passage>,
  originals: [Passage],
  stamp: Stamp,
  is_barred: fn(Str, Kind) -> Bool,
) -> Int {
  first = passages.size - originals.size
  var skipped = 0
  for at, original in originals {
    for kind in Kind.all {
      if not original.may_appear(kind) { continue }
      if is_barred(original.words, kind) {
        skipped += 1
      } else {
        story.record_answer(edit passages, first + at, Decision { kind, is_yes: true, stamp })
      }
    }
  }

  skipped
}
