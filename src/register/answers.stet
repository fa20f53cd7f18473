// Recording a yes or a no, and finding where a no reaches.
part of register

pub fn Register.decide(edit self, id: PaintingId, at: Size, take decision: Decision) {
  require 0 <= Int(id) < @paintings.size and at < @painting(id).story.size

  spec before = (old self).story_of(id)
  claim keeps_other_paintings(old @paintings, @paintings, id)
  claim fails
    == (is_blank(decision.stamp.by)
      or (decision.is_yes
        and (old self).closes((old self).painting(id).artist, before[at].words, decision.kind)))
  claim if succeeds {
    is_answered(before, @story_of(id), at, decision)
  } else {
    @story_of(id) == before
  }

  // The only consent that's new is a yes, for the passage and the kind that were asked about.
  claim every other, passage in @story_of(id) {
    every kind: Kind {
      if has_consent(passage, kind) and not has_consent(before[other], kind) {
        other == at and kind == decision.kind and decision.is_yes
      }
    }
  }

  // After a yes the document has those words, and after a no it doesn't.
  claim if succeeds {
    approved_words(@story_of(id), decision.kind).has(before[at].words) == decision.is_yes
  }

  // Nor, after a no, does it have them inside another passage.
  claim if succeeds and not decision.is_yes {
    every words in approved_words(@story_of(id), decision.kind) {
      not matching.reaches(before[at].words, words)
    }
  }

  if is_blank(decision.stamp.by) { fail Refusal.no_name }
  painting = @painting(id)
  if decision.is_yes and @closes(painting.artist, painting.story[at].words, decision.kind) {
    fail Refusal.closed
  }

  story.record_answer(edit @paintings[Int(id)].story, at, decision)
}

// Gives the passages that were just reused the answers that stand on their originals. Returns how
// many yeses were skipped.
pub fn Register.repeat_answers(edit self, reused: Reused, stamp: Stamp) -> Int {
  require 0 <= Int(reused.painting) < @paintings.size and 0 <= Int(reused.source) < @paintings.size
  require reused.fits(@painting(reused.painting).story, @painting(reused.source).story)

  spec id = reused.painting
  spec before = (old self).painting(id).story
  claim keeps_other_paintings(old @paintings, @paintings, id)
  claim fails == is_blank(stamp.by)
  claim if fails { self == old self }
  claim reuse.only_adds_answers(before, @story_of(id), stamp)

  // The only consent that's new is for an added passage whose words have it on the source, and that
  // neither a closure nor an earlier no reaches.
  claim every at, passage in @story_of(id) {
    every kind: Kind {
      if has_consent(passage, kind) and not has_consent(before[at], kind) {
        at >= reused.first
          and approved_words((old self).painting(reused.source).story, kind).has(passage.words)
          and not is_closed(@closures, @painting(id).artist, passage.words, kind)
          and not is_refused_on((old self).painting(id), passage.words, kind)
      }
    }
  }

  if is_blank(stamp.by) { fail Refusal.no_name }
  painting = @painting(reused.painting)
  yeses = reuse.yeses_on(reused.originals, reused.first)
  allowed = yeses.filter(yes => {
    words = painting.story[yes.at].words
    not @closes(painting.artist, words, yes.kind) and painting.refused_by(words, yes.kind) is none
  })

  edit passages = @paintings[Int(reused.painting)].story
  reuse.repeat_noes(edit passages, reused.originals, stamp)
  reuse.give_yeses(edit passages, allowed, stamp)
  yeses.size - allowed.size
}

spec fn has_no(painting: Painting, words: Str, kind: Kind) -> Bool {
  (any passage in painting.story { passage.words == words and passage.is_refused(kind) })
    or any no in painting.kept_noes { no.words == words and no.kind == kind }
}

// A no on this painting, standing or kept, would reach these words.
spec fn is_refused_on(painting: Painting, words: Str, kind: Kind) -> Bool {
  any refused: Text {
    has_no(painting, refused, kind) and matching.reaches(refused, words)
  }
}

// Returns who gave a no on this painting that would reach these words, if anybody did.
pub fn Painting.refused_by(self, words: Str, kind: Kind) -> Stamp? {
  claim (result is not none) == is_refused_on(self, words, kind)

  standing = @story.first_where(
    passage => passage.is_refused(kind) and matching.reaches(passage.words, words)
  )
  if standing is some(passage) { return passage.latest(kind)?.stamp }
  @kept_noes.last_where(no => no.kind == kind and matching.reaches(no.words, words))?.stamp
}

// Returns the artist's other paintings that a no for these words would reach, if it were given
// there.
pub fn Register.others_with(self, id: PaintingId, words: Str) -> List<PaintingId> {
  claim every other: PaintingId {
    result.has(other)
      == (0 <= Int(other) < @paintings.size
        and other != id
        and @painting(other).artist == @painting(id).artist
        and any passage in @painting(other).story { matching.reaches(words, passage.words) })
  }

  @paintings_of(@painting(id).artist).filter(other => {
    other != id and @painting(other).story.any(passage => matching.reaches(words, passage.words))
  })
}
