// Adding, rewording, moving and removing a story's passages.
part of register

// Words that couldn't be reproduced exactly are refused, and never tidied.
fn check_words(words: Str) {
  if is_blank(words) { fail Refusal.no_words }
  check_printable(words)
}

// Returns the new passage's position in the story.
pub fn Register.add_passage(edit self, id: PaintingId, words: Str) -> Size {
  require 0 <= Int(id) < @paintings.size

  spec before = (old self).story_of(id)
  claim keeps_other_paintings(old @paintings, @paintings, id)
  claim if succeeds {
    result == before.size and @story_of(id) == before + [Passage.new(words)]
  }

  check_words(words)
  edit passages = @paintings[Int(id)].story
  passages.push(Passage.new(words))
  passages.size - 1
}

// Adds the source's passages that this painting lacks, without their answers.
pub fn Register.reuse_story(edit self, id: PaintingId, source: PaintingId) -> Reused {
  require 0 <= Int(id) < @paintings.size and 0 <= Int(source) < @paintings.size
  require @painting(id).artist == @painting(source).artist

  spec before = (old self).painting(id).story
  spec added = reuse.to_add((old self).painting(source).story, before)
  claim keeps_other_paintings(old @paintings, @paintings, id)
  claim @story_of(id) == before + added.map(passage => Passage.new(passage.words))
  claim result == Reused { painting: id, source, first: before.size, originals: added }

  first = @painting(id).story.size
  originals = reuse.to_add(@painting(source).story, @painting(id).story)
  @paintings[Int(id)].story.append(originals.map(passage => Passage.new(passage.words)))
  Reused { painting: id, source, first, originals }
}

pub fn Register.reword_passage(edit self, id: PaintingId, at: Size, words: Str) {
  require 0 <= Int(id) < @paintings.size

  spec before = (old self).story_of(id)
  claim keeps_other_paintings(old @paintings, @paintings, id)
  claim @story_of(id).size == before.size
    and every other, was in before { other == at or @story_of(id)[other] == was }
  claim if succeeds { @story_of(id)[at].words == words }
  claim if succeeds and words == before[at].words { @story_of(id) == before }
  claim if succeeds and words != before[at].words { @story_of(id)[at].decisions.is_empty() }
  claim @painting(id).kept_noes
    == (old self).painting(id).kept_noes
      + if succeeds and words != before[at].words { before[at].noes() } else { [] }

  check_words(words)
  edit painting = @paintings[Int(id)]
  if words != painting.story[at].words { painting.kept_noes += painting.story[at].noes() }
  painting.story[at].reword(words)
}

pub fn Register.swap_passages(edit self, id: PaintingId, first: Size, second: Size) {
  spec before = (old self).story_of(id)
  claim keeps_other_paintings(old @paintings, @paintings, id)
  claim @story_of(id)[first] == before[second] and @story_of(id)[second] == before[first]
  claim @story_of(id).size == before.size
    and every at, was in before { at == first or at == second or @story_of(id)[at] == was }

  @paintings[Int(id)].story.swap(first, second)
}

pub fn Register.remove_passage(edit self, id: PaintingId, at: Size) {
  spec before = (old self).story_of(id)
  claim keeps_other_paintings(old @paintings, @paintings, id)
  claim @story_of(id) == before[..at] + before[at + 1..]
  claim @painting(id).kept_noes == (old self).painting(id).kept_noes + before[at].noes()

  edit painting = @paintings[Int(id)]
  painting.kept_noes += painting.story.remove(at).noes()
}
