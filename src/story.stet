// The passages of an artist's account.
import json { Json }

pub type Passage { pub readonly words: Text }

pub Passage is Json

pub fn Passage.new(words: Str) -> Passage {
  claim result.words == words

  Passage { words }
}

pub fn Passage.reword(edit self, words: Str) {
  claim @words == words

  if words != @words { self = Passage.new(words) }
}
