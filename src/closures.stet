// Words that are closed on all of an artist's paintings, whatever was answered for each.
import ./matching
import ./register { ArtistId }
import ./story { Kind, Stamp }

// A position in the register's list of closures.
pub type ClosureId = distinct Int

// The words are kept here, so that a closure outlasts the passage that it began with.
pub type Scope = all_words | words(Text)

pub fn Scope.reaches(self, words: Str) -> Bool {
  claim if self is :words(closed) { result == matching.reaches(closed, words) } else { result }

  match self {
    :all_words => true
    :words(closed) => matching.reaches(closed, words)
  }
}

pub data Closure {
  artist: ArtistId,
  scope: Scope,
  kinds: List<Kind>,
  stamp: Stamp,
  reopened: Stamp? = none,
}

pub fn Closure.covers(self, artist: ArtistId, words: Str, kind: Kind) -> Bool {
  @artist == artist and @reopened is none and @kinds.has(kind) and @scope.reaches(words)
}

// Returns the first of these closures that covers the words, if any does.
pub fn first_covering(
  closures: [Closure],
  artist: ArtistId,
  words: Str,
  kind: Kind,
) -> read Closure? {
  claim (result is not none) == is_closed(closures, artist, words, kind)

  closures.first_where(closure => closure.covers(artist, words, kind))
}

// Somebody closed these words of this artist's for this kind of document, and nobody has reopened
// that closure.
pub spec fn is_closed(closures: [Closure], artist: ArtistId, words: Str, kind: Kind) -> Bool {
  any closure in closures {
    closure.artist == artist
      and closure.kinds.has(kind)
      and closure.scope.reaches(words)
      and closure.reopened is none
  }
}

pub spec fn left_open(closures: [Closure], artist: ArtistId, told: [Text], kind: Kind) -> [Text] {
  told.filter(words => not is_closed(closures, artist, words, kind))
}
