// Closing an artist's words, and reopening them.
part of register

// Whether a passage with these words is closed, on any painting of this artist's.
pub fn Register.closes(self, artist: ArtistId, words: Str, kind: Kind) -> Bool {
  claim result == is_closed(@closures, artist, words, kind)

  first_covering(@closures, artist, words, kind) is not none
}

// Returns who last closed these words for this kind of document, if they're closed.
pub fn Register.closed_by(self, artist: ArtistId, words: Str, kind: Kind) -> Stamp? {
  first_covering(@closures.reversed(), artist, words, kind)?.stamp
}

pub fn Register.closed_kinds(self, artist: ArtistId, words: Str) -> List<Kind> {
  Kind.all.filter(kind => @closes(artist, words, kind))
}

pub fn Register.close(
  edit self,
  artist: ArtistId,
  take scope: Scope,
  take kinds: List<Kind>,
  take stamp: Stamp,
) {
  require 0 <= Int(artist) < @artists.size

  claim fails == (kinds.is_empty() or is_blank(stamp.by))
  claim if succeeds {
    @closures == old @closures + [Closure { artist, scope, kinds, stamp }]
  } else {
    self == old self
  }

  if kinds.is_empty() { fail Refusal.no_kind }
  if is_blank(stamp.by) { fail Refusal.no_name }
  @closures.push(Closure { artist, scope, kinds, stamp })
}

// Returns the paintings on which words would come back if this closure were reopened.
pub fn Register.freed_by(self, id: ClosureId) -> List<PaintingId> {
  closure = @closure(id)
  others = @closures[..Int(id)] + @closures[Int(id) + 1..]
  @paintings_of(closure.artist).filter(painting => {
    @painting(painting).story.any(passage => Kind.all.any(kind => {
      passage.may_appear(kind)
        and closure.covers(closure.artist, passage.words, kind)
        and first_covering(others, closure.artist, passage.words, kind) is none
    }))
  })
}

pub fn Register.reopen(edit self, id: ClosureId, take stamp: Stamp) {
  require 0 <= Int(id) < @closures.size

  claim succeeds == (not is_blank(stamp.by) and (old self).closure(id).reopened is none)
  claim if succeeds {
    @closure(id) == Closure { ..(old self).closure(id), reopened: stamp }
  }

  // Every other closure stands, even one of the same words.
  claim @closures.size == (old self).closures.size
    and every at, was in old @closures { (succeeds and at == Int(id)) or @closures[at] == was }

  if is_blank(stamp.by) { fail Refusal.no_name }
  if @closure(id).reopened is not none { fail Refusal.already_reopened }
  @closures[Int(id)].reopened = stamp
}
