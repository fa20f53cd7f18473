// What a document says, and the record of each one that goes out.
part of register

// Returns what this document would say if it were written now.
pub fn Register.wording(self, id: PaintingId, kind: Kind, buyer: Str = "") -> Wording {
  claim result.kind == kind
    and result.story
      == left_open(@closures, @painting(id).artist, approved_words(@painting(id).story, kind), kind)

  // Whatever was answered, it has no words that a standing closure of its artist's reaches.
  claim every closure in @closures, words in result.story {
    not closure.covers(@painting(id).artist, words, kind)
  }

  claim result.artist == @artist(@painting(id).artist) and result.details == @painting(id).details
  claim result.buyer == buyer

  painting = @painting(id)
  approved = approved_words(painting.story, kind)
  var open = List<Text>()
  for at, words in approved {
    invariant open == left_open(@closures, painting.artist, approved[..at], kind)

    if not @closes(painting.artist, words, kind) { open.push(words) }
  }

  Wording { kind, artist: @artist(painting.artist), details: painting.details, story: open, buyer }
}

pub fn Register.issue(
  edit self,
  painting: PaintingId,
  kind: Kind,
  destination: Str,
  on: Date,
  buyer: Str = "",
) -> IssueId {
  require kind is :certificate or buyer.is_empty()

  claim succeeds
    == (not (old self).is_on_hold
      and not has_control(buyer)
      and is_cleared(old self, painting, (old self).wording(painting, kind, buyer)))
  claim if succeeds {
    Int(result) == (old self).issues.size and @issues.size == Int(result) + 1
  }

  claim if succeeds {
    @issued(result).painting == painting
      and @issued(result).wording == (old self).wording(painting, kind, buyer)
      and @issued(result).destination == destination
      and @issued(result).on == on
      and @issued(result).taken_back is none
  }

  // The buyer is on record whole, and any withdrawn name in it was reviewed with that very buyer.
  claim if succeeds { @issued(result).wording.buyer == buyer }
  claim if succeeds {
    every at, withdrawal in @withdrawals {
      if is_found(withdrawal, [@issued(result).wording.buyer]) {
        any review in @painting(painting).reviews {
          review.wording == @issued(result).wording and review.passed.has(NameId(at))
        }
      }
    }
  }

  claim @issues[..(old self).issues.size] == old @issues
  claim if fails { @issues == old @issues }

  if @is_on_hold { fail Refusal.on_hold }
  check_printable(buyer)
  wording = @wording(painting, kind, buyer)
  if not @unreviewed(painting, wording, @watchlist()).is_empty() { fail Refusal.held }
  @issues.push(Issue { painting, wording, destination, on })
  IssueId(@issues.size - 1)
}

// Records that a document has been taken down, returned or destroyed.
pub fn Register.take_back(edit self, id: IssueId, take stamp: Stamp) {
  require 0 <= Int(id) < @issues.size

  claim succeeds == (not is_blank(stamp.by) and (old self).issued(id).taken_back is none)
  claim if succeeds { @issued(id).taken_back == stamp }
  claim @issues.size == (old self).issues.size
    and every at, was in old @issues { (succeeds and at == Int(id)) or @issues[at] == was }

  if is_blank(stamp.by) { fail Refusal.no_name }
  if @issued(id).taken_back is not none { fail Refusal.already_taken_back }
  @issues[Int(id)].taken_back = stamp
}
