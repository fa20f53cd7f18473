// Which issued documents are still right. This is worked out once after each change.
import ./closures { Scope, is_closed, left_open }
import ./names { NameId, Watchlist, is_found }
import ./register { ArtistId, Issue, IssueId, PaintingId, Register, is_cleared, is_held_by }
import ./story { has_consent }

pub table Standing | title: Str    | needs_replacing: Bool {
  shows_withdrawn  | "Urgent"      | true
  outdated         | "Out of date" | true
  current          | "Current"     | false
  taken_back       | "Taken back"  | false
}

// This document is still out, it would read the same if it were written now for the same buyer, and
// it could be.
spec fn is_still_right(records: Register, issued: Issue) -> Bool {
  painting = records.paintings[Int(issued.painting)]
  kind = issued.wording.kind
  approved =
    painting.story.filter(passage => has_consent(passage, kind)).map(passage => passage.words)
  issued.taken_back is none
    and issued.wording.artist == records.artists[Int(painting.artist)]
    and issued.wording.details == painting.details
    and issued.wording.story == left_open(records.closures, painting.artist, approved, kind)
    and is_cleared(records, issued.painting, issued.wording)
}

// Every passage in this document has consent today and isn't closed, and it has the name that the
// artist prefers.
spec fn does_no_harm(records: Register, issued: Issue) -> Bool {
  painting = records.paintings[Int(issued.painting)]
  issued.wording.artist.name == records.artists[Int(painting.artist)].name
    and every words in issued.wording.story {
      not is_closed(records.closures, painting.artist, words, issued.wording.kind)
        and any passage in painting.story {
          passage.words == words and has_consent(passage, issued.wording.kind)
        }
    }
}

// This document is still out, with words that are now closed for its kind.
spec fn shows_closed(records: Register, issued: Issue) -> Bool {
  artist = records.paintings[Int(issued.painting)].artist
  issued.taken_back is none and any words in issued.wording.story {
    is_closed(records.closures, artist, words, issued.wording.kind)
  }
}

fn standing_of(records: Register, issued: Issue, watched: Watchlist) -> Standing {
  proved require watched.withdrawals == records.withdrawals and records.issues.has(issued)
  claim (result is :taken_back) == (issued.taken_back is not none)
  claim (result is :current) == is_still_right(records, issued)
  claim if shows_closed(records, issued) { result is :shows_withdrawn }

  if issued.taken_back is not none { return :taken_back }
  if not records.unreviewed(issued.painting, issued.wording, watched).is_empty() {
    return :shows_withdrawn
  }

  now = records.wording(issued.painting, issued.wording.kind, issued.wording.buyer)
  if issued.wording == now { return :current }
  if issued.wording.story.all(words => now.story.has(words)) { :outdated } else { :shows_withdrawn }
}

// If a certificate is current, so is one that differs only by a buyer who has no withdrawn name.
pub proof fn any_buyer_will_do(records: Register, first: Issue, second: Issue) {
  require records.issues.has(first) and records.issues.has(second) and second.taken_back is none
  require first.painting == second.painting and first.wording.is_same_but_for_buyer(second.wording)
  require every withdrawal in records.withdrawals {
    not is_found(withdrawal, [second.wording.buyer])
  }

  require first.wording.texts() returns _ and second.wording.texts() returns _

  claim if is_still_right(records, first) { is_still_right(records, second) }

  prove every text in second.wording.texts() {
    text == second.wording.buyer or first.wording.texts().has(text)
  }

  prove every withdrawal in records.withdrawals {
    if is_found(withdrawal, second.wording.texts()) { is_found(withdrawal, first.wording.texts()) }
  }
}

pub type Survey { pub readonly records: Register, pub readonly standings: List<Standing> }
  claim @standings.size == @records.issues.size
  claim every at, issued in @records.issues {
    (@standings[at] is :taken_back) == (issued.taken_back is not none)
      and (@standings[at] is :current) == is_still_right(@records, issued)
      and (@standings[at] is :shows_withdrawn or not shows_closed(@records, issued))
  }

pub fn Survey.new(take records: Register) -> Survey {
  claim result.records == records

  watched = records.watchlist()
  standings = records.issues.map(issued => standing_of(records, issued, watched))
  Survey { records, standings }
}

// Like `new`, for the register after a change. Looking for names takes most of the time, so this
// keeps the standing of each document that the change didn't touch.
pub fn Survey.after_change(self, take records: Register) -> Survey {
  claim result.records == records

  if records.withdrawals != @records.withdrawals or records.closures != @records.closures {
    return Survey(records)
  }

  watched = records.watchlist()
  var standings = List<Standing>()
  for at, issued in records.issues {
    standings.push(
      if is_untouched(@records, records, at) {
        @standings[at]
      } else {
        standing_of(records, issued, watched)
      }
    )
  }

  Survey { records, standings }
}

// Whether the document at this position, its painting and its artist are all as they were.
fn is_untouched(was: Register, now: Register, at: Size) -> Bool {
  if at >= was.issues.size or was.issues[at] != now.issues[at] { return false }
  id = now.issues[at].painting
  artist = now.painting(id).artist
  was.painting(id) == now.painting(id) and was.artist(artist) == now.artist(artist)
}

pub fn Survey.standing(self, id: IssueId) -> Standing {
  spec issued = @records.issued(id)
  claim (result is :taken_back) == (issued.taken_back is not none)
  claim (result is :current) == is_still_right(@records, issued)
  claim if result is :current { does_no_harm(@records, issued) }
  claim if shows_closed(@records, issued) { result is :shows_withdrawn }

  @standings[Int(id)]
}

// Whether this document belongs in the documents folder.
pub fn Survey.may_go_out(self, id: IssueId) -> Bool {
  claim result == (not @records.is_on_hold and is_still_right(@records, @records.issued(id)))

  not @records.is_on_hold and @standing(id) is :current
}

// Returns the documents that need replacing, the urgent ones first.
pub fn Survey.to_replace(self) -> List<IssueId> {
  claim every at in 0..@standings.size {
    result.has(IssueId(at)) == (@standings[at] is not :current | :taken_back)
  }

  // The reminder on every screen counts the same documents.
  claim every at, standing in @standings { standing.needs_replacing == result.has(IssueId(at)) }

  @with_standing(:shows_withdrawn) + @with_standing(:outdated)
}

fn Survey.with_standing(self, wanted: Standing) -> List<IssueId> {
  claim every at in 0..@standings.size { result.has(IssueId(at)) == (@standings[at] == wanted) }

  var ids = List<IssueId>()
  for at, standing in @standings {
    if standing == wanted { ids.push(IssueId(at)) }
  }

  ids
}

// The paintings that a closure would reach, and their current documents, of every kind, that have
// its words.
pub data Reach { paintings: List<PaintingId>, documents: List<IssueId> }

pub fn Survey.reach(self, artist: ArtistId, scope: Scope) -> Reach {
  paintings = @records.paintings_of(artist).filter(id => {
    @records.painting(id).story.any(passage => scope.reaches(passage.words))
  })

  documents = @with_standing(:current).filter(id => {
    issued = @records.issued(id)
    @records.painting(issued.painting).artist == artist
      and issued.wording.story.any(words => scope.reaches(words))
  })

  Reach { paintings, documents }
}
