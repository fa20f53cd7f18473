// Everything that the art center has on record. This module knows nothing about screens or files.
//
// This file has the records, the rules that every operation keeps, and the hold. The other
// operations are in register/, by subject.
import json { Json }
import time { Date }
import unicode
import ./closures { Closure, ClosureId, Scope, first_covering, is_closed, left_open }
import ./matching
import ./names { NameId, Watchlist, Withdrawal, is_found }
import ./printable { has_control }
import ./reuse { Reused }
import ./story { Decision, Kind, No, Passage, Stamp, gives_no_consent, has_consent, is_answered }
import ./wording { Wording, approved_words }

part register/catalog, register/passages, register/answers, register/closing
part register/withdrawing, register/issuing, register/old_versions

// Each id is a position in one of the register's lists.
pub type ArtistId = distinct Int
pub type PaintingId = distinct Int
pub type IssueId = distinct Int

// The number that's printed on the document.
pub fn IssueId.number(self) -> Int { Int(self) + 1 }

// `name` is the one that the artist or their family prefers now.
pub data Artist { name: Text, community: Text = "" }

// These are text because a center writes things like "about 1998" and "three panels".
pub data Details {
  catalog_number: Text,
  title: Text = "",
  year: Text = "",
  medium: Text = "",
  size: Text = "",
}

// Somebody read this exact wording, and let it go out with these withdrawn names found in it.
pub data Review { wording: Wording, passed: List<NameId>, stamp: Stamp }

// How this is saved, and was by earlier versions, is in register/old_versions.stet.
pub data Painting {
  artist: ArtistId,
  details: Details,
  story: List<Passage> = [],
  reviews: List<Review> = [],
  // The noes that stood on passages when they were removed or reworded.
  kept_noes: List<No> = [],
}

// A document that went out, and exactly what it said.
pub data Issue {
  painting: PaintingId,
  wording: Wording,
  destination: Text,
  on: Date,
  taken_back: Stamp? = none,
}

pub table Refusal      | message: Str {
  no_name              | "A name is needed."
  no_catalog_number    | "A catalog number is needed."
  catalog_number_taken | "Another painting has that catalog number."
  no_words             | "A passage needs some words."
  control_character    | "The words have a control character in them, which can't be printed."
  already_taken_back   | "That document has been taken back already."
  held                 | "It has a withdrawn name in it, so someone has to review it first."
  on_hold              | "No document can be written during the hold."
  no_kind              | "Choose at least one kind of document."
  closed               | "These words are closed, so a yes can't be recorded."
  already_reopened     | "That closure has been reopened already."
}

// Nothing is ever removed from these lists, so an id lasts.
pub type Register {
  pub readonly artists: List<Artist> = [],
  pub readonly paintings: List<Painting> = [],
  pub readonly issues: List<Issue> = [],
  pub readonly withdrawals: List<Withdrawal> = [],
  pub readonly closures: List<Closure> = [],
  // This register took the place of another, so it may lack a no or a withdrawal.
  pub readonly is_on_hold: Bool = false,
  // Who ended each hold, by confirming that the lost changes had been entered again.
  pub readonly confirmations: List<Stamp> = [],
  // The folder that this register was saved in has a record of that, so a folder with none isn't
  // its own. It's false only in a file from an earlier version.
  pub readonly is_tracked: Bool = false,
}
  // A file that breaks this is refused as it's read.
  claim every painting in @paintings { 0 <= Int(painting.artist) < @artists.size }
  claim every issued in @issues { 0 <= Int(issued.painting) < @paintings.size }
  claim every closure in @closures { 0 <= Int(closure.artist) < @artists.size }

  // No review can pass a name ahead of its withdrawal.
  claim every painting in @paintings {
    every review in painting.reviews {
      every name in review.passed { 0 <= Int(name) < @withdrawals.size }
    }
  }

  // Whatever happens later, the record of an issued document stays. All that can be added to it is
  // who took it back, and only once.
  claim every method { keeps_issues((old self).issues, @issues) }

  // No document is recorded as issued, or as taken back, except by the operation for that.
  claim every method except [issue, take_back] { @issues == (old self).issues }

  // Only `decide` and `repeat_answers` give consent. Nothing else adds an answer, drops one from a
  // passage, or moves it to other words or to another painting. `reassign` has its own claims to
  // that effect.
  claim every method except [decide, repeat_answers, reassign] {
    adds_no_answers((old self).paintings, @paintings)
  }

  // Whatever is done to a story, only a new answer ends a no.
  claim every method except [decide, repeat_answers] {
    keeps_noes((old self).paintings, @paintings)
  }

  // A no that's kept is kept for good. The two exceptions claim that they only add to them.
  claim every method except [reword_passage, remove_passage] {
    keeps_kept_noes((old self).paintings, @paintings)
  }

  // A painting that changes artist has no consent left.
  claim every method { leaves_consent_behind((old self).paintings, @paintings) }

  // A story is changed only by the operations that are for that, and each has its own claims.
  claim every method except [
    add_passage,
    reuse_story,
    reword_passage,
    swap_passages,
    remove_passage,
    decide,
    repeat_answers,
    reassign,
  ] { keeps_stories((old self).paintings, @paintings) }

  // A wording that's held can only be freed by `review` or `restore_name`.
  claim every method except [review] { keeps_reviews((old self).paintings, @paintings) }
  claim every method except [withdraw_name, replace_name, restore_name] {
    @withdrawals == (old self).withdrawals
  }

  // Nothing else starts, changes or ends a closure.
  claim every method except [close, reopen] { @closures == (old self).closures }

  // A control character is printed only if it was on record already, from an earlier version.
  claim every method { adds_no_controls(old self, self) }

  // Only a confirmation ends a hold, and none is lost.
  claim every method except [start_hold, end_hold] { @is_on_hold == (old self).is_on_hold }
  claim every method except [end_hold] { @confirmations == (old self).confirmations }

spec fn is_kept_or_printable(was: Text?, now: Text) -> Bool { was == now or not has_control(now) }

spec fn adds_no_controls(before: Register, after: Register) -> Bool {
  (every at, artist in after.artists {
    was = before.artists.get(at)
    is_kept_or_printable(was?.name, artist.name)
      and is_kept_or_printable(was?.community, artist.community)
  })
    and (every at, painting in after.paintings {
      (was, now) = (before.paintings.get(at)?.details, painting.details)
      is_kept_or_printable(was?.catalog_number, now.catalog_number)
        and is_kept_or_printable(was?.title, now.title)
        and is_kept_or_printable(was?.year, now.year)
        and is_kept_or_printable(was?.medium, now.medium)
        and is_kept_or_printable(was?.size, now.size)
    })
    and every at, issued in after.issues {
      is_kept_or_printable(before.issues.get(at)?.wording.buyer, issued.wording.buyer)
    }
}

spec fn keeps_reviews(before: [Painting], after: [Painting]) -> Bool {
  every at, painting in after {
    painting.reviews == if at < before.size { before[at].reviews } else { [] }
  }
}

spec fn adds_no_answers(before: [Painting], after: [Painting]) -> Bool {
  every at, painting in after {
    every passage in painting.story {
      passage.decisions.is_empty() or (at < before.size and before[at].story.has(passage))
    }
  }
}

spec fn keeps_kept_noes(before: [Painting], after: [Painting]) -> Bool {
  before.size <= after.size and every at, painting in after {
    painting.kept_noes == if at < before.size { before[at].kept_noes } else { [] }
  }
}

spec fn keeps_noes(before: [Painting], after: [Painting]) -> Bool {
  before.size <= after.size and every at, was in before {
    every passage in was.story, kind: Kind {
      if passage.is_refused(kind) { has_no(after[at], passage.words, kind) }
    }
  }
}

spec fn leaves_consent_behind(before: [Painting], after: [Painting]) -> Bool {
  every at, painting in after {
    if at < before.size and painting.artist != before[at].artist {
      every passage in painting.story, kind: Kind { not has_consent(passage, kind) }
    }
  }
}

spec fn keeps_stories(before: [Painting], after: [Painting]) -> Bool {
  before.size <= after.size and every at, painting in before { after[at].story == painting.story }
}

spec fn keeps_other_paintings(before: [Painting], after: [Painting], id: PaintingId) -> Bool {
  before.size == after.size
    and every at, painting in before { at == Int(id) or after[at] == painting }
}

pub spec fn keeps_issues(before: [Issue], after: [Issue]) -> Bool {
  before.size <= after.size and every at in 0..before.size {
    after[at] == Issue { ..before[at], taken_back: after[at].taken_back }
      and (before[at].taken_back is none or after[at].taken_back == before[at].taken_back)
  }
}

pub Register is Json { is_saved = true }

pub fn Register.new() -> Register { Register { is_tracked: true } }

pub fn Register.has_issues_of(self, earlier: Register) -> Bool {
  claim result == keeps_issues(earlier.issues, @issues)

  earlier.issues.size <= @issues.size and every at, was in earlier.issues {
    now = @issues[at]
    now == was or (was.taken_back is none and now == Issue { ..was, taken_back: now.taken_back })
  }
}

pub fn Register.artist(self, id: ArtistId) -> read Artist { @artists[Int(id)] }
pub fn Register.painting(self, id: PaintingId) -> read Painting { @paintings[Int(id)] }
pub fn Register.issued(self, id: IssueId) -> read Issue { @issues[Int(id)] }
pub fn Register.withdrawal(self, id: NameId) -> read Withdrawal { @withdrawals[Int(id)] }
pub fn Register.closure(self, id: ClosureId) -> read Closure { @closures[Int(id)] }

spec fn Register.story_of(self, id: PaintingId) -> [Passage] { @paintings[Int(id)].story }

fn is_blank(text: Str) -> Bool { unicode.trim(text).is_empty() }

fn check_printable(text: Str) {
  claim fails == has_control(text)

  if has_control(text) { fail Refusal.control_character }
}

pub fn Register.start_tracking(edit self) { @is_tracked = true }

pub fn Register.start_hold(edit self) {
  claim @is_on_hold

  @is_on_hold = true
}

pub fn Register.end_hold(edit self, take stamp: Stamp) {
  claim fails == is_blank(stamp.by)
  claim if succeeds {
    not @is_on_hold and @confirmations == old @confirmations + [stamp]
  } else {
    self == old self
  }

  if is_blank(stamp.by) { fail Refusal.no_name }
  @confirmations.push(stamp)
  @is_on_hold = false
}
