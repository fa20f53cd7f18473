// Everything that the art center has on record. This module knows nothing about screens or files.
import json { Json }
import time { Date }
import unicode
import ./closures { Closure, ClosureId, Scope, is_closed, left_open }
import ./names { NameId, Watchlist, Withdrawal, is_found }
import ./printable { has_control }
import ./reuse
import ./story { Decision, Kind, No, Passage, Stamp, gives_no_consent, has_consent, is_answered }
import ./wording { Wording, approved_words }

part register/old_versions

// Each id is a position in one of the register's lists.
pub type ArtistId = distinct Int
pub type PaintingId = distinct Int
pub type IssueId = distinct Int

// The number that's printed on the document.
pub fn IssueId.number(self) -> Int { Int(self) + 1 }

// `name` is the one that the artist or their family prefers now.
pub data Artist { name: Text, community: Text = "" }

// These are text because a center writes things like "about 1998" and "three panels".
pub data Details {
  catalog_number: Text,
  title: Text = "",
  year: Text = "",
  medium: Text = "",
  size: Text = "",
}

// Somebody read this exact wording, and let it go out with these withdrawn names found in it.
pub data Review { wording: Wording, passed: List<NameId>, stamp: Stamp }

// How this is saved, and was by earlier versions, is in register/old_versions.stet.
pub data Painting {
  artist: ArtistId,
  details: Details,
  story: List<Passage> = [],
  reviews: List<Review> = [],
  // The noes that stood on passages when they were removed or reworded.
  kept_noes: List<No> = [],
}

spec fn has_no(painting: Painting, words: Str, kind: Kind) -> Bool {
  (any passage in painting.story { passage.words == words and passage.is_refused(kind) })
    or any no in painting.kept_noes { no.words == words and no.kind == kind }
}

// A no on this painting, standing or kept, would reach these words.
spec fn is_refused_on(painting: Painting, words: Str, kind: Kind) -> Bool {
  any refused: Text {
    has_no(painting, refused, kind) and story.reaches(refused, words)
  }
}

// Returns who gave a no on this painting that would reach these words, if anybody did.
pub fn Painting.refused_by(self, words: Str, kind: Kind) -> Stamp? {
  claim (result is not none) == is_refused_on(self, words, kind)

  standing =
    @story.first_where(passage => passage.is_refused(kind) and story.reaches(passage.words, words))
  if standing is some(passage) { return passage.latest(kind)?.stamp }
  @kept_noes.last_where(no => no.kind == kind and story.reaches(no.words, words))?.stamp
}

// A document that went out, and exactly what it said.
pub data Issue {
  painting: PaintingId,
  wording: Wording,
  destination: Text,
  on: Date,
  taken_back: Stamp? = none,
}

pub table Refusal      | message: Str {
  no_name              | "A name is needed."
  no_catalog_number    | "A catalog number is needed."
  catalog_number_taken | "Another painting has that catalog number."
  no_words             | "A passage needs some words."
  control_character    | "The words have a control character in them, which can't be printed."
  already_taken_back   | "That document has been taken back already."
  held                 | "It has a withdrawn name in it, so someone has to review it first."
  on_hold              | "No document can be written during the hold."
  no_kind              | "Choose at least one kind of document."
  closed               | "These words are closed, so a yes can't be recorded."
  already_reopened     | "That closure has been reopened already."
}

// Nothing is ever removed from these lists, so an id lasts.
pub type Register {
  pub readonly artists: List<Artist> = [],
  pub readonly paintings: List<Painting> = [],
  pub readonly issues: List<Issue> = [],
  pub readonly withdrawals: List<Withdrawal> = [],
  pub readonly closures: List<Closure> = [],
  // This register took the place of another, so it may lack a no or a withdrawal.
  pub readonly is_on_hold: Bool = false,
  // Who ended each hold, by confirming that the lost changes had been entered again.
  pub readonly confirmations: List<Stamp> = [],
  // The folder that this register was saved in has a record of that, so a folder with none isn't
  // its own. It's false only in a file from an earlier version.
  pub readonly is_tracked: Bool = false,
}
  // A file that breaks this is refused as it's read.
  claim every painting in @paintings { 0 <= Int(painting.artist) < @artists.size }
  claim every issued in @issues { 0 <= Int(issued.painting) < @paintings.size }
  claim every closure in @closures { 0 <= Int(closure.artist) < @artists.size }

  // No review can pass a name ahead of its withdrawal.
  claim every painting in @paintings {
    every review in painting.reviews {
      every name in review.passed { 0 <= Int(name) < @withdrawals.size }
    }
  }

  // Whatever happens later, the record of an issued document stays. All that can be added to it is
  // who took it back, and only once.
  claim every method { keeps_issues((old self).issues, @issues) }

  // No document is recorded as issued, or as taken back, except by the operation for that.
  claim every method except [issue, take_back] { @issues == (old self).issues }

  // Only `decide` and `repeat_answers` give consent. Nothing else adds an answer, drops one from a
  // passage, or moves it to other words or to another painting. `reassign` has its own claims to
  // that effect.
  claim every method except [decide, repeat_answers, reassign] {
    adds_no_answers((old self).paintings, @paintings)
  }

  // Whatever is done to a story, only a new answer ends a no.
  claim every method except [decide, repeat_answers] {
    keeps_noes((old self).paintings, @paintings)
  }

  // A no that's kept is kept for good. The two exceptions claim that they only add to them.
  claim every method except [reword_passage, remove_passage] {
    keeps_kept_noes((old self).paintings, @paintings)
  }

  // A painting that changes artist has no consent left.
  claim every method { leaves_consent_behind((old self).paintings, @paintings) }

  // A story is changed only by the operations that are for that, and each has its own claims.
  claim every method except [
    add_passage,
    reuse_story,
    reword_passage,
    swap_passages,
    remove_passage,
    decide,
    repeat_answers,
    reassign,
  ] { keeps_stories((old self).paintings, @paintings) }

  // A wording that's held can only be freed by `review` or `restore_name`.
  claim every method except [review] { keeps_reviews((old self).paintings, @paintings) }
  claim every method except [withdraw_name, replace_name, restore_name] {
    @withdrawals == (old self).withdrawals
  }

  // Nothing else starts, changes or ends a closure.
  claim every method except [close, reopen] { @closures == (old self).closures }

  // A control character is printed only if it was on record already, from an earlier version.
  claim every method { adds_no_controls(old self, self) }

  // Only a confirmation ends a hold, and none is lost.
  claim every method except [start_hold, end_hold] { @is_on_hold == (old self).is_on_hold }
  claim every method except [end_hold] { @confirmations == (old self).confirmations }

spec fn is_kept_or_printable(was: Text?, now: Text) -> Bool { was == now or not has_control(now) }

spec fn adds_no_controls(before: Register, after: Register) -> Bool {
  (every at, artist in after.artists {
    was = before.artists.get(at)
    is_kept_or_printable(was?.name, artist.name)
      and is_kept_or_printable(was?.community, artist.community)
  })
    and (every at, painting in after.paintings {
      (was, now) = (before.paintings.get(at)?.details, painting.details)
      is_kept_or_printable(was?.catalog_number, now.catalog_number)
        and is_kept_or_printable(was?.title, now.title)
        and is_kept_or_printable(was?.year, now.year)
        and is_kept_or_printable(was?.medium, now.medium)
        and is_kept_or_printable(was?.size, now.size)
    })
    and every at, issued in after.issues {
      is_kept_or_printable(before.issues.get(at)?.wording.buyer, issued.wording.buyer)
    }
}

spec fn keeps_reviews(before: [Painting], after: [Painting]) -> Bool {
  every at, painting in after {
    painting.reviews == if at < before.size { before[at].reviews } else { [] }
  }
}

spec fn adds_no_answers(before: [Painting], after: [Painting]) -> Bool {
  every at, painting in after {
    every passage in painting.story {
      passage.decisions.is_empty() or (at < before.size and before[at].story.has(passage))
    }
  }
}

spec fn keeps_kept_noes(before: [Painting], after: [Painting]) -> Bool {
  before.size <= after.size and every at, painting in after {
    painting.kept_noes == if at < before.size { before[at].kept_noes } else { [] }
  }
}

spec fn keeps_noes(before: [Painting], after: [Painting]) -> Bool {
  before.size <= after.size and every at, was in before {
    every passage in was.story, kind: Kind {
      if passage.is_refused(kind) { has_no(after[at], passage.words, kind) }
    }
  }
}

spec fn leaves_consent_behind(before: [Painting], after: [Painting]) -> Bool {
  every at, painting in after {
    if at < before.size and painting.artist != before[at].artist {
      every passage in painting.story, kind: Kind { not has_consent(passage, kind) }
    }
  }
}

spec fn keeps_stories(before: [Painting], after: [Painting]) -> Bool {
  before.size <= after.size and every at, painting in before { after[at].story == painting.story }
}

spec fn keeps_other_paintings(before: [Painting], after: [Painting], id: PaintingId) -> Bool {
  before.size == after.size
    and every at, painting in before { at == Int(id) or after[at] == painting }
}

pub spec fn keeps_issues(before: [Issue], after: [Issue]) -> Bool {
  before.size <= after.size and every at in 0..before.size {
    after[at] == Issue { ..before[at], taken_back: after[at].taken_back }
      and (before[at].taken_back is none or after[at].taken_back == before[at].taken_back)
  }
}

pub Register is Json { is_saved = true }

pub fn Register.new() -> Register { Register { is_tracked: true } }

pub fn Register.has_issues_of(self, earlier: Register) -> Bool {
  claim result == keeps_issues(earlier.issues, @issues)

  earlier.issues.size <= @issues.size and every at, was in earlier.issues {
    now = @issues[at]
    now == was or (was.taken_back is none and now == Issue { ..was, taken_back: now.taken_back })
  }
}

pub fn Register.artist(self, id: ArtistId) -> read Artist { @artists[Int(id)] }
pub fn Register.painting(self, id: PaintingId) -> read Painting { @paintings[Int(id)] }
pub fn Register.issued(self, id: IssueId) -> read Issue { @issues[Int(id)] }
pub fn Register.withdrawal(self, id: NameId) -> read Withdrawal { @withdrawals[Int(id)] }
pub fn Register.closure(self, id: ClosureId) -> read Closure { @closures[Int(id)] }

pub fn Register.paintings_of(self, artist: ArtistId) -> List<PaintingId> {
  claim every id: PaintingId {
    result.has(id) == (0 <= Int(id) < @paintings.size and @painting(id).artist == artist)
  }

  var ids = List<PaintingId>()
  for at, painting in @paintings {
    if painting.artist == artist { ids.push(PaintingId(at)) }
  }

  ids
}

// Returns the artist's other paintings that a no for these words would reach, if it were given
// there.
pub fn Register.others_with(self, id: PaintingId, words: Str) -> List<PaintingId> {
  claim every other: PaintingId {
    result.has(other)
      == (0 <= Int(other) < @paintings.size
        and other != id
        and @painting(other).artist == @painting(id).artist
        and any passage in @painting(other).story { story.reaches(words, passage.words) })
  }

  @paintings_of(@painting(id).artist).filter(other => {
    other != id and @painting(other).story.any(passage => story.reaches(words, passage.words))
  })
}

spec fn Register.story_of(self, id: PaintingId) -> [Passage] { @paintings[Int(id)].story }

fn is_blank(text: Str) -> Bool { unicode.trim(text).is_empty() }

fn check_printable(text: Str) {
  claim fails == has_control(text)

  if has_control(text) { fail Refusal.control_character }
}

pub fn Register.start_tracking(edit self) { @is_tracked = true }

pub fn Register.start_hold(edit self) {
  claim @is_on_hold

  @is_on_hold = true
}

pub fn Register.end_hold(edit self, take stamp: Stamp) {
  claim fails == is_blank(stamp.by)
  claim if succeeds {
    not @is_on_hold and @confirmations == old @confirmations + [stamp]
  } else {
    self == old self
  }

  if is_blank(stamp.by) { fail Refusal.no_name }
  @confirmations.push(stamp)
  @is_on_hold = false
}

fn check_artist(artist: Artist) {
  if is_blank(artist.name) { fail Refusal.no_name }
  check_printable(artist.name)
  check_printable(artist.community)
}

pub fn Register.add_artist(edit self, take artist: Artist) -> ArtistId {
  check_artist(artist)
  @artists.push(artist)
  ArtistId(@artists.size - 1)
}

pub fn Register.update_artist(edit self, id: ArtistId, take artist: Artist) {
  claim if succeeds { @artist(id) == artist }

  check_artist(artist)
  @artists[Int(id)] = artist
}

// `owner` is the painting that the details are for, if it's in the catalog already.
fn Register.check_details(self, details: Details, owner: PaintingId?) {
  if is_blank(details.catalog_number) { fail Refusal.no_catalog_number }
  for text in [details.catalog_number, details.title, details.year, details.medium, details.size] {
    check_printable(text)
  }

  for at, other in @paintings {
    if owner != PaintingId(at)
        and unicode.equals_no_case(other.details.catalog_number, details.catalog_number) {
      fail Refusal.catalog_number_taken
    }
  }
}

pub fn Register.add_painting(edit self, artist: ArtistId, take details: Details) -> PaintingId {
  require 0 <= Int(artist) < @artists.size

  @check_details(details, none)
  @paintings.push(Painting { artist, details })
  PaintingId(@paintings.size - 1)
}

pub fn Register.update_details(edit self, id: PaintingId, take details: Details) {
  @check_details(details, id)
  @paintings[Int(id)].details = details
}

pub fn Register.reassign(edit self, id: PaintingId, artist: ArtistId) {
  require 0 <= Int(id) < @paintings.size and 0 <= Int(artist) < @artists.size

  spec before = (old self).story_of(id)
  claim keeps_other_paintings(old @paintings, @paintings, id)
  claim @painting(id).artist == artist
  claim if artist == (old self).painting(id).artist { self == old self }

  // Every passage stays, with all of its answers.
  claim @story_of(id).size == before.size and every at, was in before {
    @story_of(id)[at].words == was.words and @story_of(id)[at].decisions == was.decisions
  }

  edit painting = @paintings[Int(id)]
  if painting.artist == artist { return }
  painting.artist = artist
  for edit passage in painting.story { passage.lapse() }
}

// Words that couldn't be reproduced exactly are refused, and never tidied.
fn check_words(words: Str) {
  if is_blank(words) { fail Refusal.no_words }
  check_printable(words)
}

// Returns the new passage's position in the story.
pub fn Register.add_passage(edit self, id: PaintingId, words: Str) -> Size {
  require 0 <= Int(id) < @paintings.size

  spec before = (old self).story_of(id)
  claim keeps_other_paintings(old @paintings, @paintings, id)
  claim if succeeds {
    result == before.size and @story_of(id) == before + [Passage.new(words)]
  }

  check_words(words)
  edit passages = @paintings[Int(id)].story
  passages.push(Passage.new(words))
  passages.size - 1
}

// Adds the source's passages that this painting lacks, without their answers.
pub fn Register.reuse_story(edit self, id: PaintingId, source: PaintingId) {
  require 0 <= Int(id) < @paintings.size and 0 <= Int(source) < @paintings.size
  require @painting(id).artist == @painting(source).artist

  spec before = (old self).painting(id).story
  spec added = reuse.to_add((old self).painting(source).story, before)
  claim keeps_other_paintings(old @paintings, @paintings, id)
  claim @story_of(id) == before + added.map(passage => Passage.new(passage.words))

  originals = reuse.to_add(@painting(source).story, @painting(id).story)
  @paintings[Int(id)].story.append(originals.map(passage => Passage.new(passage.words)))
}

pub fn Register.reword_passage(edit self, id: PaintingId, at: Size, words: Str) {
  require 0 <= Int(id) < @paintings.size

  spec before = (old self).story_of(id)
  claim keeps_other_paintings(old @paintings, @paintings, id)
  claim @story_of(id).size == before.size
    and every other, was in before { other == at or @story_of(id)[other] == was }
  claim if succeeds { @story_of(id)[at].words == words }
  claim if succeeds and words == before[at].words { @story_of(id) == before }
  claim if succeeds and words != before[at].words { @story_of(id)[at].decisions.is_empty() }
  claim @painting(id).kept_noes
    == (old self).painting(id).kept_noes
      + if succeeds and words != before[at].words { before[at].noes() } else { [] }

  check_words(words)
  edit painting = @paintings[Int(id)]
  if words != painting.story[at].words { painting.kept_noes += painting.story[at].noes() }
  painting.story[at].reword(words)
}

pub fn Register.swap_passages(edit self, id: PaintingId, first: Size, second: Size) {
  spec before = (old self).story_of(id)
  claim keeps_other_paintings(old @paintings, @paintings, id)
  claim @story_of(id)[first] == before[second] and @story_of(id)[second] == before[first]
  claim @story_of(id).size == before.size
    and every at, was in before { at == first or at == second or @story_of(id)[at] == was }

  @paintings[Int(id)].story.swap(first, second)
}

pub fn Register.remove_passage(edit self, id: PaintingId, at: Size) {
  spec before = (old self).story_of(id)
  claim keeps_other_paintings(old @paintings, @paintings, id)
  claim @story_of(id) == before[..at] + before[at + 1..]
  claim @painting(id).kept_noes == (old self).painting(id).kept_noes + before[at].noes()

  edit painting = @paintings[Int(id)]
  painting.kept_noes += painting.story.remove(at).noes()
}

// Whether a passage with these words is closed, on any painting of this artist's.
pub fn Register.closes(self, artist: ArtistId, words: Str, kind: Kind) -> Bool {
  claim result == is_closed(@closures, artist, words, kind)

  @closures.any(closure => closure.covers(artist, words, kind))
}

pub fn Register.closed_kinds(self, artist: ArtistId, words: Str) -> List<Kind> {
  Kind.all.filter(kind => @closes(artist, words, kind))
}

pub fn Register.close(
  edit self,
  artist: ArtistId,
  take scope: Scope,
  take kinds: List<Kind>,
  take stamp: Stamp,
) {
  require 0 <= Int(artist) < @artists.size

  claim fails == (kinds.is_empty() or is_blank(stamp.by))
  claim if succeeds {
    @closures == old @closures + [Closure { artist, scope, kinds, stamp }]
  } else {
    self == old self
  }

  if kinds.is_empty() { fail Refusal.no_kind }
  if is_blank(stamp.by) { fail Refusal.no_name }
  @closures.push(Closure { artist, scope, kinds, stamp })
}

// Returns the paintings on which words would come back if this closure were reopened.
pub fn Register.freed_by(self, id: ClosureId) -> List<PaintingId> {
  closure = @closure(id)
  others = @closures[..Int(id)] + @closures[Int(id) + 1..]
  @paintings_of(closure.artist).filter(painting => {
    @painting(painting).story.any(passage => Kind.all.any(kind => {
      passage.may_appear(kind)
        and closure.covers(closure.artist, passage.words, kind)
        and not others.any(other => other.covers(closure.artist, passage.words, kind))
    }))
  })
}

pub fn Register.reopen(edit self, id: ClosureId, take stamp: Stamp) {
  require 0 <= Int(id) < @closures.size

  claim succeeds == (not is_blank(stamp.by) and (old self).closure(id).reopened is none)
  claim if succeeds {
    @closure(id) == Closure { ..(old self).closure(id), reopened: stamp }
  }

  // Every other closure stands, even one of the same words.
  claim @closures.size == (old self).closures.size
    and every at, was in old @closures { (succeeds and at == Int(id)) or @closures[at] == was }

  if is_blank(stamp.by) { fail Refusal.no_name }
  if @closure(id).reopened is not none { fail Refusal.already_reopened }
  @closures[Int(id)].reopened = stamp
}

pub fn Register.decide(edit self, id: PaintingId, at: Size, take decision: Decision) {
  require 0 <= Int(id) < @paintings.size and at < @painting(id).story.size

  spec before = (old self).story_of(id)
  claim keeps_other_paintings(old @paintings, @paintings, id)
  claim fails
    == (is_blank(decision.stamp.by)
      or (decision.is_yes
        and (old self).closes((old self).painting(id).artist, before[at].words, decision.kind)))
  claim if succeeds {
    is_answered(before, @story_of(id), at, decision)
  } else {
    @story_of(id) == before
  }

  // The only consent that's new is a yes, for the passage and the kind that were asked about.
  claim every other, passage in @story_of(id) {
    every kind: Kind {
      if has_consent(passage, kind) and not has_consent(before[other], kind) {
        other == at and kind == decision.kind and decision.is_yes
      }
    }
  }

  // After a yes the document has those words, and after a no it doesn't.
  claim if succeeds {
    approved_words(@story_of(id), decision.kind).has(before[at].words) == decision.is_yes
  }

  // Nor, after a no, does it have them inside another passage.
  claim if succeeds and not decision.is_yes {
    every words in approved_words(@story_of(id), decision.kind) {
      not story.reaches(before[at].words, words)
    }
  }

  if is_blank(decision.stamp.by) { fail Refusal.no_name }
  painting = @painting(id)
  if decision.is_yes and @closes(painting.artist, painting.story[at].words, decision.kind) {
    fail Refusal.closed
  }

  story.record_answer(edit @paintings[Int(id)].story, at, decision)
}

// Gives the passages from `first` on, which were just reused from the source, the answers that
// stand there. Returns how many yeses were skipped.
pub fn Register.repeat_answers(
  edit self,
  id: PaintingId,
  source: PaintingId,
  first: Size,
  stamp: Stamp,
) -> Int {
  require 0 <= Int(id) < @paintings.size and 0 <= Int(source) < @paintings.size
  require reuse.is_reused(@painting(id).story, first, @painting(source).story)

  spec before = (old self).painting(id).story
  claim keeps_other_paintings(old @paintings, @paintings, id)
  claim fails == is_blank(stamp.by)
  claim if fails { self == old self }
  claim reuse.only_adds_answers(before, @story_of(id), stamp)

  // The only consent that's new is for an added passage whose words have it on the source, and that
  // neither a closure nor an earlier no reaches.
  claim every at, passage in @story_of(id) {
    every kind: Kind {
      if has_consent(passage, kind) and not has_consent(before[at], kind) {
        at >= first
          and approved_words((old self).painting(source).story, kind).has(passage.words)
          and not is_closed(@closures, @painting(id).artist, passage.words, kind)
          and not is_refused_on((old self).painting(id), passage.words, kind)
      }
    }
  }

  if is_blank(stamp.by) { fail Refusal.no_name }
  painting = @painting(id)
  originals = reuse.to_add(@painting(source).story, painting.story[..first])
  yeses = reuse.yeses_on(originals, first)
  allowed = yeses.filter(yes => {
    words = painting.story[yes.at].words
    not @closes(painting.artist, words, yes.kind) and painting.refused_by(words, yes.kind) is none
  })

  edit passages = @paintings[Int(id)].story
  reuse.repeat_noes(edit passages, originals, stamp)
  reuse.give_yeses(edit passages, allowed, stamp)
  yeses.size - allowed.size
}

// Returns what this document would say if it were written now.
pub fn Register.wording(self, id: PaintingId, kind: Kind, buyer: Str = "") -> Wording {
  claim result.kind == kind
    and result.story
      == left_open(@closures, @painting(id).artist, approved_words(@painting(id).story, kind), kind)

  // Whatever was answered, it has no words that a standing closure of its artist's reaches.
  claim every closure in @closures, words in result.story {
    not closure.covers(@painting(id).artist, words, kind)
  }

  claim result.artist == @artist(@painting(id).artist) and result.details == @painting(id).details
  claim result.buyer == buyer

  painting = @painting(id)
  approved = approved_words(painting.story, kind)
  var open = List<Text>()
  for at, words in approved {
    invariant open == left_open(@closures, painting.artist, approved[..at], kind)

    if not @closes(painting.artist, words, kind) { open.push(words) }
  }

  Wording { kind, artist: @artist(painting.artist), details: painting.details, story: open, buyer }
}

pub fn Register.watchlist(self) -> Watchlist {
  claim result.withdrawals == @withdrawals

  Watchlist(@withdrawals)
}

// This name is withdrawn and is found in this wording, and nobody has reviewed the very same
// wording for it. The review may have had another buyer, unless the name is in this buyer.
pub spec fn is_held_by(records: Register, id: PaintingId, wording: Wording, name: NameId) -> Bool {
  0 <= Int(name) < records.withdrawals.size
    and is_found(records.withdrawals[Int(name)], wording.texts())
    and not any review in records.paintings[Int(id)].reviews {
      review.passed.has(name)
        and review.wording.is_same_but_for_buyer(wording)
        and (review.wording.buyer == wording.buyer
          or not is_found(records.withdrawals[Int(name)], [wording.buyer]))
    }
}

pub spec fn is_cleared(records: Register, id: PaintingId, wording: Wording) -> Bool {
  every name: NameId { not is_held_by(records, id, wording, name) }
}

// Returns the withdrawn names that hold this document back. The caller passes the watchlist so that
// it can use one for many documents.
pub fn Register.unreviewed(
  self,
  id: PaintingId,
  wording: Wording,
  watched: Watchlist,
) -> List<NameId> {
  proved require watched.withdrawals == @withdrawals
  claim every name: NameId { result.has(name) == is_held_by(self, id, wording, name) }
  claim result.is_empty() == is_cleared(self, id, wording)

  reviews = @painting(id).reviews
  in_buyer = watched.found_in([wording.buyer])
  watched.found_in(wording.texts()).filter(name => {
    not reviews.any(review => {
      review.passed.has(name)
        and review.wording.is_same_but_for_buyer(wording)
        and (review.wording.buyer == wording.buyer or not in_buyer.has(name))
    })
  })
}

// Lets this document go out as it reads now.
pub fn Register.review(edit self, id: PaintingId, kind: Kind, take stamp: Stamp, buyer: Str = "") {
  claim fails == is_blank(stamp.by)
  claim keeps_other_paintings(old @paintings, @paintings, id)
  claim if succeeds { is_cleared(self, id, (old self).wording(id, kind, buyer)) }

  // It frees no wording that differs by more than its buyer, and so no other kind of document.
  claim if succeeds {
    every other: Wording, name: NameId {
      (old self).wording(id, kind, buyer).is_same_but_for_buyer(other)
        or is_held_by(self, id, other, name) == is_held_by(old self, id, other, name)
    }
  }

  // Nor does it pass a name that's in another buyer.
  claim if succeeds {
    every other: Wording {
      every at, withdrawal in @withdrawals {
        if other.buyer != buyer and is_found(withdrawal, [other.buyer]) {
          is_held_by(self, id, other, NameId(at)) == is_held_by(old self, id, other, NameId(at))
        }
      }
    }
  } else {
    self == old self
  }

  if is_blank(stamp.by) { fail Refusal.no_name }
  wording = @wording(id, kind, buyer)
  passed = @unreviewed(id, wording, @watchlist())
  @paintings[Int(id)].reviews.push(Review { wording, passed, stamp })
}

pub fn Register.issue(
  edit self,
  painting: PaintingId,
  kind: Kind,
  destination: Str,
  on: Date,
  buyer: Str = "",
) -> IssueId {
  require kind is :certificate or buyer.is_empty()

  claim succeeds
    == (not (old self).is_on_hold
      and not has_control(buyer)
      and is_cleared(old self, painting, (old self).wording(painting, kind, buyer)))
  claim if succeeds {
    Int(result) == (old self).issues.size and @issues.size == Int(result) + 1
  }

  claim if succeeds {
    @issued(result).painting == painting
      and @issued(result).wording == (old self).wording(painting, kind, buyer)
      and @issued(result).destination == destination
      and @issued(result).on == on
      and @issued(result).taken_back is none
  }

  // The buyer is on record whole, and any withdrawn name in it was reviewed with that very buyer.
  claim if succeeds { @issued(result).wording.buyer == buyer }
  claim if succeeds {
    every at, withdrawal in @withdrawals {
      if is_found(withdrawal, [@issued(result).wording.buyer]) {
        any review in @painting(painting).reviews {
          review.wording == @issued(result).wording and review.passed.has(NameId(at))
        }
      }
    }
  }

  claim @issues[..(old self).issues.size] == old @issues
  claim if fails { @issues == old @issues }

  if @is_on_hold { fail Refusal.on_hold }
  check_printable(buyer)
  wording = @wording(painting, kind, buyer)
  if not @unreviewed(painting, wording, @watchlist()).is_empty() { fail Refusal.held }
  @issues.push(Issue { painting, wording, destination, on })
  IssueId(@issues.size - 1)
}

// Records that a document has been taken down, returned or destroyed.
pub fn Register.take_back(edit self, id: IssueId, take stamp: Stamp) {
  require 0 <= Int(id) < @issues.size

  claim succeeds == (not is_blank(stamp.by) and (old self).issued(id).taken_back is none)
  claim if succeeds { @issued(id).taken_back == stamp }
  claim @issues.size == (old self).issues.size
    and every at, was in old @issues { (succeeds and at == Int(id)) or @issues[at] == was }

  if is_blank(stamp.by) { fail Refusal.no_name }
  if @issued(id).taken_back is not none { fail Refusal.already_taken_back }
  @issues[Int(id)].taken_back = stamp
}

// Every wording that has this name in it is held, whoever has reviewed it.
spec fn holds_everywhere(records: Register, name: Str) -> Bool {
  every id: PaintingId, wording: Wording {
    if 0 <= Int(id) < records.paintings.size and names.is_in(name, wording.texts()) {
      not is_cleared(records, id, wording)
    }
  }
}

spec fn only_adds(before: [Withdrawal], after: [Withdrawal]) -> Bool {
  before.size <= after.size and after[..before.size] == before
}

// A name that's withdrawn already is added again. It's another person's this time, so the reviews
// that passed it before don't count, and restoring it for one family doesn't speak for the other.
// Returns what's now watched for.
pub fn Register.withdraw_name(
  edit self,
  full_name: Str,
  stamp: Stamp,
  new_name: Str = "",
) -> List<Text> {
  claim succeeds == (names.has_letters(full_name) and not is_blank(stamp.by))
  claim only_adds(old @withdrawals, @withdrawals)
  claim if succeeds {
    result.has(full_name) and every name in result { holds_everywhere(self, name) }
  }

  if not names.has_letters(full_name) or is_blank(stamp.by) { fail Refusal.no_name }
  parts = names.parts_to_withdraw(full_name, new_name)
  for name in parts { @withdrawals.push(Withdrawal { name, full_name, stamp }) }
  parts
}

pub fn Register.restore_name(edit self, id: NameId, take stamp: Stamp) {
  claim fails == is_blank(stamp.by)
  claim if succeeds {
    @withdrawal(id) == Withdrawal { ..(old self).withdrawal(id), restored: stamp }
  }

  // Every other withdrawal stands, even one of the same name.
  claim @withdrawals.size == (old self).withdrawals.size and every at, was in old @withdrawals {
    (succeeds and at == Int(id)) or @withdrawals[at] == was
  }

  if is_blank(stamp.by) { fail Refusal.no_name }
  @withdrawals[Int(id)].restored = stamp
}

// Gives an artist a new name and withdraws the old one. Returns what's now watched for.
pub fn Register.replace_name(edit self, id: ArtistId, new_name: Str, stamp: Stamp) -> List<Text> {
  claim only_adds(old @withdrawals, @withdrawals)
  claim if succeeds {
    result.has((old self).artist(id).name) and every name in result { holds_everywhere(self, name) }
  }

  claim if succeeds { @artist(id).name == new_name }
  claim @artists.size == (old self).artists.size
    and every at, was in old @artists { at == Int(id) or @artists[at] == was }

  if is_blank(new_name) { fail Refusal.no_name }
  check_printable(new_name)
  old_name = copy @artist(id).name
  parts = @withdraw_name(old_name, stamp, new_name)
  @artists[Int(id)].name = new_name
  parts
}
