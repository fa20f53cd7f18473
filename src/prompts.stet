// Each form that the program can open: what it asks, and then its `submit_` function, which acts
// on the answers.
import ./app { App, NotDone }
import ./closures { ClosureId, Scope }
import ./consent_screen
import ./find { look_for }
import ./form { Field, Form, field }
import ./names { NameId }
import ./page
import ./printable { if_visible }
import ./register { Artist, ArtistId, Details, IssueId, PaintingId, Refusal }
import ./reuse { Reused }
import ./story { Kind, Stamp }

type Purpose =
  | add_artist
  | edit_artist(ArtistId)
  | add_painting(ArtistId)
  | edit_painting(PaintingId)
  | add_passage(PaintingId)
  | reword_passage(PaintingId, Size)
  | decider(PaintingId, Size)
  | same_answers(Reused)
  | issue(PaintingId, Kind)
  | review_buyer(PaintingId, listed: Text)
  | take_back(IssueId)
  | replace_name(ArtistId)
  | withdraw_name
  | restore_name(NameId)
  | review(PaintingId, Kind, buyer: Text)
  | close(ArtistId, Scope, List<Kind>)
  | reopen(ClosureId)
  | end_hold
  | find

pub type Prompt { purpose: Purpose, form: Form }

// The field for whoever answers for a change.
fn signature(label: Str) -> Field { field(:signature, label) }

fn stamp_from(state: App, filled: Form) -> Stamp { state.stamp(filled.answer(:signature)) }

fn artist_fields(artist: Artist) -> List<Field> {
  [
    field(:name, "Preferred name", artist.name).printed(),
    field(:community, "Language or community", artist.community).printed(),
  ]
}

fn artist_from(filled: Form) -> Artist {
  Artist { name: filled.answer(:name), community: filled.answer(:community) }
}

pub fn add_artist() -> Prompt {
  Prompt { purpose: :add_artist, form: Form("New artist", artist_fields(Artist { name: "" })) }
}

fn submit_add_artist(edit state: App, filled: Form) {
  id = state.change(records => records.add_artist(artist_from(filled)))
  state.lists.set_query("")
  state.lists.artist_row = Int(id)
}

pub fn edit_artist(id: ArtistId, artist: Artist) -> Prompt {
  advice =
    "This doesn't withdraw the old name. If it mustn't be used any more, press Esc and then w."
  Prompt { purpose: :edit_artist(id), form: Form("Edit the artist", artist_fields(artist), advice) }
}

fn submit_edit_artist(edit state: App, filled: Form, id: ArtistId) {
  state.change(records => records.update_artist(id, artist_from(filled)))
}

fn details_fields(details: Details) -> List<Field> {
  [
    field(:catalog_number, "Catalog number", details.catalog_number).printed(),
    field(:title, "Title", details.title).printed(),
    field(:year, "Year", details.year).printed(),
    field(:medium, "Medium", details.medium).printed(),
    field(:size, "Size", details.size).printed(),
  ]
}

fn details_from(filled: Form) -> Details {
  Details {
    catalog_number: filled.answer(:catalog_number),
    title: filled.answer(:title),
    year: filled.answer(:year),
    medium: filled.answer(:medium),
    size: filled.answer(:size),
  }
}

const details_advice = "These details go on every document. Leave blank any that mustn't."

pub fn add_painting(id: ArtistId, artist: Artist) -> Prompt {
  fields = details_fields(Details { catalog_number: "" })
  Prompt {
    purpose: :add_painting(id),
    form: Form("New painting by {artist.name}", fields, details_advice),
  }
}

fn submit_add_painting(edit state: App, filled: Form, artist: ArtistId) {
  id = state.change(records => records.add_painting(artist, details_from(filled)))
  state.lists.open_tab(:paintings)
  state.lists.painting_row = 0
  state.screens.open_story(id)
}

pub fn edit_painting(id: PaintingId, details: Details) -> Prompt {
  Prompt {
    purpose: :edit_painting(id),
    form: Form("Edit the details", details_fields(details), details_advice),
  }
}

fn submit_edit_painting(edit state: App, filled: Form, id: PaintingId) {
  state.change(records => records.update_details(id, details_from(filled)))
}

pub fn add_passage(id: PaintingId) -> Prompt {
  advice = "Start another passage wherever the artist might choose differently."
  Prompt {
    purpose: :add_passage(id),
    form: Form("New passage", [field(:words, "The artist's words").with_several_lines()], advice),
  }
}

fn submit_add_passage(edit state: App, filled: Form, id: PaintingId) {
  at = state.change(records => records.add_passage(id, filled.exact_answer(:words)))
  state.screens.story().row = at
}

pub fn reword_passage(id: PaintingId, at: Size, words: Str) -> Prompt {
  fields = [field(:words, "The artist's words", words).with_several_lines()]
  advice = "Consent is for exact words. If you change them, the artist has to be asked again."
  Prompt { purpose: :reword_passage(id, at), form: Form("Edit passage {at + 1}", fields, advice) }
}

fn submit_reword_passage(edit state: App, filled: Form, id: PaintingId, at: Size) {
  state.change(records => records.reword_passage(id, at, filled.exact_answer(:words)))
}

pub fn decider(id: PaintingId, at: Size) -> Prompt {
  advice = "Write \"the artist\", or a family member's name and relationship. It's kept with each answer, and never goes in a document."
  Prompt {
    purpose: :decider(id, at),
    form: Form("Who is deciding?", [signature("Decided by")], advice),
  }
}

fn submit_decider(edit state: App, filled: Form, id: PaintingId, at: Size) {
  name = filled.answer(:signature)
  if name.is_empty() { fail NotDone { message: Refusal.no_name.message } }
  state.screens.story().decider = name

  // Somebody who takes over partway through is asked the question that was on the screen.
  if state.screens.shown() is not some(:consent(_)) { consent_screen.open(edit state, id, at) }
}

pub fn same_answers(reused: Reused) -> Prompt {
  advice = "They'll be recorded as new answers for this painting, with this name and today's date. A yes is skipped if its words are closed, or have been refused on this painting."
  Prompt {
    purpose: :same_answers(reused),
    form: Form("Give the same answers", [signature("Decided by")], advice),
  }
}

fn submit_same_answers(edit state: App, filled: Form, reused: Reused) {
  stamp = stamp_from(state, filled)

  // allow(slow-guard): it compares two stories, once.
  skipped = state.change(records => records.repeat_answers(reused, stamp))
  state.screens.go_back()
  state.notice = "Gave the same answers, with {skipped.with_noun("yes", "yeses")} skipped."
}

const what_is_printed = """
  "Going to" is private, and is never printed.
  "Buyer" is printed on the certificate, and may be left blank.
  """

pub fn issue(id: PaintingId, kind: Kind, destination: Str, buyer: Str) -> Prompt {
  var fields: List<Field> = [field(:destination, "Going to", destination)]
  var advice =
    "Say who will have it or where it will be, so that it can be found if it has to be replaced."
  if kind is :certificate {
    fields.push(field(:buyer, "Buyer", buyer).wrapping().printed())
    advice += "\n{what_is_printed}"
  } else {
    advice += " This doesn't go in the document."
  }

  Prompt { purpose: :issue(id, kind), form: Form("Write: {kind.title}", fields, advice) }
}

fn buyer_from(filled: Form) -> Text { if_visible(filled.answer(:buyer)) }

fn submit_issue(edit state: App, filled: Form, id: PaintingId, kind: Kind) {
  buyer = if kind is :certificate { buyer_from(filled) } else { "" }

  // The form doesn't open for a document that's held, so these can only be in the buyer.
  records = state.survey.records
  held = records.names_holding(id, records.wording(id, kind, buyer), records.watchlist())
  if not held.is_empty() {
    state.prompt = review_buyer(id, filled, held)
    return
  }

  (destination, today) = (filled.answer(:destination), state.today())
  issued = state.change(changed => changed.issue(id, kind, destination, today, buyer))
  report_written(edit state, issued)
}

fn report_written(edit state: App, id: IssueId) {
  name = page.file_name(id, state.survey.records.issued(id))
  state.notice = if state.folder_problem.is_empty() {
    "Wrote documents/{name}"
  } else {
    "Document {id.number()} is on record. Its file will be written when that's mended."
  }
}

// A certificate's form as it was filled in, with one more field for whoever reviews its buyer.
fn review_buyer(id: PaintingId, filled: Form, held: [Text]) -> Prompt {
  advice = "Change the buyer, or have it reviewed. Sign only if you've read all of this certificate, and it may go out with this buyer.\n{what_is_printed}"
  fields = [filled.field_named(:destination), filled.field_named(:buyer), signature("Reviewed by")]
  var asking = Form("Write: Certificate", fields, advice)
  asking.problem = held_warning(held)
  Prompt { purpose: :review_buyer(id, buyer_from(filled)), form: asking }
}

fn submit_review_buyer(edit state: App, filled: Form, id: PaintingId, listed: Str) {
  // A signature counts only for the buyer whose withdrawn names the form has listed.
  if buyer_from(filled) != listed { return submit_issue(edit state, filled, id, :certificate) }

  stamp = stamp_from(state, filled)
  issued = state.change(records => {
    records.review(id, :certificate, stamp, listed)
    records.issue(id, :certificate, filled.answer(:destination), stamp.on, listed)
  })

  report_written(edit state, issued)
}

pub fn take_back(id: IssueId) -> Prompt {
  advice = "Go on only if it has been taken down, returned or destroyed. It will never be listed for replacement again."
  Prompt {
    purpose: :take_back(id),
    form: Form("Document {id.number()} has been taken back", [signature("Confirmed by")], advice),
  }
}

fn submit_take_back(edit state: App, filled: Form, id: IssueId) {
  stamp = stamp_from(state, filled)
  state.change(records => records.take_back(id, stamp))
}

pub fn replace_name(id: ArtistId, artist: Artist) -> Prompt {
  advice = "The old name will be watched for in every document, and so will each word of it that the new name doesn't keep."
  fields = [field(:name, "Name to use now").printed(), signature("Asked for by")]
  Prompt {
    purpose: :replace_name(id),
    form: Form("Withdraw the name {artist.name}", fields, advice),
  }
}

fn submit_replace_name(edit state: App, filled: Form, id: ArtistId) {
  stamp = stamp_from(state, filled)
  parts = state.change(records => records.replace_name(id, filled.answer(:name), stamp))
  report_withdrawn(edit state, parts)
}

pub fn withdraw_name() -> Prompt {
  advice = "This name, and each word of it, will be watched for in every document. Leave out any word that may still be used, such as a skin name."
  fields = [field(:name, "Name to withdraw"), signature("Asked for by")]
  Prompt { purpose: :withdraw_name, form: Form("Withdraw a name", fields, advice) }
}

fn submit_withdraw_name(edit state: App, filled: Form) {
  stamp = stamp_from(state, filled)
  parts = state.change(records => records.withdraw_name(filled.answer(:name), stamp))
  report_withdrawn(edit state, parts)
}

fn report_withdrawn(edit state: App, parts: [Text]) {
  state.notice = "Now watching for: {parts.join(", ")}."
  state.lists.name_row = 0
}

pub fn restore_name(id: NameId, name: Str) -> Prompt {
  advice = "Just this line is restored. Any others that came from the same name stay withdrawn."
  Prompt {
    purpose: :restore_name(id),
    form: Form("Restore {name}", [signature("Asked for by")], advice),
  }
}

fn submit_restore_name(edit state: App, filled: Form, id: NameId) {
  stamp = stamp_from(state, filled)
  state.change(records => records.restore_name(id, stamp))
}

pub fn held_warning(held: [Text]) -> Text {
  "Held for review. Withdrawn names in it: {held.join(", ")}"
}

pub fn review(id: PaintingId, kind: Kind, buyer: Str, held: [Text]) -> Prompt {
  advice = "Sign only if you've read all of this document, and it may go out as it is, with: {held.join(", ")}. If it may not, press Esc, and change its words or its consent."
  Prompt {
    purpose: :review(id, kind, buyer),
    form: Form("Review: {kind.title}", [signature("Reviewed by")], advice),
  }
}

fn submit_review(edit state: App, filled: Form, id: PaintingId, kind: Kind, buyer: Str) {
  stamp = stamp_from(state, filled)
  state.change(records => records.review(id, kind, stamp, buyer))
}

pub fn close(artist: ArtistId, scope: Scope, kinds: [Kind], effect: Str) -> Prompt {
  what = if scope is :all_words { "all of their words" } else { "these words" }
  Prompt {
    purpose: :close(artist, scope, kinds),
    form: Form("Close {what}", [signature("Closed by")], "For: {story.titles(kinds)}\n{effect}"),
  }
}

fn submit_close(edit state: App, filled: Form, artist: ArtistId, scope: Scope, kinds: [Kind]) {
  stamp = stamp_from(state, filled)
  state.change(records => records.close(artist, scope, kinds, stamp))
  state.screens.go_back()
  state.notice = "Closed for: {story.titles(kinds)}."
}

pub fn reopen(id: ClosureId, effect: Str) -> Prompt {
  advice = "{effect} The recorded answers will count again, unless another closure covers them."
  Prompt {
    purpose: :reopen(id),
    form: Form("Reopen this closure", [signature("Reopened by")], advice),
  }
}

fn submit_reopen(edit state: App, filled: Form, id: ClosureId) {
  stamp = stamp_from(state, filled)
  state.change(records => records.reopen(id, stamp))
  state.screens.go_back()
}

pub fn end_hold() -> Prompt {
  advice = "Sign only if every change that this register lacked has been entered again: each no, closure, name, reassignment and document taken back. Its documents will then go out again."
  Prompt { purpose: :end_hold, form: Form("End the hold", [signature("Confirmed by")], advice) }
}

fn submit_end_hold(edit state: App, filled: Form) {
  stamp = stamp_from(state, filled)
  state.change(records => records.end_hold(stamp))
}

pub fn find() -> Prompt {
  Prompt { purpose: :find, form: Form("Find", [field(:query, "Look for")], action: "find") }
}

fn submit_find(edit state: App, filled: Form) { look_for(edit state, filled.answer(:query)) }

fn submit(edit state: App, prompt: Prompt) {
  filled = prompt.form
  match prompt.purpose {
    :add_artist => submit_add_artist(edit state, filled)
    :edit_artist(id) => submit_edit_artist(edit state, filled, id)
    :add_painting(artist) => submit_add_painting(edit state, filled, artist)
    :edit_painting(id) => submit_edit_painting(edit state, filled, id)
    :add_passage(id) => submit_add_passage(edit state, filled, id)
    :reword_passage(id, at) => submit_reword_passage(edit state, filled, id, at)
    :decider(id, at) => submit_decider(edit state, filled, id, at)
    :same_answers(reused) => submit_same_answers(edit state, filled, reused)
    :issue(id, kind) => submit_issue(edit state, filled, id, kind)
    :review_buyer(id, listed) => submit_review_buyer(edit state, filled, id, listed)
    :take_back(id) => submit_take_back(edit state, filled, id)
    :replace_name(id) => submit_replace_name(edit state, filled, id)
    :withdraw_name => submit_withdraw_name(edit state, filled)
    :restore_name(id) => submit_restore_name(edit state, filled, id)
    :review(id, kind, buyer) => submit_review(edit state, filled, id, kind, buyer)
    :close(artist, scope, kinds) => submit_close(edit state, filled, artist, scope, kinds)
    :reopen(id) => submit_reopen(edit state, filled, id)
    :end_hold => submit_end_hold(edit state, filled)
    :find => submit_find(edit state, filled)
  }
}

// Draws the open form, if there is one. A form that's refused stays open, with what was typed.
pub fn show(edit state: App) {
  var prompt = state.prompt.take() else return
  match prompt.form.show() {
    :open => state.prompt = prompt
    :canceled => {}
    :submitted => submit(edit state, prompt) catch not_done {
      prompt.form.problem = not_done.message
      state.prompt = prompt
    }
  }
}
