// Runs generated days at the art center, and compares the files and the list of replacements with
// a plain model that's written from the spec.
import io
import system { FakeDisk }
import tasks
import ./closures { ClosureId, Scope }
import ./disk { files_in }
import ./names { NameId }
import ./register { Artist, ArtistId, Details, IssueId, PaintingId }
import ./story { Decision, Kind }

with Fs, Disk, FileInfo, FileControl = FakeDisk.new()

// There are few choices, so that steps often meet.
table Sentence | text: Str                              | plain: Str {
  water        | "There is water here."                 | "there is water here"
  water_again  | "there is wáter, here"                 | "there is water here"
  aunt         | "Mary showed me."                      | "mary showed me"
  both         | "Mary showed me. There is water here!" | "mary showed me there is water here"
  uncle        | "Tom and Mary came."                   | "tom and mary came"
}

// The sentence's words, with a space on both sides of each.
fn plain_words(text: Str) -> Text {
  sentence = Sentence.all.first_where(each => each.text == text) else panic("it's in the table")
  " {sentence.plain} "
}

table Name | text: Str {
  mary     | "Mary"
  tom      | "Tom"
  other    | "Kumanjayi"
}

type Step =
  | answer(Bool, Kind, Bool)  // whether it's the second passage, where, and whether it's a yes
  | reword(Bool, Sentence)
  | retell(Sentence)  // removes the first passage, and adds this one at the end
  | swap
  | rename(Name)
  | reassign(Bool)  // whether it goes to the second artist
  | withdraw(Name)
  | restore(u8)
  | close(Bool, Sentence?, Kind, Kind)  // whether it's the second artist's, and none for all words
  | reopen(u8)
  | review(Kind, Name?)  // the name is the buyer's, if it's a certificate
  | write(Kind, Name?)
  | take_back(u8)
  | restart

type Paper { kind: Kind, lines: List<Text>, buyer: Text }

fn buyer_of(kind: Kind, name: Name?) -> Text {
  if kind is :certificate and name is some(first) { "{first.text} Okafor" } else { "" }
}

type Closed { artist: Size, sentence: Sentence?, kinds: List<Kind> }

type Model {
  names: List<Text> = ["Mary", "Kumanjayi"],
  artist: Size = 0,
  passages: List<(Text, List<Kind>)>,
  // A name that has been restored is none.
  withdrawn: List<Text?> = [],
  // Each has how many withdrawals there had been by then.
  reviewed: List<(Paper, Int)> = [],
  // A document that has been taken back is none.
  out: List<Paper?> = [],
  // A closure that has been reopened has no kinds.
  closed: List<Closed> = [],
}

fn Model.is_closed(self, words: Str, kind: Kind) -> Bool {
  for closed in @closed {
    if closed.artist != @artist or not closed.kinds.has(kind) { continue }
    sentence = closed.sentence else return true
    if plain_words(words).contains(plain_words(sentence.text)) { return true }
  }

  false
}

fn Model.paper(self, kind: Kind, buyer: Str = "") -> Paper {
  var lines: List<Text> = [@names[@artist]]
  for (words, kinds) in @passages {
    if kinds.has(kind) and not @is_closed(words, kind) { lines.push(words) }
  }

  Paper { kind, lines, buyer }
}

fn Model.is_blocked(self, paper: Paper) -> Bool {
  for at, slot in @withdrawn {
    name = slot else continue
    reviews = @reviewed.filter(((seen, known)) => {
      seen.kind == paper.kind and seen.lines == paper.lines and at < known
    })

    if paper.lines.any(line => line.contains(name)) and reviews.is_empty() { return true }
    if paper.buyer.contains(name) and not reviews.any(((seen, _)) => seen == paper) { return true }
  }

  false
}

fn Model.apply(edit self, step: Step) {
  match step {
    :answer(second, kind, true) => if not @is_closed(@passages[position(second)].0, kind) {
      @passages[position(second)].1.push(kind)
    }
    :answer(second, kind, false) => {
      refused = plain_words(@passages[position(second)].0)
      for edit passage in @passages {
        if plain_words(passage.0).contains(refused) { passage.1.retain(other => other != kind) }
      }
    }
    :reword(second, sentence) => if @passages[position(second)].0 != sentence.text {
      @passages[position(second)] = (sentence.text, [])
    }
    :retell(sentence) => @passages = [@passages[1], (sentence.text, [])]
    :swap => @passages.reverse()
    :rename(name) => @names[0] = name.text
    :reassign(second) => if @artist != position(second) {
      @artist = position(second)
      for edit passage in @passages { passage.1.clear() }
    }
    :withdraw(name) => @withdrawn.push(name.text)
    :restore(pick) => if not @withdrawn.is_empty() {
      @withdrawn[Int(pick) % @withdrawn.size] = none
    }
    :close(second, sentence, kind, other) => {
      @closed.push(Closed { artist: position(second), sentence, kinds: [kind, other] })
    }
    :reopen(pick) => if not @closed.is_empty() { @closed[Int(pick) % @closed.size].kinds.clear() }
    :review(kind, name) => @reviewed.push((@paper(kind, buyer_of(kind, name)), @withdrawn.size))
    :write(kind, name) => {
      paper = @paper(kind, buyer_of(kind, name))
      if not @is_blocked(paper) { @out.push(paper) }
    }
    :take_back(pick) => if not @out.is_empty() { @out[Int(pick) % @out.size] = none }
    :restart => {}
  }
}

fn position(is_second: Bool) -> Size {
  if is_second { 1 } else { 0 }
}

const painting = PaintingId(0)

fn open_center() -> App {
  var folder = Store("center")
  _lock = folder.lock()
  records = folder.load()
  App.new(folder, records, Zone.new_utc())
}

fn App.apply(edit self, step: Step) {
  stamp = @stamp("June")
  if step is :restart { self = open_center() }
  _ = @try_change(records => match step {
    :answer(second, kind, is_yes) =>
      records.decide(painting, position(second), Decision { kind, is_yes, stamp })
    :reword(second, sentence) => records.reword_passage(painting, position(second), sentence.text)
    :retell(sentence) => {
      records.remove_passage(painting, 0)
      _ = records.add_passage(painting, sentence.text)
    }
    :swap => records.swap_passages(painting, 0, 1)
    :restore(pick) => if not records.withdrawals.is_empty() {
      records.restore_name(NameId(Int(pick) % records.withdrawals.size), stamp)
    }
    :rename(name) => records.update_artist(ArtistId(0), Artist { name: name.text })
    :reassign(second) => records.reassign(painting, ArtistId(position(second)))
    :withdraw(name) => _ = records.withdraw_name(name.text, stamp)
    :close(second, sentence, kind, other) => {
      scope: Scope = if sentence is some(closed) { :words(closed.text) } else { :all_words }
      kinds = Kind.all.filter(each => each == kind or each == other)
      records.close(ArtistId(position(second)), scope, kinds, stamp)
    }
    :reopen(pick) => if not records.closures.is_empty() {
      records.reopen(ClosureId(Int(pick) % records.closures.size), stamp)
    }
    :review(kind, name) => records.review(painting, kind, stamp, buyer_of(kind, name))
    :write(kind, name) => _ = records.issue(painting, kind, "", stamp.on, buyer_of(kind, name))
    :take_back(pick) => if not records.issues.is_empty() {
      records.take_back(IssueId(Int(pick) % records.issues.size), stamp)
    }
    :restart => {}
  })
}

// Returns the artist's name and the passages in a file.
fn lines_in(name: Str) -> List<Text> {
  var lines = List<Text>()
  for line in io.read_text("center/documents/{name}").lines() {
    if line.strip_prefix(`<dt>Artist</dt><dd class="artist">`) is some(rest) {
      lines.push(rest.trim_suffix("</dd>"))
    }

    if line.strip_prefix("<p>") is some(rest) { lines.push(rest.trim_suffix("</p>")) }
  }

  lines
}

fn buyer_in(name: Str) -> Text {
  page = io.read_text("center/documents/{name}")
  rest = page.cut_text(`<dt>Buyer</dt><dd class="buyer">`).1 else return ""
  rest.cut('<').0
}

fn expect_agreement(state: App, model: Model) {
  var right = List<(List<Text>, Text)>(), wrong = List<Int>()
  for at, slot in model.out {
    paper = slot else continue
    if paper == model.paper(paper.kind, paper.buyer) and not model.is_blocked(paper) {
      right.push((paper.lines, paper.buyer))
    } else {
      wrong.push(at)
    }

    if paper.lines[1..].any(words => model.is_closed(words, paper.kind)) {
      expect state.survey.standings[at] is :shows_withdrawn
    }
  }

  expect state.survey.standings == Survey(state.survey.records).standings
  expect state.unrecorded.is_empty() and state.folder_problem.is_empty()
  expect Kind.all.all(
    kind => state.survey.records.wording(painting, kind).story == model.paper(kind).lines[1..]
  )
  expect state.survey.records.issues.size == model.out.size
  expect state.survey.value.to_replace().map(id => Int(id)).sorted() == wrong
  expect files_in("documents").map(name => (lines_in(name), buyer_in(name))) == right
}

type Day = List<Step> where it.size <= 30

test "the files and the list of replacements always match a plain model" (
  second: Sentence,
  day: Day,
) {
  first: [Sentence] = [:water, second]
  var state = open_center()
  var model = Model { passages: first.map(each => (Text(each.text), List<Kind>())) }
  state.change(records => {
    artist = records.add_artist(Artist { name: "Mary" })
    _ = records.add_artist(Artist { name: "Kumanjayi" })
    _ = records.add_painting(artist, Details { catalog_number: "1" })
    for sentence in first { _ = records.add_passage(painting, sentence.text) }
  })

  opening: List<Step> = [
    :answer(false, :certificate, true),
    :answer(true, :certificate, true),
    :write(:certificate, none),
    :write(:certificate, :mary),
  ]
  for step in opening + day {
    state.apply(step)
    model.apply(step)
    expect_agreement(state, model)
  }
}

test "an answer is dated by the local day" {
  folder = Store("center")
  _lock = folder.lock()
  alice_springs = zone.parse_posix("ACST-9:30") else panic("that's a zone")
  state = App.new(folder, Register.new(), alice_springs)

  // The clock starts just after 09:00 UTC on March 1.
  _ = tasks.sleep(6h)
  expect state.stamp("June").on.text() == "2027-03-02"
}
