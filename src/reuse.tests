// Compares reusing a story, and giving the same answers, with a plain model.
import ./daisy
import ./register { PaintingId }
import ./samples { last_year }

// A no reaches a phrase whose `plain` contains its own.
table Phrase | text: Str     | plain: Str {
  one        | "One."        | "1"
  one_again  | "one!"        | "1"
  two        | "Two."        | "2"
  both       | "One, two."   | "12"
  later      | "Two, three." | "23"
}

type Phrases = List<Phrase> where 1 <= it.size <= 4

// Each has whether it's on the source, a passage, a kind and whether it's a yes.
type Answers = List<(Bool, u8, Kind, Bool)> where 8 <= it.size <= 24

// Each has the answer that it follows, a passage, and its new words, or none to remove it.
type Edits = List<(u8, u8, Phrase?)> where it.size <= 4

data Line { phrase: Phrase, answers: List<Bool?> }

fn lines_of(passages: [Passage]) -> List<Line> {
  passages.map(passage => Line {
    phrase: Phrase.all.first_where(each => each.text == passage.words) else panic("it's a phrase"),
    answers: Kind.all.map(kind => passage.latest(kind)?.is_yes),
  })
}

// Returns the story afterwards, and how many yeses were skipped.
// `gone` has the lines that were removed or reworded, as they were then.
fn model(had: [Line], gone: [Line], source: [Line], closed: (Phrase, Kind)) -> (List<Line>, Int) {
  added = source.filter(line => had.all(other => other.phrase != line.phrase))
  var lines = had + added.map(line => Line { ..line, answers: [none, none, none] }), skipped = 0
  for kind in 0..3 {
    for refused in added.filter(line => line.answers[kind] == false) {
      for edit line in lines {
        if line.phrase.plain.contains(refused.phrase.plain) { line.answers[kind] = false }
      }
    }

    var barred = (had + gone).filter(line => line.answers[kind] == false).map(line => line.phrase)
    if Int(closed.1) == kind { barred.push(closed.0) }
    for at, line in added {
      if line.answers[kind] != true { continue }
      if barred.any(phrase => line.phrase.plain.contains(phrase.plain)) {
        skipped += 1
      } else {
        lines[had.size + at].answers[kind] = true
      }
    }
  }

  (lines, skipped)
}

test "the same answers match a plain model" (
  stories: [Phrases; 2],
  answers: Answers,
  lapses_after: u8,
  closed: (Phrase, Kind),
  edits: Edits,
) {
  (id, source, stamp) = (PaintingId(1), PaintingId(2), last_year())
  var records = daisy.center(), gone = List<Line>()
  for phrases in stories {
    daisy.paint(edit records, phrases.map(phrase => (phrase.text, "---")))
  }

  for step, (is_on_source, pick, kind, is_yes) in answers {
    painting = if is_on_source { source } else { id }
    size = records.painting(painting).story.size
    if size > 0 {
      records.decide(painting, pick % size, Decision { kind, is_yes, stamp })
    }

    for (after, which, phrase) in edits {
      lines = lines_of(records.painting(id).story)
      if after % answers.size != step or lines.is_empty() { continue }
      at = which % lines.size
      if phrase != lines[at].phrase { gone.push(lines[at]) }
      match phrase {
        some(new) => records.reword_passage(id, at, new.text)
        none => records.remove_passage(id, at)
      }
    }

    if step == lapses_after {
      for artist in [daisy.alice, daisy.id] { records.reassign(painting, artist) }
    }
  }

  records.close(daisy.id, :words(closed.0.text), [closed.1], stamp)
  had = lines_of(records.painting(id).story)
  expected = model(had, gone, lines_of(records.painting(source).story), closed)
  reused = records.reuse_story(id, source)
  skipped = records.repeat_answers(reused, stamp)
  expect (lines_of(records.painting(id).story), skipped) == expected
}
