// The styles that the screens share. Color never carries a meaning that the words don't.
import extra/term_ui as ui
import extra/tui { Run, Style }
import ./story { Kind, Passage }

pub const plain = Style {}
pub const chosen = Style { reverse: true, bold: true }
pub const strong = Style { bold: true }
pub const muted = Style { dim: true }
pub const good = Style { color: :green, bold: true }
pub const bad = Style { color: :red, bold: true }
pub const marked = Style { color: :red, reverse: true }
pub const caution = Style { color: :yellow, bold: true }

pub fn heading(text: Str) { ui.label(text, style: strong) }

// The answer that stands for this passage in this kind of document, unless that kind is closed.
pub fn answer(passage: Passage, kind: Kind, closed: [Kind]) -> Run {
  if closed.has(kind) { return Run { text: "closed", style: bad } }
  decision = passage.latest(kind) else return Run { text: "not asked", style: caution }
  if decision.is_yes { Run { text: "yes", style: good } } else { Run { text: "no", style: bad } }
}

// One line with a passage's answer for each kind of document.
pub fn answers(label: Str, passage: Passage, closed: [Kind]) {
  var runs: List<Run> = [Run { text: label, style: strong }]
  for kind in Kind.all {
    runs.push(Run { text: "  {kind.title}: " })
    runs.push(answer(passage, kind, closed))
  }

  ui.styled_text(runs)
}

// As much of a passage as fits on one line.
pub fn opening(words: Str) { ui.label(words.words().list().join(" ")) }

pub fn blank_line() { ui.label("") }
