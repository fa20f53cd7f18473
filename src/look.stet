// The styles that the screens share. Color never carries a meaning that the words don't.
import extra/term_ui as ui
import extra/tui { Run, Style }
import ./story { Kind, Passage }

pub const plain = Style {}
pub const chosen = Style { reverse: true, bold: true }
pub const strong = Style { bold: true }
pub const muted = Style { dim: true }
pub const good = Style { color: :green, bold: true }
pub const bad = Style { color: :red, bold: true }
pub const marked = Style { color: :red, reverse: true }
pub const caution = Style { color: :yellow, bold: true }

pub fn heading(text: Str) { ui.label(text, style: strong) }

// The answer that stands for this passage in this kind of document.
pub fn answer(passage: Passage, kind: Kind) -> Run {
  decision = passage.latest(kind) else return Run { text: "not asked", style: caution }
  if decision.is_yes { Run { text: "yes", style: good } } else { Run { text: "no", style: bad } }
}

pub fn blank_line() { ui.label("") }
