// The styles that the screens share. Color never carries a meaning that the words don't.
import extra/term_ui as ui
import extra/tui { Style }

pub const plain = Style {}
pub const chosen = Style { reverse: true, bold: true }
pub const strong = Style { bold: true }
pub const muted = Style { dim: true }
pub const caution = Style { color: :yellow, bold: true }

pub fn heading(text: Str) { ui.label(text, style: strong) }
