// What a terminal sends for each key that the tests press.
import ./story { Kind }

pub const up = "\x1b[A"
pub const down = "\x1b[B"
pub const right = "\x1b[C"
pub const left = "\x1b[D"
pub const page_down = "\x1b[6~"
pub const end = "\x1b[F"
pub const escape = "\x1b"
pub const back = "\x1b[27u"  // This is Escape too, but other keys can follow it.
pub const clear_field = "\x15"

// From any screen, these go back to the lists.
pub const home: Text = back.repeat(5)

pub fn pasted(text: Str) -> Text { "\x1b[200~{text}\x1b[201~" }

// From the first field of the form for writing a document, this saves it.
pub fn save_keys(kind: Kind) -> Str {
  if kind is :certificate { "\r\r" } else { "\r" }
}
