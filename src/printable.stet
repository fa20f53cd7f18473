// What may be entered for printing.
import unicode

// A tab and a line break are the only control characters that a page can show.
pub fn has_control(text: Str) -> Bool {
  for char in text.chars {
    if unicode.category(char) is :control and char is not '\n' | '\t' { return true }
  }

  false
}

// Unicode doesn't count the blank Braille pattern or the annotation marks as ignorable.
fn is_invisible(char: Char) -> Bool {
  char.is_space()
    or unicode.is_default_ignorable(char)
    or char is '\u{2800}' | '\u{fff9}'..='\u{fffb}'
}

// Returns the text whole, or empty if none of it would show.
pub fn if_visible(text: Str) -> Text {
  if unicode.trim_where(text, char => is_invisible(char)).is_empty() { "" } else { text }
}
