// What may be entered for printing.
import unicode

// A tab and a line break are the only control characters that a page can show.
pub fn has_control(text: Str) -> Bool {
  for char in text.chars {
    if unicode.category(char) is :control and char is not '\n' | '\t' { return true }
  }

  false
}
