// Which words count as the same: what a letter is, and how far a no or a closure reaches.
//
// names.stet uses the same letters, but splits and folds words in its own way, on purpose. A name
// that's found wrongly only costs a review, so that search leans toward finding too much: a name
// may have an ending, a capital or a digit may begin a word, and ŋ is ng. Nobody reviews what a no
// or a closure takes out, and reaching too far would drop words that the artist approved. So here
// only whole words count, and ŋ and ng are different spellings.
import unicode

pub fn is_apostrophe(char: Char) -> Bool { char is '\'' | '’' | 'ʼ' | 'ʻ' }

pub fn is_letter(char: Char) -> Bool {
  (unicode.is_letter(char) or unicode.is_digit(char))
    and not is_apostrophe(char)
    and not unicode.is_default_ignorable(char)
}

// This includes an underline.
pub fn is_accent(char: Char) -> Bool {
  unicode.category(char) is :nonspacing_mark | :spacing_mark | :enclosing_mark
}

// Two texts with the same key are the same words, since nobody could hear a difference in case or
// spacing, or see an invisible character.
pub fn words_key(words: Str) -> Text {
  visible =
    unicode.split_where(words, char => char.is_space() or unicode.is_default_ignorable(char))
  unicode.name_key(visible.join(""))
}

// Returns the text's words, in lower case and without accents. Anything but a letter, a digit or an
// accent parts one word from the next.
fn plain_words(text: Str) -> List<Text> {
  var words = List<Text>()
  for typed in unicode.split_where(text, char => not is_letter(char) and not is_accent(char)) {
    letters = unicode.split_where(unicode.nfkd(typed), char => not is_letter(char)).join("")
    if not letters.is_empty() { words.push(unicode.fold_full(letters)) }
  }

  words
}

// Whether some words in a row have just these letters, however they're spaced.
fn has_run(words: [Text], letters: Str) -> Bool {
  for first in 0..words.size {
    var rest = letters
    for word in words[first..] {
      rest = rest.strip_prefix(word) else break
      if rest.is_empty() { return true }
    }
  }

  false
}

// Whether a no for the `refused` words is also a no for the `other` passage: it's a copy, or it has
// those words together. If `refused` has no letter or digit, only a copy counts.
pub fn reaches(refused: Str, other: Str) -> Bool {
  claim if other == refused { result }

  words_key(other) == words_key(refused)
    or has_run(plain_words(other), plain_words(refused).join(""))
}

// What `reaches` misses, as the screens tell it.
pub const beyond_reach = "another spelling, or words spread over two passages"
