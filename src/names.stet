// Finds withdrawn names in free text. Where it's in doubt it finds too much, since a person then
// looks at the document. So it splits and folds words differently from a no or a closure, as
// matching.stet explains.
import unicode
import ./matching { is_accent, is_apostrophe, is_letter }
import ./story { Stamp }

// A position in the register's list of withdrawals.
pub type NameId = distinct Int

// `name` is either the whole of `full_name` or one word of it.
pub data Withdrawal { name: Text, full_name: Text, stamp: Stamp, restored: Stamp? = none }

// A text's letters and digits, in lower case and without accents. For each word, it has where that
// starts, and whether white space parts it from the one before.
type Letters { bytes: List<u8> = [], starts: List<Size> = [], is_spaced: List<Bool> = [] }

// Whether the letter at this position begins a word. It may, even with no space or punctuation
// before it, as in "27mary", "AuntyMARY" and "JMary".
fn begins_word(chars: [Char], at: Size) -> Bool {
  if at == 0 { return true }
  (before, char) = (chars[at - 1], chars[at])
  if not is_letter(before) or unicode.is_digit(before) != unicode.is_digit(char) { return true }
  unicode.is_upper(char)
    and (unicode.is_lower(before) or (chars.get(at + 1) is some(after) and unicode.is_lower(after)))
}

fn letters_of(text: Str) -> Letters {
  var letters = Letters {}
  for piece in unicode.words(text) { letters.add_piece(piece) }

  letters
}

// Adds a piece of text that has no white space in it.
fn Letters.add_piece(edit self, piece: Str) {
  first = @bytes.size
  chars = if piece.is_ascii() {
    piece.char_list()
  } else {
    unicode.nfkd(piece).char_list().filter(char => not is_accent(char))
  }

  for at, char in chars {
    if not is_letter(char) { continue }
    if begins_word(chars, at) {
      @starts.push(@bytes.size)
      @is_spaced.push(@bytes.size == first)
    }

    match char {
      '\0'..='\x7f' => @bytes.push(u8(Int(char)).lower_ascii())
      'ŋ' | 'Ŋ' => @bytes.extend("ng")  // Spelling systems differ on how to write this sound.
      else => @bytes.extend(unicode.fold_full("{char}"))
    }
  }
}

// Returns whether `name` begins at this word. It may run on into an ending, as in "Maryku". It may
// also be broken up differently, as in "Mary-Anne" for "Maryanne", but not so that just its last
// letter begins a longer word after a space, or "to meet" would count as "Tom".
fn Letters.has_at(self, word: Size, name: Letters) -> Bool {
  claim if result {
    name.bytes.size > 0 and name.bytes[0] == @bytes[@starts[word]]
  }

  start = @starts[word]
  if name.bytes.is_empty() or not @bytes[start..].starts_with(name.bytes) { return false }

  end = start + name.bytes.size
  var last = word
  while last + 1 < @starts.size and @starts[last + 1] < end { last += 1 }
  end - @starts[last] > 1
    or not @is_spaced[last]
    or end == (@starts.get(last + 1) else @bytes.size)
    or name.starts.has(Size(@starts[last] - start))
}

pub fn has_letters(name: Str) -> Bool { not letters_of(name).bytes.is_empty() }

fn words_of(name: Str) -> List<Text> {
  parts = unicode.split_where(name, char => {
    not (is_letter(char)
      or is_accent(char)
      or is_apostrophe(char)
      or unicode.is_default_ignorable(char))
  })

  parts.map(part => Text(part))
}

// Returns what to watch for when `name` is withdrawn: all of it, and each of its words apart from
// initials and those that are kept in `new_name`.
pub fn parts_to_withdraw(name: Str, new_name: Str) -> List<Text> {
  claim result.has(name)

  var parts: List<Text> = [name], seen = words_of(new_name).map(word => letters_of(word).bytes)
  seen.push(letters_of(name).bytes)
  for word in words_of(name) {
    key = letters_of(word).bytes
    if key.size > 1 and not seen.has(key) {
      parts.push(word)
      seen.push(key)
    }
  }

  parts
}

spec fn Letters.has_name(self, name: Letters) -> Bool {
  any word in 0..@starts.size { @has_at(word, name) }
}

// The name is at some word of one of the texts. This is the plain search that a Watchlist speeds
// up.
pub spec fn is_in(name: Str, texts: [Text]) -> Bool {
  any text in texts { letters_of(text).has_name(letters_of(name)) }
}

pub spec fn is_found(withdrawal: Withdrawal, texts: [Text]) -> Bool {
  withdrawal.restored is none and is_in(withdrawal.name, texts)
}

// The names that are withdrawn now, filed under their first byte.
pub type Watchlist {
  by_initial: List<List<(NameId, Letters)>>,
  pub readonly withdrawals: ProofOnly<List<Withdrawal>>,
}
  claim is_index(@by_initial, @withdrawals)

spec fn is_index(by_initial: [List<(NameId, Letters)>], withdrawals: [Withdrawal]) -> Bool {
  by_initial.size == 256
    and (every filed in by_initial {
      every entry in filed {
        at = Int(entry.0)
        0 <= at < withdrawals.size
          and withdrawals[at].restored is none
          and entry.1 == letters_of(withdrawals[at].name)
          and entry.1.bytes.size > 0
      }
    })
    and every at, withdrawal in withdrawals {
      name = letters_of(withdrawal.name)
      if withdrawal.restored is none and name.bytes.size > 0 {
        any entry in by_initial[name.bytes[0]] { Int(entry.0) == at }
      }
    }
}

pub fn Watchlist.new(withdrawals: [Withdrawal]) -> Watchlist {
  claim result.withdrawals == withdrawals

  var by_initial = List.filled(256, List<(NameId, Letters)>())
  for at, withdrawal in withdrawals {
    name = letters_of(withdrawal.name)
    if withdrawal.restored is none and name.bytes.first() is some(initial) {
      by_initial[initial].push((NameId(at), name))
    }
  }

  Watchlist { by_initial, withdrawals: proof_only(withdrawals) }
}

// This is the id of a withdrawal that hasn't been restored.
spec fn Watchlist.is_watched(self, id: NameId) -> Bool {
  0 <= Int(id) < @withdrawals.size and @withdrawals[Int(id)].restored is none
}

// Returns each name that's in any of the texts, once.
pub fn Watchlist.found_in(self, texts: [Text]) -> List<NameId> {
  claim every id: NameId {
    result.has(id) == (0 <= Int(id) < @withdrawals.size and is_found(@withdrawals[Int(id)], texts))
  }

  var found = List<NameId>()
  for text in texts { @find_in(letters_of(text), edit found) }

  found
}

fn Watchlist.find_in(self, letters: Letters, edit found: List<NameId>) {
  claim every id: NameId {
    found.has(id)
      == ((old found).has(id)
        or (@is_watched(id) and letters.has_name(letters_of(@withdrawals[Int(id)].name))))
  }

  for word in 0..letters.starts.size { @find_at(letters, word, edit found) }
}

fn Watchlist.find_at(self, letters: Letters, word: Size, edit found: List<NameId>) {
  claim every id: NameId {
    found.has(id)
      == ((old found).has(id)
        or (@is_watched(id) and letters.has_at(word, letters_of(@withdrawals[Int(id)].name))))
  }

  filed = @by_initial[letters.bytes[letters.starts[word]]]
  for at, (id, name) in filed {
    invariant every other: NameId {
      found.has(other)
        == ((old found).has(other)
          or any entry in filed[..at] { entry.0 == other and letters.has_at(word, entry.1) })
    }

    if letters.has_at(word, name) { _ = found.push_unique(id) }
  }
}

// Splits the text at its white space, and says for each piece whether any of a name is in it.
pub fn Watchlist.pieces_named(self, text: Str) -> List<Bool> {
  var letters = Letters {}, spans = List<(Size, Size)>()
  for piece in unicode.words(text) {
    start = letters.bytes.size
    letters.add_piece(piece)
    spans.push((start, letters.bytes.size))
  }

  var is_named = List.filled(letters.bytes.size, false)
  for word, start in letters.starts {
    for (_, name) in @by_initial[letters.bytes[start]] {
      if not letters.has_at(word, name) { continue }
      for at in start..start + name.bytes.size { is_named[at] = true }
    }
  }

  spans.map(((start, end)) => is_named[start..end].has(true))
}
