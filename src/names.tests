import ./samples { stamp }

fn withdrawn(name: Str) -> Withdrawal { Withdrawal { name, full_name: name, stamp: stamp() } }

fn finds(name: Str, text: Str) -> Bool {
  not Watchlist([withdrawn(name)]).found_in([text]).is_empty()
}

test "a name is found whatever its case, punctuation or ending" {
  expect finds(
    "Mary",
    each(
      "Mary",
      "said MARY.",
      "(mary)",
      "Mary's",
      "Maryku ngura",
      "Mary-kenhe",
      "old\nMary",
      "Anne-Mary",
      "ʼMaryʼ",
    ),
  )
}

test "accents, underlines and invisible characters don't hide a name" {
  expect finds(
    "Tjuḻa",
    each(
      "Tjula",
      "Tjuḻa",
      "Tjul\u{331}a",
      "Tjul\u{332}a",
      "Tju\u{200b}laku",
      "Tju\u{ad}la",
      "Ｔｊｕｌａ",
    ),
  )
  expect finds("Tjula", "TJUḺA") and finds("Nangala", "Naŋala") and finds("Naŋala", "NANGALA")
}

test "a name is found however it's broken up" {
  expect finds(
    each("Mary Anne", "Mary-Anne", "Maryanne"),
    each("Mary  Anne", "Mary-\nAnne's", "MaryAnne"),
  )
  expect finds(each("O'Brien", "OBrien"), each("O’Brien", "O Brien", "Obrien"))
  expect finds("Mary Smith", "Mary Smithku")
}

test "a name that's broken up differently is found with an ending too" {
  expect finds("Maryanne", each("Mary-Anneku", "Mary Anneku"))
  expect finds("OBrien", "O’Brienku") and finds("Maryjo", "Mary-Joku")
}

test "a name isn't found in the middle of a word, or across the start of one" {
  expect not finds("Mary", each("Rosemary", "primary", "Mar", "Marty", ""))
  expect not finds("Tom", "to meet") and not finds("Mary Smith", "Mary Jones")
}

test "each name is reported once, and a restored one isn't" {
  restored = Withdrawal { ..withdrawn("Smith"), restored: withdrawn("").stamp }
  watched = Watchlist([withdrawn("Mary"), restored, withdrawn("Max"), withdrawn("Tom")])
  expect watched.found_in(["Mary Smith", "Mary and Max"]) == [NameId(0), NameId(2)]
}

test "no text around a name can hide it" (before: Text, name: Text, after: Text) {
  expect finds(name, "{before} {name}{after}") == has_letters(name)
}

expect parts_to_withdraw("Mary Napaljarri Smith", "Kumanjayi napaljarri")
  == ["Mary Napaljarri Smith", "Mary", "Smith"]

expect parts_to_withdraw("Mary-Anne J. O'Brien", "")
  == ["Mary-Anne J. O'Brien", "Mary", "Anne", "O'Brien"]

expect parts_to_withdraw("Tjuḻa", "") == ["Tjuḻa"]

test "each word of a withdrawn name is caught alone, unless the new name keeps it" {
  words = ["Tjuḻa", "Jo", "O’Brien", "Napaljarri"]
  kept = each("", "Jo", "Napaljarri")
  parts = parts_to_withdraw(words.join(each(" ", "-", ", ", "\u{a0}")), "Kumanjayi {kept}")
  for word in words {
    expect parts.any(part => finds(part, "Ask {word}ku.")) == (word != kept)
  }
}

test "a name is found when the space before it is missing or invisible" {
  expect finds("Mary", each("AuntyMary", "old\u{200b}mary", "27MARY1", "JMary", "2mary"))
}

test "punctuation before a name's last letter doesn't hide it when it has an ending" {
  expect finds("Tjula", each("Tjul_aku", "Tjul'aku", "Tjul´aku", "Tjul-aku"))
}

test "nothing can hide a name that's written with its capital" (before: Text, after: Text) {
  name = each("Mary", "Jo", "Ŋalu", "E\u{301}lise")
  expect finds(name, "{before}{name}{after}")
}

test "only a letter or its accent can join a name to the word before it" (char: Char, after: Text) {
  can_join = unicode.nfkd("{char}").char_list().any(part => {
    unicode.is_letter(part)
      or unicode.category(part) is :nonspacing_mark | :spacing_mark | :enclosing_mark
  })

  expect can_join or finds("Mary", "old{char}mary{after}")
}

test "no mark inside a name can hide it" (char: Char, after: Text) {
  (head, tail) = each(("T", "jula"), ("Tj", "ula"), ("Tju", "la"), ("Tjul", "a"))
  expect char.is_space() or has_letters("{char}") or finds("Tjula", "{head}{char}{tail}{after}")
}

test "an ordinary word in capitals doesn't have a name in its middle" {
  expect not finds(each("Mary", "Ed"), "ROSEMARY AND SEED DREAMING")
}

test "a name that's spelled out letter by letter is found" {
  expect finds("Mary", "We wrote M A R Y in the sand.")
}

test "a name is found with ŋ or ng, whichever was withdrawn, and in either case" {
  spellings = ["Ŋala", "ŋala", "ŊALA", "Ngala", "ngala", "NGALA"]
  expect finds(each(spellings), "{each(spellings)} showed us the soak.")
}

// Writes the name with one of the gaps after each letter, and each ŋ in one of its spellings.
fn split_up(name: Str, choices: [(u8, u8); 8]) -> Text {
  gaps = ["", "", " ", " ", "\n", "-", ". ", "\u{a0}", "\u{200b}"]
  engs = ["ŋ", "Ŋ", "ng", "Ng", "NG", "n g"]
  var text = ""
  for at, char in name.char_list() {
    (eng, gap) = choices[at]
    text += if char == 'ŋ' { Text(engs[eng % engs.size]) } else { "{char}" }
    text += gaps[gap % gaps.size]
  }

  text
}

test "a name is found however it and the text are split up, and however each spells ŋ" (
  as_withdrawn: [(u8, u8); 8],
  as_told: [(u8, u8); 8],
) {
  name = each("Mary", "Jo", "ŋala", "Naŋala", "Yalaŋ")
  after = each("", " in the sand.")
  expect finds(split_up(name, as_withdrawn), "We wrote {split_up(name, as_told)}{after}")
}
