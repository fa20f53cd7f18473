test "words with a control character are refused" {
  var records = Register.new()
  artist = records.add_artist(Artist { name: "Mary" })
  id = records.add_painting(artist, Details { catalog_number: "1" })
  expect records.add_passage(id, each("a\x00b", "a\rb", "a\x1b[2Jb")) fails :control_character
}
