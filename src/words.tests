expect key("Christie’s, J.-L. DÜRER (?)") == "christie's , j . - l . dürer ( ? )"
expect key("Du\u{308}rer") == key("Dürer")

expect key("mid-19th-century, c1820's Jean-Luc–Orr")
  == "mid - 19th - century , c 1820's jean-luc - orr"

expect key("Hale\u{a0}Orr") == "hale orr"

expect split("d'Este sold 北斎 12th &").map(word => word.shape)
  == [:capitalized, :lower_case, :capitalized, :number, :mark]

expect split("a b\r\n c").map(word => word.starts_line) == [false, false, true]

test "the words are all of the note, apart from its spaces" (note: Text) {
  var kept = "", expected = ""
  for word in split(note) { kept.add(note[word.span.start..word.span.end]) }
  for c in note.chars {
    if not c.is_space() { expected.push_char(c) }
  }

  expect kept == expected
}
