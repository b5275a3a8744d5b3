import ./readings { entries_of }

test "doubt crosses a full stop that may not end a sentence, but not a semicolon" {
  expect entries_of("Mary Hale. This is doubtful")[0].certainty == :possible
  expect entries_of("Presum.\nMary Hale")[1].certainty == :unconfirmed
  expect entries_of("possibly sold to Lt.\nJohn Orr")[1].certainty == :unconfirmed
  expect entries_of("Mary Hale?, by descent to Lt.\nJohn Orr")[2].certainty == :unconfirmed
  expect entries_of("Mary Hale; possibly pawned")[0].certainty == :certain
  expect entries_of("Mary Hale. John Orr. Ann Lee")[1].certainty == :certain
}

test "a doubtful owner isn't made certain by a line break, or by a semicolon in brackets" {
  note = each(
    "Possibly by descent\nto John Orr, 1820",
    "Possibly Mary Hale\nand John Orr",
    "Possibly (Mary Hale; sold to John Orr; sold to Edith Vane)",
  )

  expect entries_of(note)[1].certainty == :unconfirmed
}

test "an owner isn't certain if the next clause offers another" {
  expect entries_of("Mary Hale; or John Orr")[0].certainty == :possible
}

table Statement | wording: Str {
  joint_owners  | "Mary Hale and John Orr , Bath , 1850"
  firm          | "Orr & Co. And John Orr"
  heir          | "by descent to her son Thomas Hale , 1850"
  purchase      | "bought from Mary Hale through Christie's by John Orr"
  auction       | "his sale , Christie's , London , 1900 , lot 4 to John Orr"
  two_owners    | "Mary Hale , 1820 by descent to her son , and sold to John Orr"
  bracketed     | "[ Mary Hale ; sold to John Orr . Edith Vane ; given to Thomas Hale ]"
}

test "no part of a doubtful statement is certain, however it's divided into lines" (
  statement: Statement,
  doubt_is_last: Bool,
  line_breaks: [Bool; 20],
) {
  wording = if doubt_is_last { "{statement.wording} ?" } else { "possibly {statement.wording}" }
  var note = "Eastwick Museum;"
  for at, word in wording.words().list() {
    note.add(if line_breaks[at] { "\n{word}" } else { " {word}" })
  }

  entries = entries_of("{note}; Eastwick Museum")
  last = entries.size - 1
  expect entries[0].certainty == :certain and entries[last].certainty == :certain
  expect entries[1..last].all(entry => entry.certainty is not :certain)
}
