import ./readings { entries_of }
import ./samples { sample_phrases }

test "doubt crosses a full stop that may not end a sentence, but not a semicolon" {
  expect entries_of("Mary Hale. This is doubtful")[0].certainty == :possible
  expect entries_of("Presum.\nMary Hale")[1].certainty == :unconfirmed
  expect entries_of("possibly sold to Lt.\nJohn Orr")[1].certainty == :unconfirmed
  expect entries_of("Mary Hale?, by descent to Lt.\nJohn Orr")[2].certainty == :unconfirmed
  expect entries_of("Mary Hale; possibly pawned")[0].certainty == :certain
  expect entries_of("Mary Hale. John Orr. Ann Lee")[1].certainty == :certain
}

test "a doubtful owner isn't made certain by a line break, or by a semicolon in brackets" {
  note = each(
    "Possibly by descent\nto John Orr, 1820",
    "Possibly Mary Hale\nand John Orr",
    "Possibly (Mary Hale; sold to John Orr; sold to Edith Vane)",
  )

  expect entries_of(note)[1].certainty == :unconfirmed
}

test "an owner isn't certain if the next clause offers another" {
  expect entries_of("Mary Hale; or John Orr")[0].certainty == :possible
}

table Statement | wording: Str {
  joint_owners  | "Mary Hale and John Orr , Bath , 1850"
  firm          | "Orr & Co. And John Orr"
  heir          | "by descent to her son Thomas Hale , 1850"
  purchase      | "bought from Mary Hale through Christie's by John Orr"
  auction       | "his sale , Christie's , London , 1900 , lot 4 to John Orr"
  two_owners    | "Mary Hale , 1820 by descent to her son , and sold to John Orr"
  bracketed     | "[ Mary Hale ; sold to John Orr . Edith Vane ; given to Thomas Hale ]"
}

test "no part of a doubtful statement is certain, however it's divided into lines" (
  statement: Statement,
  doubt_is_last: Bool,
  line_breaks: [Bool; 20],
) {
  wording = if doubt_is_last { "{statement.wording} ?" } else { "possibly {statement.wording}" }
  var note = "Eastwick Museum;"
  for at, word in wording.words().list() {
    note.add(if line_breaks[at] { "\n{word}" } else { " {word}" })
  }

  entries = entries_of("{note}; Eastwick Museum")
  last = entries.size - 1
  expect entries[0].certainty == :certain and entries[last].certainty == :certain
  expect entries[1..last].all(entry => entry.certainty is not :certain)
}

fn are_read(provenance: Str) -> List<Bool> {
  entries_of(provenance).map(entry => entry.content is not :unread(_))
}

test "words for an unsold lot take back only a sale with no receiver, and only if they stand alone" {
  for before in [
    "Mary Hale",
    "sold to John Orr",
    "her sale, to John Orr",
    "gift of Mary Hale",
    "lost",
  ] {
    expect are_read("{before}; bought in") == [true, false]
  }

  for after in ["bought in, 1905", "unsold at Sotheby's", "not withdrawn"] {
    expect are_read("her sale, 1900; {after}") == [true, false]
  }

  expect are_read("sale, 1890; sale, 1900; bought in; unsold") == [true, false, false, false]
  expect are_read("bought in; sale, 1900") == [false, true]
  expect are_read("sale, 1900\nbought in\nJohn Orr") == [false, false, true]
}

test "a lot that was bought in casts the doubt that one which was not sold does" {
  note = each(
    "Mary Hale; her sale, 1900, WORDS; John Orr",
    "Mary Hale. Her sale, 1900, WORDS. John Orr",
    "(Mary Hale; WORDS, 1900; John Orr)",
    "Mary Hale, by descent to her son, WORDS",
    "Mary Hale, WORDS, by descent to her son",
  )

  [unsold, not_sold] = ["bought in", "not sold"].map(words => {
    entries_of(note.replace("WORDS", words)).map(entry => (entry.content, entry.certainty))
  }) else panic("two notes")

  expect unsold == not_sold
}

test "straight before a date or a listed place, words for an unsold lot are as if not listed" {
  older = phrases.read_phrases(samples.without_kind("unsold"))
  words = each("bought in", "Bought-in", "withdrawn")
  for next in ["1900", "May 1900", "about 1900", "the late 1890s", "Paris", "The Hague"] {
    for rest in ["", " by John Orr"] {
      provenance = "Mary Hale; her sale; {words} {next}{rest}"
      expect entries_of(provenance) == entries_of(provenance, older)
    }
  }
}

test "bought in is a purchase before the and a listed place" {
  list = sample_phrases("Netherlands,place,\n")
  expect entries_of("bought in the Netherlands by John Orr", list)[0].content is :holding(_)
  expect are_read("bought in the sale") == [false]
}

// What each clause says, or none if it's unparsed, since the reason may quote its words.
fn readings_of(provenance: Str) -> List<(Content?, Certainty)> {
  entries_of(provenance).map(entry => {
    (if entry.content is :unread(_) { none } else { entry.content }, entry.certainty)
  })
}

test "an auction house that comes first is read as it would be after the word sale" {
  house = each("Christie's", "SOTHEBY\u{2019}S")
  for lead in ["", "possibly ", "then ", "1900, ", "London, ", "lot 4, "] {
    for rest in [
      "",
      " London",
      " (New York), 12 May 1900, lot 4",
      ", Leeds, 1900-01",
      ", until 1900",
      ", to John Orr",
      ", bought by John Orr from Mary Hale",
      ", sold by Mary Hale",
      ", by purchase to John Orr",
      ", by descent to John Orr",
      ", to John Orr, by descent to Edith Vane",
      ", John Orr",
      "; bought in",
    ] {
      opening = if lead == "London, " { "sale, London, at " } else { "{lead}sale, " }
      expect readings_of("Mary Hale; {lead}{house}{rest}")
        == readings_of("Mary Hale; {opening}{house}{rest}")
    }
  }
}

test "unless it's a sale's dealer, an auction house is a listed party" {
  older = phrases.read_phrases(samples.phrase_list.replace(",auctioneer,", ",party,"))
  note = each(
    "sold to Christie's, 1900",
    "to Christie's",
    "acquired by Christie's",
    "owned by Christie's, 1900-1910",
    "owned by 1900, Christie's",
    "acquired by 1900, Christie's",
    "the collection of Christie's, by descent to John Orr",
    "by exchange, Christie's",
    "bought from Christie's by John Orr",
    "sold at Christie's",
    "at Christie's, 1900",
    "Mary Hale, Christie's",
    "her son, Christie's",
    "private collection, Christie's",
    "Christie's Education Trust, 1900",
    "Friends of Christie's",
    "Mrs. Christie's",
    "Christie's and Sotheby's",
  )

  card = Card { id: "1", maker: note, provenance: note }
  expect entries_of(note) == entries_of(note, older)
  expect making.read_making(sample_phrases(), card) == making.read_making(older, card)
}

test "an estate sale is read as any other sale is, and only marks its own clause" {
  words = each("estate sale", "His estate sale", "her estate sale", "posthumous sale")
  for note in [
    "WORDS",
    "WORDS, Christie's, London, 12 May 1900, lot 4, to John Orr",
    "WORDS, London, Christie's",
    "WORDS\nChristie's, by Mary Hale",
    "purchased at WORDS by John Orr",
    "WORDS, to John Orr, and sold to Edith Vane",
    "Mary Hale, WORDS",
    "WORDS, by descent",
    "WORDS, 1900; bought in",
  ] {
    var expected = readings_of(note.replace("WORDS", "her sale"))
    if edit expected[0].0 is some(:holding(first)) { first.is_estate_sale = true }
    expect readings_of(note.replace("WORDS", words)) == expected
  }
}
