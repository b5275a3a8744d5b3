test "columns are found by name, and the others are kept" {
  cards = read_cards("Provenance, ID ,Title,maker,\n\"Hale; Orr \", 7 ,Jug,Steen,x\n,,,,\n")
  expect cards == [
    Card {
      id: "7",
      maker: "Steen",
      provenance: "Hale; Orr ",
      other_columns: Map.of_pairs([("title", "Jug"), ("column 5", "x")]),
    },
  ]
}

test "a catalog that can't be trusted is refused whole" {
  expect read_cards("id,artist,provenance\n") fails BadTable {
    message: "there's no \"maker\" column",
  }

  expect read_cards("id,maker,provenance\n ,Steen,\n") fails BadTable {
    message: "line 2: the id is blank",
  }

  expect read_cards("id,maker,provenance\n1,,\n2,,\n1,,\n") fails BadTable {
    message: "line 4: the id \"1\" is also on line 2",
  }

  expect read_cards("id,maker,provenance\n1,Steen\n") fails BadTable { .. }
  expect read_cards("") fails BadTable { .. }
}

test "a quote counts bytes" {
  card = Card { id: "1", maker: "Dürer (?)" }
  expect card.quote(:maker, Span { start: 0, end: 6 }).text == "Dürer"
}

test "every cell is carried along, or else the headings are refused" {
  choices: [Str; 6] = ["", " ", "title", "column 4", " Column 5", "column 6"]
  headings = [each(choices), each(choices), each(choices)]
  names = Set.of(List.filled_by(3, at => {
    if headings[at].is_blank() { "column {at + 4}" } else { headings[at].trim().lower_ascii() }
  }))

  header = "id,maker,provenance,{headings.join(",")}\n"

  // The same heading is never accepted twice, unless it's wholly empty.
  if names.size == 3 and headings.count(heading => heading == " ") < 2 {
    expect read_cards("{header}1,,,a,b,c\n")[0].other_columns.values() == ["a", "b", "c"]
  } else {
    for rows in ["", "1,,,,,\n", "1,,,a,b,c\n"] {
      expect read_cards(header + rows) fails BadTable { .. }
    }
  }
}
