test "columns are found by name, and the others are kept" {
  cards = read_cards("Provenance, ID ,Title,maker,\n\"Hale; Orr \", 7 ,Jug,Steen,x\n,,,,\n")
  expect cards == [
    Card {
      id: "7",
      maker: "Steen",
      provenance: "Hale; Orr ",
      other_columns: Map.of_pairs([("title", "Jug"), ("column 5", "x")]),
    },
  ]
}

test "a catalog that can't be trusted is refused whole" {
  expect read_cards("id,artist,provenance\n") fails BadTable {
    message: "there's no \"maker\" column",
  }

  expect read_cards("id,maker,provenance\n ,Steen,\n") fails BadTable {
    message: "line 2: the id is blank",
  }

  expect read_cards("id,maker,provenance\n1,,\n2,,\n1,,\n") fails BadTable {
    message: "line 4: the id \"1\" is also on line 2",
  }

  expect read_cards("id,maker,provenance\n1,Steen\n") fails BadTable { .. }
  expect read_cards("") fails BadTable { .. }
}

test "a quote counts bytes" {
  card = Card { id: "1", maker: "Dürer (?)" }
  expect card.quote(:maker, Span { start: 0, end: 6 }).text == "Dürer"
}
