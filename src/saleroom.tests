// Ownership notes for tests to draw, with sales, buyers and gifts in any order.

pub table Wording | text: Str {
  owner           | "Mary Hale"
  dead_owner      | "Mary Hale (d. 1899), until 1899"
  artist          | "the artist"
  museum          | "given to Eastwick Museum"
  sale            | "her sale"
  dated_sale      | "sale, London, Christie's, 12 May 1900"
  artists         | "sold by the artist"
  estate_sale     | "her estate sale, 1900"
  buyer           | "bought by John Orr"
  dated_buyer     | "bought by John Orr (b. 1880), 1900, until 1920"
  buyback         | "bought by Mary Hale"
  rumor           | "possibly bought by John Orr"
  purchase        | "purchased, 1952"
  gift            | "gift of John Orr"
  lost            | "lost"
  unsold          | "bought in"
}

pub fn note_of(steps: [(Wording, Bool)]) -> Text {
  steps
    .map(((wording, ends_sentence)) => wording.text + if ends_sentence { "." } else { ";" })
    .join(" ")
}
