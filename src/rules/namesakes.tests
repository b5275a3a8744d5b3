// Who is who, as a reader of the records sees it.
import server/scenarios
import ../catalog { Card }
import ../directory { Directory }
import ../readings { acquisitions_in, record_in, record_of }
import ../records { Part }
import ../runs { expect_report }
import ../samples

// The numbers of the parties who made and owned each object, with "|" between the cards.
fn cast_of(notes: [Str], maker: Str = "") -> Text {
  var links = Directory(), cards = List<Text>()
  for at, note in notes {
    card = Card { id: "{at}", maker, provenance: note }
    parts: List<Part> = record_in(edit links, card).events.flat_map(event => match event {
      :making(made) => copy made.makers
      :acquisition(_) => []
      :ownership(owned) => [owned.owner]
    })

    cards.push(parts.map(part => Text(part.party.trim_prefix("party/"))).join(" "))
  }

  cards.join(" | ")
}

table Who    | wording: Str {
  listed     | "John Orr"
  unlisted   | "Tom Lee"
  painter    | "Jan Steen"
  the_artist | "the artist"
}

table LifeDates | wording: Str {
  undated       | ""
  father        | " (1750-1820)"
  misprinted    | " (1751-1820)"
  son           | " (1780-1850)"
  birth         | " (b. 1750)"
  death         | " (d. 1850)"
}

data Person { who: Who, life: LifeDates, is_kin: Bool }

fn Person.wording(self) -> Text {
  if @who is :the_artist { return @who.wording }
  "{if @is_kin { "his son " } else { "" }}{@who.wording}{@life.wording}"
}

type Way = sale | descent | inheritance | bequest

data Step { way: Way, giver: Person?, owner: Person, ends_sentence: Bool }

fn Step.wording(self) -> Text {
  how = if @way is :sale { "by purchase" } else { "by {@way.name}" }
  giver = @giver.map(person => " from {person.wording()}") else ""
  "{how}{giver} to {@owner.wording()}{if @ends_sentence { "." } else { ";" }}"
}

test "nobody is their own kin or their own heir, whatever other cards say" (
  painter: LifeDates,
  cards: [List<Step>; 2],
) {
  var links = Directory()
  for at, steps in cards {
    note = steps.map(step => step.wording()).join(" ")
    card = Card { id: "{at}", maker: "Jan Steen{painter.wording}", provenance: note }
    for event in record_in(edit links, card).events {
      :acquisition(acquired) = event else continue
      owner = acquired.to else panic("each step has an owner")
      expect owner.relation?.of != owner.party
      if acquired.method != :sale { expect acquired.from?.party != owner.party }
    }
  }
}

table SaleWording | pattern: Str {
  sold_by         | "sold by SELLER to BUYER"
  bought_from     | "bought by BUYER from SELLER"
  dated           | "sold in 1810 by SELLER to BUYER"
  at_auction      | "sold at Christie's, London, by SELLER, bought by BUYER"
  buyer_first     | "sold to BUYER by SELLER"
  no_buyer        | "sold through Agnew by SELLER"
}

test "whoever a card names as the seller isn't recorded as the buyer" (
  earlier: List<Step>,
  sale: SaleWording,
  seller: Person,
  buyer: Person,
) {
  clause = sale.pattern.replace("SELLER", seller.wording()).replace("BUYER", buyer.wording())
  note = earlier.map(step => step.wording()).join(" ") + " {clause}"
  var links = Directory()
  card = Card { id: "1", provenance: note }
  recorded = record_in(edit links, card).events.first_where(event => {
    event is :acquisition(acquired) and acquired.quote.text == clause
  })

  if recorded is some(:acquisition(sold)) {
    expect sold.from is not none and sold.from?.party != sold.to?.party
    expect (sold.to is none) == (sale is :no_buyer)
  } else {
    expect sale is not :no_buyer and seller.who == buyer.who
  }
}

test "a sale from someone to himself is refused, but not one between namesakes" {
  name = each("John Orr", "Tom Lee")
  for (note, cast) in [
    ("N; sold by N to N", "1"),
    ("N; sold in 1810 by N (1750-1820) to N", "1"),
    ("N; sold by N to his son N", "1 2"),
    ("N (1750-1820); sold by N (1750-1820) to N (1780-1850)", "1 2"),
  ] {
    expect cast_of([note.replace("N", name)]) == cast
  }
}

test "a repeated name is a new person if he's called kin, or is a namesake's heir" {
  name = each("John Orr", "Tom Lee")
  for (note, cast) in [
    ("N; sold to his son N", "1 2"),
    ("N; lost; N, his nephew", "1 2"),
    ("N; by descent to N; inherited by N; bequeathed to N", "1 2 3 4"),
    ("N. By descent to N", "1 2"),
    ("N; lost; N, inherited from N", "1 2"),
    ("N (d. 1820); by descent to N (d. 1820); by descent to N (d. 1820)", "1 2 3"),
    ("N; sold to N", "1 1"),
    ("N; lost; by descent to N", "1 1"),
    ("N; bequest of Mary Hale to N", "1 1"),
    ("N; sold to Mary Hale; bequeathed to N", "1 2 1"),
    ("N; bought from his son N by Mary Hale; sold to N", "1 2 1"),
  ] {
    expect cast_of([note.replace("N", name)]) == cast
  }
}

test "namesakes in the maker note come before those in the ownership note" {
  expect cast_of(["Jan Steen; by descent to Jan Steen"], "Jan Steen") == "1 1 2"
  expect cast_of(["the artist; by descent to Jan Steen"], "Jan Steen") == "1 2 3"
  expect cast_of(["the artist; by descent to Jan Steen"], "possibly Jan Steen") == "1 2 1"
  expect cast_of(["his son Jan Steen"], "workshop of Jan Steen") == "1 3"
  expect cast_of(["Jan Steen"], "Jan Steen (1626-1679) and Jan Steen (1650-1700)") == "1 2 2"
  expect cast_of(["Jan Steen (b. 1650)"], "Jan Steen (1650-1700) after Jan Steen (1626-1679)")
    == "1 1"
}

test "life dates make a new person just when they can't be the same one's" {
  (first, second, are_two) = each(
    ("1750-1820", "1755-1815", false),
    ("1750-1820", "1756-1820", true),
    ("1750-1820", "1750-1826", true),
    ("b. 1750", "b. about 1760", false),
    ("b. 1750", "b. about 1761", true),
    ("b. 12 May 1750", "b. 12 May 1755", false),
    ("b. 12 May 1750", "b. 13 May 1755", true),
    ("d. 1820", "d. before 1900", false),
    ("d. 1820", "d. after 1826", true),
    ("d. 1820", "b. 1820", false),
    ("d. 1820", "b. 1821", true),
  )

  for (one, other) in [(first, second), (second, first)] {
    expect cast_of(["John Orr ({one}); John Orr ({other})"]) == if are_two { "1 2" } else { "1 1" }
    expect cast_of(["Tom Lee ({one}); Tom Lee ({other})"]) == "1 2"
  }
}

test "a mention with a namesake's exact dates is the latest who has them" {
  for (note, cast) in [
    ("N (1750-1820); his son N; N (1750-1820); N", "1 2 1 1"),
    ("N (1750-1820); his son N (1751-1820); N (1750-1820)", "1 2 1"),
    ("N; N (d. 1820); his son N; his son N; N (d. 1820)", "1 1 2 3 1"),
    ("N (1750-1820); his son N; N (1751-1820)", "1 2 2"),
    ("N (1750-1820); his son N; N (d. 1820)", "1 2 2"),
    ("N (1750-1820); his son N; his son N (1750-1820)", "1 2 3"),
    ("N (d. 1820); his son N (d. 1820); his son N; N (d. 1820)", "1 2 3 2"),
    ("N (d. 1820); N (b. 1750); his son N (d. 1820); N (b. 1750); N (d. 1820)", "1 1 2 1 1"),
    ("N (1750-1820); his son N; sold by N to N (1750-1820)", "1 2 1"),
  ] {
    expect cast_of([note.replace("N", "John Orr")]) == cast
  }

  expect cast_of(["his son Jan Steen; Jan Steen (1626-1679)"], "Jan Steen (1626-1679)") == "1 2 1"
}

test "a mention with no namesake's exact dates is the latest namesake whom it fits" {
  for (note, cast) in [
    ("N (1750-1820); N (1780-1850); Mary Hale; N", "1 2 3 2"),
    ("N (1750-1820); N (1780-1850); N (b. 1751); N", "1 2 1 1"),
    ("N; N (1750-1820); N (1780-1850)", "1 1 2"),
    ("N (b. 1750); N (b. 1754); N (b. 1758)", "1 1 2"),
    ("N (1750-1820); his son N; N (1780-1850)", "1 2 2"),
  ] {
    expect cast_of([note.replace("N", "John Orr")]) == cast
  }
}

test "an unlisted name is still one party with its life dates, and another without" {
  expect cast_of(["Tom Lee (1750-1820); Tom Lee; Tom Lee (1750-1820)"]) == "1 2 1"
  expect cast_of(["Tom Lee; his son Tom Lee (1780-1850); Tom Lee"]) == "1 2 3"
}

test "between cards, a new person is linked only by his life dates" {
  name = each("John Orr", "Tom Lee")
  (son, same_son) = ("{name}; his son {name}", "{name}; his son {name} (1780-1850)")
  expect cast_of([son, son, name]) == "1 2 | 1 3 | 1"
  expect cast_of([same_son, same_son, "{name}; his son {name} (1781-1850)"]) == "1 2 | 1 2 | 1 3"
  expect cast_of([same_son, "{name} (1780-1850)"])
    == if name == "John Orr" { "1 2 | 1" } else { "1 2 | 2" }
}

test "a listed son is linked by life dates that only a later mention gives" {
  note = "John Orr; by descent to John Orr; gift of John Orr (1780-1850)"
  expect cast_of([note, "John Orr; his son John Orr (1780-1850)"]) == "1 2 | 1 2"

  var links = Directory()
  _ = record_in(edit links, Card { id: "1", provenance: note })
  expect links.parties().map(party => (party.is_listed, party.born?.earliest else ""))
    == [(true, ""), (true, "1780-01-01")]
}

test "a death breaks the links of the namesake who died, and of no other" {
  name = each("John Orr", "Tom Lee")
  for (note, is_linked) in [
    ("N (d. 1820); by descent to N; sold to Mary Hale, 1870", true),
    ("N (1750-1820); N (b. 1800); N; sold to Mary Hale, 1870", true),
    ("N (1800-1890); N (1750-1820); N; sold to Mary Hale, 1870", false),
    ("N (d. 1890); by descent to N (d. 1860); N; sold to Mary Hale, 1870", false),
    ("N; sold to Mary Hale, 1870; bequeathed to her son N (d. 1860)", true),
  ] {
    var links = Directory()
    card = Card { id: "1", provenance: note.replace("N", name) }
    expect record_in(edit links, card).events.any(event => {
      event is :acquisition(sale) and sale.method == :sale and sale.from is not none
    }) == is_linked
  }
}

test "a son doesn't share his father's death, but a buyer with his name does" with scenarios {
  expect_report(
    cards: """
      1,,,"John Orr (1750-1820); by descent to his son John Orr; sold to Edith Vane, 1870"
      2,,,"John Orr (d. 1820); by descent to John Orr; bought from John Orr by Edith Vane, 1870"
      3,,,"John Orr (1750-1820); sold to Mary Hale, 1800; sold to John Orr; sold to Edith Vane, 1870"
      """,
    exit_code: 0,
    report: """
      1
        gap: nothing links the first recorded owner to the making
          provenance: "John Orr (1750-1820)"

      2
        gap: nothing links the first recorded owner to the making
          provenance: "John Orr (d. 1820)"

      3
        gap: nothing links the first recorded owner to the making
          provenance: "John Orr (1750-1820)"
        gap: the last recorded owner had died by then
          provenance: "sold to John Orr"
          provenance: "sold to Edith Vane, 1870"

      3 cards, 17 events, 4 gaps, 0 impossible sequences, 0 unparsed phrases
      """,
  )
}

test "births that are over five years apart are two people's" with scenarios {
  expect_report(
    cards: """
      1,,,"John Orr (1750-1820); bought from John Orr (1756-1820) by Edith Vane, 1815"
      2,,,"John Orr (1750-1820); bought from John Orr (1755-1820) by Edith Vane, 1815"
      """,
    exit_code: 0,
    report: """
      1
        gap: nothing links the first recorded owner to the making
          provenance: "John Orr (1750-1820)"
        gap: it came from someone other than the last recorded owner
          provenance: "John Orr (1750-1820)"
          provenance: "bought from John Orr (1756-1820) by Edith Vane, 1815"

      2
        gap: nothing links the first recorded owner to the making
          provenance: "John Orr (1750-1820)"

      2 cards, 6 events, 3 gaps, 0 impossible sequences, 0 unparsed phrases
      """,
  )
}

test "a seller with the father's exact dates is the father" with scenarios {
  expect_report(
    cards: """
      1,Jan Steen,1660,John Orr (1750-1820); by descent to his son John Orr; bought from John Orr (1750-1820) by Edith Vane
      2,Jan Steen,1660,John Orr (1750-1820); by descent to his son John Orr; bought from John Orr by Edith Vane
      """,
    exit_code: 0,
    report: """
      1
        gap: nothing links the first recorded owner to the making
          provenance: "John Orr (1750-1820)"
        gap: it came from someone other than the last recorded owner
          provenance: "by descent to his son John Orr"
          provenance: "bought from John Orr (1750-1820) by Edith Vane"

      2
        gap: nothing links the first recorded owner to the making
          provenance: "John Orr (1750-1820)"

      2 cards, 12 events, 3 gaps, 0 impossible sequences, 0 unparsed phrases
      """,
    phrase_list: samples.list_without_auctions,
  )
}

test "a son with his father's name isn't his own son" {
  [descent] = acquisitions_in(record_of("John Orr; by descent to his son John Orr", maker: ""))
    else panic("one")
  expect descent.to?.party != descent.to?.relation?.of
}
