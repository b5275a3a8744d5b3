// A full stop that may be an abbreviation's, as a reader of the records sees it.
import server/scenarios
import ../readings { faults_in, ownerships_in, record_of }
import ../runs { expect_report }
import ../samples { eastwick }

fn refusal(clause: Str, word: Str) -> List<(Text, Text)> {
  [(clause, "can't tell whether \"{word}\" is an abbreviation")]
}

table Shortened | text: Str  | first: Str {
  forename      | "Geo."     | "Geo."
  rank          | "LT."      | "LT."
  two           | "Rt. Hon." | "Rt."
}

table Rest | text: Str {
  listed   | " John Orr"
  unlisted | " Romney"
  tight    | "Romney"
  initial  | " J. Orr"
  title    | " Mrs. Orr"
  particle | " van Rijn"
  longer   | " London Gallery"
  dated    | " Ann Lee (1790-1860), Bath, 1820"
  doubted  | " Ann Lee (?)"
}

table MakerLead | text: Str {
  nothing       | ""
  doubt         | "possibly by "
  denial        | "Formerly attributed to "
  relation      | "Workshop of Sir "
  role          | "engraved by Frans Hals after Rembrandt "
  rival         | "Jan Steen or J. "
}

test "no maker comes from either side of a full stop that may be inside a name" (
  lead: MakerLead,
  word: Shortened,
  rest: Rest,
) {
  clause = "{lead.text}{word.text}{rest.text}"
  object = record_of("", maker: clause)
  expect object.events.is_empty() and faults_in(object) == refusal(clause, word.first)
}

table OwnerLead | text: Str {
  nothing       | ""
  doubt         | "possibly "
  buyer         | "sold to "
  giver         | "gift of the "
  bequest       | "by bequest of the "
  dealer        | "his sale, "
  second_party  | "bought from Edith Vane by "
  kin           | "by descent to her son "
  kin_and_comma | "by descent to her son, "
  unknown       | "sold privately to "
}

test "no owner or transfer comes from a clause whose whole name may be an abbreviation" (
  lead: OwnerLead,
  word: Shortened,
  rest: Rest,
) {
  clause = "{lead.text}{word.text}{rest.text}"
  object = record_of("Mary Hale; {clause}", museum: eastwick)
  expect object.events.size == 2 and faults_in(object) == refusal(clause, word.first)
}

test "a full stop ends a clause after a longer name or an owner's place, and at a line's end" {
  first = each(
    "Ann Roe. ",
    "Mrs. Roe. ",
    "sold to van Loon. ",
    "Ann Roe, Leeds. ",
    "Ann Roe (1790-1860), Bath, Somerset. ",
    "sold to Roe.\n",
  )

  object = record_of("{first}John Orr", museum: eastwick)
  expect ownerships_in(object).size == 2 and faults_in(object).is_empty()
}

test "a full stop after an unlisted word ends a clause before anything but a name" {
  rest = each("Copy after Jan Steen", "Leiden, 1660", "May 1660", "Leiden\nJan Steen")
  expect faults_in(record_of("", maker: "Gabriel Metsu. {rest}")).is_empty()
}

test "a word in lower case may be an abbreviation too" {
  clause = "copy aft. Jan Steen"
  expect faults_in(record_of("", maker: clause)) == refusal(clause, "aft.")
}

test "an abbreviation is read once it's listed as a title, or its name as a party" {
  object = record_of(
    "sold to Geo. Romney",
    museum: eastwick,
    rows: each("Geo.,title,\n", "Geo. Romney,party,\n"),
  )
  expect ownerships_in(object).size == 1 and faults_in(object).is_empty()
}

test "a full stop that may be an abbreviation's is refused" with scenarios {
  expect_report(
    cards: """
      1,Formerly attributed to Geo. Romney,1660,
      2,Workshop of Sir Thos. Lawrence,1660,
      3,Copy after Rembrandt Harmensz. van Rijn,1660,
      4,Jan Steen,1660,"Mary Hale; gift of the Hon. John Orr, 1925"
      """,
    exit_code: 1,
    report: """
      1
        unparsed: can't tell whether "Geo." is an abbreviation
          maker: "Formerly attributed to Geo. Romney"
        gap: no owner is recorded

      2
        unparsed: can't tell whether "Thos." is an abbreviation
          maker: "Workshop of Sir Thos. Lawrence"
        gap: no owner is recorded

      3
        unparsed: can't tell whether "Harmensz." is an abbreviation
          maker: "Copy after Rembrandt Harmensz. van Rijn"
        gap: no owner is recorded

      4
        unparsed: can't tell whether "Hon." is an abbreviation
          provenance: "gift of the Hon. John Orr, 1925"
        gap: nothing links the first recorded owner to the making
          provenance: "Mary Hale"
        gap: wording that wasn't parsed may hide an owner
          provenance: "Mary Hale"
          provenance: "gift of the Hon. John Orr, 1925"

      4 cards, 5 events, 5 gaps, 0 impossible sequences, 4 unparsed phrases
      """,
  )
}

test "a listed abbreviation, an initial and the end of a sentence are read" with scenarios {
  expect_report(
    cards: """
      1,Formerly attributed to Wm. Hogarth,1660,
      2,Jan Steen,1660,Ann Roe. John Orr
      3,Jan Steen,1660,"Mary Hale; sold to J. P. Morgan, 1900"
      4,Gabriel Metsu. Copy after Jan Steen,1660,
      """,
    exit_code: 0,
    report: """
      1
        gap: no owner is recorded

      2
        gap: nothing links the first recorded owner to the making
          provenance: "Ann Roe"
        gap: no transfer is recorded
          provenance: "Ann Roe"
          provenance: "John Orr"

      3
        gap: nothing links the first recorded owner to the making
          provenance: "Mary Hale"

      4
        gap: no owner is recorded

      Names that aren't in the phrase list
        party: Wm. Hogarth
        party: Ann Roe
        party: J. P. Morgan
        party: Gabriel Metsu

      4 cards, 9 events, 5 gaps, 0 impossible sequences, 0 unparsed phrases
      """,
    phrase_list: samples.phrase_list + "Wm.,title,",
  )
}
