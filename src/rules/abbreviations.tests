// A full stop that may be an abbreviation's, as a reader of the records sees it.
import ../readings { faults_in, ownerships_in, record_of }
import ../samples { eastwick }

fn refusal(clause: Str, word: Str) -> List<(Text, Text)> {
  [(clause, "can't tell whether \"{word}\" is an abbreviation")]
}

table Shortened | text: Str  | first: Str {
  forename      | "Geo."     | "Geo."
  rank          | "LT."      | "LT."
  two           | "Rt. Hon." | "Rt."
}

table Rest | text: Str {
  listed   | " John Orr"
  unlisted | " Romney"
  tight    | "Romney"
  initial  | " J. Orr"
  title    | " Mrs. Orr"
  particle | " van Rijn"
  longer   | " London Gallery"
  dated    | " Ann Lee (1790-1860), Bath, 1820"
  doubted  | " Ann Lee (?)"
}

table MakerLead | text: Str {
  nothing       | ""
  doubt         | "possibly by "
  denial        | "Formerly attributed to "
  relation      | "Workshop of Sir "
  role          | "engraved by Frans Hals after Rembrandt "
  rival         | "Jan Steen or J. "
}

test "no maker comes from either side of a full stop that may be inside a name" (
  lead: MakerLead,
  word: Shortened,
  rest: Rest,
) {
  clause = "{lead.text}{word.text}{rest.text}"
  object = record_of("", maker: clause)
  expect object.events.is_empty() and faults_in(object) == refusal(clause, word.first)
}

table OwnerLead | text: Str {
  nothing       | ""
  doubt         | "possibly "
  buyer         | "sold to "
  giver         | "gift of the "
  bequest       | "by bequest of the "
  dealer        | "his sale, "
  second_party  | "bought from Edith Vane by "
  kin           | "by descent to her son "
  kin_and_comma | "by descent to her son, "
  unknown       | "sold privately to "
}

test "no owner or transfer comes from a clause whose whole name may be an abbreviation" (
  lead: OwnerLead,
  word: Shortened,
  rest: Rest,
) {
  clause = "{lead.text}{word.text}{rest.text}"
  object = record_of("Mary Hale; {clause}", museum: eastwick)
  expect object.events.size == 2 and faults_in(object) == refusal(clause, word.first)
}

test "a full stop ends a clause after a longer name or an owner's place, and at a line's end" {
  first = each(
    "Ann Roe. ",
    "Mrs. Roe. ",
    "sold to van Loon. ",
    "Ann Roe, Leeds. ",
    "Ann Roe (1790-1860), Bath, Somerset. ",
    "sold to Roe.\n",
  )

  object = record_of("{first}John Orr", museum: eastwick)
  expect ownerships_in(object).size == 2 and faults_in(object).is_empty()
}

test "a full stop after an unlisted word ends a clause before anything but a name" {
  rest = each("Copy after Jan Steen", "Leiden, 1660", "May 1660", "Leiden\nJan Steen")
  expect faults_in(record_of("", maker: "Gabriel Metsu. {rest}")).is_empty()
}

test "a word in lower case may be an abbreviation too" {
  clause = "copy aft. Jan Steen"
  expect faults_in(record_of("", maker: clause)) == refusal(clause, "aft.")
}

test "an abbreviation is read once it's listed as a title, or its name as a party" {
  object = record_of(
    "sold to Geo. Romney",
    museum: eastwick,
    rows: each("Geo.,title,\n", "Geo. Romney,party,\n"),
  )
  expect ownerships_in(object).size == 1 and faults_in(object).is_empty()
}
