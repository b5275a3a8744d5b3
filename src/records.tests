import ./days
import ./readings { acquisitions_in, ownerships_in, record_in, record_of }
import ./true_dates { Dating, Years, has_year }

test "a card with no wording has no events" { expect record_of("", maker: "").events.is_empty() }

test "a chain of owners is linked" {
  object = record_of(
    "Mary Hale; by descent to her son; sold to John Orr, 1870",
    maker: "a workshop, c. 1820",
  )
  [descent, sale] = acquisitions_in(object) else panic("two transfers")
  expect object.events.size == 6
  expect (descent.from?.party, descent.to?.party) == ("party/2", "party/3")
  expect descent.to?.relation == RelationRecord { kind: "son", of: "party/2" }
  expect (sale.from?.party, sale.to?.party) == ("party/3", "party/4")
  expect descent.date == DateRecord {
    range: Bounds { earliest: "1815-01-01", latest: "1870-12-31" },
    as_written: Bounds { earliest: none, latest: none },
    is_approximate: true,
    earliest_required_by: "7/making",
    latest_required_by: "7/acquisition/3",
  }
}

test "after a gap, an object comes from nobody but the giver whom the card names" {
  [descent] = acquisitions_in(record_of("Mary Hale; lost; by descent to her son", maker: ""))
    else panic("one")
  expect descent.from is none and descent.to?.relation == RelationRecord { kind: "son", of: none }
  [gift] = acquisitions_in(record_of("Mary Hale; gift of John Orr", maker: "")) else panic("one")
  expect gift.from?.party == "party/2" and gift.to is none
}

test "a giver who is named again is the same party" {
  [gift] =
    acquisitions_in(record_of("Ann Lee (1790-1860); gift of Ann Lee", maker: "")) else panic("one")
  expect gift.from?.party == "party/1"
}

test "a workshop is linked to its master, who isn't the maker" {
  [:making(made)] =
    record_of("", maker: "Attributed to the workshop of Jan Steen").events else panic("one event")
  expect made.makers.map(maker => (maker.party, maker.certainty))
    == [("party/1", Certainty.attributed)]
  expect made.makers[0].relation == RelationRecord { kind: "workshop", of: "party/2" }
}

test "only an heir is taken for the kin of the owner before" {
  object = record_of("Mary Hale; seized by John Orr; restituted to her heirs", maker: "")
  expect acquisitions_in(object)[1].to?.relation == RelationRecord { kind: "heirs", of: none }
}

// The tests below make up what really happened, write a card about it as a cataloguer might, and
// check the records against the truth.

// How the card gets from one recorded owner to the next. In all but the first, it has lost one.
table Joint | wording: Str {
  direct    | "; "
  full_stop | ". "
  new_line  | "\n"
  stated    | "; whereabouts unknown; "
  unparsed  | "; pawned for a while; "
  auction   | "; sold at Christie's; "
}

data Sale { years_later: Years, dating: Dating, joint: Joint, is_rumor: Bool }

fn owner_name(at: Int) -> Text { "Ann L" + "e".repeat(at + 1) }

test "the records never contradict what really happened" (made: Dating, sales: List<Sale>) {
  var provenance = "", true_years: List<Int> = [1700]
  for at, sale in sales {
    year = true_years[at] + sale.years_later
    true_years.push(year)
    if at > 0 { provenance.add(sale.joint.wording) }
    if sale.is_rumor { provenance.add("possibly ") }
    provenance.add("sold to {owner_name(at)}{sale.dating.wording(year)}")
  }

  var links = Directory()
  card = Card { id: "7", maker: "Jan Steen{made.wording(1700)}", provenance }
  object = record_in(edit links, card)
  names = Map.of(links.parties(), party => (party.id, party.name else ""))
  expect not object.findings.any(finding => finding.kind is :impossible)
  expect object.events[0] is :making(making) and has_year(making.date.range, 1700)

  acquisitions = acquisitions_in(object).filter(acquired => acquired.to is not none)
  ownerships = ownerships_in(object)
  expect acquisitions.size == sales.size and ownerships.size == sales.size
  for at, sale in sales {
    acquired = acquisitions[at]
    is_linked = at > 0 and sale.joint is :direct
    expect acquired.certainty.is_doubtful() == sale.is_rumor
    expect has_year(acquired.date.range, true_years[at + 1])
    expect (acquired.from is not none) == is_linked
    expect object.findings.any(finding => finding.events.last() == acquired.id) == not is_linked
    if acquired.from is some(giver) {
      expect names[giver.party] == owner_name(at - 1)
      expect giver.certainty.is_doubtful() == (sale.is_rumor or sales[at - 1].is_rumor)
    }

    // Where the card has lost an owner, the one before may have parted with it at once.
    if at > 0 {
      expect has_year(ownerships[at - 1].end.range, true_years[if is_linked { at + 1 } else { at }])
    }
  }
}

// A patron ordered the work `years` before it was made. A buyer got it `years` after the last
// owner.
data Receiver { is_patron: Bool, years: Years, dating: Dating, is_rumor: Bool }

test "the records never contradict what happened when patrons stand among the owners" (
  made: Dating,
  receivers: List<Receiver>,
) {
  var wording = List<Text>(), acquired_in = List<Int>(), held_from: List<Int> = [1700]
  for at, receiver in receivers {
    held_from.push(held_from[at] + receiver.years)
    acquired_in.push(if receiver.is_patron { 1700 - receiver.years } else { held_from[at + 1] })
    doubt = if receiver.is_rumor { "possibly " } else { "" }
    how = if receiver.is_patron { "commissioned by" } else { "sold to" }
    wording.push("{doubt}{how} {owner_name(at)}{receiver.dating.wording(acquired_in[at])}")
  }

  var links = Directory()
  card = Card { id: "7", maker: "Jan Steen{made.wording(1700)}", provenance: wording.join("; ") }
  object = record_in(edit links, card)
  expect not object.findings.any(finding => finding.kind is :impossible)
  expect object.events[0] is :making(making) and has_year(making.date.range, 1700)

  acquisitions = acquisitions_in(object)
  ownerships = ownerships_in(object)
  expect acquisitions.size == receivers.size and ownerships.size == receivers.size
  for at in 0..receivers.size {
    expect has_year(acquisitions[at].date.range, acquired_in[at])
    expect has_year(ownerships[at].start.range, held_from[at + 1])
    if at > 0 {
      expect has_year(ownerships[at - 1].end.range, held_from[at + 1])
    }
  }
}

table Fragment | wording: Str {
  person       | "Mary Hale"
  painter      | "Jan Steen"
  stranger     | "Zoë"
  place        | "London"
  sold_to      | "sold to"
  gift_of      | "gift of"
  from_whom    | "from whom"
  by_whom_sold | "by whom sold"
  descent      | "by descent"
  to           | "to"
  auction      | "his sale"
  son          | "her son"
  workshop     | "workshop of"
  also         | "and"
  either       | "or"
  possibly     | "possibly"
  question     | "?"
  lost         | "lost"
  early_year   | "1820"
  late_year    | "until 1900"
  period       | "1790-1860"
  death        | "d. 1800"
  comma        | ","
  semicolon    | ";"
  full_stop    | "."
  new_line     | "\n"
  open         | "("
  close        | ")"
  nonsense     | "pawned"
}

fn quotes_in(event: Event) -> List<Quote> {
  match event {
    :making(made) => made.quotes
    :acquisition(acquired) => [acquired.quote]
    :ownership(owned) => [owned.quote]
  }
}

test "every word of any card is quoted by an event or a finding" (
  maker: List<Fragment>,
  provenance: List<Fragment>,
) {
  card = Card {
    id: "7",
    maker: maker.map(fragment => fragment.wording).join(" "),
    provenance: provenance.map(fragment => fragment.wording).join(" "),
  }

  var links = Directory()
  object = record_in(edit links, card)
  quotes = object.events.flat_map(quotes_in) + object.findings.flat_map(finding => finding.quotes)
  for field in catalog.Field.all {
    for at, byte in card.note(field).bytes {
      if byte is ' ' | '\n' | ',' | ';' | '.' { continue }
      expect quotes.any(quote => quote.field == field and quote.start <= at < quote.end)
    }
  }

  // A maker is never certain in a note with a word of doubt anywhere in it.
  if object.events.first() is some(:making(made))
      and (maker.has(:possibly) or maker.has(:question)) {
    expect made.makers.all(part => part.certainty is not :certain)
  }
}

test "neither side of an or is firm, whatever divides them" {
  (before, after) = each(("or", ""), ("", "or"), ("", "(or"), ("", ", Or"))
  joint = " {before}{each("; ", ". ", "\n", ";\n")}{after} "
  end = if after == "(or" { ")" } else { "" }
  var links = Directory()
  card = Card {
    id: "7",
    maker: "Jan Steen{joint}Frans Hals{end}",
    date: "1660{joint}about 1670{end}",
    provenance: "sold to Mary Hale{joint}sold to John Orr{end}",
  }

  for event in record_in(edit links, card).events {
    match event {
      :making(made) => {
        expect made.makers.all(maker => maker.certainty is :possible)
        is_one_date = joint is " or\n " | " \nor "
        expect if is_one_date {
          made.date.as_written == bounds(days.years(1660, 1675))
        } else {
          made.date_certainty == :possible
        }
      }
      :acquisition(acquired) => expect acquired.certainty == :possible
      :ownership(owned) => expect owned.certainty == :possible
    }
  }
}
