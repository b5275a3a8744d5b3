// Puts a card's making and owners on one timeline.
import ./catalog { Card, Quote }
import ./certainty { Certainty, weaker }
import ./days { Range }
import ./making { Making }
import ./owners { Holding, Mention }
import ./phrases { Phrases }
import ./provenance { Entry, Gap, is_recorded_transfer }
import ./timeline { Narrowed, Point }

// The timeline has a point for the making, and then two for each entry of the ownership note.
pub type Occasion = making | start(Size) | end(Size)

pub fn Occasion.point(self) -> Size {
  match self {
    :making => 0
    :start(entry) => 2 * entry + 1
    :end(entry) => 2 * entry + 2
  }
}

pub fn occasion_at(point: Size) -> Occasion {
  claim result.point() == point

  if point == 0 {
    :making
  } else if point % 2 == 1 {
    :start(point / 2)
  } else {
    :end(point / 2 - 1)
  }
}

pub data History {
  making: Making,
  entries: List<Entry>,
  gaps: List<Gap>,
  points: List<Point>,
  dates: List<Narrowed>,  // one for each point
}

// The owner from whom an entry's transfer came, with the clause that names them.
pub data PreviousOwner { owner: Mention, certainty: Certainty, quote: Quote }

pub fn previous_owner(entries: [Entry], at: Size) -> PreviousOwner? {
  require at < entries.size
  claim if result is some(previous) {
    is_recorded_transfer(entries, at)
      and entries[at - 1].content is :holding(earlier)
      and earlier.owner == previous.owner
      and previous.quote == entries[at - 1].quote
      and previous.certainty.strength <= entries[at - 1].certainty.strength
      and previous.certainty.strength <= entries[at].certainty.strength
  }

  if provenance.break_before(entries, at) is not none { return none }
  before = entries[at - 1]
  :holding(earlier) = before.content else panic("only holdings are linked")
  PreviousOwner {
    owner: earlier.owner else panic("a link comes from an owner"),
    certainty: weaker(before.certainty, entries[at].certainty),
    quote: before.quote,
  }
}

// True if one ownership ended at the moment that this one began.
fn is_handover(entries: [Entry], at: Size) -> Bool {
  require at < entries.size
  claim if result {
    is_recorded_transfer(entries, at)
      and not entries[at - 1].certainty.is_doubtful()
      and not entries[at].certainty.is_doubtful()
  }

  previous = previous_owner(entries, at) else return false
  :holding(holding) = entries[at].content else panic("only holdings are linked")
  not previous.certainty.is_doubtful() and (holding.method?.is_one_step else true)
}

fn point_for(made: Making, entries: [Entry], point: Size) -> Point {
  require point <= 2 * entries.size

  // Events are in the card's order, and only the two sides of a recorded transfer are one moment.
  claim result.step == point
    or (result.step == point - 1 and point % 2 == 1 and is_recorded_transfer(entries, point / 2))

  // A doubtful clause is no evidence for another event's date.
  claim if point == 0 and result.is_evidence {
    made.dates.any(date => not date.certainty.is_doubtful())
  }

  claim if point > 0 and result.is_evidence { not entries[(point - 1) / 2].certainty.is_doubtful() }

  if point == 0 {
    is_evidence = made.date_certainty() is some(level) and not level.is_doubtful()
    return Point { written: made.range(), step: 0, is_evidence }
  }

  at = (point - 1) / 2
  :holding(holding) = entries[at].content
    else return Point { written: Range {}, step: point, is_evidence: false }
  is_start = occasion_at(point) is :start(_)
  Point {
    written: if is_start { holding.start.range } else { holding.end.range },
    step: if is_start and is_handover(entries, at) { point - 1 } else { point },
    is_evidence: not entries[at].certainty.is_doubtful(),
  }
}

// True if the first holding goes back to the making: it was commissioned, or the maker had it.
fn begins_at_making(made: Making, entries: [Entry]) -> Bool {
  some(:holding(first)) = entries.first()?.content else return false
  if first.method == :commission { return true }
  earliest = (first.giver else first.owner) else return false
  earliest.is_maker or made.makers.any(maker => {
    not maker.certainty.is_doubtful()
      and provenance.is_same_party(earliest, Mention { party: maker.value.party })
  })
}

pub fn read_history(phrases: Phrases, card: Card) -> History {
  claim result.making == making.read_making(phrases, card)
  claim result.entries == provenance.read_entries(phrases, card)
  claim result.making.is_from(card)
  claim every entry in result.entries { entry.quote.is_from(card) }
  claim result.dates == timeline.narrow(result.points)

  made = making.read_making(phrases, card)
  entries = provenance.read_entries(phrases, card)
  gaps = provenance.find_gaps(entries, begins_at_making(made, entries))
  points = List.filled_by(2 * entries.size + 1, point => point_for(made, entries, point))
  History { making: made, entries, gaps, dates: timeline.narrow(points), points }
}

pub fn History.holding(self, at: Size) -> read Holding? {
  if @entries[at].content is :holding(holding) { holding } else { none }
}

// An event's id has the number of its clause, so that it stays the same if the phrase list grows.
pub fn making_id(card: Card) -> Text { "{card.id}/making" }
pub fn acquisition_id(card: Card, at: Size) -> Text { "{card.id}/acquisition/{at + 1}" }
pub fn ownership_id(card: Card, at: Size) -> Text { "{card.id}/ownership/{at + 1}" }

// The event that a point on the timeline belongs to.
pub fn History.event_id(self, card: Card, occasion: Occasion) -> Text {
  match occasion {
    :making => making_id(card)
    :start(at) if @holding(at)?.has_transfer == true => acquisition_id(card, at)
    :start(at) | :end(at) => ownership_id(card, at)
  }
}

// The wording that a point's date comes from.
pub fn History.quotes_for(self, occasion: Occasion) -> List<Quote> {
  match occasion {
    :making => @making.dates_given().map(date => date.quote)
    :start(at) | :end(at) => [@entries[at].quote]
  }
}
