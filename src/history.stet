// Puts a card's making and owners on one timeline.
import ./catalog { Card, Quote }
import ./certainty { Certainty, weaker }
import ./days { Range }
import ./making { Making }
import ./owners { Holding, Mention, Written }
import ./phrases { Phrases }
import ./provenance { Entry, Gap, is_recorded_transfer }
import ./timeline { Narrowed, Point }

// A moment in the object's history. Each number is the position of an entry in the ownership note.
pub type Occasion = order(Size) | making | start(Size) | end(Size)

// A commission is ordered before the making, wherever it stands in the note.
fn Occasion.step(self) -> Int {
  match self {
    :order(_) => -1
    :making => 0
    :start(entry) => 2 * entry + 1
    :end(entry) => 2 * entry + 2
  }
}

fn is_commission(entry: Entry) -> Bool {
  entry.content is :holding(holding) and holding.method == :commission
}

// The timeline has a point for each order, one for the making, and then two for each entry.
fn occasions_in(entries: [Entry]) -> List<Occasion> {
  claim every occasion in result {
    if occasion is :order(at) | :start(at) | :end(at) { at < entries.size }
  }

  claim result.size > 2 * entries.size and result[result.size - 2 * entries.size - 1] == :making
  claim every at in 0..entries.size {
    result[result.size - 2 * (entries.size - at)] == :start(at)
      and result[result.size - 2 * (entries.size - at) + 1] == :end(at)
  }

  var occasions = List<Occasion>()
  for at, entry in entries {
    if is_commission(entry) { occasions.push(:order(at)) }
  }

  occasions.push(:making)
  for at in 0..entries.size {
    occasions.push(:start(at))
    occasions.push(:end(at))
  }

  occasions
}

pub data History {
  making: Making,
  entries: List<Entry>,
  gaps: List<Gap>,
  occasions: List<Occasion>,
  points: List<Point>,    // one for each occasion
  dates: List<Narrowed>,  // the same
}

// The owner from whom an entry's transfer came, with the clause that names them.
pub data PreviousOwner { owner: Mention, certainty: Certainty, quote: Quote }

pub fn previous_owner(entries: [Entry], at: Size) -> PreviousOwner? {
  require at < entries.size
  claim if result is some(previous) {
    is_recorded_transfer(entries, at)
      and entries[at - 1].content is :holding(earlier)
      and earlier.owner == previous.owner
      and previous.quote == entries[at - 1].quote
      and previous.certainty.strength <= entries[at - 1].certainty.strength
      and previous.certainty.strength <= entries[at].certainty.strength
  }

  if provenance.break_before(entries, at) is not none { return none }
  before = entries[at - 1]
  :holding(earlier) = before.content else panic("only holdings are linked")
  PreviousOwner {
    owner: earlier.owner else panic("a link comes from an owner"),
    certainty: weaker(before.certainty, entries[at].certainty),
    quote: before.quote,
  }
}

// True if one ownership ended at the moment that this one began.
fn is_handover(entries: [Entry], at: Size) -> Bool {
  require at < entries.size
  claim if result {
    is_recorded_transfer(entries, at)
      and not entries[at - 1].certainty.is_doubtful()
      and not entries[at].certainty.is_doubtful()
  }

  previous = previous_owner(entries, at) else return false
  :holding(holding) = entries[at].content else panic("only holdings are linked")
  not previous.certainty.is_doubtful() and (holding.method?.is_one_step else true)
}

// What the card says of this occasion's date alone.
pub fn written_for(made: Making, entries: [Entry], occasion: Occasion) -> Written {
  match occasion {
    :making => Written {
      range: made.range(),
      is_approximate: made.dates_given().any(date => date.value.is_approximate),
    }
    :start(at) if is_commission(entries[at]) => Written {}
    :order(at) | :start(at) if entries[at].content is :holding(holding) => holding.start
    :end(at) if entries[at].content is :holding(holding) => holding.end
    else => Written {}
  }
}

fn point_for(made: Making, entries: [Entry], occasion: Occasion) -> Point {
  require if occasion is :order(at) | :start(at) | :end(at) { at < entries.size }

  // Orders come first, and other events are in the card's order. Only the two sides of a recorded
  // transfer are one moment.
  claim result.is_order == (occasion is :order(_))
  claim match occasion {
    :order(_) => result.step < 0
    :making => result.step == 0
    :start(at) =>
      result.step == 2 * at + 1 or (result.step == 2 * at and is_recorded_transfer(entries, at))
    :end(at) => result.step == 2 * at + 2
  }

  // A doubtful clause is no evidence for another event's date.
  claim if result.is_evidence {
    match occasion {
      :making => made.dates.any(date => not date.certainty.is_doubtful())
      :order(at) | :start(at) | :end(at) => not entries[at].certainty.is_doubtful()
    }
  }

  is_evidence = match occasion {
    :making => made.date_certainty() is some(level) and not level.is_doubtful()
    :order(at) | :start(at) | :end(at) => not entries[at].certainty.is_doubtful()
  }

  is_shared = occasion is :start(at) and is_handover(entries, at)
  Point {
    written: written_for(made, entries, occasion).range,
    step: if is_shared { occasion.step() - 1 } else { occasion.step() },
    is_evidence,
    is_order: occasion is :order(_),
  }
}

// The first holding was commissioned, or the earliest party in it is "the artist" or a maker who
// isn't in doubt.
pub spec fn goes_back_to_making(made: Making, entries: [Entry]) -> Bool {
  entries.size > 0
    and entries[0].content is :holding(first)
    and (first.method == :commission
      or ((first.giver else first.owner) is some(earliest)
        and (earliest.is_maker or any maker in made.makers {
          maker.certainty is :certain | :unconfirmed
            and earliest.party is :named(name)
            and maker.value.party is :named(makers_name)
            and name.is_same_as(makers_name)
        })))
}

fn begins_at_making(made: Making, entries: [Entry]) -> Bool {
  claim result == goes_back_to_making(made, entries)

  some(:holding(first)) = entries.first()?.content else return false
  if first.method == :commission { return true }
  earliest = (first.giver else first.owner) else return false
  earliest.is_maker or made.makers.any(maker => {
    not maker.certainty.is_doubtful()
      and provenance.is_same_party(earliest, Mention { party: maker.value.party })
  })
}

pub fn read_history(phrases: Phrases, card: Card) -> History {
  claim result.making == making.read_making(phrases, card)
  claim result.entries == provenance.read_entries(phrases, card, result.making)
  claim result.making.is_from(card)
  claim every entry in result.entries { entry.quote.is_from(card) }
  claim provenance.are_the_gaps(
    result.gaps,
    result.entries,
    goes_back_to_making(result.making, result.entries),
  )
  claim result.occasions == occasions_in(result.entries)
  claim result.dates == timeline.narrow(result.points)

  made = making.read_making(phrases, card)
  entries = provenance.read_entries(phrases, card, made)
  gaps = provenance.find_gaps(entries, begins_at_making(made, entries))
  occasions = occasions_in(entries)
  points = occasions.map(occasion => point_for(made, entries, occasion))
  History { making: made, entries, gaps, occasions, dates: timeline.narrow(points), points }
}

// The position of an occasion on the timeline.
pub fn History.point(self, occasion: Occasion) -> Size {
  require if occasion is :start(at) | :end(at) { at < @entries.size }
  claim if @occasions == occasions_in(@entries) { @occasions[result] == occasion }

  if occasion is :order(_) {
    return @occasions.find(occasion) else panic("it's a commission")
  }

  orders = @occasions.size - (2 * @entries.size + 1)
  orders + occasion.step()
}

// The occasion whose date an entry's acquisition has, or else the start of its ownership.
pub fn History.arrival(self, at: Size) -> Occasion {
  if is_commission(@entries[at]) { :order(at) } else { :start(at) }
}

pub fn History.holding(self, at: Size) -> read Holding? {
  if @entries[at].content is :holding(holding) { holding } else { none }
}

// True if the entry's acquisition and the start of its ownership are one moment.
pub fn History.starts_with_acquisition(self, at: Size) -> Bool {
  @holding(at)?.has_transfer == true and not is_commission(@entries[at])
}

// An event's id has the number of its clause, so that it stays the same if the phrase list grows.
pub fn making_id(card: Card) -> Text { "{card.id}/making" }
pub fn acquisition_id(card: Card, at: Size) -> Text { "{card.id}/acquisition/{at + 1}" }
pub fn ownership_id(card: Card, at: Size) -> Text { "{card.id}/ownership/{at + 1}" }

// The event that a point on the timeline belongs to.
pub fn History.event_id(self, card: Card, occasion: Occasion) -> Text {
  match occasion {
    :making => making_id(card)
    :order(at) => acquisition_id(card, at)
    :start(at) if @starts_with_acquisition(at) => acquisition_id(card, at)
    :start(at) | :end(at) => ownership_id(card, at)
  }
}

// The wording that a point's date comes from.
pub fn History.quotes_for(self, occasion: Occasion) -> List<Quote> {
  match occasion {
    :making => @making.dates_given().map(date => date.quote)
    :order(at) | :start(at) | :end(at) => [@entries[at].quote]
  }
}
