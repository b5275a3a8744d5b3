// Puts a card's making and owners on one timeline.
import ./catalog { Card, Quote }
import ./certainty { Certainty, weaker }
import ./chain { Gap, is_recorded_transfer }
import ./chronology { comes_by, is_firm, is_in_order, is_occasion, passes_at_once, written_range }
import ./days { Range }
import ./fidelity
import ./making { Making }
import ./owners { Holding, Mention, Written }
import ./parties { Name }
import ./phrases { Phrases }
import ./provenance { Entry }
import ./receivers
import ./timeline { Narrowed, Point }

// A moment in the object's history. Each number is the position of an entry in the ownership note.
pub type Occasion = order(Size) | making | start(Size) | end(Size)

// A commission is ordered before the making, wherever it stands in the note.
fn Occasion.step(self) -> Int {
  match self {
    :order(_) => -1
    :making => 0
    :start(entry) => 2 * entry + 1
    :end(entry) => 2 * entry + 2
  }
}

fn is_commission(entry: Entry) -> Bool {
  entry.content is :holding(holding) and holding.method == :commission
}

// The timeline has a point for each order, one for the making, and then two for each entry.
spec fn are_the_occasions(occasions: [Occasion], entries: [Entry]) -> Bool {
  orders = occasions.size - (2 * entries.size + 1)
  (every occasion: Occasion { occasions.has(occasion) == is_occasion(entries, occasion) })
    and orders >= 0
    and occasions[orders] == :making
    and every at in 0..entries.size {
      occasions[orders + 2 * at + 1] == :start(at) and occasions[orders + 2 * at + 2] == :end(at)
    }
}

fn occasions_in(entries: [Entry]) -> List<Occasion> {
  claim are_the_occasions(result, entries)

  var occasions = List<Occasion>()
  for at, entry in entries {
    if is_commission(entry) { occasions.push(:order(at)) }
  }

  occasions.push(:making)
  for at in 0..entries.size {
    invariant every occasion: Occasion {
      occasions.has(occasion)
        == if occasion is :start(seen) | :end(seen) {
          seen < at
        } else {
          is_occasion(entries, occasion)
        }
    }

    occasions.push(:start(at))
    occasions.push(:end(at))
  }

  occasions
}

pub type History {
  pub readonly making: Making,
  pub readonly entries: List<Entry>,
  pub readonly museum: Name?,
  pub readonly gaps: List<Gap>,
  pub readonly early_starts: List<EarlyStart>,
  occasions: List<Occasion>,
  points: List<Point>,    // one for each occasion
  dates: List<Narrowed>,  // the same
}
  claim @making.is_quoted()
  claim every entry in @entries {
    if entry.content is :holding(holding) { holding.is_complete() }
  }
  claim chain.are_the_gaps(@gaps, @entries, goes_back_to_making(@making, @entries), @museum)
  claim are_the_occasions(@occasions, @entries) and @points.size == @occasions.size
  claim every at in 0..@points.size { stands_for(@points[at], @making, @entries, @occasions[at]) }
  claim @dates == timeline.narrow(@points)
  claim are_the_early_starts(@early_starts, @making, @entries)

// The entry's acquisition or ownership begins before a stage of the making, as the written date of
// `shown_by` shows. That's its start, or else its end.
pub data EarlyStart { entry: Size, shown_by: Occasion }

spec fn are_the_early_starts(starts: [EarlyStart], made: Making, entries: [Entry]) -> Bool {
  (every start in starts {
    start.entry < entries.size
      and start.shown_by is :start(at) | :end(at)
      and at == start.entry
      and chronology.is_before_a_stage(made, entries, start.shown_by)
  })
    and every at in 0..entries.size {
      if chronology.begins_too_soon(made, entries, at) {
        any start in starts { start.entry == at }
      }
    }
}

fn early_starts_in(made: Making, entries: [Entry]) -> List<EarlyStart> {
  claim are_the_early_starts(result, made, entries)

  stage = Range { earliest: made.last_stage() }
  var starts = List<EarlyStart>()
  for at in 0..entries.size {
    if written_for(made, entries, :start(at)).range.is_before(stage) {
      starts.push(EarlyStart { entry: at, shown_by: :start(at) })
    } else if written_for(made, entries, :end(at)).range.is_before(stage) {
      starts.push(EarlyStart { entry: at, shown_by: :end(at) })
    }
  }

  starts
}

// The owner from whom an entry's transfer came, with the clause that names them.
pub data PreviousOwner { owner: Mention, certainty: Certainty, quote: Quote }

pub fn previous_owner(entries: [Entry], at: Size) -> PreviousOwner? {
  require at < entries.size
  claim (result is not none) == is_recorded_transfer(entries, at)
  claim if result is some(previous) {
    entries[at - 1].content is :holding(earlier)
      and earlier.owner == previous.owner
      and previous.quote == entries[at - 1].quote
      and previous.certainty == weaker(entries[at - 1].certainty, entries[at].certainty)
  }

  if chain.break_before(entries, at) is not none { return none }
  before = entries[at - 1]
  :holding(earlier) = before.content else panic("only holdings are linked")
  PreviousOwner {
    owner: earlier.owner else panic("a link comes from an owner"),
    certainty: weaker(before.certainty, entries[at].certainty),
    quote: before.quote,
  }
}

// True if one ownership ended at the moment that this one began.
fn is_handover(entries: [Entry], at: Size) -> Bool {
  require at < entries.size
  claim result == passes_at_once(entries, at)

  previous = previous_owner(entries, at) else return false
  :holding(holding) = entries[at].content else panic("only holdings are linked")
  not previous.certainty.is_doubtful()
    and (holding.method?.is_one_step else true)
    and not holding.is_estate_sale
}

// What the card says of this occasion's date alone.
pub fn written_for(made: Making, entries: [Entry], occasion: Occasion) -> Written {
  match occasion {
    :making => Written {
      range: made.range(),
      is_approximate: made.dates_given().any(date => date.value.is_approximate),
    }
    :start(at) if is_commission(entries[at]) => Written {}
    :order(at) | :start(at) if entries[at].content is :holding(holding) => holding.start
    :end(at) if entries[at].content is :holding(holding) => holding.end
    else => Written {}
  }
}

// The point has the occasion's written date and doubt, and its place in the card's order. Only the
// two sides of a direct transfer are one moment.
spec fn stands_for(point: Point, made: Making, entries: [Entry], occasion: Occasion) -> Bool {
  point.written == written_range(made, entries, occasion)
    and point.is_evidence == is_firm(made, entries, occasion)
    and point.is_order == (occasion is :order(_))
    and point.step == match occasion {
      :order(_) => -1
      :making => 0
      :start(at) => if passes_at_once(entries, at) { 2 * at } else { 2 * at + 1 }
      :end(at) => 2 * at + 2
    }
}

fn point_for(made: Making, entries: [Entry], occasion: Occasion) -> Point {
  require if occasion is :order(at) | :start(at) | :end(at) { at < entries.size }
  claim if is_occasion(entries, occasion) { stands_for(result, made, entries, occasion) }

  is_evidence = match occasion {
    :making => made.date_certainty() is some(level) and not level.is_doubtful()
    :order(at) | :start(at) | :end(at) => not entries[at].certainty.is_doubtful()
  }

  is_shared = occasion is :start(at) and is_handover(entries, at)
  Point {
    written: written_for(made, entries, occasion).range,
    step: if is_shared { occasion.step() - 1 } else { occasion.step() },
    is_evidence,
    is_order: occasion is :order(_),
  }
}

// The first holding was commissioned, or the earliest party in it is "the artist" or a maker who
// isn't in doubt. That party didn't have it from someone else, or pass it on after dying, unless to
// an heir or by an estate sale.
pub spec fn goes_back_to_making(made: Making, entries: [Entry]) -> Bool {
  entries.size > 0
    and entries[0].content is :holding(first)
    and (first.method == :commission
      or ((first.giver else first.owner) is some(earliest)
        and (if first.has_transfer { first.giver is not none })
        and (if first.giver is some(giver) and chain.comes_after_death(giver, first) {
          first.is_to_heir_or_from_estate()
        })
        and provenance.is_a_maker(earliest, made)))
}

fn begins_at_making(made: Making, entries: [Entry]) -> Bool {
  claim result == goes_back_to_making(made, entries)

  some(:holding(first)) = entries.first()?.content else return false
  if first.method == :commission { return true }
  if first.giver is some(giver) {
    if not first.may_follow_death() and chain.had_died(giver, first) { return false }
  } else if first.has_transfer {
    return false
  }

  earliest = (first.giver else first.owner) else return false
  provenance.made_it(earliest, made)
}

pub fn read_history(phrases: Phrases, card: Card, museum: Name? = none) -> History {
  claim result.making == making.read_making(phrases, card)
  claim result.entries == receivers.add_receivers(
    card,
    result.making,
    provenance.read_entries(phrases, card, result.making),
    museum,
  )
  claim result.museum == museum
  claim provenance.whom_is_owner_before(result.entries)
  claim result.making.is_from(card)
  claim every entry in result.entries { entry.quote.is_from(card) }

  made = making.read_making(phrases, card)
  entries =
    receivers.add_receivers(card, made, provenance.read_entries(phrases, card, made), museum)
  gaps = chain.find_gaps(entries, begins_at_making(made, entries), museum)
  occasions = occasions_in(entries)
  points = occasions.map(occasion => point_for(made, entries, occasion))
  early_starts = early_starts_in(made, entries)
  History {
    making: made,
    entries,
    museum,
    gaps,
    early_starts,
    occasions,
    dates: timeline.narrow(points),
    points,
  }
}

// The position of an occasion on the timeline.
fn History.point(self, occasion: Occasion) -> Size {
  require if occasion is :start(at) | :end(at) { at < @entries.size }
  claim result < @occasions.size and @occasions[result] == occasion

  if occasion is :order(_) {
    return @occasions.find(occasion) else panic("it's a commission")
  }

  orders = @occasions.size - (2 * @entries.size + 1)
  orders + occasion.step()
}

// When an occasion happened, with the occasions whose dates moved each end of `range`, if any did.
pub data Dating { written: Range, range: Range, earliest_from: Occasion?, latest_from: Occasion? }

pub fn History.date(self, occasion: Occasion) -> Dating {
  claim is_occasion(@entries, occasion)
  claim chronology.is_the_date(@making, @entries, occasion, result)

  point = @point(occasion)
  if not @early_starts.is_empty() {
    prove chronology.begins_too_soon(@making, @entries, @early_starts[0].entry)
    written = @points[point].written
    return Dating { written, range: written, earliest_from: none, latest_from: none }
  }

  narrowed = @dates[point]
  proof timeline_is_the_cards(self)
  prove chronology.is_possible(@making, @entries) == is_in_order(@making, @entries)
  prove if not is_in_order(@making, @entries) { narrowed.range == @points[point].written }
  prove every source: Occasion {
    if is_in_order(@making, @entries) {
      chronology.is_within(@making, @entries, occasion, narrowed.range, source)
    }
  }

  Dating {
    written: @points[point].written,
    range: narrowed.range,
    earliest_from: narrowed.earliest_from.map(at => @occasions[at]),
    latest_from: narrowed.latest_from.map(at => @occasions[at]),
  }
}

// The timeline has the card's order, so it's possible just when the card's dates are in that order.
proof fn timeline_is_the_cards(history: History) {
  claim every i in 0..history.points.size {
    every j in 0..history.points.size {
      timeline.must_precede(history.points[i], history.points[j])
        == comes_by(history.entries, history.occasions[i], history.occasions[j])
    }
  }

  claim timeline.is_possible(history.points) == is_in_order(history.making, history.entries)
}

// `later` can't come before `earlier`, but its date does.
pub data Conflict { earlier: Occasion, later: Occasion }

// Returns a conflict for each occasion that's dated too early.
pub fn History.conflicts(self) -> List<Conflict> {
  claim every earlier: Occasion {
    every later: Occasion {
      if chronology.is_out_of_order(@making, @entries, earlier, later) {
        any conflict in result { conflict.later == later }
      }
    }
  }

  claim every conflict in result {
    chronology.is_out_of_order(@making, @entries, conflict.earlier, conflict.later)
  }

  proof timeline_is_the_cards(self)
  conflicts = timeline.find_conflicts(@points).map(conflict => {
    Conflict { earlier: @occasions[conflict.earlier], later: @occasions[conflict.later] }
  })

  prove every earlier: Occasion {
    every later: Occasion {
      if chronology.is_out_of_order(@making, @entries, earlier, later) {
        any conflict in conflicts { conflict.later == later }
      }
    }
  } by {
    if @occasions.find(earlier) is some(i) and @occasions.find(later) is some(j) {
      prove timeline.is_out_of_order(@points[i], @points[j])
      prove any conflict in timeline.find_conflicts(@points) { conflict.later == j }
    }
  }

  conflicts
}

// The occasion whose date an entry's acquisition has, or else the start of its ownership.
pub fn History.arrival(self, at: Size) -> Occasion {
  if is_commission(@entries[at]) { :order(at) } else { :start(at) }
}

pub fn History.holding(self, at: Size) -> read Holding? {
  if @entries[at].content is :holding(holding) { holding } else { none }
}

// True if the entry's acquisition and the start of its ownership are one moment.
pub fn History.starts_with_acquisition(self, at: Size) -> Bool {
  @holding(at)?.has_transfer == true and not is_commission(@entries[at])
}

// An event's id has the number of its clause, so that it stays the same if the phrase list grows.
pub fn making_id(card: Card) -> Text { "{card.id}/making" }

pub fn History.acquisition_id(self, card: Card, at: Size) -> Text {
  "{card.id}/acquisition/{@entries[at].first_clause + 1}"
}

pub fn History.ownership_id(self, card: Card, at: Size) -> Text {
  "{card.id}/ownership/{@entries[at].last_clause + 1}"
}

// The event that a point on the timeline belongs to.
pub fn History.event_id(self, card: Card, occasion: Occasion) -> Text {
  claim result.bytes == fidelity.id_for(card, self, occasion)

  match occasion {
    :making => making_id(card)
    :order(at) => @acquisition_id(card, at)
    :start(at) if @starts_with_acquisition(at) => @acquisition_id(card, at)
    :start(at) | :end(at) => @ownership_id(card, at)
  }
}

// The wording that a point's date comes from.
pub fn History.quotes_for(self, occasion: Occasion) -> List<Quote> {
  match occasion {
    :making => @making.dates_given().map(date => date.quote)
    :order(at) | :start(at) | :end(at) => [@entries[at].quote]
  }
}
