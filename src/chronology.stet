// What a card says about when things happened, in the words of NOTES.md. These are the terms of the
// claims on a History, and none of them runs.
import ./chain { is_recorded_transfer }
import ./days { Range }
import ./history { Dating, Occasion }
import ./making { Making }
import ./provenance { Entry }

pub spec fn is_commissioned(entries: [Entry], at: Int) -> Bool {
  0 <= at < entries.size
    and entries[at].content is :holding(holding)
    and holding.method == :commission
}

// Every commission has an order, and every clause has a start and an end.
pub spec fn is_occasion(entries: [Entry], occasion: Occasion) -> Bool {
  match occasion {
    :order(at) => is_commissioned(entries, at)
    :making => true
    :start(at) | :end(at) => at < entries.size
  }
}

// A commission's date is that of the order, and the patron's ownership has no written start.
pub spec fn written_range(made: Making, entries: [Entry], occasion: Occasion) -> Range {
  :order(at) | :start(at) | :end(at) = occasion else return made.range()
  some(:holding(holding)) = entries.get(at)?.content else return Range {}
  if occasion is :end(_) { return holding.end.range }
  if (occasion is :order(_)) == is_commissioned(entries, at) {
    holding.start.range
  } else {
    Range {}
  }
}

// Only a date that isn't in doubt may narrow another.
pub spec fn is_firm(made: Making, entries: [Entry], occasion: Occasion) -> Bool {
  match occasion {
    :making => any date in made.dates {
      making.is_given(date) and date.certainty is :certain | :unconfirmed
    }
    :order(at) | :start(at) | :end(at) =>
      entries.get(at)?.certainty is some(:certain | :unconfirmed)
  }
}

// One ownership ended at the moment that this one began. Descent may skip heirs, and so may an
// estate sale.
pub spec fn passes_at_once(entries: [Entry], at: Int) -> Bool {
  is_recorded_transfer(entries, at)
    and entries[at - 1].certainty is :certain | :unconfirmed
    and entries[at].certainty is :certain | :unconfirmed
    and entries[at].content is :holding(holding)
    and holding.method != :descent
    and not holding.is_estate_sale
}

// The card requires `first` to come no later than `second`. Orders come before the making, but say
// nothing about each other, and the rest is in the card's order.
pub spec fn comes_by(entries: [Entry], first: Occasion, second: Occasion) -> Bool {
  match (first, second) {
    (_, :order(_)) => false
    (:order(_) | :making, _) => true
    (_, :making) => false
    (:start(a), :start(b)) | (:end(a), :end(b)) => a <= b
    (:end(a), :start(b)) => a < b
    (:start(a), :end(b)) => a <= b or (a == b + 1 and passes_at_once(entries, a))
  }
}

pub spec fn is_out_of_order(
  made: Making,
  entries: [Entry],
  first: Occasion,
  second: Occasion,
) -> Bool {
  is_occasion(entries, first)
    and is_occasion(entries, second)
    and comes_by(entries, first, second)
    and written_range(made, entries, first).earliest is some(earliest)
    and written_range(made, entries, second).latest is some(latest)
    and latest < earliest
}

pub spec fn is_in_order(made: Making, entries: [Entry]) -> Bool {
  every first: Occasion {
    every second: Occasion { not is_out_of_order(made, entries, first, second) }
  }
}

// The occasion's written date is wholly before one that's given with a role, as "cast 1925" is.
pub spec fn is_before_a_stage(made: Making, entries: [Entry], occasion: Occasion) -> Bool {
  written_range(made, entries, occasion).latest is some(latest)
    and any date in made.dates { making.is_stage_after(date, latest) }
}

// An ownership begins no later than it ends. Only an order may come before a stage of the making.
pub spec fn begins_too_soon(made: Making, entries: [Entry], at: Size) -> Bool {
  is_before_a_stage(made, entries, :start(at)) or is_before_a_stage(made, entries, :end(at))
}

pub spec fn is_possible(made: Making, entries: [Entry]) -> Bool {
  is_in_order(made, entries)
    and every at in 0..entries.size { not begins_too_soon(made, entries, at) }
}

// `source` isn't in doubt, and is on the right side of `occasion` to bound it.
spec fn bounds_start(made: Making, entries: [Entry], source: Occasion, occasion: Occasion) -> Bool {
  is_occasion(entries, source)
    and is_firm(made, entries, source)
    and comes_by(entries, source, occasion)
}

spec fn bounds_end(made: Making, entries: [Entry], source: Occasion, occasion: Occasion) -> Bool {
  is_occasion(entries, source)
    and is_firm(made, entries, source)
    and comes_by(entries, occasion, source)
}

// Each end of the range is as written, or else it's the written date of the occasion that it names,
// which rules out some of what was written.
spec fn is_required(made: Making, entries: [Entry], occasion: Occasion, date: Dating) -> Bool {
  date.written == written_range(made, entries, occasion)
    and (match date.earliest_from {
      none => date.range.earliest == date.written.earliest
      some(source) => bounds_start(made, entries, source, occasion)
        and date.range.earliest == written_range(made, entries, source).earliest
        and date.range.earliest is some(day)
        and if date.written.earliest is some(written) { written < day }
    })
    and match date.latest_from {
      none => date.range.latest == date.written.latest
      some(source) => bounds_end(made, entries, source, occasion)
        and date.range.latest == written_range(made, entries, source).latest
        and date.range.latest is some(day)
        and if date.written.latest is some(written) { written > day }
    }
}

// `source` couldn't narrow the range any further.
pub spec fn is_within(
  made: Making,
  entries: [Entry],
  occasion: Occasion,
  range: Range,
  source: Occasion,
) -> Bool {
  written = written_range(made, entries, source)
  (if bounds_start(made, entries, source, occasion) and written.earliest is some(bound) {
    range.earliest is some(earliest) and earliest >= bound
  })
    and if bounds_end(made, entries, source, occasion) and written.latest is some(bound) {
      range.latest is some(latest) and latest <= bound
    }
}

// The range has moved only where another occasion requires it, and wherever one does. If any dates
// are out of order, there's no telling which is wrong, so it stays as written.
pub spec fn is_the_date(made: Making, entries: [Entry], occasion: Occasion, date: Dating) -> Bool {
  is_required(made, entries, occasion, date)
    and if is_possible(made, entries) {
      every source: Occasion { is_within(made, entries, occasion, date.range, source) }
    } else {
      date.range == date.written
    }
}
