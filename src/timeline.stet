// Narrows the dates of one object's events from their order, and finds impossible sequences.
import ./days { Day, Range }

// A moment in an object's history, such as its making, or the start or end of an ownership.
pub data Point {
  written: Range,          // what the card says of this moment alone
  step: Int,               // the order in time: points with the same step are the same moment
  is_evidence: Bool,       // false if the card doubts it, so that it can't narrow anything else
  is_order: Bool = false,  // nothing is known to come before a commission, not even another one
}

// The card requires the first point to come no later than the second.
pub spec fn must_precede(first: Point, second: Point) -> Bool {
  first.step <= second.step and not second.is_order
}

fn Point.precedes(self, other: Point) -> Bool { @step <= other.step and not other.is_order }

// The positions of the points whose dates moved each end of `range`, if any did.
pub data Narrowed { range: Range, earliest_from: Size? = none, latest_from: Size? = none }

// The point at `later` can't come before the one at `earlier`, but its dates do.
pub data Conflict { earlier: Size, later: Size }

// `days` gives a day for each point, and is one way that the history could really have gone.
pub spec fn could_have_happened(points: [Point], days: [Day]) -> Bool {
  days.size == points.size
    and (every i in 0..points.size {
      if points[i].is_evidence { points[i].written.has(days[i]) }
    })
    and every i in 0..points.size {
      every j in 0..points.size {
        if must_precede(points[i], points[j]) { days[i] <= days[j] }
      }
    }
}

// Each end of the range is as written, or else it's the same end of another point that isn't in
// doubt, that's on the right side of this one, and that rules out some of what was written.
pub spec fn is_required(points: [Point], at: Int, narrowed: Narrowed) -> Bool {
  0 <= at < points.size
    and (match narrowed.earliest_from {
      none => narrowed.range.earliest == points[at].written.earliest
      some(from) => from < points.size
        and from != at
        and points[from].is_evidence
        and must_precede(points[from], points[at])
        and narrowed.range.earliest == points[from].written.earliest
        and narrowed.range.earliest is some(day)
        and if points[at].written.earliest is some(written) { written < day }
    })
    and match narrowed.latest_from {
      none => narrowed.range.latest == points[at].written.latest
      some(from) => from < points.size
        and from != at
        and points[from].is_evidence
        and must_precede(points[at], points[from])
        and narrowed.range.latest == points[from].written.latest
        and narrowed.range.latest is some(day)
        and if points[at].written.latest is some(written) { written > day }
    }
}

// No point that isn't in doubt could narrow the range any further.
spec fn is_tight(others: [Point], point: Point, range: Range) -> Bool {
  every other in others {
    (if other.is_evidence and must_precede(other, point) and other.written.earliest is some(bound) {
      range.earliest is some(earliest) and earliest >= bound
    })
      and if other.is_evidence
          and must_precede(point, other)
          and other.written.latest is some(bound) {
            range.latest is some(latest) and latest <= bound
          }
  }
}

fn narrow_one(points: [Point], at: Size) -> Narrowed {
  require at < points.size
  claim is_required(points, at, result)
  claim is_tight(points, points[at], result.range)

  point = points[at]
  var narrowed = Narrowed { range: point.written }
  for from, other in points {
    // Each move so far was required by some point.
    invariant is_required(points, at, narrowed)

    // The points that have been passed can narrow it no further.
    invariant is_tight(points[..from], point, narrowed.range)

    if not other.is_evidence { continue }
    if other.precedes(point) and other.written.earliest is some(day) {
      if not (narrowed.range.earliest is some(earliest) and earliest >= day) {
        narrowed.range.earliest = day
        narrowed.earliest_from = from
      }
    }

    if point.precedes(other) and other.written.latest is some(day) {
      if not (narrowed.range.latest is some(latest) and latest <= day) {
        narrowed.range.latest = day
        narrowed.latest_from = from
      }
    }
  }

  narrowed
}

pub spec fn is_out_of_order(earlier: Point, later: Point) -> Bool {
  must_precede(earlier, later)
    and earlier.written.earliest is some(earliest)
    and later.written.latest is some(latest)
    and latest < earliest
}

pub spec fn is_possible(points: [Point]) -> Bool {
  every i in 0..points.size {
    every j in 0..points.size { not is_out_of_order(points[i], points[j]) }
  }
}

// Returns one conflict for each point that's dated too early, with the nearest point that says so.
pub fn find_conflicts(points: [Point]) -> List<Conflict> {
  claim result.is_empty() == is_possible(points)
  claim every conflict in result {
    conflict.earlier < points.size
      and conflict.later < points.size
      and is_out_of_order(points[conflict.earlier], points[conflict.later])
  }

  claim every i in 0..points.size {
    every j in 0..points.size {
      if is_out_of_order(points[i], points[j]) {
        any conflict in result { conflict.later == j }
      }
    }
  }

  var conflicts = List<Conflict>()
  for later, point in points {
    invariant conflicts.is_empty() == every j in 0..later {
      every i in 0..points.size { not is_out_of_order(points[i], points[j]) }
    }

    nearest = points.find_last_where(other => {
      other.precedes(point) and point.written.is_before(other.written)
    })

    if nearest is some(earlier) { conflicts.push(Conflict { earlier, later }) }
  }

  conflicts
}

// Returns a range for each point. If the sequence is impossible, there's no telling which date is
// wrong, so they all stay as written.
pub fn narrow(points: [Point]) -> List<Narrowed> {
  claim result.size == points.size
  claim every at in 0..points.size { is_required(points, at, result[at]) }
  claim every at in 0..points.size {
    if is_possible(points) {
      is_tight(points, points[at], result[at].range)
    } else {
      result[at].range == points[at].written
    }
  }

  if not find_conflicts(points).is_empty() {
    return points.map(point => Narrowed { range: point.written })
  }

  List.filled_by(points.size, at => narrow_one(points, at))
}

// The harm to avoid: a day that the card allows for an event is never ruled out.
pub proof fn the_true_day_is_kept(points: [Point], days: [Day], at: Size) {
  require at < points.size, could_have_happened(points, days), points[at].written.has(days[at])
  claim narrow(points)[at].range.has(days[at])
}

// Narrowing never adds a day, and never leaves an event with no day at all.
pub proof fn a_range_only_shrinks(points: [Point], at: Size, day: Day) {
  require at < points.size, not points[at].written.is_empty()
  claim if narrow(points)[at].range.has(day) { points[at].written.has(day) }
  claim not narrow(points)[at].range.is_empty()
}
