import ./days { years }

fn firm(step: Int, written: Range) -> Point { Point { written, step, is_evidence: true } }

test "an undated event falls between its neighbors" {
  points = [firm(0, years(1815, 1825)), firm(1, Range {}), firm(2, years(1870, 1870))]
  expect narrow(points) == [
    Narrowed { range: years(1815, 1825) },
    Narrowed { range: years(1815, 1870), earliest_from: 0, latest_from: 2 },
    Narrowed { range: years(1870, 1870) },
  ]
}

test "two points at one moment narrow each other" {
  points = [firm(0, years(1860, 1875)), firm(0, years(1870, 1880))]
  expect narrow(points).all(narrowed => narrowed.range == years(1870, 1875))
}

test "a doubtful date narrows nothing" {
  doubtful = Point { written: years(1818, 1818), step: 1, is_evidence: false }
  expect narrow([firm(0, years(1815, 1825)), doubtful])[0].range == years(1815, 1825)
}

test "an impossible sequence is found, and no date moves" {
  points = [firm(0, years(1900, 1900)), firm(1, Range {}), firm(2, years(1850, 1850))]
  expect find_conflicts(points) == [Conflict { earlier: 0, later: 2 }]
  expect narrow(points) == points.map(point => Narrowed { range: point.written })
}

test "events on the same day aren't in conflict" {
  day = Range { earliest: 1901_05_12, latest: 1901_05_12 }
  expect find_conflicts([firm(0, day), firm(1, day)]).is_empty()
}

test "each range is just the days on which some possible history has the event" {
  ranges = [(0, 0), (0, 1), (0, 2), (1, 1), (1, 2), (2, 2)]
  written = [ranges[each(0..6)], ranges[each(0..6)], ranges[each(0..6)]]
  is_tied = each(false, true)
  steps = [0, 1, if is_tied { 1 } else { 2 }]
  points = List.filled_by(3, at => {
    firm(steps[at], Range { earliest: written[at].0, latest: written[at].1 })
  })

  var histories = List<[Int; 3]>()
  for a in written[0].0..=written[0].1 {
    for b in written[1].0..=written[1].1 {
      for c in written[2].0..=written[2].1 {
        if a <= b <= c and (b == c or not is_tied) { histories.push([a, b, c]) }
      }
    }
  }

  expect find_conflicts(points).is_empty() == not histories.is_empty()
  if histories.is_empty() { return }
  for at, narrowed in narrow(points) {
    possible = histories.map(history => history[at])
    expect narrowed.range == Range { earliest: possible.min(), latest: possible.max() }
  }
}

test "two orders are each before the making, but neither is before the other" {
  orders = [1632, 1630].map(year => Point { ..firm(-1, years(year, year)), is_order: true })
  points = orders + [firm(0, years(1625, 1635))]
  expect narrow(points) == [
    Narrowed { range: years(1632, 1632) },
    Narrowed { range: years(1630, 1630) },
    Narrowed { range: years(1632, 1635), earliest_from: 0 },
  ]
}
