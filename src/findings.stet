// What a person should look at on a card: gaps, impossible sequences and unparsed wording.
import json { Json }
import ./catalog { Card, Field, Quote }
import ./chain { Gap, GapReason }
import ./chronology
import ./days { Day, Range }
import ./fidelity
import ./history { Conflict, EarlyStart, History, Occasion, making_id }
import ./makers { Maker }
import ./making { Statement }
import ./parties { Name, Party }
import ./provenance { Entry }
import ./reporting

pub type Kind is Json = gap | impossible | unparsed

pub data Finding is Json {
  kind: Kind,
  reason: GapReason? = none,
  message: Text,
  events: List<Text>,
  quotes: List<Quote>,
}

fn gap_finding(card: Card, history: History, gap: Gap) -> Finding {
  proved require gap.lies_in(history.entries)
  claim reporting.reports_gap(result, card, history, gap)

  var events = List<Text>()
  if gap.after is some(at) {
    has_owner = history.holding(at)?.owner is not none
    events.push(history.event_id(card, if has_owner { :end(at) } else { history.arrival(at) }))
  }

  if gap.before is some(at) { events.push(history.event_id(card, history.arrival(at))) }
  end = gap.before.map(at => at + 1) else history.entries.size
  quotes = history.entries[(gap.after else 0)..end].map(entry => entry.quote)

  Finding { kind: :gap, reason: gap.reason, message: gap.reason.text, events, quotes }
}

fn describe(history: History, occasion: Occasion) -> Str {
  match occasion {
    :making => "the making"
    :order(_) => "an acquisition"
    :start(at) if history.starts_with_acquisition(at) => "an acquisition"
    :start(_) => "the start of an ownership"
    :end(_) => "the end of an ownership"
  }
}

// Gives just the year if the range stops at the year's own edge, which is `month` and `edge`.
fn bound_text(bound: Day?, month: Int, edge: Int) -> Text {
  day = bound else panic("a conflict is between two known days")
  year = days.year_of(day)
  if day != days.day_of(year, month, edge) { return days.iso_text(day) }
  if year > 0 { "{year}" } else { "{1 - year} BC" }
}

fn impossible(take message: Text, take events: List<Text>, take quotes: List<Quote>) -> Finding {
  claim result.kind == :impossible
  claim every id in old events { result.events.has(id) }
  claim every quote in old quotes { result.quotes.has(quote) }

  events.dedup()
  quotes.dedup()
  Finding { kind: :impossible, message, events, quotes }
}

// The earlier occasion is on `first` at the earliest, and the later one on `last` at the latest.
fn order_finding(
  card: Card,
  history: History,
  conflict: Conflict,
  first: Day?,
  last: Day?,
) -> Finding {
  claim result.kind == :impossible and reporting.names(result, card, history, conflict.later)

  Conflict { earlier, later } = conflict
  (earliest, latest) = (bound_text(first, 1, 1), bound_text(last, 12, 31))
  impossible(
    "{describe(history, later)} ({latest} at the latest) can't follow "
      + "{describe(history, earlier)} ({earliest} at the earliest)",
    [history.event_id(card, earlier), history.event_id(card, later)],
    history.quotes_for(earlier) + history.quotes_for(later),
  )
}

fn conflict_finding(card: Card, history: History, conflict: Conflict) -> Finding {
  claim result.kind == :impossible and reporting.names(result, card, history, conflict.later)

  first = history.date(conflict.earlier).written.earliest
  order_finding(card, history, conflict, first, history.date(conflict.later).written.latest)
}

fn early_start_finding(card: Card, history: History, start: EarlyStart) -> Finding {
  claim result.kind == :impossible and reporting.names(result, card, history, :start(start.entry))

  conflict = Conflict { earlier: :making, later: :start(start.entry) }
  last = history.date(start.shown_by).written.latest
  order_finding(card, history, conflict, history.making.last_stage(), last)
}

// A date that's out of order is reported once, though it may also be before a stage of the making.
fn sequence_findings(card: Card, history: History) -> List<Finding> {
  claim every finding in result { finding.kind == :impossible }
  claim reporting.has_the_conflicts(result, card, history)
  claim reporting.has_the_early_starts(result, card, history)
  claim result.is_empty() == chronology.is_possible(history.making, history.entries)

  conflicts = history.conflicts()
  others =
    history.early_starts.filter(start => not conflicts.any(each => each.later == start.shown_by))
  conflicts.map(conflict => conflict_finding(card, history, conflict))
    + others.map(start => early_start_finding(card, history, start))
}

// Nobody has a part in an event before they're born, and few have one after they die.
fn lifetime_finding(
  card: Card,
  history: History,
  occasion: Occasion,
  party: Party,
  quote: Quote,
  may_follow_death: Bool = false,
) -> Finding? {
  claim (result is not none)
    == reporting.is_outside_life(history, occasion, party, may_follow_death)
  claim if result is some(finding) { reporting.blames(finding, card, history, occasion, quote) }

  :named(name) = party else return none
  life = (try name.life).range()
  date = history.date(occasion).range
  is_outside = if may_follow_death { date.is_before(life) } else { date.is_apart_from(life) }
  if not is_outside { return none }

  impossible(
    "{describe(history, occasion)} is outside the lifetime of {name.text}",
    [history.event_id(card, occasion)],
    [quote] + history.quotes_for(occasion),
  )
}

fn maker_findings(card: Card, history: History, maker: Statement<Maker>) -> List<Finding> {
  claim result.is_empty() == not reporting.is_outside_makers_life(history, maker)
  claim every finding in result {
    reporting.blames(finding, card, history, :making, maker.quote)
  }

  if maker.certainty is :rejected { return [] }
  var findings = List<Finding>()
  if lifetime_finding(card, history, :making, maker.value.party, maker.quote) is some(finding) {
    findings.push(finding)
  }

  // A workshop or a copyist may outlive the master.
  master = maker.value.relation?.of else return findings
  finding = lifetime_finding(card, history, :making, master, maker.quote, may_follow_death: true)
  findings.push(finding else return findings)
  findings
}

// Returns the name of `other`, if they were born after `party` died.
fn born_after(party: Party, other: Party?) -> Name? {
  claim (result is not none) == parties.died_before_birth(party, other)

  some(:named(name)) = other else return none
  if (try party.life()).died.is_before((try name.life).born) { name } else { none }
}

fn named_as_born_after(party: Party, entry: Entry) -> Name? {
  claim (result is not none) == reporting.names_one_born_after(entry, party)

  :holding(holding) = entry.content else return none
  born_after(party, holding.owner?.party)
    else born_after(party, holding.giver?.party)
    else born_after(party, holding.dealer?.party)
}

// Finds someone who was alive by the clause's event, but born after `party` died, with their
// clause.
fn find_born_after(history: History, at: Size, party: Party) -> (Name, Quote)? {
  require at < history.entries.size
  claim (result is not none) == reporting.dies_too_soon(history, at, party)

  if party.life() is none { return none }
  if history.arrival(at) is :order(_) {
    return (try named_as_born_after(party, history.entries[at]), history.entries[at].quote)
  }

  for entry in history.entries[..at + 1] {
    if named_as_born_after(party, entry) is some(name) { return (name, entry.quote) }
  }

  for maker in history.making.makers {
    if maker.certainty is :rejected { continue }
    later = born_after(party, maker.value.party) else born_after(party, maker.value.relation?.of)
    if later is some(name) { return (name, maker.quote) }
  }

  none
}

// An event with no date of its own is still no earlier than the births of those before it.
fn early_death_finding(card: Card, history: History, at: Size, party: Party) -> Finding? {
  require at < history.entries.size
  claim (result is not none) == reporting.dies_too_soon(history, at, party)
  claim if result is some(finding) {
    reporting.blames(
      finding,
      card,
      history,
      fidelity.arrival(history, at),
      history.entries[at].quote,
    )
  }

  (other, quote) = try find_born_after(history, at, party)
  :named(name) = party else panic("only a name has life dates")
  impossible(
    "{describe(history, history.arrival(at))} is outside the lifetime of {name.text}, "
      + "who died before {other.text} was born",
    [history.event_id(card, history.arrival(at))],
    [quote, history.entries[at].quote],
  )
}

fn clause_findings(card: Card, history: History, at: Size) -> List<Finding> {
  require at < history.entries.size
  claim result.is_empty() == not reporting.is_outside_clauses_life(history, at)
  claim every finding in result {
    reporting.blames(
      finding,
      card,
      history,
      fidelity.arrival(history, at),
      history.entries[at].quote,
    )
  }

  holding = history.holding(at) else return []
  parts = [
    (holding.owner?.party, false),
    (holding.giver?.party, holding.may_follow_death()),
    (holding.dealer?.party, false),
  ]

  var findings = List<Finding>()
  for (named, may_follow_death) in parts {
    party = named else continue
    quote = history.entries[at].quote
    var finding =
      lifetime_finding(card, history, history.arrival(at), party, quote, may_follow_death)
    if finding is none and not may_follow_death {
      finding = early_death_finding(card, history, at, party)
    }

    findings.push(finding else continue)
  }

  findings
}

fn add_new(edit findings: List<Finding>, more: [Finding]) {
  claim every finding: Finding {
    findings.has(finding) == ((old findings).has(finding) or more.has(finding))
  }

  claim findings.is_empty() == ((old findings).is_empty() and more.is_empty())

  for finding in more { findings.push_unique(finding) }
}

fn lifetime_findings(card: Card, history: History) -> List<Finding> {
  claim every finding in result { finding.kind == :impossible }
  claim reporting.has_the_lifetimes(result, card, history)
  claim if not result.is_empty() { reporting.is_outside_any_life(history) }

  var findings = List<Finding>()
  for at, maker in history.making.makers {
    invariant every done in history.making.makers[..at] {
      reporting.has_makers_life(findings, card, history, done)
    }

    // A master may also be one of the makers.
    add_new(edit findings, maker_findings(card, history, maker))
  }

  for at in 0..history.entries.size {
    invariant every done in 0..at { reporting.has_clauses_lives(findings, card, history, done) }

    findings.append(clause_findings(card, history, at))
  }

  findings
}

fn disagreement_finding(card: Card, history: History) -> Finding? {
  if not history.making.range(:maker).is_apart_from(history.making.range(:date)) { return none }
  impossible(
    "the maker note and the date column give different dates for the making",
    [making_id(card)],
    history.quotes_for(:making),
  )
}

fn unparsed(quote: Quote, reason: Str) -> Finding {
  Finding { kind: :unparsed, message: reason, events: [], quotes: [quote] }
}

fn unparsed_findings(history: History) -> List<Finding> {
  claim every finding in result { finding.kind == :unparsed }
  claim reporting.has_the_unparsed(result, history)

  var findings = history.making.unread.map(unread => unparsed(unread.quote, unread.reason))
  for entry in history.entries {
    if entry.content is :unread(reason) { findings.push(unparsed(entry.quote, reason)) }
  }

  findings
}

pub fn findings_for(card: Card, history: History) -> List<Finding> {
  claim reporting.has_the_unparsed(result, history)
  claim reporting.has_the_conflicts(result, card, history)
  claim reporting.has_the_early_starts(result, card, history)
  claim reporting.has_the_lifetimes(result, card, history)
  claim result.any(finding => finding.kind is :impossible) == reporting.is_impossible(history)
  claim reporting.has_the_gaps(result, card, history)

  var findings = unparsed_findings(history)
  if disagreement_finding(card, history) is some(finding) { findings.push(finding) }
  findings.append(lifetime_findings(card, history))
  findings.append(sequence_findings(card, history))
  findings + history.gaps.map(gap => gap_finding(card, history, gap))
}
