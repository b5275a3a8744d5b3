// What has to be reported about a card, in the words of NOTES.md. These are the terms of the claims
// on its findings, and none of them runs.
import ./catalog { Card, Quote }
import ./chain { Gap }
import ./chronology
import ./fidelity { id_for }
import ./findings { Finding }
import ./history { History, Occasion }
import ./makers { Maker }
import ./making { Statement }
import ./parties { Party, died_before_birth }
import ./provenance { Entry }

pub spec fn names(finding: Finding, card: Card, history: History, occasion: Occasion) -> Bool {
  any id in finding.events { id.bytes == id_for(card, history, occasion) }
}

// The finding names the event after the gap, and quotes both sides and all that lies between.
pub spec fn reports_gap(finding: Finding, card: Card, history: History, gap: Gap) -> Bool {
  finding.kind == :gap
    and finding.reason == gap.reason
    and (if gap.before is some(at) { names(finding, card, history, fidelity.arrival(history, at)) })
    and every at in 0..history.entries.size {
      if gap.after == at or gap.skips(at) or gap.before == at {
        finding.quotes.has(history.entries[at].quote)
      }
    }
}

pub spec fn has_the_gaps(findings: [Finding], card: Card, history: History) -> Bool {
  (every gap in history.gaps {
    any finding in findings { reports_gap(finding, card, history, gap) }
  })
    and every finding in findings {
      if finding.kind == :gap {
        any gap in history.gaps { reports_gap(finding, card, history, gap) }
      }
    }
}

spec fn is_unparsed(history: History, quote: Quote) -> Bool {
  (any unread in history.making.unread { unread.quote == quote })
    or any entry in history.entries { entry.content is :unread(_) and entry.quote == quote }
}

pub spec fn has_the_unparsed(findings: [Finding], history: History) -> Bool {
  every quote: Quote {
    is_unparsed(history, quote)
      == any finding in findings { finding.kind == :unparsed and finding.quotes.has(quote) }
  }
}

// Each occasion that's dated before one that it has to follow is called impossible.
pub spec fn has_the_conflicts(findings: [Finding], card: Card, history: History) -> Bool {
  every earlier: Occasion {
    every later: Occasion {
      if chronology.is_out_of_order(history.making, history.entries, earlier, later) {
        any finding in findings {
          finding.kind == :impossible and names(finding, card, history, later)
        }
      }
    }
  }
}

// Each acquisition or ownership that begins before a stage of the making is called impossible.
pub spec fn has_the_early_starts(findings: [Finding], card: Card, history: History) -> Bool {
  every at in 0..history.entries.size {
    if chronology.begins_too_soon(history.making, history.entries, at) {
      any finding in findings {
        finding.kind == :impossible
          and (names(finding, card, history, :start(at)) or names(finding, card, history, :end(at)))
      }
    }
  }
}

// The occasion's narrowed range is wholly before the party's birth, or wholly after their death.
pub spec fn is_outside_life(
  history: History,
  occasion: Occasion,
  party: Party?,
  may_follow_death: Bool,
) -> Bool {
  opaque
  if not chronology.is_occasion(history.entries, occasion) { return false }
  some(:named(name)) = party else return false
  life = name.life else return false
  range = history.date(occasion).range
  (range.latest is some(latest) and life.born.earliest is some(born) and latest < born)
    or (not may_follow_death
      and range.earliest is some(earliest)
      and life.died.latest is some(died)
      and died < earliest)
}

// A workshop, a follower or a copyist may outlive the master. A rejected maker isn't judged.
pub spec fn is_outside_makers_life(history: History, maker: Statement<Maker>) -> Bool {
  maker.certainty != :rejected
    and (is_outside_life(history, :making, maker.value.party, false)
      or is_outside_life(history, :making, maker.value.relation?.of, true))
}

pub spec fn names_one_born_after(entry: Entry, party: Party?) -> Bool {
  entry.content is :holding(holding)
    and (died_before_birth(party, holding.owner?.party)
      or died_before_birth(party, holding.giver?.party)
      or died_before_birth(party, holding.dealer?.party))
}

// The party died before the birth of someone in this clause, in an earlier one or in the making. An
// order comes before all of the others.
pub spec fn dies_too_soon(history: History, at: Size, party: Party?) -> Bool {
  opaque
  some(entry) = history.entries.get(at) else return false
  if chronology.is_commissioned(history.entries, at) { return names_one_born_after(entry, party) }
  (any earlier in 0..=at { names_one_born_after(history.entries[earlier], party) })
    or any maker in history.making.makers {
      maker.certainty != :rejected
        and (died_before_birth(party, maker.value.party)
          or died_before_birth(party, maker.value.relation?.of))
    }
}

// Only a descent, an inheritance, a bequest or an estate sale may follow its giver's death.
pub spec fn is_outside_clauses_life(history: History, at: Size) -> Bool {
  some(:holding(holding)) = history.entries.get(at)?.content else return false
  occasion = fidelity.arrival(history, at)
  may_follow_death = holding.is_to_heir_or_from_estate()
  is_outside_life(history, occasion, holding.owner?.party, false)
    or is_outside_life(history, occasion, holding.giver?.party, may_follow_death)
    or is_outside_life(history, occasion, holding.dealer?.party, false)
    or dies_too_soon(history, at, holding.owner?.party)
    or (not may_follow_death and dies_too_soon(history, at, holding.giver?.party))
    or dies_too_soon(history, at, holding.dealer?.party)
}

pub spec fn blames(
  finding: Finding,
  card: Card,
  history: History,
  occasion: Occasion,
  clause: Quote,
) -> Bool {
  opaque
  finding.kind == :impossible
    and names(finding, card, history, occasion)
    and finding.quotes.has(clause)
}

pub spec fn has_makers_life(
  findings: [Finding],
  card: Card,
  history: History,
  maker: Statement<Maker>,
) -> Bool {
  if is_outside_makers_life(history, maker) {
    any finding in findings { blames(finding, card, history, :making, maker.quote) }
  }
}

pub spec fn has_clauses_lives(findings: [Finding], card: Card, history: History, at: Size) -> Bool {
  if is_outside_clauses_life(history, at) {
    any finding in findings {
      blames(finding, card, history, fidelity.arrival(history, at), history.entries[at].quote)
    }
  }
}

// Each event that's wholly outside a life is called impossible, with the clause that gives the
// life.
pub spec fn has_the_lifetimes(findings: [Finding], card: Card, history: History) -> Bool {
  (every maker in history.making.makers { has_makers_life(findings, card, history, maker) })
    and every at in 0..history.entries.size { has_clauses_lives(findings, card, history, at) }
}

// The maker note and the date column leave no day for the making.
pub spec fn do_notes_disagree(history: History) -> Bool {
  history.making.range(:maker).is_apart_from(history.making.range(:date))
}

pub spec fn is_outside_any_life(history: History) -> Bool {
  (any maker in history.making.makers { is_outside_makers_life(history, maker) })
    or any at in 0..history.entries.size { is_outside_clauses_life(history, at) }
}

// These are the only grounds for calling anything on a card impossible.
pub spec fn is_impossible(history: History) -> Bool {
  not chronology.is_possible(history.making, history.entries)
    or do_notes_disagree(history)
    or is_outside_any_life(history)
}
