// What has to be reported about a card, in the words of NOTES.md. These are the terms of the claims
// on its findings, and none of them runs.
import ./catalog { Card, Quote }
import ./chronology
import ./fidelity { id_for }
import ./findings { Finding }
import ./history { History, Occasion }
import ./provenance { Gap }

pub spec fn names(finding: Finding, card: Card, found: History, occasion: Occasion) -> Bool {
  any id in finding.events { id.bytes == id_for(card, found, occasion) }
}

// The finding names the event after the gap, and quotes both sides and all that lies between.
pub spec fn reports_gap(finding: Finding, card: Card, found: History, gap: Gap) -> Bool {
  finding.kind == :gap
    and finding.reason == gap.reason
    and (if gap.before is some(at) { names(finding, card, found, fidelity.arrival(found, at)) })
    and every at in 0..found.entries.size {
      if gap.after == at or gap.skips(at) or gap.before == at {
        finding.quotes.has(found.entries[at].quote)
      }
    }
}

pub spec fn has_the_gaps(findings: [Finding], card: Card, found: History) -> Bool {
  (every gap in found.gaps {
    any finding in findings { reports_gap(finding, card, found, gap) }
  })
    and every finding in findings {
      if finding.kind == :gap {
        any gap in found.gaps { reports_gap(finding, card, found, gap) }
      }
    }
}

spec fn is_unparsed(found: History, quote: Quote) -> Bool {
  (any unread in found.making.unread { unread.quote == quote })
    or any entry in found.entries { entry.content is :unread(_) and entry.quote == quote }
}

pub spec fn has_the_unparsed(findings: [Finding], found: History) -> Bool {
  every quote: Quote {
    is_unparsed(found, quote)
      == any finding in findings { finding.kind == :unparsed and finding.quotes.has(quote) }
  }
}

// Each occasion that's dated before one that it has to follow is called impossible.
pub spec fn has_the_conflicts(findings: [Finding], card: Card, found: History) -> Bool {
  every earlier: Occasion {
    every later: Occasion {
      if chronology.is_out_of_order(found.making, found.entries, earlier, later) {
        any finding in findings {
          finding.kind == :impossible and names(finding, card, found, later)
        }
      }
    }
  }
}
