// The report for people: each card's findings, the names that the phrase list lacks, and totals.
import printf
import unicode
import ./directory { Directory }
import ./findings { Kind }
import ./records { ObjectRecord }

pub type Report { text: Text = "", cards: Int = 0, events: Int = 0, kinds: Map<Kind, Int> = Map() }

pub fn Report.new() -> Report { Report {} }

// A card's wording mustn't be able to start a line of the report, or to control the terminal.
fn one_line(text: Str) -> Text { printf.replace_control_chars(unicode.words(text).join(" ")) }

pub fn Report.add(edit self, object: ObjectRecord) {
  @cards += 1
  @events += object.events.size
  if object.findings.is_empty() { return }

  @text.add("{one_line(object.id)}\n")
  for finding in object.findings {
    @kinds.increment(finding.kind)
    @text.add("  {finding.kind.name}: {one_line(finding.message)}\n")
    for quote in finding.quotes {
      @text.add("    {quote.field.name}: \"{one_line(quote.text)}\"\n")
    }
  }

  @text.push('\n')
}

fn Report.count(self, kind: Kind) -> Int { @kinds.get(kind) else 0 }

// A gap is a fact about the object's history. The other findings are faults that can be mended.
pub fn Report.has_faults(self) -> Bool { @count(:impossible) + @count(:unparsed) > 0 }

pub fn Report.finish(self, links: Directory) -> Text {
  var unlisted = ""
  for party in links.parties() {
    if party.name is some(name) and not party.is_listed {
      unlisted.add("  party: {one_line(name)}\n")
    }
  }

  for place in links.places() {
    if not place.is_listed { unlisted.add("  place: {one_line(place.name)}\n") }
  }

  if not unlisted.is_empty() {
    unlisted = "Names that aren't in the phrase list\n{unlisted}\n"
  }

  totals = [
    @cards.with_noun("card", "cards"),
    @events.with_noun("event", "events"),
    @count(:gap).with_noun("gap", "gaps"),
    @count(:impossible).with_noun("impossible sequence", "impossible sequences"),
    @count(:unparsed).with_noun("unparsed phrase", "unparsed phrases"),
  ]

  "{@text}{unlisted}{totals.join(", ")}\n"
}
