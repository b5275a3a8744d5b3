// The old catalog's cards, and exact quotations from them.
import csv
import json { Json }

// The columns that hold wording to be parsed.
pub type Field is Json = maker | date | provenance

pub data Card is Json {
  id: Text,
  maker: Text = "",
  date: Text = "",
  provenance: Text = "",
  other_columns: Map<Text, Text> = Map(),
}

pub fn Card.note(self, field: Field) -> Str {
  match field {
    :maker => @maker
    :date => @date
    :provenance => @provenance
  }
}

// A stretch of a note, in bytes. `end` is just past its last byte.
pub data Span { start: Size, end: Size }

pub fn Span.through(self, last: Span) -> Span { Span { start: @start, end: last.end } }

// Other modules can't build or change a Quote, so its text always comes from `Card.quote`.
pub type Quote {
  pub readonly field: Field,
  pub readonly start: Size,
  pub readonly end: Size,
  pub readonly text: Text,
}

pub Quote is Json

pub fn Card.quote(self, field: Field, span: Span) -> Quote {
  claim result.field == field and result.start == span.start and result.end == span.end
  claim result.is_from(self)

  text = @note(field).slice(span.start, span.end) else panic("a span lies between characters")
  Quote { field, start: span.start, end: span.end, text }
}

// The card has exactly this text, at the place that the quote gives.
pub spec fn Quote.is_from(self, card: Card) -> Bool {
  note = match @field {
    :maker => card.maker.bytes
    :date => card.date.bytes
    :provenance => card.provenance.bytes
  }

  @start <= @end <= note.size and @text.bytes == note[@start..@end]
}

// Why a whole catalog or phrase list can't be used.
pub data BadTable { message: Text }

// Calls `handle` for each row of a CSV table that isn't blank. Headings are read in lower case.
pub fn each_row(
  text: Str,
  required: [Str],
  handle: fn(csv.Reader) fails BadTable,
  names_blank_headings: Bool = false,
) {
  {
    var rows = csv.named_reader(text, ',')
    rows.rename_columns(name => name.trim().lower_ascii())
    for name in required {
      if not rows.names.any(heading => heading == name) {
        fail BadTable { message: "there's no \"{name}\" column" }
      }
    }

    if names_blank_headings { check_blank_headings(rows.names) }
    while rows.next() {
      if not rows.row.all(cell => cell.is_blank()) { handle(rows) }
    }
  } catch csv.ParseError(e) {
    fail BadTable { message: "{e}" }
  }
}

fn name_for_blank_heading(at: Size) -> Text { "column {at + 1}" }

fn check_blank_headings(headings: [Text]) {
  written = Set.of(headings)
  for at, heading in headings {
    name = name_for_blank_heading(at)
    if heading.is_empty() and written.has(name) {
      fail BadTable {
        message: "two columns have the same name, since a blank heading is \"{name}\"",
      }
    }
  }
}

pub fn read_cards(text: Str) -> List<Card> {
  var cards = List<Card>(), lines_by_id = Map<Text, Int>()
  each_row(text, ["id", "maker", "provenance"], row => {
    card = card_in(row)
    if card.id.is_empty() {
      fail BadTable { message: "line {row.line}: the id is blank" }
    }

    if lines_by_id.get(card.id) is some(first) {
      fail BadTable { message: "line {row.line}: the id \"{card.id}\" is also on line {first}" }
    }

    lines_by_id[card.id] = row.line
    cards.push(card)
  }, names_blank_headings: true)

  cards
}

fn card_in(row: csv.Reader) -> Card {
  var card = Card { id: "" }
  for at, name in row.names {
    cell = row.row[at]
    match name {
      "id" => card.id = cell.trim()
      "maker" => card.maker = cell
      "date" => card.date = cell
      "provenance" => card.provenance = cell
      "" => if not cell.is_empty() { card.other_columns[name_for_blank_heading(at)] = cell }
      else => card.other_columns[name] = cell
    }
  }

  card
}
