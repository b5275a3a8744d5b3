import ./certainty { Certainty }
import ./dates { Date }
import ./samples { sample_phrases }

// Joins the clauses with " ; " where a semicolon was, and with " | " at any other break.
fn divided(text: Str) -> Text {
  var shown = ""
  for at, clause in split(sample_phrases(), text, :provenance) {
    if at > 0 {
      shown.add(if clause.follows_semicolon { " ; " } else { " | " })
    }

    shown.add(text[clause.span.start..clause.span.end])
  }

  shown
}

fn certainty_of(text: Str) -> Certainty { split(sample_phrases(), text, :maker)[0].certainty() }

test "semicolons and full stops end clauses" {
  expect divided(" Mary Hale;sold to Ann Orr. Edith Vane. ")
    == "Mary Hale ; sold to Ann Orr | Edith Vane"
  expect divided(" Mary Hale;sold to Orr. Edith Vane. ") == "Mary Hale ; sold to Orr. Edith Vane"
  expect divided(each("Hale;; Orr", "Hale.; Orr", "Hale;. Orr")) == "Hale | Orr"
  expect divided(" . ; ") == ""
}

test "an abbreviation's full stop ends a clause only if a new sentence follows" {
  note =
    each("Mrs. A. J.-L. Hale, c. 1820", "attrib. Jan Steen", "Orr & Co. Ltd., lot 4", "1950.12")
  expect divided(note) == note
  expect divided("Orr & Co. Mary Hale") == "Orr & Co. | Mary Hale"
  expect divided("Orr & Co.; sold to Hale") == "Orr & Co. ; sold to Hale"
  expect divided("Henry V. Bought from Orr") == "Henry V. | Bought from Orr"
}

test "a line break ends a clause that could end there" {
  expect divided("Mary Hale, London\nJohn Orr") == "Mary Hale, London | John Orr"
  expect divided(each("Hale;\nsold to Orr", "Hale\n; sold to Orr")) == "Hale ; sold to Orr"
  expect divided("Ann Le\nsold to Orr") == "Ann Le | sold to Orr"
  expect divided("possibly\nJohn Orr,\nLondon") == "possibly\nJohn Orr,\nLondon"
}

test "a comma ends a clause where a new owner clearly follows" {
  expect divided("Mary Hale, about 1820, and by descent to her son, and sold to Orr")
    == "Mary Hale, about 1820 ; and by descent to her son ; and sold to Orr"
  expect divided("Mary Hale, thence by descent to her son")
    == "Mary Hale ; thence by descent to her son"

  note = each("Eastwick Museum, bought by John Orr", "from Mary Hale, by descent to her son")
  expect divided(note) == note
  expect split(sample_phrases(), "possibly Mary Hale, by descent to her son", :provenance)
      .map(clause => clause.certainty())
    == [Certainty.possible, :possible]
}

test "a comma or an abbreviation's full stop ends a clause straight before a whom phrase" {
  expect divided("Mary Hale, Bath{each(", ", ",\n", "\n, ")}from whom bought, by whom sold")
    == "Mary Hale, Bath ; from whom bought ; by whom sold"
  expect divided("Mary Hale, by whom sold to Orr, and sold to Vane")
    == "Mary Hale ; by whom sold to Orr ; and sold to Vane"
  expect divided("Orr & Co. from whom") == "Orr & Co. | from whom"

  note = each(
    "Hale from whom",
    "Hale, and from whom",
    "Hale, prob. by whom sold",
    "Hale, by whom purchased",
  )
  expect divided(note) == note
}

test "a clause is as doubtful as its most doubtful word" {
  expect certainty_of("Jan Steen, Leiden, about 1660") == :certain
  expect certainty_of("Purportedly Jan Steen") == :unconfirmed
  expect certainty_of(each("Jan Steen (?)", "?Jan Steen", "probably Jan Steen, 1660?")) == :possible
  expect certainty_of("formerly attributed to Jan Steen") == :rejected
}

test "only spaces and dividing marks lie between clauses" (note: Text) {
  var between = "", at = 0
  for clause in split(sample_phrases(), note, :provenance) {
    between.add(note[at..clause.span.start])
    at = clause.span.end
  }

  between.add(note[at..])
  expect between.chars.all(c => c.is_space() or c is ';' | '.' | ',')
}

fn dates_in(text: Str) -> List<Date> {
  split(sample_phrases(), text, :maker)
    .flat_map(clause => clause.tokens)
    .filter_map(token => if token.kind is :date(date) { date } else { none })
}

test "no phrase takes the word that limits a date" {
  date = each("1670", "about 1670", "the late 17th century", "May 1670")
  var tried = 0
  for row in samples.phrase_list.lines() {
    (phrase, rest) = row.cut(',')
    last_word = phrase.cut_last(' ').1 else continue
    if last_word is not ("by" | "after" | "from") or rest?.starts_with("date-") == true { continue }
    expect dates_in("{phrase} {date}") == dates_in("{last_word} {date}")
    expect split(sample_phrases(), "{phrase} May Morris", :maker)[0].tokens[0].span.end
      == phrase.size
    tried += 1
  }

  expect tried > 20
}
