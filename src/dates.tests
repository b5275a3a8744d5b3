import time
import ./samples { sample_phrases }

// Returns none unless all of the text is one date.
fn date_of(text: Str) -> Date? {
  written = words.split(text)
  found = try find_date(sample_phrases(), written, 0, :provenance)
  if found.end == written.size { found.meaning } else { none }
}

fn moment_of(text: Str) -> Range? { date_of(text)?.moment() }

test "years, decades and centuries" {
  expect moment_of("1820") == years(1820, 1820)
  expect moment_of(each("1820s", "the 1820's")) == years(1820, 1829)
  expect moment_of("1800s") == years(1800, 1899)
  expect moment_of(each("19th century", "19th-century", "nineteenth cent.")) == years(1800, 1900)
  expect moment_of("mid-19th century") == years(1830, 1870)
  expect moment_of("first half of the 19th century") == years(1800, 1850)
  expect moment_of("late 1820s") == years(1825, 1829)
  expect moment_of("early 1820") == years(1820, 1820)
}

test "months and days" {
  expect moment_of(each("12 May 1901", "May 12, 1901", "12th May, 1901", "1901-05-12"))
    == Range { earliest: 1901_05_12, latest: 1901_05_12 }
  expect moment_of("Feb. 1904") == Range { earliest: 1904_02_01, latest: 1904_02_29 }
}

test "every day of the calendar is read as itself, and no other day is read" {
  year = each(1900, 1904, 1905, 2000)
  list = sample_phrases()
  for month in 0..=13 {
    for day in 0..=32 {
      text = "{year}-{month.zero_pad(2)}-{day.zero_pad(2)}"
      range = find_date(list, words.split(text), 0, :provenance)?.meaning.moment()
      expected = time.Date.of(year, month, day).map(date => "{date}")
      expect range?.earliest.map(days.iso_text) == expected
      expect range?.latest.map(days.iso_text) == expected
    }
  }
}

test "a date with one end leaves the other open" {
  expect moment_of(each("since 1820", "after 1820", "after 1820 or 1830"))
    == Range { earliest: 1820_01_01 }
  expect moment_of(each("until 1830", "before 1830", "1820 or before 1830"))
    == Range { latest: 1830_12_31 }
  expect date_of("after 1820")?.form == :limit(Range { earliest: 1820_01_01 })
}

test "a vague date stays vague" {
  expect date_of(each("about 1820", "c.1820", "c1820", "Circa 1820", "about May 1820"))
    == Date { form: :around(years(1815, 1825)), is_approximate: true }
  expect date_of("about 1820-25")
    == Date { form: :period(years(1815, 1825), years(1820, 1830)), is_approximate: true }
  expect date_of(each("by 1820", "before 1820"))
    == Date { form: :limit(Range { latest: 1820_12_31 }) }
  expect moment_of("after about 1820") == Range { earliest: 1815_01_01 }
  expect moment_of("n.d.") == Range {}
}

test "a pair of dates is one moment or a period" {
  expect date_of(
    each(
      "between 1820 and 1825",
      "between 1820-25",
      "1820/5",
      "1820 or 1825",
      "after 1820 and before 1825",
    )
  ) == Date { form: :around(years(1820, 1825)) }
  expect date_of(each("1820–25", "from 1820 to 1825"))?.form
    == :period(years(1820, 1820), years(1825, 1825))
  expect date_of("until 1870-75")?.form == :until(years(1870, 1875))
  expect date_of("since 1870")?.form == :since(years(1870, 1870))
  expect moment_of("1790-19th century") == years(1790, 1900)
  expect moment_of("late 18th-early 19th century") == years(1760, 1840)
}

test "at least is by at a start, and after at an end" {
  expect date_of(each("at least 1920", "since at least 1920", "by at least 1920"))
    == date_of("by 1920")
  expect date_of("since 1915 or at least 1920")?.form == :since(Range { latest: 1920_12_31 })
  expect date_of("until at least 1920")?.form == :until(Range { earliest: 1920_01_01 })
  expect moment_of("between 1900 and at least 1920") == Range { earliest: 1900_01_01 }
  expect moment_of("b. at least 1920") == Range { latest: 1920_12_31 }
  expect moment_of("d. at least 1920") == Range { earliest: 1920_01_01 }
}

test "a list that gives at least the meaning of after is still obeyed" {
  list = phrases.read_phrases("phrase,kind,value\nuntil,date-until,\nat least,date-after,\n")
  expect find_date(list, words.split("until at least 1920"), 0, :provenance)?.meaning
    == date_of("until at least 1920")
}

test "ancient dates" {
  expect moment_of("500-450 BC") == years(-499, -449)
  expect moment_of("5th or 4th century B.C.") == years(-499, -299)
  expect moment_of("early 5th century BC") == years(-499, -459)
  expect moment_of("30 BC-AD 14") == years(-29, 14)
  expect moment_of("AD 50-70") == years(50, 70)
  expect moment_of("200000 BC") == years(-199_999, -199_999)
}

test "what isn't a date isn't guessed at" {
  expect date_of(each("45", "221", "18200", "0000", "1825s", "19th", "1820x", "May", "May, 1901"))
    is none
  expect date_of(each("30 February 1901", "1901-13-01", "1850-1820", "1820-05", "between 1820"))
    is none
  expect date_of("99999999999999999999 BC") is none
  expect date_of(each("1901-5-12", "AD 50-20 BC", "1820 or 900", "18th or 1820")) is none
}

table Piece | text: Str {
  year      | "1820"
  short     | "25"
  decade    | "1830s"
  ordinal   | "5th"
  century   | "century"
  about     | "about"
  late      | "late"
  before    | "before"
  after     | "after"
  at_least  | "at least"
  since     | "since"
  between   | "between"
  until     | "until"
  either    | "or"
  dash      | "-"
  month     | "May"
  bc        | "BC"
  ad        | "AD"
}

test "a date that's read always allows some day" (pieces: List<Piece>) {
  written = words.split(pieces.map(piece => piece.text).join(" "))
  list = sample_phrases()
  for start in 0..written.size {
    if find_date(list, written, start, :provenance) is some(found) {
      expect start < found.end <= written.size
      expect not found.meaning.moment().is_empty()
    }
  }
}

test "a shortened year isn't put a century or a decade early" {
  expect date_of(each("by 1898-02", "by 1899/00", "1890s-00s", "c. 1829-1", "by 1900-1850")) is none
}

test "a shortened year means what the whole one does, or else isn't read" {
  lead = each("", "about ", "by ", "after ", "from at least ", "until ", "between ")
  joiner = each("-", "/", " or ")
  for first in [1820, 1829, 1890, 1898, 1899] {
    for last in first..first + 12 {
      unit = if first % 10 == 0 and last % 10 == 0 { "s" } else { "" }
      whole = date_of("{lead}{first}{unit}{joiner}{last}{unit}")
      expect whole is not none
      for (digits, size) in [(1, 10), (2, 100)] {
        if last - first >= size or (digits == 1 and unit == "s") { continue }
        short = date_of("{lead}{first}{unit}{joiner}{(last % size).zero_pad(digits)}{unit}")
        expect short == if first / size == last / size { whole } else { none }
      }
    }
  }
}

test "a period that's written backwards isn't read, however vague its ends are" {
  qualifiers: [Str; 5] = ["", "about", "by", "after", "at least"]
  expect date_of("{each(qualifiers)} 1900 - {each(qualifiers)} {each(1850, 1899)}") is none
}

test "two vague guesses may come in either order" {
  expect moment_of(each("c. 1830 or 1825", "c. 1825 or 1830")) == years(1820, 1835)
}
