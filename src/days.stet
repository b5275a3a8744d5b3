// Days, and ranges of days whose ends may be unknown.

// A day written as one number, such as 1820_05_31, so that earlier days are smaller. The years are
// astronomical: 0 is 1 BC, and -1 is 2 BC.
pub type Day = Int

pub fn day_of(year: Int, month: Int, day: Int) -> Day { year * 10_000 + month * 100 + day }

pub fn year_of(day: Day) -> Int { day.floor_div(10_000) }

pub fn days_in_month(year: Int, month: Int) -> Int {
  is_leap_year = year % 4 == 0 and (year % 100 != 0 or year % 400 == 0)
  match month {
    2 => if is_leap_year { 29 } else { 28 }
    4 | 6 | 9 | 11 => 30
    else => 31
  }
}

// Writes a day as ISO 8601 does.
pub fn iso_text(day: Day) -> Text {
  year = year_of(day)
  month_and_day = day.floor_mod(10_000)
  sign = if year < 0 { "-" } else if year > 9999 { "+" } else { "" }
  month = month_and_day / 100
  "{sign}{year.abs().zero_pad(4)}-{month.zero_pad(2)}-{(month_and_day % 100).zero_pad(2)}"
}

// The days on which something may have happened, including both ends.
pub data Range { earliest: Day? = none, latest: Day? = none }

pub fn years(first: Int, last: Int) -> Range {
  Range { earliest: day_of(first, 1, 1), latest: day_of(last, 12, 31) }
}

pub spec fn Range.has(self, day: Day) -> Bool {
  (if @earliest is some(earliest) { earliest <= day })
    and (if @latest is some(latest) { day <= latest })
}

// Every day of this range comes before every day of the other.
pub fn Range.is_before(self, other: Range) -> Bool {
  @latest is some(latest) and other.earliest is some(earliest) and latest < earliest
}

pub fn Range.is_empty(self) -> Bool { @is_before(self) }

pub fn Range.is_apart_from(self, other: Range) -> Bool {
  @is_before(other) or other.is_before(self)
}

// Every day of this range comes more than `count` years before every day of the other.
pub fn Range.is_years_before(self, other: Range, count: u8) -> Bool {
  @latest is some(latest)
    and other.earliest is some(earliest)
    and i128(earliest) - latest > day_of(count, 0, 0)
}

// The smallest range that covers both.
pub fn Range.joined_with(self, other: Range) -> Range {
  claim every day: Day {
    if @has(day) or other.has(day) { result.has(day) }
  }

  Range {
    earliest: if @earliest is some(a) and other.earliest is some(b) { min(a, b) } else { none },
    latest: if @latest is some(a) and other.latest is some(b) { max(a, b) } else { none },
  }
}

expect iso_text(1820_05_31) == "1820-05-31"
expect iso_text(day_of(-499, 12, 31)) == "-0499-12-31"

expect [0, 9999, 10_000].map(year => iso_text(day_of(year, 1, 1)))
  == ["0000-01-01", "9999-01-01", "+10000-01-01"]

expect [1900, 1904, 1905, 2000].map(year => days_in_month(year, 2)) == [28, 29, 28, 29]
