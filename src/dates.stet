// Reads dates as cataloguers write them, as ranges that are no narrower than the wording.
import ./catalog { Field }
import ./days { Range, day_of, days_in_month, years }
import ./phrases { DateMeaning, Found, Percent, Phrases }
import ./words { Word }

pub type Form =
  | around(Range)  // "1820", "about 1820" or "between 1820 and 1830"
  | limit(Range)   // "by 1820" or "after 1820"
  | since(Range)
  | until(Range)
  | period(Range, Range)  // "1820-1830"

pub type LifeEvent = birth | death

pub data Date {
  form: Form,
  is_approximate: Bool = false,
  marks: LifeEvent? = none,          // "d. 1860" is about a person, and not about the object
  is_year_pair: Bool = false,        // a period such as "1820-21", which may be one uncertain year
  has_role: Bool = false,            // "cast 1925" is a stage of the making
  part: (Percent, Percent)? = none,  // the "late" of "late 1900", whose range is the whole year
}

// When a single event, such as the making, happened.
pub fn Date.moment(self) -> Range {
  match @form {
    :around(range) | :limit(range) => range
    :since(range) => Range { earliest: range.earliest }
    :until(range) => Range { latest: range.latest }
    :period(first, last) => first.joined_with(last)
  }
}

// An `ordinal` is the "18th" of "18th or 19th century", which isn't a date by itself.
type Unit = year | decade | ordinal | century
type Era = bc | ad

// One date with its qualifiers, such as "before the late 1820s".
data Term {
  limit: DateMeaning? = none,
  slack: Int = 0,
  part: (Percent, Percent)? = none,
  unit: Unit = :year,
  number: Int = 0,
  digits: Int = 0,
  month: Int? = none,
  day: Int? = none,
  era: Era? = none,
}

data Number { value: Int, digits: Int, ending: Text }

type Cursor { phrases: read Phrases, words: [Word], field: Field, at: Size }

// Moves past the next phrase, and returns its meaning, if that's one that's wanted.
fn Cursor.accept(edit self, is_wanted: fn(DateMeaning) -> Bool) -> DateMeaning? {
  found = try @phrases.find_in_date(@words, @at)
  if not is_wanted(found.meaning) { return none }
  @at = found.end
  found.meaning
}

fn Cursor.skip(edit self, key: Str) -> Bool {
  is_there = @words.get(@at) is some(word) and word.key == key
  if is_there { @at += 1 }
  is_there
}

// True for a word that gives the date after it an open end, such as the "by" of "made by 1670".
pub fn is_limit(phrases: Phrases, words: [Word], at: Size) -> Bool {
  phrases.find_in_date(words, at)?.meaning is some(:before | :after | :since | :until)
}

fn Cursor.skip_filler(edit self) {
  found = @phrases.find(@words, @at) else return
  is_skipped = found.meaning.is_skipped_in(@field)
  if is_skipped and not is_limit(@phrases, @words, found.end - 1) { @at = found.end }
}

fn Cursor.number(self, ahead: Size = 0) -> Number? {
  word = try @words.get(@at + ahead)
  digits = word.key.bytes.find_where(byte => not byte.is_digit()) else word.key.size
  if not (1 <= digits <= 6) { return none }
  Number { value: try word.key[..digits].to_int(), digits, ending: word.key[digits..] }
}

fn Number.is_ordinal(self) -> Bool { @ending is "st" | "nd" | "rd" | "th" }

fn Cursor.day_of_month(edit self) -> Int? {
  number = try @number()
  if number.digits > 2 or not (number.ending.is_empty() or number.is_ordinal()) { return none }
  @at += 1
  number.value
}

// Reads what comes before the year in "12 May 1901", "May 12, 1901" or "May 1901".
fn Cursor.month_and_day(edit self, edit term: Term) {
  start = @at
  var day = @day_of_month()
  some(:month(month)) = @accept(meaning => meaning is :month(_)) else {
    @at = start
    return
  }

  if day is none { day = @day_of_month() }

  // Without a day, "May, 1901" could be the end of a name.
  if day is not none { _ = @skip(",") }
  term.month = month
  term.day = day
}

// Reads what comes after the year in "1901-05-12".
fn Cursor.iso_month_and_day(edit self, edit term: Term) {
  has_dashes = [0, 2].all(ahead => @words.get(@at + ahead) is some(word) and word.key == "-")
  if has_dashes and @number(1) is some(month) and @number(3) is some(day) {
    if [month, day].all(part => part.digits == 2 and part.ending.is_empty()) {
      term.month = month.value
      term.day = day.value
      @at += 4
    }
  }
}

fn Cursor.era(edit self) -> Era? {
  if (try @accept(meaning => meaning is :bc | :ad)) is :bc { :bc } else { :ad }
}

fn Cursor.term(edit self) -> Term? {
  var term = Term { limit: @accept(meaning => meaning is :before | :after | :at_least) }
  if term.limit == :before { _ = @accept(meaning => meaning is :at_least) }
  if @accept(meaning => meaning is :about(_)) is some(:about(slack)) { term.slack = slack }
  @skip_filler()
  if @accept(meaning => meaning is :part(_, _)) is some(:part(from, to)) { term.part = (from, to) }
  @month_and_day(edit term)
  term.era = @era()
  if @accept(meaning => meaning is :ordinal(_)) is some(:ordinal(number)) {
    term.unit = :ordinal
    term.number = number
  } else {
    number = try @number()
    @at += 1
    term.unit = match number.ending {
      "" => :year
      "s" | "'s" => :decade
      else => if number.is_ordinal() { :ordinal } else { return none }
    }

    term.number = number.value
    term.digits = number.digits
    if term.month is none { @iso_month_and_day(edit term) }
  }

  if term.unit is :ordinal {
    start = @at
    _ = @skip("-")
    if @accept(meaning => meaning is :century) is none { @at = start } else { term.unit = :century }
  }

  if term.era is none { term.era = @era() }
  term
}

// The first and last years of a term. A century includes both of its round years, since catalogs
// differ on which one belongs to it, and "1800s" may mean the whole century.
fn Term.years(self, min_year_digits: Int) -> (Int, Int)? {
  if @number == 0 { return none }
  if @unit is not :century and @era is none and not (min_year_digits <= @digits <= 4) {
    return none
  }

  (low, high) = match @unit {
    :year => (@number, @number)
    :decade if @number % 100 == 0 => (@number, @number + 99)
    :decade if @number % 10 == 0 => (@number, @number + 9)
    :century => ((@number - 1) * 100, @number * 100)
    :decade | :ordinal => return none
  }

  (first, last) = if @era == :bc { (1 - high, 1 - low) } else { (low, high) }
  length = last - first
  (from, to) = @part else return (first, last)
  (first + length * from / 100, first + (length * to).ceil_div(100))
}

fn Term.range(self, min_year_digits: Int) -> Range? {
  (first, last) = try @years(min_year_digits)
  var range = years(first - @slack, last + @slack)
  if @month is some(month) {
    if @unit is not :year or not (1 <= month <= 12) { return none }
    month_size = days_in_month(first, month)
    if @day is some(day) and not (1 <= day <= month_size) { return none }
    if @slack == 0 {
      range.earliest = day_of(first, month, @day else 1)
      range.latest = day_of(first, month, @day else month_size)
    }
  }

  // "Before 1820" includes 1820, since a cataloguer may have meant it to.
  if @limit is some(:before | :at_least) { range.earliest = none }
  if @limit == :after { range.latest = none }
  range
}

// The days that the term names, without its "about", "by" or "after".
fn Term.plain_range(self, min_year_digits: Int) -> Range? {
  Term { ..self, limit: none, slack: 0 }.range(min_year_digits)
}

// "At least 1920" makes a stretch of time longer: it began by then, or it ended no sooner.
fn Term.read_as_end(edit self) {
  if @limit == :at_least { @limit = :after }
}

// Fills in what one of a pair leaves to the other, as in "about 1820-25" and "5th-4th century BC".
// Returns false if a shortened year goes backwards, as in "1890s-00s".
fn share_wording(edit first: Term, edit second: Term) -> Bool {
  if first.unit is :ordinal and second.unit is :century { first.unit = :century }
  if first.era is none { first.era = second.era }
  if second.era is none and first.era == :ad { second.era = :ad }
  if second.slack == 0 { second.slack = first.slack }

  is_shortened = first.digits == 4 and 1 <= second.digits <= 2 and second.unit is :year | :decade
  if is_shortened and first.era != :bc {
    second.number += first.number - first.number % (if second.digits == 1 { 10 } else { 100 })
    second.digits = 4
    return second.number >= first.number
  }

  true
}

// The second is the year after the first, and has no "by" or "at least" of its own.
fn are_consecutive_years(first: Term, second: Term, min_year_digits: Int) -> Bool {
  [first, second].all(term => term.unit is :year and term.month is none)
    and second.limit is none
    and first.years(min_year_digits) is some((year, _))
    and second.years(min_year_digits) == (year + 1, year + 1)
}

fn form_of(lead: DateMeaning?, range: Range) -> Form {
  match lead {
    some(:since) => :since(range)
    some(:until) => :until(range)
    else => if range.earliest is none or range.latest is none {
      :limit(range)
    } else {
      :around(range)
    }
  }
}

// Reads the date that begins at `start`, if there is one.
pub fn find_date(phrases: Phrases, words: [Word], start: Size, field: Field) -> Found<Date>? {
  // A price or a house number in a note mustn't be taken for a year with no BC or AD.
  min_year_digits = if field is :date { 3 } else { 4 }
  var cursor = Cursor { phrases, words, field, at: start }
  if cursor.accept(meaning => meaning is :undated) is not none {
    return Found { meaning: Date { form: :limit(Range {}) }, end: cursor.at }
  }

  if cursor.accept(meaning => meaning is :born | :died) is some(word) {
    var term = try cursor.term()
    if word is :died { term.read_as_end() }
    form = form_of(none, try term.range(min_year_digits))
    marks: LifeEvent = if word is :born { :birth } else { :death }
    return Found { meaning: Date { form, marks }, end: cursor.at }
  }

  var lead = cursor.accept(meaning => meaning is :since | :until | :between)
  var first = try cursor.term()
  if lead == :until { first.read_as_end() }

  // "Since at least 1920" says no more than "by 1920".
  if lead == :since and first.limit == :at_least { lead = none }
  first_end = cursor.at
  joiner = cursor.accept(meaning => meaning is :either | :up_to)
  var second = (if joiner is none { none } else { cursor.term() }) else {
    if lead == :between { return none }
    form = form_of(lead, try first.range(min_year_digits))
    date = Date { form, is_approximate: first.slack > 0, part: first.part }
    return Found { meaning: date, end: first_end }
  }

  if joiner == :up_to or lead is some(:until | :between) { second.read_as_end() }
  if not share_wording(edit first, edit second) { return none }

  from = try first.range(min_year_digits)
  to = try second.range(min_year_digits)
  if to.is_before(from) { return none }

  // A qualifier mustn't hide that a stretch of time runs backwards, as in "by 1900-1850".
  if joiner == :up_to or first.limit == :at_least {
    first_days = try first.plain_range(min_year_digits)
    if (try second.plain_range(min_year_digits)).is_before(first_days) { return none }
  }

  form: Form = if joiner == :up_to and lead is none | some(:since) {
    :period(from, to)
  } else if first.limit == :after and second.limit == :before {
    form_of(lead, Range { earliest: from.earliest, latest: to.latest })
  } else {
    form_of(lead, from.joined_with(to))
  }

  // "From 1820 to 1821" says outright that it's a stretch of time.
  is_year_pair =
    form is :period(_, _) and lead is none and are_consecutive_years(first, second, min_year_digits)
  date = Date { form, is_approximate: second.slack > 0, is_year_pair, part: first.part }
  Found { meaning: date, end: cursor.at }
}
