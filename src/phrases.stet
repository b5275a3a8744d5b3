// The museum's phrase list, which says what each phrase on a card means.
import json { Json }
import ./catalog { BadTable, Field }
import ./certainty { Certainty }
import ./words { Word }

// Descent may pass through heirs whom the card leaves out, so it isn't a single moment.
pub table Method | is_one_step: Bool | follows_death: Bool {
  sale           | true              | false
  gift           | true              | false
  bequest        | true              | true
  inheritance    | true              | true
  descent        | false             | true
  commission     | true              | false
  exchange       | true              | false
  marriage       | true              | false
  seizure        | true              | false
  restitution    | true              | false
  transfer       | true              | false
}

pub Method is Json

// The part that's played by the name after a phrase of transfer. Both `from` and `by` name the
// giver, but "Hale, bought from Orr" is about how Hale got it, and "Hale, sold by Orr" isn't.
// No name follows `whom`, whose giver is the previous owner.
pub type Direction = to | from | by | through | whom

// README.md describes each of these.
pub type Meaning =
  | doubt(Certainty)
  | relation(Text)
  | role(Text)
  | also
  | alternative
  | transfer(Direction, Method?)
  | method(Method)
  | estate_sale
  | kin(Text)
  | gap
  | unsold
  | party(Text, is_auctioneer: Bool)
  | place(Text)
  | unnamed
  | the_maker
  | title
  | particle
  | suffix
  | reference
  | filler
  | then
  | owner
  | to_owner

// The phrase adds nothing to what its clause says. Words of ownership go without saying in an
// ownership note, but have no place in any other.
pub fn Meaning.is_skipped_in(self, field: Field) -> Bool {
  self is :filler | :then or (self is :owner and field is :provenance)
}

pub fn Meaning.direction(self) -> Direction? {
  match self {
    :transfer(direction, _) => direction
    :to_owner => :to
    :estate_sale => :through
    else => none
  }
}

pub fn Meaning.transfer_method(self) -> Method? {
  match self {
    :transfer(_, method) => method
    :method(method) => method
    :estate_sale => :sale
    else => none
  }
}

pub type Year = Int where 1 <= it <= 999_999
pub type Percent = Int where 0 <= it <= 100

pub type DateMeaning =
  | about(Year)
  | before
  | after
  | at_least
  | since
  | until
  | between
  | either
  | up_to
  | part(Percent, Percent)
  | month(Int)
  | ordinal(Year)
  | century
  | bc
  | ad
  | undated
  | born
  | died

// A phrase may have one meaning of each sort, as in "after Steen" and "after 1820". The first words
// of a longer phrase have an entry too, which may have neither.
data Entry { meaning: Meaning? = none, date_meaning: DateMeaning? = none }

pub type Phrases { entries: Map<Text, Entry> }

// A phrase that was found, and the position just past its last word.
pub data Found<T> { meaning: T, end: Size }

fn Phrases.longest<T: Copy + Owned>(
  self,
  words: [Word],
  start: Size,
  pick: fn(Entry) -> T?,
) -> Found<T>? {
  var key = "", found: Found<T>? = none
  for at in start..words.size {
    if at > start { key.push(' ') }
    key.add(words[at].key)
    entry = @entries.get(key) else break
    if pick(entry) is some(meaning) { found = Found { meaning, end: at + 1 } }
  }

  found
}

pub fn Phrases.find(self, words: [Word], start: Size) -> Found<Meaning>? {
  @longest(words, start, entry => entry.meaning)
}

pub fn Phrases.find_in_date(self, words: [Word], start: Size) -> Found<DateMeaning>? {
  @longest(words, start, entry => entry.date_meaning)
}

// The spelling to link by, if the whole text is a phrase of the kind `party`.
pub fn Phrases.party(self, text: Str) -> Text? {
  if @entries.get(words.key(text))?.meaning is some(:party(name, false)) { name } else { none }
}

// True if a `method` phrase begins here, even as the start of a longer one, as in "bought by".
pub fn Phrases.has_method_at(self, words: [Word], start: Size) -> Bool {
  found = @longest(words, start, entry => {
    if entry.meaning is some(:method(method)) { method } else { none }
  })

  found is not none
}

// True if the word and "by" together are a phrase that a giver follows, as "sold by" is.
pub fn Phrases.has_giver_after_by(self, verb: Word) -> Bool {
  @entries.get("{verb.key} by")?.meaning is some(:transfer(:by, _))
}

pub fn read_phrases(text: Str) -> Phrases {
  var phrases = Phrases { entries: Map() }
  catalog.each_row(text, ["phrase", "kind", "value"], row => {
    cell = ["phrase", "kind", "value"].map(name => {
      Text((row.get(name) else panic("the column is required")).trim())
    })

    phrases.add(cell[0], cell[1].lower_ascii(), cell[2]) catch e {
      fail BadTable { message: "line {row.line}: {e.message}" }
    }
  })

  phrases
}

fn Phrases.add(edit self, phrase: Str, kind: Str, value: Str) {
  keys = words.split(phrase).map(word => word.key)
  key = keys.join(" ")
  if keys.is_empty() { fail BadTable { message: "the phrase is blank" } }

  // These marks carry doubt or separate owners, so no phrase may swallow them.
  if key == "." or keys.has("?") or keys.has(";") {
    fail BadTable { message: "a phrase can't contain ? or ; or be just a full stop" }
  }

  for size in 1..keys.size { _ = @entries.get_or_insert(keys[..size].join(" "), Entry {}) }
  edit entry = @entries.get_or_insert(key, Entry {})
  clash = BadTable { message: "\"{phrase}\" is already listed with another meaning" }
  if kind.starts_with("date-") {
    meaning = read_date_meaning(kind, value)
    if entry.date_meaning is some(old_meaning) and old_meaning != meaning { fail clash }
    entry.date_meaning = meaning
  } else {
    meaning = read_meaning(phrase, kind, value)
    if entry.meaning is some(old_meaning) and old_meaning != meaning { fail clash }
    entry.meaning = meaning
  }
}

fn read_meaning(phrase: Str, kind: Str, value: Str) -> Meaning {
  label = if value.is_empty() { phrase } else { value }
  match kind {
    "doubt" => {
      level = Certainty.from_name(value.lower_ascii())
      if level is some(doubt) and doubt.is_doubtful() { return :doubt(doubt) }
      fail bad_value("probable, attributed, possible or rejected")
    }
    "relation" => :relation(label)
    "role" => :role(label)
    "kin" => :kin(label)
    "party" => :party(label, is_auctioneer: false)
    "auctioneer" => :party(label, is_auctioneer: true)
    "place" => :place(label)
    "method" => :method(read_method(value))
    "to" => read_transfer(:to, value)
    "from" => read_transfer(:from, value)
    "by" => read_transfer(:by, value)
    "through" => read_transfer(:through, value)
    "whom" => read_transfer(:whom, value)
    else => without_value(kind, value, plain_meaning(kind))
  }
}

table plain_meaning(kind: Str) -> Meaning? {
  "and"         => :also
  "or"          => :alternative
  "estate-sale" => :estate_sale
  "gap"         => :gap
  "unsold"      => :unsold
  "unnamed"     => :unnamed
  "maker"       => :the_maker
  "title"       => :title
  "particle"    => :particle
  "suffix"      => :suffix
  "reference"   => :reference
  "filler"      => :filler
  "then"        => :then
  "owner"       => :owner
  "to-owner"    => :to_owner
  else          => none
}

fn read_transfer(direction: Direction, value: Str) -> Meaning {
  :transfer(direction, if value.is_empty() { none } else { read_method(value) })
}

fn read_method(value: Str) -> Method {
  Method.from_name(value.lower_ascii())
    else fail bad_value("one of " + Method.all.map(method => method.name).join(", "))
}

fn read_date_meaning(kind: Str, value: Str) -> DateMeaning {
  match kind {
    "date-about" => :about(read_number(value, 1, 999_999))
    "date-month" => :month(read_number(value, 1, 12))
    "date-ordinal" => :ordinal(read_number(value, 1, 9999))
    "date-part" => {
      (first, last) = value.cut('-')
      if first.to_int() is some(from) and last?.to_int() is some(to) and 0 <= from < to <= 100 {
        return :part(from, to)
      }

      fail bad_value("a range of percentages, such as 0-50")
    }
    else => without_value(kind, value, plain_date_meaning(kind))
  }
}

table plain_date_meaning(kind: Str) -> DateMeaning? {
  "date-before"   => :before
  "date-after"    => :after
  "date-at-least" => :at_least
  "date-since"    => :since
  "date-until"    => :until
  "date-between"  => :between
  "date-or"       => :either
  "date-to"       => :up_to
  "date-century"  => :century
  "date-bc"       => :bc
  "date-ad"       => :ad
  "date-born"     => :born
  "date-died"     => :died
  "date-none"     => :undated
  else            => none
}

fn without_value<T: Owned>(kind: Str, value: Str, take meaning: T?) -> T {
  known = take meaning else fail BadTable { message: "\"{kind}\" isn't a kind of phrase" }
  if not value.is_empty() { fail bad_value("blank for this kind") }
  known
}

fn read_number(value: Str, low: Int, high: Int) -> Int {
  if value.to_int() is some(number) and low <= number <= high { return number }
  fail bad_value("a number from {low} to {high}")
}

fn bad_value(expected: Str) -> BadTable { BadTable { message: "the value must be {expected}" } }
