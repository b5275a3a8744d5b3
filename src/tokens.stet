// Reads a note's words as tokens: listed phrases, dates, parts of names and marks.
import ./catalog { Field, Span }
import ./certainty { Certainty }
import ./dates { Date }
import ./phrases { Direction, Found, Meaning, Method, Phrases }
import ./words { Word }

pub type Kind =
  | phrase(Meaning)
  | skipped(Meaning)  // a filler, a `then` phrase, or an `owner` phrase in an ownership note
  | date(Date)
  | unlisted  // a capitalized word that isn't in the phrase list, and may be part of a name
  | initial
  | question_mark
  | hyphen  // with no space on either side
  | comma
  | open_bracket
  | close_bracket
  | semicolon
  | full_stop
  | unclear_stop(word: Span)  // it may end a sentence, or be part of a name such as "Geo. Romney"
  | unknown

// The rules look past three sets of tokens, each of which takes in the one before. A side word may
// stand inside a run of words such as "and possibly then sold to".
pub fn Kind.is_side_word(self) -> Bool { self is :skipped(_) | :phrase(:doubt(_)) }

// A question mark ends such a run, but doesn't set anything off, as a comma would.
pub fn Kind.is_remark(self) -> Bool { @is_side_word() or self is :question_mark }

// An aside is any token that makes no item, so the items on each side of it stand together.
pub fn Kind.is_aside(self) -> Bool { @is_remark() or @sets_off() or self is :phrase(:reference) }

pub fn Kind.sets_off(self) -> Bool { self is :comma | :open_bracket | :close_bracket }

// It can be someone's whole name. Each of the sets below adds something to this one.
fn Kind.is_name(self) -> Bool { self is :unlisted | :phrase(:party(_, _)) }

// An initial or a title isn't a whole name, but shows that there's one here.
pub fn Kind.shows_name(self) -> Bool { @is_name() or self is :initial | :phrase(:title) }

// It can begin or end a name. A place can, as in "Jack London", but a title can't end one.
pub fn Kind.is_proper(self) -> Bool { @is_name() or self is :initial | :phrase(:place(_)) }

// It can be an owner, a giver or a dealer by itself, with or without a name.
pub fn Kind.is_party(self) -> Bool {
  @is_name() or self is :phrase(:kin(_) | :unnamed | :the_maker)
}

// It's a party, or an initial, which may be the first sign of one, as in "J. London".
pub fn Kind.shows_party(self) -> Bool { @is_party() or self is :initial }

pub fn Kind.direction(self) -> Direction? {
  if self is :phrase(meaning) { meaning.direction() } else { none }
}

pub fn Kind.method(self) -> Method? {
  if self is :phrase(meaning) { meaning.transfer_method() } else { none }
}

pub fn Kind.has_method(self) -> Bool { @method() is not none }

pub fn Kind.is_transfer(self) -> Bool { @direction() is not none or @has_method() }

pub fn Kind.is_whom(self) -> Bool { self is :phrase(:transfer(:whom, _)) }

pub data Token {
  span: Span,
  kind: Kind,
  first_word: Size,  // a position among the note's words
  end_word: Size,    // the position just past its last word

  // It begins with an `owner` or a `to-owner` phrase, as even the date "acquired by 1900" does.
  is_about_owning: Bool,

  // It's in an ownership note, and is or has taken in a `then` phrase, as "1890 and then 1900" has.
  says_then: Bool,
}

// The most that a clause with this token in it can be sure of.
pub fn Token.certainty(self) -> Certainty {
  claim if @kind is :phrase(:doubt(level)) { result == level }
  claim if @kind is :question_mark { result == :possible }
  claim if @kind is :unlisted | :initial | :unknown { result == :unconfirmed }

  match @kind {
    :phrase(:doubt(level)) => level
    :phrase(:unsold) => :rejected
    :question_mark => :possible
    :unlisted | :initial | :unknown | :unclear_stop(_) => :unconfirmed
    :phrase(_) | :skipped(_) | :date(_) => :certain
    :hyphen | :comma | :open_bracket | :close_bracket | :semicolon | :full_stop => :certain
  }
}

// It's "of" or "of the", and isn't listed as anything more than part of a name or a filler.
pub fn Token.is_of(self, note: Str) -> Bool {
  @kind is :phrase(:particle) | :skipped(_) | :unlisted | :unknown
    and words.key(note[@span.start..@span.end]) is "of" | "of the"
}

pub fn open_brackets(tokens: [Token]) -> Int {
  tokens.count(token => token.kind is :open_bracket)
    - tokens.count(token => token.kind is :close_bracket)
}

// A note that's being read, with all that decides what its words mean.
pub data Source { phrases: read Phrases, note: Str, words: List<Word>, field: Field }

pub fn Source.words_of(self, token: Token) -> [Word] {
  from self

  @words[token.first_word..token.end_word]
}

// The meaning of the longest listed phrase that begins at the word `at`.
pub fn Source.meaning_at(self, at: Size) -> Meaning? { @phrases.find(@words, at)?.meaning }

fn Source.find_date(self, at: Size) -> Found<Date>? {
  dates.find_date(@phrases, @words, at, @field)
}

fn Source.plain_kind(self, at: Size) -> Kind {
  word = @words[at]
  is_tight = 0 < at < @words.size - 1
    and @words[at - 1].span.end == word.span.start
    and word.span.end == @words[at + 1].span.start

  match word.key {
    "?" => :question_mark
    "," => :comma
    "(" | "[" => :open_bracket
    ")" | "]" => :close_bracket
    ";" => :semicolon
    "." => if is_tight and @words[at + 1].shape is :number { :unknown } else { :full_stop }
    "-" if is_tight => :hyphen
    else => if word.shape is :capitalized { :unlisted } else { :unknown }
  }
}

fn Source.is_initial(self, at: Size) -> Bool {
  @words[at].shape is :capitalized
    and @words[at].key.char_count() == 1
    and @words.get(at + 1) is some(next)
    and next.key == "."
}

// A "the" may come first, as in "the 1890s", but no other filler: "bought in on 12 May 1900" is
// about a lot that didn't sell.
fn Source.begins_date_or_place(self, at: Size) -> Bool {
  match @phrases.find(@words, at) {
    some(Found { meaning: :place(_), .. }) => true
    some(Found { meaning: :filler | :then, end }) => @words[at].key == "the"
      and (@meaning_at(end) is some(:place(_)) or @find_date(end) is not none)
    else => @find_date(at) is not none
  }
}

// Given the longest phrase at `at`, returns the one that counts. "Bought in 1900" and "bought in
// Paris" are read as though "bought in" weren't listed.
fn Source.phrase_meant(self, at: Size, take found: Found<Meaning>) -> Found<Meaning>? {
  while found.meaning is :unsold and @begins_date_or_place(found.end) {
    found = try @phrases.find(@words[..found.end - 1], at)

    // An estate sale that only begins an `unsold` phrase is an ordinary sale.
    if found.meaning is :estate_sale { found.meaning = :transfer(:through, :sale) }
  }

  found
}

// Returns the longest reading of the words that begin at `at`, given the longest phrase there.
fn Source.find_kind(self, at: Size, take longest: Found<Meaning>?) -> Found<Kind> {
  var best = Found { meaning: @plain_kind(at), end: at + 1 }
  if @is_initial(at) { best = Found { meaning: Kind.initial, end: at + 2 } }
  if take longest is some(phrase)
      and @phrase_meant(at, phrase) is some(Found { meaning, end })
      and end >= best.end {
    kind: Kind = if meaning.is_skipped_in(@field) { :skipped(meaning) } else { :phrase(meaning) }
    best = Found { meaning: kind, end }
  }

  // A particle with a capital may be a surname, as in "Ann Le".
  follows_name = at > 0 and @words[at - 1].shape is :capitalized
  if best.meaning is :phrase(:particle) and follows_name and @words[at].shape is :capitalized {
    best.meaning = :unlisted
  }

  if best.meaning is :phrase(:reference) {
    is_numbered = @words.get(best.end) is some(word) and word.shape is :number
    if is_numbered { best.end += 1 } else { best.meaning = :unknown }
  }

  // In "made by 1670", the phrase's last word belongs to the date.
  last = best.end - 1
  if last > at and dates.is_limit(@phrases, @words, last) and @find_date(last) is not none {
    best.end = last
  }

  if @find_date(at) is some(found) and found.end >= best.end {
    // "Acquired by 1900" may date a making, but "acquired by 1900 by Hale" leads to an owner.
    leads_to_owner = @field is not :provenance
      and best.meaning is :phrase(:to_owner)
      and @meaning_at(found.end) is some(:transfer(:to, none))
    if not leads_to_owner {
      best = Found { meaning: Kind.date(found.meaning), end: found.end }
    }
  }

  best
}

fn Source.has_then_between(self, start: Size, end: Size) -> Bool {
  for at in start..end {
    if @phrases.find(@words[..end], at)?.meaning is some(:then) { return true }
  }

  false
}

// The token that begins at the word `at`, taken by itself.
pub fn Source.token(self, at: Size) -> Token {
  longest = @phrases.find(@words, at)
  is_about_owning = longest?.meaning is some(:owner | :to_owner)
  Found { meaning: kind, end } = @find_kind(at, longest)
  says_then =
    @field is :provenance and kind is :skipped(_) | :date(_) and @has_then_between(at, end)
  span = @words[at].span.through(@words[end - 1].span)
  Token { span, kind, first_word: at, end_word: end, is_about_owning, says_then }
}

// A listed place isn't a name, unless it only begins one, as in "London Gallery".
pub fn Source.begins_name(self, start: Size) -> Bool {
  var at = start
  while at < @words.size {
    token = @token(at)
    if token.kind.shows_name() { return true }
    match token.kind {
      :phrase(:place(_)) if @words.get(token.end_word)?.starts_line == true => break
      :phrase(:particle | :place(_)) => at = token.end_word
      else => break
    }
  }

  false
}

pub fn Source.begins_party(self, start: Size) -> Bool {
  var at = start
  while at < @words.size {
    token = @token(at)
    if not token.kind.is_aside() { return token.kind.is_party() or @begins_name(at) }

    at = token.end_word
  }

  false
}
