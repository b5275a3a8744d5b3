// Looks up a note's words in the phrase list, and divides the note into clauses.
import ./catalog { Field, Quote, Span }
import ./certainty { Certainty, weaker }
import ./dates { Date }
import ./items
import ./owners
import ./phrases { Found, Meaning, Phrases }
import ./words { Word }

pub type Kind =
  | phrase(Meaning)
  | date(Date)
  | unlisted  // a capitalized word that isn't in the phrase list, and may be part of a name
  | initial
  | question_mark
  | hyphen  // with no space on either side
  | comma
  | open_bracket
  | close_bracket
  | semicolon
  | full_stop
  | unclear_stop(word: Span)  // it may end a sentence, or be part of a name such as "Geo. Romney"
  | unknown

// `first_word` is a position among the note's words.
pub data Token { span: Span, kind: Kind, first_word: Size }

// The most that a clause with this token in it can be sure of.
pub fn Token.certainty(self) -> Certainty {
  claim if @kind is :phrase(:doubt(level)) { result == level }
  claim if @kind is :question_mark { result == :possible }
  claim if @kind is :unlisted | :initial | :unknown { result == :unconfirmed }

  match @kind {
    :phrase(:doubt(level)) => level
    :phrase(:unsold) => :rejected
    :question_mark => :possible
    :unlisted | :initial | :unknown | :unclear_stop(_) => :unconfirmed
    :phrase(_) | :date(_) => :certain
    :hyphen | :comma | :open_bracket | :close_bracket | :semicolon | :full_stop => :certain
  }
}

pub data Clause {
  span: Span,
  tokens: List<Token>,
  follows_semicolon: Bool,  // or a comma that does a semicolon's job, and nothing else

  // Clauses with the same number may be one statement. Only a semicolon or a full stop that's
  // outside any brackets, and isn't an abbreviation's, ends a passage.
  passage: Size,

  // It's a sale through its first party, as in "Christie's, London, 1900".
  is_auction: Bool = false,

  // Its first phrase of transfer tells of getting the object, as "acquired from" and "bought by"
  // do. One that only names the giver is passed over.
  is_from_receivers_side: Bool = false,
  is_estate_sale: Bool = false,
}

// The clause is a rival to the one before it, as in "Hale; or Orr".
pub fn Clause.opens_with_or(self) -> Bool {
  first = @tokens.first_where(token => {
    token.kind is not (:comma | :open_bracket) and not token.certainty().is_doubtful()
  })

  first?.kind is some(:phrase(:alternative))
}

// Not even a filler or a word of doubt comes first. Those of a later part may be among the tokens.
pub fn Clause.opens_with_whom(self) -> Bool {
  @tokens.any(token => token.kind.is_whom() and token.span.start == @span.start)
}

pub spec fn Clause.has_words_of_ownership(self) -> Bool {
  any token in @tokens { token.kind is :phrase(:owner | :to_owner) }
}

pub fn Clause.says_unsold(self) -> Bool {
  claim result == any token in @tokens { token.kind is :phrase(:unsold) }

  @tokens.any(token => token.kind is :phrase(:unsold))
}

// Nothing in the clause says which sale failed, and it has no "not" to turn its meaning around.
pub fn Clause.says_only_unsold(self) -> Bool {
  @says_unsold() and @tokens.all(token => match token.kind {
    :phrase(:doubt(level)) => level is not :rejected
    :phrase(:unsold | :also | :filler | :reference) => true
    :question_mark | :comma | :open_bracket | :close_bracket => true
    else => false
  })
}

pub fn Clause.ends_with_or(self) -> Bool { @tokens.last()?.kind is some(:phrase(:alternative)) }

// No token of the clause is more doubtful than `level`.
pub spec fn Clause.allows(self, level: Certainty) -> Bool {
  every token in @tokens { level.strength <= token.certainty().strength }
}

// Doubt anywhere in a clause covers all of it, since there's no telling which part was meant.
pub fn Clause.certainty(self) -> Certainty {
  claim @allows(result)
  claim result == :certain or @tokens.any(token => token.certainty() == result)

  var level = Certainty.certain
  for token in @tokens { level = weaker(level, token.certainty()) }
  level
}

// Wording that doesn't make a statement, with the reason.
pub data Unparsed { reason: Text }

fn plain_kind(note: [Word], at: Size) -> Kind {
  word = note[at]
  is_tight = 0 < at < note.size - 1
    and note[at - 1].span.end == word.span.start
    and word.span.end == note[at + 1].span.start

  match word.key {
    "?" => :question_mark
    "," => :comma
    "(" | "[" => :open_bracket
    ")" | "]" => :close_bracket
    ";" => :semicolon
    "." => if is_tight and note[at + 1].shape is :number { :unknown } else { :full_stop }
    "-" if is_tight => :hyphen
    else => if word.shape is :capitalized { :unlisted } else { :unknown }
  }
}

fn is_initial(note: [Word], at: Size) -> Bool {
  note[at].shape is :capitalized
    and note[at].key.char_count() == 1
    and note.get(at + 1) is some(next)
    and next.key == "."
}

// A "the" may come first, as in "the 1890s", but no other filler: "bought in on 12 May 1900" is
// about a lot that didn't sell.
fn begins_date_or_place(phrases: Phrases, note: [Word], at: Size, field: Field) -> Bool {
  match phrases.find(note, at) {
    some(Found { meaning: :place(_), .. }) => true
    some(Found { meaning: :filler | :then, end }) => note[at].key == "the"
      and (phrases.find(note, end)?.meaning is some(:place(_))
        or dates.find_date(phrases, note, end, field) is not none)
    else => dates.find_date(phrases, note, at, field) is not none
  }
}

// "Bought in 1900" and "bought in Paris" are read as though "bought in" weren't listed.
fn find_phrase(phrases: Phrases, note: [Word], at: Size, field: Field) -> Found<Meaning>? {
  var found = try phrases.find(note, at)
  while found.meaning is :unsold and begins_date_or_place(phrases, note, found.end, field) {
    found = try phrases.find(note[..found.end - 1], at)
  }

  found
}

// Returns the longest reading of the words that begin at `at`.
fn find_token(phrases: Phrases, note: [Word], at: Size, field: Field) -> Found<Kind> {
  var best = Found { meaning: plain_kind(note, at), end: at + 1 }
  if is_initial(note, at) { best = Found { meaning: Kind.initial, end: at + 2 } }
  if find_phrase(phrases, note, at, field) is some(found) and found.end >= best.end {
    best = Found { meaning: Kind.phrase(found.meaning.in_field(field)), end: found.end }
  }

  // A particle with a capital may be a surname, as in "Ann Le".
  follows_name = at > 0 and note[at - 1].shape is :capitalized
  if best.meaning is :phrase(:particle) and follows_name and note[at].shape is :capitalized {
    best.meaning = :unlisted
  }

  if best.meaning is :phrase(:reference) {
    is_numbered = note.get(best.end) is some(word) and word.shape is :number
    if is_numbered { best.end += 1 } else { best.meaning = :unknown }
  }

  // In "made by 1670", the phrase's last word belongs to the date.
  last = best.end - 1
  if last > at
      and dates.is_limit(phrases, note, last)
      and dates.find_date(phrases, note, last, field) is not none {
    best.end = last
  }

  if dates.find_date(phrases, note, at, field) is some(found) and found.end >= best.end {
    // "Acquired by 1900" is only a date, but "acquired by 1900 by Hale" leads to an owner.
    leads_to_owner = best.meaning is :phrase(:to_owner)
      and phrases.find(note, found.end)?.meaning is some(:transfer(:to, none))
    if not leads_to_owner {
      best = Found { meaning: Kind.date(found.meaning), end: found.end }
    }
  }

  best
}

fn Kind.can_end_clause(self) -> Bool {
  match self {
    :phrase(:transfer(:whom, _)) => true  // as the name that it stands for could
    :phrase(:doubt(_) | :relation(_) | :role(_) | :transfer(_, _)) => false
    :phrase(:also | :alternative | :title | :particle | :filler | :owner | :to_owner) => false
    :comma | :open_bracket | :hyphen | :unclear_stop(_) => false
    else => true
  }
}

// A clause may end with no mark of its own: at the end of a line, or where the full stop of an
// abbreviation also ends the sentence, as in "Orr & Co. Sold in 1900".
fn starts_sentence(
  before: Kind,
  word_before: Word,
  kind: Kind,
  word: Word,
  starts_line: Bool,
) -> Bool {
  if not before.can_end_clause() or kind is :semicolon { return false }
  if starts_line { return true }
  if word_before.key != "." or not (word.shape is :capitalized or kind.is_whom()) { return false }
  if kind is :phrase(:suffix) { return false }
  before is not :initial
    or kind is not (:initial | :unlisted | :phrase(:party(_, _) | :place(_) | :particle))
}

// A note that's being divided, for the rules that have to look past the word at hand.
type Source { phrases: read Phrases, text: Str, note: [Word], field: Field }

// The token that begins at `at`, taken by itself.
fn Source.token(self, at: Size) -> Found<Token> {
  Found { meaning: kind, end } = find_token(@phrases, @note, at, @field)
  span = @note[at].span.through(@note[end - 1].span)
  Found { meaning: Token { span, kind, first_word: at }, end }
}

// A listed place isn't a name, unless it only begins one, as in "London Gallery".
fn Source.begins_name(self, start: Size) -> Bool {
  var at = start
  while at < @note.size {
    found = @token(at)
    match found.meaning.kind {
      :unlisted | :initial | :phrase(:party(_, _) | :title) => return true
      :phrase(:place(_)) if @note.get(found.end)?.starts_line == true => break
      :phrase(:particle | :place(_)) => at = found.end
      else => break
    }
  }

  false
}

fn Source.begins_party(self, start: Size) -> Bool {
  var at = start
  while at < @note.size {
    found = @token(at)
    if not found.meaning.kind.is_aside() {
      return found.meaning.kind.is_party() or @begins_name(at)
    }

    at = found.end
  }

  false
}

// It's "of" or "of the", and isn't listed as anything more than part of a name or a filler.
pub fn Token.is_of(self, text: Str) -> Bool {
  @kind is :phrase(:particle | :filler) | :unlisted | :unknown
    and words.key(text[@span.start..@span.end]) is "of" | "of the"
}

// Reads the token as "from" if it's the "of" of "by bequest of Hale". `before` is its clause so
// far. A "the" is left to the party if it can be, as in "of the artist".
fn Source.as_givers_of(self, token: Token, before: [Token]) -> Found<Token>? {
  at = token.first_word
  if not (@field is :provenance and @note[at].key == "of" and token.is_of(@text)) { return none }
  lead = try before.last_where(earlier => not earlier.kind.is_aside())
  :phrase(:method(method) | :transfer(:through, some(method))) = lead.kind else return none
  has_unlisted_the = @note.get(at + 1)?.key == "the" and @phrases.find(@note, at + 1) is none
  end = if has_unlisted_the { at + 2 } else { at + 1 }
  if not (method is :gift | :bequest | :sale and @begins_party(end)) { return none }
  span = @note[at].span.through(@note[end - 1].span)
  Found { meaning: Token { span, kind: :phrase(:transfer(:from, none)), first_word: at }, end }
}

// One word after these tokens is taken for a place, as in "Mary Hale, Leeds". After "her son" it
// may be his name.
fn leads_to_place(tokens: [Token]) -> Bool {
  mark =
    tokens.last_where(token => token.kind is not (:phrase(:filler | :doubt(_)) | :question_mark))
  if mark?.kind is not some(:comma | :open_bracket | :close_bracket) { return false }
  last = tokens.find_last_where(token => {
    token.kind.is_party() or token.kind is :phrase(:transfer(_, _))
  }) else return false

  if tokens[last].kind is not :phrase(:kin(_)) { return tokens[last].kind.is_party() }
  tokens[last..].any(token => token.kind is :phrase(:place(_)))
}

// True if the last token would be a name by itself in an ownership note, as "Geo" would in "sold to
// Geo" but "Roe" wouldn't in "Ann Roe".
fn ends_with_whole_name(text: Str, tokens: [Token]) -> Bool {
  var start: Size = 0, end: Size = 0
  while end < tokens.size {
    start = end
    end += max(items.name_size(tokens[start..], and_joins: true), 1)
  }

  name = tokens[start..]
  name.last()?.kind is some(:unlisted)
    and (name.size == 1 or (name.size == 2 and name[0].is_of(text)))
    and not leads_to_place(tokens[..start])
}

// True if the full stop at `at` stands between an unlisted word and a name, on one line. `before`
// is its clause so far.
fn Source.may_abbreviate(self, at: Size, before: [Token]) -> Bool {
  before.last()?.kind is some(:unlisted | :unknown)
    and @note[at - 1].shape is :capitalized | :lower_case
    and not @note[at].starts_line
    and @note.get(at + 1)?.starts_line == false
    and @begins_name(at + 1)
    and (@field is not :provenance or ends_with_whole_name(@text, before))
}

// True if the last name in `before` has life dates that go on to the word at `start`, or past it.
fn Source.is_life_unfinished(self, start: Size, before: [Token]) -> Bool {
  last = before.find_last_where(token => {
    token.kind is :unlisted | :initial | :phrase(:party(_, _) | :title)
  }) else return false

  name_end = last + items.name_size(before[last..], and_joins: false)
  var after_name = copy before[name_end..], at = start
  while at < @note.size {
    Found { meaning: token, end } = @token(at)
    may_go_on = token.kind.is_aside()
      or token.kind is :date(_)
      or token.kind is :phrase(:place(_) | :particle | :relation(_) | :also | :alternative)
    if not may_go_on { break }
    after_name.push(token)
    at = end
  }

  depth = open_brackets(before[..name_end])
  life = items.find_life(@text, after_name, 0, depth, @field) else return false
  name_end + life.end > before.size
}

pub fn split(phrases: Phrases, text: Str, field: Field) -> List<Clause> {
  note = words.split(text)
  source = Source { phrases, text, note, field }
  var clauses = List<Clause>(), at: Size = 0
  var is_open = false, follows_semicolon = false, passage: Size = 0, depth: Size = 0
  while at < note.size {
    var found = source.token(at)

    // The comma in "Hale, from whom" does a semicolon's job, but both sides are one passage.
    is_comma_before_whom = field is :provenance
      and found.meaning.kind is :comma
      and phrases.find(note, found.end)?.meaning is some(:transfer(:whom, _))
    if is_comma_before_whom { found.meaning.kind = :semicolon }
    if is_open and clauses.last() is some(open) and open.tokens.last() is some(before) {
      if found.meaning.kind is :full_stop and source.may_abbreviate(at, open.tokens) {
        found.meaning.kind = :unclear_stop(word: note[at - 1].span)
      }

      breaks = note[at].starts_line and not source.is_life_unfinished(at, open.tokens)
      is_open = not starts_sentence(before.kind, note[at - 1], found.meaning.kind, note[at], breaks)
      if is_open and source.as_givers_of(found.meaning, open.tokens) is some(from) { found = from }
    }

    Found { meaning: token, end } = take found
    if token.kind is :open_bracket { depth += 1 }
    if token.kind is :close_bracket and depth > 0 { depth -= 1 }
    if token.kind is :semicolon | :full_stop {
      if depth == 0 and not is_comma_before_whom { passage += 1 }
      follows_semicolon = is_open and token.kind is :semicolon
      is_open = false
    } else {
      if not is_open {
        clauses.push(Clause { span: token.span, tokens: [], follows_semicolon, passage })
      }

      edit clause = clauses[clauses.size - 1]
      clause.span.end = token.span.end
      clause.tokens.push(token)
      is_open = true
      follows_semicolon = false
    }

    at = end
  }

  if field is not :provenance { return clauses }
  for edit clause in clauses {
    mark_givers(phrases, note, edit clause.tokens)
    mark_owning_auctioneers(phrases, note, edit clause.tokens)
    clause.is_auction = opens_with_auctioneer(phrases, note, clause.tokens)
  }

  var parts = clauses.flat_map(clause => split_at_new_owners(source, clause))
  for edit part in parts {
    mark_sellers(source, edit part.tokens)
    part.is_from_receivers_side = is_from_receivers_side(phrases, note, part.tokens)
    part.is_estate_sale = part.tokens.any(token => is_estate_sale(phrases, note, token))
  }

  parts
}

fn is_estate_sale(phrases: Phrases, note: [Word], token: Token) -> Bool {
  token.kind is :phrase(:transfer(:through, _))
    and phrases.find(note, token.first_word)?.meaning is some(:estate_sale)
}

fn Token.words(self, note: [Word]) -> [Word] {
  from note

  rest = note[@first_word..]
  last = rest.find_where(word => word.span.end == @span.end) else panic("it ends with a word")
  rest[..last + 1]
}

// "From" and "ex" say where the object was, and not that anyone got it. With no method, it takes
// one or more words and then "from" to say that, as in "acquired from".
fn only_names_giver(note: [Word], token: Token) -> Bool {
  if token.kind is :phrase(:transfer(:whom, none)) { return true }
  if token.kind is not :phrase(:transfer(:from, none)) { return false }
  phrase = token.words(note)
  last = phrase.size - 1
  not (phrase[last].key == "from" and phrase[..last].any(word => word.shape is not :mark))
}

fn is_from_receivers_side(phrases: Phrases, note: [Word], tokens: [Token]) -> Bool {
  first = tokens.first_where(token => {
    token.kind.is_transfer() and not only_names_giver(note, token)
  }) else return false

  if first.kind.is_whom() { return false }
  first.kind is :phrase(:transfer(:from, _)) or phrases.has_method_at(note, first.first_word)
}

// A "by" that stands apart from its verb, as in "sold in 1950 by Hale", leads to the giver if "sold
// by" does. In "given to Orr by Hale" it does so as "from" would, since the owner may come first.
fn mark_givers(phrases: Phrases, note: [Word], edit tokens: [Token]) {
  var verb = note[..0], follows_receiver = false
  for edit token in tokens {
    word = note[token.first_word]
    is_bare_by =
      token.kind is :phrase(:transfer(:to, none)) and word.key == "by" and word.span == token.span
    if is_bare_by and verb.any(each => phrases.has_giver_after_by(each)) {
      token.kind = :phrase(:transfer(if follows_receiver { :from } else { :by }, none))
    }

    if token.kind.has_method() {
      // The verb is a phrase's first word, except in one such as "by whom sold".
      verb = if token.kind.is_whom() { token.words(note) } else { note[token.first_word..][..1] }
      follows_receiver = false
    }

    if token.kind is :phrase(:transfer(:to, _)) { follows_receiver = true }
  }
}

// In "sale, collection of Hale", the words of ownership lead to the seller as "from" would. A
// phrase such as "through" can't do without its party, so there it's that phrase which reads as
// "from".
fn mark_sellers(source: Source, edit tokens: [Token]) {
  if not tokens.any(token => token.kind is :phrase(:method(:sale) | :transfer(_, some(:sale)))) {
    return
  }

  for at in 0..tokens.size {
    token = tokens[at]
    if token.kind is not :phrase(:filler) { continue }
    if not is_about_owning(source.phrases, source.note, token) { continue }
    lead = tokens[..at].find_last_where(earlier => not earlier.kind.is_aside()) else continue
    :phrase(:transfer(:through, method)) = tokens[lead].kind else continue
    if source.begins_party(token.first_word + token.words(source.note).size) {
      tokens[if method is none { lead } else { at }].kind = :phrase(:transfer(:from, none))
    }
  }
}

// It makes no item, so what's on each side of it stands together.
pub fn Kind.is_aside(self) -> Bool {
  self is :phrase(:doubt(_) | :filler | :reference)
    | :question_mark
    | :comma
    | :open_bracket
    | :close_bracket
}

fn Kind.is_transfer(self) -> Bool { self is :phrase(:transfer(_, _) | :method(_)) }

fn Kind.has_method(self) -> Bool { self is :phrase(:method(_) | :transfer(_, some(_))) }

fn Kind.is_whom(self) -> Bool { self is :phrase(:transfer(:whom, _)) }

fn Kind.is_party(self) -> Bool {
  self is :unlisted | :phrase(:party(_, _) | :kin(_) | :unnamed | :the_maker)
}

// The token for "owned by" is only a filler here, and that for "acquired by 1900" a date.
fn is_about_owning(phrases: Phrases, note: [Word], token: Token) -> Bool {
  phrases.find(note, token.first_word)?.meaning is some(:owner | :to_owner)
}

// In "owned by Christie's, by purchase", the auction house is an owner like any other party.
fn mark_owning_auctioneers(phrases: Phrases, note: [Word], edit tokens: [Token]) {
  for at in 0..tokens.size {
    :phrase(:party(name, true)) = tokens[at].kind else continue
    lead = tokens[..at].last_where(token => {
      token.kind.is_party() or token.kind.is_transfer() or is_about_owning(phrases, note, token)
    })

    if lead is some(token) and is_about_owning(phrases, note, token) {
      tokens[at].kind = :phrase(:party(name, is_auctioneer: false))
    }
  }
}

// The first party is an auctioneer, and not a longer name such as "Friends of Christie's". No words
// of transfer or ownership come before it.
fn opens_with_auctioneer(phrases: Phrases, note: [Word], tokens: [Token]) -> Bool {
  var at: Size = 0
  while at < tokens.size {
    first = tokens[at]
    taken = tokens[at..at + max(items.name_size(tokens[at..], and_joins: true), 1)]
    if taken.size == 1 and first.kind is :phrase(:party(_, true)) { return true }
    if taken.any(token => token.kind.is_party() or token.kind is :initial) { return false }
    if first.kind.is_transfer() or is_about_owning(phrases, note, first) { return false }
    at += taken.size
  }

  false
}

fn names_owner(tokens: [Token], is_auction: Bool) -> Bool {
  tokens.any(token => token.kind is :phrase(:transfer(:to, _)))
    or (not is_auction
      and not tokens.any(token => token.kind is :phrase(:transfer(_, _) | :unsold))
      and tokens.any(token => token.kind.is_party()))
}

// True for "by descent to" and "and sold to". Without the "and", a phrase such as "bought by" may
// only be saying more about the same transfer.
fn begins_transfer(tokens: [Token]) -> Bool {
  var rest = List<Kind>()
  for token in tokens {
    if token.kind is not :phrase(:filler | :doubt(_)) { rest.push(token.kind) }
    if rest.size == 3 { break }
  }

  match rest {
    [:phrase(:method(_)), :phrase(:transfer(:to, _)), ..] => true
    [:phrase(:also), :phrase(:method(_)), :phrase(:transfer(:to, _))] => true
    [:phrase(:also), :phrase(:transfer(:to, some(_))), ..] => true
    else => false
  }
}

// The token for "thence" is only a filler, and a date takes one in, as in "then 1900".
fn Source.says_then(self, token: Token) -> Bool {
  if token.kind is not (:phrase(:filler) | :date(_)) { return false }
  own = token.words(@note)
  for at in 0..own.size {
    if @phrases.find(own, at)?.meaning is some(:then) { return true }
  }

  false
}

// True for "thence by descent" and "and then, in 1900, sold", but not for "then Paris, by descent".
fn Source.begins_onward_transfer(self, tokens: [Token]) -> Bool {
  at = tokens.find_where(token => {
    @says_then(token) or token.kind is not (:phrase(:also | :doubt(_) | :filler) | :open_bracket)
  }) else return false

  if not @says_then(tokens[at]) { return false }
  next = tokens[at..].first_where(token => {
    token.kind.has_method() or token.kind.is_party() or token.kind is :initial | :phrase(:place(_))
  })

  next?.kind.has_method() == true
}

fn open_brackets(tokens: [Token]) -> Int {
  tokens.count(token => token.kind is :open_bracket)
    - tokens.count(token => token.kind is :close_bracket)
}

// Unlike `names_owner`, it finds an owner whom no "to" leads to, as in "Hale, inherited from Orr".
fn would_have_owner(text: Str, tokens: [Token], is_auction: Bool) -> Bool {
  last = tokens.last() else return false
  closing = List.filled(max(open_brackets(tokens), 0), Token { ..last, kind: :close_bracket })
  span = tokens[0].span.through(last.span)
  owners.has_owner(text, Clause {
    span,
    tokens: copy tokens + closing,
    follows_semicolon: false,
    passage: 0,
    is_auction,
  })
}

// Divides "Hale, by descent to her son" at its comma, and "Hale thence by descent" after its owner.
// Doubt may be meant for both parts, so each keeps all of the clause's words of doubt.
fn split_at_new_owners(source: Source, clause: Clause) -> List<Clause> {
  doubts = clause.tokens.filter(token => token.certainty().is_doubtful())
  var parts = List<Clause>(), start: Size = 0
  for end in 1..=clause.tokens.size {
    tokens = clause.tokens[start..end]
    is_auction = clause.is_auction and start == 0
    is_at_comma = clause.tokens.get(end)?.kind is some(:comma)
    next = if is_at_comma { end + 1 } else { end }
    rest = clause.tokens[next..]
    ends_here = if source.begins_onward_transfer(rest) {
      names_owner(tokens, is_auction) or would_have_owner(source.text, tokens, is_auction)
    } else {
      end == clause.tokens.size
        or (is_at_comma and begins_transfer(rest) and names_owner(tokens, is_auction))
    }

    if not ends_here { continue }

    parts.push(Clause {
      span: tokens[0].span.through(tokens[tokens.size - 1].span),
      tokens: doubts.filter(doubt => not tokens.has(doubt)) + tokens,
      follows_semicolon: start > 0 or clause.follows_semicolon,
      passage: clause.passage,
      is_auction,
    })

    start = next
  }

  parts
}

// A clause that wasn't understood.
pub data Unread { quote: Quote, reason: Text }
