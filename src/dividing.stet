// Divides a note into clauses.
import ./catalog { Field, Span }
import ./clauses { Clause }
import ./items
import ./owners
import ./parts
import ./phrases { Phrases }
import ./tokens { Kind, Source, Token, open_brackets }
import ./words

// One word after these tokens is taken for a place, as in "Mary Hale, Leeds". After "her son" it
// may be his name.
fn leads_to_place(tokens: [Token]) -> Bool {
  mark = tokens.last_where(token => not token.kind.is_remark()) else return false
  if not mark.kind.sets_off() { return false }
  last = tokens.find_last_where(token => {
    token.kind.is_party() or token.kind.direction() is not none
  }) else return false

  if tokens[last].kind is not :phrase(:kin(_)) { return tokens[last].kind.is_party() }
  tokens[last..].any(token => token.kind is :phrase(:place(_)))
}

// True if the last token would be a name by itself in an ownership note, as "Geo" would in "sold to
// Geo" but "Roe" wouldn't in "Ann Roe".
fn ends_with_whole_name(note: Str, tokens: [Token]) -> Bool {
  var start: Size = 0, end: Size = 0
  while end < tokens.size {
    start = end
    end += max(items.name_size(tokens[start..], and_joins: true), 1)
  }

  name = tokens[start..]
  name.last()?.kind is some(:unlisted)
    and (name.size == 1 or (name.size == 2 and name[0].is_of(note)))
    and not leads_to_place(tokens[..start])
}

// True if the full stop at `at` stands between an unlisted word and a name, on one line. `before`
// is its clause so far.
fn may_abbreviate(source: Source, at: Size, before: [Token]) -> Bool {
  before.last()?.kind is some(:unlisted | :unknown)
    and source.words[at - 1].shape is :capitalized | :lower_case
    and not source.words[at].starts_line
    and source.words.get(at + 1)?.starts_line == false
    and source.begins_name(at + 1)
    and (source.field is not :provenance or ends_with_whole_name(source.note, before))
}

// True if the last name in `before` has life dates that go on to `next`, or past it.
fn is_life_unfinished(source: Source, next: Token, before: [Token]) -> Bool {
  last = before.find_last_where(token => token.kind.shows_name()) else return false
  name_end = last + items.name_size(before[last..], and_joins: false)

  // The dates have to come before anyone else's name, any transfer and the end of the sentence.
  var after_name = copy before[name_end..], token = next
  while not (token.kind.shows_name()
      or token.kind.is_transfer()
      or token.kind is :semicolon | :full_stop) {
    at = token.end_word
    after_name.push(token)
    if at == source.words.size { break }
    token = source.token(at)
  }

  depth = open_brackets(before[..name_end])
  life = items.find_life(source.note, after_name, 0, depth, source.field) else return false
  name_end + life.end > before.size
}

fn can_end_clause(kind: Kind) -> Bool {
  match kind {
    :phrase(:transfer(:whom, _)) => true  // as the name that it stands for could
    :phrase(:doubt(_) | :relation(_) | :role(_) | :owner) | :skipped(_) => false
    :phrase(:also | :alternative | :title | :particle) => false
    :comma | :open_bracket | :hyphen | :unclear_stop(_) => false
    else => kind.direction() is none
  }
}

// A clause may end with no mark of its own: at the end of a line, or where the full stop of an
// abbreviation also ends the sentence, as in "Orr & Co. Sold in 1900".
fn starts_sentence(source: Source, token: Token, before: [Token]) -> Bool {
  last = before.last() else return false
  if not can_end_clause(last.kind) { return false }
  word = source.words[token.first_word]
  if word.starts_line and not is_life_unfinished(source, token, before) { return true }
  if source.words[token.first_word - 1].key != "." { return false }

  continues_name = token.kind is :phrase(:suffix)
    or (last.kind is :initial and (token.kind.is_proper() or token.kind is :phrase(:particle)))
  (word.shape is :capitalized or token.kind.is_whom()) and not continues_name
}

// A mark that divides two clauses, and belongs to neither.
table Mark          | does_semicolons_job: Bool | ends_passage: Bool {
  semicolon         | true                      | true
  full_stop         | false                     | true
  comma_before_whom | true                      | false
}

// `before` is the token's clause so far.
fn as_mark(source: Source, token: Token, before: [Token]) -> Mark? {
  match token.kind {
    :semicolon => :semicolon
    :full_stop if not may_abbreviate(source, token.first_word, before) => :full_stop
    :comma if is_before_whom(source, token) => :comma_before_whom
    else => none
  }
}

fn is_before_whom(source: Source, token: Token) -> Bool {
  source.field is :provenance and source.meaning_at(token.end_word) is some(:transfer(:whom, _))
}

// What a token means once it's known to follow `before` in one clause.
fn read_in_clause(source: Source, take token: Token, before: [Token]) -> Token {
  if token.kind is :full_stop {
    return Token { ..token, kind: :unclear_stop(word: source.words[token.first_word - 1].span) }
  }

  parts.as_givers_of(source, token, before) else token
}

// The clauses so far, and what's known of the next.
type Division {
  clauses: List<Clause> = [],
  open: List<Token> = [],
  follows_semicolon: Bool = false,
  passage: Size = 0,
  depth: Size = 0,  // of brackets
}

fn Division.add(edit self, take token: Token) {
  if token.kind is :open_bracket { @depth += 1 }
  if token.kind is :close_bracket and @depth > 0 { @depth -= 1 }
  @open.push(token)
}

fn Division.end_clause(edit self, mark: Mark? = none) {
  has_clause = not @open.is_empty()
  if has_clause {
    span = span_of(@open)
    tokens = replace(edit @open, [])
    @clauses.push(Clause { span, tokens, follows_semicolon: @follows_semicolon, passage: @passage })
  }

  @follows_semicolon = has_clause and mark?.does_semicolons_job == true
  if @depth == 0 and mark?.ends_passage == true { @passage += 1 }
}

fn span_of(tokens: [Token]) -> Span { tokens[0].span.through(tokens[tokens.size - 1].span) }

fn split_at_punctuation(source: Source) -> List<Clause> {
  var division = Division {}, at: Size = 0
  while at < source.words.size {
    token = source.token(at)
    if as_mark(source, token, division.open) is some(mark) {
      division.end_clause(mark)
      at = token.end_word
      continue
    }

    if starts_sentence(source, token, division.open) { division.end_clause() }
    meant = read_in_clause(source, token, division.open)
    at = meant.end_word
    division.add(meant)
  }

  division.end_clause()
  division.clauses
}

// True for "by descent to" and "and sold to". Without the "and", a phrase such as "bought by" may
// only be saying more about the same transfer.
fn begins_transfer(tokens: [Token]) -> Bool {
  var rest = List<Kind>()
  for token in tokens {
    if not token.kind.is_side_word() { rest.push(token.kind) }
    if rest.size == 3 { break }
  }

  match rest {
    [:phrase(:method(_)), next, ..] => next.direction() == :to
    [:phrase(:also), :phrase(:method(_)), next] => next.direction() == :to
    [:phrase(:also), :phrase(:transfer(:to, some(_))), ..] => true
    else => false
  }
}

// True for "thence by descent" and "and then, in 1900, sold", but not for "then Paris, by descent".
fn begins_onward_transfer(tokens: [Token]) -> Bool {
  at = tokens.find_where(token => {
    token.says_then
      or not (token.kind.is_side_word() or token.kind is :phrase(:also) | :open_bracket)
  }) else return false

  if not tokens[at].says_then { return false }
  next = tokens[at..].first_where(token => {
    token.kind.has_method() or token.kind.shows_party() or token.kind is :phrase(:place(_))
  })

  next?.kind.has_method() == true
}

// Divides "Hale, by descent to her son" at its comma, and "Hale thence by descent" after its owner.
// Doubt may be meant for both pieces, so each keeps all of the clause's words of doubt.
fn split_at_new_owners(source: Source, clause: Clause) -> List<Clause> {
  doubts = clause.tokens.filter(token => token.certainty().is_doubtful())
  var pieces = List<Clause>(), start: Size = 0
  for end in 1..=clause.tokens.size {
    tokens = clause.tokens[start..end]
    is_auction = clause.is_auction and start == 0
    is_at_comma = clause.tokens.get(end)?.kind is some(:comma)
    next = if is_at_comma { end + 1 } else { end }
    rest = clause.tokens[next..]
    ends_here = if begins_onward_transfer(rest) {
      owners.has_owner(source.note, tokens, is_auction)
    } else {
      end == clause.tokens.size
        or (is_at_comma and begins_transfer(rest) and owners.plainly_has_owner(tokens, is_auction))
    }

    if not ends_here { continue }

    pieces.push(Clause {
      span: span_of(tokens),
      tokens: doubts.filter(doubt => not tokens.has(doubt)) + tokens,
      follows_semicolon: start > 0 or clause.follows_semicolon,
      passage: clause.passage,
      is_auction,
    })

    start = next
  }

  pieces
}

pub fn split(phrases: Phrases, note: Str, field: Field) -> List<Clause> {
  source = Source { phrases, note, words: words.split(note), field }
  var clauses = split_at_punctuation(source)
  if field is not :provenance { return clauses }

  // Where a new owner begins depends on who has which part in the words before.
  for edit clause in clauses {
    parts.mark_givers(source, edit clause.tokens)
    parts.mark_owning_auctioneers(edit clause.tokens)
    clause.is_auction = parts.opens_with_auctioneer(clause.tokens)
  }

  var pieces = clauses.flat_map(clause => split_at_new_owners(source, clause))
  for edit piece in pieces {
    parts.mark_sellers(source, edit piece.tokens)
    piece.is_from_receivers_side = parts.is_from_receivers_side(source, piece.tokens)
  }

  pieces
}
