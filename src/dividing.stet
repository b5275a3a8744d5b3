// Divides a note into clauses.
import ./catalog { Field }
import ./clauses { Clause }
import ./items
import ./owners
import ./parts
import ./phrases { Phrases }
import ./tokens { Kind, Source, Token, open_brackets }
import ./words { Word }

// One word after these tokens is taken for a place, as in "Mary Hale, Leeds". After "her son" it
// may be his name.
fn leads_to_place(tokens: [Token]) -> Bool {
  mark = tokens.last_where(token => not token.kind.is_remark()) else return false
  if not mark.kind.sets_off() { return false }
  last = tokens.find_last_where(token => {
    token.kind.is_party() or token.kind.direction() is not none
  }) else return false

  if tokens[last].kind is not :phrase(:kin(_)) { return tokens[last].kind.is_party() }
  tokens[last..].any(token => token.kind is :phrase(:place(_)))
}

// True if the last token would be a name by itself in an ownership note, as "Geo" would in "sold to
// Geo" but "Roe" wouldn't in "Ann Roe".
fn ends_with_whole_name(note: Str, tokens: [Token]) -> Bool {
  var start: Size = 0, end: Size = 0
  while end < tokens.size {
    start = end
    end += max(items.name_size(tokens[start..], and_joins: true), 1)
  }

  name = tokens[start..]
  name.last()?.kind is some(:unlisted)
    and (name.size == 1 or (name.size == 2 and name[0].is_of(note)))
    and not leads_to_place(tokens[..start])
}

// True if the full stop at `at` stands between an unlisted word and a name, on one line. `before`
// is its clause so far.
fn may_abbreviate(source: Source, at: Size, before: [Token]) -> Bool {
  before.last()?.kind is some(:unlisted | :unknown)
    and source.words[at - 1].shape is :capitalized | :lower_case
    and not source.words[at].starts_line
    and source.words.get(at + 1)?.starts_line == false
    and source.begins_name(at + 1)
    and (source.field is not :provenance or ends_with_whole_name(source.note, before))
}

// True if the last name in `before` has life dates that go on to the word at `start`, or past it.
fn is_life_unfinished(source: Source, start: Size, before: [Token]) -> Bool {
  last = before.find_last_where(token => token.kind.shows_name()) else return false

  name_end = last + items.name_size(before[last..], and_joins: false)
  var after_name = copy before[name_end..], at = start
  while at < source.words.size {
    token = source.token(at)
    may_go_on = token.kind.is_aside()
      or token.kind is :date(_)
      or token.kind is :phrase(:place(_) | :particle | :relation(_) | :also | :alternative)
    if not may_go_on { break }
    after_name.push(token)
    at = token.end_word
  }

  depth = open_brackets(before[..name_end])
  life = items.find_life(source.note, after_name, 0, depth, source.field) else return false
  name_end + life.end > before.size
}

fn can_end_clause(kind: Kind) -> Bool {
  match kind {
    :phrase(:transfer(:whom, _)) => true  // as the name that it stands for could
    :phrase(:doubt(_) | :relation(_) | :role(_) | :owner) | :skipped(_) => false
    :phrase(:also | :alternative | :title | :particle) => false
    :comma | :open_bracket | :hyphen | :unclear_stop(_) => false
    else => kind.direction() is none
  }
}

// A clause may end with no mark of its own: at the end of a line, or where the full stop of an
// abbreviation also ends the sentence, as in "Orr & Co. Sold in 1900".
fn starts_sentence(
  before: Kind,
  word_before: Word,
  kind: Kind,
  word: Word,
  starts_line: Bool,
) -> Bool {
  if not can_end_clause(before) or kind is :semicolon { return false }
  if starts_line { return true }
  if word_before.key != "." or not (word.shape is :capitalized or kind.is_whom()) { return false }
  if kind is :phrase(:suffix) { return false }
  before is not :initial
    or kind is not (:initial | :unlisted | :phrase(:party(_, _) | :place(_) | :particle))
}

fn names_owner(tokens: [Token], is_auction: Bool) -> Bool {
  tokens.any(token => token.kind.direction() == :to)
    or (not is_auction
      and not tokens.any(
        token => token.kind.direction() is not none or token.kind is :phrase(:unsold)
      )
      and tokens.any(token => token.kind.is_party()))
}

// Unlike `names_owner`, it finds an owner whom no "to" leads to, as in "Hale, inherited from Orr".
fn would_have_owner(note: Str, tokens: [Token], is_auction: Bool) -> Bool {
  last = tokens.last() else return false
  closing = List.filled(max(open_brackets(tokens), 0), Token { ..last, kind: :close_bracket })
  span = tokens[0].span.through(last.span)
  owners.has_owner(note, Clause {
    span,
    tokens: copy tokens + closing,
    follows_semicolon: false,
    passage: 0,
    is_auction,
  })
}

// True for "by descent to" and "and sold to". Without the "and", a phrase such as "bought by" may
// only be saying more about the same transfer.
fn begins_transfer(tokens: [Token]) -> Bool {
  var rest = List<Kind>()
  for token in tokens {
    if not token.kind.is_side_word() { rest.push(token.kind) }
    if rest.size == 3 { break }
  }

  match rest {
    [:phrase(:method(_)), next, ..] => next.direction() == :to
    [:phrase(:also), :phrase(:method(_)), next] => next.direction() == :to
    [:phrase(:also), :phrase(:transfer(:to, some(_))), ..] => true
    else => false
  }
}

// True for "thence by descent" and "and then, in 1900, sold", but not for "then Paris, by descent".
fn begins_onward_transfer(tokens: [Token]) -> Bool {
  at = tokens.find_where(token => {
    token.says_then
      or not (token.kind.is_side_word() or token.kind is :phrase(:also) | :open_bracket)
  }) else return false

  if not tokens[at].says_then { return false }
  next = tokens[at..].first_where(token => {
    token.kind.has_method() or token.kind.shows_party() or token.kind is :phrase(:place(_))
  })

  next?.kind.has_method() == true
}

// Divides "Hale, by descent to her son" at its comma, and "Hale thence by descent" after its owner.
// Doubt may be meant for both parts, so each keeps all of the clause's words of doubt.
fn split_at_new_owners(source: Source, clause: Clause) -> List<Clause> {
  doubts = clause.tokens.filter(token => token.certainty().is_doubtful())
  var pieces = List<Clause>(), start: Size = 0
  for end in 1..=clause.tokens.size {
    tokens = clause.tokens[start..end]
    is_auction = clause.is_auction and start == 0
    is_at_comma = clause.tokens.get(end)?.kind is some(:comma)
    next = if is_at_comma { end + 1 } else { end }
    rest = clause.tokens[next..]
    ends_here = if begins_onward_transfer(rest) {
      names_owner(tokens, is_auction) or would_have_owner(source.note, tokens, is_auction)
    } else {
      end == clause.tokens.size
        or (is_at_comma and begins_transfer(rest) and names_owner(tokens, is_auction))
    }

    if not ends_here { continue }

    pieces.push(Clause {
      span: tokens[0].span.through(tokens[tokens.size - 1].span),
      tokens: doubts.filter(doubt => not tokens.has(doubt)) + tokens,
      follows_semicolon: start > 0 or clause.follows_semicolon,
      passage: clause.passage,
      is_auction,
    })

    start = next
  }

  pieces
}

pub fn split(phrases: Phrases, note: Str, field: Field) -> List<Clause> {
  source = Source { phrases, note, words: words.split(note), field }
  var clauses = List<Clause>(), at: Size = 0
  var is_open = false, follows_semicolon = false, passage: Size = 0, depth: Size = 0
  while at < source.words.size {
    var token = source.token(at)

    // The comma in "Hale, from whom" does a semicolon's job, but both sides are one passage.
    is_comma_before_whom = field is :provenance
      and token.kind is :comma
      and source.meaning_at(token.end_word) is some(:transfer(:whom, _))
    if is_comma_before_whom { token.kind = :semicolon }
    if is_open and clauses.last() is some(open) and open.tokens.last() is some(before) {
      if token.kind is :full_stop and may_abbreviate(source, at, open.tokens) {
        token.kind = :unclear_stop(word: source.words[at - 1].span)
      }

      breaks = source.words[at].starts_line and not is_life_unfinished(source, at, open.tokens)
      is_open =
        not starts_sentence(before.kind, source.words[at - 1], token.kind, source.words[at], breaks)
      if is_open and parts.as_givers_of(source, token, open.tokens) is some(from) { token = from }
    }

    if token.kind is :open_bracket { depth += 1 }
    if token.kind is :close_bracket and depth > 0 { depth -= 1 }
    if token.kind is :semicolon | :full_stop {
      if depth == 0 and not is_comma_before_whom { passage += 1 }
      follows_semicolon = is_open and token.kind is :semicolon
      is_open = false
    } else {
      if not is_open {
        clauses.push(Clause { span: token.span, tokens: [], follows_semicolon, passage })
      }

      edit clause = clauses[clauses.size - 1]
      clause.span.end = token.span.end
      clause.tokens.push(token)
      is_open = true
      follows_semicolon = false
    }

    at = token.end_word
  }

  if field is not :provenance { return clauses }
  for edit clause in clauses {
    parts.mark_givers(source, edit clause.tokens)
    parts.mark_owning_auctioneers(edit clause.tokens)
    clause.is_auction = parts.opens_with_auctioneer(clause.tokens)
  }

  var pieces = clauses.flat_map(clause => split_at_new_owners(source, clause))
  for edit piece in pieces {
    parts.mark_sellers(source, edit piece.tokens)
    piece.is_from_receivers_side = parts.is_from_receivers_side(source, piece.tokens)
  }

  pieces
}
