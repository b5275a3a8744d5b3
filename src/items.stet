// Reduces a clause to the items that it mentions: names, places, dates and phrases.
import unicode
import ./catalog { Field, Span }
import ./clauses { Clause, Unparsed }
import ./dates { Date }
import ./days { Range }
import ./parties { Life, Name }
import ./phrases { Meaning }
import ./tokens { Token, open_brackets }

pub type Content = name(Name) | place(Name) | date(Date) | phrase(Meaning)

pub data Item { span: Span, content: Content, follows_comma: Bool, is_auctioneer: Bool }

// The reason to give for an item that a clause has no room for.
pub fn Item.out_of_place(self, note: Str) -> Unparsed {
  Unparsed { reason: "can't tell how \"{wording(note, @span)}\" fits in" }
}

// A stretch of the note, on one line.
pub fn wording(note: Str, span: Span) -> Text {
  unicode.words(note[span.start..span.end]).join(" ")
}

fn is_listed_place_next(tokens: [Token]) -> Bool {
  tokens.first_where(token => token.kind is not :phrase(:particle))?.kind
    is some(:phrase(:place(_)))
}

// Returns how many tokens belong to the name that begins here, or 0. Words that stand together are
// one name, so "Pupil of Jan Steen" is never taken for Jan Steen, even if "pupil of" isn't listed.
pub fn name_size(tokens: [Token], and_joins: Bool) -> Size {
  claim result <= tokens.size
  claim every at in 0..result { not is_qualifier(tokens[at]) }

  if tokens[0].kind is :phrase(:party(_, _)) and is_listed_place_next(tokens[1..]) { return 1 }
  var size: Size = 0
  for at, token in tokens {
    if token.kind.is_proper() or (size > 0 and token.kind is :phrase(:suffix)) {
      size = at + 1
      continue
    }

    goes_on = match token.kind {
      :phrase(:title | :particle) => true
      :hyphen => size > 0
      :phrase(:also) => size > 0 and and_joins
      :comma => size > 0 and tokens.get(at + 1)?.kind is some(:phrase(:suffix))
      else => false
    }

    if not goes_on { break }
  }

  size
}

fn name_or_place(note: Str, tokens: [Token]) -> Content {
  if tokens is [only] and only.kind is :phrase(:party(text, _)) {
    return :name(Name { text, is_listed: true })
  }

  significant = tokens.filter(token => token.kind is not :phrase(:particle))
  if significant is [only] and only.kind is :phrase(:place(text)) {
    return :place(Name { text, is_listed: true })
  }

  span = tokens[0].span.through(tokens[tokens.size - 1].span)
  name = Name { text: wording(note, span), is_listed: false }
  are_places = significant.all(token => token.kind is :phrase(:place(_) | :also))
  if are_places { :place(name) } else { :name(name) }
}

spec fn is_qualifier(token: Token) -> Bool {
  token.kind is :phrase(:alternative | :relation(_) | :owner | :to_owner)
}

pub spec fn keeps_qualifier(items: [Item], token: Token) -> Bool {
  if token.kind is :phrase(meaning) and is_qualifier(token) {
    any item in items { item.content == :phrase(meaning) and item.span == token.span }
  }
}

// Leaves out fillers and words of doubt, which `Clause.certainty` accounts for, and the places of a
// maker's birth and death. In an ownership note, "John and Mary Orr" is one name.
pub fn read_items(note: Str, clause: Clause, field: Field) -> List<Item> {
  claim if succeeds {
    every token in clause.tokens { keeps_qualifier(result, token) }
  }

  items = read_so_far(note, clause.tokens, field)
  if open_brackets(clause.tokens) > 0 { fail Unparsed { reason: unmatched_brackets } }
  items
}

const unmatched_brackets = "its brackets don't match"

// Reads the first tokens of a clause, which may leave a bracket open.
pub fn read_so_far(note: Str, tokens: [Token], field: Field) -> List<Item> {
  // An "or", a "workshop of" or an "owned by" is never lost, or taken for part of a name.
  claim if succeeds {
    every token in tokens { keeps_qualifier(result, token) }
  }

  stop = tokens.first_where(token => token.kind is :unclear_stop(_))
  if stop?.kind is some(:unclear_stop(word)) {
    fail Unparsed { reason: "can't tell whether \"{wording(note, word)}.\" is an abbreviation" }
  }

  unknown = tokens.filter(token => token.kind is :unknown)
  if not unknown.is_empty() {
    listed = unknown.map(token => "\"{wording(note, token.span)}\"").join(", ")
    fail Unparsed { reason: "not in the phrase list, or not a date: {listed}" }
  }

  var items = List<Item>(), at: Size = 0, follows_comma = false, depth = 0
  var last_name: Size = 0, its_life = LifeTokens {}
  while at < tokens.size {
    token = tokens[at]
    is_about_life = its_life.start <= at < its_life.end
    size = name_size(tokens[at..], and_joins: field is :provenance)
    taken = tokens[at..at + max(size, 1)]
    at += taken.size
    content: Content = match token.kind {
      _ if size > 0 => name_or_place(note, taken)
      :date(date) => :date(date)
      _ if token.kind.is_aside() => {
        if token.kind is :open_bracket { depth += 1 }
        if token.kind is :close_bracket { depth -= 1 }
        if depth < 0 { fail Unparsed { reason: unmatched_brackets } }
        if token.kind.sets_off() { follows_comma = true }
        continue
      }
      :phrase(meaning) => :phrase(meaning)
      else => fail Unparsed { reason: "a hyphen joins things that aren't names" }
    }

    if content is :name(name) {
      first = name.text.cut(' ').0
      if not name.is_listed and first.equals_no_case_ascii("of") {
        fail Unparsed { reason: "can't tell how \"{first}\" fits in" }
      }

      last_name = items.size
      its_life = find_life(note, tokens, at, depth, field) else LifeTokens {}
    }

    if is_about_life and content is :place(_) { continue }
    if content is :date(date) and life_in(date, depth > 0) is some(life) {
      if is_about_life and add_life(edit items, last_name, life) { continue }
      if date.marks is not none {
        fail Unparsed { reason: "can't tell whose life date it gives" }
      }
    }

    items.push(Item {
      span: token.span.through(taken[taken.size - 1].span),
      content,
      follows_comma,
      is_auctioneer: taken.size == 1 and token.kind is :phrase(:party(_, true)),
    })

    follows_comma = false
  }

  items
}

fn life_in(date: Date, is_in_brackets: Bool) -> Life? {
  match (date.marks, date.form) {
    (some(:birth), _) => Life { born: date.moment(), died: Range {} }
    (some(:death), _) => Life { born: Range {}, died: date.moment() }
    (none, :period(born, died)) if is_in_brackets => Life { born, died }
    else => none
  }
}

// The positions of the tokens that are about a person's life.
pub data LifeTokens { start: Size = 0, end: Size = 0 }

// Given a clause's tokens, finds the life dates of the name that ends at `name_end`, inside `depth`
// brackets. They come straight after it, or in brackets after a relation or after "of" and a place.
pub fn find_life(
  note: Str,
  tokens: [Token],
  name_end: Size,
  depth: Int,
  field: Field,
) -> LifeTokens? {
  var at = name_end, opened = 0, needs_bracket = false
  while at < tokens.size {
    (token, rest) = (tokens[at], tokens[at + 1..])
    match token.kind {
      :date(date)
        if not needs_bracket
          and life_in(date, depth + opened > 0) is not none => return LifeTokens {
            start: at,
            end: at + 1,
          }
      :open_bracket => {
        size = if field is :maker { life_size(tokens[at..]) } else { 0 }
        if size > 0 { return LifeTokens { start: at, end: at + size } }
        opened += 1
        needs_bracket = false
      }
      :close_bracket => opened -= 1
      :phrase(:relation(_)) => needs_bracket = true
      :phrase(:also | :alternative) if is_relation_next(rest) => {}
      :phrase(:particle)
          if rest.first()?.kind is some(:phrase(:place(_))) and token.is_of(note) => {
        needs_bracket = true
        at += 1
      }
      else => if not token.kind.is_aside() { break }
    }

    at += 1
  }

  none
}

fn is_relation_next(tokens: [Token]) -> Bool {
  tokens.first_where(token => not token.kind.is_aside())?.kind is some(:phrase(:relation(_)))
}

// Given the tokens from an opening bracket on, returns how many of them are life dates and the
// places around those, as in "(Leiden 1626-1679 Leiden)". Returns 0 if there are no life dates.
fn life_size(tokens: [Token]) -> Size {
  var size: Size = 0, depth = 0, has_dates = false
  for token in tokens {
    match token.kind {
      :open_bracket => depth += 1
      :close_bracket => depth -= 1
      :date(date) if life_in(date, is_in_brackets: true) is not none => has_dates = true
      :comma | :phrase(:place(_) | :particle) => {}
      else => if not token.kind.is_remark() { break }  // A lot number is no part of a life.
    }

    size += 1
    if depth == 0 { break }
  }

  if has_dates { size } else { 0 }
}

// A death may follow a birth, as in "(b. 1626, d. 1679)". Returns false for any other second date.
fn add_life(edit items: List<Item>, to: Size, life: Life) -> Bool {
  claim items.size == old items.size
  claim every at in 0..items.size {
    if (old items)[at].content is :phrase(_) { items[at] == (old items)[at] }
  }

  :name(name) = edit items[to].content else panic("life dates are found only for a name")
  first = name.life else {
    name.life = life
    return true
  }

  is_death_after_birth =
    first.died == Range {} and life.born == Range {} and not life.died.is_before(first.born)
  if is_death_after_birth { name.life = Life { born: first.born, died: life.died } }
  is_death_after_birth
}
