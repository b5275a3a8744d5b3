// Reads a card's maker note and date column as one event, the making.
import ./catalog { Card, Field, Quote }
import ./certainty { Certainty, weaker }
import ./clauses { Clause, Unread }
import ./dates { Date }
import ./days { Day, Range }
import ./dividing
import ./makers { Maker, MakerClause }
import ./namesakes { Namesakes, Sighting, add_sighting, is_worded_as }
import ./parties { Name, Party }
import ./phrases { Phrases }

// One thing that a clause says about the making.
pub data Statement<T> { value: T, certainty: Certainty, quote: Quote }

pub data Making {
  makers: List<Statement<Maker>> = [],
  places: List<Statement<Name>> = [],
  dates: List<Statement<Date>> = [],
  quotes: List<Quote> = [],  // every clause that was understood
  unread: List<Unread> = [],
}

// The doubt that a clause casts on the rest of its note. Where it names makers, its words of doubt
// are about them. `parsed` is none if the clause wasn't understood.
fn stray_doubt(clause: Clause, parsed: MakerClause?) -> Certainty {
  if clause.opens_with_or() or clause.ends_with_or() { return :possible }
  own = clause.certainty()
  understood = parsed else return weaker(own.as_stray(), :unconfirmed)
  if understood.makers.is_empty() { return own.as_stray() }
  if own.is_doubtful() { :certain } else { own }
}

// "Attributed to" doubts who made a thing and where, but not when, unless the date comes next.
fn certainty_of_dates(clause: Clause) -> Certainty {
  claim allows_date(clause, result)

  var level = Certainty.certain
  for at, token in clause.tokens {
    if token.certainty() is not :attributed or clause.tokens.get(at + 1)?.kind is some(:date(_)) {
      level = weaker(level, token.certainty())
    }
  }

  level
}

// The maker comes from one of the clauses, and is no surer than any word of it, or than "possible"
// if it has an "or". A master isn't made the maker, and the clause has no words of ownership. To be
// certain, a maker also needs every other clause to be certain, or to be about a rejected
// attribution, and the note to have no unlisted word.
pub spec fn keeps_doubt(
  maker: Statement<Maker>,
  note: Str,
  field: Field,
  clauses: [Clause],
) -> Bool {
  (any clause in clauses {
    clause.span.start == maker.quote.start
      and clause.span.end == maker.quote.end
      and clause.allows(maker.certainty)
      and not clause.has_words_of_ownership()
      and (if clause.tokens.any(token => token.kind is :phrase(:alternative)) {
        maker.certainty is :possible | :rejected
      })
      and if maker.value.party is :named(name) { makers.gives_as_maker(note, field, clause, name) }
  })
    and if maker.certainty == :certain {
      every clause in clauses {
        clause.certainty() is :certain | :rejected and is_all_listed(clause)
      }
    }
}

spec fn is_all_listed(clause: Clause) -> Bool {
  every token in clause.tokens { token.kind is not (:unlisted | :initial | :unknown) }
}

spec fn could_be_person(party: Party?, name: Name) -> Bool {
  party is some(:named(other)) and name.could_be(other)
}

// Nobody is a firm maker whom the note also rejects, or a certain one whom another clause has as
// the master of a workshop or a copyist.
spec fn agree(all: [Statement<Maker>]) -> Bool {
  every maker in all {
    every other in all {
      if maker.value.party is :named(name) {
        if other.certainty == :rejected {
          if could_be_person(other.value.party, name) { maker.certainty is :possible | :rejected }
        } else if other.quote != maker.quote and could_be_person(other.value.relation?.of, name) {
          maker.certainty != :certain
        } else {
          true
        }
      }
    }
  }
}

spec fn is_quote_of(quote: Quote, field: Field, clause: Clause) -> Bool {
  quote.field == field and quote.start == clause.span.start and quote.end == clause.span.end
}

// The date comes from one of the clauses, and is no surer than any word of it but "attributed to".
spec fn keeps_date_doubt(date: Statement<Date>, field: Field, clauses: [Clause]) -> Bool {
  any clause in clauses {
    is_quote_of(date.quote, field, clause) and allows_date(clause, date.certainty)
  }
}

spec fn allows_date(clause: Clause, level: Certainty) -> Bool {
  every token in clause.tokens {
    token.certainty() == :attributed or level.strength <= token.certainty().strength
  }
}

// The clause is quoted by the making, or else kept as unparsed.
spec fn Making.accounts_for(self, field: Field, clause: Clause) -> Bool {
  (any quote in @quotes { is_quote_of(quote, field, clause) })
    or any unread in @unread { is_quote_of(unread.quote, field, clause) }
}

pub spec fn Making.is_from(self, card: Card) -> Bool {
  (every maker in @makers { maker.quote.is_from(card) })
    and (every place in @places { place.quote.is_from(card) })
    and (every date in @dates { date.quote.is_from(card) })
    and (every quote in @quotes { quote.is_from(card) })
    and every unread in @unread { unread.quote.is_from(card) }
}

// Whatever is said about the making is in a clause that's quoted.
pub spec fn Making.is_quoted(self) -> Bool {
  if @quotes.is_empty() {
    @makers.is_empty() and @places.is_empty() and @dates.is_empty()
  }
}

// A maker with a rival is open to question, as in "Steen; possibly Hals". So is one who follows
// "formerly attributed to" or "circle of", and might be more of the same list. A denial
// with an unlisted word may be about him, as in "Steen; Not Verified".
fn limit_from_rivals(clauses: [Clause], at: Size) -> Certainty {
  require at < clauses.size
  claim if result == :certain {
    every clause in clauses {
      clause.certainty() is :certain | :rejected and is_all_listed(clause)
    }
  }

  has_rival = clauses.any(clause => {
    clause.certainty() is not (:certain | :rejected)
      or clause.tokens.any(token => token.certainty() is :unconfirmed)
  })

  may_continue_list = clauses[..at].any(clause => {
    clause.certainty() is :rejected
      or clause.tokens.any(token => token.kind is :phrase(:relation(_)))
  })

  if has_rival or may_continue_list { :unconfirmed } else { :certain }
}

// Another clause may take a maker back, as in "Steen; not by Steen" and "Steen. Copy after Steen".
fn reconsidered(maker: Statement<Maker>, all: [Statement<Maker>]) -> Certainty {
  :named(name) = maker.value.party else return maker.certainty
  is_also_rejected = all.any(other => {
    other.certainty is :rejected and other.value.party is :named(former) and name.could_be(former)
  })

  if is_also_rejected { return weaker(maker.certainty, :possible) }
  is_also_master = all.any(other => {
    other.certainty is not :rejected
      and other.quote != maker.quote
      and other.value.relation?.of is some(:named(master))
      and name.could_be(master)
  })

  if is_also_master { weaker(maker.certainty, :unconfirmed) } else { maker.certainty }
}

fn statements<T: Copy + Owned>(
  values: [T],
  certainty: Certainty,
  quote: Quote,
) -> List<Statement<T>> {
  claim every statement in result {
    statement.certainty == certainty and statement.quote == quote and values.has(statement.value)
  }

  values.map(value => Statement { value, certainty, quote })
}

fn read_note(card: Card, field: Field, clauses: [Clause]) -> Making {
  claim result.is_from(card) and result.is_quoted()
  claim every maker in result.makers { keeps_doubt(maker, card.note(field), field, clauses) }
  claim agree(result.makers)
  claim every date in result.dates { keeps_date_doubt(date, field, clauses) }
  claim every clause in clauses { result.accounts_for(field, clause) }

  var making = Making {}, understood = List<MakerClause?>(), stray = Certainty.certain
  for at, clause in clauses {
    invariant every done in 0..at {
      if understood[done] is some(parsed) {
        parsed.is_faithful_to(card.note(field), field, clauses[done])
      }
    }

    parsed: MakerClause? = makers.read_clause(card.note(field), field, clause) catch e {
      making.unread.push(Unread { quote: card.quote(field, clause.span), reason: e.reason })
      none
    }

    stray = weaker(stray, stray_doubt(clause, parsed))
    understood.push(parsed)
  }

  for at, clause in clauses {
    invariant every i in 0..clauses.size {
      if i < at or understood[i] is none { making.accounts_for(field, clauses[i]) }
    }

    parsed = understood[at] else continue
    quote = card.quote(field, clause.span)
    var of_makers = weaker(weaker(clause.certainty(), stray), limit_from_rivals(clauses, at))
    if parsed.are_alternatives { of_makers = weaker(of_makers, :possible) }
    making.makers.append(statements(parsed.makers, of_makers, quote))
    making.places.append(statements(parsed.places, of_makers, quote))

    // If the clause names no maker, then `stray` has all of its doubt.
    making.dates.append(statements(parsed.dates, weaker(certainty_of_dates(clause), stray), quote))
    making.quotes.push(quote)
  }

  making.makers =
    making.makers.map(maker => Statement { ..maker, certainty: reconsidered(maker, making.makers) })
  making
}

pub fn Making.sightings(self) -> List<Sighting> {
  var seen = List<Sighting>()
  for at, maker in @makers {
    add_sighting(edit seen, :maker(at), maker.value.party)
    add_sighting(edit seen, :master(at), maker.value.relation?.of)
  }

  seen
}

// The statement is the one that was read, and at most adds which namesake each name is.
spec fn says_the_same(maker: Statement<Maker>, own: Statement<Maker>) -> Bool {
  maker.certainty == own.certainty
    and maker.quote == own.quote
    and is_worded_as(maker.value.party, own.value.party)
    and is_worded_as(maker.value.relation?.of, own.value.relation?.of)
}

fn identified(take maker: Statement<Maker>, at: Size, known: Namesakes) -> Statement<Maker> {
  claim says_the_same(result, old maker)

  known.identify(:maker(at), edit maker.value.party)
  if edit maker.value.relation is some(relation) and edit relation.of is some(master) {
    known.identify(:master(at), edit master)
  }

  maker
}

pub fn read_making(phrases: Phrases, card: Card) -> Making {
  spec maker_clauses = dividing.split(phrases, card.maker, :maker)
  spec date_clauses = dividing.split(phrases, card.date, :date)
  claim result.is_from(card) and result.is_quoted()
  claim every maker in result.makers {
    any own: Statement<Maker> {
      says_the_same(maker, own) and keeps_doubt(own, card.maker, :maker, maker_clauses)
    }
  }

  claim agree(result.makers)
  claim every date in result.dates {
    keeps_date_doubt(date, :maker, maker_clauses) or keeps_date_doubt(date, :date, date_clauses)
  }

  claim every clause in maker_clauses { result.accounts_for(:maker, clause) }
  claim every clause in date_clauses { result.accounts_for(:date, clause) }

  var making = read_note(card, :maker, dividing.split(phrases, card.maker, :maker))
  known = Namesakes(making.sightings())
  making.makers = List.filled_by(making.makers.size, at => identified(making.makers[at], at, known))
  dated = read_note(card, :date, dividing.split(phrases, card.date, :date))
  making.dates.extend(dated.dates)
  making.quotes.extend(dated.quotes)
  making.unread.extend(dated.unread)
  making
}

// The date says something about when the object was made, which "n.d." doesn't.
pub spec fn is_given(date: Statement<Date>) -> Bool {
  date.certainty != :rejected and date.value.moment() != Range {}
}

pub fn Making.dates_given(self) -> List<Statement<Date>> {
  @dates.filter(date => date.certainty is not :rejected and date.value.moment() != Range {})
}

// Covers every date that's given, since one wording of an event is no reason to narrow another.
pub fn Making.range(self, only: Field? = none) -> Range {
  spec counted =
    @dates.filter(date => is_given(date) and (only is none or date.quote.field == only))
  claim every date in counted {
    every day: Day {
      if date.value.moment().has(day) { result.has(day) }
    }
  }

  // It's no wider than that takes.
  claim if counted.is_empty() {
    result == Range {}
  } else {
    (any date in counted { date.value.moment().earliest == result.earliest })
      and any date in counted { date.value.moment().latest == result.latest }
  }

  given = @dates_given().filter(date => only is none or date.quote.field == only)
  var range = given.first()?.value.moment() else return Range {}
  for date in given { range = range.joined_with(date.value.moment()) }
  range
}

// The range covers each date, so it's as sure as the surest of them.
pub fn Making.date_certainty(self) -> Certainty? {
  claim (result is some(:certain | :unconfirmed))
    == any date in @dates { is_given(date) and date.certainty is :certain | :unconfirmed }

  @dates_given().max_by(date => date.certainty.strength)?.certainty
}

// The date is that of a stage of the making, and every day of it is after `day`.
pub spec fn is_stage_after(date: Statement<Date>, day: Day) -> Bool {
  is_given(date)
    and date.value.has_role
    and date.value.moment().earliest is some(first)
    and day < first
}

// The first day by which the making can have reached every date that's given with a role.
pub fn Making.last_stage(self) -> Day? {
  claim every day: Day {
    (result is some(first) and day < first) == any date in @dates { is_stage_after(date, day) }
  }

  @dates_given()
    .filter_map(date => if date.value.has_role { date.value.moment().earliest } else { none })
    .max()
}
