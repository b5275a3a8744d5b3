// Reads one clause of a maker note or of the date column.
import ./catalog { Field, Span }
import ./clauses { Clause, Unparsed }
import ./dates { Date }
import ./days { Range }
import ./items { Item, read_items }
import ./parties { Name, Party, Relation, Unnamed }

pub data Maker { party: Party, role: Text? = none, relation: Relation? = none }

pub data MakerClause {
  makers: List<Maker> = [],
  are_alternatives: Bool = false,  // "Steen or Hals"
  places: List<Name> = [],
  dates: List<Date> = [],
}

type Reader {
  note: Str,
  parsed: MakerClause = MakerClause {},
  role: Text? = none,
  relation: Text? = none,  // it covers a list of names, since "workshop of A and B" may mean both
  unused_relation: Item? = none,  // no name has followed it yet
  connective: Item? = none,  // an "and" or an "or" that no maker has followed yet
  has_new_role: Bool = false,
  has_undated_role: Bool = false,  // no date has followed the latest role
  is_after_place: Bool = false,
  is_after_relation: Bool = false,
  date_before: Date? = none,  // the item just before, if that's a date
}

// In "workshop of Steen", the maker is someone with no name, and never Steen himself.
fn associate(kind: Str, of: Name, span: Span) -> Maker {
  Maker {
    party: :unnamed(Unnamed { description: "{kind} of {of.text}", field: :maker, span }),
    relation: Relation { kind, of: :named(of) },
  }
}

fn Reader.expects_maker(self) -> Bool {
  @parsed.makers.is_empty() or @connective is not none or @has_new_role
}

fn Reader.add(edit self, item: Item, take maker: Maker) {
  if not @expects_maker() { fail item.out_of_place(@note) }
  maker.role = @role
  @parsed.makers.push(maker)
  @connective = none
  @unused_relation = none
  @has_new_role = false
}

fn Reader.add_name(edit self, item: Item, name: Name) {
  // In "after a 1642 Rembrandt", the "after" that was read with the date may be a relation.
  may_be_master = @date_before?.form is some(:limit(first) | :period(first, _))
    and first.earliest is not none
    and first.latest is none
  if may_be_master and not item.follows_comma { fail item.out_of_place(@note) }

  kind = @relation else return @add(item, Maker { party: :named(name) })

  // The relation may well not be about Hals in "school of Paris, Hals", "Steen (after), Hals" or
  // "after Steen, engraved by Hals".
  if @unused_relation is some(relation) {
    may_trail = item.follows_comma and not @parsed.makers.is_empty()
    if may_trail or not @is_after_relation { fail relation.out_of_place(@note) }
  } else if @has_new_role {
    fail item.out_of_place(@note)
  }

  if @expects_maker() { return @add(item, associate(kind, name, item.span)) }

  // In "Hals after Steen", the relation describes the maker who was just named.
  edit last = @parsed.makers[@parsed.makers.size - 1]
  is_same = last.party is :named(maker) and maker.could_be(name)
  if is_same or last.relation is not none { fail item.out_of_place(@note) }
  last.relation = Relation { kind, of: :named(name) }
  @unused_relation = none
}

// Deals with a relation that comes last, as in "Steen and workshop" or "Steen, circle of".
fn Reader.add_trailing_relation(edit self, item: Item, kind: Str) {
  some(Maker { party: :named(name), relation: none, .. }) =
    copy @parsed.makers.last() else fail item.out_of_place(@note)
  if @connective is not none { return @add(item, associate(kind, name, item.span)) }

  for edit maker in @parsed.makers {
    if maker.relation is not none { fail item.out_of_place(@note) }
    if maker.party is :named(named) {
      maker = Maker { ..associate(kind, named, item.span), role: maker.role }
    }
  }
}

// The range that two dates bound, if one has just a first day and the other just a last.
fn bounded_by(first: Range, last: Range) -> Range? {
  if first.latest is not none or last.earliest is not none { return none }
  Range { earliest: try first.earliest, latest: try last.latest }
}

// "After 1660, before 1670" is one date.
fn Reader.add_date(edit self, date: Date) {
  if @date_before is none { return @parsed.dates.push(date) }
  edit last = @parsed.dates[@parsed.dates.size - 1]
  (one, other) = (last.moment(), date.moment())
  range = bounded_by(one, other) else bounded_by(other, one) else return @parsed.dates.push(date)
  if range.is_empty() {
    fail Unparsed { reason: "its dates leave no day for the event" }
  }

  last = Date {
    form: :around(range),
    is_approximate: last.is_approximate or date.is_approximate,
    has_role: date.has_role,
  }
}

fn Reader.read(edit self, item: Item) {
  match item.content {
    :name(name) => @add_name(item, name)
    :place(place) => {
      start = if @is_after_place { @parsed.places.pop() } else { none }
      @parsed.places.push(parties.joined_place(start, place))
    }
    :date(date) => {
      @add_date(Date { ..date, has_role: @role is not none })
      @has_undated_role = false
    }
    :phrase(:unnamed) if @unused_relation is none => {
      description = items.wording(@note, item.span)
      @add(item, Maker { party: :unnamed(Unnamed { description, field: :maker, span: item.span }) })
    }
    :phrase(:relation(kind)) if @unused_relation is none => {
      @relation = kind
      @unused_relation = item
    }
    :phrase(:role(role)) => {
      @role = role
      @has_new_role = true
      @has_undated_role = true
    }
    :phrase(:also | :alternative) if @connective is none and @unused_relation is none => {
      if @parsed.makers.is_empty() { fail item.out_of_place(@note) }
      if item.content is :phrase(:alternative) { @parsed.are_alternatives = true }
      @connective = item
    }
    :phrase(:transfer(:to, none)) => {}  // This is the "by" of "by Jan Steen".
    :phrase(_) => fail item.out_of_place(@note)
  }

  @is_after_place = item.content is :place(_)
  @is_after_relation = item.content is :phrase(:relation(_))
  @date_before = if item.content is :date(date) { date } else { none }
}

spec fn is_relation(item: Item) -> Bool { item.content is :phrase(:relation(_)) }

// No relation comes before the name, as one does in "workshop of Steen and Hals".
spec fn leads_with(items: [Item], name: Name) -> Bool {
  any at in 0..items.size {
    items[at].content == :name(name) and every before in 0..at { not is_relation(items[before]) }
  }
}

// An "and" or an "or" comes before `at`, with no name since.
spec fn follows_connective(items: [Item], at: Int) -> Bool {
  at <= items.size and any start in 0..at {
    items[start].content is :phrase(:also | :alternative)
      and every between in start..at { items[between].content is not :name(_) }
  }
}

// The relation at `at` is plainly about someone else, as in "Hals after Steen" and "Steen and
// workshop", but not in "Steen (workshop)".
spec fn is_about_another(items: [Item], at: Int) -> Bool {
  follows_connective(items, at)
    or (items.get(at + 1) is some(next) and next.content is :name(_) and not next.follows_comma)
}

// The items name this person as a maker, and not as the master of a workshop or a copyist.
pub spec fn names_outright(items: [Item], name: Name) -> Bool {
  leads_with(items, name) and every at in 0..items.size {
    if is_relation(items[at]) { is_about_another(items, at) }
  }
}

// What was read keeps the clause's "or", and has no master or owner as a maker.
pub spec fn MakerClause.is_faithful_to(self, note: Str, field: Field, clause: Clause) -> Bool {
  (if clause.tokens.any(token => token.kind is :phrase(:alternative)) { @are_alternatives })
    and not clause.has_words_of_ownership()
    and every maker in @makers {
      if maker.party is :named(name) { gives_as_maker(note, field, clause, name) }
    }
}

pub fn read_clause(note: Str, field: Field, clause: Clause) -> MakerClause {
  claim if succeeds { result.is_faithful_to(note, field, clause) }

  read_makers(note, field, read_items(note, clause, field))
}

pub spec fn gives_as_maker(note: Str, field: Field, clause: Clause, name: Name) -> Bool {
  opaque
  read_items(note, clause, field) returns items and names_outright(items, name)
}

fn read_makers(note: Str, field: Field, items: [Item]) -> MakerClause {
  claim if succeeds {
    result.are_alternatives == items.any(item => item.content is :phrase(:alternative))
  }

  claim if succeeds {
    every item in items { item.content is not :phrase(:owner | :to_owner) }
  }

  claim if succeeds {
    every maker in result.makers {
      if maker.party is :named(name) { names_outright(items, name) }
    }
  }

  var reader = Reader { note }
  spec var last_relation = 0
  for at, item in items {
    // A name is taken as a maker only until the first relation.
    invariant if reader.relation is none {
      reader.unused_relation is none and every seen in 0..at { not is_relation(items[seen]) }
    }

    invariant if reader.connective is not none { follows_connective(items, at) }
    invariant if reader.unused_relation is not none {
      0 <= last_relation < at
        and (if reader.is_after_relation { last_relation == at - 1 })
        and if reader.connective is not none { follows_connective(items, last_relation) }
    }

    invariant every maker in reader.parsed.makers {
      if maker.party is :named(name) { leads_with(items, name) }
    }

    // While there's a named maker, only the latest relation may still turn out to be about him.
    invariant if reader.parsed.makers.any(maker => maker.party is :named(_)) {
      every seen in 0..at {
        if is_relation(items[seen]) {
          is_about_another(items, seen)
            or (reader.unused_relation is not none and seen == last_relation)
        }
      }
    }

    spec last_relation = if is_relation(item) { at } else { last_relation }
    if field is :date and item.content is not (:date(_) | :phrase(:role(_))) {
      fail item.out_of_place(note)
    }

    reader.read(item)
  }

  if copy reader.unused_relation is some(item) and copy reader.relation is some(kind) {
    reader.add_trailing_relation(item, kind)
  }

  // In "1925 (cast)", the roles come after their dates.
  if reader.has_undated_role {
    for edit date in reader.parsed.dates { date.has_role = true }
  }

  if reader.connective is some(item) { fail item.out_of_place(note) }
  if reader.parsed == MakerClause {} {
    fail Unparsed { reason: "it gives no maker, place or date" }
  }

  reader.parsed
}
