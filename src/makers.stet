// Reads one clause of a maker note or of the date column.
import ./catalog { Field, Span }
import ./clauses { Clause, Unparsed }
import ./dates { Date }
import ./items { Item, Name, Party, Relation, Unnamed }

pub data Maker { party: Party, role: Text? = none, relation: Relation? = none }

pub data MakerClause {
  makers: List<Maker> = [],
  are_alternatives: Bool = false,  // "Steen or Hals"
  places: List<Name> = [],
  dates: List<Date> = [],
}

type Reader {
  note: Str,
  found: MakerClause = MakerClause {},
  role: Text? = none,
  relation: Text? = none,  // it covers every later name, since "workshop of A and B" may mean both
  unused_relation: Item? = none,  // no name has followed it yet
  connective: Item? = none,  // an "and" or an "or" that no maker has followed yet
  has_new_role: Bool = false,
  is_after_place: Bool = false,
  is_after_relation: Bool = false,
}

// In "workshop of Steen", the maker is someone with no name, and never Steen himself.
fn associate(kind: Str, of: Name, span: Span) -> Maker {
  Maker {
    party: :unnamed(Unnamed { description: "{kind} of {of.text}", field: :maker, span }),
    relation: Relation { kind, of: :named(of) },
  }
}

fn Reader.expects_maker(self) -> Bool {
  @found.makers.is_empty() or @connective is not none or @has_new_role
}

fn Reader.add(edit self, item: Item, take maker: Maker) {
  if not @expects_maker() { fail item.out_of_place(@note) }
  maker.role = @role
  @found.makers.push(maker)
  @connective = none
  @unused_relation = none
  @has_new_role = false
}

fn Reader.add_name(edit self, item: Item, name: Name) {
  kind = @relation else return @add(item, Maker { party: :named(name) })

  // In "Steen (after), engraved by Hals", the relation may well belong to the name before it.
  if @unused_relation is some(relation) and not @found.makers.is_empty() {
    if item.follows_comma or not @is_after_relation { fail relation.out_of_place(@note) }
  }

  if @expects_maker() { return @add(item, associate(kind, name, item.span)) }

  // In "Hals after Steen", the relation describes the maker who was just named.
  edit last = @found.makers[@found.makers.size - 1]
  is_same = last.party is :named(maker) and maker.is_same_as(name)
  if is_same or last.relation is not none { fail item.out_of_place(@note) }
  last.relation = Relation { kind, of: :named(name) }
  @unused_relation = none
}

// Deals with a relation that comes last, as in "Steen and workshop" or "Steen, circle of".
fn Reader.add_trailing_relation(edit self, item: Item, kind: Str) {
  some(Maker { party: :named(name), relation: none, .. }) =
    copy @found.makers.last() else fail item.out_of_place(@note)
  if @connective is not none { return @add(item, associate(kind, name, item.span)) }

  for edit maker in @found.makers {
    if maker.relation is not none { fail item.out_of_place(@note) }
    if maker.party is :named(named) {
      maker = Maker { ..associate(kind, named, item.span), role: maker.role }
    }
  }
}

fn Reader.read(edit self, item: Item) {
  match item.content {
    :name(name) => @add_name(item, name)
    :place(place) => {
      start = if @is_after_place { @found.places.pop() } else { none }
      @found.places.push(items.joined_place(start, place))
    }
    :date(date) => @found.dates.push(date)
    :phrase(:unnamed) if @unused_relation is none => {
      description = items.wording(@note, item.span)
      @add(item, Maker { party: :unnamed(Unnamed { description, field: :maker, span: item.span }) })
    }
    :phrase(:relation(kind)) if @unused_relation is none => {
      @relation = kind
      @unused_relation = item
    }
    :phrase(:role(role)) => {
      @role = role
      @has_new_role = true
    }
    :phrase(:also | :alternative) if @connective is none and @unused_relation is none => {
      if @found.makers.is_empty() { fail item.out_of_place(@note) }
      if item.content is :phrase(:alternative) { @found.are_alternatives = true }
      @connective = item
    }
    :phrase(:transfer(:to, none)) => {}  // This is the "by" of "by Jan Steen".
    :phrase(_) => fail item.out_of_place(@note)
  }

  @is_after_place = item.content is :place(_)
  @is_after_relation = item.content is :phrase(:relation(_))
}

pub fn read_clause(note: Str, field: Field, clause: Clause) -> MakerClause {
  var reader = Reader { note }
  for item in items.read_items(note, clause, field) {
    if field is :date and item.content is not (:date(_) | :phrase(:role(_))) {
      fail item.out_of_place(note)
    }

    reader.read(item)
  }

  if copy reader.unused_relation is some(item) and copy reader.relation is some(kind) {
    reader.add_trailing_relation(item, kind)
  }

  if reader.connective is some(item) { fail item.out_of_place(note) }
  if reader.found == MakerClause {} { fail Unparsed { reason: "it gives no maker, place or date" } }
  reader.found
}
