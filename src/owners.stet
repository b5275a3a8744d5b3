// Reads one clause of an ownership note.
import ./clauses { Clause, Unparsed }
import ./dates { Date }
import ./days { Day, Range }
import ./items { Item, read_items, read_so_far }
import ./parties { Life, Name, Party, Unnamed, died_before_birth }
import ./phrases { Direction, Method, Percent }
import ./tokens { Token }

pub data Mention {
  party: Party,
  kin: Text? = none,       // "son", for "her son"
  is_maker: Bool = false,  // "the artist"
  place: Name? = none,
  life_on_card: Life? = none,  // an owner's or a giver's, from any of the card's clauses
  is_supplied: Bool = false,   // it's the museum, though the clause doesn't name it
  is_whom: Bool = false,       // it's a giver who stands for the owner in the clause before
}

// Any spelling that links to the museum's name is the museum.
pub fn Mention.is_museum(self, museum: Name) -> Bool {
  @party is :named(name) and name.key() == museum.key()
}

// The dates beside a name come first, since the card may also have a namesake's.
pub fn Mention.life(self) -> Life? { @party.life() else @life_on_card }

pub fn is_same_party(a: Mention, b: Mention) -> Bool {
  // Two people who were never alive together aren't one, unless both are "the artist".
  claim if result and not (a.is_maker and b.is_maker) {
    not died_before_birth(a.party, b.party) and not died_before_birth(b.party, a.party)
  }

  (a.is_maker and b.is_maker) or (a.party is :named(x) and b.party is :named(y) and x.is_same_as(y))
}

// `owner` is the one in the clause before the giver's.
pub fn is_owner_before(giver: Mention, owner: Mention) -> Bool {
  giver.is_whom or is_same_party(giver, owner)
}

pub data Written {
  range: Range = Range {},
  is_approximate: Bool = false,
  part: (Percent, Percent)? = none,
}

// What one clause says. It has an owner, or words of transfer, or both.
pub data Holding {
  owner: Mention? = none,
  has_transfer: Bool = false,
  method: Method? = none,
  is_estate_sale: Bool = false,
  giver: Mention? = none,
  dealer: Mention? = none,
  place: Name? = none,          // of the transfer, where no party has been named yet
  start: Written = Written {},  // or of the order, if it's a commission
  end: Written = Written {},
}

pub fn Holding.may_follow_death(self) -> Bool {
  claim result == @is_to_heir_or_from_estate()

  @is_estate_sale or @method?.follows_death == true
}

pub spec fn Holding.is_to_heir_or_from_estate(self) -> Bool {
  @is_estate_sale or @method is some(:descent | :inheritance | :bequest)
}

// The clause makes an event, and each of its dates has an event to belong to.
pub spec fn Holding.is_complete(self) -> Bool {
  (if @owner is none { @has_transfer and @end.range == Range {} })
    and if @method is not none { @has_transfer }
}

pub type OwnerClause = holding(Holding) | gap

type Slot = owner | giver | dealer

table slot_for(direction: Direction) -> Slot {
  :to                   => :owner
  :from or :by or :whom => :giver
  :through              => :dealer
}

fn Holding.mention(self, slot: Slot) -> edit Mention? {
  match slot {
    :owner => @owner
    :giver => @giver
    :dealer => @dealer
  }
}

// A phrase of transfer that no party has followed yet. "His sale" is complete without one.
data Awaited { slot: Slot, phrase: Item, is_optional: Bool }

type Reader {
  note: Str,
  holding: Holding = Holding {},
  first_slot: Slot = :owner,   // for a party that no phrase of transfer leads to
  lacks_dealer: Bool = false,  // it's a sale, and no phrase leads to its dealer
  awaited: Awaited? = none,
  latest: Slot? = none,  // the last to be filled
}

fn Reader.stop_waiting(edit self) {
  if @awaited.take() is some(awaited) and not awaited.is_optional {
    fail awaited.phrase.out_of_place(@note)
  }
}

fn Reader.add_method(edit self, item: Item, method: Method) {
  if @holding.method is some(first) and first != method { fail item.out_of_place(@note) }
  @holding.method = method
  @holding.has_transfer = true
}

fn Reader.add_transfer(edit self, item: Item, direction: Direction, method: Method?) {
  @stop_waiting()

  // "Hale, sold at Christie's" says how she parted with it, which belongs in a clause of its own.
  is_sale = direction is :through and method is not none
  if @holding.owner is not none and (is_sale or direction is :by) { fail item.out_of_place(@note) }
  if method is some(how) { @add_method(item, how) }
  if direction is not :through { @holding.has_transfer = true }
  @awaited = Awaited { slot: slot_for(direction), phrase: item, is_optional: is_sale }

  // The phrase stands in for the party until the whole note has been read.
  if direction is :whom {
    @add_mention(item, Mention { ..@unnamed(item), is_whom: true })
  }
}

// True if the next party has a place to go: after a phrase of transfer, or as the first one.
fn Reader.has_room(self) -> Bool { @awaited is not none or @latest is none }

fn Reader.add_mention(edit self, item: Item, take mention: Mention) {
  slot = @awaited?.slot else @first_slot
  if not @has_room() or @holding.mention(slot) is not none { fail item.out_of_place(@note) }
  match slot {
    :owner => @holding.owner = mention
    :giver => @holding.giver = mention
    :dealer => @holding.dealer = mention
  }

  @awaited = none
  @latest = slot
}

fn Reader.unnamed(self, item: Item) -> Mention {
  description = items.wording(@note, item.span)
  Mention { party: :unnamed(Unnamed { description, field: :provenance, span: item.span }) }
}

fn Reader.add_name(edit self, item: Item, name: Name) {
  // In "sale, London, Christie's", the auction house is read as though an "at" came before it.
  if item.is_auctioneer and @lacks_dealer and @awaited is none and @holding.dealer is none {
    @awaited = Awaited { slot: :dealer, phrase: item, is_optional: false }
  }

  is_one_word = name.is_one_unlisted_word()
  if @has_room() {
    // The capital of "Pawned" may only be there because it begins the clause.
    if is_one_word and @awaited is none {
      fail Unparsed { reason: "\"{name.text}\" isn't in the phrase list, and may not be a name" }
    }

    return @add_mention(item, Mention { party: :named(name) })
  }

  edit last = @holding.mention(@latest else panic("a party was named")) else panic("it's filled")
  awaits_name =
    last.kin is not none and last.party is :unnamed(_) and not last.is_whom and last.place is none
  may_be_place = is_one_word and item.follows_comma
  is_after_surname = last.party is :named(surname) and surname.is_one_unlisted_word()
  if awaits_name and not may_be_place {
    last.party = :named(name)
  } else if may_be_place and not awaits_name and not is_after_surname and name.life is none {
    last.place = parties.joined_place(last.place, name)
  } else {
    fail item.out_of_place(@note)
  }
}

fn Reader.add_kin(edit self, item: Item, kin: Str) {
  if @has_room() { return @add_mention(item, Mention { ..@unnamed(item), kin }) }
  edit last = @holding.mention(@latest else panic("a party was named")) else panic("it's filled")
  if last.kin is not none { fail item.out_of_place(@note) }
  last.kin = kin
}

fn Reader.add_place(edit self, item: Item, place: Name) {
  @stop_waiting()
  if @latest is some(slot) and edit @holding.mention(slot) is some(last) {
    last.place = parties.joined_place(last.place, place)
  } else if @holding.has_transfer {
    @holding.place = parties.joined_place(@holding.place, place)
  } else {
    fail item.out_of_place(@note)
  }
}

// The items give no dates, which are added last, and a method is a word of transfer.
spec fn Holding.is_undated(self) -> Bool {
  @end.range == Range {} and if @method is not none { @has_transfer }
}

fn Reader.read(edit self, item: Item) {
  claim if succeeds and (old @holding).is_undated() { @holding.is_undated() }

  match item.content {
    :name(name) => @add_name(item, name)
    :place(place) => @add_place(item, place)
    :date(_) => @stop_waiting()
    :phrase(meaning) if meaning.direction() is some(direction) =>
      @add_transfer(item, direction, meaning.transfer_method())
    :phrase(:method(method)) => {
      @stop_waiting()
      @add_method(item, method)
    }
    :phrase(:kin(kin)) => @add_kin(item, kin)
    :phrase(:unnamed) => @add_mention(item, @unnamed(item))
    :phrase(:the_maker) => @add_mention(item, Mention { ..@unnamed(item), is_maker: true })
    :phrase(_) => fail item.out_of_place(@note)
  }
}

fn set_bound(edit bound: Day?, day: Day?) {
  if day is none { return }
  if bound is not none { fail Unparsed { reason: "it gives two dates for one event" } }
  bound = day
}

fn Written.add(edit self, range: Range, date: Date) {
  set_bound(edit @range.earliest, range.earliest)
  set_bound(edit @range.latest, range.latest)
  if @range.is_empty() {
    fail Unparsed { reason: "its dates leave no day for the event" }
  }

  if date.is_approximate { @is_approximate = true }
  if date.part is not none { @part = date.part }
}

fn Holding.add_dates(edit self, given: [Date]) {
  claim if succeeds and (old self).is_complete() { @is_complete() }

  for date in given {
    match date.form {
      // With no words of transfer, "Hale, 1850" says only that she had it then.
      :around(range) if not @has_transfer => @start.add(Range { latest: range.latest }, date)
      :around(range) | :limit(range) | :since(range) => @start.add(range, date)
      :until(_) if @owner is none => fail Unparsed {
        reason: "it ends an ownership, but names no owner",
      }
      :until(range) => @end.add(range, date)
      :period(_, _) if @owner is none or (@has_transfer and date.is_year_pair) =>
        @start.add(date.moment(), date)
      :period(first, last) => {
        @start.add(first, date)
        @end.add(last, date)
      }
    }
  }

  if @has_transfer { return }

  // She parted with it no sooner than she had it, whatever else is said about the end.
  for date in given {
    :around(held) = date.form else continue
    if @end.range.is_before(held) {
      fail Unparsed { reason: "it has the owner holding it after parting with it" }
    }

    if not Range { latest: held.earliest }.is_before(@end.range) {
      @end.range.earliest = held.earliest
      if date.is_approximate { @end.is_approximate = true }
    }
  }
}

fn is_sale_without_dealer(items: [Item]) -> Bool {
  for at in 1..items.size {
    is_party = items[at].content is :name(_) | :phrase(:kin(_) | :unnamed | :the_maker)
    follows_through = items[at - 1].content is :phrase(lead) and lead.direction() == :through
    if is_party and follows_through { return false }
  }

  items.any(item => item.content is :phrase(meaning) and meaning.transfer_method() == :sale)
}

// `start` is where the items' clause begins in the note.
fn read_parties(note: Str, items: [Item], start: Size, is_auction: Bool) -> Reader {
  claim if succeeds { result.holding.is_undated() }

  var reader = Reader { note, lacks_dealer: is_sale_without_dealer(items) }
  if is_auction {
    reader.holding = Holding { has_transfer: true, method: :sale }
    reader.first_slot = :dealer
  }

  for at, item in items {
    if item.content is :phrase(:transfer(:whom, _)) and item.span.start != start {
      fail item.out_of_place(note)
    }

    if at > 0 or item.content is not :phrase(:also) { reader.read(item) }
  }

  reader
}

// True if the first tokens of a clause show an owner at a glance, even if they can't be read: a
// phrase leads to a receiver, or there's a party and nothing to give it any other part.
pub fn plainly_has_owner(tokens: [Token], is_auction: Bool) -> Bool {
  if tokens.any(token => token.kind.direction() == :to) { return true }
  may_have_other_part = is_auction
    or tokens.any(token => token.kind.direction() is not none or token.kind is :phrase(:unsold))
  not may_have_other_part and tokens.any(token => token.kind.is_party())
}

// Also finds an owner whom it takes reading to see, as in "Hale, inherited from Orr".
pub fn has_owner(note: Str, tokens: [Token], is_auction: Bool) -> Bool {
  if plainly_has_owner(tokens, is_auction) { return true }
  first = tokens.first() else return false
  items = read_so_far(note, tokens, :provenance) catch _ { return false }
  reader = read_parties(note, items, first.span.start, is_auction) catch _ { return false }
  reader.holding.owner is not none
}

pub const denial = "it says what didn't happen"

pub fn read_clause(note: Str, clause: Clause) -> OwnerClause {
  claim if succeeds and result is :holding(holding) { holding.is_complete() }
  claim if clause.says_unsold() { fails }

  if clause.says_unsold() { fail Unparsed { reason: denial } }
  items = read_items(note, clause, :provenance)
  if clause.certainty() is :rejected { fail Unparsed { reason: denial } }
  if items.any(item => item.content is :phrase(:gap)) {
    other = items.first_where(item => item.content is not (:phrase(:gap) | :date(_) | :place(_)))
    if other is some(item) { fail item.out_of_place(note) }
    return :gap
  }

  var reader = read_parties(note, items, clause.span.start, clause.is_auction)
  reader.stop_waiting()

  var holding = take reader.holding
  holding.is_estate_sale = items.any(item => item.content is :phrase(:estate_sale))
  if not holding.has_transfer and (holding.owner is none or holding.dealer is not none) {
    fail Unparsed { reason: "it gives no clear owner or transfer" }
  }

  holding.add_dates(items.filter_map(item => if item.content is :date(date) { date } else { none }))
  :holding(holding)
}
