// Finds the receiver whom a clause leaves out: the buyer in the clause after a sale, or the museum.
import ./catalog { Card, Span }
import ./certainty { weaker }
import ./chain
import ./days { Range }
import ./making { Making }
import ./owners { Holding, Mention, Written, is_same_party }
import ./parties { Life, Name, Person }
import ./provenance { Entry, made_it }
import ./receiving

// True if `start` is 1900, say, and not "late 1900", and every day of `date` is in that year.
fn is_year_of(start: Written, date: Range) -> Bool {
  claim result == receiving.is_plain_year_around(start, date)

  (some(first), some(last)) = (start.range.earliest, start.range.latest) else return false
  (some(earliest), some(latest)) = (date.earliest, date.latest) else return false
  year = days.year_of(first)
  start.part is none
    and start.range == days.years(year, year)
    and first <= earliest
    and latest <= last
}

fn starts_at_sale(start: Written, sale: Written) -> Bool {
  start.range == Range {}
    or (start.range == sale.range and start.part == sale.part)
    or is_year_of(start, sale.range)
}

// "The artist; his sale; bought by Jan Steen" has one person on both sides too.
fn is_seller(buyer: Mention, seller: Mention?, made: Making) -> Bool {
  known = seller else return false
  is_same_party(known, buyer)
    or (known.is_maker and made_it(buyer, made))
    or (buyer.is_maker and made_it(known, made))
}

spec fn are_lives_of(lives: [(Person, Life?)], dated: [Name]) -> Bool {
  lives.size == dated.size and every at, name in dated { lives[at] == (name.person(), name.life) }
}

// A card may give someone's birth in one place and his death in another, so each mention counts.
fn may_be_alive(buyer: Mention, date: Range, lives: [(Person, Life?)]) -> Bool {
  if buyer.life()?.range().is_apart_from(date) == true { return false }
  :named(name) = buyer.party else return true
  person = name.person()
  not lives.any(((other, life)) => other == person and life?.range().is_apart_from(date) == true)
}

fn awaits_buyer(entry: Entry) -> Bool {
  entry.content is :holding(Holding { method: some(:sale), owner: none, .. })
    and not entry.is_purchase
}

fn gives_only_buyer(entry: Entry) -> Bool {
  entry.follows_semicolon
    and entry.is_purchase
    and entry.content
      is :holding(Holding { owner: some(_), giver: none, dealer: none, place: none, .. })
}

// True if the entry at `at` and the next are about one sale.
fn is_one_sale(entries: [Entry], at: Size, made: Making, lives: [(Person, Life?)]) -> Bool {
  claim every dated: List<Name> {
    if are_lives_of(lives, dated) { result == receiving.are_one_sale(entries, at, made, dated) }
  }

  if not (at + 1 < entries.size
      and awaits_buyer(entries[at])
      and gives_only_buyer(entries[at + 1])) {
    return false
  }

  :holding(sale) = entries[at].content else panic("it's a sale")
  :holding(purchase) = entries[at + 1].content else panic("it's a purchase")
  buyer = purchase.owner else panic("it has a buyer")
  is_linked = chain.break_before(entries, at) is none
  starts_at_sale(purchase.start, sale.start)
    and not entries[at].certainty.is_doubtful()
    and not entries[at + 1].certainty.is_doubtful()
    and not is_seller(buyer, sale.giver, made)
    and not (is_linked
      and entries[at - 1].content is :holding(earlier)
      and is_seller(buyer, earlier.owner, made))
    and may_be_alive(buyer, sale.start.range, lives)
}

fn joined(card: Card, first: Entry, second: Entry) -> Entry {
  :holding(sale) = first.content else panic("it's a sale")
  :holding(purchase) = second.content else panic("it's a purchase")
  Entry {
    ..first,
    content: :holding(Holding { ..sale, owner: purchase.owner, end: purchase.end }),
    certainty: weaker(first.certainty, second.certainty),
    quote: card.quote(:provenance, Span { start: first.quote.start, end: second.quote.end }),
    last_clause: second.last_clause,
  }
}

// Makes one entry of "her sale, 1900; bought by John Orr".
fn join_sales(card: Card, made: Making, take apart: List<Entry>) -> List<Entry> {
  proved require receiving.are_as_read(apart, card)
  spec names = provenance.dated_names(made, (old apart).map(entry => entry.content))
  claim receiving.cover(result, (old apart).size) and receiving.are_sound(result, card)
  claim every entry in result { receiving.is_from_its_clauses(entry, old apart, made, names) }
  claim receiving.keeps_the_gaps(result, old apart, made)
  claim chain.ends_with_owner(result) == chain.ends_with_owner(old apart)

  // Most cards have no such pair, and then nothing has to be copied.
  if not (apart.any(awaits_buyer) and apart.any(gives_only_buyer)) { return apart }

  dated = provenance.dated_names(made, apart.map(entry => entry.content))
  lives = dated.map(name => (name.person(), name.life))
  var entries = List<Entry>(), at: Size = 0
  while at < apart.size {
    invariant at <= apart.size
      and receiving.cover(entries, at)
      and receiving.are_sound(entries, card)
    invariant every entry in entries { receiving.is_from_its_clauses(entry, apart, made, dated) }

    if is_one_sale(apart, at, made, lives) {
      entries.push(joined(card, apart[at], apart[at + 1]))
      at += 2
    } else {
      entries.push(apart[at])
      at += 1
    }
  }

  entries
}

fn last_owner(entries: [Entry]) -> Mention? {
  for entry in reverse entries {
    if entry.content is :holding(Holding { owner: some(owner), .. }) { return owner }
  }

  none
}

// The last clause is a gift, a bequest or a purchase with no receiver. It doesn't name the museum,
// and doesn't only repeat how the museum got the object.
fn ends_with_transfer_to(entries: [Entry], museum: Name) -> Bool {
  claim result == receiving.is_museums_to_receive(entries, museum)

  entry = entries.last() else return false
  :holding(holding) = entry.content else return false
  holding.owner is none
    and (holding.method is some(:gift | :bequest) or entry.is_purchase)
    and holding.giver?.is_museum(museum) != true
    and holding.dealer?.is_museum(museum) != true
    and last_owner(entries)?.is_museum(museum) != true
}

// Makes the museum the receiver of a closing "Gift of Mary Hale, 1925".
fn supply_museum(take entries: List<Entry>, museum: Name?) -> List<Entry> {
  claim result.size == (old entries).size
  claim every at, own in old entries {
    if at == result.size - 1
        and museum is some(name)
        and receiving.is_museums_to_receive(old entries, name) {
      receiving.has_museum_supplied(result[at], own, name)
    } else {
      result[at] == own
    }
  }

  name = museum else return entries
  if ends_with_transfer_to(entries, name)
      and edit entries[entries.size - 1].content is :holding(last) {
    last.owner = Mention { party: :named(name), is_supplied: true }
  }

  entries
}

// Sales are joined first, since a supplied buyer doesn't count for that.
pub fn add_receivers(
  card: Card,
  made: Making,
  take apart: List<Entry>,
  museum: Name?,
) -> List<Entry> {
  proved require receiving.are_as_read(apart, card)
  claim result == supply_museum(join_sales(card, made, old apart), museum)
  claim receiving.cover(result, (old apart).size) and receiving.are_sound(result, card)
  claim receiving.keeps_the_gaps(result, old apart, made)
  claim receiving.invents_no_owner(result, old apart, museum)
  claim if provenance.whom_is_owner_before(old apart) { provenance.whom_is_owner_before(result) }

  supply_museum(join_sales(card, made, apart), museum)
}
