// When a clause gets a receiver whom it leaves out, in the words of README.md and NOTES.md. These
// are the terms of the claims in receivers.stet, and none of them runs.
import ./catalog { Card }
import ./certainty
import ./chain { is_recorded_transfer }
import ./days { Range }
import ./history
import ./making { Making }
import ./owners { Holding, Mention, Written, is_same_party }
import ./parties { Life, Name }
import ./provenance { Entry, is_a_maker }

// `start` runs from a 1 January to the next 31 December, and wholly contains `date`.
pub spec fn is_plain_year_around(start: Written, date: Range) -> Bool {
  start.part is none
    and start.range.earliest is some(first)
    and first.floor_mod(10_000) == 101
    and start.range.latest is some(last)
    and last - first == 1231 - 101
    and date.earliest is some(earliest)
    and date.latest is some(latest)
    and first <= earliest
    and latest <= last
}

spec fn are_one_person(a: Mention?, b: Mention, made: Making) -> Bool {
  a is some(other)
    and (is_same_party(other, b)
      or ((other.is_maker or b.is_maker) and is_a_maker(other, made) and is_a_maker(b, made)))
}

spec fn rules_out(life: Life?, date: Range) -> Bool {
  (life?.born.earliest is some(born) and date.latest is some(latest) and latest < born)
    or (life?.died.latest is some(died) and date.earliest is some(earliest) and died < earliest)
}

// `dated` has each name on the card that has life dates beside it.
pub spec fn card_allows(buyer: Mention, date: Range, dated: [Name]) -> Bool {
  not rules_out(buyer.life(), date) and every other in dated {
    if buyer.party is :named(name) and other.person() == name.person() {
      not rules_out(other.life, date)
    }
  }
}

// The clause at `at` and the next count as one.
pub spec fn are_one_sale(apart: [Entry], at: Int, made: Making, dated: [Name]) -> Bool {
  0 <= at < apart.size - 1
    and apart[at].content is :holding(sale)
    and sale.method == :sale
    and sale.owner is none
    and not apart[at].is_purchase
    and apart[at + 1].follows_semicolon
    and apart[at + 1].is_purchase
    and apart[at + 1].content is :holding(purchase)
    and purchase.owner is some(buyer)
    and (purchase.giver is none and purchase.dealer is none and purchase.place is none)
    and (purchase.start.range == Range {}
      or (purchase.start.range == sale.start.range and purchase.start.part == sale.start.part)
      or is_plain_year_around(purchase.start, sale.start.range))
    and apart[at].certainty is :certain | :unconfirmed
    and apart[at + 1].certainty is :certain | :unconfirmed
    and not are_one_person(sale.giver, buyer, made)
    and not (is_recorded_transfer(apart, at)
      and apart[at - 1].content is :holding(earlier)
      and are_one_person(earlier.owner, buyer, made))
    and card_allows(buyer, sale.start.range, dated)
}

// The entry is the sale, with the purchase's buyer and the end of his ownership.
pub spec fn is_sale_with_buyer(entry: Entry, first: Entry, second: Entry) -> Bool {
  first.content is :holding(sale)
    and second.content is :holding(purchase)
    and entry.content == :holding(Holding { ..sale, owner: purchase.owner, end: purchase.end })
    and entry.certainty == certainty.weaker(first.certainty, second.certainty)
    and entry.quote.start == first.quote.start
    and entry.quote.end == second.quote.end
    and entry.follows_semicolon == first.follows_semicolon
    and entry.is_ordered_from_maker == first.is_ordered_from_maker
    and entry.is_purchase == first.is_purchase
}

// The entry is its clause as it was read, unless that counts as one with the next.
pub spec fn is_from_its_clauses(entry: Entry, apart: [Entry], made: Making, dated: [Name]) -> Bool {
  at = entry.first_clause
  at < apart.size
    and if are_one_sale(apart, at, made, dated) {
      entry.last_clause == at + 1 and is_sale_with_buyer(entry, apart[at], apart[at + 1])
    } else {
      entry == apart[at]
    }
}

// The entries have each of the first `count` clauses once, in order.
pub spec fn cover(entries: [Entry], count: Int) -> Bool {
  (if entries.size == 0 {
    count == 0
  } else {
    entries[0].first_clause == 0 and entries[entries.size - 1].last_clause + 1 == count
  }) and every at in 1..entries.size { entries[at].first_clause == entries[at - 1].last_clause + 1 }
}

// What every entry has, whether or not it was given a receiver.
pub spec fn are_sound(entries: [Entry], card: Card) -> Bool {
  every entry in entries {
    entry.quote.is_from(card)
      and not provenance.is_sale_to_seller(entry.content)
      and if entry.content is :holding(holding) { holding.is_complete() }
  }
}

pub spec fn are_as_read(apart: [Entry], card: Card) -> Bool {
  are_sound(apart, card)
    and every at, entry in apart { entry.first_clause == at and entry.last_clause == at }
}

// The harm to avoid: a gap is gone that wasn't between a sale and its buyer.
pub spec fn keeps_the_gaps(entries: [Entry], apart: [Entry], made: Making) -> Bool {
  (if history.goes_back_to_making(made, entries) { history.goes_back_to_making(made, apart) })
    and every at in 0..entries.size {
      if is_recorded_transfer(entries, at) { is_recorded_transfer(apart, entries[at].first_clause) }
    }
}

spec fn is_the_museum(mention: Mention?, museum: Name) -> Bool {
  mention?.party is some(:named(name)) and name.key() == museum.key()
}

pub spec fn owner_in(entry: Entry) -> Mention? {
  if entry.content is :holding(holding) { holding.owner } else { none }
}

pub spec fn is_last_owner(entries: [Entry], museum: Name) -> Bool {
  any at in 0..entries.size {
    is_the_museum(owner_in(entries[at]), museum)
      and every later in at + 1..entries.size { owner_in(entries[later]) is none }
  }
}

pub spec fn is_museums_to_receive(entries: [Entry], museum: Name) -> Bool {
  entries.last() is some(entry)
    and entry.content is :holding(last)
    and last.owner is none
    and (last.method == :gift or last.method == :bequest or entry.is_purchase)
    and not is_the_museum(last.giver, museum)
    and not is_the_museum(last.dealer, museum)
    and not is_last_owner(entries, museum)
}

// The entry says just what `own` does, and that the museum received the object.
pub spec fn has_museum_supplied(entry: Entry, own: Entry, museum: Name) -> Bool {
  receiver = Mention { party: :named(museum), is_supplied: true }
  own.content is :holding(transfer)
    and entry == Entry { ..own, content: :holding(Holding { ..transfer, owner: receiver }) }
}

// The harm to avoid: someone becomes an owner whom the card doesn't name as one. The only exception
// is the museum, marked as supplied, in a transfer that the last clause records.
pub spec fn invents_no_owner(entries: [Entry], apart: [Entry], museum: Name?) -> Bool {
  every entry in entries {
    entry.last_clause < apart.size
      and (owner_in(entry) == owner_in(apart[entry.last_clause])
        or (entry.last_clause == apart.size - 1
          and apart[entry.last_clause].content
            is :holding(Holding { has_transfer: true, owner: none, .. })
          and museum is some(name)
          and owner_in(entry) == Mention { party: :named(name), is_supplied: true }))
  }
}
