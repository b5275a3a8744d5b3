// Reads a whole ownership note as entries, each of which says what the card makes of one clause.
import ./catalog { Card, Quote }
import ./certainty { Certainty, weaker }
import ./clauses { Clause }
import ./dividing
import ./lives { Fact, Lives, card_shows, shows }
import ./making { Making }
import ./namesakes { Namesakes, add_sighting, is_worded_as }
import ./owners { Holding, Mention, is_owner_before, is_same_party }
import ./parties { Name, Party }
import ./phrases { Phrases }

pub type Content = holding(Holding) | gap | unread(Text)

pub fn Content.owner(self) -> read Mention? {
  if self is :holding(holding) and holding.owner is some(owner) { owner } else { none }
}

pub fn Content.says_whom(self) -> Bool {
  self is :holding(holding) and holding.giver?.is_whom == true
}

fn Content.names_seller_as_buyer(self) -> Bool {
  self is :holding(Holding { method: some(:sale), giver: some(seller), owner: some(buyer), .. })
    and is_same_party(seller, buyer)
}

// One clause of the note, or a sale and its buyer that count as one.
pub data Entry {
  content: Content,
  certainty: Certainty,
  quote: Quote,
  follows_semicolon: Bool,
  is_ordered_from_maker: Bool,  // it's a commission, and the owner before is a maker
  is_purchase: Bool,

  // Positions among the note's clauses. They differ only for a sale and its buyer.
  first_clause: Size,
  last_clause: Size,
}

// A full stop or a line break may have cut a sentence in two. So an entry takes on the doubt of
// unparsed wording beside it, and isn't certain after what may be an abbreviation, as in "Prob.".
fn doubt_from_neighbors(clauses: [Clause], contents: [Content], at: Size) -> Certainty {
  var level = Certainty.certain
  for other in [at - 1, at + 1] {
    if not (0 <= other < clauses.size) or clauses[max(at, other)].follows_semicolon { continue }
    if contents[other] is :unread(_) {
      level = weaker(level, weaker(clauses[other].certainty().as_stray(), :unconfirmed))
    }

    if other < at and clauses[other].tokens.last()?.kind is some(:unlisted) {
      level = weaker(level, :unconfirmed)
    }
  }

  level
}

// One statement may have been divided into several clauses, and its doubt may be in any of them.
fn doubt_from_passage(clauses: [Clause], at: Size) -> Certainty {
  has_rival =
    (at > 0 and clauses[at - 1].ends_with_or()) or clauses.get(at + 1)?.opens_with_or() == true
  if has_rival { return :possible }
  has_doubt =
    clauses.any(other => other.passage == clauses[at].passage and other.certainty().is_doubtful())
  if has_doubt { :unconfirmed } else { :certain }
}

const no_previous_owner = "there's no previous owner for it to mean"

// In "her sale, 1900; bought in", the second clause takes back the first.
fn content_of(note: Str, clauses: [Clause], at: Size) -> Content {
  if at == 0 and clauses[at].opens_with_whom() { return :unread(no_previous_owner) }
  match owners.read_clause(note, clauses[at]) catch e { return :unread(e.reason) } {
    :holding(Holding { method: some(:sale), owner: none, .. })
      if clauses.get(at + 1)?.says_only_unsold() == true => :unread(owners.denial)
    :holding(holding) => :holding(holding)
    :gap => :gap
  }
}

// The party is a maker, a master, an owner, a giver or a dealer somewhere on the card.
spec fn is_on_card(party: Party, made: Making, contents: [Content]) -> Bool {
  (any maker in made.makers {
    maker.value.party == party or maker.value.relation?.of == party
  })
    or any content in contents {
      content is :holding(holding)
        and (holding.owner?.party == party
          or holding.giver?.party == party
          or holding.dealer?.party == party)
    }
}

fn add_if_dated(edit names: List<Name>, party: Party?) {
  if party is some(:named(name)) and name.life is not none { names.push(name) }
}

pub fn dated_names(made: Making, contents: [Content]) -> List<Name> {
  claim every name: Name {
    result.has(name) == (name.life is not none and is_on_card(:named(name), made, contents))
  }

  var names = List<Name>()
  for maker in made.makers {
    add_if_dated(edit names, maker.value.party)
    add_if_dated(edit names, maker.value.relation?.of)
  }

  for content in contents {
    :holding(holding) = content else continue
    add_if_dated(edit names, holding.owner?.party)
    add_if_dated(edit names, holding.giver?.party)
    add_if_dated(edit names, holding.dealer?.party)
  }

  names
}

// `shared` is the same mention, with just the life dates that the card shows.
spec fn has_life_shared(shared: Mention?, own: Mention?, made: Making, names: [Name]) -> Bool {
  named = own else return shared is none
  shared is some(mention)
    and mention == Mention { ..named, life_on_card: mention.life_on_card }
    and every fact: Fact {
      shows(mention.life(), fact) == card_shows(made, names, named, fact)
    }
}

// `shared` says what its clause does, and its owner and its giver have the card's life dates.
spec fn has_lives_shared(shared: Content, own: Content, made: Making, names: [Name]) -> Bool {
  :holding(before) = own else return shared == own
  shared is :holding(holding)
    and holding == Holding { ..before, owner: holding.owner, giver: holding.giver }
    and has_life_shared(holding.owner, before.owner, made, names)
    and has_life_shared(holding.giver, before.giver, made, names)
}

fn share_life_dates(edit contents: [Content], made: Making) {
  spec names = dated_names(made, old contents)
  claim every at in 0..contents.size {
    has_lives_shared(contents[at], (old contents)[at], made, names)
  }

  known = Lives(made, dated_names(made, contents))
  for edit content in contents {
    if edit content is :holding(holding) {
      if edit holding.owner is some(owner) { owner.life_on_card = known.find(owner) }
      if edit holding.giver is some(giver) { giver.life_on_card = known.find(giver) }
    }
  }
}

// True if the mention has this name, or is "the artist" where a maker who isn't in doubt has it.
fn goes_by_name(mention: Mention, name: Name, made: Making) -> Bool {
  if mention.party is :named(own) { return own.key() == name.key() }
  mention.is_maker and made.makers.any(maker => {
    not maker.certainty.is_doubtful()
      and maker.value.party is :named(own)
      and own.key() == name.key()
  })
}

// An owner who's called kin, or who is a namesake's heir, is nobody whom the card has named before.
fn has_new_owner(holding: Holding, before: Content?, made: Making) -> Bool {
  some(Mention { party: :named(name), kin, .. }) = holding.owner else return false
  if kin is not none { return true }
  if holding.method?.follows_death != true { return false }
  if holding.giver is some(giver) and goes_by_name(giver, name, made) { return true }
  some(:holding(Holding { owner: some(earlier), .. })) = before else return false
  is_from_earlier = if holding.giver is some(giver) {
    is_owner_before(giver, earlier)
  } else {
    true
  }

  is_from_earlier and goes_by_name(earlier, name, made)
}

// The maker note comes first. In a clause, the names come in the order that the object passed.
fn namesakes_in(contents: [Content], made: Making) -> Namesakes {
  var seen = made.sightings()
  for at, content in contents {
    :holding(holding) = content else continue
    is_new = has_new_owner(holding, contents.get(at - 1), made)
    add_sighting(edit seen, :giver(at), holding.giver?.party)
    add_sighting(edit seen, :dealer(at), holding.dealer?.party)
    add_sighting(edit seen, :owner(at), holding.owner?.party, is_new)
  }

  Namesakes(seen)
}

spec fn is_same_mention(mention: Mention?, own: Mention?) -> Bool {
  written = own else return mention is none
  mention is some(told)
    and told == Mention { ..written, party: told.party }
    and is_worded_as(told.party, written.party)
}

// `content` says what its clause does, and at most adds which namesake each party is.
spec fn says_the_same(content: Content, own: Content) -> Bool {
  :holding(written) = own else return content == own
  content is :holding(told)
    and told == Holding { ..written, owner: told.owner, giver: told.giver, dealer: told.dealer }
    and is_same_mention(told.owner, written.owner)
    and is_same_mention(told.giver, written.giver)
    and is_same_mention(told.dealer, written.dealer)
}

fn identify(edit content: Content, at: Size, known: Namesakes) {
  claim says_the_same(content, old content)

  if edit content is :holding(holding) {
    if edit holding.giver is some(giver) { known.identify(:giver(at), edit giver.party) }
    if edit holding.dealer is some(dealer) { known.identify(:dealer(at), edit dealer.party) }
    if edit holding.owner is some(owner) { known.identify(:owner(at), edit owner.party) }
  }
}

fn contents_of(note: Str, clauses: [Clause], made: Making) -> List<Content> {
  claim result.size == clauses.size
  claim every at in 0..result.size { says_the_same(result[at], content_of(note, clauses, at)) }

  var contents = List.filled_by(clauses.size, at => content_of(note, clauses, at))
  known = namesakes_in(contents, made)
  for at in 0..contents.size { identify(edit contents[at], at, known) }
  contents
}

// The mention is "the artist", or a maker who isn't in doubt.
pub spec fn is_a_maker(mention: Mention, made: Making) -> Bool {
  mention.is_maker or any maker in made.makers {
    maker.certainty is :certain | :unconfirmed
      and mention.party is :named(name)
      and maker.value.party is :named(makers_name)
      and name.is_same_as(makers_name)
  }
}

pub fn made_it(mention: Mention, made: Making) -> Bool {
  claim result == is_a_maker(mention, made)

  mention.is_maker or made.makers.any(maker => {
    not maker.certainty.is_doubtful()
      and is_same_party(mention, Mention { party: maker.value.party })
  })
}

fn is_ordered_from_maker(content: Content, before: Content?, made: Making) -> Bool {
  content is :holding(Holding { method: some(:commission), .. })
    and before is some(:holding(Holding { owner: some(owner), .. }))
    and made_it(owner, made)
}

// The harm to avoid: the seller whom a clause names is also its buyer.
pub spec fn is_sale_to_seller(content: Content) -> Bool {
  content is :holding(Holding { method: some(:sale), giver: some(seller), owner: some(buyer), .. })
    and is_same_party(seller, buyer)
}

// Reads "from whom" as though the card had repeated the owner in the clause before. Her life dates
// are left out, since a clause is judged only by those that it gives.
fn with_whom_named(content: Content, before: Content?) -> Content {
  claim if content is :holding(own) and own.giver is some(whom) and whom.is_whom {
    if before is some(:holding(earlier)) and earlier.owner is some(owner) {
      result is :holding(told)
        and told == Holding { ..own, giver: told.giver }
        and told.giver is some(giver)
        and giver == Mention { ..whom, party: giver.party, is_maker: giver.is_maker }
        and repeats(giver, owner)
    } else {
      result is :unread(_)
    }
  } else {
    result == content
  }

  :holding(holding) = content else return content
  giver = holding.giver else return content
  if not giver.is_whom { return content }
  owner = before?.owner() else return :unread(no_previous_owner)
  party: Party = if owner.party is :named(name) {
    :named(Name { ..name, life: none })
  } else {
    owner.party
  }

  :holding(Holding { ..holding, giver: Mention { ..giver, party, is_maker: owner.is_maker } })
}

// `content` is `own` with its "whom" named, unless that makes a sale to its seller.
spec fn is_settled(content: Content, own: Content, before: Content?) -> Bool {
  named = with_whom_named(own, before)
  if is_sale_to_seller(named) { content is :unread(_) } else { content == named }
}

// Only the whole card shows who "whom" is, and whether "sold by John Orr to John Orr" is between
// two namesakes. Either may make a clause unparsed, which leaves no owner for a "whom" in the next.
fn name_whom_and_refuse_self_sales(take contents: List<Content>) -> List<Content> {
  claim result.size == (old contents).size
  claim every at, own in old contents { is_settled(result[at], own, result.get(at - 1)) }
  claim every at, content in result { means_owner_before(content, result.get(at - 1)) }

  for at in 0..contents.size {
    invariant contents.size == (old contents).size
    invariant every later in at..contents.size { contents[later] == (old contents)[later] }
    invariant every done in 0..at {
      is_settled(contents[done], (old contents)[done], contents.get(done - 1))
    }

    if contents[at].says_whom() {
      contents[at] = with_whom_named(contents[at], contents.get(at - 1))
    }

    if contents[at].names_seller_as_buyer() {
      contents[at] = :unread("it names the seller as the buyer")
    }
  }

  contents
}

// The giver is the owner over again: the same unnamed party, or the same person with no dates
// beside the name.
spec fn repeats(giver: Mention, owner: Mention) -> Bool {
  giver.is_maker == owner.is_maker
    and if owner.party is :named(name) {
      giver.party == :named(Name { ..name, life: none })
    } else {
      giver.party == owner.party
    }
}

// The harm to avoid: "whom" is taken for anyone but the owner in the clause just before.
spec fn means_owner_before(content: Content, before: Content?) -> Bool {
  if content is :holding(later) and later.giver is some(giver) and giver.is_whom {
    before is some(:holding(earlier)) and earlier.owner is some(owner) and repeats(giver, owner)
  }
}

pub spec fn whom_is_owner_before(entries: [Entry]) -> Bool {
  every at, entry in entries {
    means_owner_before(entry.content, entries.get(at - 1)?.content)
  }
}

pub fn read_entries(phrases: Phrases, card: Card, made: Making) -> List<Entry> {
  spec written = dividing.split(phrases, card.provenance, :provenance)
  claim result.size == written.size
  claim every at in 0..result.size {
    result[at].quote.is_from(card)
      and result[at].quote.start == written[at].span.start
      and result[at].quote.end == written[at].span.end
      and result[at].follows_semicolon == written[at].follows_semicolon
      and result[at].first_clause == at
      and result[at].last_clause == at
      and written[at].allows(result[at].certainty)
  }

  claim every entry in result {
    if entry.content is :holding(holding) { holding.is_complete() }
  }

  claim every at in 1..result.size {
    if result[at].content is :holding(Holding { method: some(:commission), .. })
        and result[at - 1].content is :holding(Holding { owner: some(owner), .. }) {
      result[at].is_ordered_from_maker == is_a_maker(owner, made)
    }
  }

  claim every entry in result { not is_sale_to_seller(entry.content) }
  claim whom_is_owner_before(result)

  // The harm to avoid: a lot that didn't sell is recorded as sold.
  claim every at, clause in written {
    if clause.says_unsold() { result[at].content is :unread(_) }
  }

  claim every at in 1..written.size {
    if written[at].says_only_unsold() {
      result[at - 1].content is not :holding(Holding { method: some(:sale), owner: none, .. })
    }
  }

  spec own = name_whom_and_refuse_self_sales(contents_of(card.provenance, written, made))
  claim every at in 0..result.size {
    has_lives_shared(result[at].content, own[at], made, dated_names(made, own))
  }

  clauses = dividing.split(phrases, card.provenance, :provenance)
  var contents = name_whom_and_refuse_self_sales(contents_of(card.provenance, clauses, made))
  prove contents == own
  prove every content in contents {
    if content is :holding(holding) { holding.is_complete() }
  }

  share_life_dates(edit contents, made)
  prove every at, content in contents { means_owner_before(content, contents.get(at - 1)) }
  List.filled_by(clauses.size, at => Entry {
    content: contents[at],
    certainty: weaker(
      clauses[at].certainty(),
      weaker(doubt_from_neighbors(clauses, contents, at), doubt_from_passage(clauses, at)),
    ),
    quote: card.quote(:provenance, clauses[at].span),
    follows_semicolon: clauses[at].follows_semicolon,
    is_ordered_from_maker: is_ordered_from_maker(contents[at], contents.get(at - 1), made),
    is_purchase: clauses[at].is_from_receivers_side
      and contents[at] is :holding(Holding { method: none | some(:sale), .. }),
    first_clause: at,
    last_clause: at,
  })
}
