// Marks who has which part in an ownership clause, where its phrases don't say so by themselves.
import ./items
import ./tokens { Source, Token }

// Reads the token as "from" if it's the "of" of "by bequest of Hale". `before` is its clause so
// far. A "the" is left to the party if it can be, as in "of the artist".
pub fn as_givers_of(source: Source, token: Token, before: [Token]) -> Token? {
  at = token.first_word
  if not (source.field is :provenance
      and source.words[at].key == "of"
      and token.is_of(source.note)) {
    return none
  }

  lead = try before.last_where(earlier => not earlier.kind.is_aside())
  if lead.kind.method() is not some(:gift | :bequest | :sale) { return none }
  if lead.kind.direction() is not (none | some(:through)) { return none }
  has_unlisted_the = source.words.get(at + 1)?.key == "the" and source.meaning_at(at + 1) is none
  end = if has_unlisted_the { at + 2 } else { at + 1 }
  if not source.begins_party(end) { return none }
  span = source.words[at].span.through(source.words[end - 1].span)
  Token { ..token, span, kind: :phrase(:transfer(:from, none)), end_word: end, says_then: false }
}

// A "by" that stands apart from its verb, as in "sold in 1950 by Hale", leads to the giver if "sold
// by" does. In "given to Orr by Hale" it does so as "from" would, since the owner may come first.
pub fn mark_givers(source: Source, edit tokens: [Token]) {
  var verb = source.words[..0], follows_receiver = false
  for edit token in tokens {
    own = source.words_of(token)
    is_bare_by =
      token.kind is :phrase(:transfer(:to, none) | :to_owner) and own is [word] and word.key == "by"
    if is_bare_by and verb.any(each => source.phrases.has_giver_after_by(each)) {
      token.kind = :phrase(:transfer(if follows_receiver { :from } else { :by }, none))
    }

    if token.kind.has_method() {
      // The verb is a phrase's first word, except in one such as "by whom sold".
      verb = if token.kind.is_whom() { own } else { own[..1] }
      follows_receiver = false
    }

    if token.kind.direction() == :to { follows_receiver = true }
  }
}

// In "sale, collection of Hale", the words of ownership lead to the seller as "from" would. A
// phrase such as "through" can't do without its party, so there it's that phrase which reads as
// "from".
pub fn mark_sellers(source: Source, edit tokens: [Token]) {
  if not tokens.any(token => token.kind.method() == :sale) { return }
  for at in 0..tokens.size {
    token = tokens[at]
    if not (token.kind is :skipped(_) and token.is_about_owning) { continue }
    lead = tokens[..at].find_last_where(earlier => not earlier.kind.is_aside()) else continue
    if tokens[lead].kind.direction() == :through and source.begins_party(token.end_word) {
      from = if tokens[lead].kind.has_method() { at } else { lead }
      tokens[from].kind = :phrase(:transfer(:from, none))
    }
  }
}

// In "owned by Christie's, by purchase", the auction house is an owner like any other party.
pub fn mark_owning_auctioneers(edit tokens: [Token]) {
  for at in 0..tokens.size {
    :phrase(:party(name, true)) = tokens[at].kind else continue
    lead = tokens[..at].last_where(token => {
      token.kind.is_party() or token.kind.is_transfer() or token.is_about_owning
    })

    if lead is some(token) and token.is_about_owning {
      tokens[at].kind = :phrase(:party(name, is_auctioneer: false))
    }
  }
}

// The first party is an auctioneer, and not a longer name such as "Friends of Christie's". No words
// of transfer or ownership come before it.
pub fn opens_with_auctioneer(tokens: [Token]) -> Bool {
  var at: Size = 0
  while at < tokens.size {
    first = tokens[at]
    taken = tokens[at..at + max(items.name_size(tokens[at..], and_joins: true), 1)]
    if taken.size == 1 and first.kind is :phrase(:party(_, true)) { return true }
    if taken.any(token => token.kind.shows_party()) { return false }
    if first.kind.is_transfer() or first.is_about_owning { return false }
    at += taken.size
  }

  false
}

// "From" and "ex" say where the object was, and not that anyone got it. With no method, it takes
// one or more words and then "from" to say that, as in "acquired from".
fn only_names_giver(source: Source, token: Token) -> Bool {
  if token.kind is :phrase(:transfer(:whom, none)) { return true }
  if token.kind is not :phrase(:transfer(:from, none)) { return false }
  phrase = source.words_of(token)
  last = phrase.size - 1
  not (phrase[last].key == "from" and phrase[..last].any(word => word.shape is not :mark))
}

pub fn is_from_receivers_side(source: Source, tokens: [Token]) -> Bool {
  first = tokens.first_where(token => {
    token.kind.is_transfer() and not only_names_giver(source, token)
  }) else return false

  if first.kind.is_whom() { return false }
  first.kind is :phrase(:transfer(:from, _))
    or source.phrases.has_method_at(source.words, first.first_word)
}
