// A clause of a note, and what its tokens show before it's read for a maker or an owner.
import ./catalog { Quote, Span }
import ./certainty { Certainty, weaker }
import ./tokens { Token }

pub data Clause {
  span: Span,
  tokens: List<Token>,
  follows_semicolon: Bool,  // or a comma that does a semicolon's job, and nothing else

  // Clauses with the same number may be one statement. Only a semicolon or a full stop that's
  // outside any brackets, and isn't an abbreviation's, ends a passage.
  passage: Size,

  // It's a sale through its first party, as in "Christie's, London, 1900".
  is_auction: Bool = false,

  // Its first phrase of transfer tells of getting the object, as "acquired from" and "bought by"
  // do. One that only names the giver is passed over.
  is_from_receivers_side: Bool = false,
}

// The clause is a rival to the one before it, as in "Hale; or Orr".
pub fn Clause.opens_with_or(self) -> Bool {
  first = @tokens.first_where(token => {
    token.kind is not (:comma | :open_bracket) and not token.certainty().is_doubtful()
  })

  first?.kind is some(:phrase(:alternative))
}

// Not even a filler or a word of doubt comes first. Those of a later piece may be among the tokens.
pub fn Clause.opens_with_whom(self) -> Bool {
  @tokens.any(token => token.kind.is_whom() and token.span.start == @span.start)
}

pub spec fn Clause.has_words_of_ownership(self) -> Bool {
  any token in @tokens { token.kind is :phrase(:owner | :to_owner) }
}

pub fn Clause.says_unsold(self) -> Bool {
  claim result == any token in @tokens { token.kind is :phrase(:unsold) }

  @tokens.any(token => token.kind is :phrase(:unsold))
}

// Nothing in the clause says which sale failed, and it has no "not" to turn its meaning around.
pub fn Clause.says_only_unsold(self) -> Bool {
  @says_unsold() and @tokens.all(token => match token.kind {
    :phrase(:doubt(:rejected)) => false
    :phrase(:unsold | :also) => true
    else => token.kind.is_aside()
  })
}

pub fn Clause.ends_with_or(self) -> Bool { @tokens.last()?.kind is some(:phrase(:alternative)) }

// No token of the clause is more doubtful than `level`.
pub spec fn Clause.allows(self, level: Certainty) -> Bool {
  every token in @tokens { level.strength <= token.certainty().strength }
}

// Doubt anywhere in a clause covers all of it, since there's no telling which part was meant.
pub fn Clause.certainty(self) -> Certainty {
  claim @allows(result)
  claim result == :certain or @tokens.any(token => token.certainty() == result)

  var level = Certainty.certain
  for token in @tokens { level = weaker(level, token.certainty()) }
  level
}

// Wording that doesn't make a statement, with the reason.
pub data Unparsed { reason: Text }

// A clause that wasn't understood.
pub data Unread { quote: Quote, reason: Text }
