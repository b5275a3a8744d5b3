// How sure a card is of what it says.
import json { Json }

// `unconfirmed` means that no doubt is written against the statement, but that other wording might
// cast some, such as a word that isn't in the phrase list. `rejected` is for "formerly attributed
// to" and its like.
pub table Certainty | strength: Int {
  certain           | 5
  unconfirmed       | 4
  probable          | 3
  attributed        | 2
  possible          | 1
  rejected          | 0
}

pub Certainty is Json

pub fn weaker(a: Certainty, b: Certainty) -> Certainty {
  claim result == a or result == b
  claim result.strength <= a.strength and result.strength <= b.strength

  if a.strength <= b.strength { a } else { b }
}

// The card itself expresses doubt.
pub fn Certainty.is_doubtful(self) -> Bool {
  claim result == (@strength <= Certainty.probable.strength)

  self is not (:certain | :unconfirmed)
}

// The doubt that stray wording casts on what's near it. It may not be about that at all, so it
// never rejects it.
pub fn Certainty.as_stray(self) -> Certainty {
  if self is :rejected { :possible } else { self }
}
