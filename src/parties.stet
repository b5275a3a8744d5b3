// The people, bodies and places that a card mentions, and when two names may be one person's.
import ./catalog { Field, Span }
import ./days { Range }
import ./words

pub data Life { born: Range, died: Range }

// The days on which the person may have been alive.
pub fn Life.range(self) -> Range { Range { earliest: @born.earliest, latest: @died.latest } }

// How far old cards may differ about one person's birth or death.
const max_years_apart = 5

fn are_far_apart(a: Range, b: Range) -> Bool {
  a.is_years_before(b, max_years_apart) or b.is_years_before(a, max_years_apart)
}

pub fn could_be_one_life(a: Life?, b: Life?) -> Bool {
  (some(one), some(other)) = (a, b) else return true
  not (one.range().is_apart_from(other.range())
    or are_far_apart(one.born, other.born)
    or are_far_apart(one.died, other.died))
}

// Someone who isn't the card's first person with their name. `number` is theirs alone on the card,
// and is never 0. They're linked between cards only if they have `linked_by`.
pub data Namesake { number: Size, linked_by: Life? }

// A listed name has the phrase list's spelling, and any other has the card's.
pub data Name { text: Text, is_listed: Bool, life: Life? = none, namesake: Namesake? = none }

pub fn Name.key(self) -> Text { words.key(@text) }

// One person on one card.
pub data Person { key: Text, number: Size }

pub fn Name.person(self) -> Person { Person { key: @key(), number: @namesake?.number else 0 } }

// Judges by the two names and their dates alone. Those may differ a little if the name is listed.
pub fn Name.could_be(self, other: Name) -> Bool {
  if not could_be_one_life(@life, other.life) { return false }
  if @life is not none and other.life is not none and @life != other.life and not @is_listed {
    return false
  }

  @key() == other.key()
}

pub fn Name.is_same_as(self, other: Name) -> Bool {
  @namesake?.number == other.namesake?.number and @could_be(other)
}

// A single capitalized word that isn't listed may not be a name at all.
pub fn Name.is_one_unlisted_word(self) -> Bool {
  not @is_listed and words.split(@text).count(word => word.shape is :capitalized) == 1
}

// Adds the next part to a place, as in "Paris, France".
pub fn joined_place(start: Name?, part: Name) -> Name {
  first = start else return part
  Name { text: "{first.text}, {part.text}", is_listed: first.is_listed and part.is_listed }
}

// A person or a body. Each unnamed one, such as "her son" or "a workshop", is known only by where
// the card mentions it, so two of them are never taken for the same.
pub type Party = named(Name) | unnamed(Unnamed)

pub fn Party.life(self) -> Life? {
  if self is :named(name) { name.life } else { none }
}

// By the dates beside their names, the first had died before the second was born.
pub spec fn died_before_birth(first: Party?, second: Party?) -> Bool {
  first?.life()?.died.latest is some(died)
    and second?.life()?.born.earliest is some(born)
    and died < born
}

pub data Unnamed { description: Text, field: Field, span: Span }

// A party's tie to another, as the "workshop" or the "son" of someone.
pub data Relation { kind: Text, of: Party? }
