// Tells apart the people on one card who have the same name.
import ./parties { Life, Name, Namesake, Party }

// Where a card has a name. Each number is the position of a maker, or of an ownership clause.
pub type Seat = maker(Size) | master(Size) | giver(Size) | dealer(Size) | owner(Size)

// One mention of a name. With `is_new`, its wording shows that it's nobody mentioned before.
pub data Sighting { seat: Seat, key: Text, life: Life?, is_listed: Bool, is_new: Bool }

pub fn add_sighting(edit seen: List<Sighting>, seat: Seat, party: Party?, is_new: Bool = false) {
  some(:named(name)) = party else return
  seen.push(Sighting { seat, key: name.key(), life: name.life, is_listed: name.is_listed, is_new })
}

fn Sighting.fits(self, other: Sighting) -> Bool {
  @key == other.key and parties.could_be_one_life(@life, other.life)
}

// In what follows, a person is known by the position of their first sighting, and `people` has one
// for each sighting.

// The sighting at `at` isn't plainly new, and fits all that came before it about the person.
spec fn could_mean(seen: [Sighting], people: [Size], at: Size, person: Size) -> Bool {
  at < seen.size and at <= people.size and not seen[at].is_new and every before in 0..at {
    if people[before] == person { seen[at].fits(seen[before]) }
  }
}

// The sighting at `at` has exactly the life dates that an earlier one gave for the person.
spec fn repeats_dates(seen: [Sighting], people: [Size], at: Size, person: Size) -> Bool {
  at < seen.size and at <= people.size and seen[at].life is not none and any before in 0..at {
    people[before] == person and seen[before].life == seen[at].life
  }
}

// The sighting could mean the person, and it doesn't have another's exact dates rather than his.
spec fn fits_best(seen: [Sighting], people: [Size], at: Size, person: Size) -> Bool {
  could_mean(seen, people, at, person)
    and (repeats_dates(seen, people, at, person) or every before in 0..at {
      not (could_mean(seen, people, at, people[before])
        and repeats_dates(seen, people, at, people[before]))
    })
}

// Of those whom the sighting fits best, it's the one who was mentioned last. If it could mean
// nobody, it's a new person.
spec fn means(seen: [Sighting], people: [Size], at: Size, person: Size) -> Bool {
  at <= people.size
    and if person == at {
      every before in 0..at { not could_mean(seen, people, at, people[before]) }
    } else {
      fits_best(seen, people, at, person) and any last in 0..at {
        people[last] == person
          and every later in last + 1..at { not fits_best(seen, people, at, people[later]) }
      }
    }
}

fn person_meant(seen: [Sighting], people: [Size]) -> Size {
  require people.size < seen.size
  proved require every at, person in people { person <= at and seen[person].key == seen[at].key }
  claim means(seen, people, people.size, result)

  next = seen[people.size]
  if next.is_new { return people.size }
  var ruled_out = Set<Size>(), dated_alike = Set<Size>()
  for at, person in people {
    invariant every known: Size {
      ruled_out.has(known) == any before in 0..at {
        people[before] == known and seen[before].key == next.key and not next.fits(seen[before])
      }
    }

    invariant every known: Size {
      dated_alike.has(known) == any before in 0..at {
        people[before] == known
          and seen[before].key == next.key
          and next.life is not none
          and seen[before].life == next.life
      }
    }

    if seen[at].key != next.key { continue }
    if not next.fits(seen[at]) { ruled_out.add(person) }
    if next.life is not none and seen[at].life == next.life { dated_alike.add(person) }
  }

  for person in reverse people {
    if dated_alike.has(person) and not ruled_out.has(person) { return person }
  }

  for at, person in reverse people {
    if seen[at].key == next.key and not ruled_out.has(person) { return person }
  }

  people.size
}

fn people_in(seen: [Sighting]) -> List<Size> {
  claim result.size == seen.size
  claim every at in 0..seen.size { means(seen, result[..at], at, result[at]) }

  // The harm to avoid: kin, an heir or someone with other dates is taken for an earlier namesake.
  claim every at in 0..seen.size {
    every before in 0..at {
      if result[before] == result[at] { not seen[at].is_new and seen[at].fits(seen[before]) }
    }
  }

  // Nor is someone who is named again with his own dates taken for a namesake who never had them.
  claim every at in 0..seen.size {
    every before in 0..at {
      if seen[at].life is not none
          and seen[at].life == seen[before].life
          and could_mean(seen, result[..at], at, result[before]) {
        repeats_dates(seen, result[..at], at, result[at])
      }
    }
  }

  var people = List<Size>()
  for _ in seen { people.push(person_meant(seen, people)) }
  people
}

// A listed name has its person's first life dates, and an unlisted one has those beside it. Dates
// that a namesake had first would make the two one party, so they link nobody.
fn linking_life(seen: [Sighting], people: [Size], at: Size) -> Life? {
  person = people[at]
  var first = person
  while seen[at].is_listed and (people[first] != person or seen[first].life is none) {
    first += 1
    if first == seen.size { return none }
  }

  life = seen[first].life
  if life is not none
      and seen[..first].any(other => other.key == seen[at].key and other.life == life) {
    return none
  }

  if seen[at].is_listed { life } else { seen[at].life }
}

// The mentions that aren't of the card's first person with their name.
pub type Namesakes { by_seat: Map<Seat, Namesake> }

pub fn Namesakes.new(seen: [Sighting]) -> Namesakes {
  people = people_in(seen)
  var by_seat = Map<Seat, Namesake>()
  for at, person in people {
    if seen[..person].any(other => other.key == seen[at].key) {
      by_seat[seen[at].seat] = Namesake {
        number: person,
        linked_by: linking_life(seen, people, at),
      }
    }
  }

  Namesakes { by_seat }
}

// The two differ at most in which namesake they are.
pub spec fn is_worded_as(party: Party?, own: Party?) -> Bool {
  some(:named(written)) = own else return party == own
  party is some(:named(name)) and name == Name { ..written, namesake: name.namesake }
}

pub fn Namesakes.identify(self, seat: Seat, edit party: Party) {
  claim is_worded_as(party, old party)

  if edit party is :named(name) { name.namesake = @by_seat.get(seat) }
}
