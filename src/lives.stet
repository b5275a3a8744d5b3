// What a whole card says of its owners' lives, since it seldom gives a person's dates twice.
import ./days { Day, Range }
import ./making { Making }
import ./owners { Mention }
import ./parties { Life, Name, Party, Person }

// What life dates may show about a person, and so break a link.
pub type Fact = dead_by(Day) | unborn_before(Day)

pub spec fn shows(life: Life?, fact: Fact) -> Bool {
  match fact {
    :dead_by(day) => life?.died.latest is some(died) and died <= day
    :unborn_before(day) => life?.born.earliest is some(born) and day <= born
  }
}

spec fn is_dated_as(name: Name, person: Person) -> Bool {
  name.life is not none and name.person() == person
}

// The person has life dates somewhere, and they show the fact wherever they stand.
spec fn mentions_show(names: [Name], person: Person, fact: Fact) -> Bool {
  (any name in names { is_dated_as(name, person) }) and every name in names {
    if is_dated_as(name, person) { shows(name.life, fact) }
  }
}

spec fn is_shown_of(party: Party, names: [Name], fact: Fact) -> Bool {
  party is :named(name)
    and if name.life is none {
      mentions_show(names, name.person(), fact)
    } else {
      shows(name.life, fact)
    }
}

// A card with these `names` shows the fact about someone. For "the artist", it has to show it about
// every maker who isn't rejected, and none of those may be in doubt.
pub spec fn card_shows(made: Making, names: [Name], mention: Mention, fact: Fact) -> Bool {
  if mention.party is :named(_) { return is_shown_of(mention.party, names, fact) }
  mention.is_maker
    and (any maker in made.makers { maker.certainty is not :rejected })
    and every maker in made.makers {
      maker.certainty is :rejected
        or (not maker.certainty.is_doubtful() and is_shown_of(maker.value.party, names, fact))
    }
}

pub type Lives { by_person: Map<Person, Life>, of_maker: Life? }

const unknown = Life { born: Range {}, died: Range {} }

// Where there's no telling which of two people is meant, the dates have to cover both.
fn covering(known: Life?, life: Life) -> Life {
  claim every fact: Fact {
    shows(result, fact) == (shows(life, fact) and (known is none or shows(known, fact)))
  }

  first = known else return life
  Life { born: first.born.joined_with(life.born), died: first.died.joined_with(life.died) }
}

fn lives_by_person(names: [Name]) -> Map<Person, Life> {
  claim every person: Person {
    every fact: Fact {
      shows(result.get(person), fact) == mentions_show(names, person, fact)
    }
  }

  claim result.is_empty() == every name in names { name.life is none }

  var by_person = Map<Person, Life>()
  for at, name in names {
    invariant every person: Person {
      by_person.has(person) == any seen in names[..at] { is_dated_as(seen, person) }
    }

    invariant every person: Person {
      every fact: Fact {
        shows(by_person.get(person), fact) == mentions_show(names[..at], person, fact)
      }
    }

    life = name.life else continue
    person = name.person()
    by_person[person] = covering(by_person.get(person), life)
  }

  by_person
}

// Most cards have no life dates, and then no key has to be worked out.
fn look_up(by_person: Map<Person, Life>, party: Party) -> Life? {
  if party is :named(name) and not by_person.is_empty() {
    by_person.get(name.person())
  } else {
    none
  }
}

pub fn Lives.new(made: Making, names: [Name]) -> Lives {
  claim every mention: Mention {
    if result.find(mention) returns life {
      every fact: Fact {
        shows(mention.party.life() else life, fact) == card_shows(made, names, mention, fact)
      }
    }
  }

  by_person = lives_by_person(names)
  var of_maker: Life? = none
  for at, maker in made.makers {
    invariant (of_maker is none) == every seen in made.makers[..at] { seen.certainty is :rejected }
    invariant every fact: Fact {
      (of_maker is none or shows(of_maker, fact)) == every seen in made.makers[..at] {
        seen.certainty is :rejected
          or (not seen.certainty.is_doubtful() and is_shown_of(seen.value.party, names, fact))
      }
    }

    if maker.certainty is :rejected { continue }
    party = maker.value.party
    life = if maker.certainty.is_doubtful() {
      none
    } else {
      party.life() else look_up(by_person, party)
    }

    of_maker = covering(of_maker, life else unknown)
  }

  Lives { by_person, of_maker }
}

pub fn Lives.find(self, mention: Mention) -> Life? {
  if mention.party is :unnamed(_) and mention.is_maker { return @of_maker }
  look_up(@by_person, mention.party)
}
