// What a whole card says of its owners' lives, since it seldom gives a person's dates twice.
import ./days { Range }
import ./items { Life, Party }
import ./making { Making }
import ./owners { Mention }

pub type Lives { by_name: Map<Text, Life> = Map(), of_maker: Life? = none }

const unknown = Life { born: Range {}, died: Range {} }

// Where there's no telling which of two people is meant, the dates have to cover both.
fn covering(known: Life?, life: Life) -> Life {
  first = known else return life
  Life { born: first.born.joined_with(life.born), died: first.died.joined_with(life.died) }
}

pub fn Lives.new(made: Making) -> Lives {
  var lives = Lives {}
  for maker in made.makers {
    lives.add(maker.value.party)
    if maker.certainty is :rejected { continue }
    life = if maker.certainty.is_doubtful() { none } else { maker.value.party.life() }
    lives.of_maker = covering(lives.of_maker, life else unknown)
  }

  lives
}

pub fn Lives.add(edit self, party: Party) {
  if party is :named(name) and name.life is some(life) {
    key = name.key()
    @by_name[key] = covering(@by_name.get(key), life)
  }
}

pub fn Lives.find(self, mention: Mention) -> Life? {
  if @by_name.is_empty() { return none }
  if mention.party is :named(name) { return @by_name.get(name.key()) }
  if mention.is_maker { @of_maker } else { none }
}
