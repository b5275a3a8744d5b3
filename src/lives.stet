// What a whole card says of its owners' lives, since it seldom gives a person's dates twice.
import ./days { Range }
import ./items { Life, Party }
import ./making { Making }
import ./owners { Mention }

pub type Lives { by_name: Map<Text, Life> = Map(), of_maker: Life? = none }

const unknown = Life { born: Range {}, died: Range {} }

// Where there's no telling which of two people is meant, the dates have to cover both.
fn covering(known: Life?, life: Life) -> Life {
  first = known else return life
  Life { born: first.born.joined_with(life.born), died: first.died.joined_with(life.died) }
}

pub fn Lives.new() -> Lives { Lives {} }

pub fn Lives.add(edit self, party: Party) {
  if party is :named(name) and name.life is some(life) {
    key = name.key()
    @by_name[key] = covering(@by_name.get(key), life)
  }
}

// Call this last, since a maker with no dates beside him has those of his other mentions.
pub fn Lives.add_makers(edit self, made: Making) {
  for maker in made.makers {
    @add(maker.value.party)
    if maker.value.relation?.of is some(master) { @add(master) }
  }

  for maker in made.makers {
    if maker.certainty is :rejected { continue }
    mention = Mention { party: maker.value.party }
    life = if maker.certainty.is_doubtful() { none } else { mention.life() else @find(mention) }
    @of_maker = covering(@of_maker, life else unknown)
  }
}

pub fn Lives.find(self, mention: Mention) -> Life? {
  if @by_name.is_empty() { return none }
  if mention.party is :named(name) { return @by_name.get(name.key()) }
  if mention.is_maker { @of_maker } else { none }
}
