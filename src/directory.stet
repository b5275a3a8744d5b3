// The people and places that the events of all the cards link to.
import json { Json }
import ./days { Range }
import ./parties { Life, Name, Party, Unnamed }

// A range as ISO 8601 dates. An unknown end is written as null.
pub data Bounds { earliest: Text?, latest: Text? }

pub Bounds is Json { writes_null = true }

pub fn bounds(range: Range) -> Bounds {
  claim result.earliest == if range.earliest is some(day) { days.iso_text(day) } else { none }
  claim result.latest == if range.latest is some(day) { days.iso_text(day) } else { none }

  Bounds { earliest: range.earliest.map(days.iso_text), latest: range.latest.map(days.iso_text) }
}

// A party has a name, or else a description, such as "her son".
pub data PartyRecord is Json {
  id: Text,
  name: Text? = none,
  description: Text? = none,
  is_listed: Bool = false,
  born: Bounds? = none,
  died: Bounds? = none,
}

pub data PlaceRecord is Json { id: Text, name: Text, is_listed: Bool }

type Identity =
  | named(Text, Life?)
  | namesake(card_id: Text, number: Size, Life?)
  | unnamed(card_id: Text, Unnamed)

pub type Directory {
  party_records: Map<Identity, PartyRecord> = Map(),
  place_records: Map<Text, PlaceRecord> = Map(),
}
  claim every at, entry in @party_records.entry_list() { entry.value.id == "party/{at + 1}" }

fn identity_of(card_id: Str, party: Party) -> Identity {
  match party {
    :named(name) => {
      life = if name.is_listed { none } else { name.life }
      later = name.namesake else return :named(name.key(), life)
      if later.linked_by is none {
        :namesake(card_id, later.number, life)
      } else {
        :named(name.key(), later.linked_by)
      }
    }
    :unnamed(unnamed) => :unnamed(card_id, unnamed)
  }
}

// `id` is that of the party's record.
pub spec fn Directory.lists(self, card_id: Str, party: Party, id: Str) -> Bool {
  @party_records.get(identity_of(card_id, party)) is some(record) and record.id == id
}

// Every party keeps the id that it had.
pub spec fn Directory.extends(self, earlier: Directory) -> Bool {
  every identity: Identity {
    if earlier.party_records.get(identity) is some(record) {
      @party_records.get(identity)?.id == record.id
    }
  }
}

// An id never stands for two parties that the cards tell apart.
pub proof fn ids_are_distinct(links: Directory, a: Identity, b: Identity) {
  claim if links.party_records.get(a) is some(first)
      and links.party_records.get(b) is some(second) {
    (first.id == second.id) == (a == b)
  }
}

pub fn Directory.new() -> Directory { Directory {} }

pub fn Directory.parties(self) -> List<PartyRecord> { @party_records.values() }

pub fn Directory.places(self) -> List<PlaceRecord> { @place_records.values() }

// Returns the party's id, and adds the party if it's new.
pub fn Directory.party(edit self, card_id: Str, party: Party) -> Text {
  claim @lists(card_id, party, result) and @extends(old self)

  id = "party/{@party_records.size + 1}"
  identity = identity_of(card_id, party)
  match party {
    :named(name) => {
      first = PartyRecord { id, name: name.text, is_listed: name.is_listed }
      edit record = @party_records.get_or_insert(identity, first)
      if record.born is none and (name.life else name.namesake?.linked_by) is some(life) {
        record.born = bounds(life.born)
        record.died = bounds(life.died)
      }

      record.id
    }
    :unnamed(unnamed) => {
      first = PartyRecord { id, description: unnamed.description }
      @party_records.get_or_insert(identity, first).id
    }
  }
}

// Returns the place's id, and adds the place if it's new.
pub fn Directory.place(edit self, name: Name) -> Text {
  claim @extends(old self)

  id = "place/{@place_records.size + 1}"
  first = PlaceRecord { id, name: name.text, is_listed: name.is_listed }
  @place_records.get_or_insert(name.key(), first).id
}
