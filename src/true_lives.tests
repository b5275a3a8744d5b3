// Makes up owners with whole lives, some of whom the card leaves out, writes a card about them as a
// cataloguer might, and checks the records against the truth. The answers that it expects come from
// those lives and from README.md, and not from the program's own helpers.
import ./catalog { Card }
import ./chain { GapReason }
import ./directory { Bounds, Directory }
import ./readings { record_in }
import ./records { Acquisition, DateRecord, Ownership }
import ./true_dates { Dated, Dating, Years, has_year }

table Way     | plain: Str             | with_giver: Str                   | may_follow_death: Bool {
  sale        | "sold to OWNER"        | "bought from GIVER by OWNER"      | false
  gift        | "given to OWNER"       | "gift of GIVER to OWNER"          | false
  bequest     | "bequeathed to OWNER"  | "bequeathed by GIVER to OWNER"    | true
  inheritance | "inherited by OWNER"   | "inherited from GIVER by OWNER"   | true
  estate_sale | "estate sale to OWNER" | "estate sale from GIVER to OWNER" | true
  descent     | "by descent to OWNER"  | "by descent from GIVER to OWNER"  | true
}

type LifeWording = unwritten | both | birth(Dating) | death(Dating)
type Tenure = period | ends(acquired: Dating, parted: Dating)
type Transfer = plain | names_giver | names_dealer | says_whom

data Owner {
  way: Way,
  transfer: Transfer,
  is_rumor: Bool,
  left_out: Years?,  // how long someone whom the card leaves out had it, just before this owner
  age: Years,        // on getting it
  held_for: Years,
  lived_on: Years,  // after parting with it, or else how long the estate took to settle
  life: LifeWording,
  tenure: Tenure,
}

// What really happened to one owner, and what the card says of it.
data Truth {
  name: Text,
  acquired_in: Int,
  parted_in: Int,
  life: Text = "",
  born: Dated = Dated {},
  died: Dated = Dated {},
  tenure: Text = "",
  start: Dated = Dated {},
  end: Dated = Dated {},
}

fn truth_of(owner: Owner, name: Str, acquired_in: Int, dies_as_owner: Bool) -> Truth {
  parted_in = acquired_in + owner.held_for
  born_in = acquired_in - owner.age
  died_in = if dies_as_owner {
    max(parted_in - owner.lived_on, acquired_in)
  } else {
    parted_in + owner.lived_on
  }

  var truth = Truth { name, acquired_in, parted_in }
  match owner.life {
    :birth(:undated) | :death(:undated) | :unwritten => {}
    :both => {
      (truth.born, truth.died) = (Dating.exact.of(born_in), Dating.exact.of(died_in))
      truth.life = " ({born_in}-{died_in})"
    }
    :birth(dating) => {
      truth.born = dating.of(born_in)
      truth.life = " (b. {truth.born.wording})"
    }
    :death(dating) => {
      truth.died = dating.of(died_in)
      truth.life = " (d. {truth.died.wording})"
    }
  }

  match owner.tenure {
    :period => {
      (truth.start, truth.end) = (Dating.exact.of(acquired_in), Dating.exact.of(parted_in))
      truth.tenure = ", {acquired_in}-{parted_in}"

      // Two consecutive years say only when the transfer was.
      if owner.held_for == 1 { (truth.start.last, truth.end) = (parted_in, Dated {}) }
    }
    :ends(acquired, parted) => {
      (truth.start, truth.end) = (acquired.of(acquired_in), parted.of(parted_in))
      if acquired is not :undated { truth.tenure.add(", {truth.start.wording}") }
      if parted is not :undated { truth.tenure.add(", until {truth.end.wording}") }
    }
  }

  truth
}

// Why a reader can tell that someone is missing between two owners, if the card gives it away.
fn giveaway(earlier: Truth, later: Truth, owner: Owner) -> GapReason? {
  if earlier.end.last < later.start.first { return :dates_apart }
  if owner.transfer is :names_giver { return :other_giver }
  had_died = earlier.died.last < max(later.start.first, later.born.first)
  if had_died and not owner.way.may_follow_death { :owner_had_died } else { none }
}

fn DateRecord.is_right(self, year: Int, written: Dated) -> Bool {
  has_year(@range, year)
    and (@as_written.earliest else "0-01-01") == "{written.first}-01-01"
    and (@as_written.latest else "9999-12-31") == "{written.last}-12-31"
}

// The first owner is the maker, whose life dates are in the maker note.
test "the records never contradict the owners' true lives" (
  artist: Owner,
  is_called_by_name: Bool,
  owners: List<Owner>,
) {
  first = Owner { ..artist, is_rumor: false, tenure: :ends(:undated, :undated) }
  everyone = [first] + owners
  var truths = List<Truth>(), gaps: List<GapReason?> = [none]
  var provenance: Text = if is_called_by_name { "Jan Steen" } else { "the artist" }
  for at, owner in everyone {
    name = if at == 0 { copy provenance } else { "Ann Le" + "e".repeat(at) }
    year = if at == 0 { 1700 } else { truths[at - 1].parted_in + (owner.left_out else 0) }
    heir = everyone.get(at + 1)
    truths.push(truth_of(owner, name, year, heir?.way.may_follow_death == true))
    if at == 0 { continue }

    // Descent may skip heirs. Any other owner who's left out is admitted to, unless it's plain.
    (earlier, truth) = (truths[at - 1], truths[at])
    gap = if owner.left_out is none { none } else { giveaway(earlier, truth, owner) }
    is_admitted = owner.left_out is not none and gap is none and owner.way is not :descent
    gaps.push(if is_admitted { :stated } else { gap })

    // A cataloguer writes "from whom" only if nobody came between.
    says_whom = owner.transfer is :says_whom and owner.left_out is none
    provenance.add(if is_admitted { "; whereabouts unknown; " } else { "; " })
    if says_whom { provenance.add("from whom ") }
    if owner.is_rumor { provenance.add("possibly ") }
    if owner.transfer is :names_dealer { provenance.add("through Christie's, ") }
    wording = if owner.transfer is :names_giver { owner.way.with_giver } else { owner.way.plain }
    giver = if owner.left_out is none { copy earlier.name } else { "Edith Vane" }
    provenance.add(wording.replace("GIVER", giver).replace("OWNER", name + truth.life))
    provenance.add(truth.tenure)
  }

  var links = Directory()
  card = Card { id: "7", maker: "Jan Steen{truths[0].life}", date: "1700", provenance }
  object = record_in(edit links, card)
  names = Map.of(links.parties(), party => (party.id, party.name else party.description else ""))
  var acquisitions = List<Acquisition>(), ownerships = List<Ownership>()
  for event in object.events {
    match event {
      :making(made) => expect made.date.is_right(1700, Dating.exact.of(1700))
      :acquisition(acquired) => acquisitions.push(acquired)
      :ownership(owned) => ownerships.push(owned)
    }
  }

  has_open_end = truths[owners.size].end.last == 9999
  expect object.findings.map(finding => finding.reason else panic("{finding.message}"))
    == gaps.filter_map(gap => gap) + if has_open_end { [] } else { [GapReason.no_successor] }
  expect acquisitions.size == owners.size and ownerships.size == everyone.size
  for at, truth in truths {
    (owner, owned) = (everyone[at], ownerships[at])
    expect names[owned.owner.party] == truth.name
    expect owned.owner.certainty.is_doubtful() == owner.is_rumor
    expect owned.start.is_right(truth.acquired_in, truth.start)
    expect owned.end.is_right(truth.parted_in, truth.end)
    if at == 0 { continue }

    acquired = acquisitions[at - 1]
    expect acquired.method?.name == owner.way.name.trim_prefix("estate_")
    expect acquired.to == owned.owner
    expect acquired.date == owned.start
    expect acquired.through.map(dealer => (names[dealer.party], dealer.certainty))
      == if owner.transfer is :names_dealer { ("Christie's", acquired.certainty) } else { none }

    is_giver_named = owner.transfer is :names_giver
    if gaps[at] is none {
      expect acquired.from?.party == ownerships[at - 1].owner.party
      expect acquired.from?.certainty.is_doubtful()
        == (owner.is_rumor or (everyone[at - 1].is_rumor and not is_giver_named))
    } else {
      expect acquired.from.map(giver => names[giver.party])
        == if is_giver_named { "Edith Vane" } else { none }
      expect object.findings.any(gap => gap.events == [ownerships[at - 1].id, acquired.id])
    }
  }
}
