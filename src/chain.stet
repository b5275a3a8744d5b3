// Decides where the entries of an ownership note are linked, and where the chain has gaps.
import json { Json }
import ./catalog { Card }
import ./days { Day, Range }
import ./making { Making }
import ./owners { Holding, Mention, is_owner_before, is_same_party }
import ./parties { Life, Name }
import ./phrases { Phrases }
import ./provenance { Entry, is_a_maker }

pub table GapReason | text: Str {
  nothing_recorded  | "no owner is recorded"
  after_making      | "nothing links the first recorded owner to the making"
  stated            | "the card says that there's a gap"
  unparsed          | "wording that wasn't parsed may hide an owner"
  no_receiver       | "the card doesn't say who received it"
  dates_apart       | "one ownership ends before the next begins"
  other_giver       | "it came from someone other than the last recorded owner"
  no_transfer       | "no transfer is recorded"
  sentence_break    | "the sentence ends, so the transfer may not have been direct"
  owner_had_died    | "the last recorded owner had died by then"
  no_successor      | "the last ownership ends, and no later one is recorded"
  not_museum        | "the last recorded owner isn't the museum"
}

pub GapReason is Json

fn died_before(life: Life?, range: Range) -> Bool { life?.died.is_before(range) == true }

// True if the later clause shows that `owner` was dead by the time of its transfer.
pub fn had_died(owner: Mention, later: Holding) -> Bool {
  claim result == comes_after_death(owner, later)

  born = later.owner?.life()?.born else Range {}
  died_before(owner.life(), later.start.range)
    or died_before(owner.life(), born)
    or died_before(later.giver?.life(), born)
}

// Returns none if the card records that the object passed straight from one holding to the next.
fn gap_between(earlier: Holding, later: Holding, entry: Entry) -> GapReason? {
  owner = earlier.owner else return :no_receiver
  if earlier.end.range.is_before(later.start.range) { return :dates_apart }
  if later.giver is some(giver) {
    if not is_owner_before(giver, owner) { return :other_giver }
  } else {
    if not later.has_transfer { return :no_transfer }
    if not entry.follows_semicolon { return :sentence_break }
  }

  is_too_late = had_died(owner, later) or died_before(owner.life(), earlier.end.range)
  if is_too_late and not later.may_follow_death() { return :owner_had_died }

  // A patron has it from whoever made it, and not from whoever happens to be listed before.
  is_stray_order =
    later.method == :commission and later.giver is none and not entry.is_ordered_from_maker
  if is_stray_order { :no_transfer } else { none }
}

spec fn died_before_day(person: Mention?, day: Day?) -> Bool {
  day is some(first) and person?.life()?.died.latest is some(died) and died < first
}

// The owner died before the transfer's date, or before the receiver was born. The transfer's own
// clause may give that death too, beside the giver's name.
pub spec fn comes_after_death(owner: Mention, later: Holding) -> Bool {
  born = later.owner?.life()?.born.earliest
  died_before_day(owner, later.start.range.earliest)
    or died_before_day(owner, born)
    or died_before_day(later.giver, born)
}

spec fn follows_owners_death(entries: [Entry], at: Int) -> Bool {
  0 < at < entries.size
    and entries[at - 1].content is :holding(earlier)
    and entries[at].content is :holding(later)
    and earlier.owner is some(owner)
    and (comes_after_death(owner, later) or died_before_day(owner, earlier.end.range.earliest))
}

// What SPEC.md asks of a link: the two holdings are neighbors on the card, the first has an owner,
// no time is unaccounted for between them, and the card itself records the transfer. Only an heir,
// or a buyer at an estate sale, can have it from an owner who had died. A patron has it from a
// maker or a named giver.
pub spec fn is_recorded_transfer(entries: [Entry], at: Int) -> Bool {
  0 < at < entries.size
    and entries[at - 1].content is :holding(earlier)
    and entries[at].content is :holding(later)
    and earlier.owner is some(owner)
    and not (earlier.end.range.latest is some(ended)
      and later.start.range.earliest is some(began)
      and ended < began)
    and (if follows_owners_death(entries, at) { later.is_to_heir_or_from_estate() })
    and match later.giver {
      some(giver) => giver.is_whom or is_same_party(giver, owner)
      none => later.has_transfer
        and entries[at].follows_semicolon
        and if later.method == :commission { entries[at].is_ordered_from_maker }
    }
}

// The harm to avoid: the owner was dead on every day that the two clauses leave for the transfer,
// and it's neither to an heir nor an estate sale.
spec fn is_from_the_dead(entries: [Entry], at: Int) -> Bool {
  0 < at < entries.size
    and entries[at - 1].content is :holding(earlier)
    and entries[at].content is :holding(later)
    and later.method is not some(:descent | :inheritance | :bequest)
    and not later.is_estate_sale
    and earlier.owner?.life()?.died.latest is some(died)
    and meet_only_after(earlier.end.range, later.start.range, died)
}

spec fn meet_only_after(a: Range, b: Range, last: Day) -> Bool {
  (any day: Day { a.has(day) and b.has(day) }) and every day: Day {
    if a.has(day) and b.has(day) { last < day }
  }
}

pub proof fn no_link_is_from_the_dead(entries: [Entry], at: Size) {
  require at < entries.size
  claim if is_recorded_transfer(entries, at) { not is_from_the_dead(entries, at) }

  // If neither range begins after the death, then they meet on this day, which is no later.
  if at > 0
      and entries[at - 1].content is :holding(earlier)
      and entries[at].content is :holding(later)
      and earlier.owner?.life()?.died.latest is some(died) {
    (ended, began) = (earlier.end.range, later.start.range)
    day = min(died, min(ended.latest else died, began.latest else died))
    prove if meet_only_after(ended, began, died) { not (ended.has(day) and began.has(day)) }
  }
}

// The harm to avoid: a commission whose clause names no giver comes from someone who didn't make
// it.
spec fn is_ordered_from_a_stranger(entries: [Entry], at: Int, made: Making) -> Bool {
  is_recorded_transfer(entries, at)
    and entries[at].content is :holding(Holding { method: some(:commission), giver: none, .. })
    and entries[at - 1].content is :holding(Holding { owner: some(owner), .. })
    and not is_a_maker(owner, made)
}

pub proof fn no_order_is_from_a_stranger(phrases: Phrases, card: Card, made: Making) {
  spec entries = provenance.read_entries(phrases, card, made)
  claim every at in 0..entries.size { not is_ordered_from_a_stranger(entries, at, made) }
}

// Says why the entry at `at` isn't linked to the one before it, or returns none if it is.
pub fn break_before(entries: [Entry], at: Size) -> GapReason? {
  require at < entries.size
  claim (result is none) == is_recorded_transfer(entries, at)
  claim if result == :owner_had_died { follows_owners_death(entries, at) }

  if at == 0 { return :after_making }
  match (entries[at - 1].content, entries[at].content) {
    (:holding(earlier), :holding(later)) => gap_between(earlier, later, entries[at])
    (:gap, _) | (_, :gap) => :stated
    else => :unparsed
  }
}

// `after` and `before` are the positions of the holdings on each side, if there are any.
pub data Gap { reason: GapReason, after: Size?, before: Size? }

fn reason_for_skipped(skipped: [Entry]) -> GapReason? {
  if skipped.is_empty() { return none }
  if skipped.any(entry => entry.content is :gap) { :stated } else { :unparsed }
}

// The card accounts for how a holding began: by a link to the one before, or else from the making.
pub spec fn is_accounted_for(entries: [Entry], at: Int, begins_at_making: Bool) -> Bool {
  if at == 0 { begins_at_making } else { is_recorded_transfer(entries, at) }
}

// The note ends with an owner who, for all that it says, may still have the object.
pub spec fn ends_with_owner(entries: [Entry]) -> Bool {
  entries.last()?.content is some(:holding(last))
    and last.owner is not none
    and last.end.range.latest is none
}

// It ends with such an owner, but a museum was given, and that owner has another name or none.
spec fn ends_outside(entries: [Entry], museum: Name?) -> Bool {
  ends_with_owner(entries)
    and museum is some(ours)
    and entries.last()?.content is some(:holding(last))
    and not (last.owner?.party is some(:named(name)) and name.key() == ours.key())
}

// The gap's sides are holdings, and no other holding lies between them.
pub spec fn Gap.lies_in(self, entries: [Entry]) -> Bool {
  (if @after is some(at) { at < entries.size and entries[at].content is :holding(_) })
    and (if @before is some(at) { at < entries.size and entries[at].content is :holding(_) })
    and (if @after is some(first) and @before is some(last) { first < last })
    and every at in 0..entries.size {
      if @skips(at) { entries[at].content is not :holding(_) }
    }
}

pub spec fn Gap.skips(self, at: Int) -> Bool {
  (if @after is some(first) { first < at }) and if @before is some(last) { at < last }
}

// There's a gap just where the card doesn't account for a holding, or for the end of the chain,
// which has to be at the museum if one is given.
// Every clause that isn't a holding is inside one, and none calls an owner dead unless the card
// does.
pub spec fn are_the_gaps(
  gaps: [Gap],
  entries: [Entry],
  begins_at_making: Bool,
  museum: Name?,
) -> Bool {
  (every gap in gaps { gap.lies_in(entries) })
    and (every gap in gaps {
      if gap.reason == :owner_had_died {
        gap.before is some(at) and follows_owners_death(entries, at)
      }
    })
    and (every at in 0..entries.size {
      if entries[at].content is :holding(_) {
        (any gap in gaps { gap.before == at })
          == not is_accounted_for(entries, at, begins_at_making)
      } else {
        any gap in gaps { gap.skips(at) }
      }
    })
    and (every gap in gaps {
      (gap.reason == :not_museum) == (gap.before is none and ends_outside(entries, museum))
    })
    and (any gap in gaps { gap.before is none })
      == (not ends_with_owner(entries) or ends_outside(entries, museum))
}

// Returns each gap once, however many clauses it covers. `begins_at_making` says whether the first
// holding goes back to the making.
pub fn find_gaps(entries: [Entry], begins_at_making: Bool, museum: Name? = none) -> List<Gap> {
  claim are_the_gaps(result, entries, begins_at_making, museum)

  var gaps = List<Gap>(), after: Size? = none, skipped_from: Size = 0
  for at, entry in entries {
    invariant skipped_from <= at
      and skipped_from == (if after is some(last) { last + 1 } else { 0 })
    invariant every seen in skipped_from..at { entries[seen].content is not :holding(_) }
    invariant every gap in gaps {
      gap.lies_in(entries) and gap.before is some(last) and last < skipped_from
    }

    invariant every seen in 0..skipped_from {
      if entries[seen].content is :holding(_) {
        (any gap in gaps { gap.before == seen })
          == not is_accounted_for(entries, seen, begins_at_making)
      } else {
        any gap in gaps { gap.skips(seen) }
      }
    }

    if entry.content is not :holding(_) { continue }
    cause = reason_for_skipped(entries[skipped_from..at]) else break_before(entries, at)
    if cause is some(reason) and not (at == 0 and begins_at_making) {
      gaps.push(Gap { reason, after, before: at })
    }

    after = at
    skipped_from = at + 1
  }

  if gap_at_end(entries, skipped_from, museum) is some(reason) {
    gaps.push(Gap { reason, after, before: none })
  }

  gaps
}

fn gap_at_end(entries: [Entry], skipped_from: Size, museum: Name?) -> GapReason? {
  last = entries.last() else return :nothing_recorded
  :holding(holding) = last.content else return reason_for_skipped(entries[skipped_from..])
  owner = holding.owner else return :no_receiver
  if holding.end.range.latest is not none { return :no_successor }
  if museum is some(ours) and not owner.is_museum(ours) { :not_museum } else { none }
}
