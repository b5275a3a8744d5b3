# Reviews
Each review tells of the program at the commit that it names. Bugs 1, 2 and 3 of the first have been
fixed since, and so have 3 and 5 of the second, within the limits that README.md gives.

## 2027-01-07, at d5fb1ad
I read the code, and ran about 400 handwritten cards through the built program with
examples/phrases.csv: "whom", auctions, unsold lots, namesakes, roles, doubt and odd dates. These gave
no trouble:
- 250,000 random cards had no panic, inexact quote, repeated event id, or person who is their own heir.
  Among the 100,000 that were chains of owners, every "whom" giver was the previous owner's party.
- CSV that's cut short, ragged or has a heading twice is refused, and so is an `--out` that's a link to
  an input. Pipes work, and an output that can't be written gives exit code 3.
- Half a million cards took 29 seconds and 776 MB.

### Bugs, worst first
Each card is an ownership note unless it says otherwise. None has an unparsed phrase or an impossible
sequence reported, so each exits with 0.

1. **"Thence by descent" is read backwards, which invents transfers across two gaps.**
   - Input: `John Orr; Mary Hale, by 1850, thence by descent; sold to Edith Vane, 1990`
   - Right: it went from Hale to unnamed heirs. Nothing links Orr to Hale, or Hale to Vane, and SPEC.md
     says that no transfer is invented across a gap. With a semicolon before "thence", both gaps are
     reported. Leaving the clause unparsed would also do.
   - Got: a certain descent from Orr to Hale, a certain sale from Hale to Vane in 1990, and neither gap.
     `John Orr; Mary Hale, thence by bequest, 1925` likewise becomes a bequest from Orr to Hale.

2. **"By bequest of" and "by gift of" make the giver the receiver, and "sale of" makes her the dealer.**
   - Input: `John Orr; by bequest of Mary Hale, 1925`
   - Right: Hale is the giver, with a gap after Orr, as for "bequest of Mary Hale". With `--museum`, the
     museum receives it. Or else the clause is unparsed.
   - Got: a certain bequest from Orr to a new party called "of Mary Hale", who then owns it. There's no
     gap between them, and no museum is supplied. The only sign is that name among the unlisted ones.
   - `John Orr; sale of Mary Hale, 1900; bought by Edith Vane` gives a certain sale from Orr to Vane,
     through "of Mary Hale", with no gap. So do "estate sale of" and "sale, collection of Mary Hale",
     and the last has no unlisted name to show for it.

3. **A maker stays certain beside a denial that has a capital.**
   - Input: the maker note `Jan Steen; Not Verified`, `Jan Steen. Not Authentic.` or
     `JAN STEEN. NOT AUTOGRAPH.`
   - Right: Steen isn't certain, since SPEC.md says that a doubtful attribution never becomes a certain
     one. `Jan Steen; not verified` makes him possible.
   - Got: Steen is `certain`, and "Verified" is a second, rejected maker. He's also certain in
     `Jan Steen; not by J. Steen` and `Jan Steen. Formerly attributed to Steen`.

4. **A named maker is replaced by his workshop, which gets his role.**
   - Input: the maker note `Designed by Jan Steen, made by his workshop`
   - Right: Steen is the designer and his workshop the maker, as they are with "and" for the comma.
   - Got: one certain maker, "workshop of Jan Steen", as the designer. Steen isn't a maker, and "made"
     is lost. In `Designed by Jan Steen, engraved by Frans Hals, printed by his workshop`, both men are
     replaced by workshops.

5. **A role that follows its name goes to the next maker.**
   - Input: the maker note `Jan Steen (painted), Frans Hals (engraved)`
   - Right: Steen is the painter and Hals the engraver, or the clause is unparsed.
   - Got: Hals is the certain painter, Steen has no role, and "engraved" is lost. With "designer" and
     "engraver" listed as roles, `Jan Steen (designer), Frans Hals (engraver)` makes Hals the designer.

6. **A giver who's called kin is taken for his own ancestor, and the gap between them is lost.**
   - Input: `John Orr (1750-1820); bequest of his grandson John Orr, 1925`
   - Right: the giver is a second John Orr, and there's a gap before him. NOTES.md has a giver with the
     owner's name be that owner, but its rules 2 and 10 must always hold.
   - Got: a certain bequest in 1925 from the grandfather's party, marked as "grandson", with no gap
     before it. `John Orr; sold by his son, John Orr, to Edith Vane, 1925` is linked in the same way.

7. **A death on the card is ignored if another mention gives only the birth.**
   - Input: the maker note `Jan Steen (1626-1679)`, with `Jan Steen (b. 1626); sold to John Orr, 1800`
   - Right: an `owner_had_died` gap and no giver, as there is without "(b. 1626)". Rule 7 in NOTES.md
     says so, and the death "may be anywhere on the card".
   - Got: a certain sale from Steen in 1800, and no findings at all. A mention with no dates is linked
     too, once "(b. 1780)" and "(d. 1850)" stand beside two other mentions of the same person.

8. **"Before 1670 and after 1660" is dropped without a word.**
   - Input: the date `before 1670 and after 1660`, with `Mary Hale, 1600`
   - Right: 1660 to 1670 and an impossible sequence, as with a comma for the "and", or with the halves
     swapped. Rule 5 in NOTES.md says that nothing is silently dropped.
   - Got: the making has no written date, and is narrowed to 1600 at the latest.
     `Mary Hale; sold to John Orr before 1870 and after 1860` loses its date too.

9. **A shortened year BC is taken at face value.**
   - Input: the date `440-39 BC`, `520/19 BC` or `c. 520-10 BC`
   - Right: 440 to 439 BC, and so on, as "1820-25" ends in 1825. Or else it's unparsed.
   - Got: a certain making from 440 BC to 39 BC.

### For the owner to decide
These follow README.md or NOTES.md, or could be meant, but each could hurt. I saw every one.
- **Several dates of making can hide an impossible owner.** The date `1880, cast by 1925`, with
  `Mary Hale, 1870`, gives a certain making by 1870 and no impossible sequence. That rules out the 1880
  on the card. So does `Jan Steen, 1880` with the date `19th century`.
- **Life dates after "her son" or "the artist" are an ownership.** In `Mary Hale; by descent to her son
  (1820-1890)`, he inherits in 1820, and her ownership ends by then. `the artist (1626-1679)` narrows
  an undated making to 1626 at the latest.
- **"Bought in 1900" after a sale is a purchase.** With `--museum`, `Mary Hale; her sale, Christie's;
  bought in 1900` has the museum buy what may be an unsold lot.
- **Some failed sales are still recorded,** though the second clause is reported: `her sale, 1900; not
  sold`, `her sale, 1900; bought in at 40 guineas`, and the first clause of `her sale; Christie's, 1900;
  bought in`.
- **Doubt after a semicolon covers nothing.** In `sold to John Orr, 1900; unverified`, the sale is
  certain, and "unverified" is reported as unparsed.
- **People can sell or give to themselves,** in `Mary Hale; her sale, 1900, by Mary Hale`, `John Orr, by
  whom given to John Orr` and, where Steen is the maker, `sold by the artist to Jan Steen`.
- **A listed son is his father on another card.** `John Orr (1780-1850)` links to the John Orr of
  1750-1820, though the card that names both tells them apart.
- **Any length of time is bridged.** `Mary Hale, 1635; sold to John Orr, 1990` is a certain sale from her.
- **A sale over several days ends the buyer's ownership.** In `Christie's, 12 May 1900-14 May 1900, to
  John Orr`, he has it for just those days.
- **"Late 1900s" is 1959 to 1999,** which rules out 1908.
- **"B.C." is an era even after a town.** `sold to John Orr, Vancouver, B.C. 1950` is dated 1950 BC.
- **The museum misses a gift back.** It isn't supplied in `Eastwick Museum; sold, 1930; gift of John
  Orr, 1950`.
- **A listed "formerly from" is a purchase.** `Formerly from Mary Hale, 1850` then has the museum
  acquire the object in 1850.

## 2027-01-07, a second review, at 7e545ec
I read the code, and ran over 500 handwritten cards through the built program with
examples/phrases.csv and, for many, `--museum "Eastwick Museum"`. I looked where the review above
didn't: credit lines, abbreviations, line breaks, unlisted places, numbers that aren't years, and life
dates that stand apart from their names. These gave no trouble:
- Ranges across eras, parts of centuries, lot numbers, prices, and loans and promised gifts, which are
  unparsed.
- A byte order mark, CRLF and a catalog with no cards work. A bare CR or a stray quote is refused.
- A note of 2,000 clauses took under half a second. 50,000 cards with 300,000 listed names took 6.

### Bugs, worst first
Each card is an ownership note unless it says otherwise, and `⏎` is a line break. None has an unparsed
phrase or an impossible sequence reported, so each exits with 0.

1. **A credit line ends the museum's ownership, and may have the museum sell the object.**
   - Input: `John Orr; given to Eastwick Museum, 1931. Gift of John Orr, 1931`, with or without `--museum`
   - Right: the museum's ownership has no latest end. README.md knows this as a credit line that
     "repeats the gift", so no event requires an end, and rule 4 in NOTES.md says that no range rules
     out a day that the card allows.
   - Got: the museum's ownership ends by 1931-12-31, as required by a second gift from Orr to nobody.
     `John Orr; sold to Eastwick Museum, 1931; purchased, 1931` also has a certain sale *from* the museum.

2. **A name after a sale becomes its buyer, even after "in" or "on", which hides a gap.**
   - Input: `Mary Hale; purchased in San Francisco, 1900; sold to John Orr, 1950`
   - Right: the buyer of 1900 is unknown, so there's a gap before Orr, as there is with "in Paris". SPEC.md
     says that no transfer is invented across a gap. Leaving the clause unparsed would also do.
   - Got: "San Francisco" buys it, owns it for fifty years and sells it to Orr, with no gap between
     them. It's unconfirmed, and the report lists it as an unlisted *party*.
   - With only listed words it's certain, and there's no sign at all. In `Purchased on the art market,
     1925`, the art market is the buyer and the last owner, and the museum isn't supplied. In `Mary Hale;
     sale, London, anonymous, 1900; sold to John Orr, 1950`, "anonymous" buys it and sells it to Orr.

3. **An unlisted abbreviation in a name cuts the rest off from its doubt, its relation or its part.**
   - Input: the maker notes `Formerly attributed to Geo. Romney` and `Workshop of Thos. Chippendale`
   - Right: Romney is rejected, and Chippendale is the master and never the maker. Or they're unparsed.
   - Got: "Geo" is rejected, and Romney is a maker who's `unconfirmed`, which README.md says means that no
     doubt is written. Chippendale is such a maker too, beside a "workshop of Thos". So are Gainsborough
     in `Possibly by Thos. Gainsborough`, and van Rijn in `Copy after Rembrandt Harmensz. van Rijn`.
   - `Mary Hale; gift of the Hon. John Orr, 1925` gives a gift from "Hon", and *then* an ownership by Orr,
     who is the last owner. The museum isn't supplied.

4. **A master becomes the maker if any name follows his "school" or "workshop".**
   - Input: the maker note `Rembrandt School⏎Frans Hals`
   - Right: the school of Rembrandt, and Hals. README.md divides clauses at line breaks, and has a name
     before a relation never be the maker, except in a form such as "Hals after Steen".
   - Got: Rembrandt is the one maker, `certain`, and of the school of Hals.
   - `Rembrandt, School of⏎Dutch, 17th century` and `Jan Steen, workshop in Haarlem` make Rembrandt and
     Steen unconfirmed makers, of the school of "Dutch" and the workshop of "Haarlem".

5. **Life dates in brackets date the object, if a line break, a listed place or a relation comes first.**
   - Input: the maker note `Jan Steen⏎(1626-1679)`, with the date `1660` and `Mary Hale, 1640`
   - Right: a making in 1660 and an impossible sequence, as without the line break. README.md says that a
     maker's life dates go in brackets. In an ownership note, such a line is reported as unparsed.
   - Got: a certain making from 1626 to 1640, which rules out the card's own date, and nothing impossible.
     `Jan Steen, after (1626-1679)` has the copy certainly made in Steen's lifetime.
   - With the date `1750-1840`, `Mary Hale of Bath (1780-1850)` owns it from the year of her birth, which
     narrows the making to 1780 at the latest. The unlisted `Ann Roe of Bath (1780-1850)` is read rightly,
     so adding a name to the phrase list, as README.md advises, spoils such a card.

6. **The date of an attribution, or a collector's mark, is taken for a date of the object.**
   - Input: the maker note `Attributed to Jan Steen since 1950`, with `Mary Hale; sold to John Orr`
   - Right: nothing dates the making, or else the clause is unparsed.
   - Got: a making in 1950 or later, with a `certain` date, and both owners narrowed to 1950 or later.
   - With the date `1600-1700`, `Mary Hale (Lugt 1650)` has her own it in 1650, in a place called "Lugt",
     and narrows the making to 1650 at the latest. `Mary Hale (L. 1234)` narrows an undated one to 1234.

7. **A second master makes a second maker.**
   - Input: the maker note `Engraved by Frans Hals after Jan Steen and Rembrandt`
   - Right: one engraver, Hals, who is after both. NOTES.md says that a relation is to the name after it
     and to any that an "and" adds. Or else it's unparsed.
   - Got: Hals is after Steen alone, and there's a second, certain engraver, "copy of Rembrandt van Rijn".
     `Frans Hals, pupil of Jan Steen and Rembrandt` invents a second pupil in the same way.

8. **More dates lose one end or both, without a word.** These are like bug 8 above, with no "and".
   - Input: the date `after 1660 - before 1670`, with `Mary Hale, 1600`
   - Right: 1660 to 1670 and an impossible sequence, or else unparsed, by rule 5 in NOTES.md.
   - Got: the making has no written date, and is narrowed to 1600 at the latest. It's the same with "to",
     and with `not before 1660 - not after 1670`. `from 1660 to before 1670` and `1820 until 1830` each
     lose their start.

9. **Part of a number is taken for a year.**
   - Input: the dates `182?` and `AD 1,200`
   - Right: the 1820s and the year 1200, or else unparsed, as `182-` and `1,500 BC` are.
   - Got: possibly the year 182, and certainly between the years 1 and 200.

10. **A line separator (U+2028) or a vertical tab isn't a line break.** Some databases export one for it.
    - Input: `Mary Hale` and `John Orr`, with either character between them
    - Right: two owners and a gap, as with a line feed.
    - Got: one certain owner called "Mary Hale John Orr", and no gap between them.

### For the owner to decide
These follow README.md or NOTES.md, or could be meant, but each could hurt. I saw every one.
- **An unsold lot is sold if its date comes next.** `Mary Hale; her sale, Christie's, bought in 12 May
  1900` is a certain sale. With `Unsold 12 May 1900` it's an unconfirmed one, at a place called "Unsold".
- **A name in brackets after a sale is its buyer,** though it may be what the lot was sold as. In `Mary
  Hale; her sale, 1900 (Rembrandt); sold to John Orr, 1950`, Rembrandt buys it and sells it to Orr.
- **Kin always belongs to the owner just before.** In `John Orr; by descent to his daughter; by descent
  to his grandson`, he's the daughter's grandson. In `John Orr; bequeathed to his widow Mary Hale;
  bequeathed to his brother Thomas Hale`, he's her brother.
- **The dead can receive the object, with nothing impossible reported.** In `John Orr (d. 1820); by
  descent to Mary Hale; by descent to John Orr, 1900`, the first John Orr inherits from his own heir.
  `Mary Hale (d. 1820), 1900` isn't reported either.
- **Some true cards are called impossible,** and then the run always exits with 1. Two are the maker note
  `Jan Steen (1626-1679)` with the date `cast 1925`, and `Mary Hale; by descent through John Orr
  (1780-1850) to Edith Vane, 1900`.
- **A doubtful denial becomes a firm one.** `Perhaps not Jan Steen` makes him `rejected`.
- **The first card fixes a party's life dates, even if they aren't his.** After `Jan Steen (1660-1665)`,
  which dates a picture, he lives for five years in `parties`. Later cards with 1626-1679 raise no finding.
- **Life dates with no brackets widen an exact date.** `Jan Steen, 1626-1679`, with the date `1660`, is a
  making from 1626 to 1679.
- **"Mr. and Mrs. John Orr" is unparsed,** though "John and Mary Orr" is one name.
