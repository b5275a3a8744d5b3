# Notes

## Rules that must always hold
README.md lists the misreadings that still break some of these.

1. A doubtful attribution never becomes a certain one, and no maker is certain beside a denial that has
   an unlisted word.
2. No transfer is invented across a gap in ownership. Joining a sale to its buyer removes no gap but the
   one between them.
3. Every event quotes the exact text it came from, with no name put in for "whom".
4. A date range narrows only when another recorded event requires it, and no range rules out a day
   that the card allows.
5. Nothing on a card is silently dropped: wording that isn't understood is reported.
6. An [impossible sequence](#impossible-sequences), such as an event that's wholly outside a life given
   in its clause, is reported, and never repaired by moving a date.
7. No transfer is inferred from someone who died before its written date or the receiver's birth,
   unless it's by descent, inheritance, bequest or an estate sale.
8. Words of ownership never make anyone a maker.
9. Nobody is recorded as their own kin or their own heir, or as the buyer in a sale that names them as
   the seller.
10. A clause that says a lot didn't sell makes no event, and narrows no date.
11. The museum is supplied only as the receiver of a transfer that the note's last clause records, and
    is always marked as supplied. A clause that only says whom an object came from never makes the
    museum its owner, or removes the gap after it.
12. In the records, the giver whom a `whom` phrase stands for is the same party as that owner, and
    never a second one.
13. An owner never receives the transfer that a `then` phrase puts after her.
14. A line break before a name's life dates changes no date and no gap.

## Other rules
These are the rules that neither SPEC.md nor README.md gives.

### Clauses
- A comma does a semicolon's job in "Hale, by descent to her son" and "Hale, and sold to Orr".
- A `then` phrase is a filler, unless it follows an owner and leads to a phrase with a method, with no
  party or place between. There it opens a clause, as that comma does. So "Hale, then Paris, by descent"
  is one clause, and so is "from Hale, thence by descent", since a giver or a dealer isn't an owner.
- The clause that it opens needs no comma and no receiver, and takes in an "and", a word of doubt or an
  opening bracket just before it. Doubt on either side covers both.
- A full stop may be an abbreviation's only if the unlisted word and the name are on one line. Both sides
  are then one unparsed clause. A listed place isn't a name, so "Gabriel Metsu. Leiden" is read.
- In an ownership note, the word also has to be a whole name. It isn't one after more of a name, a title,
  an initial or a particle other than "of", or if it's taken for a place. So "Ann Roe. John Orr" and
  "Mary Hale, Hon. John Orr" are each two owners. Elsewhere, even a word in lower case may be an
  abbreviation: "copy aft. Steen".

### Doubt
- Doubt anywhere in a clause covers all of it, including its date. The exception is "attributed to",
  which leaves the date of the making alone unless the date comes next.
- In an ownership note, "A or B" is unparsed, and so is a denial.
- A maker whom the note also rejects is possible at best, unless life dates show a namesake. He's
  unconfirmed at best if another clause has a doubt, or has him as its master, as in "Steen. Copy after
  Steen". A rejection of someone else who's listed doesn't count: "Steen; formerly attributed to Hals".
- Unparsed wording passes its doubt to the whole maker note, or to the ownership clauses beside it
  that no semicolon divides it from. So does a maker clause that names no maker.
- An "or" that opens or closes a clause makes the ownership clause on its other side, or the whole
  maker note or date column, possible at best: "Hale; or Orr".
- Ownership clauses that are in one pair of brackets, or that no semicolon or sentence's full stop
  divides, may be one statement. If any of them has a doubt, the others are unconfirmed at best.
- A giver whom a transfer's own clause names is as sure as that clause, even after a doubtful owner.
- An unconfirmed event's date may narrow others, since it isn't in doubt.

### Makers
- A relation is to the name straight after it, as in "Hals after Steen", and to any that an "and" or
  an "or" adds. "Steen (after), engraved by Hals", "after Steen, engraved by Hals", "school of Paris,
  Steen" and "after a 1642 Steen" are unparsed.
- A name before a relation, as in "Steen (workshop)", is the master and not the maker, except in the
  forms "Steen and workshop", "Steen or workshop" and "Hals after Steen".
- In a maker note or the date column, a clause with an `owner` or a `to-owner` phrase is unparsed.
  "Acquired by 1900" is still a date of the making, but "acquired by 1900 by Hale" isn't.

### Givers
- A separate "by" names the giver if the list has a `by` phrase that's made of "by" and the first word
  of the nearest phrase before it in its clause that has a method.
- An owner can't come before the verb of a separate "by": "Hale, sold in 1950 by her heirs" is
  unparsed, as "Hale, sold by her heirs" is.
- After a `method`, `through` or `estate-sale` phrase for a gift, a bequest or a sale, "of" or "of the"
  before a party reads as "from" does. Only marks, fillers, doubt and a lot number may stand between.
  "Sale of Paris" gives a place if that's listed.
- Anywhere else, an unlisted name can't begin with "of". So "by marriage of Hale" and "by bequest, 1925,
  of Hale" are unparsed, and so is "Hale, of Leeds" unless Leeds is a listed place.
- An `owner` phrase names a sale's seller only where it would otherwise name the dealer.

### Sales and auctions
- A sale whose clause names one person as both seller and buyer is unparsed. One between namesakes,
  as in "sold by John Orr to his son John Orr", is read. So is "Hale; her sale, to Hale", since only a
  giver in the sale's own clause is its named seller.
- An `unsold` phrase with nothing else in its clause takes back a sale with no receiver in the clause
  just before. Fillers, a lot number, "and", commas, brackets and doubt count as nothing else, but "not"
  does count. So "her sale; possibly bought in" makes no sale, and "her sale; bought in, 1900" does.
- An `unsold` phrase casts the doubt that "not sold" does on the wording around it. Its clause is
  reported as a denial even if it also has words that aren't listed.
- Where a date or a listed place follows an `unsold` phrase straight on, the words are read as though
  that phrase weren't listed. A line break or a "the" may come between, but no other filler. So "bought
  in the 1890s" is a purchase, and "bought in on 12 May 1900" isn't.
- An auctioneer who is the first party in an ownership clause, with no words of transfer or ownership
  before it, makes the clause a sale through it, as in "London, Christie's, 1900". A longer name, such
  as "Christie's Ltd.", is an auctioneer only if it's listed as one.
- In any sale with no other dealer, an auctioneer is the dealer wherever it stands, as in "sold to John
  Orr, Christie's". Words of ownership make it the owner if no party and no phrase of transfer comes
  between, as in "owned by Christie's, by purchase". Anywhere else it's a listed party.
- An estate sale's method is `sale`. Its buyer isn't an heir, so he isn't tied to the owner before as
  kin, or taken for a namesake. It's an ordinary sale where its words only begin a longer `unsold` phrase.

### Purchases
- A clause is a purchase if its method is `sale` or it has none, and its first phrase of transfer is a
  `from` phrase, or is or begins with a `method` phrase. So "bought by" makes one only while "bought" is
  listed as a `method`.
- "At" and "through" are phrases of transfer, so "at Christie's, purchased 1952" isn't a purchase.
- A `from` phrase with no method is passed over in finding the first, unless it's listed as one or more
  words and then "from". So "from", "ex", "- from" and "acquired from the" are passed over, and "from
  Hale, by purchase" is a purchase. A listed "formerly from" would count as "acquired from" does.
- A `from` phrase that's passed over is still a phrase of transfer for every other rule. So in "from
  Mary Hale, Christie's, 1900", the auctioneer doesn't open the clause.

### A sale and its buyer
- The joined acquisition is as sure as the less sure of the two clauses, and its quote runs through both.
- A buyer may be unnamed, as in "bought by a dealer", and may have a place of his own.
- The buyer starts on the sale's own date if the two are written for the same days, however vague.
  "Late 1900" isn't a plain year, and a dated purchase never joins an undated sale.
- The inferred seller is the owner before, if the sale is linked to her. "The artist" counts as any
  maker who isn't in doubt.
- Every life date that the card gives for the buyer has to allow the sale's date.
- The joined clause is an estate sale only if the sale is one. The buyer's birth may show a gap before
  it that the sale alone didn't.
- Joining changes no event's id. The acquisition has the sale's, and the purchase's isn't used.

### "From whom" and "by whom sold"
- With no method, the phrase reads as "from Hale" would, so it makes no purchase by itself. With one, it
  reads as "sold by Hale" would, with that method. The owner may be unnamed.
- It has to come straight after a semicolon, a full stop, a line break or a comma. Anywhere else, as in
  "and by whom sold", or outside an ownership note, its clause is unparsed.
- "Whom" never reaches back past a clause that is a gap, is unparsed or has no receiver, since that
  could invent a transfer across a gap. The message is then the same as at the start of the note,
  unless the clause has another fault.
- The giver is as doubtful as the more doubtful of the two clauses, and has the quote of the later one.
  So she stays possible in "possibly Hale; from whom bought by Orr", where a repeated name is certain.
- Only the name is repeated, and not the owner's place, kinship or life dates. So "Hale (d. 1850), by
  whom sold to Orr, 1900" has a gap and still has its giver, but isn't impossible.
- The phrase may follow an abbreviation's full stop, as in "Orr & Co. from whom". Neither that nor a line
  break counts after words that can't end a clause, such as "prob." or "and".
- The comma before the phrase does a semicolon's job, but doesn't end a statement, so doubt on one side
  leaves the other unconfirmed at best.
- A separate "by" after the phrase leads to a second giver, and so is unparsed, if any of the phrase's
  words makes a `by` phrase with it: "by whom sold in 1900 by Orr".

### The museum
- Any spelling that links to the museum's name is the museum, even in a clause that's in doubt. An
  `auctioneer` can't be the museum.
- A clause names the museum if it's the giver or the dealer. The last owner recorded before is the
  last who has an ownership, even across a gap. So the museum isn't supplied in "Eastwick Museum; sold,
  1930; gift of Orr, 1950".
- A supplied museum is as sure as its clause. The acquisition keeps its written date, and the ownership
  has no written end.
- A supplied buyer is never joined to the sale before, so "her sale, 1952; purchased, 1952" has a gap.

### Names
- Capitalized words that stand together are one name. In an ownership note, so is "John and Mary Orr".
- In an ownership note, one unlisted word after an owner and a comma is taken for a place, and one
  that opens a clause is unparsed. Inverted names, such as "Steen, Jan", have to be listed.
- A party has the first life dates that any card gives it. An unlisted name is a separate party for
  each set of life dates that's written beside it, and another where it has none.
- Two sets of life dates don't fit if the lives don't overlap, or if the births or the deaths must be
  over five years apart. A mention fits a namesake only if it fits every date given for him so far.
- A mention that isn't a new person means the latest namesake whom it fits, which is the one who was
  mentioned last. The maker note comes first, and in one clause the order is giver, dealer, owner.
  Being called kin doesn't make a giver or a dealer new.
- A namesake comes before the others if one earlier mention of him has exactly the same life dates. So
  "(d. 1820)" after "John Orr (1750-1820); by descent to his son John Orr" is still the son.
- An heir has the object by descent, inheritance or bequest, from the giver whom his clause names, or
  else from the owner in the clause just before, even across a full stop. "The artist" is a namesake of
  a maker who isn't in doubt.
- A new person is a separate party, listed or not, and doesn't share a namesake's life dates. Between
  cards he's linked by his name and his exact life dates, and not at all if he has none, or if a
  namesake on the card had them first.
- A giver with the name of the owner before is that owner, unless his life dates make him someone
  else. For an unlisted name, any difference between the dates beside the two does.
- Unnamed parties, such as "her son" and "a workshop", are never merged.
- "Her son" is linked to the owner before only by a recorded descent, inheritance or bequest.

### Lives
- Life dates never narrow a range.
- The brackets after a maker's name may hold a period, a birth, a death or both of those, with listed
  places before or after. Those places stay in the quote, and aren't places of the making. In an
  ownership note, "Orr (London, 1850-1870)" is a place and a period of ownership.
- Brackets still give life dates after a line break, a relation, or "of" and a listed place, as after
  "Steen and workshop" or "Hale, of Bath". A line break doesn't end a clause before "d. 1850" either, or
  among the places around a maker's life dates.

### Dates
- "Before 1820" and "after 1820" include 1820. The 19th century is 1800 to 1900, and "1800s" is 1800
  to 1899. A year needs four digits, or three in the date column, unless it has BC or AD.
- A period that runs backwards is unparsed, whatever qualifies it. So is any pair whose shortened
  year would be in the next century or decade, such as "1898-02".
- "At least 1920" is 1920 or later at an end: after "until" or "died", or as the second date of a
  period or of "between". Anywhere else, even as a date of making, it's "by 1920", with or without
  "since", "from" or "by".
- In an ownership note, "1850-1870" is the period of ownership. Anywhere else it's one moment between
  those years, as "between 1850 and 1870" always is.
- With words of transfer, "about 1850-51", "by 1850-51" and "1850 to 1851" are each one date, as
  "1850-51" is. A pair with "from", a month or a limit on its second year is still an ownership.
- With words of transfer, a date is that of the acquisition. Without them, "Mary Hale, 1850" says
  only that she had it then, so "Mary Hale, 1850, until about 1852" ends in 1850 at the earliest.
  "Hale, 1850 and 1870" says only that she had it at some time then.
- A commission's order comes no later than the making, wherever it stands in the note. Two orders say
  nothing about each other. The patron's ownership starts no earlier than the order or the making. In
  "commissioned by Hale, 1633-1650", the order is of 1633, and the ownership ends in 1650.
- If the maker note and the date column both date the making, its range covers both. So it does with
  several dates in one, except that "after 1660, before 1670" is a single date. So "1880, cast by 1925"
  counts as "by 1925", and an owner in 1870 narrows it and isn't called impossible.
- The start of an ownership may narrow its own end, which then names that same ownership.
- One ownership ends at the moment that the next begins only if they're linked, neither is in doubt,
  and the transfer isn't by descent or an estate sale, either of which may skip heirs.

### Impossible sequences
- An event is impossible if it's dated before one that it has to follow. Apart from the order of a
  commission, events follow the making in the card's order.
- The making is impossible if the maker note and the date column have no day in common for it.
- A making, an acquisition or the start of an ownership is impossible if its narrowed range is wholly
  before the birth, or wholly after the death, of anyone whom its clause names: a maker, an owner, a
  giver or a dealer. A commission is judged by the order's range alone.
- Even with no date, an acquisition or the start of an ownership is impossible if its owner, giver or
  dealer died before the birth of a maker, a master, or anyone in that clause or an earlier one. Only
  the dates beside the names count, and for a commission, only those in its own clause.
- A descent, an inheritance, a bequest or an estate sale may follow its giver's death, and the work of
  a workshop, a follower or a copyist may follow the master's. A rejected attribution isn't judged.
- An estate may outlast its owner, so "Hale (d. 1820), until 1830" and "Hale (d. 1820), 1900" aren't
  impossible. A sale that follows either is a gap, unless it's an estate sale.
- Life dates elsewhere on a card break a name's links, but make nothing impossible.
- An acquisition or the start of an ownership is impossible if it's wholly before any date that's
  given with a role, as "cast 1925" is, unless that date is rejected. So is the start of an ownership
  that ends before then. A commission's order may come first. Such a date narrows nothing by itself.
- A role covers the dates after it in its clause. If the clause's last role has none, as in "1925
  (cast)", all of the clause's dates have a role.
- A gap's date is only quoted, so "Hale, until 1950; stolen, 1940" isn't impossible.
- If a card has dates that are out of order, or an owner before a date with a role, none of its dates
  is narrowed.

### Links and gaps
- Two owners in neighboring clauses are linked if the later clause names the earlier owner as the giver,
  or names no giver, follows a semicolon *and* has words of transfer. So "Mary Hale; John Orr" is a gap.
  "Mary Hale, 1835; sold to John Orr, 1990" is taken at its word. The next three rules are the exceptions.
- There's a gap if the first ownership's written end is wholly before the second's written start. Not
  even a descent or an estate sale bridges that, as in "Hale, until 1899; her estate sale, 1900".
- A commission is linked to the owner before only if that's "the artist", a maker who isn't in doubt,
  or the giver whom its clause names. Otherwise it has no giver but one whom it names, and its gap is
  "no transfer is recorded" unless there's another reason.
- Unless it's by descent, inheritance, bequest or an estate sale, a transfer is a gap if its date, the
  written end of the ownership or the receiver's birth is wholly after the owner's death. A giver whom
  the transfer's own clause names is still recorded.
- A name with life dates beside it is judged by those alone. One with none has a birth or a death that
  all of that person's dated mentions show, even in "workshop of Steen (1626-1679)". "The artist" has
  the maker's, unless the attribution is in doubt.
- Each card is judged alone, so life dates on another card break no link.
- There's a gap after the making, unless the first owner commissioned the object, or the maker had it
  first. So "sold to the artist" leaves one, and so does a sale from him after his death, unless
  it's an estate sale.
- A transfer with no receiver, such as "Gift of Mary Hale", makes no ownership and leaves a gap,
  unless it's a sale that's joined to its buyer, or `--museum` supplies the receiver.

### Files
- A blank or repeated id, or a mistake in the phrase list, stops the run before anything is written.
- A blank heading is named by its position, as "column 5". If another column has that name, the
  catalog is refused, even if the cells are empty.
- The records replace the output file all at once, and never replace an input.
- Party and place ids are numbered in order of first mention, so they may change between catalogs.
