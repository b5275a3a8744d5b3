# Notes

## Open questions
- **What does a card's punctuation mean?** SPEC.md doesn't say. By the usual museum convention, a
  semicolon means a direct transfer and a full stop means a possible gap. An old catalog may not
  follow it, so two owners are linked only by a semicolon *and* words of transfer, or where the card
  names the giver. "Mary Hale; John Orr" is reported as a gap.
- **Is "1850-1870" a period or a vague date?** In an ownership note it's read as the period of
  ownership. Anywhere else it's one moment between those years, as "between 1850 and 1870" always is.
- **Are two people with one name the same person?** They're linked as one, unless the cards give
  them different life dates and the phrase list doesn't have the name.

## Rules that must always hold
1. A doubtful attribution never becomes a certain one.
2. No transfer is invented across a gap in ownership.
3. Every event quotes the exact text it came from.
4. A date range narrows only when another recorded event requires it.
5. Nothing on a card is silently dropped: wording that isn't understood is reported.
6. An impossible sequence is reported, and never repaired by moving a date.
