1931.4
  gap: nothing links the first recorded owner to the making
    provenance: "Mary Hale, Bath, by 1822"

1952.17
  gap: nothing links the first recorded owner to the making
    provenance: "Possibly Pieter van Loon, Leiden"
  gap: no transfer is recorded
    provenance: "Possibly Pieter van Loon, Leiden"
    provenance: "Edith Vane, Paris, by 1925, until 1940"
  gap: the card says that there's a gap
    provenance: "Edith Vane, Paris, by 1925, until 1940"
    provenance: "whereabouts unknown"
    provenance: "purchased at Christie's, London, 12 May 1952, lot 145, by Eastwick Museum"

1960.2
  unparsed: not in the phrase list, or not a date: "swapped", "for", "horse"
    provenance: "swapped for a horse"
  impossible: an acquisition (1845 at the latest) can't follow the end of an ownership (1870 at the earliest)
    provenance: "Thomas Hale, 1850-1870"
    provenance: "sold to John Orr, 1845"
  gap: nothing links the first recorded owner to the making
    provenance: "Thomas Hale, 1850-1870"
  gap: wording that wasn't parsed may hide an owner
    provenance: "Thomas Hale, 1850-1870"
    provenance: "swapped for a horse"
    provenance: "sold to John Orr, 1845"

Names that aren't in the phrase list
  party: Pieter van Loon

3 cards, 19 events, 6 gaps, 1 impossible sequence, 1 unparsed phrase
