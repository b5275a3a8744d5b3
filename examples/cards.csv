id,title,maker,date,provenance
1931.4,Writing box,"Attributed to a workshop, London",about 1820,"Mary Hale, Bath, by 1822; by descent to her son; sold to John Orr, 1870; given to Eastwick Museum, 1931."
1952.17,Tavern scene,"Circle of Jan Steen (1626-1679); formerly attributed to Frans Hals",1660s,"Possibly Pieter van Loon, Leiden. Edith Vane, Paris, by 1925, until 1940; whereabouts unknown; purchased at Christie's, London, 12 May 1952, lot 145, by Eastwick Museum."
1960.2,Portrait of a boy,Rembrandt (?),late 17th century,"Thomas Hale, 1850-1870; swapped for a horse; sold to John Orr, 1845; bequeathed to Eastwick Museum, 1960."
