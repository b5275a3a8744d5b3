id,title,maker,date,provenance
1925.3,Writing box,Attributed to a workshop,about 1820,"Mary Hale, by 1822; by descent to her son; gift of John Orr, 1925"
