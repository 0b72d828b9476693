Discrepancies:
  1. tea of INV-2041, wagon 52874310, tally against new note: 640 and 604 packages
  2. tea of INV-2041, old notes against new notes: 1300 and 1264 packages
  3. tea of INV-2041, invoice against new notes: 1300 and 1264 packages
  4. seal KZ301857, wagon 52874468, tally against new note: listed 1 and 0 times
  5. seal KZ301875, wagon 52874468, tally against new note: listed 0 and 1 times
Corrections to check:
  new note 1, line 1, packages: 604 may be 640, which explains 1, 2, 3
  tally 1, new seal 2, seal: KZ301857 may be KZ301875, which explains 4, 5
  new note 2, new seal 1, seal: KZ301875 may be KZ301857, which explains 4, 5
Discrepancies:
  1. tea of INV-2041, wagon 52874310, tally against new note: 640 and 660 packages
  2. tea of INV-2041, wagon 52874310, tally against new note: 25590000 and 26400000 grams
  3. tea of INV-2041, wagon 52874468, tally against new note: 660 and 640 packages
  4. tea of INV-2041, wagon 52874468, tally against new note: 26400000 and 25590000 grams
  5. silk of INV-2041, wagon 52874468, tally against new note: listed 1 and 0 times
  6. silk of INV-2041, wagon 52874310, tally against new note: listed 0 and 1 times
  7. seal KZ301856, wagon 52874310, tally against new note: listed 1 and 0 times
  8. seal KZ301857, wagon 52874468, tally against new note: listed 1 and 0 times
  9. seal KZ301856, wagon 52874468, tally against new note: listed 0 and 1 times
  10. seal KZ301857, wagon 52874310, tally against new note: listed 0 and 1 times
  11. whole load, wagon 52874310, tally against new note: 25590000 and 35410000 grams
  12. whole load, wagon 52874468, tally against new note: 35410000 and 25590000 grams
Corrections to check:
  new note 1, heading and new note 2, heading: swap new wagon 52874468 with 52874310, which explains 1, 2, 3, 4, 5, 6, 7, 8, 9, 10, 11, 12
Discrepancies:
  1. seal CN770415, wagon 3401276, old note against tally: listed 1 and 0 times
  2. seal CN770416, wagon 3401276, old note against tally: listed 1 and 0 times
  3. seal CN770412, wagon 3401981, old note against tally: listed 1 and 0 times
  4. seal CN770412, wagon 3401276, old note against tally: listed 0 and 1 times
  5. seal CN770415, wagon 3401981, old note against tally: listed 0 and 1 times
  6. seal CN770416, wagon 3401981, old note against tally: listed 0 and 1 times
Corrections to check:
  old note 1 and old note 2: swap seals CN770415, CN770416 on wagon 3401276 with CN770412 on wagon 3401981, which explains 1, 2, 3, 4, 5, 6
Discrepancies:
  1. tea of INV-2041, wagon 52874468, tally against new note: 26400000 and 9010000 grams
  2. silk of INV-2041, wagon 52874468, tally against new note: 9010000 and 26400000 grams
  3. tea of INV-2041, old notes against new notes: 52000000 and 34600000 grams
  4. silk of INV-2041, old notes against new notes: 9000000 and 26400000 grams
  5. tea of INV-2041, invoice against new notes: 52000000 and 34600000 grams
  6. silk of INV-2041, invoice against new notes: 9000000 and 26400000 grams
  7. tea of INV-2041, packing list against new notes: 52000000 and 34600000 grams
  8. silk of INV-2041, packing list against new notes: 9000000 and 26400000 grams
  9. tea of INV-2041, tallies against new notes: 51990000 and 34600000 grams
  10. silk of INV-2041, tallies against new notes: 9010000 and 26400000 grams
Corrections to check:
  new note 2, line 1 and new note 2, line 2: swap 9010000 with 26400000 grams, which explains 1, 2, 3, 4, 5, 6, 7, 8, 9, 10
Discrepancies:
  1. tea of INV-2041, wagon 52874310, tally against new note: 640 and 660 packages
  2. tea of INV-2041, wagon 52874310, tally against new note: 25590000 and 26400000 grams
  3. tea of INV-2041, wagon 52874468, tally against new note: 660 and 640 packages
  4. tea of INV-2041, wagon 52874468, tally against new note: 26400000 and 25590000 grams
  5. whole load, wagon 52874310, tally against new note: 25590000 and 26400000 grams
  6. whole load, wagon 52874468, tally against new note: 35410000 and 34600000 grams
Corrections to check:
  new note 1, line 1 and new note 2, line 1: swap 660 packages and 26400000 grams with 640 packages and 25590000 grams, which explains 1, 2, 3, 4, 5, 6
Discrepancies:
  1. tea of INV-2041, invoice against packing list: 1300 and 2600 packages
  2. tea of INV-2041, invoice against packing list: 52000000 and 104000000 grams
  3. silk of INV-2041, invoice against packing list: 200 and 400 packages
  4. silk of INV-2041, invoice against packing list: 9000000 and 18000000 grams
  5. tea of INV-2041, packing list against old notes: 2600 and 1300 packages
  6. tea of INV-2041, packing list against old notes: 104000000 and 52000000 grams
  7. silk of INV-2041, packing list against old notes: 400 and 200 packages
  8. silk of INV-2041, packing list against old notes: 18000000 and 9000000 grams
  9. tea of INV-2041, packing list against tallies: 104000000 and 51990000 grams
  10. silk of INV-2041, packing list against tallies: 18000000 and 9010000 grams
  11. tea of INV-2041, packing list against new notes: 104000000 and 51990000 grams
  12. silk of INV-2041, packing list against new notes: 18000000 and 9010000 grams
Corrections to check:
  packing list 2: strike it out as a copy of packing list 1, which explains 1, 2, 3, 4, 5, 6, 7, 8, 9, 10, 11, 12
Discrepancies:
  1. silk of INV-2041, wagon 3401981, old note against tally: listed 1 and 0 times
  2. silk of INV-2041, wagon 52874468, tally against new note: listed 0 and 1 times
  3. whole load, wagon 3401981, old note against tally: 21000000 and 12000000 grams
  4. whole load, wagon 52874468, tally against new note: 26400000 and 35410000 grams
Corrections to check:
  tally 1, line 4: add silk of INV-2041 from 3401981 to 52874468, 200 packages and 9010000 grams (8965175 to 9045000), which explains 1, 2, 3, 4
Discrepancies:
  1. tea of INV-2041, wagon 52874310, tally against new note: 640 and 641 packages
  2. tea of INV-2041, wagon 52874468, tally against new note: 660 and 659 packages
More than 100,000 swaps would fit. That's too many to show, so all swaps are left out.
No other kind of correction explains any of the discrepancies.
