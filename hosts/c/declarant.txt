Discrepancies:
  1. tea of INV-2041, wagon 52874310, tally against new note: 640 and 604 packages
  2. tea of INV-2041, old notes against new notes: 1300 and 1264 packages
  3. tea of INV-2041, invoice against new notes: 1300 and 1264 packages
  4. seal KZ301857, wagon 52874468, tally against new note: listed 1 and 0 times
  5. seal KZ301875, wagon 52874468, tally against new note: listed 0 and 1 times
