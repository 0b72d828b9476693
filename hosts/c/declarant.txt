Discrepancies:
  1. tea of INV-2041, wagon 52874310, tally against new note: 640 and 604 packages
  2. tea of INV-2041, old notes against new notes: 1300 and 1264 packages
  3. tea of INV-2041, invoice against new notes: 1300 and 1264 packages
  4. seal KZ301857, wagon 52874468, tally against new note: listed 1 and 0 times
  5. seal KZ301875, wagon 52874468, tally against new note: listed 0 and 1 times
Entries to check:
  new note 1, line 1, packages: 604 may be 640, which explains 1, 2, 3
  tally 1, new seal 2, seal: KZ301857 may be KZ301875, which explains 4, 5
  new note 2, new seal 1, seal: KZ301875 may be KZ301857, which explains 4, 5
