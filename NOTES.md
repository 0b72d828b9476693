# Notes

## Open questions about the spec
None.

## Rules that must always hold
1. **Packages.** Not one package goes missing or appears unreported, however loads are split and merged.
   Counts get no allowance.
2. **Weights.** A cargo or a wagon's whole load whose weight is off by more than its allowance is
   reported, and one within it isn't. The allowance is the larger of my grams and my share of the
   earlier side's total, rounded down to a whole gram.
3. **Seals.** A seal that the wagon note and the tally don't both show on that wagon is reported.
4. **No false alarm.** Papers that agree get no discrepancy and no suggestion.
5. **Safe corrections.** If I make any one correction, with any weight in its range, just the mismatches
   that it claims to explain are gone, no new one appears, and none gets bigger. The suggested weight
   is always in that range, whatever the step.
6. **Ties.** I'm shown the best explanation of each mismatch, of whatever kind, and every other that's
   as good. The one exception is a report that would hold more than 100,000 swaps. Swaps are left out for
   their number only if the report says so, and then all of them are. No discrepancy is ever left out.
7. **No record is lost.** Whatever I'm told to strike out, an exact copy stays, and a swap only moves
   values that are there.
8. **The step only rounds suggested weights.** It never changes which discrepancies I'm told of, or
   anything else in the report. A step of 1 rounds nothing.
9. **A weight goes by its own wagon.** If a weight in the range makes a line's cargo agree exactly in
   its own wagon, the suggestion before rounding is such a weight, whatever the other wagons weigh.

## Other rules
These are the ones that neither SPEC.md nor README.md gives.

### Reading the papers
- Invoice numbers, item codes, wagon numbers and seals match only if they're the same bytes. A
  difference in case, spacing or alphabet is a discrepancy.
- Documents with the same invoice number or wagon are added together, so one that's passed twice
  counts twice. Old and new wagons are separate, even if they have the same number.
- A count of 0 is allowed, for bulk cargo or goods that share a package.
- Only a document with no lines and no seals is empty, and it's ignored even if its heading is blank.
  One with only seals isn't empty, so a line can be added to it.
- A refusal names one entry, of the first line or seal that has a fault. A line's numbers are checked
  before its texts, including the one in its heading.

### Discrepancies
- A seal has to be listed equally often on both sides. If a wagon has several notes, list its seals
  on one of them.
- Neither a copy nor one seal number on two wagons is a discrepancy in itself.
- An unlinked cargo gets one discrepancy in that comparison, and none for its count or weight. A
  comparison by weight only passes over it.
- A wagon's whole load is weighed even if it has just one cargo, or has other discrepancies.
- Discrepancies are in the order of README.md's table, and then as the papers first mention them.

### Corrections
- Safety is judged on the whole correction, and making a mismatch bigger counts as creating one. A
  weight discrepancy gets bigger when it remains and its difference in grams grows.
- A correction that would link a cargo, and so uncover a wrong count or weight, is held back until that
  is mended. Until then, the fault shows only in the totals of the unlinked cargoes.
- Two wrong counts that cancel out in a cargo's total get no new count, and two wrong weights that cancel
  out in a whole load get no new weight, since mending either alone would create a mismatch. They get
  a swap if one fits.
- On tallies, a removed seal's number can be swapped with an applied one's, and a line's wagon number
  with a seal's. An old wagon's number is never swapped with a new one's, since they're different fields.
- If two forms of a swap give the same papers and the first isn't allowed, the second can be shown.
- An empty list of seals is never swapped, since no discrepancy lists it.
- The limit on swaps counts each one that would be shown, of any form, and none that's beaten.
- A strike names the first of the identical ones as the copy that stays. A removed seal on a tally is
  never a copy of an applied one.
- A line with no wagon to go by gets the weight in its range that leaves the smallest differences in its
  cargo's comparisons, added together. It's fitted to the whole load only if the cargo links to nothing.
- The order of corrections that tie says nothing about which is likelier.
