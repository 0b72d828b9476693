# Notes

## Open questions about the spec
None.

## Rules that must always hold
1. **Packages.** Not one package goes missing or appears unreported, however loads are split and merged.
   Counts get no allowance.
2. **Weights.** A cargo or a wagon's whole load whose weight is off by more than its allowance is
   reported, and one within it isn't. The allowance is the larger of my grams and my share of the
   earlier side's total, rounded down to a whole gram.
3. **Seals.** A seal that the wagon note and the tally don't both show on that wagon is reported.
4. **No false alarm.** Papers that agree get no discrepancy and no suggestion.
5. **Safe corrections.** If I make any one correction, with any weight in its range, just the mismatches
   that it claims to explain are gone, no new one appears, and none gets bigger. The suggested weight
   is always in that range, whatever the step.
6. **Ties.** I'm shown the best explanation of each mismatch, of whatever kind, and every other that's
   as good. The one exception is a report that would hold more than 100,000 swaps. Swaps are left out for
   their number only if the report says so, and then all of them are. No discrepancy is ever left out.
7. **No record is lost.** Whatever I'm told to strike out, an exact copy stays, and a swap only moves
   values that are there.
8. **The step only rounds suggested weights.** It never changes which discrepancies I'm told of, or
   anything else in the report. A step of 1 rounds nothing.
9. **A weight goes by its own wagon.** If a weight in the range makes a line's cargo agree exactly in
   its own wagon, the suggestion before rounding is such a weight, whatever the other wagons weigh.

## Other rules
The owner has decided these:
- The tolerance holds between any two kinds of document, and not only from one to the next.
- Making a mismatch bigger counts as creating one, even where that hides the true correction. A
  weight discrepancy gets bigger when it remains and its difference in grams grows, and an unlinked
  cargo when it gains a line.
- Explanations are equally good if they clear equally many discrepancies. One that clears a single
  mismatch is shown, when nothing better clears it.
- A loaded wagon with no seal, one seal number on two wagons and a document with only a heading aren't
  discrepancies in themselves.
- Each wagon with cargo lines on both sides is weighed whole, even if it has one cargo or other
  discrepancies. One with lines on only one side is passed over. A whole train isn't weighed.
- A correction is a retyping, a swap, a strike or an added line. No kind wins a tie, and safety is judged
  on the whole correction. A copy isn't a discrepancy in itself.
- Each place of a swap has to be listed in a discrepancy that the swap clears. A heading is listed if any
  of its document's lines or seals is, and a list of seals if any of its seals is, so an empty list never is.
- A form of a swap is shown when the lower-numbered one that gives the same papers isn't allowed.
- A line may be added for a cargo that's wrong in either count or weight.
- The suggested weight of a retyping or an added line is rounded to the nearest multiple of the step.
  Exactly halfway rounds up, and a weight above 0 that would round to 0 becomes one step. One that would
  round out of its range becomes the nearest multiple above 0 in the range, or else stays exact.
- The step is from 1 to 1,000,000 grams. It's checked after the tolerance, and before the papers.

These also hold:
- Invoice numbers, item codes, wagon numbers and seals match only if they're the same bytes. A
  difference in case, spacing or alphabet is a discrepancy.
- Documents with the same invoice number or wagon are added together, so one that's passed twice
  counts twice. Old and new wagons are separate, even if they have the same number.
- A seal has to be listed equally often on both sides. If a wagon has several notes, list its seals
  on one of them. A wagon that has no seals on either side agrees.
- A count of 0 is allowed, for bulk cargo or goods that share a package.
- A document with no lines and no seals is ignored, and no documents at all give an empty report.
- An unlinked cargo gets one discrepancy in that comparison, and none for its count or weight. A
  comparison by weight only passes over it.
- A correction that would link a cargo, and so uncover a wrong count or weight, counts as creating a
  mismatch. It's suggested only once that count or weight is mended. Until then, that fault shows
  only in the totals of the unlinked cargoes. One such line holds back the correction of its heading.
- Two wrong counts on wagon notes that cancel out in a cargo's total are reported with no new count,
  since mending either alone would create a mismatch in that total. They get a swap if one fits.
- The same goes for two wrong weights that cancel out in a wagon's whole load.
- On tallies, a removed seal's number can be swapped with an applied one's, and a line's wagon number
  with a seal's. An old wagon's number is never swapped with a new one's, since they're different fields.
- A removed seal on a tally is never a copy of an applied one.
- The limit on swaps counts each one that would be shown, of any form, and none that's beaten.
- A strike names the first of the identical ones as the copy that stays.
- A document with only seals isn't empty, so a line can be added to it.
- A line with no wagon to go by gets the weight in its range that leaves the smallest differences in its
  cargo's comparisons, added together. It's fitted to the whole load only if the cargo links to nothing.
- A refusal names one entry, of the first line or seal that has a fault. A line's numbers are checked
  before its texts, including the one in its heading.
- Discrepancies are in the order of README.md's table, and then as the papers first mention them.
  The order of corrections that tie says nothing about which is likelier.
