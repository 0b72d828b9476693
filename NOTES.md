# Notes

## Open questions about the spec
- **Does the tolerance hold between any two kinds of document, or only from one to the next?** It's
  taken to hold between any two, which is the safer reading. So a tally that's a little light in each
  of many wagons is reported once its total is off by more than the tolerance. The price is that one
  wrong weight shows as four to six discrepancies.
- **What is the tolerance measured in, and on what?** It's taken as one number of grams, allowed in
  each comparison. It isn't a percentage, and it doesn't grow with the number of wagons that a cargo
  fills. Each cargo is weighed apart, so the total of a wagon with several cargoes isn't compared.
- **What makes one explanation as good as another?** It's taken to be the number of discrepancies
  that it clears, and nothing else. How alike the old and the new value look plays no part.
- **Does making a mismatch bigger count as creating one?** It's taken to, which is the safer reading.
  So with two typos in one cargo, one may be suggested only once the other is mended, and two that
  cancel out in the cargo's total are reported with no suggestion.
- **Is a correction that clears just one mismatch wanted?** The spec speaks of several. Such a one is
  shown, last, when nothing better clears that mismatch.

## Rules that must always hold
1. **Packages.** Not one package goes missing or appears unreported, however loads are split and merged.
2. **Weights.** A weight that's off by more than my tolerance is reported, and one within it isn't.
3. **Seals.** A seal that the wagon note and the tally don't both show on that wagon is reported.
4. **No false alarm.** Papers that agree get no discrepancy and no suggestion.
5. **Safe corrections.** If I make a suggested correction, every mismatch that it claims to explain is
   gone, no new one appears, and none gets bigger.
6. **Ties.** I'm shown the best explanation of each mismatch, and every other that's as good.

## Other rules
- Invoice numbers, item codes, wagon numbers and seals match only if they're the same bytes. A
  difference in case, spacing or alphabet is a discrepancy.
- Documents with the same invoice number or wagon are added together, so one that's passed twice
  counts twice. Old and new wagons are separate, even if they have the same number.
- A seal has to be listed equally often on both sides. If a wagon has several notes, list its seals
  on one of them. A wagon that has no seals on either side agrees.
- A count of 0 is allowed, for bulk cargo or goods that share a package.
- A document with no lines and no seals is ignored, and no documents at all give an empty report.
- An unlinked cargo gets one discrepancy in that comparison, and none for its count or weight. A
  comparison by weight only passes over it.
- A correction that would link a cargo, and so uncover a wrong count or weight, counts as creating a
  mismatch. It's suggested only once that count or weight is mended.
- Only the first bad entry is named in a refusal.
- Discrepancies are in the order of README.md's table, and then as the papers first mention them.
  The order of corrections that tie says nothing about which is likelier.
