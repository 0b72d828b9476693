# Notes

## Open questions about the spec
- **Should a wagon's whole load be within the tolerance too?** Each cargo is weighed apart. So with a
  tolerance of 20 kg, a wagon whose 100 cargoes are each 20 kg light has lost two tonnes, and gets an
  empty report. Comparing each wagon's total would catch that, but would also report honest wagons
  whose many lines were all rounded the same way, unless it had a tolerance of its own.
- **Does making a mismatch bigger count as creating one?** It's taken to, and an unlinked cargo gets
  bigger if it gains a line. That can hide the true correction, and leave a wrong one on top. If two
  notes say 69 and 68 for 60 and 70, then 62 comes first and 70 isn't offered. While the new notes
  are missing, a mistyped item on one of a cargo's two invoice lines isn't offered, and the other
  line's count and weight are. The other reading would offer both true values, but would also
  explain a missing note away by moving its cargo to another wagon that has none.
- **Should a loaded wagon with no seal, or one seal number on two wagons, be reported?** Neither is,
  as long as the notes and the tallies say the same. Nor is a document that has only a heading.
- **Does the tolerance hold between any two kinds of document, or only from one to the next?** It's
  taken to hold between any two, which is the safer reading. So a tally that's a little light in each
  of many wagons is reported once its total is off by more than the tolerance. The price is that one
  wrong weight shows as four to six discrepancies.
- **What is the tolerance measured in, and on what?** It's taken as one number of grams, allowed in
  each comparison. It isn't a percentage, and it doesn't grow with the number of wagons that a cargo
  fills.
- **What makes one explanation as good as another?** It's taken to be the number of discrepancies
  that it clears, and nothing else. How alike the old and the new value look plays no part.
- **Is a correction that clears just one mismatch wanted?** The spec speaks of several. Such a one is
  shown, last, when nothing better clears that mismatch.

## Rules that must always hold
1. **Packages.** Not one package goes missing or appears unreported, however loads are split and merged.
2. **Weights.** A weight that's off by more than my tolerance is reported, and one within it isn't.
3. **Seals.** A seal that the wagon note and the tally don't both show on that wagon is reported.
4. **No false alarm.** Papers that agree get no discrepancy and no suggestion.
5. **Safe corrections.** If I make a suggested correction, every mismatch that it claims to explain is
   gone, no new one appears, and none gets bigger.
6. **Ties.** I'm shown the best explanation of each mismatch, and every other that's as good.

## Other rules
- Invoice numbers, item codes, wagon numbers and seals match only if they're the same bytes. A
  difference in case, spacing or alphabet is a discrepancy.
- Documents with the same invoice number or wagon are added together, so one that's passed twice
  counts twice. Old and new wagons are separate, even if they have the same number.
- A seal has to be listed equally often on both sides. If a wagon has several notes, list its seals
  on one of them. A wagon that has no seals on either side agrees.
- A count of 0 is allowed, for bulk cargo or goods that share a package.
- A document with no lines and no seals is ignored, and no documents at all give an empty report.
- An unlinked cargo gets one discrepancy in that comparison, and none for its count or weight. A
  comparison by weight only passes over it.
- A correction that would link a cargo, and so uncover a wrong count or weight, counts as creating a
  mismatch. It's suggested only once that count or weight is mended. Until then, that fault shows
  only in the totals of the unlinked cargoes. One such line holds back the correction of its heading.
- Two wrong counts on wagon notes that cancel out in a cargo's total are reported with no new count,
  since mending either alone would create a mismatch in that total.
- A refusal names one entry, of the first line or seal that has a fault. A line's numbers are checked
  before its texts, including the one in its heading.
- Discrepancies are in the order of README.md's table, and then as the papers first mention them.
  The order of corrections that tie says nothing about which is likelier.
