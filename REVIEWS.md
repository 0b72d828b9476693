# Reviews

## 2027-01-08, at bab89c1
I found two bugs, both of speed, and no wrong report. Unless a case says otherwise, the tolerance is
20 kg with a share of 50. Times are single runs of the release build, called from C inside `rail_check_TRY`.

### What I tried
- 102,000 random transfers of up to 16 moves and 9 slips, with many ties, against my own model, which
  tries every retyping, swap, strike and added line. The discrepancies, corrections, ranges and rounding
  all matched.
- 5,100 transfers with one known wrong weight or left-out line. The true weight was always suggested.
- The edges of the step, blank and odd texts, text that isn't UTF-8, and empty documents.
- The largest input (20 s), one just over it, and the times of 3,500 large trains of many shapes and faults.

### Bugs
**1. Two swapped wagon numbers and one unrelated typo take minutes, though either alone takes about a second.**
- *Input:* O1 is moved to N1, and O2 to N2. Each carries 10,000 parcels. Each parcel has its own invoice
  and packing list, with one line: `parcel`, 1 package, 1,000 g. Each wagon has one note and one seal of its
  own, which the one tally lists too. Exchange the two new notes' wagon numbers, and mistype the seal on
  O1's note.
- *Right:* the swap of the headings and two retypings of the seal, in a second or two. The swap alone takes
  1.1 s, and the typo alone 0.3 s. README.md allows a cost by the square where many lines fit each other,
  but says that it shows "when far more wagons than one train's each have a slip". Here there are two slips.
- *Seen:* those three corrections, after **207 s**. With 5,000 parcels in each wagon it takes 50 s, and with
  1,000 it takes 2 s. One invoice with 4,000 items in each wagon, of varied counts, takes 14 s in place of 0.5 s.

**2. A packing list that's passed twice costs by the square, if its counts are 0.**
- *Input:* one invoice has n items. Item i has a count of 0, weighs 30 + i mod 100 kg, and moves from old
  wagon i mod 70 to new wagon i mod 70. There are no seals. Pass the packing list twice.
- *Right:* one strike, in a time that "grows in step with the lines", as README.md says of a document that's
  passed twice. With counts of 1, it takes 0.7 s for 12,000 items and 3.6 s for 48,000.
- *Seen:* that strike, after 1.2 s for 6,000 items, 4.2 s for 12,000, 16 s for 24,000 and **66 s** for 48,000.
  It takes a very long invoice to hurt.

### For the owner to decide
These follow README.md or NOTES.md, but could hurt a declarant. I saw each of them.
- **One wrong count hides a true swap of headings, and a flood of false swaps takes its place.** Take the
  papers of bug 1 with the wagon numbers exchanged and the seals right, and give one parcel a count of 2 on
  a new note. With 30 parcels in each wagon there are 1,803 corrections, and none swaps the headings. With
  1,000 there are 2,000,003, which take 22 s and 1.4 GB. Should a correction be allowed to uncover a wrong count?
- **A suggested weight may be off the step, and nothing in the report marks it.** On a step of 50 kg,
  2,025 kg stays 2,025 kg and 300 g stays 300 g, where the ticket asks for 2,050 kg and 50 kg. Those would be
  outside their ranges, so I think that the program is right. This is the open question in NOTES.md.
- **A strike can name a real line.** A packing list has two true lines of tea, each 1 package and 25 kg, and a
  third that says 3 and 75 kg in place of 2 and 50 kg. The only correction strikes the second true line.
- **A train can be 21 tonnes light and get an empty report,** if each of 70 wagons has its own cargo of
  60 tonnes, and is 300 kg light on the tally and the new note.
- **Other papers that get an empty report:** none at all, every document passed twice, loaded wagons with no
  seals, and an extra wagon note with only a heading.
- **Without packing lists,** a mistyped item code on the invoice gets no correction.
