# Reviews

## 2027-01-08, at bab89c1
I found two bugs, both of speed, and no wrong report. Unless a case says otherwise, the tolerance is
20 kg with a share of 50. Times are single runs of the release build, called from C inside `rail_check_TRY`.

### What I tried
- 102,000 random transfers of up to 16 moves and 9 slips, with many ties, against my own model, which
  tries every retyping, swap, strike and added line. The discrepancies, corrections, ranges and rounding
  all matched.
- 5,100 transfers with one known wrong weight or left-out line. The true weight was always suggested.
- The edges of the step, blank and odd texts, text that isn't UTF-8, and empty documents.
- The largest input (20 s), one just over it, and the times of 3,500 large trains of many shapes and faults.

### Bugs
**1. Two swapped wagon numbers and one unrelated typo take minutes, though either alone takes about a second.**
- *Input:* O1 is moved to N1, and O2 to N2. Each carries 10,000 parcels. Each parcel has its own invoice
  and packing list, with one line: `parcel`, 1 package, 1,000 g. Each wagon has one note and one seal of its
  own, which the one tally lists too. Exchange the two new notes' wagon numbers, and mistype the seal on
  O1's note.
- *Right:* the swap of the headings and two retypings of the seal, in a second or two. The swap alone takes
  1.1 s, and the typo alone 0.3 s. README.md allows a cost by the square where many lines fit each other,
  but says that it shows "when far more wagons than one train's each have a slip". Here there are two slips.
- *Seen:* those three corrections, after **207 s**. With 5,000 parcels in each wagon it takes 50 s, and with
  1,000 it takes 2 s. One invoice with 4,000 items in each wagon, of varied counts, takes 14 s in place of 0.5 s.

**2. A packing list that's passed twice costs by the square, if its counts are 0.**
- *Input:* one invoice has n items. Item i has a count of 0, weighs 30 + i mod 100 kg, and moves from old
  wagon i mod 70 to new wagon i mod 70. There are no seals. Pass the packing list twice.
- *Right:* one strike, in a time that "grows in step with the lines", as README.md says of a document that's
  passed twice. With counts of 1, it takes 0.7 s for 12,000 items and 3.6 s for 48,000.
- *Seen:* that strike, after 1.2 s for 6,000 items, 4.2 s for 12,000, 16 s for 24,000 and **66 s** for 48,000.
  It takes a very long invoice to hurt.

### For the owner to decide
These follow README.md or NOTES.md, but could hurt a declarant. I saw each of them.
- **One wrong count hides a true swap of headings, and a flood of false swaps takes its place.** Take the
  papers of bug 1 with the wagon numbers exchanged and the seals right, and give one parcel a count of 2 on
  a new note. With 30 parcels in each wagon there are 1,803 corrections, and none swaps the headings. With
  1,000 there are 2,000,003, which take 22 s and 1.4 GB. Should a correction be allowed to uncover a wrong count?
- **A suggested weight may be off the step, and nothing in the report marks it.** On a step of 50 kg,
  2,025 kg stays 2,025 kg and 300 g stays 300 g, where the ticket asks for 2,050 kg and 50 kg. Those would be
  outside their ranges, so I think that the program is right. This is the open question in NOTES.md.
- **A strike can name a real line.** A packing list has two true lines of tea, each 1 package and 25 kg, and a
  third that says 3 and 75 kg in place of 2 and 50 kg. The only correction strikes the second true line.
- **A train can be 21 tonnes light and get an empty report,** if each of 70 wagons has its own cargo of
  60 tonnes, and is 300 kg light on the tally and the new note.
- **Other papers that get an empty report:** none at all, every document passed twice, loaded wagons with no
  seals, and an extra wagon note with only a heading.
- **Without packing lists,** a mistyped item code on the invoice gets no correction.

## 2027-01-08, at b778001
A second review of the same code, so the two bugs above are still open. I found three more: one wrong
suggested weight, and two of time and memory. The tolerance is 20 kg with a share of 50, and the cases
have no seals. Times are single runs of the release build, called from C inside `rail_check_TRY`.

### What I tried
- One slip in a lot of twenty wagons that were honestly reweighed, within the tolerance.
- 4,591 random transfers of 30 to 110 moves, with up to 30 slips or a whole column out of order, against
  my own model. The discrepancies matched, and so did which swaps, strikes and added lines were shown.
  The model took the library's retypings as given, and didn't check suggested weights or ranges.
- The times of about 5,000 trains of around 10,000 lines. Some had a fault in a whole column, such as
  kilograms for grams. In the rest, some kinds of document list each piece and the others give totals.
- The C interface: 8 threads at once on 128 KB stacks, failing each of a call's 395 allocations in turn,
  500 heap limits, and valgrind's checks of memory and races. There was no leak, race or changed report.

### Bugs
**1. Four 50 kg sacks are said to weigh 500 kg, because other wagons were reweighed 20 kg light.**
- *Input:* one invoice and its packing list have 24,000 sacks of wheat and 1,200,000 kg. Each of the old
  notes O1 to O20 has 1,200 sacks and 60,000 kg. The tally has the lines below, and each new note has one
  line with its wagon's total. These papers get an empty report. Now leave out the tally's second line, or
  type its weight as 2,000 kg. The step is 1,000.

  | From | To | Sacks | kg |
  |-|-|-|-|
  | O1 | N1 | 1,196 | 59,800 |
  | O1 | N2 | 4 | 200 |
  | O2 | N2 | 1,200 | 60,000 |
  | each of O3 to O20 | its own of N3 to N20 | 1,200 | 59,980 |

- *Right:* 200 kg. The notes of both O1 and N2 leave just that for the line, to the gram.
- *Seen:* one correction, of the right line, with **500 kg** and a range of 0 to 500 kg. That hides most of the
  other wagons' loss in four sacks, and puts two exact wagons 300 kg out. If the other wagons are exact, or
  100 kg heavy, it suggests 200 kg. The weight is safe to type, so a second call wouldn't warn of it.
  NOTES.md's "best fits its own cargo" can be read to allow it, but I don't think that a declarant would.
- *Without a split:* move each of the twenty loads to its own new wagon, at 59,800 kg on the tally and the
  new note. Type 95,800 kg on one new note. The suggestion is 60,099 kg, more than either weighing of that load.

**2. One train with a typo in each wagon takes 45 s and 6.6 GB, where README.md says under 0.1 s.**
- *Input:* one invoice's tea fills 70 old wagons, and each goes to its own new wagon. Each new note lists
  140 pallets, where pallet i, from 0, has 10 + i mod 3 packages of 25 kg. The other documents give totals.
  That's 9,942 lines. On the first line of each new note, type 11 and 9 by turns, in place of 10.
- *Right:* "A train of 70 wagons and 10,000 lines takes under 0.1 s with a typo in each wagon." README.md
  allows a cost by the square where lines fit each other, but only warns of it for "far more wagons than one train's".
- *Seen:* 70 discrepancies and **10,706,500 corrections, after 45 s and with 6.6 GB**. With a heap limit of
  5 GB, the call stops after 42 s, and the caller doesn't even get the discrepancies. Two such typos give
  8,740 swaps, and ten give 218,500 corrections. With 11 on every note, it takes 0.06 s.
- *Item codes do it too:* make the 140 lines tea and rice by turns, each 1 package of 100 to 899 kg. Call one
  tea rice on half of the new notes, and one rice tea on the rest. That takes 32 s and 3.4 GB.

**3. One swap on the tally takes 6 GB, for a report of two corrections.**
- *Input:* one invoice's tea moves from O1 to N1, and from O2 to N2. Each new note lists 10,000 cartons,
  of 10 and 11 packages by turns, except that N2's first has 11. A package weighs 500 g. The other
  documents give totals. Exchange the counts of the tally's two lines, 105,000 and 105,001.
- *Right:* the swap, at about the cost of mistyping one of those counts, which is 0.03 s and under 40 MB.
  There's one slip in 20,006 lines, and README.md gives 5 GB for 4,000,000.
- *Seen:* that swap, with and without the weights, after **14 s and with 6.1 GB**. With 5,000 cartons in each
  wagon it takes 3 s and 1.5 GB, and with 2,500 it takes 0.8 s and 390 MB.

### For the owner to decide
I saw each of these, and none breaks a written rule.
- **A heap can't be used again after `rail_check_free_heap`, until it's zeroed.** README.md says to free the
  report that way, and to call again after each correction. With the same heap, that second call gives
  `rail_check_HEAP_LOST`, though no call stopped, and `rail_check_stopped()` is NULL. README.md doesn't say so.
- **A line that's left out of a piece-by-piece tally is never suggested.** Leave one of 200 bales off one
  wagon's tally. There are 199 corrections, and each says that another bale's count of 1 may be 2.
- **A leading zero in every packing list's invoice number floods the report.** With 2,000 parcels of 1 to 3 kg,
  each with its own invoice, 10,000 lines get 4,000,000 corrections, in 9 s and 2 GB. README.md warns of
  this cost for item codes, but not for headings.
