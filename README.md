# Rail Transfer Paperwork Check

A library for C programs. After cargo has changed trains, it links the invoices, packing lists, old
wagon notes, transfer tallies and new wagon notes, and reports where their package counts, weights
and seals disagree. It then points to the single slips that best explain those discrepancies: a typo,
a swap, a double entry or a line left out. It keeps nothing and changes nothing, and uses no files or
network.

## Try it

    stet build --lib c rail_check.stet -o dist/c
    cc -O2 -iquote dist/c hosts/c/declarant.c dist/c/rail_check_rt.c dist/c/librail_check.a -pthread -o dist/declarant
    dist/declarant

That caller makes two typos in the papers of a split and a merge, and prints:

    Discrepancies:
      1. tea of INV-2041, wagon 52874310, tally against new note: 640 and 604 packages
      2. tea of INV-2041, old notes against new notes: 1300 and 1264 packages
      3. tea of INV-2041, invoice against new notes: 1300 and 1264 packages
      4. seal KZ301857, wagon 52874468, tally against new note: listed 1 and 0 times
      5. seal KZ301875, wagon 52874468, tally against new note: listed 0 and 1 times
    Corrections to check:
      new note 1, line 1, packages: 604 may be 640, which explains 1, 2, 3
      tally 1, new seal 2, seal: KZ301857 may be KZ301875, which explains 4, 5
      new note 2, new seal 1, seal: KZ301875 may be KZ301857, which explains 4, 5

To see the other kinds of correction, give it `wagons`, `seals`, `weights`, `amounts`, `twice` or
`left-out`. With `pallets`, it has too many swaps to show. For a library to ship, write `release` in
place of `build`.

## Calling it
Start from [declarant.c](hosts/c/declarant.c), and from [sample.h](hosts/c/sample.h), which shows how
to fill in the papers. The generated dist/c/rail_check.h describes every field. There's one call:

    rail_check_ReportOrRefusal rail_check_reconcile(const rail_check_Papers *papers,
                                                    int64_t tolerance_grams, int64_t tolerance_share,
                                                    int64_t step_grams);

- Texts are UTF-8, and weights are whole grams. Leave `capacity` 0 in your own texts and lists.
- Make the call inside `rail_check_TRY`, as declarant.c does, and free the report by
  `rail_check_free_heap`. Outside it, free the report by `rail_check_drop_Report`, and text that isn't
  UTF-8 or a lack of memory ends your process.
- The call refuses a blank text, a number or `tolerance_grams` that's negative or over 10^12, a
  `tolerance_share` that's negative or over 1,000, and more than 4,000,000 lines and seals. Those
  limits keep the totals within 64 bits. A refusal names the entry, if one is at fault.
- It refuses a `step_grams` that isn't from 1 to 1,000,000 as `bad_step`. The tolerance is checked first,
  then the step, and then the papers.

## Choosing the tolerance
Two weights agree if they differ, either way, by no more than their *allowance*. That's the larger of
`tolerance_grams` and `tolerance_share` of the earlier side's total, rounded down to a whole gram. The
two aren't added. The share is in hundredths of a percent, so 50 is 0.5%, and 0 leaves just the grams.

- **Set the share for heavy loads:** how far two honest weighings of one wagon can differ, going by the
  accuracy of both scales and any natural loss that your rules allow.
- **Set the grams for light cargoes:** the step of the coarsest scale that they go over, or the rounding
  on the papers. Keep it small, since any cargo may be off by that much, however light it is.

The sample caller passes 20 kg and 50. That allows 20 kg on anything up to 4 tonnes, 300 kg on a
60-tonne wagon and 6 tonnes on a 1,200-tonne lot. A wagon's whole load gets one allowance however many
lines it has, so if those are all rounded the same way, it has to cover their sum.

## Choosing the step
Set `step_grams` to the unit that you write weights in: 1,000 for whole kilograms, as the sample caller
does, or 20,000 or 50,000 for a weighbridge. A step of 1 rounds nothing.

The suggested weight of a retyping or an added line is rounded to the nearest multiple of the step, so
25,012,340 g becomes 25,020,000 g on a step of 20 kg. Exactly halfway rounds up, and a weight above 0
that would round to 0 becomes one step. Nothing else in the report changes. Ranges, counts, totals and
the values quoted from the papers, including a swap's, stay exact, and the papers' own weights needn't
be multiples of the step.

**A weight is never rounded out of its range,** since typing it would then leave a mismatch or create one.
It's rounded the other way if that's in the range and above 0, and otherwise it stays exact. So a
suggestion isn't always a multiple: with a tolerance of 20 kg and a step of 50 kg, 300 g stays 300 g.

## What's compared
A *cargo* is one item of one invoice. Its lines are added up on each side, so a load can be split
and merged in any way. Counts have to be equal, and weights within the allowance. A cargo that only
one side mentions is reported as `unlinked`.

| Earlier side | Later side | For each |
|-|-|-|
| Invoices | Packing lists | cargo |
| Packing lists | Old notes | cargo |
| Old notes | Tallies | cargo in an old wagon |
| Tallies | New notes | cargo in a new wagon |
| Old notes | New notes | cargo |
| Invoices | New notes | cargo |
| Old notes | Seals that the tallies say were removed | seal on an old wagon |
| Seals that the tallies say were applied | New notes | seal on a new wagon |
| Invoices | Old notes | cargo, by weight only |
| Invoices | Tallies | cargo, by weight only |
| Packing lists | Tallies | cargo, by weight only |
| Packing lists | New notes | cargo, by weight only |
| Old notes | Tallies | cargo, by weight only |
| Tallies | New notes | cargo, by weight only |
| Old notes | Tallies | old wagon's whole load, by weight only |
| Tallies | New notes | new wagon's whole load, by weight only |

A cargo's total weight is compared between every two kinds of document, so small differences can't
add up from step to step or from wagon to wagon. With the last two, they can't add up from cargo to
cargo in one wagon either. A *whole load* is all of a wagon's cargo lines, and its discrepancy names
only the wagon. It's passed over if only one side has any, since that cargo is already unlinked.

## Corrections
A correction has an `action` of one of four kinds, and lists the discrepancies that it clears. For each
discrepancy, the report has the correction that clears it along with the most others, and all that tie
with that one, whatever their kinds. An action has all the places and values that you need to make it.

**`retype`** is a new value for one entry: a count, a weight, a seal, a wagon number, an invoice number
or an item code. A weight comes with the range of values that would do as well. That needn't be
centered, since a weight on the earlier side also sets the allowance.

**`swap`** has two places on the same kind of document, the earlier first, and what each holds now. They
exchange the values of one field (`texts` or `numbers`), the counts and weights of two lines (`amounts`),
or the whole lists of seals of two notes (`seals`). If two of those give the same papers, only the first
is shown. Each place has to be listed in a discrepancy that the swap clears. For a heading, any of its
document's lines or seals will do, and for a list, any of its seals.

    new note 1, heading and new note 2, heading: swap new wagon 52874468 with 52874310

**A report holds at most 100,000 swaps** (`rail_check_max_swaps`). If it would hold more, it holds none, and
its `has_too_many_swaps` is true. It still has every discrepancy, and its retypings, strikes and added lines are
chosen and ranked as if there were no swaps. This is the one exception to showing all that tie.

**`strike`** names a line, a seal or a whole document to strike out, and the earlier `original` that it's
an exact copy of, down to the heading and the gram. A place that's a heading stands for its document,
even on a tally. Of several identical ones, only the last is named. If a copied document has just one
line or seal, only the document is.

    packing list 2: strike it out as a copy of packing list 1

**`add`** is a cargo line for the end of the last document with its heading, or of the last tally. It has
to make its cargo agree in both count and weight, in a comparison that checks counts and where it didn't.
No line on that kind of document may have the same invoice, item and wagons already, so a low count
still reads as a typo. No document or seal is ever added, and an empty document gets no line.

    tally 1, line 4: add silk of INV-2041 from 3401981 to 52874468, 200 packages and 9010000 grams (8965175 to 9045000)

**The weight that's suggested** for a line of a wagon note or a tally is the one in its range that comes
nearest to making its cargo weigh the same on the note and the tally, in the line's own wagon. A tally line
goes by whichever of its two wagons can be matched more nearly, and by the new one if they tie. A wagon is
passed over if the other side doesn't list that cargo. If that leaves none, or the line is on an invoice or a
packing list, the weight is fitted to the cargo's totals on the other documents. It's then rounded to the step.

**A correction says where to look, and not what's true.** A loss that shows on only one document looks
just like a typo or a left-out line, and with several slips in one cargo the best single change may not
be the true one. So check it against the original, make one correction, and call again.

## What's proved and what's tested
For any papers, tolerance and step, it's **proved** of `reconcile` that:
- **No crash or endless loop.** A call ends, and never fails on arithmetic, an index or a lookup.
- **Refusals.** It refuses just the calls that have a fault listed under "Calling it", and names one that
  they have.
- **Reading.** Every line and seal is counted once, with the values that it and its heading give.
- **Discrepancies.** Each comparison above reports every unequal count, weight beyond its allowance,
  unlinked cargo and unmatched seal that it checks for, once, and nothing else. Each side of a discrepancy
  lists just the lines or seals that it's about, and their true totals.
- **An empty report** means that each cargo has the same count on all five kinds of document, and that
  any two of its five total weights are within the allowance. The notes and the tallies also agree on each
  wagon's cargoes, whole load and seals. With no discrepancies, there are no corrections.
- **Safe corrections.** Make any one correction, with any weight in its range, and call again: the papers
  are accepted, just the discrepancies in `explains` are gone, none is new and none is bigger. The
  suggested weight is in that range, and a retyping quotes what its entry really holds.
- **A weight goes by its own wagon,** as above, whenever the line has one to go by. So if a weight in the
  range makes its cargo agree exactly there, the suggestion before rounding is such a weight.
- **The step** changes nothing in the report but the suggested weights, which are rounded as above.
- **No record is lost.** What's struck is an exact copy of its `original`, which is earlier and stays. A
  swap only moves the values that its two places hold, and each place is listed in a discrepancy that it clears.
- **No best retyping is missed.** A safe retyping is shown if it clears a discrepancy that nothing in the
  report explains better, which means by clearing more discrepancies in all. So retypings that tie are all
  shown. For swaps, strikes and added lines, this is only tested.
- **Too many swaps.** A report never has more than 100,000, and has none if it's marked.
- **Ranking.** Every correction is the best in the report for some discrepancy, or ties with the best.
  Those that explain most come first.

The claims are in rail_check.stet, apart from those about calling again, which are in proved.stet.

**Where the proofs stop:**
- **A lack of memory, or text that isn't UTF-8, still stops a call,** and outside `rail_check_TRY` that ends
  your process. Texts are checked on every call, but that your pointers and sizes are right is up to you.
- They say nothing of how long a call takes.
- An empty report doesn't mean that the papers are complete. A wagon with no seals on either side
  agrees, a document with only a heading is ignored, and no papers at all give an empty report.
- A whole train isn't weighed. Differences within the allowance can still add up over different
  cargoes in different wagons.
- Safe doesn't mean true. For example, two real lines that happen to be identical look like a double entry.
- The true correction isn't shown if it would make a discrepancy bigger or uncover a new one. So one
  wrong count on a note can hold back the correction of its wagon number, until that count is mended.
  An unlinked cargo gets bigger when it gains a line, so pass all five kinds of document before you rely
  on the corrections.
- Two corrections that are made together may not be safe.

These are **only tested**:
- **That no swap, strike or added line is overlooked.** If one were, a lesser correction could be shown in
  its place, though it would still be safe.
- That the mark is set just when there would be more than 100,000 swaps.
- The other rules on which swaps, strikes and added lines are allowed: the last of several copies, one form
  of each swap, and when a line may be added, to which document and at which position.
- The C interface, and the callers in hosts/c/.
- The order of the discrepancies, and which of several faults in the papers a refusal names.
- That no correction is shown twice or has its range split in two, and which weight in its range is
  suggested for a line with no wagon to go by.

The tests also compare reports on random transfers with a plain model that reads the documents itself.
It tries every swap, strike and added line, and each value in each entry, for transfers of up to four
moves. For up to twelve moves with large weights and tolerances, it tries the numbers at the edges.

## Size
A train of 70 wagons and 10,000 lines takes under 0.1 s with a typo in each wagon, if those can't be taken
for swaps. It takes up to 0.5 s with the other slips that hosts/c/slips.c tries, and a second or two and about
100 MB if it reaches the limit on swaps. The largest input takes 20 to 45 s and 3 to 5 GB with a slip in
a line or two of each wagon. A call costs more as its report grows: with every new note's heading
swapped, that input takes a minute and a half and 7 GB, and 500,000 lines that link to nothing take 15 s and
3 GB. To cap the memory, set the `limit` of the heap that you give `rail_check_TRY`.

The cost grows about in step with the lines if a document is missing, is passed twice or has an unknown
number in its heading, and if the pairs of lines that fit each other are beaten by a better swap, or are too
many to show. hosts/c/long_invoice.c and hosts/c/crowds.c test that. For example:

| Papers | Slips | Time | Memory |
|-|-|-|-|
| Two wagons of 10,000 parcels, each with its own invoice | Swapped wagon numbers, and a mistyped seal | 2 s | 260 MB |
| Two new notes of 10,000 cartons | Two counts swapped on the tally | 0.2 s | 40 MB |
| One invoice of 48,000 items, with counts of 0 or of 1 | The packing list is passed twice | 5 s | 1 GB |

**The exceptions still grow by the square.** Retypings and added lines have no limit, and each that's safe is
tried, even if a better correction beats it. That shows where many entries could each have many values:
- Every packing list's invoice number has a leading zero. With 2,000 like parcels, each list could belong to
  any invoice, which is 4,000,000 corrections in 15 s and 2 GB.
- An invoice has 500 items of the same count and weight, and its packing list gives each a different
  code. Every pairing is shown, which is 250,000 corrections. If the counts all differ, the report is
  small, but 8,000 items take 2 s.
- Lines have a count of 0, and are light enough to move to many other items within their allowances. If 2,000
  items have two such lines each, and their packing list is passed twice, finding that one strike takes 3 s
  and 250 MB. With 8,000, it takes 40 s and 3 GB. If two invoices have 1,000 such items each, and one's packing
  list has the other's number, that takes 5 s and 400 MB.
- 4,000 wagons all carry the same cargo, and a tally line is left out of each. Any old wagon might have gone
  to many new ones, so 160,000 lines take a minute and 5 GB.

The search for swaps takes time by the square, though not memory, where many pairs nearly fit:
- Three wagons' notes each have the next one's number, so each line fits another wagon, but no line of that
  wagon fits its own. With 3,000 parcels in each, that takes 12 s.
- Far more wagons than one train's carry the same cargo, and each has a slip. With a swap between each two
  of 4,000 wagons, 160,000 lines take about 20 s.
