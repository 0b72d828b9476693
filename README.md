# Rail Transfer Paperwork Check

This is a library for a customs declarant's C program. When cargo changes trains, one wagon's load may
end up in two, and the papers have to account for all of it. The library links the invoices, packing
lists, old wagon notes, transfer tallies and new wagon notes, and reports where their package counts,
weights and seals disagree. It then points to the single slips that best explain those discrepancies: a
typo, a swap, a double entry or a line left out. It keeps nothing and changes nothing, and uses no files
or network.

## Try it
You need `stet` and gcc or clang. From this folder, build the library and the sample caller, and run it:

    stet build --lib c rail_check.stet -o dist/c
    cc -O2 -iquote dist/c hosts/c/declarant.c dist/c/rail_check_rt.c dist/c/librail_check.a -pthread -o dist/declarant
    dist/declarant

That caller makes two typos in the papers of a split and a merge, and prints:

    Discrepancies:
      1. tea of INV-2041, wagon 52874310, tally against new note: 640 and 604 packages
      2. tea of INV-2041, old notes against new notes: 1300 and 1264 packages
      3. tea of INV-2041, invoice against new notes: 1300 and 1264 packages
      4. seal KZ301857, wagon 52874468, tally against new note: listed 1 and 0 times
      5. seal KZ301875, wagon 52874468, tally against new note: listed 0 and 1 times
    Corrections to check:
      new note 1, line 1, packages: 604 may be 640, which explains 1, 2, 3
      tally 1, new seal 2, seal: KZ301857 may be KZ301875, which explains 4, 5
      new note 2, new seal 1, seal: KZ301875 may be KZ301857, which explains 4, 5

To see the other kinds of correction, give it `wagons`, `seals`, `weights`, `amounts`, `twice` or
`left-out`. With `pallets`, it has too many swaps to show. For a library to ship, write `release` in
place of `build`.

## Calling it
Start from [declarant.c](hosts/c/declarant.c), and from [sample.h](hosts/c/sample.h), which shows how
to fill in the papers. The generated dist/c/rail_check.h describes every field. There's one call:

    rail_check_ReportOrRefusal rail_check_reconcile(const rail_check_Papers *papers,
                                                    int64_t tolerance_grams, int64_t tolerance_share,
                                                    int64_t step_grams);

Texts are UTF-8, and weights are whole grams. Leave `capacity` 0 in your own texts and lists.

Make the call inside `rail_check_TRY`, and free the report by `rail_check_free_heap`. **A heap has to be
zeroed before you use it again,** or the next call gives `rail_check_HEAP_LOST`. This program checks the
sample with a wrong count, mends it and checks again. Save it in hosts/c/, and compile it in place of
declarant.c:

```c
#include <stdio.h>
#include "sample.h"

static void check(void) {
  rail_check_Heap heap = {0};  // Each call gets a zeroed heap.
  rail_check_ReportOrRefusal result;
  if (rail_check_TRY(&heap, result = rail_check_reconcile(&sample, KG(20), 50, KG(1))) != rail_check_RETURNED) {
    printf("The check stopped: %s\n", rail_check_stopped());
    return;
  }

  if (result.kind == rail_check_ReportOrRefusal_ok) printf("%zu discrepancies\n", result.ok.discrepancies.size);
  else puts("The papers were refused.");
  rail_check_free_heap(&heap);
}

int main(void) {
  new_1_lines[0].packages = 604;
  check();  // This prints "3 discrepancies".
  new_1_lines[0].packages = 640;
  check();  // This prints "0 discrepancies".
}
```

To cap a call's memory, set the heap's `limit` in bytes. A call that needs more gives
`rail_check_OUT_OF_MEMORY`, and your process goes on. Outside `rail_check_TRY`, a lack of memory or text
that isn't UTF-8 ends your process, and you free the report by `rail_check_drop_Report`.

The call refuses these, and names the entry if one is at fault. It checks them in this order:
- `tolerance_grams` is negative or over 10^12, or `tolerance_share` is negative or over 1,000.
- `step_grams` isn't from 1 to 1,000,000.
- The papers have a blank text, a number that's negative or over 10^12, or more than 4,000,000 lines
  and seals. Those limits keep the totals within 64 bits.

## Choosing the tolerance
Two weights agree if they differ, either way, by no more than their *allowance*. That's the larger of
`tolerance_grams` and `tolerance_share` of the earlier side's total, rounded down to a whole gram. The
two aren't added. The share is in hundredths of a percent, so 50 is 0.5%, and 0 leaves just the grams.

- **Set the share for heavy loads:** how far two honest weighings of one wagon can differ, going by the
  accuracy of both scales and any natural loss that your rules allow.
- **Set the grams for light cargoes:** the step of the coarsest scale that they go over, or the rounding
  on the papers. Keep it small, since any cargo may be off by that much, however light it is.

The sample caller passes 20 kg and 50. That allows 20 kg on anything up to 4 tonnes, 300 kg on a
60-tonne wagon and 6 tonnes on a 1,200-tonne lot. A wagon's whole load gets one allowance however many
lines it has, so if those are all rounded the same way, it has to cover their sum.

## Choosing the step
Set `step_grams` to the unit that you write weights in: 1,000 for whole kilograms, as the sample caller
does, or 20,000 or 50,000 for a weighbridge. A step of 1 rounds nothing.

The suggested weight of a retyping or an added line is rounded to the nearest multiple of the step, so
25,012,340 g becomes 25,020,000 g on a step of 20 kg. Exactly halfway rounds up, and a weight above 0
that would round to 0 becomes one step. Nothing else in the report changes. Ranges, counts, totals and
the values quoted from the papers, including a swap's, stay exact, and the papers' own weights needn't
be multiples of the step.

**A weight is never rounded out of its range,** since typing it would then leave a mismatch or create one.
It's rounded the other way if that's in the range and above 0, and otherwise it stays exact. So a
suggestion isn't always a multiple: with a tolerance of 20 kg and a step of 50 kg, 300 g stays 300 g.

## What's compared
A *cargo* is one item of one invoice. Its lines are added up on each side, so a load can be split
and merged in any way. Counts have to be equal, and weights within the allowance. A cargo that only
one side mentions is reported as `unlinked`.

| Earlier side | Later side | For each |
|-|-|-|
| Invoices | Packing lists | cargo |
| Packing lists | Old notes | cargo |
| Old notes | Tallies | cargo in an old wagon |
| Tallies | New notes | cargo in a new wagon |
| Old notes | New notes | cargo |
| Invoices | New notes | cargo |
| Old notes | Seals that the tallies say were removed | seal on an old wagon |
| Seals that the tallies say were applied | New notes | seal on a new wagon |
| Invoices | Old notes | cargo, by weight only |
| Invoices | Tallies | cargo, by weight only |
| Packing lists | Tallies | cargo, by weight only |
| Packing lists | New notes | cargo, by weight only |
| Old notes | Tallies | cargo, by weight only |
| Tallies | New notes | cargo, by weight only |
| Old notes | Tallies | old wagon's whole load, by weight only |
| Tallies | New notes | new wagon's whole load, by weight only |

A cargo's total weight is compared between every two kinds of document, so small differences can't
add up from step to step or from wagon to wagon. With the last two, they can't add up from cargo to
cargo in one wagon either. A *whole load* is all of a wagon's cargo lines, and its discrepancy names
only the wagon. It's passed over if only one side has any, since that cargo is already unlinked.

## Corrections
A correction has an `action` of one of four kinds, and lists the discrepancies that it clears. For each
discrepancy, the report has the correction that clears it along with the most others, and all that tie
with that one, whatever their kinds. An action has all the places and values that you need to make it.

**`retype`** is a new value for one entry: a count, a weight, a seal, a wagon number, an invoice number
or an item code. A weight comes with the range of values that would do as well. That needn't be
centered, since a weight on the earlier side also sets the allowance.

**`swap`** has two places on the same kind of document, the earlier first, and what each holds now. They
exchange the values of one field (`texts` or `numbers`), the counts and weights of two lines (`amounts`),
or the whole lists of seals of two notes (`seals`). If two of those give the same papers, only the first
is shown. Each place has to be listed in a discrepancy that the swap clears. For a heading, any of its
document's lines or seals will do, and for a list, any of its seals.

    new note 1, heading and new note 2, heading: swap new wagon 52874468 with 52874310

**A report holds at most 100,000 swaps** (`rail_check_max_swaps`). If it would hold more, it holds none, and
its `has_too_many_swaps` is true. It still has every discrepancy, and its retypings, strikes and added lines are
chosen and ranked as if there were no swaps. This is the one exception to showing all that tie.

**`strike`** names a line, a seal or a whole document to strike out, and the earlier `original` that it's
an exact copy of, down to the heading and the gram. A place that's a heading stands for its document,
even on a tally. Of several identical ones, only the last is named. If a copied document has just one
line or seal, only the document is.

    packing list 2: strike it out as a copy of packing list 1

**`add`** is a cargo line for the end of the last document with its heading, or of the last tally. It has
to make its cargo agree in both count and weight, in a comparison that checks counts, where the cargo was
unlinked or wrong in either. No line on that kind of document may have the same invoice, item and wagons
already, so a low count still reads as a typo. No document or seal is ever added, and an empty document
gets no line.

    tally 1, line 4: add silk of INV-2041 from 3401981 to 52874468, 200 packages and 9010000 grams (8965175 to 9045000)

**The weight that's suggested** for a line of a wagon note or a tally is the one in its range that comes
nearest to making its cargo weigh the same on the note and the tally, in the line's own wagon. A tally line
goes by whichever of its two wagons can be matched more nearly, and by the new one if they tie. A wagon is
passed over if the other side doesn't list that cargo. If that leaves none, or the line is on an invoice or a
packing list, the weight is fitted to the cargo's totals on the other documents. It's then rounded to the step.

**A correction says where to look, and not what's true.** A loss that shows on only one document looks
just like a typo or a left-out line, and with several slips in one cargo the best single change may not
be the true one. So check it against the original, make one correction, and call again.

## What's proved and what's tested
The compiler has **proved** these of `rail_check_reconcile`, for any papers, tolerance and step:
- **No crash or endless loop.** A call ends, and never fails on arithmetic, an index or a lookup.
- **Refusals.** It refuses just the calls that have a fault listed under "Calling it", and names one that
  they have.
- **Reading.** Every line and seal is counted once, with the values that it and its heading give.
- **Discrepancies.** Each comparison above reports every unequal count, weight beyond its allowance,
  unlinked cargo and unmatched seal that it checks for, once, and nothing else. Each side of a discrepancy
  lists just the lines or seals that it's about, and their true totals.
- **An empty report** means that each cargo has the same count on all five kinds of document, and that
  any two of its five total weights are within the allowance. The notes and the tallies also agree on each
  wagon's cargoes, whole load and seals. With no discrepancies, there are no corrections.
- **Safe corrections.** Make any one correction, with any weight in its range, and call again: the papers
  are accepted, just the discrepancies in `explains` are gone, none is new and none is bigger. The
  suggested weight is in that range, and a retyping quotes what its entry really holds.
- **A weight goes by its own wagon,** as above, whenever the line has one to go by. So if a weight in the
  range makes its cargo agree exactly there, the suggestion before rounding is such a weight.
- **The step** changes nothing in the report but the suggested weights, which are rounded as above.
- **No record is lost.** What's struck is an exact copy of its `original`, which is earlier and stays. A
  swap only moves the values that its two places hold, and each place is listed in a discrepancy that it clears.
- **No best retyping is missed.** A safe retyping is shown if it clears a discrepancy that nothing in the
  report explains better, which means by clearing more discrepancies in all. So retypings that tie are all
  shown. For swaps, strikes and added lines, this is only tested.
- **Too many swaps.** A report never has more than 100,000, and has none if `has_too_many_swaps` is set.
- **Ranking.** Every correction is the best in the report for some discrepancy, or ties with the best.
  Those that explain most come first.

The claims are in rail_check.stet, apart from those about calling again, which are in proved.stet.

**The proofs have limits:**
- **A lack of memory, or text that isn't UTF-8, still stops a call,** and outside `rail_check_TRY` that ends
  your process. Texts are checked on every call, but that your pointers and sizes are right is up to you.
- They say nothing of how long a call takes.
- An empty report doesn't mean that the papers are complete. A wagon with no seals on either side
  agrees, a document with only a heading is ignored, and no papers at all give an empty report.
- A whole train isn't weighed. Differences within the allowance can still add up over different
  cargoes in different wagons.
- Safe doesn't mean true. For example, two real lines that happen to be identical look like a double entry.
- The true correction isn't shown if it would make a discrepancy bigger or uncover a new one. So one
  wrong count on a note can hold back the correction of its wagon number, until that count is mended.
  An unlinked cargo gets bigger when it gains a line, so pass all five kinds of document before you rely
  on the corrections.
- Two corrections that are made together may not be safe.

These are **only tested**:
- **No swap, strike or added line is overlooked.** If one were, a lesser correction could be shown in
  its place, though it would still be safe.
- `has_too_many_swaps` is set just when there would be more than 100,000 swaps.
- Swaps, strikes and added lines follow their other rules. Only the last of several copies is struck, each
  swap is shown in one form, and a line is added only when and where "Corrections" says.
- The C interface and the callers in hosts/c/ work as described.
- The discrepancies are in order, and a refusal names the first of several faults in the papers.
- No correction is shown twice or has its range split in two.
- A line with no wagon to go by gets the weight that fits its cargo's totals.

The tests also compare reports on random transfers with a plain model that reads the documents itself.
It tries every swap, strike and added line, and each value in each entry, for transfers of up to four
moves. For up to twelve moves with large weights and tolerances, it tries the numbers at the edges.

## Size
A train of 70 wagons and 10,000 lines takes from under 0.1 s to 0.5 s, with a slip in each wagon. If it
reaches the limit on swaps, it takes a second or two and about 100 MB. The cost usually grows in step with
the lines and with the size of the report.

The largest input has 4,000,000 lines and seals. With a slip in a line or two of each wagon, it takes 15 to
45 s and 3 to 5 GB. With every new note's heading swapped, it takes a minute and a half and 7 GB.

**Some papers cost by the square,** because many of their entries could each have many values:

| Papers | Example | Cost |
|-|-|-|
| Many like invoices whose packing lists all have a mistyped number | 2,000 invoices | 15 s and 2 GB |
| A long invoice whose packing list gives each item a different code | 8,000 items | 2 s, but if the items are alike, just 500 give 250,000 corrections |
| Many light lines with a count of 0, on a document that's passed twice or has another's number | 8,000 items with two lines each | 40 s and 3 GB |
| Thousands of wagons of one cargo, each with a left-out line or a swap | 4,000 wagons and 160,000 lines | up to a minute and 5 GB |
| Three wagons whose notes each have the next one's number | 3,000 parcels in each | 12 s |

## Working on it
Run `stet prove --thorough` to check the proofs, and `stet test --thorough --scripts` to run the tests,
including the C programs in hosts/c/. [NOTES.md](NOTES.md) has the rules that must always hold, and the
finer ones that this page leaves out.

To read the code, start at [rail_check.stet](rail_check.stet). It reads the papers into rows, finds their
discrepancies in [src/inquiry.stet](src/inquiry.stet), and then searches for corrections in
[src/corrections.stet](src/corrections.stet). [src/swap_search.stet](src/swap_search.stet) outlines the
search for swaps, and [src/neighbors.stet](src/neighbors.stet) explains how the searches find where a row
could move to.
