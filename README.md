# Rail Transfer Paperwork Check

A library for C programs. After cargo has changed trains, it links the invoices, packing lists, old
wagon notes, transfer tallies and new wagon notes, and reports where their package counts, weights
and seals disagree. It then points to the single entries that best explain those discrepancies. It
keeps nothing and changes nothing, and uses no files or network.

## Try it

    stet build --lib c rail_check.stet -o dist/c
    cc -O2 -iquote dist/c hosts/c/declarant.c dist/c/rail_check_rt.c dist/c/librail_check.a -pthread -o dist/declarant
    dist/declarant

That caller makes two typos in the papers of a split and a merge, and prints:

    Discrepancies:
      1. tea of INV-2041, wagon 52874310, tally against new note: 640 and 604 packages
      2. tea of INV-2041, old notes against new notes: 1300 and 1264 packages
      3. tea of INV-2041, invoice against new notes: 1300 and 1264 packages
      4. seal KZ301857, wagon 52874468, tally against new note: listed 1 and 0 times
      5. seal KZ301875, wagon 52874468, tally against new note: listed 0 and 1 times
    Entries to check:
      new note 1, line 1, packages: 604 may be 640, which explains 1, 2, 3
      tally 1, new seal 2, seal: KZ301857 may be KZ301875, which explains 4, 5
      new note 2, new seal 1, seal: KZ301875 may be KZ301857, which explains 4, 5

For a library to ship, write `release` in place of `build`.

## Calling it
Start from [declarant.c](hosts/c/declarant.c), and from [sample.h](hosts/c/sample.h), which shows how
to fill in the papers. The generated dist/c/rail_check.h describes every field. There's one call:

    rail_check_ReportOrRefusal rail_check_reconcile(const rail_check_Papers *papers,
                                                    int64_t tolerance_grams, int64_t tolerance_share);

- Texts are UTF-8, and weights are whole grams. Leave `capacity` 0 in your own texts and lists.
- Make the call inside `rail_check_TRY`, as declarant.c does, and free the report by
  `rail_check_free_heap`. Outside it, free the report by `rail_check_drop_Report`, and text that isn't
  UTF-8 or a lack of memory ends your process.
- The call refuses a blank text, a number or `tolerance_grams` that's negative or over 10^12, a
  `tolerance_share` that's negative or over 1,000, and more than 4,000,000 lines and seals. Those
  limits keep the totals within 64 bits. A refusal names the entry, if one is at fault.

## Choosing the tolerance
Two weights agree if they differ, either way, by no more than their *allowance*. That's the larger of
`tolerance_grams` and `tolerance_share` of the earlier side's total, rounded down to a whole gram. The
two aren't added. The share is in hundredths of a percent, so 50 is 0.5%, and 0 leaves just the grams.

- **Set the share for heavy loads:** how far two honest weighings of one wagon can differ, going by the
  accuracy of both scales and any natural loss that your rules allow.
- **Set the grams for light cargoes:** the step of the coarsest scale that they go over, or the rounding
  on the papers. Keep it small, since any cargo may be off by that much, however light it is.

The sample caller passes 20 kg and 50. That allows 20 kg on anything up to 4 tonnes, 300 kg on a
60-tonne wagon and 6 tonnes on a 1,200-tonne lot. A wagon's whole load gets one allowance however many
lines it has, so if those are all rounded the same way, it has to cover their sum.

## What's compared
A *cargo* is one item of one invoice. Its lines are added up on each side, so a load can be split
and merged in any way. Counts have to be equal, and weights within the allowance. A cargo that only
one side mentions is reported as `unlinked`.

| Earlier side | Later side | For each |
|-|-|-|
| Invoices | Packing lists | cargo |
| Packing lists | Old notes | cargo |
| Old notes | Tallies | cargo in an old wagon |
| Tallies | New notes | cargo in a new wagon |
| Old notes | New notes | cargo |
| Invoices | New notes | cargo |
| Old notes | Seals that the tallies say were removed | seal on an old wagon |
| Seals that the tallies say were applied | New notes | seal on a new wagon |
| Invoices | Old notes | cargo, by weight only |
| Invoices | Tallies | cargo, by weight only |
| Packing lists | Tallies | cargo, by weight only |
| Packing lists | New notes | cargo, by weight only |
| Old notes | Tallies | cargo, by weight only |
| Tallies | New notes | cargo, by weight only |
| Old notes | Tallies | old wagon's whole load, by weight only |
| Tallies | New notes | new wagon's whole load, by weight only |

A cargo's total weight is compared between every two kinds of document, so small differences can't
add up from step to step or from wagon to wagon. With the last two, they can't add up from cargo to
cargo in one wagon either. A *whole load* is all of a wagon's cargo lines, and its discrepancy names
only the wagon. It's passed over if only one side has any, since that cargo is already unlinked.

## Corrections
A correction is a new value for one entry: a count, a weight, a seal, a wagon number, an invoice
number or an item code. It lists the discrepancies that it clears. For each discrepancy, the report
has the correction that clears it along with the most others, and all that tie with that one. A
weight comes with the range of values that would do as well. That needn't be centered, since a weight
on the earlier side also sets the allowance.

**A correction says where to look, and not what's true.** A loss that shows on only one document looks
just like a typo there, and with several typos in one cargo the best single change may not be the
true value. So check it against the original, make one correction, and call again.

## What's proved and what's tested
For any papers and any tolerance, it's **proved** of `reconcile` that:
- **It doesn't stop your process.** It ends, and never fails on arithmetic, an index or a lookup.
- **Refusals.** It refuses just the calls that have one of the faults above, and names one that they have.
- **Reading.** Every line and seal is counted once, with the values that it and its heading give.
- **Discrepancies.** One is reported, once, exactly where a comparison above finds unequal counts,
  weights further apart than the allowance, an unlinked cargo or an unmatched seal. Each side lists
  just the lines or seals that it's about, and their true totals.
- **An empty report** means that each cargo has the same count on all five kinds of document, and that
  no two of its five total weights differ by more than the earlier one's allowance. The same holds
  between the notes and the tallies for each cargo in each wagon. They also agree on the weight of
  every wagon's whole load, within its allowance, and list the same seals on each wagon.
  With no discrepancies, there are no corrections.
- **Safe corrections.** `from` is what the named entry holds. Type `to` there, or any weight from
  `lowest` to `highest`, and call again: the papers are accepted, just the discrepancies in `explains`
  are gone, none is new and none is bigger.
- **Ties.** Take every value that could safely be typed in any one entry. The report offers just those
  that clear some discrepancy and, among all that clear that one, clear the most. So no safe tie is
  left out, and nothing is shown that a safe value beats. Those that explain most come first.

The claims are in rail_check.stet, apart from the one about calling again, which is in proved.stet.

**Where the proofs stop:**
- They suppose that memory doesn't run out, and say nothing of how long a call takes.
- They start from the papers as Stet receives them. That a text from C is UTF-8 is **checked at run
  time**, and that your pointers and sizes are right is up to you.
- A whole train isn't weighed. Differences within the allowance can still add up over different
  cargoes in different wagons.
- A value that makes any discrepancy bigger isn't safe, even if it creates none and is the true one.
  Adding a line to an unlinked cargo counts as that, so pass all five kinds of document before you
  rely on the corrections.
- They're about making one correction. Two that are made together may not be safe.

These are **only tested**:
- The C interface, and the callers in hosts/c/.
- The order of the discrepancies, and which of several faults a refusal names.
- That no correction is shown twice or has its range split in two, and which weight in its range is
  chosen as `to`.

The tests also compare reports on random transfers with a plain model that reads the documents itself.
It tries each value in each entry for transfers of up to four moves, and the values at the edges for
up to twelve moves with large weights and tolerances.

## Size
With a typo in each wagon, a train of 70 wagons and 10,000 lines takes under 0.1 s, and the largest
input 15 to 30 s and 5 GB. A call costs more as its report grows: 500,000 lines that link to nothing
take 16 s and 3 GB. To cap the memory, set the `limit` of the heap that you give `rail_check_TRY`.

If a document is missing, is passed twice or has an unknown number in its heading, the cost still grows
in step with the lines, which hosts/c/long_invoice.c tests. But it grows by the square where many
lines could each be any of many items:
- An invoice has 500 items of the same count and weight, and its packing list gives each a different
  code. Every pairing is shown, which is 250,000 corrections. If the counts all differ, the report is
  small, but 8,000 items take 2 s.
- Two invoices have 1,000 items each, all with a count of 0 and lighter than the tolerance, and one's
  packing list has the other's number. Finding that one correction takes 3 s and 300 MB.

The same goes for wagons, if thousands of them have their whole loads out and all carry the same light
items with a count of 0. With 2,000 such wagons, 300,000 lines take 2 to 3 s.
