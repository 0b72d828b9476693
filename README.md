# Rail Transfer Paperwork Check

A library for C programs. After cargo has changed trains, it links the invoices, packing lists, old
wagon notes, transfer tallies and new wagon notes, and reports where their package counts, weights
and seals disagree. It then points to the single entries that best explain those discrepancies. It
keeps nothing and changes nothing, and uses no files or network.

## Try it

    stet build --lib c rail_check.stet -o dist/c
    cc -O2 -iquote dist/c hosts/c/declarant.c dist/c/rail_check_rt.c dist/c/librail_check.a -pthread -o dist/declarant
    dist/declarant

That caller makes two typos in the papers of a split and a merge, and prints:

    Discrepancies:
      1. tea of INV-2041, wagon 52874310, tally against new note: 640 and 604 packages
      2. tea of INV-2041, old notes against new notes: 1300 and 1264 packages
      3. tea of INV-2041, invoice against new notes: 1300 and 1264 packages
      4. seal KZ301857, wagon 52874468, tally against new note: listed 1 and 0 times
      5. seal KZ301875, wagon 52874468, tally against new note: listed 0 and 1 times
    Entries to check:
      new note 1, line 1, packages: 604 may be 640, which explains 1, 2, 3
      tally 1, new seal 2, seal: KZ301857 may be KZ301875, which explains 4, 5
      new note 2, new seal 1, seal: KZ301875 may be KZ301857, which explains 4, 5

For a library to ship, write `release` in place of `build`.

## Calling it
Start from [declarant.c](hosts/c/declarant.c), and from [sample.h](hosts/c/sample.h), which shows how
to fill in the papers. The generated dist/c/rail_check.h describes every field. There's one call:

    rail_check_ReportOrRefusal rail_check_reconcile(const rail_check_Papers *papers, int64_t tolerance_grams);

- Texts are UTF-8, and weights are whole grams. Leave `capacity` 0 in your own texts and lists.
- Make the call inside `rail_check_TRY`, as declarant.c does, and free the report by
  `rail_check_free_heap`. Outside it, free the report by `rail_check_drop_Report`, and text that isn't
  UTF-8 or a lack of memory ends your process.
- The call refuses a blank text, a number or tolerance that's negative or over 10^12, and more than
  4,000,000 lines and seals. Those limits keep the totals within 64 bits. A refusal names the entry,
  if one is at fault.

## What's compared
A *cargo* is one item of one invoice. Its lines are added up on each side, so a load can be split
and merged in any way. Counts have to be equal, and weights within the tolerance. A cargo that only
one side mentions is reported as `unlinked`.

| Earlier side | Later side | For each |
|-|-|-|
| Invoices | Packing lists | cargo |
| Packing lists | Old notes | cargo |
| Old notes | Tallies | cargo in an old wagon |
| Tallies | New notes | cargo in a new wagon |
| Old notes | New notes | cargo |
| Invoices | New notes | cargo |
| Old notes | Seals that the tallies say were removed | seal on an old wagon |
| Seals that the tallies say were applied | New notes | seal on a new wagon |
| Invoices | Old notes | cargo, by weight only |
| Invoices | Tallies | cargo, by weight only |
| Packing lists | Tallies | cargo, by weight only |
| Packing lists | New notes | cargo, by weight only |
| Old notes | Tallies | cargo, by weight only |
| Tallies | New notes | cargo, by weight only |

With the last six, a cargo's total weight is compared between every two kinds of document, so small
differences can't add up from step to step or from wagon to wagon.

## Corrections
A correction is a new value for one entry: a count, a weight, a seal, a wagon number, an invoice
number or an item code. It lists the discrepancies that it clears. For each discrepancy, the report
has the correction that clears it along with the most others, and all that tie with that one. A
weight comes with the range of values that would do as well.

**A correction says where to look, and not what's true.** A loss that shows on only one document looks
just like a typo there, and with several typos in one cargo the best single change may not be the
true value. So check it against the original, make one correction, and call again.

## What's proved and what's tested
The documents are first read into rows, one for each line or seal. For any rows, it's **proved** that:
- A discrepancy is reported exactly where a comparison above finds unequal counts, weights further
  apart than the tolerance, an unlinked cargo or an unmatched seal. With no discrepancies, there
  are no corrections.
- Each correction stands for a change to some rows that clears every discrepancy that it claims to
  explain, creates none and widens none. For a weight, that's proved of the suggested value.
- Of the corrections that the search finds, the ranking keeps exactly those that are a best
  explanation of some discrepancy, with all ties, and puts those that explain most first.

These are **only tested**:
- Reading the documents into rows, the refusals, and the totals and places in a discrepancy.
- That the changed rows are just those that the named entry feeds, and get the value that's shown.
- That the search misses no correction, that a correction lists all that it clears, and a weight's range.
- The C interface, and the callers in hosts/c/.

The tests compare reports on random transfers with a plain model that tries each value in each entry.
Arithmetic and indexes are checked at run time, and that a call never stops on one isn't proved.

## Size
A train of 70 wagons with 10,000 lines takes under 0.1 s. The largest input takes about 20 s and 5 GB.
Ties can make a report large: if an invoice has 500 items of the same count and weight, and its
packing list gives each a different code, every pairing is shown, which is 250,000 corrections.
