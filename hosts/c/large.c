// Checks a made-up transfer of any size, and prints how long that took.
//
// Usage: large WAGONS ITEMS_PER_WAGON. Each old wagon has an invoice of its own, and its load is
// split between two new wagons, each of which it shares with a neighbor. One tally line in every
// old wagon has a mistyped count, and the exit code says whether just those were found.
#include <stdio.h>
#include <stdlib.h>
#include <time.h>
#include "made_up.h"

static rail_check_WagonNote sealed_note(const char *prefix, size_t wagon, size_t lines, rail_check_TallySealList *tallied) {
  rail_check_WagonNote note = {numbered(prefix, wagon), NEW_LIST(lines, rail_check_NoteLine), NEW_LIST(1, rail_check_Text)};
  note.seals.data[note.seals.size++] = numbered("S", wagon);
  PUSH(*tallied, rail_check_TallySeal, note.wagon, note.seals.data[0]);
  return note;
}

static rail_check_Papers make_papers(size_t wagons, size_t items) {
  rail_check_Papers papers = {
    .invoices = NEW_LIST(wagons, rail_check_Invoice),
    .packing_lists = NEW_LIST(wagons, rail_check_PackingList),
    .old_notes = NEW_LIST(wagons, rail_check_WagonNote),
    .tallies = NEW_LIST(1, rail_check_Tally),
    .new_notes = NEW_LIST(wagons, rail_check_WagonNote),
  };
  rail_check_Tally tally = {
    .lines = NEW_LIST(2 * wagons * items, rail_check_TallyLine),
    .old_seals = NEW_LIST(wagons, rail_check_TallySeal),
    .new_seals = NEW_LIST(wagons, rail_check_TallySeal),
  };
  for (size_t wagon = 0; wagon < wagons; wagon++) {
    papers.old_notes.data[papers.old_notes.size++] = sealed_note("O", wagon, items, &tally.old_seals);
    papers.new_notes.data[papers.new_notes.size++] = sealed_note("N", wagon, 2 * items, &tally.new_seals);
  }

  for (size_t wagon = 0; wagon < wagons; wagon++) {
    rail_check_Text invoice = numbered("INV", wagon);
    rail_check_ItemLineList lines = NEW_LIST(items, rail_check_ItemLine);
    rail_check_WagonNote *from = &papers.old_notes.data[wagon];
    for (size_t index = 0; index < items; index++) {
      rail_check_Text item = numbered("", index);
      int64_t packages = 10 + index % 90, grams = packages * 25000;
      PUSH(lines, rail_check_ItemLine, item, 2 * packages, 2 * grams);
      PUSH(from->lines, rail_check_NoteLine, invoice, item, 2 * packages, 2 * grams);
      for (size_t half = 0; half < 2; half++) {
        rail_check_WagonNote *to = &papers.new_notes.data[(wagon + half) % wagons];
        int64_t typed = index == 0 && half == 0 ? packages + 9 : packages;
        PUSH(tally.lines, rail_check_TallyLine, invoice, item, from->wagon, to->wagon, typed, grams);
        PUSH(to->lines, rail_check_NoteLine, invoice, item, packages, grams);
      }
    }

    PUSH(papers.invoices, rail_check_Invoice, invoice, lines);
    PUSH(papers.packing_lists, rail_check_PackingList, invoice, lines);
  }

  papers.tallies.data[papers.tallies.size++] = tally;
  return papers;
}

int main(int argc, char **argv) {
  size_t wagons = argc == 3 ? strtoul(argv[1], NULL, 10) : 0, items = argc == 3 ? strtoul(argv[2], NULL, 10) : 0;
  if (wagons < 2 || items < 1) {
    puts("Usage: large WAGONS ITEMS_PER_WAGON, with at least two wagons and one item");
    return 2;
  }

  rail_check_Papers papers = make_papers(wagons, items);
  clock_t start = clock();
  rail_check_ReportOrRefusal result = rail_check_reconcile(&papers, 20000, 50);
  printf("%zu lines and seals in %.3f s: ", wagons * (7 * items + 4), (double)(clock() - start) / CLOCKS_PER_SEC);
  if (result.kind == rail_check_ReportOrRefusal_failed) {
    puts(result.failed.kind == rail_check_Refusal_too_many_rows ? "too many" : "refused");
    return 3;
  }

  rail_check_Report report = result.ok;
  printf("%zu discrepancies, %zu corrections\n", report.discrepancies.size, report.corrections.size);
  bool is_right = report.discrepancies.size == 2 * wagons && report.corrections.size == wagons;
  for (size_t i = 0; is_right && i < wagons; i++) {
    const rail_check_Action *action = &report.corrections.data[i].action;
    const rail_check_Retype *found = &action->retype;
    is_right = action->kind == rail_check_Action_retype &&
               found->entry.place.kind == rail_check_Kind_tally && found->entry.place.index == (int64_t)(2 * items * i) &&
               found->entry.field == rail_check_Field_packages && found->change.number.to == 10;
  }

  rail_check_drop_Report(&report);
  return is_right ? 0 : 1;
}
