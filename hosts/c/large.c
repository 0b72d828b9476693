// Checks a made-up transfer of any size, and prints how long that took.
//
// Usage: large WAGONS ITEMS_PER_WAGON. Each old wagon has an invoice of its own, and its load is
// split between two new wagons, each of which it shares with a neighbor. One tally line in every
// old wagon has a mistyped count, and the exit code says whether just those were found.
#include "train.h"

int main(int argc, char **argv) {
  size_t wagons = argc == 3 ? strtoul(argv[1], NULL, 10) : 0, items = argc == 3 ? strtoul(argv[2], NULL, 10) : 0;
  if (wagons < 2 || items < 1) {
    puts("Usage: large WAGONS ITEMS_PER_WAGON, with at least two wagons and one item");
    return 2;
  }

  rail_check_Papers papers = make_train((Train){.wagons = wagons, .items = items});
  for (size_t wagon = 0; wagon < wagons; wagon++) papers.tallies.data[0].lines.data[2 * items * wagon].packages += 9;

  rail_check_ReportOrRefusal result;
  double seconds = time_call(&papers, NULL, &result);
  printf("%zu lines and seals in %.3f s: ", wagons * (7 * items + 4), seconds);
  if (result.kind == rail_check_ReportOrRefusal_failed) {
    puts(result.failed.kind == rail_check_Refusal_too_many_rows ? "too many" : "refused");
    return 3;
  }

  rail_check_Report report = result.ok;
  printf("%zu discrepancies, %zu corrections\n", report.discrepancies.size, report.corrections.size);
  EXPECT(report.discrepancies.size == 2 * wagons && report.corrections.size == wagons);
  for (size_t i = 0; i < wagons; i++) {
    const rail_check_Action *action = &report.corrections.data[i].action;
    EXPECT(action->kind == rail_check_Action_retype);
    const rail_check_Retype *found = &action->retype;
    EXPECT(found->entry.place.kind == rail_check_Kind_tally && found->entry.place.index == (int64_t)(2 * items * i));
    EXPECT(found->entry.field == rail_check_Field_packages && found->change.number.to == 10);
  }

  rail_check_drop_Report(&report);
}
