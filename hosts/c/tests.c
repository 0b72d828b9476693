// Tests what crosses between C and the library. The rules themselves are tested in Stet.
#include "sample.h"
#include "testing.h"

static bool is_text(rail_check_Text text, const char *expected) {
  return text.size == strlen(expected) && memcmp(text.data, expected, text.size) == 0;
}

static rail_check_Report report_on(const rail_check_Papers *papers, int64_t tolerance_grams, int64_t tolerance_share) {
  rail_check_ReportOrRefusal result = rail_check_reconcile(papers, tolerance_grams, tolerance_share, 1);
  EXPECT(result.kind == rail_check_ReportOrRefusal_ok);
  return result.ok;
}

static size_t count_discrepancies(const rail_check_Papers *papers, int64_t tolerance_grams, int64_t tolerance_share) {
  rail_check_Report report = report_on(papers, tolerance_grams, tolerance_share);
  size_t count = report.discrepancies.size;
  rail_check_drop_Report(&report);
  return count;
}

static void test_agreement(void) {
  EXPECT(count_discrepancies(&sample, KG(10), 0) == 0);
  // Both cargoes are 10 kg off from the tally onward. Each shows in one old wagon, that wagon's whole load
  // and six pairs of totals.
  EXPECT(count_discrepancies(&sample, KG(10) - 1, 0) == 16);
  EXPECT(count_discrepancies(&(rail_check_Papers){0}, 0, 0) == 0);

  // The silk's 10 kg is just over 0.11% of its weight, and the tea's is far less.
  EXPECT(count_discrepancies(&sample, 0, 12) == 0);
  EXPECT(count_discrepancies(&sample, 0, 11) == 7);
}

static void test_report_outlives_papers(void) {
  char typed[] = "ҚЗ301857";
  rail_check_Text right = new_2_seals[0];
  new_2_seals[0] = (rail_check_Text){typed, strlen(typed), 0};
  rail_check_Report report = report_on(&sample, KG(20), 0);
  new_2_seals[0] = right;
  memset(typed, 'x', strlen(typed));

  EXPECT(report.discrepancies.size == 2);
  const rail_check_Discrepancy *found = &report.discrepancies.data[1];
  EXPECT(found->problem == rail_check_Problem_seal && is_text(found->subject.seal, "ҚЗ301857"));
  EXPECT(found->earlier.places.size == 0 && found->later.places.size == 1);
  EXPECT(found->later.places.data[0].kind == rail_check_Kind_new_note);
  EXPECT(found->later.places.data[0].document == 1);

  EXPECT(report.corrections.size == 2);
  EXPECT(report.corrections.data[1].action.kind == rail_check_Action_retype);
  const rail_check_Change *change = &report.corrections.data[1].action.retype.change;
  EXPECT(change->kind == rail_check_Change_text);
  EXPECT(is_text(change->text.from, "ҚЗ301857") && is_text(change->text.to, "KZ301857"));
  rail_check_drop_Report(&report);
}

static void test_making_a_correction(void) {
  int64_t right = old_2_lines[1].grams;
  old_2_lines[1].grams = KG(900);
  rail_check_Report report = report_on(&sample, KG(20), 0);
  EXPECT(old_2_lines[1].grams == KG(900));
  EXPECT(report.discrepancies.size == 6 && report.corrections.size == 1);

  const rail_check_Subject *load = &report.discrepancies.data[5].subject;
  EXPECT(load->comparison == rail_check_Comparison_old_whole_load && is_text(load->wagon, "3401981"));
  EXPECT(load->invoice.size == 0 && load->item.size == 0 && load->seal.size == 0);

  const rail_check_Correction *correction = &report.corrections.data[0];
  EXPECT(correction->explains.size == 6 && correction->action.kind == rail_check_Action_retype);
  const rail_check_Retype *best = &correction->action.retype;
  rail_check_Place place = best->entry.place;
  EXPECT(best->change.kind == rail_check_Change_number);
  EXPECT(place.kind == rail_check_Kind_old_note && best->entry.field == rail_check_Field_grams);

  int64_t *grams = &old_notes[place.document].lines.data[place.index].grams;
  rail_check_NumberChange change = best->change.number;
  int64_t values[] = {change.lowest - 1, change.lowest, change.to, change.highest, change.highest + 1};
  for (size_t i = 0; i < 5; i++) {
    *grams = values[i];
    EXPECT((count_discrepancies(&sample, KG(20), 0) == 0) == (1 <= i && i <= 3));
  }

  *grams = right;
  rail_check_drop_Report(&report);
}

static void test_rounding(void) {
  int64_t right = new_1_lines[0].grams;
  new_1_lines[0].grams = KG(52590);
  rail_check_ReportOrRefusal result = rail_check_reconcile(&sample, KG(20), 50, KG(250));
  new_1_lines[0].grams = right;
  EXPECT(result.kind == rail_check_ReportOrRefusal_ok && result.ok.corrections.size == 1);

  const rail_check_Action *action = &result.ok.corrections.data[0].action;
  EXPECT(action->kind == rail_check_Action_retype && action->retype.change.kind == rail_check_Change_number);
  EXPECT(action->retype.change.number.from == KG(52590) && action->retype.change.number.to == KG(25500));
  rail_check_drop_Report(&result.ok);
}

static void test_refusals(void) {
  rail_check_ReportOrRefusal result = rail_check_reconcile(&sample, -1, 0, 1);
  EXPECT(result.kind == rail_check_ReportOrRefusal_failed);
  EXPECT(result.failed.kind == rail_check_Refusal_bad_tolerance);

  result = rail_check_reconcile(&sample, 0, rail_check_max_share + 1, 1);
  EXPECT(result.kind == rail_check_ReportOrRefusal_failed);
  EXPECT(result.failed.kind == rail_check_Refusal_bad_tolerance);

  result = rail_check_reconcile(&sample, 0, 0, rail_check_max_step + 1);
  EXPECT(result.kind == rail_check_ReportOrRefusal_failed);
  EXPECT(result.failed.kind == rail_check_Refusal_bad_step);

  rail_check_TallyLine right = tally_lines[2];
  tally_lines[2].grams = INT64_MAX;
  result = rail_check_reconcile(&sample, 0, 0, 1);
  EXPECT(result.kind == rail_check_ReportOrRefusal_failed);
  EXPECT(result.failed.kind == rail_check_Refusal_out_of_range);
  EXPECT(result.failed.out_of_range.place.index == 2);
  EXPECT(result.failed.out_of_range.field == rail_check_Field_grams);

  // A text that the caller never filled in.
  tally_lines[2] = right;
  tally_lines[2].item = (rail_check_Text){0};
  result = rail_check_reconcile(&sample, 0, 0, 1);
  EXPECT(result.kind == rail_check_ReportOrRefusal_failed);
  EXPECT(result.failed.kind == rail_check_Refusal_blank && result.failed.blank.field == rail_check_Field_item);
  tally_lines[2] = right;
}

static void test_bad_text_only_stops_the_call(void) {
  rail_check_Text right = invoice_lines[0].item;
  invoice_lines[0].item = (rail_check_Text)TEXT("\xf7\xe0\xe9");  // This is Windows-1251.
  rail_check_Heap heap = {0};
  EXPECT(rail_check_TRY(&heap, rail_check_reconcile(&sample, 0, 0, 1)) != rail_check_RETURNED);
  invoice_lines[0].item = right;
  EXPECT(count_discrepancies(&sample, KG(20), 0) == 0);
}

static rail_check_TryStatus try_sample(rail_check_Heap *heap, rail_check_ReportOrRefusal *result) {
  return rail_check_TRY(heap, *result = rail_check_reconcile(&sample, KG(20), 50, KG(1)));
}

static void test_a_freed_heap_has_to_be_zeroed(void) {
  rail_check_Heap heap = {0};
  rail_check_ReportOrRefusal result;
  EXPECT(try_sample(&heap, &result) == rail_check_RETURNED);
  rail_check_free_heap(&heap);
  EXPECT(try_sample(&heap, &result) == rail_check_HEAP_LOST);

  heap = (rail_check_Heap){0};
  EXPECT(try_sample(&heap, &result) == rail_check_RETURNED && result.kind == rail_check_ReportOrRefusal_ok);
  EXPECT(result.ok.discrepancies.size == 0 && result.ok.corrections.size == 0 && !result.ok.has_too_many_swaps);
  rail_check_free_heap(&heap);
}

static void test_a_lack_of_memory_only_stops_the_call(void) {
  rail_check_Heap heap = {.limit = 1000};
  rail_check_ReportOrRefusal result;
  EXPECT(try_sample(&heap, &result) == rail_check_OUT_OF_MEMORY);
  EXPECT(count_discrepancies(&sample, KG(20), 50) == 0);
}

int main(void) {
  test_agreement();
  test_report_outlives_papers();
  test_making_a_correction();
  test_rounding();
  test_refusals();
  test_bad_text_only_stops_the_call();
  test_a_freed_heap_has_to_be_zeroed();
  test_a_lack_of_memory_only_stops_the_call();
  puts("The C tests passed.");
}
