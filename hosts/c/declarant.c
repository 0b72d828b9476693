// A small caller. It spoils the sample papers, checks them, and prints the report.
//
// Usage: declarant [typos | wagons | seals | weights | amounts | twice | left-out | pallets]
#include <inttypes.h>
#include <stdio.h>
#include <string.h>
#include "sample.h"

// The library's texts have no zero byte after them, so print them with "%.*s".
#define SIZED(text) (int)(text).size, (text).data

static const char *const kind_names[] = {
  [rail_check_Kind_invoice] = "invoice",
  [rail_check_Kind_packing_list] = "packing list",
  [rail_check_Kind_old_note] = "old note",
  [rail_check_Kind_tally] = "tally",
  [rail_check_Kind_new_note] = "new note",
};

static const char *const part_names[] = {
  [rail_check_Part_heading] = "heading",
  [rail_check_Part_line] = "line",
  [rail_check_Part_old_seal] = "old seal",
  [rail_check_Part_new_seal] = "new seal",
};

static const char *const field_names[] = {
  [rail_check_Field_invoice] = "invoice number",
  [rail_check_Field_item] = "item",
  [rail_check_Field_old_wagon] = "old wagon",
  [rail_check_Field_new_wagon] = "new wagon",
  [rail_check_Field_seal] = "seal",
  [rail_check_Field_packages] = "packages",
  [rail_check_Field_grams] = "grams",
};

static const char *const comparison_names[] = {
  [rail_check_Comparison_invoice_to_packing] = "invoice against packing list",
  [rail_check_Comparison_packing_to_old] = "packing list against old notes",
  [rail_check_Comparison_old_to_tally] = "old note against tally",
  [rail_check_Comparison_tally_to_new] = "tally against new note",
  [rail_check_Comparison_old_to_new] = "old notes against new notes",
  [rail_check_Comparison_invoice_to_new] = "invoice against new notes",
  [rail_check_Comparison_old_seals] = "old note against tally",
  [rail_check_Comparison_new_seals] = "tally against new note",
  [rail_check_Comparison_invoice_to_old] = "invoice against old notes",
  [rail_check_Comparison_invoice_to_tally] = "invoice against tallies",
  [rail_check_Comparison_packing_to_tally] = "packing list against tallies",
  [rail_check_Comparison_packing_to_new] = "packing list against new notes",
  [rail_check_Comparison_old_to_tally_total] = "old notes against tallies",
  [rail_check_Comparison_tally_to_new_total] = "tallies against new notes",
  [rail_check_Comparison_old_whole_load] = "old note against tally",
  [rail_check_Comparison_new_whole_load] = "tally against new note",
};

static void print_document(rail_check_Place place) {
  printf("%s %" PRId64, kind_names[place.kind], place.document + 1);
}

static void print_place(rail_check_Place place) {
  print_document(place);
  printf(", %s", part_names[place.part]);
  if (place.part != rail_check_Part_heading) printf(" %" PRId64, place.index + 1);
}

static void print_entry(rail_check_Entry entry) {
  print_place(entry.place);
  printf(", %s", field_names[entry.field]);
}

static void print_discrepancy(const rail_check_Discrepancy *found) {
  const rail_check_Subject *subject = &found->subject;
  const rail_check_Evidence *earlier = &found->earlier, *later = &found->later;
  if (found->problem == rail_check_Problem_seal) printf("seal %.*s", SIZED(subject->seal));
  else if (subject->item.size == 0) printf("whole load");
  else printf("%.*s of %.*s", SIZED(subject->item), SIZED(subject->invoice));
  if (subject->wagon.size > 0) printf(", wagon %.*s", SIZED(subject->wagon));
  printf(", %s: ", comparison_names[subject->comparison]);

  if (found->problem == rail_check_Problem_packages) {
    printf("%" PRId64 " and %" PRId64 " packages\n", earlier->packages, later->packages);
  } else if (found->problem == rail_check_Problem_weight) {
    printf("%" PRId64 " and %" PRId64 " grams\n", earlier->grams, later->grams);
  } else {
    printf("listed %zu and %zu times\n", earlier->places.size, later->places.size);
  }
}

static void print_range(int64_t lowest, int64_t highest) {
  if (lowest < highest) printf(" (%" PRId64 " to %" PRId64 ")", lowest, highest);
}

static void print_retype(const rail_check_Retype *retype) {
  print_entry(retype->entry);
  if (retype->change.kind == rail_check_Change_text) {
    const rail_check_TextChange *text = &retype->change.text;
    printf(": %.*s may be %.*s", SIZED(text->from), SIZED(text->to));
  } else {
    const rail_check_NumberChange *number = &retype->change.number;
    printf(": %" PRId64 " may be %" PRId64, number->from, number->to);
    print_range(number->lowest, number->highest);
  }
}

static void print_amounts(int64_t packages, int64_t grams) {
  printf("%" PRId64 " packages and %" PRId64 " grams", packages, grams);
}

static void print_seals(const rail_check_SealList *list) {
  for (size_t i = 0; i < list->seals.size; i++) printf("%s%.*s", i == 0 ? "" : ", ", SIZED(list->seals.data[i]));
  printf(" on wagon %.*s", SIZED(list->wagon));
}

static void print_swap(const rail_check_Swap *swap) {
  const rail_check_Swapped *values = &swap->values;
  void (*print)(rail_check_Place) = values->kind == rail_check_Swapped_seals ? print_document : print_place;
  print(swap->first);
  printf(" and ");
  print(swap->second);
  printf(": swap ");

  switch (values->kind) {
  case rail_check_Swapped_texts:
    printf("%s %.*s with %.*s", field_names[values->texts.field], SIZED(values->texts.first), SIZED(values->texts.second));
    break;
  case rail_check_Swapped_numbers:
    printf("%" PRId64 " with %" PRId64 " %s", values->numbers.first, values->numbers.second, field_names[values->numbers.field]);
    break;
  case rail_check_Swapped_amounts:
    print_amounts(values->amounts.first.packages, values->amounts.first.grams);
    printf(" with ");
    print_amounts(values->amounts.second.packages, values->amounts.second.grams);
    break;
  case rail_check_Swapped_seals:
    printf("seals ");
    print_seals(&values->seals.first);
    printf(" with ");
    print_seals(&values->seals.second);
    break;
  }
}

static void print_strike(const rail_check_Strike *strike) {
  void (*print)(rail_check_Place) = strike->place.part == rail_check_Part_heading ? print_document : print_place;
  print(strike->place);
  printf(": strike it out as a copy of ");
  print(strike->original);
}

static void print_new_line(const rail_check_NewLine *line) {
  print_place(line->place);
  printf(": add %.*s of %.*s", SIZED(line->item), SIZED(line->invoice));
  if (line->place.kind == rail_check_Kind_tally) printf(" from %.*s to %.*s", SIZED(line->old_wagon), SIZED(line->new_wagon));
  printf(", ");
  print_amounts(line->packages, line->grams);
  print_range(line->lowest, line->highest);
}

static void print_correction(const rail_check_Correction *correction) {
  const rail_check_Action *action = &correction->action;
  switch (action->kind) {
  case rail_check_Action_retype: print_retype(&action->retype); break;
  case rail_check_Action_swap: print_swap(&action->swap); break;
  case rail_check_Action_strike: print_strike(&action->strike); break;
  case rail_check_Action_add: print_new_line(&action->add); break;
  }

  printf(", which explains");
  for (size_t i = 0; i < correction->explains.size; i++) {
    printf("%s %" PRId64, i == 0 ? "" : ",", correction->explains.data[i] + 1);
  }
  putchar('\n');
}

static void print_report(const rail_check_Report *report) {
  if (report->discrepancies.size == 0) {
    puts("The papers agree.");
    return;
  }

  puts("Discrepancies:");
  for (size_t i = 0; i < report->discrepancies.size; i++) {
    printf("  %zu. ", i + 1);
    print_discrepancy(&report->discrepancies.data[i]);
  }

  if (report->has_too_many_swaps) puts("More than 100,000 swaps would fit. That's too many to show, so all swaps are left out.");
  if (report->corrections.size > 0) puts("Corrections to check:");
  else if (report->has_too_many_swaps) puts("No other kind of correction explains any of the discrepancies.");
  else puts("No single correction explains any of them.");

  for (size_t i = 0; i < report->corrections.size; i++) {
    printf("  ");
    print_correction(&report->corrections.data[i]);
  }
}

static void print_refusal(const rail_check_Refusal *refusal) {
  switch (refusal->kind) {
  case rail_check_Refusal_blank: print_entry(refusal->blank); puts(" is blank."); break;
  case rail_check_Refusal_out_of_range: print_entry(refusal->out_of_range); puts(" is out of range."); break;
  case rail_check_Refusal_bad_tolerance: puts("The tolerance is out of range."); break;
  case rail_check_Refusal_too_many_rows: puts("There are too many lines for one check."); break;
  case rail_check_Refusal_bad_step: puts("The step for rounding weights has to be from 1 to 1,000,000 grams."); break;
  }
}

// Prints what the library makes of the papers, and returns whether it could check them.
static bool check(const rail_check_Papers *papers, int64_t tolerance_grams, int64_t tolerance_share, int64_t step_grams) {
  rail_check_Heap heap = {0};
  rail_check_ReportOrRefusal result;

  // Without TRY, text that isn't UTF-8 or a lack of memory would end the process.
  if (rail_check_TRY(&heap, result = rail_check_reconcile(papers, tolerance_grams, tolerance_share, step_grams)) != rail_check_RETURNED) {
    printf("The check stopped: %s\n", rail_check_stopped());
    return false;
  }

  bool is_checked = result.kind == rail_check_ReportOrRefusal_ok;
  if (is_checked) print_report(&result.ok);
  else print_refusal(&result.failed);
  rail_check_free_heap(&heap);  // This frees the report.
  return is_checked;
}

#define SWAP(type, a, b) do { type held = a; a = b; b = held; } while (0)

// Writes out a note's first line as pallets of one size, but for the last, which has the rest.
static void list_pallets(rail_check_WagonNote *note, rail_check_NoteLine *pallets, size_t count, int64_t packages) {
  rail_check_NoteLine *total = &note->lines.data[0];
  for (size_t i = 0; i < count; i++) pallets[i] = (rail_check_NoteLine){INVOICE, TEA, packages, KG(40) * packages};
  total->packages -= count * packages;
  total->grams -= count * pallets[0].grams;
  memcpy(pallets + count, note->lines.data, note->lines.size * sizeof *pallets);
  note->lines = (rail_check_NoteLineList){pallets, count + note->lines.size, 0};
}

// Returns false if there's no slip of that name.
static bool spoil(rail_check_Papers *papers, const char *slip) {
  if (strcmp(slip, "typos") == 0) {
    new_1_lines[0].packages = 604;                       // It should be 640.
    new_2_seals[0] = (rail_check_Text)TEXT("KZ301875");  // It should be KZ301857.
  } else if (strcmp(slip, "wagons") == 0) {
    SWAP(rail_check_Text, new_notes[0].wagon, new_notes[1].wagon);
  } else if (strcmp(slip, "seals") == 0) {
    SWAP(rail_check_TextList, old_notes[0].seals, old_notes[1].seals);
  } else if (strcmp(slip, "weights") == 0) {
    SWAP(int64_t, new_2_lines[0].grams, new_2_lines[1].grams);
  } else if (strcmp(slip, "amounts") == 0) {
    SWAP(rail_check_NoteLine, new_1_lines[0], new_2_lines[0]);
  } else if (strcmp(slip, "twice") == 0) {
    static rail_check_PackingList twice[2];
    twice[0] = twice[1] = packing_lists[0];
    papers->packing_lists = (rail_check_PackingListList)LIST(twice);
  } else if (strcmp(slip, "left-out") == 0) {
    tallies[0].lines.size--;
  } else if (strcmp(slip, "pallets") == 0) {
    // Any pallet of the first wagon could have changed places with any of the second.
    static rail_check_NoteLine pairs[300 + 1], singles[600 + 2];
    new_1_lines[0].packages++;
    new_2_lines[0].packages--;
    list_pallets(&new_notes[0], pairs, 300, 2);
    list_pallets(&new_notes[1], singles, 600, 1);
  } else {
    return false;
  }

  return true;
}

int main(int argc, char **argv) {
  rail_check_Papers papers = sample;
  if (!spoil(&papers, argc > 1 ? argv[1] : "typos")) {
    puts("Usage: declarant [typos | wagons | seals | weights | amounts | twice | left-out | pallets]");
    return 2;
  }

  // Allow 20 kg or 0.5%, whichever is more, and suggest weights in whole kilograms.
  return check(&papers, KG(20), 50, KG(1)) ? 0 : 1;
}
