// The papers of one small transfer, which agree with each other. The tea in the first old wagon is
// split between two new ones, and in the second it's merged with the other old wagon's load.
#ifndef SAMPLE_H
#define SAMPLE_H
#include "rail_check.h"

// A capacity of 0 says that the memory is the caller's. The library only reads it.
#define TEXT(literal) {literal, sizeof literal - 1, 0}
#define LIST(array) {array, sizeof array / sizeof *array, 0}
#define KG(n) ((int64_t)(n) * 1000)

#define INVOICE TEXT("INV-2041")
#define TEA TEXT("tea")
#define SILK TEXT("silk")
#define OLD_1 TEXT("3401276")
#define OLD_2 TEXT("3401981")
#define NEW_1 TEXT("52874310")
#define NEW_2 TEXT("52874468")

// Item, packages, grams.
static rail_check_ItemLine invoice_lines[] = {{TEA, 1300, KG(52000)}, {SILK, 200, KG(9000)}};
static rail_check_ItemLine packing_lines[] = {{TEA, 1300, KG(52000)}, {SILK, 200, KG(9000)}};
static rail_check_Invoice invoices[] = {{.number = INVOICE, .lines = LIST(invoice_lines)}};
static rail_check_PackingList packing_lists[] = {{.invoice = INVOICE, .lines = LIST(packing_lines)}};

// Invoice, item, packages, grams.
static rail_check_NoteLine old_1_lines[] = {{INVOICE, TEA, 1000, KG(40000)}};
static rail_check_NoteLine old_2_lines[] = {{INVOICE, TEA, 300, KG(12000)}, {INVOICE, SILK, 200, KG(9000)}};
static rail_check_Text old_1_seals[] = {TEXT("CN770412")};
static rail_check_Text old_2_seals[] = {TEXT("CN770415"), TEXT("CN770416")};
static rail_check_WagonNote old_notes[] = {
  {.wagon = OLD_1, .lines = LIST(old_1_lines), .seals = LIST(old_1_seals)},
  {.wagon = OLD_2, .lines = LIST(old_2_lines), .seals = LIST(old_2_seals)},
};

// Invoice, item, old wagon, new wagon, packages, grams.
static rail_check_TallyLine tally_lines[] = {
  {INVOICE, TEA, OLD_1, NEW_1, 640, KG(25590)},
  {INVOICE, TEA, OLD_1, NEW_2, 360, KG(14400)},
  {INVOICE, TEA, OLD_2, NEW_2, 300, KG(12000)},
  {INVOICE, SILK, OLD_2, NEW_2, 200, KG(9010)},
};
static rail_check_TallySeal seals_removed[] = {
  {OLD_1, TEXT("CN770412")}, {OLD_2, TEXT("CN770415")}, {OLD_2, TEXT("CN770416")},
};
static rail_check_TallySeal seals_applied[] = {{NEW_1, TEXT("KZ301856")}, {NEW_2, TEXT("KZ301857")}};
static rail_check_Tally tallies[] = {
  {.lines = LIST(tally_lines), .old_seals = LIST(seals_removed), .new_seals = LIST(seals_applied)},
};

static rail_check_NoteLine new_1_lines[] = {{INVOICE, TEA, 640, KG(25590)}};
static rail_check_NoteLine new_2_lines[] = {{INVOICE, TEA, 660, KG(26400)}, {INVOICE, SILK, 200, KG(9010)}};
static rail_check_Text new_1_seals[] = {TEXT("KZ301856")};
static rail_check_Text new_2_seals[] = {TEXT("KZ301857")};
static rail_check_WagonNote new_notes[] = {
  {.wagon = NEW_1, .lines = LIST(new_1_lines), .seals = LIST(new_1_seals)},
  {.wagon = NEW_2, .lines = LIST(new_2_lines), .seals = LIST(new_2_seals)},
};

static const rail_check_Papers sample = {
  .invoices = LIST(invoices),
  .packing_lists = LIST(packing_lists),
  .old_notes = LIST(old_notes),
  .tallies = LIST(tallies),
  .new_notes = LIST(new_notes),
};

#endif
