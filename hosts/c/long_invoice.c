// Tests that one fault in the papers of a long invoice doesn't make the search pair each line with
// each other item.
#include "made_up.h"

enum { tolerance_grams = 20000, heap_limit = 100 << 20 };

// What each kind of document has. The count and the weight are those of one line.
typedef struct { size_t items, lines_per_item; int64_t packages, grams; } Goods;

// Returns papers that agree, with one document of each kind.
static rail_check_Papers make_papers(Goods goods) {
  size_t lines = goods.items * goods.lines_per_item;
  rail_check_Text invoice = numbered("INV", 1), old_wagon = numbered("O", 1), new_wagon = numbered("N", 1);
  rail_check_ItemLineList items = NEW_LIST(lines, rail_check_ItemLine);
  rail_check_NoteLineList loads = NEW_LIST(lines, rail_check_NoteLine);
  rail_check_TallyLineList moves = NEW_LIST(lines, rail_check_TallyLine);
  for (size_t line = 0; line < lines; line++) {
    rail_check_Text item = numbered("", line % goods.items);
    PUSH(items, rail_check_ItemLine, item, goods.packages, goods.grams);
    PUSH(loads, rail_check_NoteLine, invoice, item, goods.packages, goods.grams);
    PUSH(moves, rail_check_TallyLine, invoice, item, old_wagon, new_wagon, goods.packages, goods.grams);
  }

  rail_check_Papers papers = {
    .invoices = NEW_LIST(1, rail_check_Invoice),
    .packing_lists = NEW_LIST(1, rail_check_PackingList),
    .old_notes = NEW_LIST(1, rail_check_WagonNote),
    .tallies = NEW_LIST(1, rail_check_Tally),
    .new_notes = NEW_LIST(1, rail_check_WagonNote),
  };
  PUSH(papers.invoices, rail_check_Invoice, invoice, items);
  PUSH(papers.packing_lists, rail_check_PackingList, invoice, items);
  PUSH(papers.old_notes, rail_check_WagonNote, .wagon = old_wagon, .lines = loads);
  PUSH(papers.tallies, rail_check_Tally, .lines = moves);
  PUSH(papers.new_notes, rail_check_WagonNote, .wagon = new_wagon, .lines = loads);
  return papers;
}

// Ends the process unless the call stays within the heap's limit, and gives this many corrections.
static void check(const rail_check_Papers *papers, size_t corrections) {
  rail_check_Heap heap = {.limit = heap_limit};
  rail_check_ReportOrRefusal result;
  if (rail_check_TRY(&heap, result = rail_check_reconcile(papers, tolerance_grams)) != rail_check_RETURNED) {
    printf("The check stopped: %s\n", rail_check_stopped());
    exit(1);
  }

  if (result.kind != rail_check_ReportOrRefusal_ok || result.ok.corrections.size != corrections) {
    printf("Expected %zu corrections.\n", corrections);
    exit(1);
  }

  rail_check_free_heap(&heap);
}

int main(void) {
  // Small parts that share their packages with others.
  rail_check_Papers papers = make_papers((Goods){.items = 1000, .lines_per_item = 2, .packages = 0, .grams = 100});
  papers.new_notes.data[0].wagon = numbered("N", 7);
  check(&papers, 1);
  puts("The long invoices passed.");
}
