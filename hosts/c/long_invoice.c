// Tests that one fault in the papers of a long invoice doesn't make the search pair each line with
// each other item.
#include <time.h>
#include "made_up.h"

enum { tolerance_grams = 20000, heap_per_line = 50000 };

// How many times as long a call may take as it does when the papers agree. Both are in CPU time, so
// the machine's speed and load matter little.
enum { max_slowdown = 25 };

// What each kind of document has. The count and the weight are those of one line.
typedef struct { size_t items, lines_per_item; int64_t packages, grams; } Goods;

// Returns papers that agree, with one document of each kind.
static rail_check_Papers make_papers(Goods goods) {
  size_t lines = goods.items * goods.lines_per_item;
  rail_check_Text invoice = numbered("INV", 1), old_wagon = numbered("O", 1), new_wagon = numbered("N", 1);
  rail_check_ItemLineList items = NEW_LIST(lines, rail_check_ItemLine);
  rail_check_NoteLineList loads = NEW_LIST(lines, rail_check_NoteLine);
  rail_check_TallyLineList moves = NEW_LIST(lines, rail_check_TallyLine);
  for (size_t line = 0; line < lines; line++) {
    rail_check_Text item = numbered("", line % goods.items);
    PUSH(items, rail_check_ItemLine, item, goods.packages, goods.grams);
    PUSH(loads, rail_check_NoteLine, invoice, item, goods.packages, goods.grams);
    PUSH(moves, rail_check_TallyLine, invoice, item, old_wagon, new_wagon, goods.packages, goods.grams);
  }

  rail_check_Papers papers = {
    .invoices = NEW_LIST(1, rail_check_Invoice),
    .packing_lists = NEW_LIST(1, rail_check_PackingList),
    .old_notes = NEW_LIST(1, rail_check_WagonNote),
    .tallies = NEW_LIST(1, rail_check_Tally),
    .new_notes = NEW_LIST(1, rail_check_WagonNote),
  };
  PUSH(papers.invoices, rail_check_Invoice, invoice, items);
  PUSH(papers.packing_lists, rail_check_PackingList, invoice, items);
  PUSH(papers.old_notes, rail_check_WagonNote, .wagon = old_wagon, .lines = loads);
  PUSH(papers.tallies, rail_check_Tally, .lines = moves);
  PUSH(papers.new_notes, rail_check_WagonNote, .wagon = new_wagon, .lines = loads);
  return papers;
}

typedef struct { double seconds; size_t corrections; } Outcome;

// Ends the process unless the call gives a report within the heap's limit.
static Outcome check(const rail_check_Papers *papers, Goods goods) {
  rail_check_Heap heap = {.limit = goods.items * goods.lines_per_item * heap_per_line};
  rail_check_ReportOrRefusal result;
  clock_t start = clock();
  if (rail_check_TRY(&heap, result = rail_check_reconcile(papers, tolerance_grams)) != rail_check_RETURNED) {
    printf("The check stopped: %s\n", rail_check_stopped());
    exit(1);
  }

  if (result.kind != rail_check_ReportOrRefusal_ok) {
    puts("The papers were refused.");
    exit(1);
  }

  Outcome outcome = {(double)(clock() - start) / CLOCKS_PER_SEC, result.ok.corrections.size};
  rail_check_free_heap(&heap);
  return outcome;
}

static bool is_quick(const char *fault, Outcome faulty, Outcome agreed) {
  double slowdown = faulty.seconds / agreed.seconds;
  printf("%s: %.2f s, which is %.0f times as long\n", fault, faulty.seconds, slowdown);
  return slowdown <= max_slowdown;
}

// These are small parts that share their packages with others.
static bool test_typo_among_light_lines(void) {
  Goods goods = {.items = 1000, .lines_per_item = 2, .packages = 0, .grams = 100};
  rail_check_Papers papers = make_papers(goods);
  papers.new_notes.data[0].wagon = numbered("N", 7);
  return check(&papers, goods).corrections == 1;
}

static bool test_typo_above_many_items(void) {
  Goods goods = {.items = 40000, .lines_per_item = 1, .packages = 2, .grams = 50000};
  rail_check_Papers papers = make_papers(goods);
  Outcome agreed = check(&papers, goods);
  papers.packing_lists.data[0].invoice = numbered("INV", 7);
  Outcome mistyped = check(&papers, goods);
  return is_quick("a mistyped invoice number", mistyped, agreed) && mistyped.corrections == 1;
}

int main(void) {
  bool has_passed = test_typo_among_light_lines() && test_typo_above_many_items();
  puts(has_passed ? "The long invoices passed." : "A long invoice failed.");
  return has_passed ? 0 : 1;
}
