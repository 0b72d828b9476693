// Tests that one fault in the papers of a long invoice doesn't make the search pair each line with
// each other item, or with each wagon.
//
// Usage: long_invoice slips | documents. Together they take about a minute, so each has its own script.
#include "made_up.h"

enum { heap_per_line = 50000 };

// How many times as long a call may take as it does when the papers agree.
enum { max_slowdown = 35 };

// What each kind of document has for one wagon. The count and the weight are those of one line, and
// each item is heavier than that by its own number of kilograms, up to `spread`.
typedef struct { size_t items, lines_per_item; int64_t packages, grams, spread; } Goods;

// Adds one document of each kind, for a wagon with an invoice and items of its own.
static void add_goods(rail_check_Papers *papers, Goods goods, size_t number) {
  size_t at = papers->invoices.size;
  add_invoice(papers, number);
  add_wagons(papers, number);
  add_tally(papers);
  for (size_t line = 0; line < goods.items * goods.lines_per_item; line++) {
    size_t index = line % goods.items;
    int64_t grams = goods.grams + 1000 * (index % (goods.spread + 1));
    write_move(papers, (Move){at, at, at, numbered("", number * goods.items + index), goods.packages, grams}, ON_ALL, 0);
  }
}

// Returns papers that agree, for the one wagon with the number 1.
static rail_check_Papers make_papers(Goods goods) {
  rail_check_Papers papers = {0};
  add_goods(&papers, goods, 1);
  return papers;
}

static Outcome check_goods(const char *name, const rail_check_Papers *papers, Goods goods) {
  return check(name, papers, goods.items * goods.lines_per_item * heap_per_line);
}

// A busy machine's speed drifts even in CPU time, so the papers that agree are timed just before and just after.
static Outcome check_quickly(const char *name, const rail_check_Papers *faulty, const rail_check_Papers *honest, Goods goods) {
  Outcome before = check_goods("papers that agree", honest, goods);
  Outcome outcome = check_goods(name, faulty, goods);
  Outcome after = check_goods("papers that agree", honest, goods);
  double slowdown = outcome.seconds / ((before.seconds + after.seconds) / 2);
  printf("The fault took %.0f times as long.\n", slowdown);
  EXPECT(slowdown <= max_slowdown);
  return outcome;
}

// These are small parts that share their packages with others.
static void test_typo_among_light_lines(void) {
  Goods goods = {.items = 1000, .lines_per_item = 2, .packages = 0, .grams = 100};
  rail_check_Papers papers = make_papers(goods);
  papers.new_notes.data[0].wagon = numbered("N", 7);
  EXPECT(check_goods("a mistyped wagon above light lines", &papers, goods).corrections == 1);
}

static void test_typo_above_many_items(void) {
  Goods goods = {.items = 40000, .lines_per_item = 1, .packages = 2, .grams = 50000};
  rail_check_Papers honest = make_papers(goods), papers = make_papers(goods);
  papers.packing_lists.data[0].invoice = numbered("INV", 7);
  EXPECT(check_quickly("a mistyped invoice number", &papers, &honest, goods).corrections == 1);
}

// Half of each item goes to a second wagon, whose note is missing.
static void test_split_of_light_lines(void) {
  Goods goods = {.items = 2000, .lines_per_item = 2, .packages = 0, .grams = 100};
  rail_check_Papers papers = make_papers(goods);
  rail_check_TallyLineList moves = papers.tallies.data[0].lines;
  for (size_t line = goods.items; line < moves.size; line++) moves.data[line].new_wagon = numbered("N", 2);
  papers.new_notes.data[0].lines.size = goods.items;
  EXPECT(check_goods("a split with a note missing", &papers, goods).corrections == goods.items);
}

// Half of the wagons are too heavy on the tally, and the rest on the new note. Their light lines
// could leave without harm, but no other wagon has their cargo.
static void test_many_misweighed_wagons(void) {
  enum { wagons = 20000 };
  Goods load = {.items = 2, .lines_per_item = 2, .packages = 0, .grams = 100}, train = load;
  train.items *= wagons;
  rail_check_Papers honest = {0}, papers = {0};
  for (size_t wagon = 0; wagon < wagons; wagon++) {
    add_goods(&honest, load, wagon);
    add_goods(&papers, load, wagon);
  }

  for (size_t wagon = 0; wagon < wagons; wagon += 2) {
    papers.tallies.data[wagon].lines.data[0].grams = 100000;
    papers.new_notes.data[wagon + 1].lines.data[0].grams = 100000;
  }

  EXPECT(check_quickly("many misweighed wagons", &papers, &honest, train).corrections == wagons);
}

typedef enum { left_out, passed_twice, mistyped_heading } Fault;

static const char *const fault_names[] = {"left out", "passed twice", "with a mistyped heading"};
static const char *const kind_names[] = {"invoice", "packing list", "old note", "tally", "new note"};

#define SET_COPIES(list, copies) do { APPEND(list, (list).data[0]); (list).size = (copies); } while (0)

static void spoil(rail_check_Papers *papers, rail_check_Kind kind, Fault fault) {
  size_t copies = fault == left_out ? 0 : fault == passed_twice ? 2 : 1;
  switch (kind) {
  case rail_check_Kind_invoice: SET_COPIES(papers->invoices, copies); break;
  case rail_check_Kind_packing_list: SET_COPIES(papers->packing_lists, copies); break;
  case rail_check_Kind_old_note: SET_COPIES(papers->old_notes, copies); break;
  case rail_check_Kind_tally: SET_COPIES(papers->tallies, copies); break;
  case rail_check_Kind_new_note: SET_COPIES(papers->new_notes, copies); break;
  }

  if (fault != mistyped_heading) return;
  rail_check_Text typo = numbered("X", 7);
  switch (kind) {
  case rail_check_Kind_invoice: papers->invoices.data[0].number = typo; break;
  case rail_check_Kind_packing_list: papers->packing_lists.data[0].invoice = typo; break;
  case rail_check_Kind_old_note: papers->old_notes.data[0].wagon = typo; break;
  case rail_check_Kind_new_note: papers->new_notes.data[0].wagon = typo; break;
  }
}

// Tries some faults that touch every line of a document, in each kind of document.
static void test_faults(Fault first, Fault last, Goods goods) {
  rail_check_Papers honest = make_papers(goods);
  for (Fault fault = first; fault <= last; fault++) {
    for (rail_check_Kind kind = rail_check_Kind_invoice; kind <= rail_check_Kind_new_note; kind++) {
      if (fault == mistyped_heading && kind == rail_check_Kind_tally) continue;  // It has no heading.
      rail_check_Papers papers = make_papers(goods);
      spoil(&papers, kind, fault);
      char name[64];
      snprintf(name, sizeof name, "%s %s", kind_names[kind], fault_names[fault]);
      check_quickly(name, &papers, &honest, goods);
    }
  }
}

static void test_each_fault(Goods goods) { test_faults(left_out, mistyped_heading, goods); }

static void test_doubling(Goods goods) { test_faults(passed_twice, passed_twice, goods); }

static void test_slips(void) {
  test_typo_among_light_lines();
  test_typo_above_many_items();
  test_split_of_light_lines();
  test_many_misweighed_wagons();
}

static void test_documents(void) {
  test_each_fault((Goods){.items = 16000, .lines_per_item = 1, .packages = 2, .grams = 50000});
  test_each_fault((Goods){.items = 8000, .lines_per_item = 1, .packages = 0, .grams = 100});
  test_each_fault((Goods){.items = 4000, .lines_per_item = 2, .packages = 0, .grams = 100});

  // Doubling these puts some or all of them beyond the tolerance.
  test_doubling((Goods){.items = 16000, .lines_per_item = 1, .packages = 0, .spread = 40});
  test_doubling((Goods){.items = 8000, .lines_per_item = 2, .packages = 0, .grams = 11000, .spread = 9});
}

int main(int argc, char **argv) {
  const char *group = argc == 2 ? argv[1] : "";
  if (strcmp(group, "slips") == 0) {
    test_slips();
  } else if (strcmp(group, "documents") == 0) {
    test_documents();
  } else {
    puts("Usage: long_invoice slips | documents");
    return 2;
  }

  puts("The long invoices passed.");
}
