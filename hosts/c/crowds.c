// Tests that a call stays quick and small where a great many lines fit each other.
#include "made_up.h"

// A pallet, a carton or a parcel. Invoices are numbered from 0, in the order of their first pieces.
typedef struct { size_t invoice, item; int64_t packages, grams; } Piece;

typedef struct {
  size_t wagons, pieces;

  // The pieces are dealt to the wagons in turn, and `index` is the position of one in its wagon.
  Piece (*piece)(size_t number, size_t index);

  // The kinds of document that list each piece. The others give totals.
  Kinds listed_on;

  bool is_sealed;
} Lot;

// Returns papers that agree. Each old wagon's load goes to its own new one.
static rail_check_Papers make_lot(Lot lot) {
  rail_check_Papers papers = {0};
  add_tally(&papers);
  for (size_t wagon = 0; wagon < lot.wagons; wagon++) add_wagons(&papers, wagon);
  if (lot.is_sealed) seal_wagons(&papers, "S", "T");

  for (size_t number = 0; number < lot.pieces; number++) {
    Piece piece = lot.piece(number, number / lot.wagons);
    if (piece.invoice == papers.invoices.size) add_invoice(&papers, piece.invoice);
    size_t wagon = number % lot.wagons;
    Move move = {piece.invoice, wagon, wagon, numbered("", piece.item), piece.packages, piece.grams};
    write_move(&papers, move, lot.listed_on, ~lot.listed_on);
  }

  return papers;
}

// This is in CPU time. It leaves room for a slow machine, but not for trying every pair of lines.
enum { max_seconds = 15 };

#define MB(n) ((size_t)(n) * 1000000)

static Outcome check_quickly(const char *name, const rail_check_Papers *papers, size_t heap_limit) {
  Outcome outcome = check(name, papers, heap_limit);
  EXPECT(outcome.seconds <= max_seconds);
  return outcome;
}

static bool has(Outcome found, Outcome wanted) {
  return found.discrepancies == wanted.discrepancies && found.retypings == wanted.retypings && found.swaps == wanted.swaps &&
         found.strikes == wanted.strikes && found.additions == wanted.additions && found.is_marked == wanted.is_marked;
}

#define PIECE(name, ...) \
  static Piece name(size_t number, size_t index) { (void)number, (void)index; return (Piece){__VA_ARGS__}; }

PIECE(pallet, .packages = 10 + index % 3, .grams = 25000 * (10 + index % 3))
PIECE(parcel, .invoice = number, .packages = 1, .grams = 1000)
PIECE(carton, .packages = 10 + (index % 2 || number == 1), .grams = 500 * (10 + (index % 2 || number == 1)))
PIECE(varied_item, .item = number, .packages = 1 + index % 2, .grams = 1000 * (number % 7))
PIECE(bale, .packages = 10 + number % 3, .grams = 100000 * (1 + number % 7))
PIECE(tea_or_rice, .item = index % 2, .packages = 1, .grams = 1000 * (100 + number * 37 % 800))
PIECE(one_or_two, .invoice = number, .packages = 1 + number % 2, .grams = 1000)
PIECE(boxed_part, .item = number, .packages = 1, .grams = 1000 * (30 + number % 100))
PIECE(loose_part, .item = number, .packages = 0, .grams = 1000 * (30 + number % 100))

static void mistype_a_seal(rail_check_Papers *papers) { papers->old_notes.data[0].seals.data[0] = numbered("SX", 0); }

static rail_check_Papers pallets_with_typos(size_t typos) {
  rail_check_Papers papers = make_lot((Lot){70, 70 * 140, pallet, ON(new_note), false});
  for (size_t wagon = 0; wagon < typos; wagon++) papers.new_notes.data[wagon].lines.data[0].packages = wagon % 2 ? 9 : 11;
  return papers;
}

static void test_a_typo_in_each_wagon(void) {
  rail_check_Papers papers = pallets_with_typos(70);
  EXPECT(has(check_quickly("a typo in each wagon", &papers, MB(1000)), (Outcome){.discrepancies = 70, .is_marked = true}));

  APPEND(papers.tallies.data[0].old_seals, {papers.old_notes.data[0].wagon, numbered("S", 1)});
  APPEND(papers.old_notes.data[0].seals, numbered("SX", 1));
  Outcome outcome = check_quickly("the same with a mistyped seal", &papers, MB(1000));
  EXPECT(has(outcome, (Outcome){.discrepancies = 72, .retypings = 2, .is_marked = true}));
}

static void test_a_few_typos(size_t typos, Outcome wanted) {
  rail_check_Papers papers = pallets_with_typos(typos);
  EXPECT(has(check_quickly("a typo in a few wagons", &papers, MB(1000)), wanted));
}

// Each of some lines in one wagon could give a package to each of some in the other.
static void test_the_limit(size_t givers, size_t takers, Outcome wanted) {
  rail_check_Papers papers = make_lot((Lot){2, 20000, pallet, ON(new_note), false});
  for (size_t wagon = 0; wagon < 2; wagon++) {
    rail_check_NoteLineList *lines = &papers.new_notes.data[wagon].lines;
    rail_check_NoteLine rest = papers.old_notes.data[wagon].lines.data[0], one = rest;
    one.packages = wagon == 0 ? 2 : 1, one.grams = 0;
    lines->size = wagon == 0 ? givers : takers;
    for (size_t line = 0; line < lines->size; line++) lines->data[line] = one;
    rest.packages += (wagon == 0 ? 1 : -1) - one.packages * (int64_t)lines->size;
    APPEND(*lines, rest);
  }

  EXPECT(has(check_quickly("swaps at the limit", &papers, MB(1000)), wanted));
}

static void expect_a_flood(const char *name, rail_check_Papers papers) {
  Outcome outcome = check_quickly(name, &papers, MB(1000));
  EXPECT(outcome.is_marked && outcome.swaps == 0);
}

// Each of these would have millions of swaps, of one form or another.
static void test_any_flood(void) {
  rail_check_Papers papers = make_lot((Lot){70, 70 * 140, tea_or_rice, ON(new_note), false});
  for (size_t wagon = 0; wagon < 70; wagon++) papers.new_notes.data[wagon].lines.data[wagon % 2].item = numbered("", 1 - wagon % 2);
  expect_a_flood("a wrong item in each wagon", papers);

  papers = make_lot((Lot){72, 72 * 140, bale, ON(old_note), false});
  for (size_t wagon = 0; wagon < 72; wagon++) {
    papers.tallies.data[0].lines.data[wagon].grams += wagon % 2 ? 400000 : -400000;
    papers.new_notes.data[wagon].lines.data[0].grams += wagon % 2 ? 400000 : -400000;
  }
  expect_a_flood("a wrong weight in each wagon", papers);

  papers = make_lot((Lot){2, 10000, parcel, ON_ALL, true});
  SWAP(papers.new_notes.data[0].wagon, papers.new_notes.data[1].wagon);
  papers.new_notes.data[0].lines.data[0].packages = 2;
  expect_a_flood("swapped wagons that a wrong count holds back", papers);

  papers = make_lot((Lot){2, 10000, one_or_two, ON_ALL, false});
  for (size_t list = 0; list < 10000; list++) papers.packing_lists.data[list].invoice = numbered("INV", (list + 1) % 10000);
  expect_a_flood("packing lists that each have the next one's number", papers);

  papers = make_lot((Lot){2, 10000, parcel, ON_ALL, false});
  rail_check_WagonNote *notes = papers.new_notes.data;
  papers.new_notes = (rail_check_WagonNoteList){0};
  for (size_t at = 0; at < 10000; at++) {
    APPEND(papers.new_notes, {.wagon = notes[1 - at % 2].wagon, .lines = {&notes[at % 2].lines.data[at / 2], 1, 0}});
  }
  expect_a_flood("a note for each parcel, with the other wagon", papers);
}

static void test_swapped_wagons_and_a_seal(void) {
  rail_check_Papers papers = make_lot((Lot){2, 20000, parcel, ON_ALL, true});
  SWAP(papers.new_notes.data[0].wagon, papers.new_notes.data[1].wagon);
  mistype_a_seal(&papers);
  Outcome outcome = check_quickly("swapped wagons and a mistyped seal", &papers, MB(1000));
  EXPECT(has(outcome, (Outcome){.discrepancies = 40006, .swaps = 1, .retypings = 2}));
}

static void test_swapped_totals(void) {
  rail_check_Papers papers = make_lot((Lot){2, 20000, carton, ON(new_note), false});
  rail_check_TallyLine *moves = papers.tallies.data[0].lines.data;
  SWAP(moves[0].packages, moves[1].packages);
  EXPECT(has(check_quickly("swapped counts on the tally", &papers, MB(500)), (Outcome){.discrepancies = 4, .swaps = 2}));
}

// Every line of one wagon fits many of the other, but the swap of the headings beats those pairs,
// whatever else is wrong.
static void test_swapped_wagons_and_any_slip(Lot lot) {
  static const char *const names[] = {"a seal", "an invoice's count", "a third wagon's weight", "a third wagon's invoice"};
  for (int slip = 0; slip < 4; slip++) {
    rail_check_Papers papers = make_lot(lot);
    rail_check_WagonNote *notes = slip % 2 ? papers.new_notes.data : papers.old_notes.data;
    SWAP(notes[0].wagon, notes[1].wagon);
    switch (slip) {
    case 0: papers.new_notes.data[0].seals.data[0] = numbered("TX", 0); break;
    case 1: papers.invoices.data[0].lines.data[0].packages += 9; break;
    case 2: notes[2].lines.data[0].grams += 9000000; break;
    case 3: notes[2].lines.data[0].invoice = numbered("X", 0); break;
    }

    printf("swapped wagons and ");
    Outcome outcome = check_quickly(names[slip], &papers, MB(500));
    EXPECT(outcome.swaps == 1 && outcome.retypings == (slip == 0 ? 2 : 1));
  }
}

// The same for the swap of two totals on the tally, whichever notes list the pieces.
static void test_any_swapped_totals(Lot lot) {
  const Kinds listings[] = {ON(old_note), ON(new_note), ~ON(tally)};
  for (int listing = 0; listing < 3; listing++) {
    lot.listed_on = listings[listing];
    rail_check_Papers papers = make_lot(lot);
    rail_check_TallyLine *moves = papers.tallies.data[0].lines.data;
    SWAP(moves[0].packages, moves[1].packages);
    Outcome outcome = check_quickly("swapped totals", &papers, MB(200));
    EXPECT(has(outcome, (Outcome){.discrepancies = 4, .swaps = 2}));
  }
}

static double seconds_with_list_twice(const char *name, Lot lot) {
  rail_check_Papers papers = make_lot(lot);
  APPEND(papers.packing_lists, papers.packing_lists.data[0]);
  Outcome outcome = check(name, &papers, MB(2000));
  size_t per_item = lot.piece(0, 0).packages == 0 ? 4 : 6;
  EXPECT(has(outcome, (Outcome){.discrepancies = per_item * lot.pieces, .strikes = 1}));
  return outcome.seconds;
}

static void test_uncounted_list_twice(void) {
  double counted = seconds_with_list_twice("a packing list twice", (Lot){70, 48000, boxed_part, ON_ALL, false});
  double uncounted = seconds_with_list_twice("the same with counts of 0", (Lot){70, 48000, loose_part, ON_ALL, false});
  EXPECT(uncounted <= 3 * counted);
}

int main(void) {
  test_a_typo_in_each_wagon();
  test_a_few_typos(2, (Outcome){.discrepancies = 2, .swaps = 8740});
  test_a_few_typos(6, (Outcome){.discrepancies = 6, .swaps = 78660});
  test_a_few_typos(8, (Outcome){.discrepancies = 8, .is_marked = true});
  test_the_limit(400, 250, (Outcome){.discrepancies = 2, .swaps = 100000});
  test_the_limit(9091, 11, (Outcome){.discrepancies = 2, .is_marked = true});  // That's 100,001.
  test_any_flood();
  test_swapped_wagons_and_a_seal();
  test_swapped_totals();
  test_swapped_wagons_and_any_slip((Lot){3, 12000, parcel, ON_ALL, true});
  test_swapped_wagons_and_any_slip((Lot){3, 12000, varied_item, ON_ALL, true});
  test_any_swapped_totals((Lot){.wagons = 2, .pieces = 20000, .piece = carton});
  test_any_swapped_totals((Lot){.wagons = 2, .pieces = 20000, .piece = bale});
  test_uncounted_list_twice();
  puts("The crowds passed.");
}
