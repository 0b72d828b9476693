// Times trains that have the same slip in every wagon.
//
// Usage: slips WAGONS ITEMS_PER_WAGON MAX_SECONDS [TRAIN [SLIP]]. It tries every slip on every train,
// or just those with these numbers, and fails if a call takes longer than that in CPU time.
#include "train.h"

static const struct { const char *name; Train train; } trains[] = {
  {"like invoices", {0}},
  {"varied invoices", {.has_varied_loads = true}},
  {"varied invoices in bulk", {.has_varied_loads = true, .is_bulk = true}},
  {"one invoice in like wagons", {.has_one_invoice = true}},
  {"one invoice in varied wagons", {.has_one_invoice = true, .has_varied_loads = true}},
  {"one item", {.has_one_invoice = true, .has_one_item = true, .has_varied_loads = true}},
};

typedef enum {
  swapped_wagons, swapped_invoices, swapped_seals, swapped_tally_wagons, swapped_items, swapped_counts,
  swapped_weights, weights_swapped_across, swapped_amounts, note_twice, line_twice, tally_line_twice,
  line_left_out, tally_line_left_out, invoice_line_left_out, slip_count
} Slip;

static const char *const slip_names[] = {
  "swapped wagons", "swapped invoices", "swapped seals", "wagons swapped on the tally", "swapped items", "swapped counts",
  "swapped weights", "weights swapped between wagons", "swapped counts and weights", "a note twice", "a line twice",
  "a tally line twice", "a line left out", "a tally line left out", "an invoice line left out",
};

// Makes a slip in a new wagon, or between it and the one half a train away.
static void spoil(rail_check_Papers *papers, Train train, Slip slip, size_t wagon) {
  size_t half = train.wagons / 2, mate = wagon < half ? wagon + half : wagon;
  size_t at = wagon % train.items, next = (at + 1) % train.items;
  rail_check_WagonNote *note = &papers->new_notes.data[wagon], *other = &papers->new_notes.data[mate];
  rail_check_NoteLine *lines = note->lines.data;
  rail_check_Invoice *invoice = &papers->invoices.data[wagon];
  rail_check_TallyLineList *moves = &papers->tallies.data[0].lines;
  rail_check_TallyLine *move = &moves->data[2 * (train.items * wagon + at)];
  rail_check_TallyLine *far_move = wagon < half ? &moves->data[2 * (train.items * mate + next)] : move;

  switch (slip) {
  case swapped_wagons: SWAP(note->wagon, other->wagon); break;
  case swapped_invoices: SWAP(invoice->number, papers->invoices.data[mate].number); break;
  case swapped_seals: SWAP(note->seals, other->seals); break;
  case swapped_tally_wagons: SWAP(move->new_wagon, far_move->new_wagon); break;
  case swapped_items: SWAP(lines[at].item, lines[next].item); break;
  case swapped_counts: SWAP(lines[at].packages, lines[next].packages); break;
  case swapped_weights: SWAP(lines[at].grams, lines[next].grams); break;
  case weights_swapped_across: SWAP(move->grams, far_move->grams); break;
  case swapped_amounts:
    SWAP(move->packages, far_move->packages);
    SWAP(move->grams, far_move->grams);
    break;
  case note_twice: APPEND(papers->new_notes, *note); break;
  case line_twice: APPEND(note->lines, lines[at]); break;
  case tally_line_twice: APPEND(*moves, *move); break;
  case line_left_out: lines[at] = lines[--note->lines.size]; break;
  case tally_line_left_out: *move = moves->data[--moves->size]; break;
  case invoice_line_left_out: invoice->lines.data[at] = invoice->lines.data[--invoice->lines.size]; break;
  case slip_count: abort();
  }
}

static void test_slip(Train train, Slip slip, double max_seconds) {
  rail_check_Papers papers = make_train(train);
  for (size_t wagon = train.wagons; wagon-- > 0;) spoil(&papers, train, slip, wagon);
  EXPECT(check(slip_names[slip], &papers, no_heap).seconds <= max_seconds);
}

int main(int argc, char **argv) {
  if (argc < 4) {
    puts("Usage: slips WAGONS ITEMS_PER_WAGON MAX_SECONDS [TRAIN [SLIP]]");
    return 2;
  }

  for (int number = 0; number < (int)(sizeof trains / sizeof *trains); number++) {
    for (int slip = 0; slip < slip_count; slip++) {
      if ((argc > 4 && atoi(argv[4]) != number) || (argc > 5 && atoi(argv[5]) != slip)) continue;
      Train train = trains[number].train;
      train.wagons = strtoul(argv[1], NULL, 10);
      train.items = strtoul(argv[2], NULL, 10);
      printf("%d %d, %s, ", number, slip, trains[number].name);
      test_slip(train, slip, atof(argv[3]));
    }
  }

  puts("The slips passed.");
}
