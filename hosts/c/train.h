// Makes up the papers of a train of any size, which agree. Each old wagon's load is split between
// two new wagons, each of which it shares with a neighbor.
#ifndef TRAIN_H
#define TRAIN_H
#include "made_up.h"

// By default, each old wagon has an invoice of its own, and they all have the same items and counts.
typedef struct {
  size_t wagons, items;
  bool has_one_invoice, has_one_item, has_varied_loads, is_bulk;
} Train;

static rail_check_WagonNote sealed_note(const char *prefix, size_t wagon, size_t lines, rail_check_TallySealList *tallied) {
  rail_check_WagonNote note = {numbered(prefix, wagon), NEW_LIST(lines + 1, rail_check_NoteLine), NEW_LIST(1, rail_check_Text)};
  note.seals.data[note.seals.size++] = numbered("S", wagon);
  PUSH(*tallied, rail_check_TallySeal, note.wagon, note.seals.data[0]);
  return note;
}

// The lists have room for one more line and one more document for each wagon.
static rail_check_Papers make_train(Train train) {
  size_t wagons = train.wagons, items = train.items;
  rail_check_Papers papers = {
    .invoices = NEW_LIST(2 * wagons, rail_check_Invoice),
    .packing_lists = NEW_LIST(2 * wagons, rail_check_PackingList),
    .old_notes = NEW_LIST(2 * wagons, rail_check_WagonNote),
    .tallies = NEW_LIST(1, rail_check_Tally),
    .new_notes = NEW_LIST(2 * wagons, rail_check_WagonNote),
  };
  rail_check_Tally tally = {
    .lines = NEW_LIST(wagons * (2 * items + 1), rail_check_TallyLine),
    .old_seals = NEW_LIST(wagons, rail_check_TallySeal),
    .new_seals = NEW_LIST(wagons, rail_check_TallySeal),
  };
  for (size_t wagon = 0; wagon < wagons; wagon++) {
    papers.old_notes.data[papers.old_notes.size++] = sealed_note("O", wagon, items, &tally.old_seals);
    papers.new_notes.data[papers.new_notes.size++] = sealed_note("N", wagon, 2 * items, &tally.new_seals);
  }

  uint64_t dice = 1;
  for (size_t wagon = 0; wagon < wagons; wagon++) {
    rail_check_Text invoice = numbered("INV", train.has_one_invoice ? 0 : wagon);
    rail_check_ItemLineList invoiced = NEW_LIST(items + 1, rail_check_ItemLine);
    rail_check_ItemLineList packed = NEW_LIST(items + 1, rail_check_ItemLine);
    rail_check_WagonNote *from = &papers.old_notes.data[wagon];
    for (size_t index = 0; index < items; index++) {
      rail_check_Text item = numbered("", train.has_one_item ? 0 : index);
      dice = dice * 48271 % 2147483647;
      int64_t sacks = 10 + (train.has_varied_loads ? dice : index) % 90;
      int64_t packages = train.is_bulk ? 0 : sacks, grams = sacks * 25000;
      PUSH(invoiced, rail_check_ItemLine, item, 2 * packages, 2 * grams);
      PUSH(packed, rail_check_ItemLine, item, 2 * packages, 2 * grams);
      PUSH(from->lines, rail_check_NoteLine, invoice, item, 2 * packages, 2 * grams);
      for (size_t half = 0; half < 2; half++) {
        rail_check_WagonNote *to = &papers.new_notes.data[(wagon + half) % wagons];
        PUSH(tally.lines, rail_check_TallyLine, invoice, item, from->wagon, to->wagon, packages, grams);
        PUSH(to->lines, rail_check_NoteLine, invoice, item, packages, grams);
      }
    }

    PUSH(papers.invoices, rail_check_Invoice, invoice, invoiced);
    PUSH(papers.packing_lists, rail_check_PackingList, invoice, packed);
  }

  papers.tallies.data[papers.tallies.size++] = tally;
  return papers;
}

#endif
