// Makes up the papers of a train of any size, which agree. Each old wagon's load is split between
// two new wagons, each of which it shares with a neighbor.
#ifndef TRAIN_H
#define TRAIN_H
#include "made_up.h"

// By default, each old wagon has an invoice of its own, and they all have the same items and counts.
typedef struct {
  size_t wagons, items;
  bool has_one_invoice, has_one_item, has_varied_loads, is_bulk;
} Train;

static rail_check_Papers make_train(Train train) {
  rail_check_Papers papers = {0};
  add_tally(&papers);
  for (size_t wagon = 0; wagon < train.wagons; wagon++) {
    add_invoice(&papers, train.has_one_invoice ? 0 : wagon);
    add_wagons(&papers, wagon);
  }
  seal_wagons(&papers, "S", "S");

  uint64_t dice = 1;
  for (size_t wagon = 0; wagon < train.wagons; wagon++) {
    for (size_t index = 0; index < train.items; index++) {
      rail_check_Text item = numbered("", train.has_one_item ? 0 : index);
      dice = dice * 48271 % 2147483647;
      int64_t sacks = 10 + (train.has_varied_loads ? dice : index) % 90;
      int64_t packages = train.is_bulk ? 0 : sacks, grams = sacks * 25000;

      Move whole = {wagon, wagon, wagon, item, 2 * packages, 2 * grams};
      write_move(&papers, whole, ON(invoice) | ON(packing_list) | ON(old_note), 0);
      for (size_t to = wagon; to <= wagon + 1; to++) {
        Move half = {wagon, wagon, to % train.wagons, item, packages, grams};
        write_move(&papers, half, ON(tally) | ON(new_note), 0);
      }
    }
  }

  return papers;
}

#endif
