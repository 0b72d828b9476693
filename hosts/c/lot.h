// Makes up papers that agree, for a lot of many pieces. Each old wagon's load goes to its own new one.
#ifndef LOT_H
#define LOT_H
#include "made_up.h"

// A pallet, a carton or a parcel. Invoices are numbered from 0, in the order of their first pieces.
typedef struct { size_t invoice, item; int64_t packages, grams; } Piece;

typedef struct {
  size_t wagons, pieces;

  // The pieces are dealt to the wagons in turn, and `index` is the position of one in its wagon.
  Piece (*piece)(size_t number, size_t index);

  // The kinds of document that list each piece. The others give totals, so they need few cargoes.
  unsigned listed_on;

  bool is_sealed;
} Lot;

#define ON(kind) (1u << rail_check_Kind_##kind)
#define ON_ALL (~0u)

static bool is_same(rail_check_Text a, rail_check_Text b) {
  return a.size == b.size && memcmp(a.data, b.data, a.size) == 0;
}

#define APPEND(list, ...) \
  do { \
    if (((list).size & ((list).size - 1)) == 0) (list).data = realloc((list).data, (2 * (list).size + 1) * sizeof *(list).data); \
    if (!(list).data) abort(); \
    (list).data[(list).size] = __VA_ARGS__; \
    (list).size++; \
  } while (0)

// Appends `line`, or adds it to the `other` line of its cargo if the document gives totals.
#define ENTER(list, kind, type, is_its_total, ...) \
  do { \
    type line = {__VA_ARGS__, piece.packages, piece.grams}, *total = NULL; \
    for (size_t at = 0; !(lot.listed_on & ON(kind)) && at < (list).size; at++) { \
      type *other = &(list).data[at]; \
      if (is_same(other->item, line.item) && (is_its_total)) total = other; \
    } \
    if (!total) APPEND(list, line); \
    else total->packages += line.packages, total->grams += line.grams; \
  } while (0)

static void add_wagon(Lot lot, rail_check_WagonNoteList *notes, rail_check_TallySealList *tallied, const char *wagon, const char *seal) {
  rail_check_WagonNote note = {.wagon = numbered(wagon, notes->size)};
  if (lot.is_sealed) {
    APPEND(note.seals, numbered(seal, notes->size));
    APPEND(*tallied, (rail_check_TallySeal){note.wagon, note.seals.data[0]});
  }

  APPEND(*notes, note);
}

static rail_check_Papers make_lot(Lot lot) {
  rail_check_Papers papers = {0};
  rail_check_Tally tally = {0};
  for (size_t wagon = 0; wagon < lot.wagons; wagon++) {
    add_wagon(lot, &papers.old_notes, &tally.old_seals, "O", "S");
    add_wagon(lot, &papers.new_notes, &tally.new_seals, "N", "T");
  }

  for (size_t number = 0; number < lot.pieces; number++) {
    Piece piece = lot.piece(number, number / lot.wagons);
    rail_check_Text invoice = numbered("INV", piece.invoice), item = numbered("", piece.item);
    if (piece.invoice == papers.invoices.size) {
      APPEND(papers.invoices, (rail_check_Invoice){.number = invoice});
      APPEND(papers.packing_lists, (rail_check_PackingList){.invoice = invoice});
    }

    rail_check_WagonNote *from = &papers.old_notes.data[number % lot.wagons], *to = &papers.new_notes.data[number % lot.wagons];
    ENTER(papers.invoices.data[piece.invoice].lines, invoice, rail_check_ItemLine, true, item);
    ENTER(papers.packing_lists.data[piece.invoice].lines, packing_list, rail_check_ItemLine, true, item);
    ENTER(from->lines, old_note, rail_check_NoteLine, is_same(other->invoice, invoice), invoice, item);
    ENTER(tally.lines, tally, rail_check_TallyLine, is_same(other->invoice, invoice) && is_same(other->new_wagon, to->wagon),
          invoice, item, from->wagon, to->wagon);
    ENTER(to->lines, new_note, rail_check_NoteLine, is_same(other->invoice, invoice), invoice, item);
  }

  APPEND(papers.tallies, tally);
  return papers;
}

#endif
