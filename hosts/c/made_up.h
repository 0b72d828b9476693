// Makes up papers of any size. A test adds documents, and then writes moves of cargo on them.
// Nothing here is freed, since the process ends after its checks.
#ifndef MADE_UP_H
#define MADE_UP_H
#include "testing.h"

// A list's `capacity` has to stay 0, since the library would take any other to mean that the memory
// is its own. So the room goes by the size: it doubles each time that the size is a power of two.
static inline void *with_room_for_one(void *items, size_t count, size_t item_size) {
  bool is_zero_or_power_of_two = (count & (count - 1)) == 0;
  if (is_zero_or_power_of_two) items = realloc(items, (count == 0 ? 1 : 2 * count) * item_size);
  EXPECT(items != NULL);
  return items;
}

// Adds a value or a braced initializer to a list that only APPEND has grown. The value may be one of
// the list's own. The list may move, so pointers into it don't last.
#define APPEND(list, ...) \
  do { \
    __typeof__(*(list).data) appended = __VA_ARGS__; \
    (list).data = with_room_for_one((list).data, (list).size, sizeof appended); \
    (list).data[(list).size++] = appended; \
  } while (0)

static inline rail_check_Text numbered(const char *prefix, size_t number) {
  enum { room = 32 };
  char *text = malloc(room);
  EXPECT(text != NULL);
  snprintf(text, room, "%s%07zu", prefix, number);
  return (rail_check_Text){text, strlen(text), 0};
}

// Adds an invoice and its packing list.
static inline void add_invoice(rail_check_Papers *papers, size_t number) {
  rail_check_Text text = numbered("INV", number);
  APPEND(papers->invoices, {.number = text});
  APPEND(papers->packing_lists, {.invoice = text});
}

// Adds the notes of an old wagon and a new one.
static inline void add_wagons(rail_check_Papers *papers, size_t number) {
  APPEND(papers->old_notes, {.wagon = numbered("O", number)});
  APPEND(papers->new_notes, {.wagon = numbered("N", number)});
}

// Seals and moves are written on the last tally that was added.
static inline void add_tally(rail_check_Papers *papers) { APPEND(papers->tallies, (rail_check_Tally){0}); }

static inline rail_check_Tally *last_tally(rail_check_Papers *papers) { return &papers->tallies.data[papers->tallies.size - 1]; }

static inline void seal_each(rail_check_WagonNoteList notes, rail_check_TallySealList *tallied, const char *prefix) {
  for (size_t at = 0; at < notes.size; at++) {
    rail_check_Text seal = numbered(prefix, at);
    APPEND(notes.data[at].seals, seal);
    APPEND(*tallied, {notes.data[at].wagon, seal});
  }
}

// Gives each wagon one seal, on both its note and the tally.
static inline void seal_wagons(rail_check_Papers *papers, const char *old_prefix, const char *new_prefix) {
  seal_each(papers->old_notes, &last_tally(papers)->old_seals, old_prefix);
  seal_each(papers->new_notes, &last_tally(papers)->new_seals, new_prefix);
}

// Some of one cargo, going from an old wagon to a new one. The first three are the positions of its documents.
typedef struct {
  size_t invoice, from, to;
  rail_check_Text item;
  int64_t packages, grams;
} Move;

// A set of kinds of document, such as `ON(invoice) | ON(tally)`.
typedef unsigned Kinds;
#define ON(kind) (1u << rail_check_Kind_##kind)
#define ON_ALL (~0u)

static inline bool is_same(rail_check_Text a, rail_check_Text b) {
  return a.size == b.size && memcmp(a.data, b.data, a.size) == 0;
}

// Each of these adds a line. On a document that gives totals, it's added to the line with the same texts, if there is one.
static inline void write_item(rail_check_ItemLineList *lines, rail_check_ItemLine line, bool gives_totals) {
  for (size_t at = 0; gives_totals && at < lines->size; at++) {
    rail_check_ItemLine *total = &lines->data[at];
    if (!is_same(total->item, line.item)) continue;
    total->packages += line.packages, total->grams += line.grams;
    return;
  }

  APPEND(*lines, line);
}

static inline void write_load(rail_check_NoteLineList *lines, rail_check_NoteLine line, bool gives_totals) {
  for (size_t at = 0; gives_totals && at < lines->size; at++) {
    rail_check_NoteLine *total = &lines->data[at];
    if (!is_same(total->invoice, line.invoice) || !is_same(total->item, line.item)) continue;
    total->packages += line.packages, total->grams += line.grams;
    return;
  }

  APPEND(*lines, line);
}

static inline void write_tallied(rail_check_TallyLineList *lines, rail_check_TallyLine line, bool gives_totals) {
  for (size_t at = 0; gives_totals && at < lines->size; at++) {
    rail_check_TallyLine *total = &lines->data[at];
    if (!is_same(total->invoice, line.invoice) || !is_same(total->item, line.item)) continue;
    if (!is_same(total->old_wagon, line.old_wagon) || !is_same(total->new_wagon, line.new_wagon)) continue;
    total->packages += line.packages, total->grams += line.grams;
    return;
  }

  APPEND(*lines, line);
}

// Gives the move a line of its own on the kinds that are `listed`, and adds it to a total on those that are
// `totaled`. A total is found by looking through its document, so those need few cargoes.
static inline void write_move(rail_check_Papers *papers, Move move, Kinds listed, Kinds totaled) {
  rail_check_Invoice *invoice = &papers->invoices.data[move.invoice];
  rail_check_PackingList *packing = &papers->packing_lists.data[move.invoice];
  rail_check_WagonNote *from = &papers->old_notes.data[move.from], *to = &papers->new_notes.data[move.to];
  rail_check_ItemLine item = {move.item, move.packages, move.grams};
  rail_check_NoteLine load = {invoice->number, move.item, move.packages, move.grams};
  rail_check_TallyLine tallied = {invoice->number, move.item, from->wagon, to->wagon, move.packages, move.grams};

  Kinds kinds = listed | totaled;
  if (kinds & ON(invoice)) write_item(&invoice->lines, item, totaled & ON(invoice));
  if (kinds & ON(packing_list)) write_item(&packing->lines, item, totaled & ON(packing_list));
  if (kinds & ON(old_note)) write_load(&from->lines, load, totaled & ON(old_note));
  if (kinds & ON(tally)) write_tallied(&last_tally(papers)->lines, tallied, totaled & ON(tally));
  if (kinds & ON(new_note)) write_load(&to->lines, load, totaled & ON(new_note));
}

#endif
