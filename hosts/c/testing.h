// What the C tests share: a way to fail, and a way to time a call and sum up its report.
// declarant.c and sample.h don't use it, so that they can be copied by themselves.
#ifndef TESTING_H
#define TESTING_H
#include <stdio.h>
#include <stdlib.h>
#include <string.h>
#include <time.h>
#include "rail_check.h"

// Ends the process at the first failure, since what follows may rely on the condition.
#define EXPECT(condition) \
  do { \
    if (!(condition)) { \
      printf("%s:%d: failed: %s\n", __FILE__, __LINE__, #condition); \
      exit(1); \
    } \
  } while (0)

#define SWAP(a, b) do { __typeof__(a) held = a; a = b; b = held; } while (0)

// Checks the papers as the sample caller does, and returns the seconds that it took. They're CPU
// time, so other work on the machine matters little. The heap may be NULL.
static inline double time_call(const rail_check_Papers *papers, rail_check_Heap *heap, rail_check_ReportOrRefusal *result) {
  enum { tolerance_grams = 20000, tolerance_share = 50, step_grams = 1000 };
  clock_t start = clock();
  if (rail_check_TRY(heap, *result = rail_check_reconcile(papers, tolerance_grams, tolerance_share, step_grams)) != rail_check_RETURNED) {
    printf("The check stopped: %s\n", rail_check_stopped());
    exit(1);
  }

  return (double)(clock() - start) / CLOCKS_PER_SEC;
}

// How long a call took, and what its report has. `is_marked` says that it had too many swaps.
typedef struct {
  double seconds;
  size_t discrepancies, corrections, retypings, swaps, strikes, additions;
  bool is_marked;
} Outcome;

// In place of a limit on the heap, this makes the call without one, so that it uses malloc.
enum { no_heap = 0 };

// Prints and returns the outcome. The call has to give a report, within `heap_limit` bytes.
static inline Outcome check(const char *name, const rail_check_Papers *papers, size_t heap_limit) {
  rail_check_Heap heap = {.limit = heap_limit};
  rail_check_ReportOrRefusal result;
  printf("%s: ", name);
  Outcome outcome = {.seconds = time_call(papers, heap_limit == no_heap ? NULL : &heap, &result)};
  EXPECT(result.kind == rail_check_ReportOrRefusal_ok);

  outcome.discrepancies = result.ok.discrepancies.size;
  outcome.corrections = result.ok.corrections.size;
  outcome.is_marked = result.ok.has_too_many_swaps;
  for (size_t i = 0; i < outcome.corrections; i++) {
    switch (result.ok.corrections.data[i].action.kind) {
    case rail_check_Action_retype: outcome.retypings++; break;
    case rail_check_Action_swap: outcome.swaps++; break;
    case rail_check_Action_strike: outcome.strikes++; break;
    case rail_check_Action_add: outcome.additions++; break;
    }
  }

  if (heap_limit == no_heap) rail_check_drop_Report(&result.ok);
  else rail_check_free_heap(&heap);
  printf("%.2f s, %zu discrepancies, %zu corrections\n", outcome.seconds, outcome.discrepancies, outcome.corrections);
  return outcome;
}

#endif
