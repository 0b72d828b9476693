// Helpers for the tests that make up papers of any size.
#ifndef MADE_UP_H
#define MADE_UP_H
#include <stdio.h>
#include <stdlib.h>
#include <string.h>
#include "rail_check.h"

// Nothing here is freed, since the process ends after its checks.
static void *allocate(size_t count, size_t size) {
  void *memory = calloc(count, size);
  if (!memory) abort();
  return memory;
}

#define NEW_LIST(count, type) {allocate(count, sizeof(type)), 0, 0}
#define PUSH(list, type, ...) ((list).data[(list).size++] = (type){__VA_ARGS__})

static rail_check_Text numbered(const char *prefix, size_t number) {
  char *text = allocate(32, 1);
  snprintf(text, 32, "%s%07zu", prefix, number);
  return (rail_check_Text){text, strlen(text), 0};
}

#endif
