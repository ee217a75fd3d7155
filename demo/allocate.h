// The demo exits if it runs out of memory.
#pragma once
#include <stdbool.h>
#include <stdio.h>
#include <stdlib.h>

static inline void *or_exit(void *memory) {
  if (memory) return memory;
  fputs("out of memory\n", stderr);
  exit(1);
}

// Makes room for one more item in an array that has `count`.
static inline void *grow(void *items, size_t count, size_t item_size) {
  bool is_full = (count & (count - 1)) == 0;  // The capacity doubles at each power of two.
  return is_full ? or_exit(realloc(items, (count ? 2 * count : 1) * item_size)) : items;
}
