// What the test programs share.
#include <stdio.h>
#include <stdlib.h>
#include <string.h>
#include <time.h>

#include "dnsfit.h"

#define EXPECT(condition) expect(condition, #condition, __FILE__, __LINE__)

// A string literal's bytes, without the zero that C adds.
#define BYTES(literal) ((dnsfit_Bytes){(const uint8_t *)(literal), sizeof(literal) - 1})

static inline void expect(bool is_true, const char *what, const char *file, int line) {
  if (is_true) return;
  printf("%s:%d: failed: %s\n", file, line, what);
  exit(1);
}

static inline bool is_equal(dnsfit_U8List actual, dnsfit_Bytes expected) {
  return actual.size == expected.size && memcmp(actual.data, expected.data, actual.size) == 0;
}

static inline bool is_same(dnsfit_U8List a, dnsfit_U8List b) {
  return is_equal(a, (dnsfit_Bytes){b.data, b.size});
}

static inline double now(void) {
  struct timespec time;
  clock_gettime(CLOCK_MONOTONIC, &time);
  return time.tv_sec + time.tv_nsec / 1e9;
}
