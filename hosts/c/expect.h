// What the test programs share.
#include <stdio.h>
#include <stdlib.h>
#include <string.h>
#include <time.h>

#include "dnsfit.h"
#include "list.h"

enum { A = 1, NS = 2, SOA = 6, NULL_TYPE = 10, PTR = 12, MX = 15, TXT = 16, AAAA = 28, OPT = 41 };
enum { RRSIG = 46, IXFR = 251, AXFR = 252, ANY = 255 };

#define EXPECT(condition) expect(condition, #condition, __FILE__, __LINE__)
#define COUNT(array) (sizeof(array) / sizeof *(array))

// The library takes a datagram as dnsfit_Bytes, where a name or a record's data is a list.
#define BYTES(literal) as_bytes(LIST(literal))

static inline dnsfit_Bytes as_bytes(dnsfit_U8List list) { return (dnsfit_Bytes){list.data, list.size}; }

// A name in wire form, which ends with the string's own zero.
static inline dnsfit_U8List as_name(const char *labels) {
  return (dnsfit_U8List){(uint8_t *)labels, strlen(labels) + 1, 0};
}

static inline void expect(bool is_true, const char *what, const char *file, int line) {
  if (is_true) return;
  printf("%s:%d: failed: %s\n", file, line, what);
  exit(1);
}

static inline bool has_same_bytes(dnsfit_U8List a, dnsfit_U8List b) {
  return a.size == b.size && memcmp(a.data, b.data, a.size) == 0;
}

static inline double now(void) {
  struct timespec time;
  clock_gettime(CLOCK_MONOTONIC, &time);
  return time.tv_sec + time.tv_nsec / 1e9;
}
