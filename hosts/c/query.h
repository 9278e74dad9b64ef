// Builds queries for the zone's tests, without the library's help.
#include "expect.h"

enum { CLASS_IN = 1, CLASS_CH = 3 };
enum { IS_RESPONSE = 0x8000, OPCODE_STATUS = 2 << 11, RECURSION_DESIRED = 0x0100 };

typedef enum { QUESTIONS, ANSWERS, AUTHORITY, ADDITIONAL } Section;

// Its parts have to be added in the order of their sections.
typedef struct {
  uint8_t bytes[128];
  size_t size;
} Query;

// A header with the id 7.
static const Query empty_query = {.bytes = {0, 7}, .size = 12};

static inline void put_bytes(Query *query, const uint8_t *bytes, size_t size) {
  EXPECT(query->size + size <= sizeof query->bytes);
  memcpy(query->bytes + query->size, bytes, size);
  query->size += size;
}

// Writes the fields that a question has and a record begins with, and counts it in the header.
static inline void begin_item(Query *query, Section section, dnsfit_U8List name, int type, int class) {
  query->bytes[5 + 2 * section]++;
  put_bytes(query, name.data, name.size);
  put_bytes(query, (uint8_t[]){type >> 8, type & 0xff, class >> 8, class & 0xff}, 4);
}

static inline Query with_flags(Query query, int flags) {
  query.bytes[2] = flags >> 8;
  query.bytes[3] = flags & 0xff;
  return query;
}

static inline Query with_question(Query query, dnsfit_U8List name, int type, int class) {
  begin_item(&query, QUESTIONS, name, type, class);
  return query;
}

// The record is named the root, and has no data. Its class and TTL are as an OPT record's would be
// for this version of EDNS, from a client that accepts replies of this size.
static inline Query with_record(Query query, Section section, int type, int edns_size, int version) {
  begin_item(&query, section, LIST("\0"), type, edns_size);
  put_bytes(&query, (uint8_t[]){0, version, 0, 0, 0, 0}, 6);
  return query;
}

static inline Query with_opt(Query query, int edns_size, int version) {
  return with_record(query, ADDITIONAL, OPT, edns_size, version);
}

static inline Query plain_query(const char *name, int type) {
  return with_question(empty_query, as_name(name), type, CLASS_IN);
}

static inline Query edns_query(const char *name, int type, int edns_size) {
  return with_opt(plain_query(name, type), edns_size, 0);
}
