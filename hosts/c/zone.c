#include "zone.h"

#include <ctype.h>
#include <string.h>

#include "list.h"

enum { A = 1, NS = 2, SOA = 6, MX = 15, OPT = 41, IXFR = 251, AXFR = 252, ANY = 255, CLASS_IN = 1 };
enum { NOERROR = 0, FORMERR = 1, NXDOMAIN = 3, NOTIMP = 4, REFUSED = 5, BADVERS = 16 };
enum { PLAIN_LIMIT = 512, EDNS_LIMIT = 1232, POOL_SIZE = 40, MAX_RECORDS = 64 };

#define APEX LIST("\7example\0")

static dnsfit_Record zone[MAX_RECORDS];
static size_t zone_size;

static void add_record(dnsfit_U8List name, uint16_t type, dnsfit_U8List data) {
  zone[zone_size++] = (dnsfit_Record){
      .name = name, .type_code = type, .class_code = CLASS_IN, .ttl = 3600, .data = data};
}

void load_zone(void) {
  add_record(APEX, SOA, LIST("\2ns\7example\0" "\5admin\7example\0"
                             "\0\0\0\1" "\0\0\16\20" "\0\0\2\130" "\0\11\72\200" "\0\0\16\20"));
  add_record(APEX, NS, LIST("\2ns\7example\0"));
  add_record(APEX, MX, LIST("\0\12" "\4pool\7example\0"));
  add_record(APEX, MX, LIST("\0\24" "\4mail\7example\0"));
  add_record(LIST("\2ns\7example\0"), A, LIST("\300\0\2\65"));
  add_record(LIST("\4mail\7example\0"), A, LIST("\300\0\2\31"));

  // These addresses are too many for 512 bytes.
  static uint8_t pool[POOL_SIZE][4];
  for (int i = 0; i < POOL_SIZE; i++) {
    memcpy(pool[i], (uint8_t[]){198, 51, 100, i + 1}, 4);
    add_record(LIST("\4pool\7example\0"), A, (dnsfit_U8List){pool[i], 4, 0});
  }
}

// Returns what's left of a name or a record's data after its first bytes.
static dnsfit_U8List skip(dnsfit_U8List bytes, size_t count) {
  return (dnsfit_U8List){bytes.data + count, bytes.size - count, 0};
}

static bool is_same_name(dnsfit_U8List a, dnsfit_U8List b) {
  if (a.size != b.size) return false;
  for (size_t i = 0; i < a.size; i++) {
    if (tolower(a.data[i]) != tolower(b.data[i])) return false;
  }
  return true;
}

static bool is_in_zone(dnsfit_U8List name) {
  while (name.size > APEX.size) name = skip(name, 1 + name.data[0]);
  return is_same_name(name, APEX);
}

static bool has_name(dnsfit_U8List name) {
  for (size_t i = 0; i < zone_size; i++) {
    if (is_same_name(zone[i].name, name)) return true;
  }
  return false;
}

// No record of this zone is added twice, so there's room for them all and an OPT record.
typedef struct {
  dnsfit_Entry items[MAX_RECORDS + 1];
  size_t size;
} Entries;

// Adds the name's records of this type, or all of them for ANY.
static void add_set(Entries *entries, dnsfit_U8List name, uint16_t type, dnsfit_Role role) {
  for (size_t i = 0; i < zone_size; i++) {
    if ((type != ANY && zone[i].type_code != type) || !is_same_name(zone[i].name, name)) continue;
    entries->items[entries->size++] = (dnsfit_Entry){.role = role, .record = zone[i]};
  }
}

static bool has_type(const Entries *entries, uint16_t type) {
  for (size_t i = 0; i < entries->size; i++) {
    if (entries->items[i].record.type_code == type) return true;
  }
  return false;
}

// Adds the answers and their supporting records, and returns the response code.
static int look_up(const dnsfit_Question *question, Entries *entries) {
  if (question->type_code == AXFR || question->type_code == IXFR) return NOTIMP;
  if (question->class_code != CLASS_IN || !is_in_zone(question->name)) return REFUSED;

  add_set(entries, question->name, question->type_code, dnsfit_Role_answer);
  size_t answer_count = entries->size;
  if (answer_count == 0) {
    add_set(entries, APEX, SOA, dnsfit_Role_required_authority);
    return has_name(question->name) ? NOERROR : NXDOMAIN;
  }

  // Names are only shared if their case matches, so the zone's spelling could cost an answer its room.
  for (size_t i = 0; i < answer_count; i++) {
    entries->items[i].record.name = (dnsfit_U8List){question->name.data, question->name.size, 0};
  }

  if (!has_type(entries, NS)) add_set(entries, APEX, NS, dnsfit_Role_optional_authority);
  for (size_t i = 0; i < answer_count; i++) {
    dnsfit_Record answer = entries->items[i].record;
    if (answer.type_code != NS && answer.type_code != MX) continue;
    dnsfit_U8List host = skip(answer.data, answer.type_code == MX ? 2 : 0);
    add_set(entries, host, A, dnsfit_Role_optional_additional);
  }
  return NOERROR;
}

static const dnsfit_Record *find_opt(const dnsfit_Message *query) {
  for (size_t i = 0; i < query->additional.size; i++) {
    if (query->additional.data[i].type_code == OPT) return &query->additional.data[i];
  }
  return NULL;
}

static size_t count_opts(dnsfit_RecordList section) {
  size_t count = 0;
  for (size_t i = 0; i < section.size; i++) count += section.data[i].type_code == OPT;
  return count;
}

// A message may have only one (RFC 6891, 6.1.1).
static bool has_several_opts(const dnsfit_Message *query) {
  return count_opts(query->answers) + count_opts(query->authority) + count_opts(query->additional) > 1;
}

// An OPT record's class is the largest reply that its sender accepts.
static int reply_limit(const dnsfit_Record *opt) {
  if (!opt || opt->class_code < PLAIN_LIMIT) return PLAIN_LIMIT;
  return opt->class_code < EDNS_LIMIT ? opt->class_code : EDNS_LIMIT;
}

static bool reply_to(const dnsfit_Message *query, dnsfit_Packed *packed) {
  const dnsfit_Record *opt = find_opt(query);
  bool has_one_question = query->questions.size == 1;
  bool has_extra_opt = has_several_opts(query);
  Entries entries;
  entries.size = 0;

  int code;
  if (query->header.opcode != 0) code = NOTIMP;
  else if (!has_one_question || has_extra_opt) code = FORMERR;
  else if (opt && (opt->ttl >> 16 & 0xff) != 0) code = BADVERS;
  else code = look_up(query->questions.data, &entries);

  if (opt || has_extra_opt) {
    entries.items[entries.size++] = (dnsfit_Entry){
        .role = dnsfit_Role_required_additional,
        .record = {.name = LIST("\0"), .type_code = OPT, .class_code = EDNS_LIMIT,
                   .ttl = (uint32_t)(code >> 4) << 24}};
  }

  dnsfit_Reply reply = {
      .header = {.id = query->header.id,
                 .opcode = query->header.opcode,
                 .is_authoritative = code == NOERROR || code == NXDOMAIN,
                 .recursion_desired = query->header.recursion_desired,
                 .response_code = code & 0xf},
      .questions = {query->questions.data, has_one_question ? 1 : 0},
      .entries = {entries.items, entries.size}};
  dnsfit_PackedOrPackError result = dnsfit_pack(&reply, reply_limit(opt));
  if (result.kind != dnsfit_PackedOrPackError_ok) return false;
  *packed = result.ok;
  return true;
}

bool answer_query(dnsfit_Bytes datagram, dnsfit_Packed *packed) {
  // Replying to a reply could start an endless exchange with another server.
  dnsfit_HeaderOrNone header = dnsfit_decode_header(datagram);
  if (!header.is_some || header.value.is_response) return false;

  // A malformed query is treated as one with no question, so it gets FORMERR.
  dnsfit_MessageOrMalformed query = dnsfit_decode(datagram);
  if (query.kind != dnsfit_MessageOrMalformed_ok) {
    return reply_to(&(dnsfit_Message){.header = header.value}, packed);
  }

  bool has_reply = reply_to(&query.ok, packed);
  dnsfit_drop_Message(&query.ok);
  return has_reply;
}
