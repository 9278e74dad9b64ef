// Checks generated messages against libresolv, which shares no code or tables with the library.
#include <ctype.h>
#include <resolv.h>

#include "expect.h"

enum { MAX_ENTRIES = 24, MAX_DATA = 9000, ROUNDS = 4000 };
enum { SVCB = 64, HTTPS = 65, DSYNC = 66 };

// Each letter is a field: N is a name, S is a string, * is any bytes, and a digit is so many bytes.
static const struct { uint16_t type; const char *fields; } shapes[] = {
    {ns_t_a, "4"},       {ns_t_ns, "N"},     {ns_t_md, "N"},          {ns_t_mf, "N"},
    {ns_t_cname, "N"},   {ns_t_mb, "N"},     {ns_t_soa, "NN44444"},   {ns_t_mg, "N"},
    {ns_t_mr, "N"},      {ns_t_null, "*"},   {ns_t_ptr, "N"},         {ns_t_minfo, "NN"},
    {ns_t_mx, "2N"},     {ns_t_txt, "SS"},   {ns_t_rp, "NN"},         {ns_t_afsdb, "2N"},
    {ns_t_rt, "2N"},     {ns_t_px, "2NN"},   {ns_t_sig, "2114442N*"}, {ns_t_nxt, "N*"},
    {ns_t_srv, "222N"},  {ns_t_kx, "2N"},    {ns_t_naptr, "22SSSN"},  {ns_t_dname, "N"},
    {ns_t_nsec, "N*"},   {ns_t_lp, "2N"},    {ns_t_nsap_ptr, "N"},    {ns_t_rrsig, "2114442N*"},
    {ns_t_talink, "NN"}, {ns_t_tkey, "N*"},  {ns_t_tsig, "N*"},       {SVCB, "2N*"},
    {HTTPS, "2N*"},      {DSYNC, "212N"},
};

// There are few names, so that records often share a set or a suffix.
static const char *const names[] = {
    "", "\3net", "\7example", "\1a\7example", "\1A\7example", "\1b\1a\7example", "\1a\3net"};

static uint32_t draw(void) {
  static uint64_t state = 1;
  state = state * 6364136223846793005u + 1442695040888963407u;
  return state >> 32;
}

static dnsfit_U8List draw_name(void) { return as_name(names[draw() % COUNT(names)]); }

static const char *fields_of(uint16_t type) {
  size_t i = 0;
  while (shapes[i].type != type) i++;
  return shapes[i].fields;
}

// The size of the field at `at`, in data that has no pointers and stops at `end`.
static size_t field_size(char field, const uint8_t *at, const uint8_t *end) {
  if (field == 'N') return strlen((const char *)at) + 1;
  if (field == 'S') return 1 + *at;
  return field == '*' ? end - at : field - '0';
}

static dnsfit_Record draw_record(uint16_t type, uint8_t *data, size_t max_tail) {
  size_t size = 0;
  for (const char *field = fields_of(type); *field; field++) {
    if (*field == 'N') {
      dnsfit_U8List name = draw_name();
      memcpy(data + size, name.data, name.size);
      size += name.size;
      continue;
    }
    size_t count = *field - '0';
    if (*field == '*') count = draw() % max_tail;
    if (*field == 'S') count = data[size++] = draw() % 9;
    while (count--) data[size++] = draw();
  }
  dnsfit_Record record = {.name = draw_name(), .type_code = type, .data = {data, size, 0}};
  record.class_code = draw();
  record.ttl = draw();
  return record;
}

static void expect_name(const char *text, dnsfit_U8List expected) {
  uint8_t name[NS_MAXCDNAME];
  EXPECT(ns_name_pton(text, name, sizeof name) >= 0);
  EXPECT(memcmp(name, expected.data, expected.size) == 0);
}

// Reads data as a client does that only knows the types of RFC 1035.
static void expect_data(ns_msg message, ns_rr found, dnsfit_U8List expected) {
  const uint8_t *at = found.rdata, *want = expected.data, *end = want + expected.size;
  for (const char *field = found.type <= ns_t_txt ? fields_of(found.type) : "*"; *field; field++) {
    size_t size = field_size(*field, want, end);
    uint8_t name[NS_MAXCDNAME];
    int used = *field != 'N' ? (int)size
        : ns_name_unpack(ns_msg_base(message), ns_msg_end(message), at, name, sizeof name);
    EXPECT(used >= 0 && at + used <= found.rdata + found.rdlength);
    EXPECT(memcmp(*field == 'N' ? name : at, want, size) == 0);
    at += used, want += size;
  }
  EXPECT(at == found.rdata + found.rdlength);
}

static ns_sect section_of(dnsfit_Role role) {
  if (role == dnsfit_Role_answer) return ns_s_an;
  if (role == dnsfit_Role_required_authority) return ns_s_ns;
  return role == dnsfit_Role_optional_authority ? ns_s_ns : ns_s_ar;
}

static bool is_optional(dnsfit_Role role) {
  return role == dnsfit_Role_optional_authority || role == dnsfit_Role_optional_additional;
}

// Packs a reply, checks what libresolv finds in it, and returns its size.
static size_t expect_reads_back(dnsfit_Reply reply, size_t limit) {
  dnsfit_PackedOrPackError packed = dnsfit_pack(&reply, limit);
  EXPECT(packed.kind == dnsfit_PackedOrPackError_ok && packed.ok.bytes.size <= limit);
  bool is_omitted[MAX_ENTRIES] = {0}, lacks_required = false;
  for (size_t i = 0; i < packed.ok.omitted.size; i++) is_omitted[packed.ok.omitted.data[i]] = true;

  ns_msg message;
  ns_rr found;
  EXPECT(ns_initparse(packed.ok.bytes.data, packed.ok.bytes.size, &message) == 0);
  EXPECT(ns_msg_id(message) == reply.header.id && ns_msg_count(message, ns_s_qd) == 1);
  EXPECT(ns_parserr(&message, ns_s_qd, 0, &found) == 0);
  dnsfit_Question question = reply.questions.data[0];
  expect_name(found.name, question.name);
  EXPECT(found.type == question.type_code && found.rr_class == question.class_code);

  int counts[ns_s_max] = {0};
  for (size_t i = 0; i < reply.entries.size; i++) {
    dnsfit_Role role = reply.entries.data[i].role;
    dnsfit_Record record = reply.entries.data[i].record;
    if (is_omitted[i]) {
      lacks_required |= !is_optional(role);
      continue;
    }
    EXPECT(ns_parserr(&message, section_of(role), counts[section_of(role)]++, &found) == 0);
    expect_name(found.name, record.name);
    EXPECT(found.type == record.type_code && found.rr_class == record.class_code);
    EXPECT(found.ttl == record.ttl);
    expect_data(message, found, record.data);
  }
  for (ns_sect s = ns_s_an; s <= ns_s_ar; s++) EXPECT(ns_msg_count(message, s) == counts[s]);
  EXPECT(ns_msg_getflag(message, ns_f_tc) == lacks_required);

  size_t size = packed.ok.bytes.size;
  dnsfit_drop_Packed(&packed.ok);
  return size;
}

// libresolv shares a suffix with one in another case, which then reads back in that case.
static bool is_equal_but_for_case(dnsfit_U8List a, dnsfit_U8List b) {
  size_t i = 0;
  while (i < a.size && i < b.size && tolower(a.data[i]) == tolower(b.data[i])) i++;
  return i == a.size && i == b.size;
}

// Has libresolv compress every name in some answers, whatever their type, and decodes those.
static void expect_decodes(const dnsfit_Entry *entries, size_t count) {
  static uint8_t bytes[MAX_ENTRIES * (MAX_DATA + 64)];
  const uint8_t *seen[256] = {bytes}, **last = seen + COUNT(seen);
  uint8_t *at = bytes + NS_HFIXEDSZ;
  ns_put16(count, bytes + 6);
  for (size_t i = 0; i < count; i++) {
    dnsfit_Record record = entries[i].record;
    at += ns_name_pack(record.name.data, at, NS_MAXCDNAME, seen, last);
    ns_put16(record.type_code, at);
    ns_put16(record.class_code, at + 2);
    ns_put32(record.ttl, at + 4);
    uint8_t *start = at += NS_RRFIXEDSZ;
    const uint8_t *from = record.data.data, *end = from + record.data.size;
    for (const char *field = fields_of(record.type_code); *field; field++) {
      size_t size = field_size(*field, from, end);
      if (*field == 'N') at += ns_name_pack(from, at, NS_MAXCDNAME, seen, last);
      else memcpy(at, from, size), at += size;
      from += size;
    }
    ns_put16(at - start, start - 2);
  }

  dnsfit_MessageOrMalformed decoded = dnsfit_decode((dnsfit_Bytes){bytes, at - bytes});
  EXPECT(decoded.kind == dnsfit_MessageOrMalformed_ok && decoded.ok.answers.size == count);
  for (size_t i = 0; i < count; i++) {
    dnsfit_Record found = decoded.ok.answers.data[i], record = entries[i].record;
    EXPECT(found.type_code == record.type_code && found.class_code == record.class_code);
    EXPECT(found.ttl == record.ttl);
    EXPECT(is_equal_but_for_case(found.name, record.name));
    EXPECT(is_equal_but_for_case(found.data, record.data));
  }
  dnsfit_drop_Message(&decoded.ok);
}

int main(void) {
  static const dnsfit_Role roles[] = {
      dnsfit_Role_answer, dnsfit_Role_required_authority, dnsfit_Role_optional_authority,
      dnsfit_Role_required_additional, dnsfit_Role_optional_additional};
  static uint8_t data[MAX_ENTRIES][MAX_DATA + 64];

  for (int round = 0; round < ROUNDS; round++) {
    // In every fourth round, long records push others beyond a pointer's reach.
    size_t max_tail = round % 4 == 0 ? MAX_DATA : 40;
    uint16_t types[3] = {ns_t_null};
    for (int i = 1; i < 3; i++) types[i] = shapes[draw() % COUNT(shapes)].type;
    dnsfit_Entry entries[MAX_ENTRIES];
    size_t count = draw() % (MAX_ENTRIES + 1);
    for (size_t i = 0; i < count; i++) {
      entries[i].role = roles[draw() % COUNT(roles)];
      entries[i].record = draw_record(types[draw() % COUNT(types)], data[i], max_tail);
    }

    dnsfit_Question question = {.name = draw_name()};
    question.type_code = draw();
    question.class_code = draw();
    dnsfit_Reply reply = {{.id = draw()}, {&question, 1}, {entries, count}};

    // Each limit is one byte too small for the reply before.
    for (size_t limit = dnsfit_max_message_size; limit >= 16 + question.name.size;) {
      limit = expect_reads_back(reply, limit) - 1;
    }

    // Seven of the longest records still fit in a message.
    expect_decodes(entries, max_tail == MAX_DATA && count > 7 ? 7 : count);
  }
  puts("libresolv agrees");
}
