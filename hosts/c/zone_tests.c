// Tests the small server's zone, without a socket.
#include <ctype.h>

#include "expect.h"
#include "zone.h"

#define QUERY(question) BYTES("\0\7\1\0\0\1\0\0\0\0\0\0" question "\0\1")
#define SIZED_QUERY(question, size, version) \
  BYTES("\0\7\1\0\0\1\0\0\0\0\0\1" question "\0\1" "\0\0\51" size "\0" version "\0\0\0\0")
#define EDNS_QUERY(question, version) SIZED_QUERY(question, "\20\0", version)

// Asks the zone, and compares a summary of what a client would see in its reply.
static bool gets_reply(dnsfit_Bytes query, const char *expected) {
  dnsfit_Packed packed;
  EXPECT(answer_query(query, &packed));
  dnsfit_MessageOrMalformed reply = dnsfit_decode(as_bytes(packed.bytes));
  EXPECT(reply.kind == dnsfit_MessageOrMalformed_ok && reply.ok.header.id == 7);

  char summary[100];
  snprintf(summary, sizeof summary, "code %d, records %zu/%zu/%zu, omitted %zu%s",
           reply.ok.header.response_code, reply.ok.answers.size, reply.ok.authority.size,
           reply.ok.additional.size, packed.omitted.size,
           reply.ok.header.is_truncated ? ", truncated" : "");
  dnsfit_drop_Message(&reply.ok);
  dnsfit_drop_Packed(&packed);
  if (strcmp(summary, expected) != 0) printf("The reply was: %s\n", summary);
  return strcmp(summary, expected) == 0;
}

static void test_the_zone_sheds_and_truncates(void) {
  EXPECT(gets_reply(QUERY("\7example\0\0\17"), "code 0, records 2/1/1, omitted 40"));
  EXPECT(gets_reply(EDNS_QUERY("\7example\0\0\17", "\0"), "code 0, records 2/1/42, omitted 0"));
  EXPECT(gets_reply(QUERY("\4pool\7example\0\0\1"), "code 0, records 0/0/0, omitted 41, truncated"));
  EXPECT(gets_reply(EDNS_QUERY("\4POOL\7example\0\0\1", "\0"), "code 0, records 40/1/1, omitted 0"));
}

static void test_the_zone_says_why_it_has_no_answer(void) {
  EXPECT(gets_reply(QUERY("\4mail\7example\0\0\34"), "code 0, records 0/1/0, omitted 0"));
  EXPECT(gets_reply(QUERY("\2no\7example\0\0\1"), "code 3, records 0/1/0, omitted 0"));
  EXPECT(gets_reply(QUERY("\3net\0\0\1"), "code 5, records 0/0/0, omitted 0"));
  EXPECT(gets_reply(QUERY("\300\14\0\1"), "code 1, records 0/0/0, omitted 0"));
  EXPECT(gets_reply(EDNS_QUERY("\7example\0\0\17", "\1"), "code 0, records 0/0/1, omitted 0"));

  dnsfit_Packed packed;
  EXPECT(!answer_query(BYTES("\0\7\200\0\0\0\0\0\0\0\0\0"), &packed));
}

static void test_any_gets_all_of_the_records_of_a_name(void) {
  dnsfit_Packed packed;
  EXPECT(answer_query(QUERY("\4mail\7example\0\0\377"), &packed));
  EXPECT(has_same_bytes(packed.bytes, LIST(
      "\0\7\205\0\0\1\0\1\0\1\0\0" "\4mail\7example\0\0\377\0\1"
      "\300\14" "\0\1\0\1\0\0\16\20" "\0\4" "\300\0\2\31"
      "\300\21" "\0\2\0\1\0\0\16\20" "\0\5" "\2ns\300\21")));
  dnsfit_drop_Packed(&packed);

  // The NS record is an answer here, so it isn't given again as authority.
  EXPECT(gets_reply(QUERY("\7example\0\0\377"), "code 0, records 4/0/2, omitted 40"));
  EXPECT(gets_reply(EDNS_QUERY("\7example\0\0\377", "\0"), "code 0, records 4/0/43, omitted 0"));
  EXPECT(gets_reply(QUERY("\4pool\7example\0\0\377"), "code 0, records 0/0/0, omitted 41, truncated"));
  EXPECT(gets_reply(QUERY("\2no\7example\0\0\377"), "code 3, records 0/1/0, omitted 0"));
}

static void test_a_transfer_is_not_implemented(void) {
  EXPECT(gets_reply(QUERY("\7example\0\0\374"), "code 4, records 0/0/0, omitted 0"));
  EXPECT(gets_reply(EDNS_QUERY("\7example\0\0\373", "\0"), "code 4, records 0/0/1, omitted 0"));
}

enum { NOERROR = 0, NXDOMAIN = 3, NOTIMP = 4, REFUSED = 5 };

// What's true of a name: its response code, and how many records it has of each type.
typedef struct {
  const char *name;
  int code;
  size_t counts[MX + 1];
} Facts;

static const Facts names[] = {
    {"\7example", NOERROR, {[SOA] = 1, [NS] = 1, [MX] = 2}},
    {"\2ns\7example", NOERROR, {[A] = 1}},
    {"\4MAIL\7example", NOERROR, {[A] = 1}},
    {"\4pool\7example", NOERROR, {[A] = 40}},
    {"\2no\7example", NXDOMAIN, {0}},
    {"\3net", REFUSED, {0}},
};

// Returns what a client reads from the zone's reply. Free it with dnsfit_drop_Message.
static dnsfit_Message ask(const char *name, int type, int edns_size) {
  uint8_t query[64] = {0, 7, 0, 0, 0, 1, 0, 0, 0, 0, 0, 1};
  uint8_t rest[] = {type >> 8, type & 0xff, 0, 1, 0, 0, 41, edns_size >> 8, edns_size & 0xff, 0, 0, 0, 0, 0, 0};
  size_t name_size = strlen(name) + 1;
  memcpy(query + 12, name, name_size);
  memcpy(query + 12 + name_size, rest, sizeof rest);

  dnsfit_Packed packed;
  EXPECT(answer_query((dnsfit_Bytes){query, 12 + name_size + sizeof rest}, &packed));
  dnsfit_MessageOrMalformed reply = dnsfit_decode(as_bytes(packed.bytes));
  EXPECT(reply.kind == dnsfit_MessageOrMalformed_ok);
  dnsfit_drop_Packed(&packed);
  return reply.ok;
}

static void expect_true_reply(const Facts *facts, int type) {
  // The query offers room for every answer.
  dnsfit_Message reply = ask(facts->name, type, 4096);

  int code = type == AXFR || type == IXFR ? NOTIMP : facts->code;
  EXPECT(reply.header.response_code == code);
  EXPECT(reply.header.is_authoritative == (code == NOERROR || code == NXDOMAIN));

  size_t counts[MX + 1] = {0};
  for (size_t i = 0; i < reply.answers.size; i++) {
    EXPECT(reply.answers.data[i].type_code <= MX);
    counts[reply.answers.data[i].type_code]++;
  }
  for (int held = 0; held <= MX; held++) {
    EXPECT(counts[held] == (type == held || type == ANY ? facts->counts[held] : 0));
  }
  dnsfit_drop_Message(&reply);
}

static void test_the_zone_tells_the_truth_about_every_type(void) {
  for (size_t i = 0; i < COUNT(names); i++) {
    for (int type = 0; type <= 0xffff; type++) expect_true_reply(&names[i], type);
  }
}

// Writes the name with a capital wherever `capitals` has a bit set.
static void spell(char *spelling, const char *name, unsigned capitals) {
  for (size_t i = 0; i <= strlen(name); i++) {
    spelling[i] = capitals >> i & 1 ? toupper(name[i]) : tolower(name[i]);
  }
}

static void expect_among(dnsfit_RecordList some, dnsfit_RecordList all) {
  for (size_t i = 0; i < some.size; i++) {
    bool is_found = false;
    for (size_t j = 0; j < all.size; j++) {
      is_found |= has_same_bytes(some.data[i].name, all.data[j].name) && has_same_bytes(some.data[i].data, all.data[j].data);
    }
    EXPECT(is_found);
  }
}

// Asks in every spelling, and compares with the replies for the zone's own, which is in lower case.
static void expect_same_answers(const char *name, int type, int edns_size) {
  char spelling[32];
  spell(spelling, name, 0);
  dnsfit_Message plain = ask(spelling, type, edns_size), whole = ask(spelling, type, 4096);

  for (unsigned capitals = 0; capitals < 1u << strlen(name); capitals++) {
    spell(spelling, name, capitals);
    dnsfit_Message reply = ask(spelling, type, edns_size);
    EXPECT(reply.header.response_code == plain.header.response_code);
    EXPECT(reply.header.is_truncated == plain.header.is_truncated);
    EXPECT(reply.answers.size == plain.answers.size);
    for (size_t i = 0; i < reply.answers.size; i++) {
      EXPECT(has_same_bytes(reply.answers.data[i].name, as_name(spelling)));
      EXPECT(has_same_bytes(reply.answers.data[i].data, plain.answers.data[i].data));
    }

    // Supporting records keep the zone's spelling, so there may be room for fewer.
    expect_among(reply.authority, whole.authority);
    expect_among(reply.additional, whole.additional);
    dnsfit_drop_Message(&reply);
  }
  dnsfit_drop_Message(&plain);
  dnsfit_drop_Message(&whole);
}

static void test_every_spelling_gets_the_same_answers_under_its_own_name(void) {
  int types[] = {A, NS, SOA, MX, ANY};
  for (size_t i = 0; i < COUNT(names); i++) {
    for (size_t j = 0; j < COUNT(types); j++) {
      // The pool's addresses just fit in the second size.
      expect_same_answers(names[i].name, types[j], 680);
      expect_same_answers(names[i].name, types[j], 681);
      expect_same_answers(names[i].name, types[j], 4096);
    }
  }
}

static void test_the_zone_keeps_to_the_size_that_a_client_accepts(void) {
  // The pool's addresses and an OPT record take 681 bytes. A size below 512 counts as 512.
  EXPECT(gets_reply(SIZED_QUERY("\4pool\7example\0\0\1", "\2\251", "\0"),
                    "code 0, records 40/0/1, omitted 1"));
  EXPECT(gets_reply(SIZED_QUERY("\4pool\7example\0\0\1", "\2\250", "\0"),
                    "code 0, records 0/0/1, omitted 41, truncated"));
  EXPECT(gets_reply(SIZED_QUERY("\7example\0\0\17", "\0\0", "\0"), "code 0, records 2/1/2, omitted 40"));
}

static void test_a_question_in_mixed_case_gets_all_of_its_answers(void) {
  dnsfit_Bytes query = SIZED_QUERY("\4POOL\7eXample\0\0\1", "\2\262", "\0");  // 690 bytes
  EXPECT(gets_reply(query, "code 0, records 40/0/1, omitted 1"));

  dnsfit_Packed packed;
  EXPECT(answer_query(query, &packed) && packed.bytes.size == 681);

  // Each answer's name points to the question's, and the OPT record follows them.
  EXPECT(memcmp(packed.bytes.data + 12, "\4POOL\7eXample", 14) == 0);
  for (int i = 0; i < 40; i++) EXPECT(memcmp(packed.bytes.data + 30 + 16 * i, "\300\14", 2) == 0);
  EXPECT(memcmp(packed.bytes.data + 670, "\0\0\51", 3) == 0);
  dnsfit_drop_Packed(&packed);
}

static void test_a_later_version_of_edns_gets_badvers(void) {
  dnsfit_Packed packed;
  EXPECT(answer_query(EDNS_QUERY("\7example\0\0\17", "\1"), &packed));
  EXPECT(has_same_bytes(packed.bytes, LIST(
      "\0\7\201\0\0\1\0\0\0\0\0\1" "\7example\0\0\17\0\1" "\0\0\51\4\320" "\1\0\0\0" "\0\0")));
  dnsfit_drop_Packed(&packed);
}

static void test_two_opt_records_get_formerr(void) {
  dnsfit_Packed packed;
  EXPECT(answer_query(BYTES("\0\7\1\0\0\1\0\0\0\0\0\2" "\4mail\7example\0\0\1\0\1"
                            "\0\0\51\20\0" "\0\0\0\0" "\0\0" "\0\0\51\20\0" "\0\0\0\0" "\0\0"), &packed));
  EXPECT(has_same_bytes(packed.bytes, LIST(
      "\0\7\201\1\0\1\0\0\0\0\0\1" "\4mail\7example\0\0\1\0\1" "\0\0\51\4\320" "\0\0\0\0" "\0\0")));
  dnsfit_drop_Packed(&packed);
}

// Each query has four records, cut into three sections in every way. Each of them is an OPT record
// or an empty TXT record, and the OPT records are of this version.
static void test_a_query_gets_formerr_just_if_it_has_several_opt_records(uint8_t version) {
  for (int opts = 0; opts < 16; opts++) {
    for (int answers = 0; answers <= 4; answers++) {
      for (int authority = 0; answers + authority <= 4; authority++) {
        uint8_t query[17 + 4 * 11] = {0, 7, 0, 0, 0, 1, 0, answers, 0, authority, 0, 4 - answers - authority,
                                      0, 0, A, 0, 1};
        int opt_count = 0;
        for (int i = 0; i < 4; i++) {
          bool is_opt = opts >> i & 1;
          memcpy(query + 17 + 11 * i, (uint8_t[11]){0, 0, is_opt ? 41 : 16, 16, 0, 0, version}, 11);
          opt_count += is_opt;
        }

        // The question is for the root, so it's otherwise refused. BADVERS has 0 in the header.
        bool has_edns = opts >> (answers + authority) != 0;
        const char *expected = opt_count > 1 ? "code 1, records 0/0/1, omitted 0"
                               : !has_edns   ? "code 5, records 0/0/0, omitted 0"
                               : version > 0 ? "code 0, records 0/0/1, omitted 0"
                                             : "code 5, records 0/0/1, omitted 0";
        EXPECT(gets_reply((dnsfit_Bytes){query, sizeof query}, expected));
      }
    }
  }
}

int main(void) {
  load_zone();
  test_the_zone_sheds_and_truncates();
  test_the_zone_says_why_it_has_no_answer();
  test_the_zone_tells_the_truth_about_every_type();
  test_every_spelling_gets_the_same_answers_under_its_own_name();
  test_any_gets_all_of_the_records_of_a_name();
  test_a_transfer_is_not_implemented();
  test_the_zone_keeps_to_the_size_that_a_client_accepts();
  test_a_question_in_mixed_case_gets_all_of_its_answers();
  test_a_later_version_of_edns_gets_badvers();
  test_a_query_gets_formerr_just_if_it_has_several_opt_records(0);
  test_a_query_gets_formerr_just_if_it_has_several_opt_records(1);
  test_two_opt_records_get_formerr();
  puts("The zone's tests passed.");
}
