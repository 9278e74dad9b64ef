// Tests the small server's zone, without a socket.
#include <ctype.h>

#include "query.h"
#include "zone.h"

enum { NOERROR = 0, NXDOMAIN = 3, NOTIMP = 4, REFUSED = 5 };

// A client that accepts this many bytes has room for every answer.
enum { AMPLE_SIZE = 4096 };

// What's true of a name: its response code, and how many records it has of each type.
typedef struct {
  const char *name;
  int code;
  size_t counts[MX + 1];
} Facts;

static const Facts names[] = {
    {"\7example", NOERROR, {[SOA] = 1, [NS] = 1, [MX] = 2}},
    {"\2ns\7example", NOERROR, {[A] = 1}},
    {"\4MAIL\7example", NOERROR, {[A] = 1}},
    {"\4pool\7example", NOERROR, {[A] = 40}},
    {"\2no\7example", NXDOMAIN, {0}},
    {"\3net", REFUSED, {0}},
};

// What the zone sends, and what a client reads from that. Free it with drop_reply.
typedef struct {
  dnsfit_Packed sent;
  dnsfit_Message read;
} Reply;

static Reply ask(Query query) {
  dnsfit_Packed sent;
  EXPECT(answer_query((dnsfit_Bytes){query.bytes, query.size}, &sent));
  dnsfit_MessageOrMalformed read = dnsfit_decode(as_bytes(sent.bytes));
  EXPECT(read.kind == dnsfit_MessageOrMalformed_ok && read.ok.header.id == 7);
  return (Reply){sent, read.ok};
}

static void drop_reply(Reply *reply) {
  dnsfit_drop_Packed(&reply->sent);
  dnsfit_drop_Message(&reply->read);
}

static bool gets_bytes(Query query, dnsfit_U8List expected) {
  Reply reply = ask(query);
  bool is_expected = has_same_bytes(reply.sent.bytes, expected);
  drop_reply(&reply);
  return is_expected;
}

static bool gets_summary(Query query, const char *expected) {
  Reply reply = ask(query);
  char summary[100];
  snprintf(summary, sizeof summary, "code %d, records %zu/%zu/%zu, omitted %zu%s",
           reply.read.header.response_code, reply.read.answers.size, reply.read.authority.size,
           reply.read.additional.size, reply.sent.omitted.size,
           reply.read.header.is_truncated ? ", truncated" : "");
  drop_reply(&reply);
  if (strcmp(summary, expected) != 0) printf("The reply was: %s\n", summary);
  return strcmp(summary, expected) == 0;
}

static void expect_true_reply(const Facts *facts, int type) {
  Reply reply = ask(edns_query(facts->name, type, AMPLE_SIZE));

  int code = type == AXFR || type == IXFR ? NOTIMP : facts->code;
  EXPECT(reply.read.header.response_code == code);
  EXPECT(reply.read.header.is_authoritative == (code == NOERROR || code == NXDOMAIN));

  size_t counts[MX + 1] = {0};
  for (size_t i = 0; i < reply.read.answers.size; i++) {
    EXPECT(reply.read.answers.data[i].type_code <= MX);
    counts[reply.read.answers.data[i].type_code]++;
  }
  for (int held = 0; held <= MX; held++) {
    EXPECT(counts[held] == (type == held || type == ANY ? facts->counts[held] : 0));
  }
  drop_reply(&reply);
}

// Writes the name with a capital wherever `capitals` has a bit set.
static void spell(char *spelling, const char *name, unsigned capitals) {
  for (size_t i = 0; i <= strlen(name); i++) {
    spelling[i] = capitals >> i & 1 ? toupper(name[i]) : tolower(name[i]);
  }
}

static void expect_among(dnsfit_RecordList some, dnsfit_RecordList all) {
  for (size_t i = 0; i < some.size; i++) {
    bool is_found = false;
    for (size_t j = 0; j < all.size; j++) {
      is_found |= has_same_bytes(some.data[i].name, all.data[j].name) &&
                  has_same_bytes(some.data[i].data, all.data[j].data);
    }
    EXPECT(is_found);
  }
}

// Asks in every spelling, and compares with the replies for the zone's own, which is in lower case.
static void expect_same_answers(const char *name, int type, int edns_size) {
  char spelling[32];
  spell(spelling, name, 0);
  Reply plain = ask(edns_query(spelling, type, edns_size));
  Reply whole = ask(edns_query(spelling, type, AMPLE_SIZE));

  for (unsigned capitals = 0; capitals < 1u << strlen(name); capitals++) {
    spell(spelling, name, capitals);
    Reply reply = ask(edns_query(spelling, type, edns_size));
    EXPECT(reply.read.header.response_code == plain.read.header.response_code);
    EXPECT(reply.read.header.is_truncated == plain.read.header.is_truncated);
    EXPECT(reply.read.answers.size == plain.read.answers.size);
    for (size_t i = 0; i < reply.read.answers.size; i++) {
      EXPECT(has_same_bytes(reply.read.answers.data[i].name, as_name(spelling)));
      EXPECT(has_same_bytes(reply.read.answers.data[i].data, plain.read.answers.data[i].data));
    }

    // Supporting records keep the zone's spelling, so there may be room for fewer.
    expect_among(reply.read.authority, whole.read.authority);
    expect_among(reply.read.additional, whole.read.additional);
    drop_reply(&reply);
  }
  drop_reply(&plain);
  drop_reply(&whole);
}

static void test_the_zone_sheds_and_truncates(void) {
  EXPECT(gets_summary(plain_query("\7example", MX), "code 0, records 2/1/1, omitted 40"));
  EXPECT(gets_summary(edns_query("\7example", MX, AMPLE_SIZE),
                      "code 0, records 2/1/42, omitted 0"));
  EXPECT(gets_summary(plain_query("\4pool\7example", A),
                      "code 0, records 0/0/0, omitted 41, truncated"));
  EXPECT(gets_summary(edns_query("\4POOL\7example", A, AMPLE_SIZE),
                      "code 0, records 40/1/1, omitted 0"));
}

static void test_the_zone_says_why_it_has_no_answer(void) {
  EXPECT(gets_summary(plain_query("\4mail\7example", AAAA), "code 0, records 0/1/0, omitted 0"));
  EXPECT(gets_summary(plain_query("\2no\7example", A), "code 3, records 0/1/0, omitted 0"));
  EXPECT(gets_summary(plain_query("\3net", A), "code 5, records 0/0/0, omitted 0"));

  Query looping = with_question(empty_query, LIST("\300\14"), A, CLASS_IN);
  EXPECT(gets_summary(looping, "code 1, records 0/0/0, omitted 0"));

  Query too_new = with_opt(plain_query("\7example", MX), AMPLE_SIZE, 1);
  EXPECT(gets_summary(too_new, "code 0, records 0/0/1, omitted 0"));

  Query response = with_flags(empty_query, IS_RESPONSE);
  dnsfit_Packed packed;
  EXPECT(!answer_query((dnsfit_Bytes){response.bytes, response.size}, &packed));
}

static void test_any_gets_all_of_the_records_of_a_name(void) {
  Query query = plain_query("\4mail\7example", ANY);
  EXPECT(gets_bytes(with_flags(query, RECURSION_DESIRED), LIST(
      "\0\7\205\0\0\1\0\1\0\1\0\0" "\4mail\7example\0\0\377\0\1"
      "\300\14" "\0\1\0\1\0\0\16\20" "\0\4" "\300\0\2\31"
      "\300\21" "\0\2\0\1\0\0\16\20" "\0\5" "\2ns\300\21")));

  // The NS record is an answer here, so it isn't given again as authority.
  EXPECT(gets_summary(plain_query("\7example", ANY), "code 0, records 4/0/2, omitted 40"));
  EXPECT(gets_summary(edns_query("\7example", ANY, AMPLE_SIZE),
                      "code 0, records 4/0/43, omitted 0"));
  EXPECT(gets_summary(plain_query("\4pool\7example", ANY),
                      "code 0, records 0/0/0, omitted 41, truncated"));
  EXPECT(gets_summary(plain_query("\2no\7example", ANY), "code 3, records 0/1/0, omitted 0"));
}

static void test_a_transfer_is_not_implemented(void) {
  EXPECT(gets_summary(plain_query("\7example", AXFR), "code 4, records 0/0/0, omitted 0"));
  EXPECT(gets_summary(edns_query("\7example", IXFR, AMPLE_SIZE),
                      "code 4, records 0/0/1, omitted 0"));
}

static void test_the_zone_tells_the_truth_about_every_type(void) {
  for (size_t i = 0; i < COUNT(names); i++) {
    for (int type = 0; type <= 0xffff; type++) expect_true_reply(&names[i], type);
  }
}

static void test_every_spelling_gets_the_same_answers_under_its_own_name(void) {
  int types[] = {A, NS, SOA, MX, ANY};
  for (size_t i = 0; i < COUNT(names); i++) {
    for (size_t j = 0; j < COUNT(types); j++) {
      // The pool's addresses just fit in the second size.
      expect_same_answers(names[i].name, types[j], 680);
      expect_same_answers(names[i].name, types[j], 681);
      expect_same_answers(names[i].name, types[j], AMPLE_SIZE);
    }
  }
}

static void test_the_zone_keeps_to_the_size_that_a_client_accepts(void) {
  // The pool's addresses and an OPT record take 681 bytes. A size below 512 counts as 512.
  EXPECT(gets_summary(edns_query("\4pool\7example", A, 681), "code 0, records 40/0/1, omitted 1"));
  EXPECT(gets_summary(edns_query("\4pool\7example", A, 680),
                      "code 0, records 0/0/1, omitted 41, truncated"));
  EXPECT(gets_summary(edns_query("\7example", MX, 0), "code 0, records 2/1/2, omitted 40"));
}

static void test_a_question_in_mixed_case_gets_all_of_its_answers(void) {
  Query query = edns_query("\4POOL\7eXample", A, 690);
  EXPECT(gets_summary(query, "code 0, records 40/0/1, omitted 1"));

  Reply reply = ask(query);
  dnsfit_U8List bytes = reply.sent.bytes;
  EXPECT(bytes.size == 681);

  // Each answer's name points to the question's, and the OPT record follows them.
  EXPECT(memcmp(bytes.data + 12, "\4POOL\7eXample", 14) == 0);
  for (int i = 0; i < 40; i++) EXPECT(memcmp(bytes.data + 30 + 16 * i, "\300\14", 2) == 0);
  EXPECT(memcmp(bytes.data + 670, "\0\0\51", 3) == 0);
  drop_reply(&reply);
}

static void test_a_later_version_of_edns_gets_badvers(void) {
  Query query = with_opt(plain_query("\7example", MX), AMPLE_SIZE, 1);
  EXPECT(gets_bytes(with_flags(query, RECURSION_DESIRED), LIST(
      "\0\7\201\0\0\1\0\0\0\0\0\1" "\7example\0\0\17\0\1" "\0\0\51\4\320" "\1\0\0\0" "\0\0")));
}

static void test_two_opt_records_get_formerr(void) {
  Query query = with_opt(edns_query("\4mail\7example", A, AMPLE_SIZE), AMPLE_SIZE, 0);
  EXPECT(gets_bytes(with_flags(query, RECURSION_DESIRED), LIST(
      "\0\7\201\1\0\1\0\0\0\0\0\1" "\4mail\7example\0\0\1\0\1" "\0\0\51\4\320" "\0\0\0\0" "\0\0")));
}

// Each query has four records, cut into three sections in every way. Each of them is an OPT record
// or an empty TXT record, and the OPT records are of this version.
static void test_a_query_gets_formerr_just_if_it_has_several_opt_records(uint8_t version) {
  for (int opts = 0; opts < 16; opts++) {
    for (int answers = 0; answers <= 4; answers++) {
      for (int authority = 0; answers + authority <= 4; authority++) {
        Query query = plain_query("", A);
        int opt_count = 0;
        for (int i = 0; i < 4; i++) {
          bool is_opt = opts >> i & 1;
          Section section = i < answers ? ANSWERS : i < answers + authority ? AUTHORITY : ADDITIONAL;
          query = with_record(query, section, is_opt ? OPT : TXT, AMPLE_SIZE, version);
          opt_count += is_opt;
        }

        // The question is for the root, so it's otherwise refused. BADVERS has 0 in the header.
        bool has_edns = opts >> (answers + authority) != 0;
        const char *expected = opt_count > 1 ? "code 1, records 0/0/1, omitted 0"
                               : !has_edns   ? "code 5, records 0/0/0, omitted 0"
                               : version > 0 ? "code 0, records 0/0/1, omitted 0"
                                             : "code 5, records 0/0/1, omitted 0";
        EXPECT(gets_summary(query, expected));
      }
    }
  }
}

static void test_an_unknown_opcode_comes_before_formerr_and_badvers(void) {
  Query query = with_flags(plain_query("\7example", MX), OPCODE_STATUS);
  EXPECT(gets_bytes(with_opt(with_opt(query, AMPLE_SIZE, 1), AMPLE_SIZE, 1), LIST(
      "\0\7\220\4\0\1\0\0\0\0\0\1" "\7example\0\0\17\0\1" "\0\0\51\4\320" "\0\0\0\0" "\0\0")));
}

static void test_a_transfer_comes_after_badvers_and_before_refused(void) {
  Query query = with_question(empty_query, LIST("\3net\0"), AXFR, CLASS_CH);
  EXPECT(gets_bytes(query, LIST("\0\7\200\4\0\1\0\0\0\0\0\0" "\3net\0\0\374\0\3")));
  EXPECT(gets_bytes(with_opt(query, AMPLE_SIZE, 1), LIST(
      "\0\7\200\0\0\1\0\0\0\0\0\1" "\3net\0\0\374\0\3" "\0\0\51\4\320" "\1\0\0\0" "\0\0")));
}

static void test_another_class_is_refused(void) {
  Query query = with_question(empty_query, LIST("\7example\0"), MX, CLASS_CH);
  EXPECT(gets_bytes(query, LIST("\0\7\200\5\0\1\0\0\0\0\0\0" "\7example\0\0\17\0\3")));
}

static void test_two_questions_get_formerr(void) {
  Query query = with_question(plain_query("\7example", MX), LIST("\4mail\7example\0"), A, CLASS_IN);
  EXPECT(gets_bytes(query, LIST("\0\7\200\1\0\0\0\0\0\0\0\0")));
}

int main(void) {
  load_zone();
  test_the_zone_sheds_and_truncates();
  test_the_zone_says_why_it_has_no_answer();
  test_the_zone_tells_the_truth_about_every_type();
  test_every_spelling_gets_the_same_answers_under_its_own_name();
  test_any_gets_all_of_the_records_of_a_name();
  test_a_transfer_is_not_implemented();
  test_the_zone_keeps_to_the_size_that_a_client_accepts();
  test_a_question_in_mixed_case_gets_all_of_its_answers();
  test_a_later_version_of_edns_gets_badvers();
  test_a_query_gets_formerr_just_if_it_has_several_opt_records(0);
  test_a_query_gets_formerr_just_if_it_has_several_opt_records(1);
  test_two_opt_records_get_formerr();
  test_an_unknown_opcode_comes_before_formerr_and_badvers();
  test_a_transfer_comes_after_badvers_and_before_refused();
  test_another_class_is_refused();
  test_two_questions_get_formerr();
  puts("The zone's tests passed.");
}
