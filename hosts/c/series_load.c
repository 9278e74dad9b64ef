// Packs series of a million records, reads them back, and prints how long the packing takes.
#include "expect.h"

enum { MILLION = 1000000, MAX_OPTS = 1000, NAME_ROOM = 80 };

static dnsfit_Entry entries[MILLION + MAX_OPTS];

// Makes a million addresses for hosts in "example", with `set_size` for each.
static void make_addresses(int set_size) {
  static char names[MILLION][24];
  static uint32_t addresses[MILLION];
  for (int i = 0; i < MILLION; i++) {
    size_t size = sprintf(names[i], "\7h%06d\7example", i / set_size) + 1;
    addresses[i] = i;
    entries[i] = (dnsfit_Entry){
        .role = dnsfit_Role_answer,
        .record = {.name = {(uint8_t *)names[i], size, 0}, .type_code = A, .class_code = 1,
                   .data = {(uint8_t *)&addresses[i], 4, 0}}};
  }
}

// Makes one set of PTR records, whose data are different names of 33 labels.
static void make_long_pointers(void) {
  static uint8_t names[MILLION][NAME_ROOM];
  make_addresses(MILLION);
  for (int i = 0; i < MILLION; i++) {
    for (int label = 0; label < 32; label++) {
      names[i][2 * label] = 1;
      names[i][2 * label + 1] = 'a' + (i >> (31 - label) & 1);
    }
    memcpy(names[i] + 64, "\7example", 9);
    entries[i].record.type_code = PTR;
    entries[i].record.data = (dnsfit_U8List){names[i], 64 + 9, 0};
  }
}

// Makes the second half of those records optional copies of the first half, in another case.
static void respell_half_as_copies(void) {
  for (int i = 0; i < MILLION / 2; i++) {
    dnsfit_Entry *copy = &entries[MILLION / 2 + i];
    copy->role = dnsfit_Role_optional_authority;
    memcpy(copy->record.data.data, entries[i].record.data.data, 64);
    memcpy(copy->record.data.data + 64, "\7EXAMPLE", 9);
  }
}

// Checks that a client gets the first `count` entries as answers, and each message's OPT records.
static void expect_answers(dnsfit_Series series, size_t limit, size_t count, size_t opt_count) {
  size_t next = 0;
  for (size_t i = 0; i < series.messages.size; i++) {
    dnsfit_U8List bytes = series.messages.data[i];
    dnsfit_MessageOrMalformed sent = dnsfit_decode(as_bytes(bytes));
    EXPECT(bytes.size <= limit && sent.kind == dnsfit_MessageOrMalformed_ok);
    EXPECT(!sent.ok.header.is_truncated && sent.ok.additional.size == opt_count);
    for (size_t j = 0; j < sent.ok.answers.size; j++, next++) {
      EXPECT(next < count && has_same_bytes(sent.ok.answers.data[j].name, entries[next].record.name));
      EXPECT(has_same_bytes(sent.ok.answers.data[j].data, entries[next].record.data));
    }
    dnsfit_drop_Message(&sent.ok);
  }
  EXPECT(next == count);
}

static void time_series(const char *what, int limit, int opt_count, size_t answer_count) {
  dnsfit_Question question = {.name = LIST("\7example\0"), .type_code = AXFR};
  for (int i = 0; i < opt_count; i++) {
    entries[MILLION + i] = (dnsfit_Entry){
        dnsfit_Role_required_additional, {.name = LIST("\0"), .type_code = OPT}};
  }
  dnsfit_Reply reply = {.questions = {&question, 1}, .entries = {entries, MILLION + opt_count}};

  double start = now();
  dnsfit_SeriesOrPackError result = dnsfit_pack_series(&reply, limit);
  EXPECT(result.kind == dnsfit_SeriesOrPackError_ok);
  printf("%10.2f s   %s, in %zu messages\n", now() - start, what, result.ok.messages.size);

  expect_answers(result.ok, limit, answer_count, opt_count);
  dnsfit_drop_Series(&result.ok);
}

int main(void) {
  make_addresses(1);
  time_series("a million hosts", 65535, 1, MILLION);
  time_series("a million hosts under a limit of 60", 60, 1, MILLION);
  time_series("a million hosts and 1,000 OPT records", 65535, MAX_OPTS, MILLION);

  // There's no room for the optional half, since the others go out one at a time.
  for (int i = MILLION / 2; i < MILLION; i++) entries[i].role = dnsfit_Role_optional_additional;
  time_series("half a million hosts, and as many optional ones", 60, 1, MILLION / 2);

  make_addresses(MILLION);
  time_series("one set of a million addresses", 65535, 1, MILLION);
  time_series("one set of a million addresses under a limit of 60", 60, 1, MILLION);

  make_long_pointers();
  time_series("one set of a million long names", 65535, 1, MILLION);

  respell_half_as_copies();
  time_series("half a million long names, and a copy of each", 65535, 1, MILLION / 2);
}
