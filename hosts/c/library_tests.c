// Tests the library through its C interface.
#include "expect.h"

static void test_a_message_is_decoded(void) {
  dnsfit_MessageOrMalformed decoded = dnsfit_decode(BYTES(
      "\x12\x34\x84\0\0\1\0\1\0\0\0\0"
      "\7example\0" "\0\17\0\1"
      "\300\14" "\0\17\0\1\0\0\1\54" "\0\11" "\0\12\4mail\300\14"));
  EXPECT(decoded.kind == dnsfit_MessageOrMalformed_ok);

  dnsfit_Message *message = &decoded.ok;
  EXPECT(message->header.id == 0x1234 && message->header.is_authoritative);
  EXPECT(message->questions.size == 1 && message->answers.size == 1);
  EXPECT(has_same_bytes(message->answers.data[0].name, LIST("\7example\0")));
  EXPECT(has_same_bytes(message->answers.data[0].data, LIST("\0\12\4mail\7example\0")));
  dnsfit_drop_Message(message);
}

static void test_a_loop_is_refused(void) {
  dnsfit_Bytes datagram = BYTES("\x12\x34\0\0\0\1\0\0\0\0\0\0" "\3www\300\14" "\0\1\0\1");
  dnsfit_MessageOrMalformed decoded = dnsfit_decode(datagram);
  EXPECT(decoded.kind == dnsfit_MessageOrMalformed_failed);
  EXPECT(decoded.failed.flaw == dnsfit_Flaw_pointer_loop && decoded.failed.offset == 16);

  dnsfit_HeaderOrNone header = dnsfit_decode_header(datagram);
  EXPECT(header.is_some && header.value.id == 0x1234);
  EXPECT(!dnsfit_decode_header((dnsfit_Bytes){NULL, 0}).is_some);
}

static void test_names_are_converted(void) {
  dnsfit_U8ListOrNone name = dnsfit_parse_name(BYTES("www.example"));
  EXPECT(name.is_some && has_same_bytes(name.value, LIST("\3www\7example\0")));
  dnsfit_TextOrNone text = dnsfit_format_name(as_bytes(name.value));
  EXPECT(text.is_some && text.value.size == 12 && memcmp(text.value.data, "www.example.", 12) == 0);
  dnsfit_drop_U8ListOrNone(&name);
  dnsfit_drop_TextOrNone(&text);
}

static void test_a_bad_entry_is_a_failure_and_not_a_crash(void) {
  dnsfit_Entry empty = {0};
  dnsfit_PackedOrPackError result = dnsfit_pack(&(dnsfit_Reply){.entries = {&empty, 1}}, 512);
  EXPECT(result.kind == dnsfit_PackedOrPackError_failed);
  EXPECT(result.failed.kind == dnsfit_PackError_bad_entry && result.failed.bad_entry == 0);
}

static void test_a_series_names_a_record_that_is_too_large(void) {
  static uint8_t data[490];
  dnsfit_Entry entries[] = {
      {dnsfit_Role_answer, {.name = LIST("\0"), .type_code = A}},
      {dnsfit_Role_answer, {.name = LIST("\0"), .type_code = NULL_TYPE, .data = {data, 490, 0}}},
  };
  dnsfit_Reply reply = {.header = {.id = 7}, .entries = {entries, 2}};

  dnsfit_SeriesOrPackError result = dnsfit_pack_series(&reply, 513);
  EXPECT(result.kind == dnsfit_SeriesOrPackError_ok && result.ok.omitted.size == 0);
  EXPECT(result.ok.messages.size == 2 && result.ok.messages.data[1].size == 513);
  EXPECT(has_same_bytes(result.ok.messages.data[0],
                        LIST("\0\7\200\0\0\0\0\1\0\0\0\0" "\0\0\1\0\0\0\0\0\0\0\0")));
  dnsfit_drop_Series(&result.ok);

  result = dnsfit_pack_series(&reply, 512);
  EXPECT(result.kind == dnsfit_SeriesOrPackError_failed);
  EXPECT(result.failed.kind == dnsfit_PackError_entry_too_large && result.failed.entry_too_large == 1);
}

static void test_a_reply_is_padded(void) {
  dnsfit_Entry entries[] = {
      {dnsfit_Role_required_additional,
       {.name = LIST("\0"), .type_code = OPT, .data = LIST("own")}},
      {dnsfit_Role_optional_additional, {.name = LIST("\0"), .type_code = A}},
  };
  dnsfit_Reply reply = {.header = {.id = 7}, .entries = {entries, 1}};

  dnsfit_PackedOrPackError result = dnsfit_pack_padded(&reply, 512, 16);
  EXPECT(result.kind == dnsfit_PackedOrPackError_ok && result.ok.omitted.size == 0);
  EXPECT(has_same_bytes(result.ok.bytes, LIST(
      "\0\7\200\0\0\0\0\0\0\0\0\1" "\0\0\51\0\0\0\0\0\0" "\0\11" "own" "\0\14\0\2\0\0")));
  dnsfit_drop_Packed(&result.ok);

  // The last of these would be 16 if it were cut to 16 or 32 bits.
  int64_t bad_sizes[] = {0, -1, 65536, INT64_MIN, INT64_MAX, 0x100000010};
  for (size_t i = 0; i < COUNT(bad_sizes); i++) {
    result = dnsfit_pack_padded(&reply, 512, bad_sizes[i]);
    EXPECT(result.kind == dnsfit_PackedOrPackError_failed);
    EXPECT(result.failed.kind == dnsfit_PackError_bad_block_size);
  }

  reply.entries.size = 2;
  result = dnsfit_pack_padded(&reply, 512, 16);
  EXPECT(result.kind == dnsfit_PackedOrPackError_failed);
  EXPECT(result.failed.kind == dnsfit_PackError_misplaced_opt);
}

static void test_a_reply_is_not_padded_twice(void) {
  dnsfit_Entry opt = {
      dnsfit_Role_required_additional,
      {.name = LIST("\0"), .type_code = OPT, .data = LIST("\0\14\0\2\0\0")}};
  dnsfit_PackedOrPackError result = dnsfit_pack_padded(&(dnsfit_Reply){.entries = {&opt, 1}}, 512, 16);
  EXPECT(result.kind == dnsfit_PackedOrPackError_failed);
  EXPECT(result.failed.kind == dnsfit_PackError_already_padded);
}

static void test_the_reasons_keep_their_numbers(void) {
  int reasons[] = {
      dnsfit_PackError_limit_too_small, dnsfit_PackError_limit_too_large, dnsfit_PackError_bad_header,
      dnsfit_PackError_bad_question,    dnsfit_PackError_bad_entry,       dnsfit_PackError_entry_too_large,
      dnsfit_PackError_bad_block_size,  dnsfit_PackError_misplaced_opt,   dnsfit_PackError_already_padded};
  for (size_t i = 0; i < COUNT(reasons); i++) EXPECT(reasons[i] == (int)i);
}

int main(void) {
  test_a_message_is_decoded();
  test_a_loop_is_refused();
  test_names_are_converted();
  test_a_bad_entry_is_a_failure_and_not_a_crash();
  test_a_series_names_a_record_that_is_too_large();
  test_a_reply_is_padded();
  test_a_reply_is_not_padded_twice();
  test_the_reasons_keep_their_numbers();
  puts("The library's tests passed.");
}
