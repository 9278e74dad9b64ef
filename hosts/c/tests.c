// Tests the library through its C interface.
#include <stdio.h>
#include <stdlib.h>
#include <string.h>

#include "dnsfit.h"

#define EXPECT(condition) expect(condition, #condition, __LINE__)

// A string literal's bytes, without the zero that C adds.
#define BYTES(literal) ((dnsfit_Bytes){(const uint8_t *)(literal), sizeof(literal) - 1})

static void expect(bool is_true, const char *what, int line) {
  if (is_true) return;
  printf("tests.c:%d: failed: %s\n", line, what);
  exit(1);
}

static bool is_equal(dnsfit_U8List actual, dnsfit_Bytes expected) {
  return actual.size == expected.size && memcmp(actual.data, expected.data, actual.size) == 0;
}

static void test_a_message_is_decoded(void) {
  dnsfit_MessageOrMalformed decoded = dnsfit_decode(BYTES(
      "\x12\x34\x84\0\0\1\0\1\0\0\0\0"
      "\7example\0" "\0\17\0\1"
      "\300\14" "\0\17\0\1\0\0\1\54" "\0\11" "\0\12\4mail\300\14"));
  EXPECT(decoded.kind == dnsfit_MessageOrMalformed_ok);

  dnsfit_Message *message = &decoded.ok;
  EXPECT(message->header.id == 0x1234 && message->header.is_authoritative);
  EXPECT(message->questions.size == 1 && message->answers.size == 1);
  EXPECT(is_equal(message->answers.data[0].name, BYTES("\7example\0")));
  EXPECT(is_equal(message->answers.data[0].data, BYTES("\0\12\4mail\7example\0")));
  dnsfit_drop_Message(message);
}

static void test_a_loop_is_refused(void) {
  dnsfit_Bytes datagram = BYTES("\x12\x34\0\0\0\1\0\0\0\0\0\0" "\3www\300\14" "\0\1\0\1");
  dnsfit_MessageOrMalformed decoded = dnsfit_decode(datagram);
  EXPECT(decoded.kind == dnsfit_MessageOrMalformed_failed);
  EXPECT(decoded.failed.flaw == dnsfit_Flaw_pointer_loop && decoded.failed.offset == 16);

  dnsfit_HeaderOrNone header = dnsfit_decode_header(datagram);
  EXPECT(header.is_some && header.value.id == 0x1234);
  EXPECT(!dnsfit_decode_header((dnsfit_Bytes){NULL, 0}).is_some);
}

int main(void) {
  test_a_message_is_decoded();
  test_a_loop_is_refused();
  puts("The C tests passed.");
}
