// Runs ordinary messages and the largest ones through the library, and prints how long they take.
#include "expect.h"

enum { MANY = 65535, ROUNDS = 100000 };

static void report(const char *what, double start, int rounds) {
  printf("%10.2f us  %s\n", (now() - start) / rounds * 1e6, what);
}

static void time_decode(const char *what, dnsfit_Bytes datagram, int rounds) {
  double start = now();
  for (int i = 0; i < rounds; i++) {
    dnsfit_MessageOrMalformed result = dnsfit_decode(datagram);
    EXPECT(result.kind == dnsfit_MessageOrMalformed_ok);
    dnsfit_drop_Message(&result.ok);
  }
  report(what, start, rounds);
}

// Fills a message with questions whose names each take 127 labels and 127 pointers to read.
static dnsfit_Bytes slowest_datagram(void) {
  static uint8_t bytes[dnsfit_max_message_size];
  size_t size = 12, count = 0, previous = 0;
  for (; size + 8 <= sizeof bytes; count++) {
    size_t start = size;
    if (count < 127) bytes[size++] = 1, bytes[size++] = 'a';
    if (count > 0) bytes[size++] = 0xc0 | previous >> 8;
    bytes[size++] = previous & 0xff;
    if (count < 127) previous = start;
    size += 4;
  }
  bytes[4] = count >> 8, bytes[5] = count & 0xff;
  return (dnsfit_Bytes){bytes, size};
}

static dnsfit_Entry entries[MANY];

// Makes addresses for hosts in "example", with `set_size` for each. The first are answers.
static dnsfit_Reply addresses(int count, int set_size, int answer_count) {
  static char names[MANY][24];
  static dnsfit_Question question;
  question = (dnsfit_Question){.name = LIST("\7example\0"), .type_code = A};
  for (int i = 0; i < count; i++) {
    size_t size = sprintf(names[i], "\6h%05d\7example", i / set_size) + 1;
    entries[i] = (dnsfit_Entry){
        .role = i < answer_count ? dnsfit_Role_answer : dnsfit_Role_optional_additional,
        .record = {.name = {(uint8_t *)names[i], size, 0}, .type_code = A, .class_code = 1,
                   .data = LIST("\300\0\2\1")}};
  }
  return (dnsfit_Reply){.questions = {&question, 1}, .entries = {entries, count}};
}

// Makes optional addresses for hosts in "example", each followed by a signature of 20 bytes.
static dnsfit_Reply signed_addresses(int count) {
  static uint8_t signature[20] = {0, 1};
  dnsfit_Reply reply = addresses(count, 2, 0);
  for (int i = 1; i < count; i += 2) {
    entries[i].record.type_code = RRSIG;
    entries[i].record.data = (dnsfit_U8List){signature, sizeof signature, 0};
  }
  return reply;
}

static void time_pack(const char *what, dnsfit_Reply reply, int limit, int rounds, size_t kept) {
  dnsfit_PackedOrPackError result;
  double start = now();
  for (int i = 0; i < rounds; i++) {
    if (i > 0) dnsfit_drop_Packed(&result.ok);
    result = dnsfit_pack(&reply, limit);
    EXPECT(result.kind == dnsfit_PackedOrPackError_ok);
  }
  report(what, start, rounds);

  dnsfit_U8List bytes = result.ok.bytes;
  EXPECT(bytes.size <= (size_t)limit && result.ok.omitted.size == reply.entries.size - kept);
  dnsfit_MessageOrMalformed sent = dnsfit_decode(as_bytes(bytes));
  EXPECT(sent.kind == dnsfit_MessageOrMalformed_ok);
  EXPECT(sent.ok.answers.size + sent.ok.authority.size + sent.ok.additional.size == kept);
  dnsfit_drop_Message(&sent.ok);
  dnsfit_drop_Packed(&result.ok);
}

// Makes the reply's last entry an OPT record with so many empty options, and pads it to one block.
static void time_padded(const char *what, dnsfit_Reply reply, size_t options, size_t block_size, int rounds) {
  static uint8_t zeros[dnsfit_max_message_size];
  entries[reply.entries.size - 1] = (dnsfit_Entry){
      dnsfit_Role_required_additional,
      {.name = LIST("\0"), .type_code = OPT, .data = {zeros, 4 * options, 0}}};
  double start = now();
  for (int i = 0; i < rounds; i++) {
    dnsfit_PackedOrPackError result = dnsfit_pack_padded(&reply, 65535, block_size);
    EXPECT(result.kind == dnsfit_PackedOrPackError_ok && result.ok.bytes.size == block_size);
    dnsfit_drop_Packed(&result.ok);
  }
  report(what, start, rounds);
}

int main(void) {
  time_decode("decode a query with EDNS",
              BYTES("\0\7\1\0\0\1\0\0\0\0\0\1" "\3www\7example\0\0\1\0\1" "\0\0\51\4\320\0\0\0\0\0\0"),
              ROUNDS);
  time_decode("decode 64 KB of the slowest names", slowest_datagram(), 3);

  // The header and the question take 25 bytes, an address 16, and a new name 7 more.
  time_pack("pack 8 records that fit", addresses(8, 2, 2), 512, ROUNDS, 8);
  time_pack("pack 40 records into 512 bytes", addresses(40, 2, 2), 512, ROUNDS, 24);
  time_pack("pack 65,535 optional sets into 64 KB", addresses(MANY, 1, 0), 65535, 3, 2848);
  time_pack("pack 65,535 required sets into 64 KB", addresses(MANY, 1, MANY), 65535, 3, 2848);
  time_pack("omit one set of 65,535 records", addresses(MANY, MANY, MANY), 65535, 3, 0);

  // The first 298 signed addresses take 55 bytes each, and later ones 62, since their names are out
  // of a pointer's reach. That leaves 61, which is room for either record of the next one alone.
  time_pack("pack 32,767 signed sets into 64 KB", signed_addresses(MANY - 1), 65518, 3, 2 * (298 + 791));

  // Each of these sets belongs ahead of the required ones, so it moves them all.
  dnsfit_Reply reply = addresses(MANY, 1, 0);
  for (int i = 0; i < MANY; i++) {
    entries[i].role = i < 1400 ? dnsfit_Role_required_additional : dnsfit_Role_optional_authority;
  }
  time_pack("pack optional sets ahead of 1,400 required ones", reply, 65535, 3, 2848);

  time_padded("pad 8 records to 468 bytes", addresses(8, 2, 2), 0, 468, ROUNDS);
  time_padded("pad 8 records to 64 KB", addresses(8, 2, 2), 0, 65535, 1000);
  time_padded("pad an OPT record of 16,373 options", addresses(1, 1, 0), 16373, 65535, 100);
  time_padded("shed 65,534 sets, and pad the rest to 64 KB", addresses(MANY, 1, 0), 0, 65535, 3);
}
