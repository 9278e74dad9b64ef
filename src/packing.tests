import ./decoding { read_message }
import ./message { Question, Record }
import ./outcomes { Outcome, outcome }
import ./reply { Entry, Role }
import ./samples {
  address, answer, hex, opt, optional_additional, optional_authority, question, record, reply_of,
  required_additional, required_authority, signature, wire,
}
import ./types

fn pack_entries(entries: [Entry], limit: Int) -> Packed { pack_reply(reply_of(entries), limit) }

fn pack_header(header: Header) -> Packed {
  pack_reply(Reply { header, questions: [], entries: [] }, 512)
}

test "each record goes in its section, whatever order they come in" {
  entries = [
    optional_additional(address("ns.example", 53)),
    optional_authority(record("example", types.ns, wire("ns.example"))),
    answer(address("example", 2)),
    answer(address("example", 1)),
  ]

  expect pack_reply(reply_of(entries, [question("example", types.a)]), 512).bytes == hex("""
    0007 8000 0001 0002 0001 0001
    076578616d706c65 00 0001 0001
    c00c 0001 0001 0000012c 0004 c0000202
    c00c 0001 0001 0000012c 0004 c0000201
    c00c 0002 0001 0000012c 0005 026e73 c00c
    c045 0001 0001 0000012c 0004 c0000235
    """)
}

test "the header is the caller's, but for the two flags that pack sets" (id: u16, flags: u16) {
  header = Header.from_flags(id, flags)
  expect read_message(pack_header(header).bytes).header
    == Header { ..header, is_response: true, is_truncated: false }
}

test "a code that doesn't fit in the header is refused" {
  expect pack_header(Header { id: 7, opcode: 16 }) fails :bad_header
  expect pack_header(Header { id: 7, response_code: 16 }) fails :bad_header
}

test "the limit has to hold the question, and be a message's size" {
  expect pack_entries([], each(-1, 0, 11, 12, 24)) fails :limit_too_small
  expect pack_entries([], each(25, 65535)).bytes.size == 25
  expect pack_entries([], 65536) fails :limit_too_large
}

test "a bad question or entry is named, even if it wouldn't have fitted" {
  questions = [
    question("a", types.a),
    Question { name: "a".bytes, type_code: types.a, class_code: 1 },
  ]
  expect pack_reply(reply_of([], questions), 512) fails :bad_question(1)

  entries = [
    answer(address("example", 1)),
    optional_authority(record("example", types.ns, [0xc0, 12])),
  ]

  expect pack_entries(entries, each(25, 512)) fails :bad_entry(1)
}

// Each address takes 16 bytes, and 2 more if its name is new.
test "optional sets are shed whole, and a later one can use the room that's left" {
  entries = [
    answer(address("example", 1)),
    optional_additional(address("a.example", 1)),
    optional_additional(address("b.example", 1)),
    optional_additional(address("a.example", 2)),
  ]

  expect outcome(entries, 93) == Outcome { size: 93 }
  expect outcome(entries, each(92, 75)) == Outcome { size: 75, omitted: [2] }
  expect outcome(entries, each(74, 59)) == Outcome { size: 59, omitted: [1, 3] }
  expect outcome(entries, each(58, 41)) == Outcome { size: 41, omitted: [1, 2, 3] }
  expect outcome(entries, 40) == Outcome { size: 25, omitted: [0, 1, 2, 3], is_truncated: true }
}

test "all of a large set is measured, so that it doesn't take the place of one that fits" {
  var entries = List.filled_by(200, host => optional_additional(address("example", u8(host))))
  entries.push(optional_additional(address("a.example", 1)))
  expect outcome(entries, 25 + 200 * 16) == Outcome { size: 25 + 200 * 16, omitted: [200] }
  expect outcome(entries, 25 + 200 * 16 - 1)
    == Outcome { size: 43, omitted: List.filled_by(200, i => Size(i)) }
}

test "however many sets come first, an optional one fills a gap and a required one doesn't" {
  role: Role = each(:optional_additional, :answer)
  var entries =
    List.filled_by(303, i => Entry { role, record: record("example", u16(1000 + i), []) })

  // Each of the others takes 12 bytes.
  for index in [300, 301] { entries[index].record.data = List.filled(100, u8(0)) }
  Outcome { omitted, is_truncated, .. } = outcome(entries, 25 + 301 * 12)
  expect is_truncated == role.is_required
  if is_truncated { expect omitted == [300, 301, 302] } else { expect omitted == [300, 301] }
}

test "a required record gets its room before an optional one in an earlier section" {
  entries = [
    optional_authority(record("example", types.ns, wire("a.example"))),
    required_additional(address("a.example", 1)),
  ]

  expect outcome(entries, 57) == Outcome { size: 57 }
  expect outcome(entries, each(56, 43)) == Outcome { size: 43, omitted: [0] }
  expect outcome(entries, 42) == Outcome { size: 25, omitted: [0, 1], is_truncated: true }
}

test "optional copies of the answers are shed together, and the answers stay" {
  entries = [
    answer(address("example", 1)),
    answer(address("example", 2)),
    optional_additional(address("example", 1)),
    optional_additional(address("example", 2)),
  ]

  expect outcome(entries, 89) == Outcome { size: 89 }
  expect outcome(entries, each(88, 57)) == Outcome { size: 57, omitted: [2, 3] }
  expect outcome(entries, 56) == Outcome { size: 25, omitted: [0, 1, 2, 3], is_truncated: true }
}

test "a truncated reply has the first required sets, and no optional one" {
  entries = [
    answer(record("example", types.cname, wire("a.example"))),
    answer(record("a.example", types.txt, [u8(0); 100])),
    required_additional(address("a.example", 1)),
    optional_additional(address("example", 1)),
  ]

  expect outcome(entries, 100) == Outcome { size: 41, omitted: [1, 2, 3], is_truncated: true }
}

test "an OPT record stays, even at the cost of an answer" {
  entries = [answer(address("example", 1)), opt(:optional_additional)]

  expect outcome(entries, 52) == Outcome { size: 52 }
  expect outcome(entries, each(51, 36)) == Outcome { size: 36, omitted: [0], is_truncated: true }
  expect pack_entries(entries, 35) fails :limit_too_small
}

test "a record that has the question's own spelling saves a copy of the name" {
  expect outcome([answer(address("example", 1))], 41) == Outcome { size: 41 }

  other_case = [answer(address("eXample", 1))]
  expect outcome(other_case, 48) == Outcome { size: 48 }
  expect outcome(other_case, 47) == Outcome { size: 25, omitted: [0], is_truncated: true }
}

test "a set that was taken back leaves no name behind to point to" {
  entries = [
    optional_additional(record("long.example", types.txt, [u8(0); 100])),
    optional_additional(address("long.example", 1)),
    optional_additional(address("example", 1)),
  ]

  // The second takes 21 bytes with its own label. If it seemed to take 16, it would beat the third.
  expect outcome(entries, 45) == Outcome { size: 41, omitted: [0, 1] }
}

test "a set that was taken back leaves no suffix of even the longest name" {
  name = "a.".repeat(each(1..=127))
  entries = [
    optional_additional(record("a.".repeat(127), types.null, [u8(0); 100])),
    optional_additional(record(name, types.txt, [u8(0); 2])),
    optional_additional(record("", types.txt, [0])),
  ]

  expect outcome(entries, 25 + wire(name).size + 12)
    == Outcome { size: 25 + wire(name).size + 12, omitted: [0, 2] }
  expect outcome(entries, 25 + wire(name).size + 11) == Outcome { size: 37, omitted: [0, 1] }
}

test "an optional set goes if it would push a shared name beyond a pointer's reach" {
  var entries: List<Entry> = [
    optional_authority(record("example", types.txt, [0])),
    optional_authority(record("example", types.null, List.filled(17_000, u8(0)))),
  ]

  for host in 0..100 {
    entries.push(required_additional(address("far.example", u8(host))))
  }

  // Behind the large record, each address has to spell out its first label.
  size_if_shared = 25 + 13 + 17_012 + 4 + 100 * 16
  expect outcome(entries, size_if_shared + 99 * 4) == Outcome { size: size_if_shared + 99 * 4 }
  expect outcome(entries, size_if_shared) == Outcome { size: size_if_shared - 17_012, omitted: [1] }
}

// Returns how many of 12 optional sets are dropped, when they all seem to fit, but the last
// `excess` of them would push the name of the required set beyond a pointer's reach.
fn dropped_sets(excess: Int) -> Int {
  // Each optional record takes 20 bytes. Behind those that may stay, the name is just in reach.
  filler = List.filled(0x3fff - 25 - 12 - 20 * (12 - excess), u8(0))
  var entries: List<Entry> = [answer(record("example", types.null, filler))]
  for i in 0..12 {
    item = record("example", u16(1000 + i), [u8(0); 8])
    entries.push(optional_authority(item))
  }

  for host in 0..100 {
    entries.push(required_additional(address("far.example", u8(host))))
  }

  Outcome { omitted, is_truncated, .. } = outcome(entries, 0x3fff + 20 * excess + 4 + 100 * 16)
  expect not is_truncated
  expect omitted == List.filled_by(omitted.size, i => Size(13 - omitted.size + i))
  omitted.size
}

test "sets that push a name out of reach are dropped one, two and four at a time" {
  expect List.filled_by(13, excess => dropped_sets(excess))
    == [0, 1, 3, 3, 7, 7, 7, 7, 12, 12, 12, 12, 12]
}

test "a truncated reply also drops just its last set, if that's the one that pushes a name too far" {
  filler = List.filled(0x3fff - 25 - 12, u8(0))
  var entries: List<Entry> = [answer(record("example", types.null, filler))]
  for host in 0..100 {
    entries.push(required_additional(address("far.example", u8(host))))
  }

  entries.push(required_authority(record("example", types.txt, [0])))
  expect outcome(entries, 0x3fff + 4 + 100 * 16 + 13)
    == Outcome { size: 0x3fff + 4 + 100 * 16, omitted: [101], is_truncated: true }
}

test "the required sets have to fit without the help of an optional one" {
  var entries: List<Entry> = [
    optional_authority(record("far.example", types.txt, [0])),
    required_authority(record("example", types.null, List.filled(17_000, u8(0)))),
  ]

  for host in 0..100 {
    entries.push(required_additional(address("far.example", u8(host))))
  }

  // Only the optional record puts the addresses' name within a pointer's reach.
  limit = 25 + 17 + 17_012 + 100 * 16
  expect outcome(entries, limit) == Outcome { size: limit }

  extra = each(address("example", 1), signature("example", types.a))
  entries.push(optional_additional(extra))
  expect outcome(entries, limit).is_truncated
}

// These tests compare with bytes that were worked out by hand, and don't use the decoder.

test "every bit of a type, a class and a TTL is written" {
  questions = [
    Question { name: [0], type_code: 0xfffe, class_code: 3 },
    Question { name: [0], type_code: 0x0102, class_code: 0xfffd },
  ]

  item = Record { name: [0], type_code: 0xfffc, class_code: 0xfffb, ttl: 0xfffe_fdfc, data: [] }
  entries = [answer(item)]
  expect pack_reply(reply_of(entries, questions), 512).bytes == hex("""
    0007 8000 0002 0001 0000 0000
    00 fffe 0003
    00 0102 fffd
    00 fffc fffb fffefdfc 0000
    """)
}

// In a sample of data, N stands for the question's name.
fn spelled_out(data: Str) -> List<u8> { hex(data.replace("N", "076578616d706c6500")) }

// Returns the data of the only answer, as it's written.
fn packed_data(type_code: u16, data: Str) -> List<u8> {
  item = record("example", type_code, spelled_out(data))
  bytes = pack_entries([answer(item)], 512).bytes
  expect bytes.load_be16(35) == bytes.size - 37
  bytes[37..]
}

test "names are shared in the data of each type of RFC 1035" {
  expect packed_data(each(2, 3, 4, 5, 7, 8, 9, 12), "0161 N") == hex("0161 c00c")

  timers = "00000001 00000002 00000003 00000004 00000005"
  expect packed_data(6, "0161 N 0162 0161 N {timers}") == hex("0161 c00c 0162 c025 {timers}")
  expect packed_data(14, "N 0161 N") == hex("c00c 0161 c00c")
  expect packed_data(15, "000a N") == hex("000a c00c")
}

test "no pointer is written in the data of a later type, where a client may not follow it" {
  samples: List<(u16, Str)> = [
    (17, "N N"),                                                // RP
    (18, "0001 N"),                                             // AFSDB
    (21, "000a N"),                                             // RT
    (24, "0001 08 01 0000012c 00000002 00000001 0007 N 0102"),  // SIG
    (26, "000a N N"),                                           // PX
    (30, "N 4000"),                                             // NXT
    (33, "0001 0002 0035 N"),                                   // SRV
    (35, "0001 0002 0153 00 00 N"),                             // NAPTR
    (36, "000a N"),                                             // KX
    (39, "N"),                                                  // DNAME
    (47, "N 000140"),                                           // NSEC
    (65, "0001 N"),                                             // HTTPS
    (65280, "N"),
  ]

  for (type_code, data) in samples { expect packed_data(type_code, data) == spelled_out(data) }
}
