import ./checked { check_record }
import ./message { Record }
import ./samples { address, hex, record, wire }

// Returns what comes after the header.
fn written(records: [Record]) -> List<u8> {
  var writer = Writer(max_message_size)
  for item in records {
    expect writer.add_record(check_record(item) else panic("a bad sample"))
  }

  writer.bytes[header_size..]
}

const fields = "0001 0000012c"  // The class and TTL of each sample.

test "a name points to the longest suffix that has been written" {
  expect written([address("a.b", 1), address("c.b", 2), address("d.c.b", 3), address("a.b", 4)])
    == hex("""
      0161 0162 00 0001 {fields} 0004 c0000201
      0163 c00e    0001 {fields} 0004 c0000202
      0164 c01f    0001 {fields} 0004 c0000203
      c00c         0001 {fields} 0004 c0000204
      """)
}

test "the names in a record's data are shared both ways" {
  expect written([record("a", 15, hex("000a 0162016100")), address("b.a", 1)]) == hex("""
    016100 000f {fields} 0006 000a 0162 c00c
    c01b   0001 {fields} 0004 c0000201
    """)
}

test "the root, another case and the inside of a label aren't shared" {
  for (first, second) in [("", ""), ("a", "A"), ("x\u{1}a", "a")] {
    expect written([address(first, 1), address(second, 1)])
      == written([address(first, 1)]) + written([address(second, 1)])
  }
}

test "a name is only shared if a pointer can reach it" {
  // This puts the label a at the last offset that a pointer can hold, and b beyond it.
  filler = record("", 10, List.filled(0x3fff - 12 - 11, u8(0)))
  bytes = written([filler, address("a.b", 1), address("a.b", 2), address("b", 3)])
  expect bytes.ends_with(hex("""
    ffff   0001 {fields} 0004 c0000202
    016200 0001 {fields} 0004 c0000203
    """))
}

test "a record may end exactly at the limit" {
  item = address("a", 1)
  limit = each(28, 29)
  var writer = Writer(limit)
  expect writer.add_record(try check_record(item)) == (limit == 29)
}
