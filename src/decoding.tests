import ./samples { address, edns, hex, question, unlisted_types, wire }

// It has an answer for www.example, an authority record for example, and an EDNS record.
fn sample_reply() -> List<u8> {
  hex("""
    beef 8500 0001 0001 0001 0001
    03777777 076578616d706c65 00  0001 0001
    c00c 0001 0001 0000012c 0004 c0000201
    c010 0001 0001 0000012c 0004 c0000202
    00 0029 04d0 00000000 0000
    """)
}

test "a message is split into its sections" {
  expect read_message(sample_reply()) == Message {
    header: Header {
      id: 0xbeef,
      is_response: true,
      is_authoritative: true,
      recursion_desired: true,
    },
    questions: [question("www.example", 1)],
    answers: [address("www.example", 1)],
    authority: [address("example", 2)],
    additional: [edns()],
  }
}

test "every bit of a type, a class and a TTL is read" {
  message = read_message(hex("""
    0000 8000 0001 0001 0000 0001
    00 fffe fffd
    00 fffc fffb fffefdfc 0000
    00 0029 ffff ff008000 0000
    """))

  expect message.questions == [Question { name: [0], type_code: 0xfffe, class_code: 0xfffd }]
  expect message.answers
    == [Record { name: [0], type_code: 0xfffc, class_code: 0xfffb, ttl: 0xfffe_fdfc, data: [] }]

  // An OPT record's TTL begins with the high bits of the response code.
  expect message.additional == [Record { ..edns(), class_code: 0xffff, ttl: 0xff00_8000 }]
}

fn header_with(flags: Str) -> Header? { read_header(hex("0007 {flags} 0000 0000 0000 0000")) }

test "each flag is read from its own bits" {
  expect header_with("8000") == Header { id: 7, is_response: true }
  expect header_with("7800") == Header { id: 7, opcode: 15 }
  expect header_with("0400") == Header { id: 7, is_authoritative: true }
  expect header_with("0200") == Header { id: 7, is_truncated: true }
  expect header_with("0100") == Header { id: 7, recursion_desired: true }
  expect header_with("0080") == Header { id: 7, recursion_available: true }
  expect header_with("0040") == Header { id: 7 }
  expect header_with("0020") == Header { id: 7, authentic_data: true }
  expect header_with("0010") == Header { id: 7, checking_disabled: true }
  expect header_with("000f") == Header { id: 7, response_code: 15 }
}

test "a message that's cut short anywhere is refused, but its header can still be read" {
  bytes = sample_reply()
  for size in 0..bytes.size {
    expect read_message(bytes[..size]) fails Malformed { flaw: :cut_short, .. }
    expect (read_header(bytes[..size]) is none) == (size < 12)
  }
}

test "counts that don't match the contents are refused" {
  expect read_message(hex("0000 0000 ffff ffff ffff ffff")) fails Malformed {
    flaw: :cut_short,
    offset: 12,
  }

  expect read_message(hex("0000 0000 0000 0000 0000 0000  00 0001 0001")) fails Malformed {
    flaw: :trailing_bytes,
    offset: 12,
  }
}

test "a message may have 65,535 bytes" {
  start = hex("0000 0000 0000 0001 0000 0000  00 000a 0001 00000000")
  expect read_message(concat([start, hex("ffe8"), List.filled(0xffe8, u8(0))])) succeeds
  expect read_message(concat([start, hex("ffe9"), List.filled(0xffe9, u8(0))])) fails Malformed {
    flaw: :message_too_long,
    offset: 65535,
  }
}

// Returns the data of an answer that comes after a question for "a", whose name is at 12. An EDNS
// record follows it, so that reading past the data's end would find bytes.
fn decoded_data(type_code: u16, data: Str, class_code: u16 = 1) -> List<u8> {
  var bytes = hex("0000 8000 0001 0001 0000 0001  016100 00ff 0001  c00c")
  for field in [type_code, class_code, 0, 300, u16(hex(data).size)] { bytes.put_be16(field) }
  bytes.extend(hex("{data}  00 0029 04d0 00000000 0000"))
  read_message(bytes).answers[0].data
}

test "pointers in a record's data are followed" {
  expect decoded_data(each(2, 3, 4, 5, 7, 8, 9, 12, 39), "0162c00c") == wire("b.a")
}

test "pointers are found among a record's other fields" {
  timers = "c00c0001 00000002 00000003 00000004 00000005"
  expect decoded_data(6, "0162c00c 0163c01f {timers}") == hex("0162016100 01630162016100 {timers}")
  for type_code in [14, 17] {
    expect decoded_data(u16(type_code), "c00c c00c") == hex("016100 016100")
  }

  for type_code in [15, 18, 21, 36] {
    expect decoded_data(u16(type_code), "c00c c00c") == hex("c00c 016100")
  }

  signed = "0001 08 01 0000012c 00000002 00000001 c00c"
  expect decoded_data(24, "{signed} c00c c00c") == hex("{signed} 016100 c00c")
  expect decoded_data(26, "000a c00c c00c") == hex("000a 016100 016100")
  expect decoded_data(30, "c00c 4000") == hex("016100 4000")
  expect decoded_data(33, "0001 0002 0035 c00c") == hex("0001 0002 0035 016100")
  expect decoded_data(35, "0001 0002 0153 02c00c 00 c00c") == hex("0001 0002 0153 02c00c 00 016100")
}

test "data that has no names is left as it is" {
  expect decoded_data(each(1, 16, 48, 65280), "c00c c0ff") == hex("c00c c0ff")
}

test "an IPSECKEY record's data is passed on, even if it has a pointer to itself" {
  bytes = hex("0007 8000 0000 0001 0000 0000  00 002d 0001 00000000 0005 0a0302c01a")
  expect read_message(bytes) == Message {
    header: Header { id: 7, is_response: true },
    questions: [],
    answers: [Record { name: [0], type_code: 45, class_code: 1, ttl: 0, data: hex("0a0302c01a") }],
    authority: [],
    additional: [],
  }
}

test "a bad pointer in a record's data is refused" {
  expect decoded_data(5, "c01f") fails Malformed { flaw: :pointer_loop, offset: 31 }
  expect decoded_data(5, "c021") fails Malformed { flaw: :forward_pointer, offset: 31 }
}

test "a pointer in a type such as TSIG or HTTPS is followed, or refused if it's bad" {
  sample = unlisted_types[each(0..unlisted_types.size)]
  (type_code, head, tail) = (sample.type_code, sample.head, sample.tail)
  itself = (0xc000 + 31 + hex(head).size).hex(4)
  expect decoded_data(type_code, head + itself + tail) fails Malformed { flaw: :pointer_loop, .. }
  expect decoded_data(type_code, "{head}ffff{tail}") fails Malformed { flaw: :forward_pointer, .. }
  expect decoded_data(type_code, "{head} c00c {tail}") == hex("{head} 016100 {tail}")
}

fn refusal(bytes: [u8]) -> Malformed? {
  _ = read_message(bytes) catch problem { return problem }
  none
}

test "a bad pointer is refused in any name of any section" {
  bytes = hex("""
    0000 8000 0002 0001 0001 0001
    016100 0001 0001
    c00c 0001 0001
    c00c 0005 0001 0000012c 0002 c00c
    c00c 000e 0001 0000012c 0004 c00c c00c
    c00c 0021 0001 0000012c 0008 0001 0002 0035 c00c
    """)

  expect refusal(bytes) is none

  offset: Size = each(19, 25, 37, 39, 51, 53, 55, 73)
  var damaged = copy bytes
  damaged[offset + 1] = u8(offset)
  expect refusal(damaged) == Malformed { flaw: :pointer_loop, offset }
  damaged[offset + 1] = u8(offset + 2)
  expect refusal(damaged) == Malformed { flaw: :forward_pointer, offset }
}

test "a record's fields have to fill its data exactly" {
  expect decoded_data(5, "0162") fails Malformed { flaw: :cut_short, offset: 33 }
  expect decoded_data(5, "c00c 00") fails Malformed { flaw: :bad_data_size, offset: 29 }
  expect decoded_data(6, "c00c c00c 00") fails Malformed { flaw: :bad_data_size, offset: 29 }
  expect decoded_data(15, "000a") fails Malformed { flaw: :bad_data_size, offset: 29 }
  expect decoded_data(35, "0001 0002 00 09") fails Malformed { flaw: :bad_data_size, offset: 29 }
}

test "only an update's record may have no data where a name belongs" {
  expect decoded_data(2, "", class_code: each(254, 255)) == []
  expect decoded_data(2, "") fails Malformed { flaw: :bad_data_size, offset: 29 }
}
