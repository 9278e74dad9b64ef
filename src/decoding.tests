import ./samples { address, edns, hex, question }

// It has an answer for www.example, an authority record for example, and an EDNS record.
fn sample_reply() -> List<u8> {
  hex("""
    beef 8500 0001 0001 0001 0001
    03777777 076578616d706c65 00  0001 0001
    c00c 0001 0001 0000012c 0004 c0000201
    c010 0001 0001 0000012c 0004 c0000202
    00 0029 04d0 00000000 0000
    """)
}

test "a message is split into its sections" {
  expect read_message(sample_reply()) == Message {
    header: Header {
      id: 0xbeef,
      is_response: true,
      is_authoritative: true,
      recursion_desired: true,
    },
    questions: [question("www.example", 1)],
    answers: [address("www.example", 1)],
    authority: [address("example", 2)],
    additional: [edns()],
  }
}

fn header_with(flags: Str) -> Header? { read_header(hex("0007 {flags} 0000 0000 0000 0000")) }

test "each flag is read from its own bits" {
  expect header_with("8000") == Header { id: 7, is_response: true }
  expect header_with("7800") == Header { id: 7, opcode: 15 }
  expect header_with("0400") == Header { id: 7, is_authoritative: true }
  expect header_with("0200") == Header { id: 7, is_truncated: true }
  expect header_with("0100") == Header { id: 7, recursion_desired: true }
  expect header_with("0080") == Header { id: 7, recursion_available: true }
  expect header_with("0040") == Header { id: 7 }
  expect header_with("0020") == Header { id: 7, authentic_data: true }
  expect header_with("0010") == Header { id: 7, checking_disabled: true }
  expect header_with("000f") == Header { id: 7, response_code: 15 }
}

test "a message that's cut short anywhere is refused, but its header can still be read" {
  bytes = sample_reply()
  for size in 0..bytes.size {
    expect read_message(bytes[..size]) fails Malformed { flaw: :cut_short, .. }
    expect (read_header(bytes[..size]) is none) == (size < 12)
  }
}

test "counts that don't match the contents are refused" {
  expect read_message(hex("0000 0000 ffff ffff ffff ffff")) fails Malformed {
    flaw: :cut_short,
    offset: 12,
  }

  expect read_message(hex("0000 0000 0000 0000 0000 0000  00 0001 0001")) fails Malformed {
    flaw: :trailing_bytes,
    offset: 12,
  }
}

test "a message may have 65,535 bytes" {
  start = hex("0000 0000 0000 0001 0000 0000  00 000a 0001 00000000")
  expect read_message(concat([start, hex("ffe8"), List.filled(0xffe8, u8(0))])) succeeds
  expect read_message(concat([start, hex("ffe9"), List.filled(0xffe9, u8(0))])) fails Malformed {
    flaw: :message_too_long,
    ..,
  }
}
