import ./decoding { read_message }
import ./message { Question }
import ./reply { Entry }
import ./samples { address, hex, question, record, wire }

// The header and this question take 25 bytes.
fn pack_entries(entries: [Entry], limit: Int) -> Packed {
  pack_reply(
    Reply { header: Header { id: 7 }, questions: [question("example", 1)], entries },
    limit,
  )
}

fn pack_header(header: Header) -> Packed {
  pack_reply(Reply { header, questions: [], entries: [] }, 512)
}

test "each record goes in its section, whatever order they come in" {
  entries = [
    Entry { role: :optional_additional, record: address("ns.example", 53) },
    Entry { role: :optional_authority, record: record("example", 2, wire("ns.example")) },
    Entry { role: :answer, record: address("example", 2) },
    Entry { role: :answer, record: address("example", 1) },
  ]

  expect pack_entries(entries, 512).bytes == hex("""
    0007 8000 0001 0002 0001 0001
    076578616d706c65 00 0001 0001
    c00c 0001 0001 0000012c 0004 c0000202
    c00c 0001 0001 0000012c 0004 c0000201
    c00c 0002 0001 0000012c 0005 026e73 c00c
    c045 0001 0001 0000012c 0004 c0000235
    """)
}

test "the header is the caller's, but for the two flags that pack sets" (id: u16, flags: u16) {
  header = Header.from_flags(id, flags)
  expect read_message(pack_header(header).bytes).header
    == Header { ..header, is_response: true, is_truncated: false }
}

test "a code that doesn't fit in the header is refused" {
  expect pack_header(Header { id: 7, opcode: 16 }) fails :bad_header
  expect pack_header(Header { id: 7, response_code: 16 }) fails :bad_header
}

test "the limit has to hold the question, and be a message's size" {
  expect pack_entries([], each(-1, 0, 11, 12, 24)) fails :limit_too_small
  expect pack_entries([], each(25, 65535)).bytes.size == 25
  expect pack_entries([], 65536) fails :limit_too_large
}

test "a bad question or entry is named, even if it wouldn't have fitted" {
  questions = [question("a", 1), Question { name: "a".bytes, type_code: 1, class_code: 1 }]
  expect pack_reply(
    Reply { header: Header { id: 7 }, questions, entries: [] },
    512,
  ) fails :bad_question(1)

  entries = [
    Entry { role: :answer, record: address("example", 1) },
    Entry { role: :optional_authority, record: record("example", 2, [0xc0, 12]) },
  ]

  expect pack_entries(entries, each(25, 512)) fails :bad_entry(1)
}
