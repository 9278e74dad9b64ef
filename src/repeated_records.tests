// Replies in which an optional record repeats an answer, or nearly does.

import ../dnsfit { decode, pack, pack_padded, pack_series }
import ./message { Header, Record }
import ./reply { Entry, Packed, Reply, Series }
import ./samples { hex, question, record, wire }

// A record of "example" whose data is some hex digits and then a name.
fn naming(type_code: u16, head: Str, name: Str) -> Record {
  record("example", type_code, hex(head) + wire(name))
}

fn pair(answer: Record, offered: Record) -> List<Entry> {
  [Entry { role: :answer, record: answer }, Entry { role: :optional_authority, record: offered }]
}

// The header and the question take 25 bytes. With no OPT record, padding changes nothing.
fn packed(entries: [Entry], limit: Int) -> Packed {
  reply = Reply { header: Header { id: 7 }, questions: [question("example", 15)], entries }
  expect pack_padded(reply, limit, 468) == pack(reply, limit)
  pack(reply, limit)
}

fn series(entries: [Entry], limit: Int) -> Series {
  reply = Reply { header: Header { id: 7 }, questions: [question("example", 15)], entries }
  pack_series(reply, limit)
}

// Returns the size, what's omitted, and the truncation flag.
fn outcome(entries: [Entry], limit: Int) -> (Int, List<Size>, Bool) {
  reply = packed(entries, limit)
  (reply.bytes.size, reply.omitted, reply.is_truncated)
}

const server = naming(2, "", "ns.example")
const shouted_server = naming(2, "", "NS.example")

test "a copy that spells a name in another case is shed, and the answer stays" {
  expect outcome(pair(server, shouted_server), each(45, 58)) == (42, [1], false)

  fields = "0000 0000 0000"
  services = pair(naming(33, fields, "ns.example"), naming(33, fields, "NS.example"))
  expect outcome(services, 55) == (55, [1], false)
}

test "such a copy doesn't add a message to a series" {
  entries = pair(server, shouted_server)
  expect series(entries, 45) == Series { messages: [packed(entries[..1], 42).bytes], omitted: [1] }
}

test "a copy that's kept has its own spelling" {
  entries = pair(server, shouted_server)
  expect outcome(entries, 59) == (59, [], false)

  message = decode(packed(entries, 59).bytes)
  expect message.answers == [server] and message.authority == [shouted_server]
}

test "case still counts in a number, in text, and in the name of a type such as HTTPS" {
  exchanges = pair(naming(15, "0041", "ns.example"), naming(15, "0061", "ns.example"))
  texts = pair(record("example", 16, [1, 'a']), record("example", 16, [1, 'A']))
  expect outcome(each(exchanges, texts), 45) == (25, [0, 1], true)

  services = pair(naming(65, "0001", "ns.example"), naming(65, "0001", "NS.example"))
  expect outcome(services, 55) == (25, [0, 1], true)
}
