// Replies that have RRSIG records, with sizes that were worked out by hand.

import ./decoding { read_message }
import ./message { Header, Record }
import ./packing { pack_reply }
import ./reply { Entry, Reply, Role }
import ./samples { address, edns, question, record, signature, wire }

// The header and the question take 29 bytes. Then these take 21, 17 and 16, and a signature 299.
const mx = record("example.com", 15, concat([[u8(0), 10], wire("mail.example.com")]))
const ns = record("example.com", 2, wire("ns.example.com"))
const a = address("mail.example.com", 25)
const sig_mx = signature("example.com", 15)
const sig_ns = signature("example.com", 2)
const sig_a = signature("mail.example.com", 1)

const signed_reply: List<(Role, Record)> = [
  (:answer, mx),
  (:answer, sig_mx),
  (:optional_authority, ns),
  (:optional_authority, sig_ns),
  (:optional_additional, a),
  (:optional_additional, sig_a),
  (:required_additional, edns()),
]

data Outcome { size: Size, omitted: List<Size>, is_truncated: Bool = false }

fn outcome(items: [(Role, Record)], limit: Int) -> Outcome {
  entries = items.map(((role, item)) => Entry { role, record: item })
  questions = [question("example.com", 15)]
  packed = pack_reply(Reply { header: Header { id: 7 }, questions, entries }, limit)
  is_truncated = read_message(packed.bytes).header.is_truncated
  Outcome { size: packed.bytes.size, omitted: packed.omitted, is_truncated }
}

test "an optional set's signature doesn't truncate a signed answer" {
  expect not outcome(signed_reply, each(360, 512)).is_truncated
  expect outcome(signed_reply, 359).is_truncated
}

test "signatures that cover different types are different sets" {
  expect outcome([(:answer, sig_mx), (:answer, sig_ns)], 512)
    == Outcome { size: 328, omitted: [1], is_truncated: true }
}
