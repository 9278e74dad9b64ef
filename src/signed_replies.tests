// Replies that have RRSIG records, with sizes that were worked out by hand.

import ./message { Record }
import ./outcomes { Outcome, outcome }
import ./reply { Entry }
import ./samples {
  address, answer, opt, optional_additional, optional_authority, question, record,
  required_additional, signature, wire,
}
import ./types

const asked = [question("example.com", types.mx)]

// The header and the question take 29 bytes. Then these take 21, 17 and 16, and a signature 299.
const mx = record("example.com", types.mx, concat([[u8(0), 10], wire("mail.example.com")]))
const ns = record("example.com", types.ns, wire("ns.example.com"))
const a = address("mail.example.com", 25)
const sig_mx = signature("example.com", types.mx)
const sig_ns = signature("example.com", types.ns)
const sig_a = signature("mail.example.com", types.a)

const signed_reply: List<Entry> = [
  answer(mx),
  answer(sig_mx),
  optional_authority(ns),
  optional_authority(sig_ns),
  optional_additional(a),
  optional_additional(sig_a),
  opt(),
]

test "an optional set's signature doesn't truncate a signed answer" {
  expect outcome(signed_reply, each(360, 512), asked)
    == Outcome { size: 360, omitted: [2, 3, 4, 5] }
}

test "an answer that has no room for its signature goes with it" {
  expect outcome(signed_reply, 359, asked)
    == Outcome { size: 40, omitted: [0, 1, 2, 3, 4, 5], is_truncated: true }
}

test "an optional set is kept just if its optional signature is" {
  expect outcome(signed_reply, 675, asked) == Outcome { size: 675, omitted: [2, 3] }
  expect outcome(signed_reply, each(676, 990), asked) == Outcome { size: 676, omitted: [4, 5] }
  expect outcome(signed_reply, 991, asked) == Outcome { size: 991 }
}

test "a set and its signature are matched whatever their case" {
  shouted = signature("MAIL.example.com", types.a)
  expect outcome([answer(mx), optional_additional(a), optional_additional(shouted)], 300, asked)
    == Outcome { size: 50, omitted: [1, 2] }
}

test "spare copies of a set and of its signature go together" {
  copies: List<Entry> = [optional_additional(mx), optional_additional(sig_mx)]
  expect outcome(signed_reply[..2] + copies, 512, asked) == Outcome { size: 349, omitted: [2, 3] }
}

test "spare copies of one go with the other, if that's optional" {
  expect outcome([answer(mx), optional_additional(mx), optional_authority(sig_mx)], 349, asked)
    == Outcome { size: 50, omitted: [1, 2] }
  expect outcome([answer(sig_ns), optional_authority(ns), optional_authority(sig_ns)], 512, asked)
    == Outcome { size: 328, omitted: [1, 2] }
}

test "a set and its signature take the turn of whichever comes first" {
  entries: List<Entry> = [
    answer(mx),
    optional_additional(sig_a),
    optional_authority(ns),
    optional_additional(a),
  ]

  expect outcome(entries, 365, asked) == Outcome { size: 365, omitted: [2] }
  expect outcome(entries, 364, asked) == Outcome { size: 67, omitted: [1, 3] }
}

test "if just one of the two is required, the other stays optional" {
  expect outcome([answer(mx), required_additional(a), optional_additional(sig_a)], 300, asked)
    == Outcome { size: 66, omitted: [2] }
  expect outcome([answer(sig_ns), optional_authority(ns)], 328, asked)
    == Outcome { size: 328, omitted: [1] }
}

test "an optional signature that adds to required ones is required, and so is a copy beside it" {
  second = signature("example.com", types.mx, size: 64)  // It takes 107 bytes.
  entries: List<Entry> = [answer(mx), answer(sig_mx), optional_authority(second)]
  expect outcome(entries, 456, asked) == Outcome { size: 456 }
  expect outcome(entries, 455, asked)
    == Outcome { size: 29, omitted: [0, 1, 2], is_truncated: true }
  expect outcome(entries + [optional_additional(sig_mx)], 456, asked)
    == Outcome { size: 29, omitted: [0, 1, 2, 3], is_truncated: true }
}

test "a signature goes by itself if it covers OPT or RRSIG, and so does one with no data" {
  expect outcome([opt(), answer(signature("", types.opt))], 300, asked)
    == Outcome { size: 40, omitted: [1], is_truncated: true }

  empty = Record { ..sig_mx, class_code: 255, data: [] }
  other = each(signature("example.com", types.rrsig), signature("example.com", 0))
  expect outcome([answer(empty), answer(other)], 300, asked)
    == Outcome { size: 41, omitted: [1], is_truncated: true }
  expect outcome([answer(sig_mx), answer(other)], 512, asked)
    == Outcome { size: 328, omitted: [1], is_truncated: true }
}

test "signatures that cover different types are different sets" {
  expect outcome([answer(sig_mx), answer(sig_ns)], 512, asked)
    == Outcome { size: 328, omitted: [1], is_truncated: true }
}
