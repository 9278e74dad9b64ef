// Series whose sizes were worked out by hand.

import ./decoding { read_message }
import ./message { Question, Record }
import ./reply { Entry }
import ./samples {
  address, answer, edns, hex, mx_answer, opt, question, record, reply_of, required_additional,
  signature, wire,
}
import ./types

// Each has a different address.
fn hosts(label: Str, count: Size = 1) -> List<Entry> {
  List.filled_by(count, i => answer(address("{label}.example", u8(i))))
}

fn big(size: Size) -> Entry {
  answer(record("a.example", types.null, List.filled(size, u8(0))))
}

fn optional(entries: [Entry]) -> List<Entry> {
  entries.map(entry => Entry { ..entry, role: :optional_additional })
}

const soa =
  answer(record("example", types.soa, wire("ns.example") + wire("admin.example") + [u8(0); 20]))

// The header and this question take 25 bytes.
const example_axfr = [question("example", types.axfr)]

fn transfer(entries: [Entry], limit: Int) -> Series {
  pack_messages(reply_of(entries, example_axfr), limit)
}

// Checks that each message is what `pack` makes of these entries, and that just the others are
// omitted. Returns the messages' sizes.
fn sizes(entries: [Entry], limit: Int, parts: [List<Int>]) -> List<Int> {
  series = transfer(entries, limit)
  expect series.messages == parts.map(part => {
    own = part.map(i => entries[i])
    pack_reply(reply_of(own, example_axfr), limit).bytes
  })

  sent = Set.of(parts.flat_map(part => part))
  expect series.omitted == List.filled_by(entries.size, i => Size(i)).filter(i => not sent.has(i))
  series.messages.map(message => Int(message.size))
}

// Returns each message's number of answers, and its size.
fn counts_and_sizes(series: Series) -> List<(Int, Int)> {
  series.messages.map(message => (Int(read_message(message).answers.size), Int(message.size)))
}

test "a message takes each group that fits whole" {
  entries = [soa] + hosts("a") + hosts("b", 2) + [soa]
  expect sizes(entries, 158, [[0, 1, 2, 3, 4]]) == [158]
  expect sizes(entries, 157, [[0, 1, 2, 3], [4]]) == [122, 70]
  expect sizes(entries, 121, [[0, 1], [2, 3, 4]]) == [88, 104]
  expect sizes(entries, 70, [[0], [1], [2, 3], [4]]) == [70, 43, 59, 70]
  expect transfer(entries, 69) fails :entry_too_large(0)
  expect transfer(entries, 24) fails :limit_too_small
}

test "a set and its signature are only parted if they can't share a message" {
  fields = hex("0001 08 02 0000012c 00000002 00000001 0007")
  sig = answer(record("A.example", types.rrsig, fields + wire("example") + [u8(0x5a); 64]))
  entries = [soa] + hosts("a", 2) + [sig, soa]
  expect sizes(entries, 209, [[0, 1, 2, 3], [4]]) == [209, 70]
  expect sizes(entries, 208, [[0], [1, 2, 3], [4]]) == [70, 164, 70]
  expect sizes(entries, 163, [[0], [1, 2], [3], [4]]) == [70, 59, 130, 70]
  expect transfer(entries, 129) fails :entry_too_large(3)
}

test "a large group is split, others follow its last part, and each message has the OPT record" {
  entries = [soa] + hosts("p", 10) + hosts("z") + [opt()]
  expect sizes(entries, 100, [[0, 12], [1, 2, 3, 12], [4, 5, 6, 12], [7, 8, 9, 12], [10, 11, 12]])
    == [81, 86, 86, 86, 72]
}

test "a message takes as many of the smallest records as fit" {
  reply = reply_of(List.filled(100, answer(record("", types.null, []))), questions: [])
  expect counts_and_sizes(pack_messages(reply, 562)) == [(50, 562), (50, 562)]
  expect counts_and_sizes(pack_messages(reply, 561)) == [(49, 551), (49, 551), (2, 34)]
}

test "each message has all of the questions" {
  questions = [question("example", types.mx), question("mail.example", types.a)]
  entries = [mx_answer] + hosts("mail", 3)
  reply = reply_of(entries, questions)
  expect counts_and_sizes(pack_messages(reply, 100)) == [(4, 100)]
  expect counts_and_sizes(pack_messages(reply, 99)) == [(1, 52), (3, 84)]
  expect counts_and_sizes(pack_messages(reply, 83)) == [(1, 52), (2, 68), (1, 52)]
  expect pack_messages(reply, 51) fails :entry_too_large(0)
  expect pack_messages(reply, 35) fails :limit_too_small

  for message in pack_messages(reply, each(100, 99, 83)).messages {
    expect read_message(message).questions == questions
  }
}

test "there's always a message" {
  expect sizes([opt()], 100, [[0]]) == [36]
  expect sizes([], 25, [[]]) == [25]
}

test "optional sets only take the room that's left in the last message" {
  needed = required_additional(address("r.example", 1))
  entries = optional(hosts("x", 3)) + [needed, soa] + hosts("a", 2) + optional(hosts("y"))
  expect sizes(entries, 100, [[4], [3, 5, 6, 7]]) == [70, 95]
}

test "an optional record that adds to a set joins its group, and a spare copy doesn't" {
  expect sizes([soa] + hosts("a") + optional(hosts("a", 2)[1..]), 100, [[0], [1, 2]]) == [70, 59]
  expect sizes([soa] + hosts("a") + optional(hosts("a")), 100, [[0, 1]]) == [88]
}

test "the whole reply says what's required, whatever the last message has of a set" {
  // The added address is required, so it gets its room before the earlier optional set.
  added = optional(hosts("y") + hosts("a", 2)[1..])
  expect sizes(hosts("a") + [soa] + added, 88, [[0, 1], [2, 3]]) == [88, 61]
  expect sizes(hosts("a") + [soa] + added, 70, [[0], [1], [2, 3]]) == [43, 70, 61]
  expect sizes(hosts("a") + [big(21)] + added, 60, [[0], [1], [3]]) == [43, 60, 43]

  // These copies are spare, though the last message has just one of the four addresses.
  entries = hosts("a", 4) + optional(hosts("a", 3))
  expect sizes(entries, 75, [[0, 1, 2], [3]]) == [75, 43]
}

test "optional sets may fill the last message beyond 16,384 bytes" {
  expect sizes([big(16_345)] + optional(hosts("b") + hosts("c")), 16_419, [[0, 1]]) == [16_402]
}

test "a message that has 16,384 bytes takes no further group" {
  rest = hosts("b") + hosts("c")
  expect sizes([big(16_344)] + rest, 65_535, [[0, 1], [2]]) == [16_401, 43]
  expect sizes([big(16_345)] + rest, 65_535, [[0], [1, 2]]) == [16_384, 61]
  expect sizes([big(16_345), big(20_000)] + hosts("c"), 65_535, [[0, 1], [2]]) == [36_396, 43]
}

test "an OPT record counts toward those 16,384 bytes" {
  rest = hosts("b") + hosts("c") + [opt()]
  expect sizes([big(16_333)] + rest, 65_535, [[0, 1, 3], [2, 3]]) == [16_401, 54]
  expect sizes([big(16_334)] + rest, 65_535, [[0, 3], [1, 2, 3]]) == [16_384, 72]
}

fn range(start: Int, end: Int) -> List<Int> { List.filled_by(end - start, i => start + i) }

// A signature and the 200 NS records that it covers. The first of those has its data at `offset`.
// Each takes 18 bytes, or 14 if that data is shared.
fn signed_servers(offset: Int) -> List<Entry> {
  server = answer(record("example", types.ns, wire("far.example")))
  [answer(signature("example", types.ns, size: offset - 80))] + List.filled(200, server)
}

test "a split group's messages take as many records as fit, well beyond 16,384 bytes" {
  // The name is only in a pointer's reach because the OPT record comes after it.
  parts = [range(0, 101) + [201], range(101, 202)]
  expect sizes(signed_servers(16_383) + [opt()], 17_786, parts) == [17_786, 1440]

  // This one would bring the name within reach, if it came before.
  named = required_additional(Record { ..edns(), name: wire("far.example") })
  expect sizes(signed_servers(16_384) + [named], 17_288, [range(0, 51) + [201], range(51, 202)])
    == [17_288, 2141]
}

test "a group is measured in its own place, ahead of the OPT record" {
  first = answer(record("example", types.txt, [0]))
  entries = [first] + signed_servers(16_383 - 13) + [opt()]
  expect sizes(entries, 19_186, [range(0, 203)]) == [19_186]
  expect sizes(entries, 19_185, [[0, 202], range(1, 203)]) == [49, 19_173]
}

// No name that first comes after this is in a pointer's reach.
const huge_opt = answer(record("", types.opt, List.filled(17_000, u8(0))))

test "a record has to fit by itself, even if an earlier one would shorten its names" {
  name = "x".repeat(60) + ".example"
  mailboxes = answer(record(name, types.minfo, wire(name) + wire(name)))
  entries = [answer(address(name, 1)), huge_opt, mailboxes]
  expect transfer(entries, each(17_129, 17_234)) fails :entry_too_large(2)
  expect sizes(entries, 17_235, [[0, 1], [1, 2]]) == [17_113, 17_235]
}

test "OPT records that only fit with the help of another record are refused just as pack does" {
  opts = [huge_opt] + List.filled(100, answer(record("far.example", types.opt, [])))
  entries = hosts("far") + opts
  expect sizes(entries, 18_256, [range(0, 102)]) == [18_256]
  expect transfer(entries, 18_255) fails :limit_too_small
  expect transfer(entries + [answer(address("example", 1))], 18_272) fails :entry_too_large(102)
}

test "a record may fill a message, but not overfill it" {
  expect sizes([soa, big(473)], 512, [[0], [1]]) == [70, 512]
  expect transfer([soa, big(474)], 512) fails :entry_too_large(1)
  expect sizes([soa] + optional([big(474)]), 512, [[0]]) == [70]
}

test "a zone of 10,000 hosts takes 14 messages" {
  zone = List.filled_by(10_000, i => answer(address("h{i.zero_pad(4)}.example", 1)))
  series = transfer([soa] + zone + [soa], 65_535)
  expect series.omitted.is_empty()
  expect counts_and_sizes(series)
    == [(743, 16_394)] + List.filled(12, (744, 16_393)) + [(331, 7330)]
  expect series.messages.flat_map(message => read_message(message).answers)
    == ([soa] + zone + [soa]).map(entry => entry.record)
}

test "the record that's named is the first to go out of those that are too large" {
  late = Entry { ..big(474), role: :required_authority }
  expect transfer([late, soa, big(500), big(474)], 512) fails :entry_too_large(2)

  // An optional record that adds to a required set has to go out too.
  expect transfer(optional([big(474)]) + [big(1)], 512) fails :entry_too_large(0)
}

test "whatever pack refuses is refused in the same way, and comes first" {
  asked = each(question("example", types.axfr), Question {
    name: [1],
    type_code: types.axfr,
    class_code: 1,
  })

  extra = each(opt(), answer(record("example", types.ns, [0xc0, 12])))
  var reply = reply_of([big(65_535), extra], [asked])
  reply.header.opcode = each(0, 16)
  limit = each(-1, 11, 24, 35, 36, 65_535, 65_536)

  var expected = PackError.entry_too_large(0)
  _ = pack_reply(reply, limit) catch e { expected = e }
  _ = pack_messages(reply, limit) catch e {
    expect e == expected
    return
  }

  expect false
}
