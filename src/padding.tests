import random
import ../dnsfit { decode, pack, pack_padded, pack_series }
import ./reply { Packed, Role }
import ./samples {
  address, answer, hex, mx_answer, opt, optional_additional, optional_authority, record, reply_of,
  wire,
}
import ./types

fn addresses(count: Size, role: Role = :optional_additional) -> List<Entry> {
  List.filled_by(count, i => Entry { role, record: address("mail.example", u8(i)) })
}

// The header and the question take 25 bytes, MX takes 21, an address 16, and OPT 11.
fn plain(entries: [Entry], limit: Int = 1232) -> Packed { pack(reply_of(entries), limit) }

fn padded(entries: [Entry], limit: Int = 1232, block_size: Int = 468) -> Packed {
  pack_padded(reply_of(entries), limit, block_size)
}

fn opt_data(packed: Packed) -> List<u8> {
  additional = decode(packed.bytes).additional
  additional[additional.size - 1].data
}

// This is for an OPT record that has no data of its own.
fn size_and_count(packed: Packed) -> (Int, Int) {
  data = opt_data(packed)
  count = data.load_be16(2)
  expect data == concat([hex("000c"), count.be_bytes(), List.filled(count, u8(0))])
  (packed.bytes.size, count)
}

test "the option goes at the end of the OPT record, and fills the block" {
  expect plain([mx_answer, opt()]).bytes.size == 57

  start = hex("""
    0007 8000 0001 0001 0000 0001
    076578616d706c65 00 000f 0001
    c00c 000f 0001 0000012c 0009 000a 046d61696c c00c
    00 0029 04d0 00000000 019b 000c 0197
    """)

  expect padded([mx_answer, opt()])
    == Packed { bytes: start + List.filled(407, u8(0)), omitted: [], is_truncated: false }
}

test "a reply that outgrows a block fills the next" {
  expect size_and_count(padded([mx_answer] + addresses(25) + [opt()])) == (468, 7)
  expect size_and_count(padded([mx_answer] + addresses(26) + [opt()])) == (936, 459)
}

test "the count is the smallest that allows for the option's own four bytes" {
  expect size_and_count(padded([mx_answer, opt()], block_size: each(61, 1))) == (61, 0)
  expect size_and_count(padded([mx_answer, opt()], block_size: 60)) == (120, 59)
  expect size_and_count(padded([mx_answer, opt()], block_size: 57)) == (114, 53)
  expect size_and_count(padded([mx_answer, opt()], limit: 65_535, block_size: 65_535))
    == (65_535, 65_474)
}

test "the caller's data stays ahead of the option, even if it's malformed" {
  cookie = "000a 0008 0102030405060708"
  data = hex(each(cookie, "000a ffff c00cc00cc00cc00c"))
  packed = padded([mx_answer, opt(data: data)], block_size: 128)
  expect packed.bytes.size == 128
  expect opt_data(packed) == data + hex("000c 0037") + List.filled(55, u8(0))
}

test "an OPT record that already has a padding option is refused, even with no room to pad" {
  after_cookie = "000a 0008 0102030405060708 000c 0000"
  data = hex(each("000c 0002 0000", "000c 0008 0000000000000000", after_cookie, "000c 0000 00"))
  expect padded(
    [mx_answer, opt(data: data)],
    limit: each(1232, 57 + data.size),
  ) fails :already_padded
}

test "that refusal comes after all of the others" {
  entries = [mx_answer, opt(data: hex("000c 0002 0000"))]
  expect padded(entries, limit: 41) fails :limit_too_small
  expect padded(entries, block_size: 0) fails :bad_block_size
  expect padded(entries + addresses(1)) fails :misplaced_opt
}

test "a padding option is passed on by the other calls, and in an OPT record that isn't padded" {
  entries = [mx_answer, opt(data: hex("000c 0002 0000"))]
  expect plain(entries).bytes.size == 63 and opt_data(plain(entries)) == hex("000c 0002 0000")
  expect pack_series(reply_of(entries), 1232).messages == [plain(entries).bytes]
  expect size_and_count(padded(entries + [opt()])) == (468, 390)
}

test "what only looks like padding, inside an option or cut short, is passed on" {
  cookie = "000a 0008 000c 0000 000c 0000"
  samples: List<(Str, u16)> = [(cookie, 395), ("000c 0002 00", 402), ("000a 0005 000c 0000", 399)]
  for (digits, count) in samples {
    packed = padded([mx_answer, opt(data: hex(digits))])
    expect packed.bytes.size == 468
    expect opt_data(packed) == hex("{digits} 000c {count.hex(4)}") + List.filled(count, u8(0))
  }
}

test "a reply is padded after it's shed or truncated" {
  role: Role = each(:optional_additional, :required_additional)
  packed = padded([mx_answer] + addresses(40, role) + [opt()], limit: 512, block_size: 128)
  expect size_and_count(packed) == (128, 67)
  expect packed.omitted == List.filled_by(40, i => Size(1 + i))
  expect packed.is_truncated == role.is_required
  expect decode(packed.bytes).header.is_truncated == role.is_required
}

test "a reply that has no OPT record isn't padded" {
  expect padded([mx_answer]) == plain([mx_answer])
  expect padded([mx_answer]).bytes.size == 46
  expect padded([mx_answer] + addresses(1)) == plain([mx_answer] + addresses(1))
  expect padded([]) == plain([])
}

test "a reply is padded to its limit if the next block would pass it" {
  expect size_and_count(padded([mx_answer] + addresses(54) + [opt()])) == (936, 11)
  expect size_and_count(padded([mx_answer] + addresses(55) + [opt()])) == (1232, 291)
  expect size_and_count(padded([mx_answer] + addresses(56) + [opt()])) == (1232, 275)
  expect size_and_count(padded([mx_answer] + addresses(73) + [opt()])) == (1232, 3)
  expect size_and_count(padded([mx_answer] + addresses(26) + [opt()], limit: 512)) == (512, 35)
}

test "so is one whose limit is less than a block" {
  entries = [mx_answer, opt()]
  expect size_and_count(padded(entries, limit: 468)) == (468, 407)
  expect size_and_count(padded(entries, limit: 467)) == (467, 406)
  expect size_and_count(padded(entries, block_size: 2000)) == (1232, 1171)

  truncated = padded([mx_answer] + addresses(40, :required_additional) + [opt()], limit: 400)
  expect size_and_count(truncated) == (400, 339)
  expect truncated.omitted == List.filled_by(40, i => Size(1 + i)) and truncated.is_truncated
}

test "a reply is padded just if it has four bytes to spare" {
  (entries, block_size) = ([mx_answer, opt()], each(1, 468))
  expect size_and_count(padded(entries, 61, block_size)) == (61, 0)
  expect padded(entries, each(57, 60), block_size) == plain(entries)
}

test "no optional set is shed to make room for padding" {
  packed = padded([mx_answer] + addresses(each(55, 56, 73)) + [opt()])
  expect packed.omitted.is_empty() and not packed.is_truncated

  entries = [mx_answer] + addresses(55) + [opt()]
  expect padded(entries, limit: 940) == plain(entries)
  expect padded(entries, limit: 940).bytes.size == 937
}

test "padding takes the room that a spare copy leaves, and not the room that it needs" {
  entries = [
    answer(record("example", types.ns, wire("ns.example"))),
    optional_authority(record("example", types.ns, wire("NS.example"))),
    opt(),
  ]

  shed = padded(entries, limit: 69)
  expect size_and_count(shed) == (69, 12) and shed.omitted == [1] and not shed.is_truncated

  unpadded = padded(entries, limit: each(70, 73))
  expect unpadded.bytes.size == 70 and unpadded == plain(entries)

  whole = padded(entries, limit: 74)
  expect size_and_count(whole) == (74, 0) and whole.omitted.is_empty() and not whole.is_truncated
}

test "padding never makes a message of more than 65,535 bytes" {
  fitting = [mx_answer, opt(data: List.filled(65_474, u8(1)))]
  expect opt_data(padded(fitting, 65_535, 65_535)) == fitting[1].record.data + hex("000c 0000")

  larger = [mx_answer, opt(data: List.filled(each(65_475, 65_478), u8(1)))]
  expect padded(larger, 65_535, each(1, 468, 65_535)) == plain(larger, 65_535)
}

test "the OPT record may be optional, and come before the entries of other sections" {
  expect padded([opt(:optional_additional), mx_answer]) == padded([mx_answer, opt()])
}

test "of several OPT records, just the last of the additional section is padded" {
  entries = [opt(data: [1]), opt(data: [2, 2]), opt(:answer, [3, 3, 3])]
  message = decode(padded(entries, block_size: 69).bytes)
  expect (message.answers + message.additional).map(item => item.data)
    == [hex("030303"), hex("01"), hex("0202 000c 0001 00")]
}

test "an OPT record has to end the additional section, even if the rest would be omitted" {
  expect padded([mx_answer, opt()] + addresses(1)) fails :misplaced_opt
  expect padded([mx_answer, opt()] + addresses(40), limit: 512) fails :misplaced_opt
  expect padded([mx_answer, opt(each(:answer, :required_authority))]) fails :misplaced_opt

  // It's refused even if there's no room to pad it.
  expect padded([mx_answer, opt()] + addresses(1), limit: 100) fails :misplaced_opt
}

test "a bad block size is refused after pack's refusals, and before the OPT record's place" {
  expect padded([mx_answer], block_size: each(0, -1, 65_536)) fails :bad_block_size
  expect padded([mx_answer, opt()] + addresses(1), block_size: 0) fails :bad_block_size
  expect padded([mx_answer, opt()], limit: 35, block_size: 0) fails :limit_too_small
  expect padded([mx_answer, opt()], limit: 65_536, block_size: 0) fails :limit_too_large

  bad = optional_additional(record("example", types.ns, []))
  expect padded([opt(), bad], block_size: 0) fails :bad_entry(1)

  var reply = reply_of([], questions: [])
  reply.header.opcode = 16
  expect pack_padded(reply, 512, 0) fails :bad_header
}

test "generated options are refused just if a whole one is padding" (seed: Int) {
  var rng = random.new(seed), data = List<u8>(), padding_ends = List<Int>()
  for _ in 0..4 {
    code = [u16(0), 10, 12, 0x0c00, 0x010c][rng.below(5)]
    count = if rng.below(16) == 0 { 256 } else { rng.below(13) }
    data.put_be16(code)
    data.put_be16(u16(count))
    for _ in 0..count { data.push([u8(0), 0, 12][rng.below(3)]) }
    if code == 12 { padding_ends.push(data.size) }
  }

  // The data is cut short at every byte.
  for size in 0..=data.size {
    entries = [mx_answer, opt(data: data[..size])]
    if padding_ends.any(end => end <= size) {
      expect padded(entries) fails :already_padded
    } else {
      expect opt_data(padded(entries)).starts_with(data[..size] + hex("000c"))
    }
  }
}
