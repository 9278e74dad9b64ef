// Replies in which an optional record repeats an answer, or nearly does.

import ../dnsfit { decode, pack, pack_padded, pack_series }
import ./message { Record }
import ./outcomes { Outcome, outcome }
import ./reply { Entry, Packed, Series }
import ./samples { answer, hex, optional_authority, record, reply_of, unlisted_types, wire }
import ./types

// A record of "example" whose data is some hex digits and then a name.
fn naming(type_code: u16, head: Str, name: Str) -> Record {
  record("example", type_code, hex(head) + wire(name))
}

fn pair(needed: Record, offered: Record) -> List<Entry> {
  [answer(needed), optional_authority(offered)]
}

// The header and the question take 25 bytes. With no OPT record, padding changes nothing.
fn packed(entries: [Entry], limit: Int) -> Packed {
  reply = reply_of(entries)
  plain = pack(reply, limit)
  expect pack_padded(reply, limit, 468) == plain
  plain
}

fn series(entries: [Entry], limit: Int) -> Series { pack_series(reply_of(entries), limit) }

const server = naming(types.ns, "", "ns.example")
const shouted_server = naming(types.ns, "", "NS.example")

test "a copy that spells a name in another case is shed, and the answer stays" {
  expect outcome(pair(server, shouted_server), each(45, 58)) == Outcome { size: 42, omitted: [1] }

  fields = "0000 0000 0000"
  services = pair(naming(types.srv, fields, "ns.example"), naming(types.srv, fields, "NS.example"))
  expect outcome(services, 55) == Outcome { size: 55, omitted: [1] }
}

test "such a copy doesn't add a message to a series" {
  entries = pair(server, shouted_server)
  expect series(entries, 45) == Series { messages: [packed(entries[..1], 42).bytes], omitted: [1] }
}

test "a copy that's kept has its own spelling" {
  entries = pair(server, shouted_server)
  expect outcome(entries, 59) == Outcome { size: 59 }

  message = decode(packed(entries, 59).bytes)
  expect message.answers == [server] and message.authority == [shouted_server]
}

test "case still counts in a number, in text, and in the name of a type such as HTTPS" {
  exchanges = pair(naming(types.mx, "0041", "ns.example"), naming(types.mx, "0061", "ns.example"))
  texts = pair(record("example", types.txt, [1, 'a']), record("example", types.txt, [1, 'A']))
  expect outcome(each(exchanges, texts), 45)
    == Outcome { size: 25, omitted: [0, 1], is_truncated: true }

  services =
    pair(naming(types.https, "0001", "ns.example"), naming(types.https, "0001", "NS.example"))
  expect outcome(services, 55) == Outcome { size: 25, omitted: [0, 1], is_truncated: true }
}

test "case counts in the name that a class CH A record has" {
  chaos = Record { ..record("example", types.a, wire("ns.example") + [0, 1]), class_code: 3 }
  shouted = Record { ..chaos, data: wire("NS.example") + [0, 1] }
  expect outcome(pair(chaos, chaos), 51) == Outcome { size: 51, omitted: [1] }
  expect outcome(pair(chaos, shouted), 51)
    == Outcome { size: 25, omitted: [0, 1], is_truncated: true }
}

// Whether the second record is taken for a copy of the first, where there's room for just one. All
// three ways of packing have to agree.
fn is_taken_for_copy(needed: Record, offered: Record) -> Bool {
  entries = pair(needed, offered)
  alone = packed(entries[..1], 65_535).bytes
  is_copy = packed(entries, alone.size).bytes == alone
  if is_copy {
    expect series(entries, alone.size) == Series { messages: [alone], omitted: [1] }
  } else {
    expect outcome(entries, alone.size) == Outcome { size: 25, omitted: [0, 1], is_truncated: true }
    expect series(entries, alone.size).messages.size == 2
  }

  is_copy
}

// Each type whose names ignore case, with its data. N and M stand for names, and Z for a letter
// that isn't in one.
const caseless_types: List<(List<u16>, Text)> = [
  ([2, 3, 4, 5, 7, 8, 9, 12, 39], "N"),                // NS, MD, MF, CNAME, MB, MG, MR, PTR, DNAME
  ([6], "N M ZZZZ ZZZZ ZZZZ ZZZZ ZZZZ"),               // SOA
  ([14, 17], "N M"),                                   // MINFO, RP
  ([15, 18, 21, 36], "ZZ N"),                          // MX, AFSDB, RT, KX
  ([24, 46], "0001 ZZ ZZZZ ZZZZ ZZZZ ZZ N 01Z00 ZZ"),  // SIG, RRSIG
  ([26], "ZZ N M"),                                    // PX
  ([30], "N 01Z00"),                                   // NXT
  ([33], "ZZ ZZ ZZ N"),                                // SRV
  ([35], "ZZ ZZ 01Z 02ZZ 03ZZZ N"),                    // NAPTR
]

test "in each type that ignores case, it's ignored in just the letters of the names" {
  (type_codes, shape) = caseless_types[each(0..caseless_types.size)]

  // Besides the letters a to d, the names have bytes that are next to letters, or aren't ASCII.
  data = hex(shape.replace("N", "0161 0442405bc1 00").replace("M", "024364 00").replace("Z", "7a"))
  for type_code in type_codes {
    needed = record("example", type_code, data)
    for at, byte in data {
      // A signature that covers another type is in another set, so it's shed without being a copy.
      if type_code == types.rrsig and at < 2 { continue }

      var offered = copy needed
      offered.data[at] ^= 0x20

      // A change to a length usually leaves data that doesn't suit the type.
      is_copy = is_taken_for_copy(needed, offered) catch :bad_entry(1) { false }
      expect (type_code, at, is_copy) == (type_code, at, byte.lower_ascii() is 'a'..='d')
    }
  }
}

test "the data of every other type has to match exactly" {
  for type_code in u16(0)..300 {
    if type_code == types.opt or caseless_types.any(((codes, _)) => codes.has(type_code)) {
      continue
    }

    around = unlisted_types.first_where(sample => sample.type_code == type_code)
    (head, tail) = (around?.head else "", around?.tail else "")
    needed = record("example", type_code, hex("{head} 016100 {tail}"))
    expect is_taken_for_copy(needed, needed)
    expect not is_taken_for_copy(needed, Record { ..needed, data: hex("{head} 014100 {tail}") })
  }
}
