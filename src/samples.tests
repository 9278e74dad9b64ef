// Values that the tests share.

import codec
import ./message { Header, Question, Record }
import ./reply { Entry, Reply, Role }
import ./types

// Returns the bytes for hex digits, which may have spaces and line breaks between them.
pub fn hex(digits: Str) -> List<u8> {
  codec.from_hex(digits.words().list().join("")) else panic("not hex")
}

// Returns the wire form of a name such as "www.example". The root is "".
pub fn wire(dotted: Str) -> List<u8> {
  labels = dotted.split('.').filter(label => not label.is_empty())
  labels.flat_map(label => concat([[u8(label.size)], label])) + [0]
}

pub fn question(name: Str, type_code: u16) -> Question {
  Question { name: wire(name), type_code, class_code: 1 }
}

pub fn record(name: Str, type_code: u16, data: [u8]) -> Record {
  Record { name: wire(name), type_code, class_code: 1, ttl: 300, data }
}

pub fn address(name: Str, last_byte: u8) -> Record { record(name, types.a, [192, 0, 2, last_byte]) }

// An RRSIG record that covers a type of this name. Its data has 287 bytes, unless `size` is given.
pub fn signature(name: Str, covered: u16, size: Size = 256) -> Record {
  fields = hex("08 02 0000012c 00000002 00000001 0007")
  data = concat([covered.be_bytes(), fields, wire("example.com"), List.filled(size, u8(0x5a))])
  record(name, types.rrsig, data)
}

// An EDNS record, whose class is the largest reply that its sender accepts.
pub fn edns() -> Record {
  Record { name: [0], type_code: types.opt, class_code: 1232, ttl: 0, data: [] }
}

pub fn answer(item: Record) -> Entry { Entry { role: :answer, record: item } }

pub fn required_authority(item: Record) -> Entry {
  Entry { role: :required_authority, record: item }
}

pub fn optional_authority(item: Record) -> Entry {
  Entry { role: :optional_authority, record: item }
}

pub fn required_additional(item: Record) -> Entry {
  Entry { role: :required_additional, record: item }
}

pub fn optional_additional(item: Record) -> Entry {
  Entry { role: :optional_additional, record: item }
}

pub fn opt(role: Role = :required_additional, data: [u8] = []) -> Entry {
  Entry { role, record: Record { ..edns(), data } }
}

pub const mx_answer = answer(record("example", types.mx, hex("000a") + wire("mail.example")))

// With the header, this question takes 25 bytes.
pub const example_mx: List<Question> = [question("example", types.mx)]

pub fn reply_of(entries: [Entry], questions: [Question] = example_mx) -> Reply {
  Reply { header: Header { id: 7 }, questions, entries }
}

// A type, and the hex digits of the data that comes before and after a name.
pub data AroundName { type_code: u16, head: Text = "", tail: Text = "" }

// These types have names too, though RFC 3597 doesn't list them.
pub const unlisted_types: List<AroundName> = [
  AroundName { type_code: 23 },                                                     // NSAP-PTR
  AroundName { type_code: 46, head: "0001 0801 0000012c 00000002 00000001 0007" },  // RRSIG
  AroundName { type_code: 47, tail: "000140" },                                     // NSEC
  AroundName { type_code: 58, head: "016200" },                                     // TALINK
  AroundName { type_code: 64, head: "0000" },                                       // SVCB
  AroundName { type_code: 65, head: "0001", tail: "0003 0002 c00c" },               // HTTPS
  AroundName { type_code: 66, head: "003b 01 0035" },                               // DSYNC
  AroundName { type_code: 107, head: "000a" },                                      // LP
  AroundName { type_code: 249, tail: "00000001 00000002 0003 0000 0000 0000" },     // TKEY
  AroundName { type_code: 250, tail: "000000000001 012c 0000 0007 0000 0000" },     // TSIG
]
