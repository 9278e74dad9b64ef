// Values that the tests share.

import codec
import ./message { Question, Record }

// Returns the bytes for hex digits, which may have spaces and line breaks between them.
pub fn hex(digits: Str) -> List<u8> {
  codec.from_hex(digits.words().list().join("")) else panic("not hex")
}

// Returns the wire form of a name such as "www.example". The root is "".
pub fn wire(dotted: Str) -> List<u8> {
  labels = dotted.split('.').filter(label => not label.is_empty())
  labels.flat_map(label => concat([[u8(label.size)], label])) + [0]
}

pub fn question(name: Str, type_code: u16) -> Question {
  Question { name: wire(name), type_code, class_code: 1 }
}

pub fn record(name: Str, type_code: u16, data: [u8]) -> Record {
  Record { name: wire(name), type_code, class_code: 1, ttl: 300, data }
}

pub fn address(name: Str, last_byte: u8) -> Record { record(name, 1, [192, 0, 2, last_byte]) }

// An EDNS record, whose class is the largest reply that its sender accepts.
pub fn edns() -> Record {
  Record { name: [0], type_code: 41, class_code: 1232, ttl: 0, data: [] }
}
