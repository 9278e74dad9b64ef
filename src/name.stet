// Names in wire form that have been checked.

import ./message { max_label_size, max_name_size }
import ./plain_data { leading_labels, leading_name }
import ./wire_format { prepend }

must not panic

// A whole name with no pointers. It borrows the caller's bytes.
pub type Name { pub readonly bytes: [u8] }
  claim is_name(@bytes)

// Whether the bytes are labels of a legal size, and then a zero.
pub spec fn is_name(bytes: [u8]) -> Bool {
  if bytes.size == 0 or bytes[0] > max_label_size or bytes[0] >= bytes.size { return false }
  if bytes[0] == 0 { bytes.size == 1 } else { is_name(bytes[1 + Int(bytes[0])..]) }
}

// Returns none unless the bytes are exactly one name.
pub fn Name.of(bytes: [u8]) -> Name? {
  name = try Name.at_start(bytes)
  if name.bytes.size == bytes.size { name } else { none }
}

// Returns the name that the bytes begin with, or none if they don't begin with one.
pub fn Name.at_start(bytes: [u8]) -> Name? {
  claim (result is none) == (leading_name(bytes) is none)
  claim if result is some(name) {
    name.bytes.size <= bytes.size and leading_name(bytes) == name.bytes
  }

  var at = 0
  while at < min(bytes.size, max_name_size) {
    invariant every end in at..bytes.size + 1 { is_name(bytes[..end]) == is_name(bytes[at..end]) }
    invariant leading_labels(bytes)
      == if at <= bytes.size { prepend(bytes[..at], leading_labels(bytes[at..])) } else { none }

    size = bytes[at]
    if size == 0 { return Name { bytes: bytes[..at + 1] } }
    if size > max_label_size { return none }
    at += 1 + size
  }

  none
}

// Returns the name without its first label, or none for the root.
pub fn Name.parent(self) -> Name? {
  if @bytes[0] == 0 { none } else { Name { bytes: @bytes[1 + @bytes[0]..] } }
}

// Returns the first label, with its length byte.
pub fn Name.first_label(self) -> [u8] { @bytes[..1 + @bytes[0]] }
