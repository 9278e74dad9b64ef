// Converts names to and from the text that zone files use (RFC 1035, 5.1).

import ./message { max_label_size, max_name_size }
import ./name { Name }

must not panic

pub fn parse(text: [u8]) -> List<u8>? {
  if text.is_empty() { return none }

  var bytes = List<u8>(), rest = if text == "." { text[1..] } else { text }
  while not rest.is_empty() {
    (label, after) = try parse_label(rest)
    if not 1 <= label.size <= max_label_size { return none }
    bytes.push(u8(label.size))
    bytes.extend(label)
    rest = after
  }

  bytes.push(0)
  if bytes.size <= max_name_size { bytes } else { none }
}

// Returns the first label's bytes, and the text after its dot.
fn parse_label(text: [u8]) -> (List<u8>, [u8])? {
  var label = List<u8>(), rest = text
  while rest.first() is some(first) {
    if first == '.' { return (label, rest[1..]) }

    (byte, after) = if first == '\\' { try parse_escape(rest[1..]) } else { (first, rest[1..]) }
    label.push(byte)
    rest = after
  }

  (label, rest)
}

// A backslash comes before three decimal digits, or any other byte, which stands for itself.
fn parse_escape(text: [u8]) -> (u8, [u8])? {
  first = try text.first()
  if not first.is_digit() { return (first, text[1..]) }

  number = try (try text.slice(0, 3)).parse_digits(10)
  (try u8.of(number), text[3..])
}

const special = ascii_set(`.\"();@$`)

pub fn format(name: Name) -> Text {
  var text = "", suffix = name
  while suffix.parent() is some(parent) {
    for byte in suffix.first_label()[1..] {
      if byte is '!'..='~' {
        if special.has(byte) { text.push('\\') }
        text.push(byte)
      } else {
        text.add("\\{Int(byte).zero_pad(3)}")
      }
    }

    text.push('.')
    suffix = parent
  }

  if text.is_empty() { "." } else { text }
}
