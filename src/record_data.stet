// Finds the names in the data of a record that a caller gave.

import ./layout { Layout, NameKind, layout_of }
import ./message { Record }
import ./name { Name }
import ./plain_data { Split, split_of }

must not panic

// A record's data, split around its names. Data that isn't split is all in `head`.
pub data DataParts { head: [u8], first: Name? = none, second: Name? = none, tail: [u8] = [] }

// Splits the data if its names are of a kind that's wanted, and otherwise leaves it whole. Either
// way, it returns none if the data doesn't suit the record's type.
pub inline fn split_data(record: Record, is_wanted: pure fn(NameKind) -> Bool) -> DataParts? {
  claim (result is none) == (split_of(record) is none)

  data = record.data[..]
  if data.size > u16.max_value() { return none }
  whole = DataParts { head: data }
  layout = layout_of(record.type_code, record.class_code, data) else return whole
  parts = try split_around_names(data, layout)
  if is_wanted(layout.names) { parts } else { whole }
}

fn split_around_names(data: [u8], layout: Layout) -> DataParts? {
  start = try layout.names_start(data)
  first = try Name.at_start(data[start..])
  var parts = DataParts { head: data[..start], first, tail: data[start + first.bytes.size..] }
  if layout.has_two_names {
    second = try Name.at_start(parts.tail)
    parts.second = second
    parts.tail = parts.tail[second.bytes.size..]
  }

  if layout.allows_tail(parts.tail.size) { parts } else { none }
}

// The rest of this file is only for the proofs.

pub spec fn DataParts.split(self) -> Split {
  Split { head: @head, first: bytes_of(@first), second: bytes_of(@second), tail: @tail }
}

spec fn bytes_of(name: Name?) -> List<u8> {
  if name is some(found) { found.bytes } else { [] }
}
