// Questions and records that are fit to write, with their names picked out.

import ./layout { layout_of }
import ./message { Question, Record }
import ./name { Name }

must not panic

pub data CheckedQuestion { name: Name, type_code: u16, class_code: u16 }

pub data CheckedRecord { name: Name, type_code: u16, class_code: u16, ttl: u32, data: DataParts }

// A record's data, split around the names that may be compressed.
pub data DataParts { head: [u8], first: Name? = none, second: Name? = none, tail: [u8] = [] }

pub fn check_question(question: Question) -> CheckedQuestion? {
  name = try Name.of(question.name)
  CheckedQuestion { name, type_code: question.type_code, class_code: question.class_code }
}

pub fn check_record(record: Record) -> CheckedRecord? {
  CheckedRecord {
    name: try Name.of(record.name),
    type_code: record.type_code,
    class_code: record.class_code,
    ttl: record.ttl,
    data: try split_data(record),
  }
}

// The names that won't be compressed are checked too, since a client would follow a pointer there.
fn split_data(record: Record) -> DataParts? {
  data = record.data[..]
  if data.size > u16.max_value() { return none }
  whole = DataParts { head: data }
  layout = layout_of(record.type_code, record.class_code, data) else return whole

  start = try layout.names_start(data)
  first = try Name.at_start(data[start..])
  var parts = DataParts { head: data[..start], first, tail: data[start + first.bytes.size..] }
  if layout.has_two_names {
    second = try Name.at_start(parts.tail)
    parts.second = second
    parts.tail = parts.tail[second.bytes.size..]
  }

  if not layout.allows_tail(parts.tail.size) { return none }
  if layout.is_compressible { parts } else { whole }
}
