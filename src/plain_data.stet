// Which names and data a caller may give to `pack`, where they have no pointers. It's only for
// claims, and shares no code, limits or tables with the packer.

import ./message { Question, Record }
import ./reply { Reply }
import ./wire_format { head_size, is_tail_size, name_count, prepend }

// The name that the bytes begin with, or none if they don't begin with one.
pub spec fn leading_name(bytes: [u8]) -> List<u8>? {
  if leading_labels(bytes) is some(name) and name.size <= 255 { name } else { none }
}

pub spec fn leading_labels(bytes: [u8]) -> List<u8>? {
  claim if result is some(name) { 1 <= name.size <= bytes.size and name == bytes[..name.size] }

  size = Int(try bytes.first())
  if size == 0 { return [0] }
  if size > 63 or size >= bytes.size { return none }
  prepend(bytes[..1 + size], leading_labels(bytes[1 + size..]))
}

// A record's data, cut around its names. A name that it doesn't have is empty.
pub spec data Split {
  head: List<u8>,
  first: List<u8> = [],
  second: List<u8> = [],
  tail: List<u8> = [],
}

// It's none if the data doesn't suit the record's type.
pub spec fn split_of(record: Record) -> Split? {
  data = record.data
  count = name_count(record.type_code, record.class_code, data.size)
  if data.size > 65535 { return none }
  if count == 0 { return Split { head: data } }

  start = head_size(record.type_code, data)
  if start > data.size { return none }
  first = try leading_name(data[start..])
  rest = data[start + first.size..]
  second: List<u8> = if count == 2 { try leading_name(rest) } else { [] }
  tail = rest[second.size..]
  if not is_tail_size(record.type_code, tail.size) { return none }
  Split { head: data[..start], first, second, tail }
}

// The same, around just the names that may be shared, which are those in the types of RFC 1035.
pub spec fn shared_split(record: Record) -> Split {
  if record.type_code <= 16 and split_of(record) is some(split) {
    split
  } else {
    Split { head: record.data }
  }
}

pub spec fn is_good_question(question: Question) -> Bool {
  leading_name(question.name) == question.name
}

pub spec fn is_good_record(record: Record) -> Bool {
  leading_name(record.name) == record.name and split_of(record) is not none
}

pub spec fn is_good_reply(reply: Reply) -> Bool {
  reply.header.opcode < 16
    and reply.header.response_code < 16
    and reply.questions.all(question => is_good_question(question))
    and reply.entries.all(entry => is_good_record(entry.record))
}
