// Questions and records that are fit to write, with their names picked out.

import ./layout { Layout, layout_of }
import ./message { Question, Record }
import ./name { Name }
import ./plain_data { Split, is_good_question, is_good_record, shared_split, split_of }
import ./rules { compared_data }

must not panic

pub data CheckedQuestion { name: Name, type_code: u16, class_code: u16 }

pub data CheckedRecord { name: Name, type_code: u16, class_code: u16, ttl: u32, data: DataParts }

// A record's data, split around the names that may be compressed.
pub data DataParts { head: [u8], first: Name? = none, second: Name? = none, tail: [u8] = [] }

pub fn check_question(question: Question) -> CheckedQuestion? {
  claim (result is not none) == is_good_question(question)
  claim if result is some(checked) { checked.stands_for(question) }

  name = try Name.of(question.name)
  CheckedQuestion { name, type_code: question.type_code, class_code: question.class_code }
}

pub fn check_record(record: Record) -> CheckedRecord? {
  claim (result is not none) == is_good_record(record)
  claim if result is some(checked) { checked.stands_for(record) }

  CheckedRecord {
    name: try Name.of(record.name),
    type_code: record.type_code,
    class_code: record.class_code,
    ttl: record.ttl,
    data: try split_data(record),
  }
}

// The names that won't be compressed are checked too, since a client would follow a pointer there.
fn split_data(record: Record) -> DataParts? {
  claim (result is none) == (split_of(record) is none)
  claim if result is some(parts) { parts.split() == shared_split(record) }

  data = record.data[..]
  if data.size > u16.max_value() { return none }
  whole = DataParts { head: data }
  layout = layout_of(record.type_code, record.class_code, data) else return whole
  parts = try split_around_names(data, layout)
  if layout.names.is_compressible { parts } else { whole }
}

fn split_around_names(data: [u8], layout: Layout) -> DataParts? {
  start = try layout.names_start(data)
  first = try Name.at_start(data[start..])
  var parts = DataParts { head: data[..start], first, tail: data[start + first.bytes.size..] }
  if layout.has_two_names {
    second = try Name.at_start(parts.tail)
    parts.second = second
    parts.tail = parts.tail[second.bytes.size..]
  }

  if layout.allows_tail(parts.tail.size) { parts } else { none }
}

// DNS takes two records of one set and class for the same if their data has the same key. `names`
// has any names whose case is ignored, in lower case.
pub data DataKey { head: [u8], names: List<u8> = [], tail: [u8] = [] }

// Data that `check_record` would refuse is taken whole, as if it had no names.
pub fn data_key(record: Record) -> DataKey {
  claim result.parts() == compared_data(record)

  data = record.data[..]
  whole = DataKey { head: data }
  if data.size > u16.max_value() { return whole }
  layout = layout_of(record.type_code, record.class_code, data) else return whole
  if not layout.names.ignores_case { return whole }
  parts = split_around_names(data, layout) else return whole

  names = data[parts.head.size..data.size - parts.tail.size]
  DataKey { head: parts.head, names: names.lower_ascii(), tail: parts.tail }
}

// The rest of this file is only for the proofs.

pub spec fn CheckedQuestion.stands_for(self, question: Question) -> Bool {
  @name.bytes == question.name
    and @type_code == question.type_code
    and @class_code == question.class_code
}

pub spec fn CheckedRecord.stands_for(self, record: Record) -> Bool {
  @name.bytes == record.name
    and @type_code == record.type_code
    and @class_code == record.class_code
    and @ttl == record.ttl
    and @data.split() == shared_split(record)
}

pub spec fn DataParts.split(self) -> Split {
  Split { head: @head, first: bytes_of(@first), second: bytes_of(@second), tail: @tail }
}

pub spec fn DataKey.parts(self) -> (List<u8>, List<u8>, List<u8>) { (@head, @names, @tail) }

spec fn bytes_of(name: Name?) -> List<u8> {
  if name is some(found) { found.bytes } else { [] }
}
