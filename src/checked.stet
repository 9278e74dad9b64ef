// Questions and records that are fit to write, with their names picked out.

import ./message { Question, Record }
import ./name { Name }
import ./plain_data { Split, is_good_question, is_good_record, shared_split, split_of }
import ./record_data { DataParts, split_data }

must not panic

pub data CheckedQuestion { name: Name, type_code: u16, class_code: u16 }

// Its data is only split around names that may be compressed.
pub data CheckedRecord { name: Name, type_code: u16, class_code: u16, ttl: u32, data: DataParts }

pub fn check_question(question: Question) -> CheckedQuestion? {
  claim (result is not none) == is_good_question(question)
  claim if result is some(checked) { checked.stands_for(question) }

  name = try Name.of(question.name)
  CheckedQuestion { name, type_code: question.type_code, class_code: question.class_code }
}

pub fn check_record(record: Record) -> CheckedRecord? {
  claim (result is not none) == is_good_record(record)
  claim if result is some(checked) { checked.stands_for(record) }

  // Names that won't be compressed are checked too, since a client would follow a pointer there.
  CheckedRecord {
    name: try Name.of(record.name),
    type_code: record.type_code,
    class_code: record.class_code,
    ttl: record.ttl,
    data: try split_data(record, kind => kind.is_compressible),
  }
}

// The rest of this file is only for the proofs.

pub spec fn CheckedQuestion.stands_for(self, question: Question) -> Bool {
  @name.bytes == question.name
    and @type_code == question.type_code
    and @class_code == question.class_code
}

pub spec fn CheckedRecord.stands_for(self, record: Record) -> Bool {
  @name.bytes == record.name
    and @type_code == record.type_code
    and @class_code == record.class_code
    and @ttl == record.ttl
    and @data.split() == shared_split(record)
}
