// Tells whether one record is a copy of another.

import ./layout { ignores_case }
import ./message { Record }
import ./record_data { split_data }
import ./rules { compared_data }

must not panic

// DNS takes two records of one set and class for the same if their data has the same key. `names`
// has any names whose case is ignored, in lower case.
pub data DataKey { head: [u8], names: List<u8> = [], tail: [u8] = [] }

// Data that doesn't suit its type is taken whole, as if it had no names.
pub fn data_key(record: Record) -> DataKey {
  claim result.parts() == compared_data(record)

  data = record.data[..]
  if ignores_case(record.type_code) and split_data(record, _ => true) is some(parts) {
    names = data[parts.head.size..data.size - parts.tail.size]
    DataKey { head: parts.head, names: names.lower_ascii(), tail: parts.tail }
  } else {
    DataKey { head: data }
  }
}

// The rest of this file is only for the proofs.

pub spec fn DataKey.parts(self) -> (List<u8>, List<u8>, List<u8>) { (@head, @names, @tail) }
