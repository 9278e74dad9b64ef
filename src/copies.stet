// Finds the entries that only repeat a required entry's record.

import ./layout { ignores_case }
import ./message { Record }
import ./record_data { split_data }
import ./reply { Entry }
import ./rules { compared_data, is_among_required, is_same_record }
import ./sets { Sets }

must not panic

// Says for each entry whether some required entry has its record.
pub fn find_among_required(entries: [Entry], sets: Sets) -> List<Bool> {
  proved require sets.are_of(entries)
  claim result.size == entries.size
  claim every i, entry in entries { result[i] == is_among_required(entry, entries) }

  // A key may copy its names, so there's none for a set that has only required entries.
  var has_optional = List.filled(sets.number_limit, false)
  for index, entry in entries {
    invariant every i in 0..index { entries[i].role.is_required or has_optional[sets.set_of[i]] }

    if not entry.role.is_required { has_optional[sets.set_of[index]] = true }
  }

  var required = Set<(Size, u16, DataKey)>()
  for index, entry in entries {
    invariant every j, other in entries {
      if not other.role.is_required {
        required.has(key_of(other, sets.set_of[j])) == any i in 0..index {
          entries[i].role.is_required and is_same_record(other, entries[i])
        }
      }
    }

    set = sets.set_of[index]
    if entry.role.is_required and has_optional[set] { required.add(key_of(entry, set)) }
  }

  List.filled_by(entries.size, i => {
    entries[i].role.is_required or required.has(key_of(entries[i], sets.set_of[i]))
  })
}

// Two entries have the same key just if they have the same record.
fn key_of(entry: Entry, set: Size) -> (Size, u16, DataKey) {
  (set, entry.record.class_code, data_key(entry.record))
}

// DNS takes two records of one set and class for the same if their data has the same key. `names`
// has any names whose case is ignored, in lower case.
data DataKey { head: [u8], names: List<u8> = [], tail: [u8] = [] }

// Data that doesn't suit its type is taken whole, as if it had no names.
fn data_key(record: Record) -> DataKey {
  claim result.parts() == compared_data(record)

  data = record.data[..]
  if ignores_case(record.type_code) and split_data(record, _ => true) is some(parts) {
    names = data[parts.head.size..data.size - parts.tail.size]
    DataKey { head: parts.head, names: names.lower_ascii(), tail: parts.tail }
  } else {
    DataKey { head: data }
  }
}

// The rest of this file is only for the proofs.

spec fn DataKey.parts(self) -> (List<u8>, List<u8>, List<u8>) { (@head, @names, @tail) }
