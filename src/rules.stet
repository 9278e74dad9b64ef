// The terms that `pack`'s claims use. They share no code with what they judge.

import ./reply { Entry }

// Whether two entries have the same name and type.
pub spec fn is_same_set(a: Entry, b: Entry) -> Bool {
  a.record.type_code == b.record.type_code
    and a.record.name.lower_ascii() == b.record.name.lower_ascii()
}

pub spec fn is_required(entry: Entry) -> Bool {
  entry.role is :answer | :required_authority | :required_additional
}

// Whether a client that gets this message sees its TC bit set.
pub spec fn has_truncation_flag(message: [u8]) -> Bool {
  message.size >= 12 and Int(message[2]) / 2 % 2 == 1
}

// Whether each set is kept whole or not at all.
pub spec fn keeps_whole_sets(entries: [Entry], is_kept: [Bool]) -> Bool {
  is_kept.size == entries.size and every i in 0..entries.size {
    every j in 0..entries.size {
      if is_same_set(entries[i], entries[j]) { is_kept[i] == is_kept[j] }
    }
  }
}
