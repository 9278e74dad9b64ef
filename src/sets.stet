// Groups a reply's entries into the sets that are kept or omitted together.

import ./reply { Entry }
import ./rules { is_in_optional_set, is_opt, is_same_set }

must not panic

// The type of EDNS's record, which even a truncated reply has to hold (RFC 6891, 7).
const opt_type = 41

// How much a reply needs a record, from least to most.
pub type Need = optional | required | essential

pub fn Need.is_above(self, other: Need) -> Bool { Int(self) > Int(other) }

pub fn need_of(entry: Entry) -> Need {
  if entry.record.type_code == opt_type { return :essential }
  if entry.role.is_required { :required } else { :optional }
}

// `members` has the indexes of its entries, and `need` is the greatest of theirs.
pub data RecordSet { need: Need, members: List<Size> }

pub type Sets {
  // They're in the order of their first entries.
  pub readonly all: List<RecordSet>,
  // Each entry's position in `all`.
  pub readonly set_of: List<Size>,
}
  claim every position in @set_of { position < @all.size }
  claim every set in @all {
    every index in set.members { index < @set_of.size }
  }

// Records are in one set if they have the same name and type, whatever their case and section.
pub fn Sets.new(entries: [Entry]) -> Sets {
  claim result.set_of.size == entries.size
  claim every i in 0..entries.size {
    every j in 0..entries.size {
      (result.set_of[i] == result.set_of[j]) == is_same_set(entries[i], entries[j])
    }
  }

  claim every i in 0..entries.size {
    need = result.all[result.set_of[i]].need
    not need_of(entries[i]).is_above(need)
      and (need is :optional or not is_in_optional_set(entries[i], entries))
      and (need is :essential) == is_opt(entries[i])
  }

  var all = List<RecordSet>(), set_of = List<Size>()
  var positions = Map<(List<u8>, u16), Size>()
  for index, entry in entries {
    invariant set_of.size == index
    invariant every key, position in positions {
      position < all.size
        and every other, other_position in positions { position != other_position or key == other }
    }

    invariant every i in 0..index { positions.get(key_of(entries[i])) == set_of[i] }
    invariant every i in 0..index { not need_of(entries[i]).is_above(all[set_of[i]].need) }
    invariant every p, set in all {
      set.need is :optional
        or any i in 0..index { set_of[i] == p and need_of(entries[i]) is not :optional }
    }

    invariant every p, set in all {
      set.need is not :essential or any i in 0..index { set_of[i] == p and is_opt(entries[i]) }
    }

    position = positions.get_or_insert(key_of(entry), all.size)
    if position == all.size { all.push(RecordSet { need: :optional, members: [] }) }

    edit set = all[position]
    if need_of(entry).is_above(set.need) { set.need = need_of(entry) }
    set.members.push(index)
    set_of.push(position)
  }

  Sets { all, set_of }
}

// A label's length is below 'A', so lowering the whole name changes only its letters.
fn key_of(entry: Entry) -> (List<u8>, u16) {
  (entry.record.name.lower_ascii(), entry.record.type_code)
}
