// Groups a reply's entries into the sets that are kept or omitted together.

import ./reply { Entry }

must not panic

// The type of EDNS's record, which even a truncated reply has to hold (RFC 6891, 7).
const opt_type = 41

// How much a reply needs a record, from least to most.
pub type Need = optional | required | essential

pub fn Need.is_above(self, other: Need) -> Bool { Int(self) > Int(other) }

pub fn need_of(entry: Entry) -> Need {
  if entry.record.type_code == opt_type { return :essential }
  if entry.role.is_required { :required } else { :optional }
}

// `members` has the indexes of its entries, and `need` is the greatest of theirs.
pub data RecordSet { need: Need, members: List<Size> }

pub type Sets {
  // They're in the order of their first entries.
  pub readonly all: List<RecordSet>,
  // Each entry's position in `all`.
  pub readonly set_of: List<Size>,
}
  claim every position in @set_of { position < @all.size }
  claim every set in @all {
    every index in set.members { index < @set_of.size }
  }

// Records are in one set if they have the same name and type, whatever their case and section.
pub fn Sets.new(entries: [Entry]) -> Sets {
  claim result.set_of.size == entries.size

  var all = List<RecordSet>(), set_of = List<Size>()
  var positions = Map<(List<u8>, u16), Size>()
  for index, entry in entries {
    // A label's length is below 'A', so lowering the whole name changes only its letters.
    key = (entry.record.name.lower_ascii(), entry.record.type_code)
    position = positions.get_or_insert(key, all.size)
    if position == all.size { all.push(RecordSet { need: :optional, members: [] }) }

    edit set = all[position]
    if need_of(entry).is_above(set.need) { set.need = need_of(entry) }
    set.members.push(index)
    set_of.push(position)
  }

  Sets { all, set_of }
}
