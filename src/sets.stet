// Groups a reply's entries into the sets that are kept or omitted together.

import ./reply { Entry }
import ./rules { go_together, is_among_required, is_in_optional_set, is_opt, is_same_set, is_spare }

must not panic

// The type of EDNS's record, which even a truncated reply has to hold (RFC 6891, 7).
const opt_type = 41

// The type of DNSSEC's signatures, whose data begins with the type that they cover (RFC 4034, 3.1).
const rrsig_type = 46

// How much a reply needs a record, from least to most.
pub type Need = optional | required | essential

pub fn Need.is_above(self, other: Need) -> Bool { Int(self) > Int(other) }

pub fn need_of(entry: Entry) -> Need {
  if entry.record.type_code == opt_type { return :essential }
  if entry.role.is_required { :required } else { :optional }
}

// `members` has the indexes of its entries, and `need` is the greatest of theirs.
pub data RecordSet { need: Need, members: List<Size> }

pub type Sets {
  // They're in the order of their first entries.
  pub readonly all: List<RecordSet>,
  // Each entry's position in `all`.
  pub readonly set_of: List<Size>,
}
  claim every position in @set_of { position < @all.size }
  claim every set in @all {
    every index in set.members { index < @set_of.size }
  }

// Records are in one set if they have the same name and type, whatever their case and section, and
// signatures have to cover the same type too. But if a set's optional records only repeat its
// required ones, they're a set of their own.
pub fn Sets.new(entries: [Entry]) -> Sets {
  claim result.set_of.size == entries.size
  claim every i in 0..entries.size {
    every j in 0..entries.size {
      (result.set_of[i] == result.set_of[j]) == go_together(entries[i], entries[j], entries)
    }
  }

  claim every i in 0..entries.size {
    need = result.all[result.set_of[i]].need
    not need_of(entries[i]).is_above(need)
      and (need is :optional or not is_in_optional_set(entries[i], entries))
      and (need is :essential) == is_opt(entries[i])
  }

  groups = group_by_name_and_type(entries)
  spares = find_spares(entries, groups)

  var all = List<RecordSet>(), set_of = List<Size>()
  var positions = Map<(Size, Bool), Size>()
  for index, entry in entries {
    invariant set_of.size == index
    invariant every key, position in positions {
      position < all.size
        and every other, other_position in positions { position != other_position or key == other }
    }

    invariant every i in 0..index { positions.get((groups[i], spares[i])) == set_of[i] }
    invariant every i in 0..index { not need_of(entries[i]).is_above(all[set_of[i]].need) }
    invariant every p, set in all {
      set.need is :optional
        or any i in 0..index { set_of[i] == p and need_of(entries[i]) is not :optional }
    }

    invariant every p, set in all {
      set.need is not :essential or any i in 0..index { set_of[i] == p and is_opt(entries[i]) }
    }

    position = positions.get_or_insert((groups[index], spares[index]), all.size)
    if position == all.size { all.push(RecordSet { need: :optional, members: [] }) }

    edit set = all[position]
    if need_of(entry).is_above(set.need) { set.need = need_of(entry) }
    set.members.push(index)
    set_of.push(position)
  }

  Sets { all, set_of }
}

// Gives each entry a group, which is the index of the first entry that has its name and type.
fn group_by_name_and_type(entries: [Entry]) -> List<Size> {
  claim are_groups_of(result, entries)

  var groups = List<Size>(), firsts = Map<(List<u8>, u16, u16?), Size>()
  for index, entry in entries {
    invariant groups.size == index
    invariant every key, first in firsts { first < index and key == key_of(entries[first]) }
    invariant every i in 0..index { firsts.get(key_of(entries[i])) == groups[i] }

    groups.push(firsts.get_or_insert(key_of(entry), index))
  }

  groups
}

// A label's length is below 'A', so lowering the whole name changes only its letters.
fn key_of(entry: Entry) -> (List<u8>, u16, u16?) {
  record = entry.record
  covered = if record.type_code == rrsig_type { record.data.be16(0) } else { none }
  (record.name.lower_ascii(), record.type_code, covered)
}

// Says for each entry whether it's optional, and in a group that the required entries hold all of.
fn find_spares(entries: [Entry], groups: [Size]) -> List<Bool> {
  proved require are_groups_of(groups, entries)
  claim result.size == entries.size
  claim every i, entry in entries { result[i] == is_spare(entry, entries) }

  is_held = find_among_required(entries, groups)
  var is_group_held = List.filled(entries.size, true)
  for index, group in groups {
    invariant every g, held in is_group_held {
      held == every i in 0..index { groups[i] != g or is_held[i] }
    }

    if not is_held[index] { is_group_held[group] = false }
  }

  List.filled_by(entries.size, i => need_of(entries[i]) is :optional and is_group_held[groups[i]])
}

// Says for each entry whether some required entry has its record.
fn find_among_required(entries: [Entry], groups: [Size]) -> List<Bool> {
  proved require are_groups_of(groups, entries)
  claim result.size == entries.size
  claim every i, entry in entries { result[i] == is_among_required(entry, entries) }

  keys = List.filled_by(entries.size, i => {
    (groups[i], entries[i].record.class_code, entries[i].record.data[..])
  })

  var required = Set<(Size, u16, [u8])>()
  for index, entry in entries {
    invariant every key in keys {
      required.has(key) == any i in 0..index { entries[i].role.is_required and keys[i] == key }
    }

    if entry.role.is_required { required.add(keys[index]) }
  }

  keys.map(key => required.has(key))
}

// Whether two entries have the same group just when they have the same name and type.
spec fn are_groups_of(groups: [Size], entries: [Entry]) -> Bool {
  groups.size == entries.size and every i in 0..entries.size {
    groups[i] < entries.size and every j in 0..entries.size {
      (groups[i] == groups[j]) == is_same_set(entries[i], entries[j])
    }
  }
}
