// Sorts a reply's entries into bundles, each of which is kept or omitted as one.

import ./copies { DataKey, data_key }
import ./reply { Entry }
import ./rules {
  is_same_bundle, is_among_required, is_in_optional_bundle, is_opt, is_same_record, is_same_set,
  is_spare,
}

must not panic

// The type of EDNS's record, which even a truncated reply has to hold (RFC 6891, 7).
pub const opt_type = 41

// The type of DNSSEC's signatures, whose data begins with the type that they cover (RFC 4034, 3.1).
const rrsig_type = 46

// How much a reply needs a record, from least to most.
pub type Need = optional | required | essential

pub fn Need.is_above(self, other: Need) -> Bool { Int(self) > Int(other) }

pub fn need_of(entry: Entry) -> Need {
  if entry.record.type_code == opt_type { return :essential }
  if entry.role.is_required { :required } else { :optional }
}

// A set or its spare copies, with any signatures that go with that. `members` has the indexes of
// the entries.
pub data Bundle { need: Need, members: List<Size> }

pub type Bundles {
  // They're in the order of their first entries.
  pub readonly all: List<Bundle>,
  // Each entry's position in `all`.
  pub readonly bundle_of: List<Size>,
}
  claim every position in @bundle_of { position < @all.size }
  claim every bundle in @all {
    every index in bundle.members { index < @bundle_of.size }
  }

// Entries share a bundle if they have the same subject, and are needed as much. So a set is
// joined by its signatures if both are required or both are optional, and is apart from its spare
// copies.
pub fn Bundles.new(entries: [Entry]) -> Bundles {
  claim result.bundle_of.size == entries.size
  claim every i in 0..entries.size {
    every j in 0..entries.size {
      (result.bundle_of[i] == result.bundle_of[j])
        == is_same_bundle(entries[i], entries[j], entries)
    }
  }

  claim every i in 0..entries.size {
    is_need_of(result.all[result.bundle_of[i]].need, entries[i], entries)
  }

  subjects = group_by_subject(entries)

  // A subject has up to two groups: the records, and their signatures.
  groups = List.filled_by(entries.size, i => Size(2 * subjects[i] + Int(is_signature(entries[i]))))
  needs = find_needs(entries, groups)

  var all = List<Bundle>(), bundle_of = List<Size>()
  var positions = Map<(Size, Need), Size>()
  for index, need in needs {
    invariant bundle_of.size == index
    invariant every key, position in positions {
      position < all.size
        and all[position].need == key.1
        and every other, other_position in positions { position != other_position or key == other }
    }

    invariant every i in 0..index { positions.get((subjects[i], needs[i])) == bundle_of[i] }

    position = positions.get_or_insert((subjects[index], need), all.size)
    if position == all.size { all.push(Bundle { need, members: [] }) }

    all[position].members.push(index)
    bundle_of.push(position)
  }

  Bundles { all, bundle_of }
}

// How much the reply needs the entry at this index.
pub fn Bundles.need_at(self, index: Size) -> Need {
  require index < @bundle_of.size

  @all[@bundle_of[index]].need
}

// Gives each entry the index of the first entry that has its subject.
fn group_by_subject(entries: [Entry]) -> List<Size> {
  claim result.size == entries.size and every i in 0..entries.size {
    result[i] < entries.size and every j in 0..entries.size {
      (result[i] == result[j]) == (subject_of(entries[i]) == subject_of(entries[j]))
    }
  }

  var subjects = List<Size>(), firsts = Map<(List<u8>, u16?), Size>()
  for index, entry in entries {
    invariant subjects.size == index
    invariant every key, first in firsts { first < index and key == subject_of(entries[first]) }
    invariant every i in 0..index { firsts.get(subject_of(entries[i])) == subjects[i] }

    subjects.push(firsts.get_or_insert(subject_of(entry), index))
  }

  subjects
}

// A record's subject is its name, in any case, and its type. A signature's has the type that it
// covers instead, which is none if it has no data. So no other record has the subject of one that
// covers RRSIG, and one that covers OPT is never needed as much as an OPT record.
fn subject_of(entry: Entry) -> (List<u8>, u16?) {
  // A label's length is below 'A', so lowering the whole name changes only its letters.
  name = entry.record.name.lower_ascii()
  (name, if is_signature(entry) { entry.record.data.be16(0) } else { entry.record.type_code })
}

fn is_signature(entry: Entry) -> Bool { entry.record.type_code == rrsig_type }

// An entry is needed as much as the most needed of its group, unless it's a spare copy.
fn find_needs(entries: [Entry], groups: [Size]) -> List<Need> {
  proved require are_groups_of(groups, entries)
  claim result.size == entries.size
  claim every i, entry in entries { is_need_of(result[i], entry, entries) }

  var group_needs = List.filled(2 * entries.size, Need.optional)
  for index, group in groups {
    invariant every i in 0..index { not need_of(entries[i]).is_above(group_needs[groups[i]]) }
    invariant every g, need in group_needs {
      need is :optional or any i in 0..index { groups[i] == g and need_of(entries[i]) == need }
    }

    need = need_of(entries[index])
    if need.is_above(group_needs[group]) { group_needs[group] = need }
  }

  spares = find_spares(entries, groups)
  List.filled_by(entries.size, i => if spares[i] { :optional } else { group_needs[groups[i]] })
}

// Says for each entry whether it's optional, and in a group that the required entries hold all of.
fn find_spares(entries: [Entry], groups: [Size]) -> List<Bool> {
  proved require are_groups_of(groups, entries)
  claim result.size == entries.size
  claim every i, entry in entries { result[i] == is_spare(entry, entries) }

  is_held = find_among_required(entries, groups)
  var is_group_held = List.filled(2 * entries.size, true)
  for index, group in groups {
    invariant every g, held in is_group_held {
      held == every i in 0..index { groups[i] != g or is_held[i] }
    }

    if not is_held[index] { is_group_held[group] = false }
  }

  List.filled_by(entries.size, i => need_of(entries[i]) is :optional and is_group_held[groups[i]])
}

// Says for each entry whether some required entry has its record.
fn find_among_required(entries: [Entry], groups: [Size]) -> List<Bool> {
  proved require are_groups_of(groups, entries)
  claim result.size == entries.size
  claim every i, entry in entries { result[i] == is_among_required(entry, entries) }

  // A key may copy its names, so there's none for a group that has only required entries.
  var has_optional = List.filled(2 * entries.size, false)
  for index, entry in entries {
    invariant every i in 0..index { entries[i].role.is_required or has_optional[groups[i]] }

    if not entry.role.is_required { has_optional[groups[index]] = true }
  }

  var required = Set<(Size, u16, DataKey)>()
  for index, entry in entries {
    invariant every j, other in entries {
      if not other.role.is_required {
        required.has(key_of(other, groups[j])) == any i in 0..index {
          entries[i].role.is_required and is_same_record(other, entries[i])
        }
      }
    }

    group = groups[index]
    if entry.role.is_required and has_optional[group] { required.add(key_of(entry, group)) }
  }

  List.filled_by(entries.size, i => {
    entries[i].role.is_required or required.has(key_of(entries[i], groups[i]))
  })
}

// Two entries have the same key just if they have the same record.
fn key_of(entry: Entry, group: Size) -> (Size, u16, DataKey) {
  (group, entry.record.class_code, data_key(entry.record))
}

// Whether these are the bundles of those entries.
pub spec fn Bundles.are_of(self, entries: [Entry]) -> Bool {
  @bundle_of.size == entries.size and every i in 0..entries.size {
    is_need_of(@need_at(i), entries[i], entries) and every j in 0..entries.size {
      (@bundle_of[i] == @bundle_of[j]) == is_same_bundle(entries[i], entries[j], entries)
    }
  }
}

// Whether two entries have the same group just when they're of the same set.
spec fn are_groups_of(groups: [Size], entries: [Entry]) -> Bool {
  groups.size == entries.size and every i in 0..entries.size {
    groups[i] < 2 * entries.size and every j in 0..entries.size {
      (groups[i] == groups[j]) == is_same_set(entries[i], entries[j])
    }
  }
}

spec fn is_need_of(need: Need, entry: Entry, entries: [Entry]) -> Bool {
  (need is :optional) == is_in_optional_bundle(entry, entries)
    and (need is :essential) == is_opt(entry)
}
