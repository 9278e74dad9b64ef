// Sorts a reply's entries into bundles, each of which is kept or omitted as one.

import ./copies { find_among_required }
import ./reply { Entry }
import ./rules { is_in_optional_bundle, is_opt, is_same_bundle, is_spare }
import ./sets { Sets }

must not panic

// The type of EDNS's record, which even a truncated reply has to hold (RFC 6891, 7).
pub const opt_type = 41

// How much a reply needs a record, from least to most.
pub type Need = optional | required | essential

pub fn Need.is_above(self, other: Need) -> Bool { Int(self) > Int(other) }

pub fn need_of(entry: Entry) -> Need {
  if entry.record.type_code == opt_type { return :essential }
  if entry.role.is_required { :required } else { :optional }
}

// A set or its spare copies, with any signatures that go with that. `members` has the indexes of
// the entries.
pub data Bundle { need: Need, members: List<Size> }

pub type Bundles {
  // They're in the order of their first entries.
  pub readonly all: List<Bundle>,
  // Each entry's position in `all`.
  pub readonly bundle_of: List<Size>,
}
  claim every position in @bundle_of { position < @all.size }
  claim every bundle in @all {
    every index in bundle.members { index < @bundle_of.size }
  }

// Entries share a bundle if they have the same subject, and are needed as much. So a set is
// joined by its signatures if both are required or both are optional, and is apart from its spare
// copies.
pub fn Bundles.new(entries: [Entry]) -> Bundles {
  claim result.bundle_of.size == entries.size
  claim every i in 0..entries.size {
    every j in 0..entries.size {
      (result.bundle_of[i] == result.bundle_of[j])
        == is_same_bundle(entries[i], entries[j], entries)
    }
  }

  claim every i in 0..entries.size {
    is_need_of(result.all[result.bundle_of[i]].need, entries[i], entries)
  }

  sets = Sets(entries)
  needs = find_needs(entries, sets)

  var all = List<Bundle>(), bundle_of = List<Size>()
  var positions = Map<(Size, Need), Size>()
  bundle_of.reserve(entries.size)
  for index, need in needs {
    invariant bundle_of.size == index
    invariant every key, position in positions {
      position < all.size
        and all[position].need == key.1
        and every other, other_position in positions { position != other_position or key == other }
    }

    invariant every i in 0..index {
      positions.get((sets.subject_of[i], needs[i])) == bundle_of[i]
    }

    position = positions.get_or_insert((sets.subject_of[index], need), all.size)
    if position == all.size { all.push(Bundle { need, members: [] }) }

    all[position].members.push(index)
    bundle_of.push(position)
  }

  Bundles { all, bundle_of }
}

// How much the reply needs the entry at this index.
pub fn Bundles.need_at(self, index: Size) -> Need {
  require index < @bundle_of.size

  @all[@bundle_of[index]].need
}

// An entry is needed as much as the most needed of its set, unless it's a spare copy.
fn find_needs(entries: [Entry], sets: Sets) -> List<Need> {
  proved require sets.are_of(entries)
  claim result.size == entries.size
  claim every i, entry in entries { is_need_of(result[i], entry, entries) }

  var set_needs = List.filled(sets.number_limit, Need.optional)
  for index, set in sets.set_of {
    invariant every i in 0..index { not need_of(entries[i]).is_above(set_needs[sets.set_of[i]]) }
    invariant every s, need in set_needs {
      need is :optional or any i in 0..index { sets.set_of[i] == s and need_of(entries[i]) == need }
    }

    need = need_of(entries[index])
    if need.is_above(set_needs[set]) { set_needs[set] = need }
  }

  spares = find_spares(entries, sets)
  List.filled_by(entries.size, i => if spares[i] { :optional } else { set_needs[sets.set_of[i]] })
}

// Says for each entry whether it's optional, and in a set that the required entries hold all of.
fn find_spares(entries: [Entry], sets: Sets) -> List<Bool> {
  proved require sets.are_of(entries)
  claim result.size == entries.size
  claim every i, entry in entries { result[i] == is_spare(entry, entries) }

  is_held = find_among_required(entries, sets)
  var is_set_held = List.filled(sets.number_limit, true)
  for index, set in sets.set_of {
    invariant every s, held in is_set_held {
      held == every i in 0..index { sets.set_of[i] != s or is_held[i] }
    }

    if not is_held[index] { is_set_held[set] = false }
  }

  List.filled_by(entries.size, i => {
    need_of(entries[i]) is :optional and is_set_held[sets.set_of[i]]
  })
}

// The rest of this file is only for the proofs.

// Whether these are the bundles of those entries.
pub spec fn Bundles.are_of(self, entries: [Entry]) -> Bool {
  @bundle_of.size == entries.size and every i in 0..entries.size {
    is_need_of(@need_at(i), entries[i], entries) and every j in 0..entries.size {
      (@bundle_of[i] == @bundle_of[j]) == is_same_bundle(entries[i], entries[j], entries)
    }
  }
}

spec fn is_need_of(need: Need, entry: Entry, entries: [Entry]) -> Bool {
  (need is :optional) == is_in_optional_bundle(entry, entries)
    and (need is :essential) == is_opt(entry)
}
