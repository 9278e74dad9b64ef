// What the plain models of the three calls share: which entries go together, and what size a
// message has. It repeats the library's rules on purpose, and uses none of its code. An entry is
// given by its index among the samples.

import ../src/message { Record }
import ../src/types
import ./generated { Sample, asked }

pub fn indexes_of(samples: [Sample]) -> List<Int> { List.filled_by(samples.size, i => i) }

pub fn opts_of(samples: [Sample]) -> List<Int> {
  indexes_of(samples).filter(i => samples[i].is_opt())
}

pub fn flatten(lists: [List<Int>]) -> List<Int> { lists.flat_map(list => list) }

pub fn share_a_set(a: Sample, b: Sample) -> Bool {
  (first, second) = (a.entry.record, b.entry.record)
  first.type_code == second.type_code
    and first.name.equals_no_case_ascii(second.name)
    and (first.type_code != types.rrsig or first.data.first_items(2) == second.data.first_items(2))
}

pub fn share_a_record(a: Sample, b: Sample) -> Bool {
  (first, second) = (a.entry.record.data, b.entry.record.data)
  share_a_set(a, b)
    and if a.has_names() { first.equals_no_case_ascii(second) } else { first == second }
}

// Returns the spare copies of this entry's set if it's one of those, and otherwise the rest of it.
fn set_or_spares(samples: [Sample], index: Int) -> List<Int> {
  set = indexes_of(samples).filter(i => share_a_set(samples[index], samples[i]))
  required = set.filter(i => samples[i].is_required())
  if not set.all(i => required.any(j => share_a_record(samples[i], samples[j]))) { return set }
  set.filter(i => required.has(i) == required.has(index))
}

pub fn is_signature_for(rrsig: Record, item: Record) -> Bool {
  rrsig.type_code == types.rrsig
    and item.type_code is not types.opt | types.rrsig
    and rrsig.data.starts_with(item.type_code.be_bytes())
    and rrsig.name.equals_no_case_ascii(item.name)
}

// Returns the entries that are kept or omitted with this one, in rising order.
pub fn model_bundle(samples: [Sample], index: Int) -> List<Int> {
  part = set_or_spares(samples, index)
  own = samples[index].entry.record
  partners = indexes_of(samples).filter(i => {
    other = samples[i].entry.record
    (is_signature_for(own, other) or is_signature_for(other, own))
      and any_required(samples, set_or_spares(samples, i)) == any_required(samples, part)
  })

  (part + partners).sorted()
}

// Returns all of the bundles but those of OPT records, in the order of their first entries.
pub fn model_bundles(samples: [Sample]) -> List<List<Int>> {
  indexes_of(samples).filter_map(i => {
    bundle = model_bundle(samples, i)
    if bundle[0] == i and not samples[i].is_opt() { bundle } else { none }
  })
}

pub fn any_required(samples: [Sample], indexes: [Int]) -> Bool {
  indexes.any(i => samples[i].is_required())
}

// The size of a message that has these entries in this order. Under 16 KB the order doesn't matter,
// since each different suffix is spelled out once.
pub fn model_size(samples: [Sample], kept: [Int]) -> Int {
  var size = 12, seen = Set<Text>()
  add_name(edit size, edit seen, asked)
  size += 4
  for i in kept {
    sample = samples[i]
    add_name(edit size, edit seen, sample.shared_names[0])

    // An MX record's other bytes come before its name, and an SOA record's come after.
    head = if sample.entry.record.type_code == types.mx { sample.other_bytes } else { 0 }
    size += 10 + head
    for name in sample.shared_names[1..] { add_name(edit size, edit seen, name) }
    size += sample.other_bytes - head
  }

  size
}

fn add_name(edit size: Int, edit seen: Set<Text>, name: Str) {
  var rest = name
  while not rest.is_empty() and not seen.has(rest) {
    if size < 16_384 { seen.add(rest) }
    (label, after) = rest.cut('.')
    size += 1 + label.size
    rest = after else ""
  }

  size += if rest.is_empty() { 1 } else { 2 }
}

pub fn in_sections(samples: [Sample], kept: [Int]) -> List<Int> {
  kept.sorted_by(i => (Int(samples[i].entry.role.section), i))
}

// The size of a message that has these entries, each in its own place.
pub fn message_size(samples: [Sample], kept: [Int]) -> Int {
  model_size(samples, in_sections(samples, kept))
}

// The limit that just holds the question and the OPT records.
pub fn least_limit(samples: [Sample]) -> Int { model_size(samples, opts_of(samples)) }

// Returns the entries of those offered bundles that join the entries in `base`, by the rules in
// NOTES.md for a message that may be over 16 KB.
pub fn model_extras(samples: [Sample], base: [Int], offered: [List<Int>], limit: Int) -> List<Int> {
  start = in_sections(samples, base)
  var chosen = List<List<Int>>()
  for bundle in offered {
    if model_size(samples, start + flatten(chosen) + bundle) <= limit {
      chosen.push(bundle)
    } else if any_required(samples, bundle) {
      break
    }
  }

  // If they don't fit in their own places, the last one is dropped, then two more, then four more.
  // So 0, 1, 3, 7 and so on are dropped in all, until none is left.
  var dropped = 0
  while dropped < chosen.size {
    extras = flatten(chosen[..chosen.size - dropped])
    if message_size(samples, base + extras) <= limit { return extras }
    dropped = 2 * dropped + 1
  }

  []
}
