// Tries `pack` on generated replies, against the rules in NOTES.md and two plain models.

import random
import ../dnsfit { decode }
import ../src/reply { Entry, Packed, Section }
import ../src/types
import ./generated { Sample, draw_copy, draw_samples, pack_samples, questions }
import ./model {
  any_required, flatten, indexes_of, is_signature_for, least_limit, message_size, model_bundle,
  model_bundles, model_extras, model_size, opts_of, share_a_record, share_a_set,
}

// Returns the indexes that are kept, by measuring the whole message again for each bundle.
fn model_choice(samples: [Sample], limit: Int) -> List<Int> {
  var kept = opts_of(samples)
  for is_required in [true, false] {
    for i in indexes_of(samples) {
      bundle = model_bundle(samples, i)
      if kept.has(i) or any_required(samples, bundle) != is_required { continue }

      if model_size(samples, kept + bundle) <= limit {
        kept += bundle
      } else if is_required {
        return kept
      }
    }
  }

  kept
}

// Returns the indexes that are kept of a reply that may be over 16 KB, as NOTES.md has it.
fn long_model_choice(samples: [Sample], limit: Int) -> List<Int> {
  indexes = indexes_of(samples)
  if message_size(samples, indexes) <= limit { return indexes }

  (opts, bundles) = (opts_of(samples), model_bundles(samples))
  required = bundles.filter(bundle => any_required(samples, bundle))
  needed = opts + flatten(required)
  if message_size(samples, needed) > limit {
    return opts + model_extras(samples, opts, required, limit)
  }

  optional = bundles.filter(bundle => not any_required(samples, bundle))
  needed + model_extras(samples, needed, optional, limit)
}

// Checks what a client would get, without regard to how the sets were chosen.
fn expect_rules(samples: [Sample], limit: Int, packed: Packed) {
  expect packed.bytes.size <= limit

  kept = indexes_of(samples).filter(i => not packed.omitted.has(i))
  expect kept.size + packed.omitted.size == samples.size
  lost = packed.omitted.filter(i => not kept.any(j => share_a_record(samples[i], samples[j])))
  for i in kept {
    expect model_bundle(samples, i).all(j => kept.has(j))
    expect not lost.any(j => share_a_set(samples[i], samples[j]))
  }

  message = decode(packed.bytes)
  expect message.header.is_truncated == packed.omitted.any(i => samples[i].is_required())
  expect message.questions == questions
  expect [message.answers, message.authority, message.additional].list()
    == Section.all.map(section => {
      kept.filter(i => samples[i].entry.role.section == section).map(i => samples[i].entry.record)
    })

  // A client gets a set just if it gets its signatures, unless just one of the two is required.
  for one in samples {
    for other in samples {
      if is_signature_for(one.entry.record, other.entry.record)
          and is_set_required(one, samples) == is_set_required(other, samples) {
        expect kept.any(i => share_a_set(one, samples[i]))
          == kept.any(i => share_a_set(other, samples[i]))
      }
    }
  }
}

fn is_set_required(sample: Sample, samples: [Sample]) -> Bool {
  samples.any(other => share_a_set(sample, other) and other.is_required())
}

test "under any limit, a reply keeps the rules and matches the model" (seed: Int) {
  samples = draw_samples(seed, max_count: 12, max_text: 40)

  // Each limit is one byte too small for the reply before, and then just right for its own.
  var limit = 16_000
  while limit >= least_limit(samples) {
    packed = pack_samples(samples, limit)
    expect_rules(samples, limit, packed)

    kept = model_choice(samples, limit)
    expect (kept + packed.omitted.map(i => Int(i))).sorted() == indexes_of(samples)
    expect packed.bytes.size == model_size(samples, kept)
    expect pack_samples(samples, packed.bytes.size) == packed
    limit = packed.bytes.size - 1
  }

  expect pack_samples(samples, limit) fails :limit_too_small
}

test "replies that are beyond a pointer's reach keep the rules and match the model" (seed: Int) {
  samples = draw_samples(seed, max_count: 24, max_text: 20_000)
  var limit = 65_535
  while limit > 16_000 {
    packed = pack_samples(samples, limit)
    expect_rules(samples, limit, packed)

    kept = long_model_choice(samples, limit)
    expect (kept + packed.omitted.map(i => Int(i))).sorted() == indexes_of(samples)
    expect packed.bytes.size == message_size(samples, kept)

    // No optional record is the cause of a truncation.
    needed = indexes_of(samples).filter_map(i => {
      is_required = any_required(samples, model_bundle(samples, i))
      if is_required or samples[i].is_opt() { samples[i] } else { none }
    })

    if packed.is_truncated { expect pack_samples(needed, limit).bytes == packed.bytes }
    limit = packed.bytes.size - 1
  }
}

test "optional copies of required records never cost a required record" (seed: Int) {
  var rng = random.new(seed)
  needed = draw_samples(seed, max_count: 12, max_text: 40).filter(sample => sample.is_required())
  copies = needed.filter(sample => not sample.is_opt() and rng.below(2) == 0).map(sample => {
    entry = Entry { ..sample.entry, role: :optional_additional }
    draw_copy(edit rng, Sample { ..sample, entry })
  })

  var limit = 16_000
  while limit >= least_limit(needed) {
    alone = pack_samples(needed, limit)
    packed = pack_samples(needed + copies, limit)
    expect packed.omitted.filter(i => i < needed.size) == alone.omitted
    expect packed.is_truncated == alone.is_truncated
    limit = packed.bytes.size - 1
  }
}

// Whether it's an optional signature that adds nothing to the required ones, since there are none
// of its name and covered type, or they have all of those records.
fn is_extra_signature(sample: Sample, samples: [Sample]) -> Bool {
  if sample.entry.record.type_code != types.rrsig or sample.is_required() { return false }
  alike = samples.filter(other => share_a_set(sample, other))
  required = alike.filter(other => other.is_required())
  required.is_empty() or alike.all(one => required.any(other => share_a_record(one, other)))
}

test "an optional signature never truncates a reply, unless it adds to required ones" (seed: Int) {
  offered = draw_samples(seed, max_count: 12, max_text: 40)
  others = offered.filter(sample => not is_extra_signature(sample, offered))

  var limit = 16_000
  while limit >= least_limit(offered) {
    packed = pack_samples(offered, limit)
    without = pack_samples(others, limit)
    expect packed.is_truncated == without.is_truncated
    if packed.is_truncated { expect packed.bytes == without.bytes }
    limit = packed.bytes.size - 1
  }
}
