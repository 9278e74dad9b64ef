// Tries `pack`, `pack_padded` and `pack_series` on generated replies, against the rules in NOTES.md
// and plain models.

import random
import ./src/message { Record }
import ./src/reply { Entry, Role, Section }
import ./src/samples { edns, hex, question, record, reply_of, signature, wire }
import ./src/types
import ./tests/generated {
  Sample, draw_copy, draw_name, draw_samples, draw_transfer, entries_of, insert_anywhere,
  pack_samples, questions,
}
import ./tests/model {
  any_required, flatten, in_sections, indexes_of, is_signature_for, least_limit, message_size,
  model_bundle, model_bundles, model_extras, model_size, opts_of, share_a_record, share_a_set,
}

// Checks what a client would get, without regard to how the sets were chosen.
fn expect_rules(samples: [Sample], limit: Int, packed: Packed) {
  expect packed.bytes.size <= limit

  kept = indexes_of(samples).filter(i => not packed.omitted.has(i))
  expect kept.size + packed.omitted.size == samples.size
  lost = packed.omitted.filter(i => not kept.any(j => share_a_record(samples[i], samples[j])))
  for i in kept {
    expect model_bundle(samples, i).all(j => kept.has(j))
    expect not lost.any(j => share_a_set(samples[i], samples[j]))
  }

  message = decode(packed.bytes)
  expect message.header.is_truncated == packed.omitted.any(i => samples[i].is_required())
  expect message.questions == questions
  expect [message.answers, message.authority, message.additional].list()
    == Section.all.map(section => {
      kept.filter(i => samples[i].entry.role.section == section).map(i => samples[i].entry.record)
    })

  // A client gets a set just if it gets its signatures, unless just one of the two is required.
  for one in samples {
    for other in samples {
      if is_signature_for(one.entry.record, other.entry.record)
          and is_set_required(one, samples) == is_set_required(other, samples) {
        expect kept.any(i => share_a_set(one, samples[i]))
          == kept.any(i => share_a_set(other, samples[i]))
      }
    }
  }
}

fn is_set_required(sample: Sample, samples: [Sample]) -> Bool {
  samples.any(other => share_a_set(sample, other) and other.is_required())
}

// Returns the indexes that are kept, by measuring the whole message again for each bundle.
fn model_choice(samples: [Sample], limit: Int) -> List<Int> {
  var kept = opts_of(samples)
  for is_required in [true, false] {
    for i in indexes_of(samples) {
      bundle = model_bundle(samples, i)
      if kept.has(i) or any_required(samples, bundle) != is_required { continue }

      if model_size(samples, kept + bundle) <= limit {
        kept += bundle
      } else if is_required {
        return kept
      }
    }
  }

  kept
}

test "under any limit, a reply keeps the rules and matches the model" (seed: Int) {
  samples = draw_samples(seed, max_count: 12, max_text: 40)

  // Each limit is one byte too small for the reply before, and then just right for its own.
  var limit = 16_000
  while limit >= least_limit(samples) {
    packed = pack_samples(samples, limit)
    expect_rules(samples, limit, packed)

    kept = model_choice(samples, limit)
    expect (kept + packed.omitted.map(i => Int(i))).sorted() == indexes_of(samples)
    expect packed.bytes.size == model_size(samples, kept)
    expect pack_samples(samples, packed.bytes.size) == packed
    limit = packed.bytes.size - 1
  }

  expect pack_samples(samples, limit) fails :limit_too_small
}

test "optional copies of required records never cost a required record" (seed: Int) {
  var rng = random.new(seed)
  needed = draw_samples(seed, max_count: 12, max_text: 40).filter(sample => sample.is_required())
  copies = needed.filter(sample => not sample.is_opt() and rng.below(2) == 0).map(sample => {
    entry = Entry { ..sample.entry, role: :optional_additional }
    draw_copy(edit rng, Sample { ..sample, entry })
  })

  var limit = 16_000
  while limit >= least_limit(needed) {
    alone = pack_samples(needed, limit)
    packed = pack_samples(needed + copies, limit)
    expect packed.omitted.filter(i => i < needed.size) == alone.omitted
    expect packed.is_truncated == alone.is_truncated
    limit = packed.bytes.size - 1
  }
}

// Whether it's an optional signature that adds nothing to the required ones, since there are none
// of its name and covered type, or they have all of those records.
fn is_extra_signature(sample: Sample, samples: [Sample]) -> Bool {
  if sample.entry.record.type_code != types.rrsig or sample.is_required() { return false }
  alike = samples.filter(other => share_a_set(sample, other))
  required = alike.filter(other => other.is_required())
  required.is_empty() or alike.all(one => required.any(other => share_a_record(one, other)))
}

test "an optional signature never truncates a reply, unless it adds to required ones" (seed: Int) {
  offered = draw_samples(seed, max_count: 12, max_text: 40)
  others = offered.filter(sample => not is_extra_signature(sample, offered))

  var limit = 16_000
  while limit >= least_limit(offered) {
    packed = pack_samples(offered, limit)
    without = pack_samples(others, limit)
    expect packed.is_truncated == without.is_truncated
    if packed.is_truncated { expect packed.bytes == without.bytes }
    limit = packed.bytes.size - 1
  }
}

// Returns the indexes that are kept of a reply that may be over 16 KB, as NOTES.md has it.
fn long_model_choice(samples: [Sample], limit: Int) -> List<Int> {
  indexes = indexes_of(samples)
  if message_size(samples, indexes) <= limit { return indexes }

  (opts, bundles) = (opts_of(samples), model_bundles(samples))
  required = bundles.filter(bundle => any_required(samples, bundle))
  needed = opts + flatten(required)
  if message_size(samples, needed) > limit {
    return opts + model_extras(samples, opts, required, limit)
  }

  optional = bundles.filter(bundle => not any_required(samples, bundle))
  needed + model_extras(samples, needed, optional, limit)
}

test "replies that are beyond a pointer's reach keep the rules and match the model" (seed: Int) {
  samples = draw_samples(seed, max_count: 24, max_text: 20_000)
  var limit = 65_535
  while limit > 16_000 {
    packed = pack_samples(samples, limit)
    expect_rules(samples, limit, packed)

    kept = long_model_choice(samples, limit)
    expect (kept + packed.omitted.map(i => Int(i))).sorted() == indexes_of(samples)
    expect packed.bytes.size == message_size(samples, kept)

    // No optional record is the cause of a truncation.
    needed = indexes_of(samples).filter_map(i => {
      is_required = any_required(samples, model_bundle(samples, i))
      if is_required or samples[i].is_opt() { samples[i] } else { none }
    })

    if packed.is_truncated { expect pack_samples(needed, limit).bytes == packed.bytes }
    limit = packed.bytes.size - 1
  }
}

// A reply as the model of a series sees it. Each list has indexes of entries.
data Transfer {
  samples: List<Sample>,
  opts: List<Int>,
  groups: List<List<Int>>,
  optional_bundles: List<List<Int>>,
}

fn Transfer.new(samples: [Sample]) -> Transfer {
  bundles = model_bundles(samples)
  required = bundles.filter(bundle => any_required(samples, bundle))
  optional_bundles = bundles.filter(bundle => not any_required(samples, bundle))

  var groups = List<List<Int>>()
  for i in in_sections(samples, flatten(required)) {
    if not (groups.last() is some(group) and model_bundle(samples, i).has(group[0])) {
      groups.push([])
    }

    groups[groups.size - 1].push(i)
  }

  Transfer { samples, opts: opts_of(samples), groups, optional_bundles }
}

// The size of a message that has these entries and the OPT records.
fn Transfer.size(self, own: [Int]) -> Int { message_size(@samples, own + @opts) }

// Returns each message's required entries, by measuring the whole message again for each try.
fn Transfer.required_parts(self, limit: Int) -> List<List<Int>> {
  var parts = List<List<Int>>(), current = List<Int>()
  for group in @groups {
    if not current.is_empty() and (@size(current) >= 16_384 or @size(current + group) > limit) {
      parts.push(replace(edit current, []))
    }

    current += group
    while @size(current) > limit {
      var count = current.size
      while @size(current[..count]) > limit { count -= 1 }
      parts.push(copy current[..count])
      current.remove_range(0, count)
    }
  }

  parts + [current]
}

// Returns the optional entries that join these required ones.
fn Transfer.extras(self, required: [Int], limit: Int) -> List<Int> {
  offered = flatten(@optional_bundles)
  if @size(required + offered) <= limit { return offered }
  model_extras(@samples, required + @opts, @optional_bundles, limit)
}

// Compares a series with the model, at each limit that's just right for the series before, and then
// one byte too small, until the call has to fail.
fn expect_model_series(samples: [Sample]) {
  transfer = Transfer(samples)
  order = flatten(transfer.groups)
  entries = entries_of(samples)
  reply = reply_of(entries, questions)

  var limit = 65_535
  while transfer.size([]) <= limit {
    if order.first_where(i => transfer.size([i]) > limit) is some(index) {
      expect pack_series(reply, limit) fails :entry_too_large(named) and named == index
      return
    }

    var parts = transfer.required_parts(limit)
    extras = transfer.extras(parts[parts.size - 1], limit)
    parts[parts.size - 1] += extras

    packed = pack_series(reply, limit)
    expect packed.messages == parts.map(own => {
      pack_samples((own + transfer.opts).sorted().map(i => samples[i]), limit).bytes
    })

    expect packed.omitted.map(i => Int(i))
      == flatten(transfer.optional_bundles).filter(i => not extras.has(i)).sorted()

    largest = packed.messages.map(message => message.size).max() else panic("no message")
    limit = min(largest, limit - 1)
  }

  expect pack_series(reply, limit) fails :limit_too_small
}

test "under any limit, a series matches the model" (seed: Int) {
  var rng = random.new(seed)
  expect_model_series(draw_transfer(edit rng))
}

test "a series whose messages cross a pointer's reach matches the model" (seed: Int) {
  var rng = random.new(seed)
  var samples = draw_transfer(edit rng)

  // One large record puts the edge among the small ones. As a signature, it can be in their group.
  size = 16_300 - rng.below(300)
  if rng.below(3) == 0 or samples.is_empty() {
    insert_anywhere(edit samples, edit rng, "", [types.null, types.opt][rng.below(2)], size)
  } else {
    at = rng.below(samples.size)
    (signed, owner) = (samples[at].entry, samples[at].shared_names[0])
    item = signature(owner, signed.record.type_code, size)
    entry = Entry { ..signed, record: item }
    samples.insert(at, Sample { entry, shared_names: [owner], other_bytes: item.data.size })
  }

  expect_model_series(samples)
}

// Pads a reply the slow way: it counts the zeros one by one, and packs the kept entries again with
// the option in the OPT record's data. Returns none if that record is misplaced.
fn model_padded(samples: [Sample], limit: Int, block_size: Int) -> Packed? {
  plain = pack_samples(samples, limit)
  indexes = indexes_of(samples)
  opts = opts_of(samples)
  if opts.is_empty() { return plain }

  last = try indexes.filter(i => samples[i].entry.role.section is :additional).max()
  if not opts.has(last) { return none }

  var zeros = List<u8>(), size = plain.bytes.size + 4
  if size > limit { return plain }
  while size % block_size != 0 and size != limit {
    zeros.push(0)
    size += 1
  }

  var padded = copy samples
  padded[last].entry.record.data += concat([hex("000c"), u16(zeros.size).be_bytes(), zeros])
  kept = indexes.filter(i => not plain.omitted.has(i)).map(i => padded[i])

  // Nothing is omitted the second time, so only the first header has the truncation flag.
  Packed { ..plain, bytes: plain.bytes[..12] + pack_samples(kept, limit).bytes[12..] }
}

test "under any limit, a padded reply matches the model" (seed: Int) {
  var rng = random.new(seed)
  var samples = draw_samples(rng.below(1 << 30), max_count: 12, max_text: each(40, 30_000))
  for _ in 0..rng.below(3) {
    insert_anywhere(edit samples, edit rng, draw_name(edit rng), types.opt, rng.below(300))
  }

  // An OPT record would seldom end the additional section by chance.
  if rng.below(2) == 0 { samples.sort_by(sample => sample.is_opt()) }

  entries = entries_of(samples)
  reply = reply_of(entries, questions)
  var limit = 65_535
  while limit >= least_limit(samples) {
    for block_size in [1, 1 + rng.below(16), 468, limit, 1 + rng.below(65_535)] {
      if model_padded(samples, limit, block_size) is some(expected) {
        expect pack_padded(reply, limit, block_size) == expected
      } else {
        expect pack_padded(reply, limit, block_size) fails :misplaced_opt
      }
    }

    limit = pack(reply, limit).bytes.size - 1
  }

  expect pack_padded(reply, limit, 468) fails :limit_too_small
}

test "a damaged reply is refused, or decodes to records that can be packed" (seed: Int) {
  var bytes = pack_samples(draw_samples(seed, max_count: 8, max_text: 8), 65_535).bytes
  var rng = random.new(seed)
  for _ in 0..20 {
    at = rng.below(bytes.size)
    original = replace(edit bytes[at], u8([rng.below(256), rng.below(32), 0xc0][rng.below(3)]))
    message = decode(bytes) catch _ {
      bytes[at] = original
      continue
    }

    records = message.answers + message.authority + message.additional
    entries = records.map(item => Entry { role: :answer, record: item })
    again = pack(Reply { header: message.header, questions: message.questions, entries }, 65_535)
    expect decode(again.bytes).answers == records
  }
}

test "a name of any size is parsed back from its text" (seed: Int) {
  var rng = random.new(seed), name = List<u8>()
  max_label = each(1, 63)
  while name.size < 253 {
    size = 1 + rng.below(min(max_label, 253 - name.size))
    name.push(u8(size))
    for _ in 0..size { name.push(u8(rng.below(256))) }

    whole = name + [0]
    expect parse_name(try format_name(whole)) == whole
  }
}

test "only exactly one name in wire form has a text" {
  expect format_name(hex(each("", "0161", "016100 00", "0161 c00c"))) is none
}
