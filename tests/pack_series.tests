// Tries `pack_series` on generated replies, against a plain model.

import random
import ../dnsfit { pack_series }
import ../src/reply { Entry }
import ../src/samples { reply_of, signature }
import ../src/types
import ./generated { Sample, draw_transfer, entries_of, insert_anywhere, pack_samples, questions }
import ./model {
  any_required, flatten, in_sections, message_size, model_bundle, model_bundles, model_extras,
  opts_of,
}

// A reply as the model of a series sees it. Each list has indexes of entries.
data Transfer {
  samples: List<Sample>,
  opts: List<Int>,
  groups: List<List<Int>>,
  optional_bundles: List<List<Int>>,
}

fn Transfer.new(samples: [Sample]) -> Transfer {
  bundles = model_bundles(samples)
  required = bundles.filter(bundle => any_required(samples, bundle))
  optional_bundles = bundles.filter(bundle => not any_required(samples, bundle))

  var groups = List<List<Int>>()
  for i in in_sections(samples, flatten(required)) {
    if not (groups.last() is some(group) and model_bundle(samples, i).has(group[0])) {
      groups.push([])
    }

    groups[groups.size - 1].push(i)
  }

  Transfer { samples, opts: opts_of(samples), groups, optional_bundles }
}

// The size of a message that has these entries and the OPT records.
fn Transfer.size(self, own: [Int]) -> Int { message_size(@samples, own + @opts) }

// Returns each message's required entries, by measuring the whole message again for each try.
fn Transfer.required_parts(self, limit: Int) -> List<List<Int>> {
  var parts = List<List<Int>>(), current = List<Int>()
  for group in @groups {
    if not current.is_empty() and (@size(current) >= 16_384 or @size(current + group) > limit) {
      parts.push(replace(edit current, []))
    }

    current += group
    while @size(current) > limit {
      var count = current.size
      while @size(current[..count]) > limit { count -= 1 }
      parts.push(copy current[..count])
      current.remove_range(0, count)
    }
  }

  parts + [current]
}

// Returns the optional entries that join these required ones.
fn Transfer.extras(self, required: [Int], limit: Int) -> List<Int> {
  offered = flatten(@optional_bundles)
  if @size(required + offered) <= limit { return offered }
  model_extras(@samples, required + @opts, @optional_bundles, limit)
}

// Compares a series with the model, at each limit that's just right for the series before, and then
// one byte too small, until the call has to fail.
fn expect_model_series(samples: [Sample]) {
  transfer = Transfer(samples)
  order = flatten(transfer.groups)
  entries = entries_of(samples)
  reply = reply_of(entries, questions)

  var limit = 65_535
  while transfer.size([]) <= limit {
    if order.first_where(i => transfer.size([i]) > limit) is some(index) {
      expect pack_series(reply, limit) fails :entry_too_large(named) and named == index
      return
    }

    var parts = transfer.required_parts(limit)
    extras = transfer.extras(parts[parts.size - 1], limit)
    parts[parts.size - 1] += extras

    packed = pack_series(reply, limit)
    expect packed.messages == parts.map(own => {
      pack_samples((own + transfer.opts).sorted().map(i => samples[i]), limit).bytes
    })

    expect packed.omitted.map(i => Int(i))
      == flatten(transfer.optional_bundles).filter(i => not extras.has(i)).sorted()

    largest = packed.messages.map(message => message.size).max() else panic("no message")
    limit = min(largest, limit - 1)
  }

  expect pack_series(reply, limit) fails :limit_too_small
}

test "under any limit, a series matches the model" (seed: Int) {
  var rng = random.new(seed)
  expect_model_series(draw_transfer(edit rng))
}

test "a series whose messages cross a pointer's reach matches the model" (seed: Int) {
  var rng = random.new(seed)
  var samples = draw_transfer(edit rng)

  // One large record puts the edge among the small ones. As a signature, it can be in their group.
  size = 16_300 - rng.below(300)
  if rng.below(3) == 0 or samples.is_empty() {
    insert_anywhere(edit samples, edit rng, "", [types.null, types.opt][rng.below(2)], size)
  } else {
    at = rng.below(samples.size)
    (signed, owner) = (samples[at].entry, samples[at].shared_names[0])
    item = signature(owner, signed.record.type_code, size)
    entry = Entry { ..signed, record: item }
    samples.insert(at, Sample { entry, shared_names: [owner], other_bytes: item.data.size })
  }

  expect_model_series(samples)
}
