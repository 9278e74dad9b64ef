// Tries `pack_padded` on generated replies, against a plain model.

import random
import ../dnsfit { pack, pack_padded }
import ../src/reply { Packed }
import ../src/samples { hex, reply_of }
import ../src/types
import ./generated {
  Sample, draw_name, draw_samples, entries_of, insert_anywhere, pack_samples, questions,
}
import ./model { indexes_of, least_limit, opts_of }

// Pads a reply the slow way: it counts the zeros one by one, and packs the kept entries again with
// the option in the OPT record's data. Returns none if that record is misplaced.
fn model_padded(samples: [Sample], limit: Int, block_size: Int) -> Packed? {
  plain = pack_samples(samples, limit)
  indexes = indexes_of(samples)
  opts = opts_of(samples)
  if opts.is_empty() { return plain }

  last = try indexes.filter(i => samples[i].entry.role.section is :additional).max()
  if not opts.has(last) { return none }

  var zeros = List<u8>(), size = plain.bytes.size + 4
  if size > limit { return plain }
  while size % block_size != 0 and size != limit {
    zeros.push(0)
    size += 1
  }

  var padded = copy samples
  padded[last].entry.record.data += concat([hex("000c"), u16(zeros.size).be_bytes(), zeros])
  kept = indexes.filter(i => not plain.omitted.has(i)).map(i => padded[i])

  // Nothing is omitted the second time, so only the first header has the truncation flag.
  Packed { ..plain, bytes: plain.bytes[..12] + pack_samples(kept, limit).bytes[12..] }
}

test "under any limit, a padded reply matches the model" (seed: Int) {
  var rng = random.new(seed)
  var samples = draw_samples(rng.below(1 << 30), max_count: 12, max_text: each(40, 30_000))
  for _ in 0..rng.below(3) {
    insert_anywhere(edit samples, edit rng, draw_name(edit rng), types.opt, rng.below(300))
  }

  // An OPT record would seldom end the additional section by chance.
  if rng.below(2) == 0 { samples.sort_by(sample => sample.is_opt()) }

  entries = entries_of(samples)
  reply = reply_of(entries, questions)
  var limit = 65_535
  while limit >= least_limit(samples) {
    for block_size in [1, 1 + rng.below(16), 468, limit, 1 + rng.below(65_535)] {
      if model_padded(samples, limit, block_size) is some(expected) {
        expect pack_padded(reply, limit, block_size) == expected
      } else {
        expect pack_padded(reply, limit, block_size) fails :misplaced_opt
      }
    }

    limit = pack(reply, limit).bytes.size - 1
  }

  expect pack_padded(reply, limit, 468) fails :limit_too_small
}
