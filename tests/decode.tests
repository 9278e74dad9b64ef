// Tries `decode` on generated replies that have been damaged.

import random
import ../dnsfit { decode, pack }
import ../src/reply { Entry, Reply }
import ./generated { draw_samples, pack_samples }

test "a damaged reply is refused, or decodes to records that can be packed" (seed: Int) {
  var bytes = pack_samples(draw_samples(seed, max_count: 8, max_text: 8), 65_535).bytes
  var rng = random.new(seed)
  for _ in 0..20 {
    at = rng.below(bytes.size)
    original = replace(edit bytes[at], u8([rng.below(256), rng.below(32), 0xc0][rng.below(3)]))
    message = decode(bytes) catch _ {
      bytes[at] = original
      continue
    }

    records = message.answers + message.authority + message.additional
    entries = records.map(item => Entry { role: :answer, record: item })
    again = pack(Reply { header: message.header, questions: message.questions, entries }, 65_535)
    expect decode(again.bytes).answers == records
  }
}
