// A summary of what `pack` gives, for the tests whose sizes were worked out by hand.

import ../dnsfit { decode, pack, pack_padded }
import ./message { Question }
import ./reply { Entry }
import ./samples { example_mx, reply_of }
import ./types

pub data Outcome { size: Size, omitted: List<Size> = [], is_truncated: Bool = false }

// It also checks the limit, the truncation flag that a client sees, and that padding changes
// nothing if there's no OPT record.
pub fn outcome(entries: [Entry], limit: Int, questions: [Question] = example_mx) -> Outcome {
  reply = reply_of(entries, questions)
  packed = pack(reply, limit)
  expect packed.bytes.size <= limit
  expect decode(packed.bytes).header.is_truncated == packed.is_truncated
  if entries.all(entry => entry.record.type_code != types.opt) {
    expect pack_padded(reply, limit, 468) == packed
  }

  Outcome { size: packed.bytes.size, omitted: packed.omitted, is_truncated: packed.is_truncated }
}
