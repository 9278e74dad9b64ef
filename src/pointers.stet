// Says that a message has no pointer that loops or points forward, in the terms of a reader who
// checks nothing else. It's only for claims.

import ./wire_format {
  be16_at, expand, head_size, is_well_formed, name_at, name_count, name_end, question_count,
  question_start, record_count, record_end, record_start, section_start, can_read_record,
}

// Whether each name that the header's counts lead to reaches its root. That covers the questions,
// the records' own names, and the names in their data.
pub spec fn has_no_bad_pointer(bytes: [u8]) -> Bool {
  (every i in 0..question_count(bytes) { reaches_root(bytes, question_start(bytes, i), 256) })
    and every section in 0..3 {
      every i in 0..record_count(bytes, section) {
        names_reach_root(bytes, record_start(bytes, section_start(bytes, section), i))
      }
    }
}

// The same, of the record at `at`.
pub spec fn names_reach_root(bytes: [u8], at: Int) -> Bool {
  fields = name_end(bytes, at)
  data = bytes.slice(fields + 10, record_end(bytes, at)) else return false
  count = name_count(be16_at(bytes, fields), be16_at(bytes, fields + 2), data.size)
  first = fields + 10 + head_size(be16_at(bytes, fields), data)
  reaches_root(bytes, at, 256)
    and (count < 1 or reaches_root(bytes, first, 256))
    and (count < 2 or reaches_root(bytes, name_end(bytes, first), 256))
}

// Whether following labels and pointers from `at` finds the root in so many steps, with each
// pointer leading to an earlier byte.
pub spec fn reaches_root(bytes: [u8], at: Int, steps: Int) -> Bool {
  if steps <= 0 or not 0 <= at < bytes.size { return false }
  byte = Int(bytes[at])
  if byte == 0 { return true }
  if byte < 192 { return reaches_root(bytes, at + 1 + byte, steps - 1) }
  if at + 1 == bytes.size { return false }
  target = (byte - 192) * 256 + Int(bytes[at + 1])
  target < at and reaches_root(bytes, target, steps - 1)
}

pub proof fn well_formed_has_no_bad_pointer(bytes: [u8]) {
  claim if is_well_formed(bytes) { has_no_bad_pointer(bytes) }

  prove every at: Int {
    if name_at(bytes, at) is not none { reaches_root(bytes, at, 256) }
  } by {
    name_reaches_root(bytes, bytes.size, at)
  }

  prove every at: Int {
    if can_read_record(bytes, at) { names_reach_root(bytes, at) }
  }
}

proof fn name_reaches_root(bytes: [u8], end: Int, at: Int) {
  require 0 <= end <= bytes.size
  claim if name_at(bytes[..end], at) is not none { reaches_root(bytes, at, 256) }

  rest_reaches_root(bytes, end, at, at, 128, 256)
}

// Each step uses up a pointer, or gives at least two bytes of the name.
proof fn rest_reaches_root(
  bytes: [u8],
  end: Int,
  at: Int,
  run_start: Int,
  pointers: Int,
  steps: Int,
) {
  require 0 <= end <= bytes.size, pointers >= 0
  claim if expand(bytes[..end], at, run_start, pointers) is some(name)
      and steps > pointers + name.size / 2 {
    reaches_root(bytes, at, steps)
  }

  decreases max(steps, 0)

  if steps > 0 and 0 <= run_start <= at < end {
    target = be16_at(bytes, at) - 0xc000
    if bytes[at] < 192 {
      rest_reaches_root(bytes, end, at + 1 + bytes[at], run_start, pointers, steps - 1)
    } else if pointers > 0 {
      rest_reaches_root(bytes, run_start, target, target, pointers - 1, steps - 1)
    }
  }
}
