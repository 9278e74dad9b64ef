// What a message's bytes mean to whoever reads them, by RFC 1035 and RFC 3597. It's only for
// claims, and shares no code, limits or tables with the decoder or the packer.

// ## Numbers

// This is 0 beyond the end, so that a walk through a message that's cut short is still defined.
pub spec fn byte_at(bytes: [u8], at: Int) -> Int {
  claim 0 <= result < 256

  if 0 <= at < bytes.size { Int(bytes[at]) } else { 0 }
}

pub spec fn be16_at(bytes: [u8], at: Int) -> Int {
  byte_at(bytes, at) * 256 + byte_at(bytes, at + 1)
}

pub spec fn be32_at(bytes: [u8], at: Int) -> Int {
  be16_at(bytes, at) * 65536 + be16_at(bytes, at + 2)
}

// ## Names

// The name at `at` with its pointers followed, or none if the format doesn't allow it.
pub spec fn name_at(bytes: [u8], at: Int) -> List<u8>? {
  if expand(bytes, at, at, 128) is some(name) and name.size <= 255 { name } else { none }
}

// The rest of a name from `at`, where `run_start` is the start of the labels that lead up to it.
pub spec fn expand(bytes: [u8], at: Int, run_start: Int, pointers_left: Int) -> List<u8>? {
  claim if result is some(name) { name.size >= 1 }
  decreases (max(pointers_left, 0), max(bytes.size - at, 0))

  if not 0 <= run_start <= at < bytes.size { return none }
  byte = Int(bytes[at])
  if byte == 0 { return [0] }
  if byte < 64 and at + byte < bytes.size {
    return prepend(bytes[at..at + 1 + byte], expand(bytes, at + 1 + byte, run_start, pointers_left))
  }

  if byte < 192 or at + 1 == bytes.size or pointers_left <= 0 { return none }
  target = (byte - 192) * 256 + Int(bytes[at + 1])
  if 12 <= target < run_start {
    expand(bytes[..run_start], target, target, pointers_left - 1)
  } else {
    none
  }
}

pub spec fn prepend(labels: [u8], rest: List<u8>?) -> List<u8>? {
  if rest is some(name) { labels + name } else { none }
}

// Where the field after a name begins, which is after the name's zero or its first pointer.
pub spec fn name_end(bytes: [u8], at: Int) -> Int {
  claim result > at
  decreases max(bytes.size - at, 0)

  byte = byte_at(bytes, at)
  if byte == 0 { at + 1 } else if byte >= 192 { at + 2 } else { name_end(bytes, at + 1 + byte) }
}

// ## The names in each type's data

pub spec fn name_count(type_code: Int, class_code: Int, data_size: Int) -> Int {
  claim 0 <= result <= 2

  // An update's record of the class NONE or ANY may be empty.
  if data_size == 0 and class_code is 254 | 255 { return 0 }
  match type_code {
    // SOA, MINFO, RP and PX
    6 | 14 | 17 | 26 => 2
    // NS, MD, MF, CNAME, MB, MG, MR, PTR, MX, AFSDB, RT, SIG, NXT, SRV, NAPTR, KX and DNAME
    2 | 3 | 4 | 5 | 7 | 8 | 9 | 12 | 15 | 18 | 21 | 24 | 30 | 33 | 35 | 36 | 39 => 1
    else => 0
  }
}

// How many bytes come before the names.
pub spec fn head_size(type_code: Int, data: [u8]) -> Int {
  claim result >= 0

  match type_code {
    15 | 18 | 21 | 26 | 36 => 2                                    // MX, AFSDB, RT, PX and KX
    33 => 6                                                        // SRV
    24 => 18                                                       // SIG
    35 => string_end(data, string_end(data, string_end(data, 4)))  // NAPTR
    else => 0
  }
}

pub spec fn string_end(data: [u8], at: Int) -> Int { at + 1 + byte_at(data, at) }

// Whether so many bytes may come after the names.
pub spec fn is_tail_size(type_code: Int, size: Int) -> Bool {
  match type_code {
    6 => size == 20       // SOA
    24 | 30 => size >= 0  // SIG and NXT
    else => size == 0
  }
}
