// What a message's bytes mean to whoever reads them, by RFC 1035 and RFC 3597. It's only for
// claims, and shares no code, limits or tables with the decoder or the packer.

import ./message { Header, Question, Record }

// ## Numbers

// This is 0 beyond the end, so that a walk through a message that's cut short is still defined.
pub spec fn byte_at(bytes: [u8], at: Int) -> Int {
  claim 0 <= result < 256

  if 0 <= at < bytes.size { Int(bytes[at]) } else { 0 }
}

pub spec fn be16_at(bytes: [u8], at: Int) -> Int {
  byte_at(bytes, at) * 256 + byte_at(bytes, at + 1)
}

pub spec fn be32_at(bytes: [u8], at: Int) -> Int {
  be16_at(bytes, at) * 65536 + be16_at(bytes, at + 2)
}

// ## Names

// The name at `at` with its pointers followed, or none if the format doesn't allow it.
pub spec fn name_at(bytes: [u8], at: Int) -> List<u8>? {
  if expand(bytes, at, at, 128) is some(name) and name.size <= 255 { name } else { none }
}

// The rest of a name from `at`, where `run_start` is the start of the labels that lead up to it.
pub spec fn expand(bytes: [u8], at: Int, run_start: Int, pointers_left: Int) -> List<u8>? {
  claim if result is some(name) { name.size >= 1 }
  decreases (max(pointers_left, 0), max(bytes.size - at, 0))

  if not 0 <= run_start <= at < bytes.size { return none }
  byte = Int(bytes[at])
  if byte == 0 { return [0] }
  if byte < 64 and at + byte < bytes.size {
    return prepend(bytes[at..at + 1 + byte], expand(bytes, at + 1 + byte, run_start, pointers_left))
  }

  if byte < 192 or at + 1 == bytes.size or pointers_left <= 0 { return none }
  target = (byte - 192) * 256 + Int(bytes[at + 1])
  if 12 <= target < run_start {
    expand(bytes[..run_start], target, target, pointers_left - 1)
  } else {
    none
  }
}

pub spec fn prepend(labels: [u8], rest: List<u8>?) -> List<u8>? {
  if rest is some(name) { labels + name } else { none }
}

// Where the field after a name begins, which is after the name's zero or its first pointer.
pub spec fn name_end(bytes: [u8], at: Int) -> Int {
  claim result > at
  decreases max(bytes.size - at, 0)

  byte = byte_at(bytes, at)
  if byte == 0 { at + 1 } else if byte >= 192 { at + 2 } else { name_end(bytes, at + 1 + byte) }
}

// ## The names in each type's data

pub spec fn name_count(type_code: Int, class_code: Int, data_size: Int) -> Int {
  claim 0 <= result <= 2

  // An update's record of the class NONE or ANY may be empty.
  if data_size == 0 and class_code is 254 | 255 { return 0 }
  match type_code {
    // SOA, MINFO, RP, PX and TALINK
    6 | 14 | 17 | 26 | 58 => 2
    // NS, MD, MF, CNAME, MB, MG, MR, PTR, MX, AFSDB, RT, SIG, NXT, SRV, NAPTR, KX and DNAME
    2 | 3 | 4 | 5 | 7 | 8 | 9 | 12 | 15 | 18 | 21 | 24 | 30 | 33 | 35 | 36 | 39 => 1
    // NSAP-PTR, RRSIG, NSEC, SVCB, HTTPS, DSYNC, LP, TKEY and TSIG
    23 | 46 | 47 | 64 | 65 | 66 | 107 | 249 | 250 => 1
    else => 0
  }
}

// How many bytes come before the names.
pub spec fn head_size(type_code: Int, data: [u8]) -> Int {
  claim result >= 0

  match type_code {
    15 | 18 | 21 | 26 | 36 => 2                                    // MX, AFSDB, RT, PX and KX
    64 | 65 | 107 => 2                                             // SVCB, HTTPS and LP
    66 => 5                                                        // DSYNC
    33 => 6                                                        // SRV
    24 | 46 => 18                                                  // SIG and RRSIG
    35 => string_end(data, string_end(data, string_end(data, 4)))  // NAPTR
    else => 0
  }
}

pub spec fn string_end(data: [u8], at: Int) -> Int { at + 1 + byte_at(data, at) }

// Whether so many bytes may come after the names.
pub spec fn is_tail_size(type_code: Int, size: Int) -> Bool {
  match type_code {
    6 => size == 20                   // SOA
    24 | 30 | 46 | 47 => size >= 0    // SIG, NXT, RRSIG and NSEC
    64 | 65 | 249 | 250 => size >= 0  // SVCB, HTTPS, TKEY and TSIG
    else => size == 0
  }
}

// ## Questions and records

// The data of the record at `at`, with its names' pointers followed, or none if it's malformed.
pub spec fn data_at(bytes: [u8], at: Int) -> List<u8>? {
  fields = name_end(bytes, at)
  (type_code, class_code) = (be16_at(bytes, fields), be16_at(bytes, fields + 2))
  expand_data(bytes, fields + 10, record_end(bytes, at), type_code, class_code)
}

pub spec fn expand_data(
  bytes: [u8],
  start: Int,
  end: Int,
  type_code: Int,
  class_code: Int,
) -> List<u8>? {
  if not 0 <= start <= end <= bytes.size { return none }
  count = name_count(type_code, class_code, end - start)
  if count == 0 { return bytes[start..end] }

  first_at = start + head_size(type_code, bytes[start..end])
  first = try name_at(bytes[..end], first_at)
  second_at = name_end(bytes, first_at)
  second: List<u8> = if count == 2 { try name_at(bytes[..end], second_at) } else { [] }
  tail_at = if count == 2 { name_end(bytes, second_at) } else { second_at }
  if tail_at > end or not is_tail_size(type_code, end - tail_at) { return none }
  bytes[start..first_at] + first + second + bytes[tail_at..end]
}

pub spec fn record_end(bytes: [u8], at: Int) -> Int {
  fields = name_end(bytes, at)
  fields + 10 + be16_at(bytes, fields + 8)
}

pub spec fn is_question_at(bytes: [u8], at: Int, question: Question) -> Bool {
  name_at(bytes, at) == question.name
    and be16_at(bytes, name_end(bytes, at)) == question.type_code
    and be16_at(bytes, name_end(bytes, at) + 2) == question.class_code
}

pub spec fn is_record_at(bytes: [u8], at: Int, record: Record) -> Bool {
  name_at(bytes, at) == record.name
    and be16_at(bytes, name_end(bytes, at)) == record.type_code
    and be16_at(bytes, name_end(bytes, at) + 2) == record.class_code
    and be32_at(bytes, name_end(bytes, at) + 4) == record.ttl
    and data_at(bytes, at) == record.data
}

// ## Sections

// Where the question with this index begins.
pub spec fn question_start(bytes: [u8], index: Int) -> Int {
  claim result >= 12

  if index <= 0 { 12 } else { name_end(bytes, question_start(bytes, index - 1)) + 4 }
}

// Where the record with this index begins, in a section that begins at `start`.
pub spec fn record_start(bytes: [u8], start: Int, index: Int) -> Int {
  claim result >= start

  if index <= 0 { start } else { record_end(bytes, record_start(bytes, start, index - 1)) }
}

pub spec fn question_count(bytes: [u8]) -> Int { be16_at(bytes, 4) }

// The answers are section 0, the authority records are 1, and the additional records are 2.
pub spec fn record_count(bytes: [u8], section: Int) -> Int { be16_at(bytes, 6 + 2 * section) }

// For 3, it's where the last section ends.
pub spec fn section_start(bytes: [u8], section: Int) -> Int {
  claim result >= 12

  if section <= 0 { return question_start(bytes, question_count(bytes)) }
  record_start(bytes, section_start(bytes, section - 1), record_count(bytes, section - 1))
}

// Whether these are just the message's questions, in order.
pub spec fn has_questions(bytes: [u8], questions: [Question]) -> Bool {
  question_count(bytes) == questions.size and are_first_questions(bytes, questions)
}

pub spec fn are_first_questions(bytes: [u8], questions: [Question]) -> Bool {
  every i, question in questions { is_question_at(bytes, question_start(bytes, i), question) }
}

// Whether these are just the section's records, in order.
pub spec fn has_records(bytes: [u8], section: Int, records: [Record]) -> Bool {
  record_count(bytes, section) == records.size
    and are_records_at(bytes, section_start(bytes, section), records)
}

pub spec fn are_records_at(bytes: [u8], start: Int, records: [Record]) -> Bool {
  every i, record in records { is_record_at(bytes, record_start(bytes, start, i), record) }
}

// ## Messages

pub spec fn has_header(bytes: [u8], header: Header) -> Bool {
  (high, low) = (byte_at(bytes, 2), byte_at(bytes, 3))
  header.id == be16_at(bytes, 0)
    and header.is_response == (high / 128 == 1)
    and header.opcode == high / 8 % 16
    and header.is_authoritative == (high / 4 % 2 == 1)
    and header.is_truncated == (high / 2 % 2 == 1)
    and header.recursion_desired == (high % 2 == 1)
    and header.recursion_available == (low / 128 == 1)
    and header.authentic_data == (low / 32 % 2 == 1)
    and header.checking_disabled == (low / 16 % 2 == 1)
    and header.response_code == low % 16
}

// Whether all that the counts promise can be read, and there's nothing after it.
pub spec fn is_well_formed(bytes: [u8]) -> Bool {
  bytes.size <= 65535
    and section_start(bytes, 3) == bytes.size
    and can_read_questions(bytes, question_count(bytes))
    and can_read_records(bytes, section_start(bytes, 0), record_count(bytes, 0))
    and can_read_records(bytes, section_start(bytes, 1), record_count(bytes, 1))
    and can_read_records(bytes, section_start(bytes, 2), record_count(bytes, 2))
}

pub spec fn can_read_questions(bytes: [u8], count: Int) -> Bool {
  every i in 0..count { can_read_question(bytes, question_start(bytes, i)) }
}

pub spec fn can_read_question(bytes: [u8], at: Int) -> Bool {
  name_at(bytes, at) is not none and name_end(bytes, at) + 4 <= bytes.size
}

pub spec fn can_read_records(bytes: [u8], start: Int, count: Int) -> Bool {
  every i in 0..count { can_read_record(bytes, record_start(bytes, start, i)) }
}

pub spec fn can_read_record(bytes: [u8], at: Int) -> Bool {
  name_at(bytes, at) is not none and data_at(bytes, at) is not none
}

// Whether a client that knows only the types of RFC 1035, and takes other data as it stands, gets
// the same data as one that follows pointers there.
pub spec fn suits_older_clients(bytes: [u8]) -> Bool {
  every section in 0..3 {
    later_data_is_plain(bytes, section_start(bytes, section), record_count(bytes, section))
  }
}

pub spec fn later_data_is_plain(bytes: [u8], start: Int, count: Int) -> Bool {
  every i in 0..count { is_early_or_plain(bytes, record_start(bytes, start, i)) }
}

pub spec fn is_early_or_plain(bytes: [u8], at: Int) -> Bool {
  fields = name_end(bytes, at)
  end = record_end(bytes, at)
  be16_at(bytes, fields) <= 16
    or (0 <= at and end <= bytes.size and data_at(bytes, at) == bytes[fields + 10..end])
}
