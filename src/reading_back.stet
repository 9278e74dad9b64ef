// Proves that whoever reads the plain packer's bytes finds the questions and records that it was
// given. Each lemma is about a finished message, in which some piece appears.

import ./message { Question, Record }
import ./plain_data {
  Split, is_good_question, is_good_record, leading_labels, leading_name, shared_split, split_of,
}
import ./plain_packer {
  Piece, Pointers, data_piece, is_packing_of, name_piece, questions_body, reply_body, with_key,
  with_pointer, with_record, with_records,
}
import ./reply { Entry }
import ./rules { kept_records, reads_back }
import ./wire_format {
  are_first_questions, are_records_at, be16_at, be32_at, can_read_questions, can_read_records,
  expand, expand_data, is_early_or_plain, later_data_is_plain, suits_older_clients, head_size,
  is_tail_size, is_question_at, is_record_at, name_at, name_count, name_end, question_start,
  record_end, record_start, section_start,
}

// ## Names

// Whether the pointer leads to this suffix, within the first `end` bytes. A label has two bytes or
// more, and each pointer leads to one, which limits how many more pointers there can be.
spec fn leads_to(bytes: [u8], end: Int, pointer: u16, suffix: [u8]) -> Bool {
  target = Int(pointer) - 0xc000
  12 <= target < end <= bytes.size
    and suffix.size >= 2
    and expand(bytes[..end], target, target, suffix.size / 2 - 1) == suffix
}

spec fn are_sound(bytes: [u8], end: Int, pointers: Pointers) -> Bool {
  every suffix, pointer in pointers { leads_to(bytes, end, pointer, suffix) }
}

// A name still reads the same with more bytes in view, or more pointers to spare.
proof fn more_room(
  bytes: [u8],
  at: Int,
  end: Int,
  start: Int,
  left: Int,
  new_end: Int,
  new_start: Int,
  new_left: Int,
) {
  require 0 <= end <= new_end <= bytes.size, start <= new_start <= at, left <= new_left
  require expand(bytes[..end], at, start, left) is not none
  claim expand(bytes[..new_end], at, new_start, new_left) == expand(bytes[..end], at, start, left)
  decreases (max(left, 0), max(end - at, 0))

  target = be16_at(bytes, at) - 0xc000
  if bytes[at] >= 192 {
    more_room(bytes, target, start, target, left - 1, new_start, target, new_left - 1)
  } else if bytes[at] > 0 {
    more_room(bytes, at + 1 + bytes[at], end, start, left, new_end, new_start, new_left)
  }
}

proof fn still_sound(bytes: [u8], end: Int, new_end: Int, pointers: Pointers) {
  require are_sound(bytes, end, pointers), end <= new_end <= bytes.size
  claim are_sound(bytes, new_end, pointers)

  prove every suffix, pointer in pointers { leads_to(bytes, new_end, pointer, suffix) } by {
    target = Int(pointer) - 0xc000
    more_room(bytes, target, end, target, suffix.size / 2 - 1, new_end, target, suffix.size / 2 - 1)
  }
}

// This is for the rest of a name that began at `start`. The pointers to its longer suffixes aren't
// sound until it ends, but they can't match this one.
proof fn suffix_reads_back(bytes: [u8], pointers: Pointers, start: Int, at: Int, name: [u8]) {
  spec piece = name_piece(pointers, at, name)
  spec end = at + piece.bytes.size

  require 12 <= start <= at, leading_labels(name) == name, appears_at(bytes, piece.bytes, at)
  require every suffix, pointer in pointers {
    suffix.size > name.size or leads_to(bytes, start, pointer, suffix)
  }

  claim expand(bytes[..end], at, start, name.size / 2) == name and name_end(bytes, at) == end
  claim every suffix, pointer in piece.pointers {
    pointers.get(suffix) == pointer or leads_to(bytes, end, pointer, suffix)
  }

  decreases name.size

  if name[0] > 0 and pointers.get(name) is none {
    size = 1 + Int(name[0])
    known = with_pointer(pointers, at, name)
    suffix_reads_back(bytes, known, start, at + size, name[size..])
    prove bytes[..end][at..at + size] == name[..size]
    more_room(bytes, at + size, end, start, name[size..].size / 2, end, start, name.size / 2)
    more_room(bytes, at + size, end, start, name[size..].size / 2, end, at, name.size / 2 - 1)
  }
}

proof fn name_reads_back(bytes: [u8], pointers: Pointers, at: Int, name: [u8], visible: Int) {
  spec piece = name_piece(pointers, at, name)
  spec end = at + piece.bytes.size

  require 12 <= at, end <= visible <= bytes.size, leading_name(name) == name
  require appears_at(bytes, piece.bytes, at), are_sound(bytes, at, pointers)

  claim name_at(bytes[..visible], at) == name and name_end(bytes, at) == end
  claim are_sound(bytes, end, piece.pointers)

  suffix_reads_back(bytes, pointers, at, at, name)
  more_room(bytes, at, end, at, name.size / 2, visible, at, 128)
  still_sound(bytes, at, end, pointers)
}

// This is for a name that's written in full.
proof fn labels_read_back(bytes: [u8], start: Int, at: Int, name: [u8], visible: Int) {
  require 0 <= start <= at, at + name.size <= visible <= bytes.size
  require leading_labels(name) == name, appears_at(bytes, name, at)
  claim expand(bytes[..visible], at, start, 128) == name and name_end(bytes, at) == at + name.size
  decreases name.size

  size = 1 + Int(name[0])
  if size > 1 {
    labels_read_back(bytes, start, at + size, name[size..], visible)
  }
}

proof fn leading_name_is_whole(bytes: [u8]) {
  claim if leading_labels(bytes) is some(name) { leading_labels(name) == name }
}

// ## A record's data

proof fn data_reads_back(bytes: [u8], pointers: Pointers, at: Int, record: Record) {
  spec piece = data_piece(pointers, at, shared_split(record))
  spec end = at + piece.bytes.size

  require 12 <= at, appears_at(bytes, piece.bytes, at), are_sound(bytes, at, pointers)
  require split_of(record) is not none

  claim expand_data(bytes, at, end, record.type_code, record.class_code) == record.data
  claim are_sound(bytes, end, piece.pointers)
  claim if record.type_code > 16 { bytes[at..end] == record.data }

  has_names = name_count(record.type_code, record.class_code, record.data.size) > 0
  if has_names and split_of(record) is some(split) {
    split_suits(record, split)
    if record.type_code <= 16 {
      shared_data_reads_back(bytes, pointers, at, record, split)
    } else {
      full_data_reads_back(bytes, at, record, split)
      still_sound(bytes, at, end, pointers)
    }
  } else {
    still_sound(bytes, at, end, pointers)
  }
}

// What's known of the split of data that has names.
spec fn suits(record: Record, split: Split) -> Bool {
  count = name_count(record.type_code, record.class_code, record.data.size)
  count > 0
    and record.data == split.head + split.first + split.second + split.tail
    and split.head.size == head_size(record.type_code, record.data)
    and leading_name(split.first) == split.first
    and (if count == 2 { leading_name(split.second) == split.second } else { split.second == [] })
    and is_tail_size(record.type_code, split.tail.size)
}

proof fn split_suits(record: Record, split: Split) {
  require split_of(record) == split,
    name_count(record.type_code, record.class_code, record.data.size) > 0
  claim suits(record, split)

  leading_name_is_whole(record.data[split.head.size..])
}

proof fn shared_data_reads_back(
  bytes: [u8],
  pointers: Pointers,
  at: Int,
  record: Record,
  split: Split,
) {
  require suits(record, split), record.type_code <= 16

  spec piece = data_piece(pointers, at, split)
  spec end = at + piece.bytes.size

  require 12 <= at, appears_at(bytes, piece.bytes, at), are_sound(bytes, at, pointers)

  claim expand_data(bytes, at, end, record.type_code, record.class_code) == record.data
  claim are_sound(bytes, end, piece.pointers)

  first_at = at + split.head.size
  first = name_piece(pointers, first_at, split.first)
  second_at = first_at + first.bytes.size

  still_sound(bytes, at, first_at, pointers)
  name_reads_back(bytes, pointers, first_at, split.first, end)
  if split.second != [] {
    name_reads_back(bytes, first.pointers, second_at, split.second, end)
  }
}

proof fn full_data_reads_back(bytes: [u8], at: Int, record: Record, split: Split) {
  spec end = at + record.data.size

  require appears_at(bytes, record.data, at), suits(record, split)

  claim expand_data(bytes, at, end, record.type_code, record.class_code) == record.data
  claim bytes[at..end] == record.data

  first_at = at + split.head.size
  second_at = first_at + split.first.size
  labels_read_back(bytes, first_at, first_at, split.first, end)
  if split.second != [] {
    labels_read_back(bytes, second_at, second_at, split.second, end)
  }
}

proof fn parts_appear(bytes: [u8], at: Int, a: [u8], b: [u8], c: [u8], d: [u8]) {
  spec b_at = at + a.size
  spec d_at = b_at + b.size + c.size

  require appears_at(bytes, a + b + c + d, at)

  claim bytes[at..b_at] == a and bytes[d_at..d_at + d.size] == d
  claim appears_at(bytes, b, b_at) and appears_at(bytes, c, b_at + b.size)
}

// ## Questions and records

// Whether the message goes on from its header with this body, whose pointers are all sound.
spec fn begins_with(bytes: [u8], body: Piece) -> Bool {
  appears_at(bytes, body.bytes, 12) and are_sound(bytes, body.end(), body.pointers)
}

proof fn key_reads_back(bytes: [u8], body: Piece, name: [u8], type_code: u16, class_code: u16) {
  spec after = with_key(body, name, type_code, class_code)
  spec fields = name_end(bytes, body.end())

  require begins_with(bytes, body), appears_at(bytes, after.bytes, 12), leading_name(name) == name

  claim name_at(bytes, body.end()) == name and after.end() == fields + 4
  claim be16_at(bytes, fields) == type_code and be16_at(bytes, fields + 2) == class_code
  claim begins_with(bytes, after)

  owner = name_piece(body.pointers, body.end(), name)
  name_reads_back(bytes, body.pointers, body.end(), name, bytes.size)
  still_sound(bytes, fields, fields + 4, owner.pointers)
}

proof fn record_reads_back(bytes: [u8], body: Piece, record: Record) {
  spec after = with_record(body, record)

  require begins_with(bytes, body), appears_at(bytes, after.bytes, 12)
  require bytes.size <= 65535, is_good_record(record)

  claim is_record_at(bytes, body.end(), record) and record_end(bytes, body.end()) == after.end()
  claim is_early_or_plain(bytes, body.end()) and begins_with(bytes, after)

  keyed = with_key(body, record.name, record.type_code, record.class_code)
  data = data_piece(keyed.pointers, keyed.end() + 6, shared_split(record))
  parts_appear(
    bytes,
    12,
    keyed.bytes,
    big_endian_bytes(Int(record.ttl), 4),
    big_endian_bytes(data.bytes.size, 2),
    data.bytes,
  )
  key_reads_back(bytes, body, record.name, record.type_code, record.class_code)
  prove be32_at(bytes, keyed.end()) == record.ttl
  prove be16_at(bytes, keyed.end() + 4) == data.bytes.size
  still_sound(bytes, keyed.end(), keyed.end() + 6, keyed.pointers)
  data_reads_back(bytes, keyed.pointers, keyed.end() + 6, record)
}

// ## Sections

proof fn questions_read_back(bytes: [u8], questions: [Question]) {
  spec body = questions_body(questions)

  require appears_at(bytes, body.bytes, 12),
    every question in questions { is_good_question(question) }

  claim are_first_questions(bytes, questions) and can_read_questions(bytes, questions.size)
  claim question_start(bytes, questions.size) == body.end() and begins_with(bytes, body)

  if questions.last() is some(last) {
    earlier = questions[..questions.size - 1]
    questions_read_back(bytes, earlier)
    key_reads_back(bytes, questions_body(earlier), last.name, last.type_code, last.class_code)
  }
}

proof fn records_read_back(bytes: [u8], body: Piece, records: [Record]) {
  spec after = with_records(body, records)

  require begins_with(bytes, body), appears_at(bytes, after.bytes, 12)
  require bytes.size <= 65535, every record in records { is_good_record(record) }

  claim are_records_at(bytes, body.end(), records)
    and can_read_records(bytes, body.end(), records.size)
  claim later_data_is_plain(bytes, body.end(), records.size)
  claim record_start(bytes, body.end(), records.size) == after.end() and begins_with(bytes, after)

  if records.last() is some(last) {
    earlier = records[..records.size - 1]
    records_read_back(bytes, body, earlier)
    record_reads_back(bytes, with_records(body, earlier), last)
  }
}

proof fn earlier_body_appears(bytes: [u8], body: Piece, records: [Record]) {
  require appears_at(bytes, with_records(body, records).bytes, 12)
  claim appears_at(bytes, body.bytes, 12)
}

proof fn kept_records_are_good(entries: [Entry], is_kept: [Bool], section: Int) {
  require every entry in entries { is_good_record(entry.record) }
  claim every record in kept_records(entries, is_kept, section) { is_good_record(record) }
}

pub proof fn packing_reads_back(
  bytes: [u8],
  questions: [Question],
  entries: [Entry],
  is_kept: [Bool],
) {
  require is_packing_of(bytes, questions, entries, is_kept), bytes.size <= 65535
  require every question in questions { is_good_question(question) }
  require every entry in entries { is_good_record(entry.record) }
  claim reads_back(bytes, questions, entries, is_kept) and suits_older_clients(bytes)

  answers = kept_records(entries, is_kept, 0)
  authority = kept_records(entries, is_kept, 1)
  additional = kept_records(entries, is_kept, 2)
  asked = questions_body(questions)
  answered = with_records(asked, answers)
  supported = with_records(answered, authority)
  prove identical(reply_body(questions, entries, is_kept, 3), with_records(supported, additional))

  // Each of these bodies is the start of the next, so they're all in the message.
  earlier_body_appears(bytes, supported, additional)
  earlier_body_appears(bytes, answered, authority)
  earlier_body_appears(bytes, asked, answers)

  // Each section's records come from the entries.
  prove every section in 0..3 {
    every record in kept_records(entries, is_kept, section) { is_good_record(record) }
  } by {
    kept_records_are_good(entries, is_kept, section)
  }

  questions_read_back(bytes, questions)
  records_read_back(bytes, asked, answers)
  records_read_back(bytes, answered, authority)
  records_read_back(bytes, supported, additional)
}
