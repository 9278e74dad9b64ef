// The bytes that given questions and records take, when each name shares all that it can. It's only
// for claims, and has no limit, header or choice of records to think of.

import ./message { Question, Record }
import ./plain_data { Split, shared_split }
import ./reply { Entry }
import ./rules { kept_records }
import ./wire_format { question_count, record_count }

// The pointer for each suffix that a later name may share.
pub type Pointers = SpecMap<[u8], u16>

// Some bytes of a message, and the pointers that can be used after them.
pub spec data Piece { bytes: List<u8>, pointers: Pointers }

pub spec fn Piece.then(self, next: Piece) -> Piece {
  Piece { bytes: @bytes + next.bytes, pointers: next.pointers }
}

// A name that's written at `at`. One that's empty stands for no name.
pub spec fn name_piece(pointers: Pointers, at: Int, name: [u8]) -> Piece {
  claim result.bytes.size <= name.size
  decreases name.size

  if name.size == 0 or name[0] == 0 or name[0] >= name.size {
    return Piece { bytes: name, pointers }
  }

  if pointers.get(name) is some(pointer) {
    return Piece { bytes: big_endian_bytes(Int(pointer), 2), pointers }
  }

  size = 1 + Int(name[0])
  known = with_pointer(pointers, at, name)
  Piece { bytes: name[..size], pointers: known }.then(name_piece(known, at + size, name[size..]))
}

// A pointer has 14 bits, so it only reaches the first 16 KB.
pub spec fn with_pointer(pointers: Pointers, at: Int, name: [u8]) -> Pointers {
  if 0 <= at < 0x4000 { pointers.with_entry(name, u16(0xc000 + at)) } else { pointers }
}

// The fields that a question has, and that a record begins with.
pub spec fn key_piece(
  pointers: Pointers,
  at: Int,
  name: [u8],
  type_code: u16,
  class_code: u16,
) -> Piece {
  owner = name_piece(pointers, at, name)
  bytes = owner.bytes + big_endian_bytes(Int(type_code), 2) + big_endian_bytes(Int(class_code), 2)
  Piece { bytes, pointers: owner.pointers }
}

pub spec fn data_piece(pointers: Pointers, at: Int, split: Split) -> Piece {
  first = name_piece(pointers, at + split.head.size, split.first)
  second = name_piece(first.pointers, at + split.head.size + first.bytes.size, split.second)
  Piece { bytes: split.head + first.bytes + second.bytes + split.tail, pointers: second.pointers }
}

// The fields of a record that follow its class.
pub spec fn value_piece(pointers: Pointers, at: Int, ttl: u32, split: Split) -> Piece {
  data = data_piece(pointers, at + 6, split)
  bytes = big_endian_bytes(Int(ttl), 4) + big_endian_bytes(data.bytes.size, 2) + data.bytes
  Piece { bytes, pointers: data.pointers }
}

// A body is all that follows the header.
pub spec fn Piece.end(self) -> Int { 12 + @bytes.size }

pub spec fn with_key(body: Piece, name: [u8], type_code: u16, class_code: u16) -> Piece {
  body.then(key_piece(body.pointers, body.end(), name, type_code, class_code))
}

pub spec fn with_value(body: Piece, ttl: u32, split: Split) -> Piece {
  body.then(value_piece(body.pointers, body.end(), ttl, split))
}

pub spec fn with_record(body: Piece, record: Record) -> Piece {
  keyed = with_key(body, record.name, record.type_code, record.class_code)
  with_value(keyed, record.ttl, shared_split(record))
}

pub spec fn with_records(body: Piece, records: [Record]) -> Piece {
  claim result.bytes.size >= body.bytes.size + records.size

  last = records.last() else return body
  with_record(with_records(body, records[..records.size - 1]), last)
}

pub spec fn questions_body(questions: [Question]) -> Piece {
  claim result.bytes.size >= questions.size

  last = questions.last() else return Piece { bytes: [], pointers: SpecMap() }
  with_key(
    questions_body(questions[..questions.size - 1]),
    last.name,
    last.type_code,
    last.class_code,
  )
}

// The questions, and the entries that are kept of the first few sections.
pub spec fn reply_body(
  questions: [Question],
  entries: [Entry],
  is_kept: [Bool],
  sections: Int,
) -> Piece {
  if sections <= 0 { return questions_body(questions) }
  earlier = reply_body(questions, entries, is_kept, sections - 1)
  with_records(earlier, kept_records(entries, is_kept, sections - 1))
}

// The size of the message that has these questions, and the entries that are kept.
pub spec fn packed_size(questions: [Question], entries: [Entry], is_kept: [Bool]) -> Int {
  reply_body(questions, entries, is_kept, 3).end()
}

// Whether the bytes are that message, from its counts on.
pub spec fn is_packing_of(
  bytes: [u8],
  questions: [Question],
  entries: [Entry],
  is_kept: [Bool],
) -> Bool {
  bytes.size >= 12
    and bytes[12..] == reply_body(questions, entries, is_kept, 3).bytes
    and question_count(bytes) == questions.size
    and every section in 0..3 {
      record_count(bytes, section) == kept_records(entries, is_kept, section).size
    }
}
