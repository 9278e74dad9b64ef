// Turns a datagram into questions and records.

import ./input { Input, Malformed }
import ./layout { layout_of }
import ./message { Header, Message, Question, Record, header_size, max_message_size }
import ./wire_format {
  are_first_questions, are_records_at, can_read_question, can_read_questions, can_read_record,
  can_read_records, expand_data, has_header, has_questions, has_records, is_question_at,
  is_record_at, is_well_formed, name_end, question_start, record_end, record_start, be16_at,
}

must not panic

pub fn read_header(datagram: [u8]) -> Header? {
  claim (result is none) == (datagram.size < 12)
  claim if result is some(header) { has_header(datagram, header) }

  if datagram.size < header_size { return none }
  Header.from_flags(datagram.load_be16(0), datagram.load_be16(2))
}

pub fn read_message(datagram: [u8]) -> Message fails Malformed {
  claim succeeds == is_well_formed(datagram)
  claim if succeeds {
    has_header(datagram, result.header)
      and has_questions(datagram, result.questions)
      and has_records(datagram, 0, result.answers)
      and has_records(datagram, 1, result.authority)
      and has_records(datagram, 2, result.additional)
  }

  header = read_header(datagram) else fail Malformed { flaw: :cut_short, offset: 0 }
  if datagram.size > max_message_size {
    fail Malformed { flaw: :message_too_long, offset: max_message_size }
  }

  var input = Input(datagram, header_size)
  questions = read_questions(edit input, datagram.load_be16(4))
  answers = read_records(edit input, datagram.load_be16(6))
  authority = read_records(edit input, datagram.load_be16(8))
  additional = read_records(edit input, datagram.load_be16(10))

  // These may be records that a count leaves out, and dropping them would hide that.
  if input.remaining() > 0 {
    fail Malformed { flaw: :trailing_bytes, offset: input.position }
  }

  Message { header, questions, answers, authority, additional }
}

// A count may be a lie, so the lists grow only as their items are read.
fn read_questions(edit input: Input, count: u16) -> List<Question> fails Malformed {
  proved require input.position == 12
  claim input.bytes == old input.bytes and succeeds == can_read_questions(input.bytes, count)
  claim if succeeds {
    result.size == count
      and are_first_questions(input.bytes, result)
      and input.position == question_start(input.bytes, count)
  }

  var questions = List<Question>()
  for done in 0..count {
    invariant input.bytes == old input.bytes and input.position == question_start(input.bytes, done)

    questions.push(read_question(edit input))
  }

  questions
}

fn read_records(edit input: Input, count: u16) -> List<Record> fails Malformed {
  spec bytes = old input.bytes
  spec start = old input.position

  claim input.bytes == bytes and succeeds == can_read_records(bytes, start, count)
  claim if succeeds {
    result.size == count
      and are_records_at(bytes, start, result)
      and input.position == record_start(bytes, start, count)
  }

  var records = List<Record>()
  for done in 0..count {
    invariant input.bytes == bytes and input.position == record_start(bytes, start, done)

    records.push(read_record(edit input))
  }

  records
}

fn read_question(edit input: Input) -> Question fails Malformed {
  spec bytes = old input.bytes
  spec start = old input.position

  claim input.bytes == bytes and succeeds == can_read_question(bytes, start)
  claim if succeeds {
    is_question_at(bytes, start, result) and input.position == name_end(bytes, start) + 4
  }

  var name = List<u8>()
  input.name(edit name)
  type_code = input.be16()
  class_code = input.be16()
  Question { name, type_code, class_code }
}

// A record begins with the same fields as a question.
fn read_record(edit input: Input) -> Record fails Malformed {
  spec bytes = old input.bytes
  spec start = old input.position

  claim input.bytes == bytes and succeeds == can_read_record(bytes, start)
  claim if succeeds {
    is_record_at(bytes, start, result) and input.position == record_end(bytes, start)
  }

  Question { name, type_code, class_code } = read_question(edit input)
  ttl = input.be32()
  data = read_data(edit input, type_code, class_code)
  Record { name, type_code, class_code, ttl, data }
}

// A pointer would mean nothing outside its message, so the names in the data are written out.
fn read_data(edit input: Input, type_code: u16, class_code: u16) -> List<u8> fails Malformed {
  spec bytes = old input.bytes
  spec end = old input.position + 2 + be16_at(bytes, old input.position)
  spec expected = expand_data(bytes, old input.position + 2, end, type_code, class_code)

  claim input.bytes == bytes and succeeds == (expected is not none)
  claim if succeeds { expected == result and input.position == end }

  bad_size = Malformed { flaw: :bad_data_size, offset: input.position }
  size = input.be16()
  raw = input.next_bytes(size)
  layout = layout_of(type_code, class_code, raw) else return raw
  start = layout.names_start(raw) else fail bad_size

  var data = copy raw[..start], rest = input.last_bytes(raw.size - start)
  proof name_ends_alike(bytes, end, rest.position)
  rest.name(edit data)
  proof name_ends_alike(bytes, end, rest.position)
  if layout.has_two_names { rest.name(edit data) }
  if not layout.allows_tail(rest.remaining()) { fail bad_size }
  data.extend(rest.next_bytes(rest.remaining()))
  data
}

// A name that lies before `end` ends in the same place, whatever comes after that.
proof fn name_ends_alike(bytes: [u8], end: Int, at: Int) {
  require 0 <= end <= bytes.size, 0 <= at
  claim if name_end(bytes[..end], at) <= end { name_end(bytes[..end], at) == name_end(bytes, at) }
}
