// Turns a datagram into questions and records.

import ./input { Input, Malformed }
import ./layout { layout_of }
import ./message { Header, Message, Question, Record, header_size, max_message_size }

must not panic

pub fn read_header(datagram: [u8]) -> Header? {
  if datagram.size < header_size { return none }
  Header.from_flags(datagram.load_be16(0), datagram.load_be16(2))
}

pub fn read_message(datagram: [u8]) -> Message fails Malformed {
  header = read_header(datagram) else fail Malformed { flaw: :cut_short, offset: 0 }
  if datagram.size > max_message_size {
    fail Malformed { flaw: :message_too_long, offset: max_message_size }
  }

  var input = Input(datagram, header_size)
  questions = read_questions(edit input, datagram.load_be16(4))
  answers = read_records(edit input, datagram.load_be16(6))
  authority = read_records(edit input, datagram.load_be16(8))
  additional = read_records(edit input, datagram.load_be16(10))

  // These may be records that a count leaves out, and dropping them would hide that.
  if input.remaining() > 0 {
    fail Malformed { flaw: :trailing_bytes, offset: input.position }
  }

  Message { header, questions, answers, authority, additional }
}

// A count may be a lie, so the lists grow only as their items are read.
fn read_questions(edit input: Input, count: u16) -> List<Question> fails Malformed {
  var questions = List<Question>()
  for _ in 0..count { questions.push(read_question(edit input)) }
  questions
}

fn read_records(edit input: Input, count: u16) -> List<Record> fails Malformed {
  var records = List<Record>()
  for _ in 0..count { records.push(read_record(edit input)) }
  records
}

fn read_question(edit input: Input) -> Question fails Malformed {
  var name = List<u8>()
  input.name(edit name)
  type_code = input.be16()
  class_code = input.be16()
  Question { name, type_code, class_code }
}

// A record begins with the same fields as a question.
fn read_record(edit input: Input) -> Record fails Malformed {
  Question { name, type_code, class_code } = read_question(edit input)
  ttl = input.be32()
  data = read_data(edit input, type_code, class_code)
  Record { name, type_code, class_code, ttl, data }
}

// A pointer would mean nothing outside its message, so the names in the data are written out.
fn read_data(edit input: Input, type_code: u16, class_code: u16) -> List<u8> fails Malformed {
  bad_size = Malformed { flaw: :bad_data_size, offset: input.position }
  size = input.be16()
  raw = input.next_bytes(size)
  layout = layout_of(type_code, class_code, raw) else return raw
  start = layout.names_start(raw) else fail bad_size

  var data = copy raw[..start], rest = input.last_bytes(raw.size - start)
  rest.name(edit data)
  if layout.has_two_names { rest.name(edit data) }
  if not layout.allows_tail(rest.remaining()) { fail bad_size }
  data.extend(rest.next_bytes(rest.remaining()))
  data
}
