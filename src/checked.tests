import ./samples { hex, record, unlisted_types, wire }

test "the names that may be compressed are picked out" {
  exchange = record("a", 15, hex("000a 016200"))
  parts = (try check_record(exchange)).data
  expect parts.head == [0, 10] and (try parts.first).bytes == wire("b") and parts.second is none

  start = record("a", 6, concat([wire("b"), wire("c"), [u8(7); 20]]))
  fields = (try check_record(start)).data
  expect (try fields.second).bytes == wire("c") and fields.tail == [u8(7); 20]
}

test "a name in a later type, such as SRV, stays in the data" {
  service = record("a", 33, hex("0001 0002 0035 016200"))
  parts = (try check_record(service)).data
  expect parts.head == service.data and parts.first is none
}

test "data that a client would misread is refused" {
  expect check_record(record("a", 5, hex(each("", "0162", "c00c", "016200 00")))) is none
  expect check_record(record("a", 6, hex(each("00", "00 00", "00 c00c")))) is none
  expect check_record(record("a", 33, hex("0001 0002 0035 c00c"))) is none
}

test "a type such as TSIG or HTTPS may have a name, but not a pointer" {
  sample = unlisted_types[each(0..unlisted_types.size)]
  (type_code, head, tail) = (sample.type_code, sample.head, sample.tail)
  expect check_record(record("a", type_code, hex("{head} 016100 {tail}"))) is not none
  expect check_record(record("a", type_code, hex("{head} c00c {tail}"))) is none
}

test "data may have 65,535 bytes" {
  expect check_record(record("a", 10, List.filled(65535, u8(0)))) is not none
  expect check_record(record("a", 10, List.filled(65536, u8(0)))) is none
}
