import ./samples { wire }

test "a name is labels and then a zero" {
  expect Name.of([0]) is not none
  expect Name.of(wire("www.example")) is not none
  for bytes in ["", "\u{1}a", "\u{2}a\0", "\u{1}a\0\0"] { expect Name.of(bytes) is none }
  expect Name.of([1, 'a', 0xc0, 12]) is none
}

test "a label may have 63 bytes, and a name 255" {
  label = "x".repeat(63)
  expect Name.of(wire("{label}x")) is none
  expect Name.of(wire("{label}.{label}.{label}.{label[..61]}")) is not none
  expect Name.of(wire("{label}.{label}.{label}.{label[..62]}")) is none
}
