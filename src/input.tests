// Reads the name at `position` of a message that has this body, and says where the next field is.
fn read_name(body: [u8], position: Size) -> (List<u8>, Int) {
  bytes = concat([[u8(0); 12], body])
  var input = Input(bytes, position), name = List<u8>()
  input.name(edit name)
  (name, input.position)
}

fn labels(sizes: [u8]) -> List<u8> {
  sizes.flat_map(size => concat([[size], List.filled(size, u8('x'))]))
}

test "a name without pointers is read as it is" {
  expect read_name([0, 9], 12) == ([0], 13)
  expect read_name([1, 'a', 2, 0, 0xc0, 0, 9], 12) == ([1, 'a', 2, 0, 0xc0, 0], 18)
}

test "a name can end with the ending of another, which can have a pointer too" {
  body: List<u8> = [1, 'a', 1, 'b', 0, 1, 'c', 0xc0, 14, 1, 'd', 0xc0, 17, 0xc0, 23]
  expect read_name(body, 17) == ([1, 'c', 1, 'b', 0], 21)
  expect read_name(body, 21) == ([1, 'd', 1, 'c', 1, 'b', 0], 25)
  expect read_name(body, 25) == ([1, 'c', 1, 'b', 0], 27)
}

test "a pointer that points forward is refused, even if a good name is there" {
  expect read_name([0xc0, 14, 1, 'a', 0], 12) fails Malformed { flaw: :forward_pointer, offset: 12 }
  expect read_name([0xff, 0xff], 12) fails Malformed { flaw: :forward_pointer, offset: 12 }
  expect read_name([0xc0, 14, 0xc0, 12], 14) fails Malformed { flaw: :forward_pointer, offset: 12 }
}

test "a pointer that loops is refused" {
  expect read_name([0xc0, 12], 12) fails Malformed { flaw: :pointer_loop, offset: 12 }
  expect read_name([1, 'a', 0xc0, 12], 12) fails Malformed { flaw: :pointer_loop, offset: 14 }
  expect read_name([1, 'a', 0xc0, 12], 14) fails Malformed { flaw: :pointer_loop, offset: 14 }
}

test "a pointer can't reach later bytes through a label that steps over it" {
  expect read_name([2, 0xc0, 12, 0], 13) fails Malformed { flaw: :pointer_loop, offset: 12 }
}

test "a pointer into the header is refused" {
  expect read_name([0xc0, 11], 12) fails Malformed { flaw: :pointer_into_header, offset: 12 }
}

test "a name that's cut short is refused" {
  expect read_name([], 12) fails Malformed { flaw: :cut_short, offset: 12 }
  expect read_name([2, 'a'], 12) fails Malformed { flaw: :cut_short, offset: 12 }
  expect read_name([1, 'a'], 12) fails Malformed { flaw: :cut_short, offset: 14 }
  expect read_name([0, 0xc0], 13) fails Malformed { flaw: :cut_short, offset: 13 }
}

test "a label of a reserved kind is refused" {
  expect read_name(labels([each(0x40, 0x80, 0xbf), 0]), 12) fails Malformed {
    flaw: :bad_label,
    offset: 12,
  }
}

test "a name may have 255 bytes, counting those that it points to" {
  longest = labels([63, 63, 63, 61, 0])
  expect read_name(longest, 12) == (longest, 12 + 255)
  expect read_name(labels([63, 63, 63, 62, 0]), 12) fails Malformed {
    flaw: :name_too_long,
    offset: 12 + 255,
  }

  expect read_name(concat([longest, [1, 'a', 0xc0, 12]]), 12 + 255) fails Malformed {
    flaw: :name_too_long,
    offset: 12 + 192,
  }
}

test "a name may go through 128 pointers" {
  var body: List<u8> = [1, 'a', 0, 0xc0, 12]
  for _ in 0..128 { body.put_be16(u16(0xc000 + 12 + body.size - 2)) }

  last = 12 + body.size - 2
  expect read_name(body, last - 2) == ([1, 'a', 0], last)
  expect read_name(body, last) fails Malformed { flaw: :too_many_pointers, offset: 15 }
}
