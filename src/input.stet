// Reads the fields of a message in order, following the pointers in its names.

import ./message { header_size, max_label_size, max_name_size }
import ./wire_format { be16_at, be32_at, expand, name_at, name_end, prepend }

must not panic

// Why a message was refused.
pub type Flaw =
  // The message, or a record's data, ends in the middle of something.
  | cut_short
  // A label starts with the bits 01 or 10, which have no meaning today.
  | bad_label
  // A name is over 255 bytes once its pointers are followed.
  | name_too_long
  // A pointer points past itself.
  | forward_pointer
  // A pointer leads back into the name that it's part of.
  | pointer_loop
  // A pointer points into the header, which has no names.
  | pointer_into_header
  // A name goes through more than 128 pointers.
  | too_many_pointers
  // A record's data is too short or too long for its type.
  | bad_data_size
  // There are bytes after the last record.
  | trailing_bytes
  // The message is over 65,535 bytes.
  | message_too_long

// `offset` is the position in the message of the field, label or pointer that's at fault.
pub data Malformed { flaw: Flaw, offset: Size }

// This is enough for a pointer before each label of the longest name, and one before its root.
// Without a limit, thousands of names could each walk the same chain of thousands of pointers.
const max_pointers = 128

pub type Input { pub readonly bytes: [u8], pub readonly position: Size }
  where position <= bytes.size

pub fn Input.new(bytes: [u8], position: Size) -> Input {
  require position <= bytes.size

  Input { bytes, position }
}

// Returns an input for reading the last `count` bytes again. Its names can point to earlier ones,
// but it can't run on into what follows.
pub fn Input.last_bytes(self, count: Size) -> Input {
  require count <= @position

  Input { bytes: @bytes[..@position], position: @position - count }
}

pub fn Input.remaining(self) -> Size { @bytes.size - @position }

pub fn Input.next_bytes(edit self, count: Size) -> [u8] fails Malformed {
  if count > @remaining() { fail Malformed { flaw: :cut_short, offset: @position } }
  @position += count
  @bytes[@position - count..@position]
}

pub fn Input.be16(edit self) -> u16 fails Malformed {
  claim if succeeds { result == be16_at(@bytes, old @position) }

  @next_bytes(2).load_be16(0)
}

pub fn Input.be32(edit self) -> u32 fails Malformed {
  claim if succeeds { result == be32_at(@bytes, old @position) }

  @next_bytes(4).load_be32(0)
}

// Reads a name, and appends it to `out` with its pointers replaced by the labels that they point
// to.
//
// A pointer has to lead to labels that begin and end before the ones that it follows. So each one
// leaves less of the message to read, and no loop is possible.
pub fn Input.name(edit self, edit out: List<u8>) fails Malformed {
  // It accepts just the names that the format allows, gives their labels, and moves past them.
  claim succeeds == (name_at(@bytes, old @position) is not none)
  claim if succeeds and name_at(@bytes, old @position) is some(name) { out == old out + name }
  claim if succeeds { @position == name_end(@bytes, old @position) }

  var at: Size = @position, run_start: Size = @position, visible = @bytes
  var size = 0, pointers = 0
  spec expected = expand(@bytes, @position, @position, 128)
  spec var labels: List<u8> = []
  loop {
    invariant run_start <= at <= visible.size <= @bytes.size and visible == @bytes[..visible.size]
    invariant 0 <= pointers <= max_pointers and size == labels.size and size <= max_name_size
    invariant out + visible[run_start..at] == old out + labels
    invariant expected == prepend(labels, expand(visible, at, run_start, 128 - pointers))
    invariant name_end(@bytes, old @position)
      == if pointers == 0 { name_end(@bytes, at) } else { @position }

    byte = visible.get(at) else fail ran_out(at, pointers)
    if byte >= 0xc0 {
      target = Int(visible.be16(at) else fail ran_out(at, pointers)) - 0xc000
      if pointer_flaw(target, at, run_start) is some(flaw) { fail Malformed { flaw, offset: at } }
      if pointers == max_pointers { fail Malformed { flaw: :too_many_pointers, offset: at } }

      if pointers == 0 { @position = at + 2 }
      out.extend(visible[run_start..at])
      visible = visible[..run_start]
      (at, run_start) = (target, target)
      pointers += 1
      continue
    }

    if byte > max_label_size { fail Malformed { flaw: :bad_label, offset: at } }
    end = at + 1 + byte
    if end > visible.size { fail ran_out(at, pointers) }
    size += 1 + byte
    if size > max_name_size { fail Malformed { flaw: :name_too_long, offset: at } }

    if byte == 0 {
      if pointers == 0 { @position = end }
      out.extend(visible[run_start..end])
      return
    }

    spec labels += visible[at..end]
    at = end
  }
}

// Says what's wrong with a pointer at `at`, which follows the labels that begin at `run_start`.
fn pointer_flaw(target: Int, at: Size, run_start: Size) -> Flaw? {
  if target > at { return :forward_pointer }
  if target >= run_start { return :pointer_loop }
  if target < header_size { :pointer_into_header } else { none }
}

// After a pointer, labels can only run out by reaching the name that pointed to them.
fn ran_out(offset: Size, pointers: Int) -> Malformed {
  Malformed { flaw: if pointers == 0 { :cut_short } else { :pointer_loop }, offset }
}
