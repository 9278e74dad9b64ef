// Writes questions and records within a limit, sharing the suffixes of their names.

import ./checked { CheckedQuestion, CheckedRecord }
import ./message { header_size, max_message_size }
import ./name { Name }
import ./plain_packer { Piece, data_piece, name_piece, with_key, with_pointer, with_value }
import ./wire_format { be16_at }

must not panic

pub type Limit = Int where header_size <= it <= max_message_size

// A pointer has 14 bits, so it can't reach a name that comes later than this.
pub const max_target = 0x3fff

pub type Writer {
  pub readonly bytes: List<u8>,
  pub readonly limit: Limit,
  // The pointer to each suffix that has been written, in the order that they were written. Case
  // matters here, so that each name reads back exactly as it was given.
  pointers: Map<[u8], u16>,
}
  claim @bytes.size >= header_size

pub fn Writer.new(limit: Limit) -> Writer {
  claim identical(result.body(), Piece { bytes: [], pointers: SpecMap() }) and result.limit == limit

  var bytes = List<u8>()
  bytes.reserve(512)
  bytes.grow_by(header_size, 0)
  Writer { bytes, limit, pointers: Map() }
}

// Returns false if the message is now over its limit.
pub fn Writer.add_question(edit self, question: CheckedQuestion) -> Bool {
  from question
  claim identical(
    @body(),
    with_key((old self).body(), question.name.bytes, question.type_code, question.class_code),
  )
  claim result == (@bytes.size <= @limit) and @has_header_of(old self)

  @put_name(question.name)
  @bytes.put_be16(question.type_code)
  @bytes.put_be16(question.class_code)
  @bytes.size <= @limit
}

// Returns false if the message is now over its limit.
pub fn Writer.add_record(edit self, record: CheckedRecord) -> Bool {
  from record
  spec keyed = with_key((old self).body(), record.name.bytes, record.type_code, record.class_code)
  spec expected = with_value(keyed, record.ttl, record.data.split())

  claim result == (expected.end() <= @limit) and @has_header_of(old self)
  claim if result { identical(@body(), expected) }

  @put_name(record.name)
  @bytes.put_be16(record.type_code)
  @bytes.put_be16(record.class_code)
  prove identical(@body(), keyed)
  @bytes.put_be32(record.ttl)
  @bytes.put_be16(0)  // The data's size isn't known until its names are compressed.

  start = @bytes.size
  spec before = @bytes
  @bytes.extend(record.data.head)
  if record.data.first is some(name) { @put_name(name) }
  if record.data.second is some(name) { @put_name(name) }
  @bytes.extend(record.data.tail)
  spec data = data_piece(keyed.pointers, start, record.data.split())
  prove @bytes == before + data.bytes and identical(@body().pointers, data.pointers)
  if @bytes.size > @limit { return false }

  @bytes.store_be16(start - 2, u16(@bytes.size - start))
  true
}

// A point between two records, which a writer can go back to.
pub type Mark { size: Size, pointer_count: Size } where size >= header_size

pub fn Writer.mark(self) -> Mark { Mark { size: @bytes.size, pointer_count: @pointers.size } }

// Takes back all that was written since the mark, so that no later name can point into it.
pub fn Writer.rewind(edit self, mark: Mark) {
  @bytes.truncate(mark.size)
  while @pointers.size > mark.pointer_count {
    newest = @pointers.key_at(@pointers.size - 1)
    @pointers.swap_remove(newest)
  }
}

// Sets one of the header's four counts. The first is of the questions.
pub fn Writer.set_count(edit self, position: Size, count: u16) {
  require position < 4
  claim identical(@body(), (old self).body()) and @limit == old @limit
  claim every other in 0..4 {
    @count(other) == if other == position { Int(count) } else { (old self).count(other) }
  }

  @bytes.store_be16(4 + 2 * position, count)
}

// Completes the header, and returns the message.
pub fn Writer.finish(take self, id: u16, flags: u16) -> List<u8> {
  var bytes = take @bytes
  bytes.store_be16(0, id)
  bytes.store_be16(2, flags)
  bytes
}

// Writes labels until the rest of the name is one that a pointer can stand for.
fn Writer.put_name(edit self, name: Name) {
  from name
  spec piece = name_piece((old self).body().pointers, old @bytes.size, name.bytes)

  claim @bytes == old @bytes + piece.bytes and identical(@body().pointers, piece.pointers)
  claim @limit == old @limit

  var suffix = name
  while suffix.parent() is some(parent) {
    spec known = SpecMap.of(@pointers)
    spec rest = name_piece(known, @bytes.size, suffix.bytes)

    invariant @bytes + rest.bytes == old @bytes + piece.bytes
      and identical(rest.pointers, piece.pointers)

    if @pointers.get(suffix.bytes) is some(pointer) {
      @bytes.put_be16(pointer)
      return
    }

    if @bytes.size <= max_target { @pointers.put(suffix.bytes, u16(0xc000 + @bytes.size)) }

    // This spares the prover a long search.
    prove identical(SpecMap.of(@pointers), with_pointer(known, @bytes.size, suffix.bytes))
    @bytes.extend(suffix.first_label())
    suffix = parent
  }

  @bytes.push(0)
}

// The rest of this file is only for the proofs.

pub spec fn Writer.body(self) -> Piece {
  Piece { bytes: @bytes[12..], pointers: SpecMap.of(@pointers) }
}

pub spec fn Writer.count(self, position: Int) -> Int { be16_at(@bytes, 4 + 2 * position) }

pub spec fn Writer.has_header_of(self, other: Writer) -> Bool {
  @limit == other.limit and every position in 0..4 { @count(position) == other.count(position) }
}
