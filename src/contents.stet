// All that a reply could hold, checked once so that any selection of it can be written.

import ./checked { CheckedQuestion, CheckedRecord, check_question, check_record }
import ./listing { count_in, listed, listed_body, listing_is_packing, listing_only_adds }
import ./message { Question }
import ./plain_data { is_good_question, is_good_record }
import ./plain_packer {
  Piece, is_packing_of, packed_size, questions_body, reply_body, with_records,
}
import ./reply { Entry, PackError, Reply, Section }
import ./rules { kept_records }
import ./series_rules { are_in_order }
import ./writer { Limit, Writer }

must not panic

// `questions` has the checked form of each that was asked, and `records` of each entry.
pub type Contents {
  pub readonly asked: ProofOnly<List<Question>>,
  questions: List<CheckedQuestion>,
  pub readonly entries: [Entry],
  pub readonly records: List<CheckedRecord>,
} where records.size == entries.size
  claim @questions.size == @asked.size
    and every i in 0..@asked.size { @questions[i].stands_for(@asked[i]) }
  claim every i in 0..@entries.size { @records[i].stands_for(@entries[i].record) }

// Every entry is checked, so that a mistake in a zone doesn't only show up under some limits.
pub fn Contents.new(reply: Reply) -> Contents fails PackError {
  claim succeeds
    == (reply.questions.all(question => is_good_question(question))
      and reply.entries.all(entry => is_good_record(entry.record)))
  claim if succeeds {
    result.asked == reply.questions and result.entries == reply.entries
  }

  questions = List.filled_by(reply.questions.size, index => {
    check_question(reply.questions[index]) else fail PackError.bad_question(index)
  })

  records = List.filled_by(reply.entries.size, index => {
    check_record(reply.entries[index].record) else fail PackError.bad_entry(index)
  })

  Contents { asked: proof_only(reply.questions), questions, entries: reply.entries, records }
}

// A message, and whether it holds each entry. Only `write` makes one, so the two can't drift apart.
pub type Draft { pub readonly writer: Writer, pub readonly is_kept: List<Bool> }

pub fn Draft.into_writer(take self) -> Writer { take @writer }

// Writes the questions, the entries that are kept, and the header's counts. Returns none if they
// don't fit.
pub fn Contents.write(self, limit: Limit, take is_kept: List<Bool>) -> Draft? {
  require is_kept.size == @entries.size
  claim (result is not none) == @fits(old is_kept, limit)
  claim if result is some(draft) {
    draft.is_kept == old is_kept and draft.writer.bytes.size <= limit and @is_source_of(draft)
  }

  var writer = Writer(limit)
  if not @write_questions(edit writer) { return none }
  for done, section in Section.all {
    invariant identical(writer.body(), reply_body(@asked, @entries, is_kept, done))
    invariant writer.count(0) == @asked.size

    if not @write_section(edit writer, section, is_kept) { return none }
  }

  Draft { writer, is_kept }
}

// Writes the questions, the entries at these indexes, and the header's counts. Returns none if they
// don't fit. The indexes have to be in a message's order. Unlike `write`, it never looks at the
// other entries, so its time doesn't depend on how many there are.
pub fn Contents.write_listed(self, limit: Limit, indexes: [Size]) -> Writer? {
  spec is_kept = listed(@entries, indexes)

  proved require are_in_order(@entries, indexes)

  claim (result is not none) == @fits(is_kept, limit)
  claim if result is some(writer) {
    writer.bytes.size <= limit and is_packing_of(writer.bytes, @asked, @entries, is_kept)
  }

  proof listing_is_packing(@asked, @entries, indexes)
  var writer = Writer(limit)
  if not @write_questions(edit writer) { return none }

  var counts = [0; 3]
  for done, index in indexes {
    invariant identical(writer.body(), listed_body(@asked, @entries, indexes[..done]))
    invariant every section in 0..3 {
      counts[section] == count_in(section, @entries, indexes[..done])
    }

    invariant done <= writer.bytes.size <= limit and writer.limit == limit
    invariant writer.count(0) == @asked.size

    proof listing_only_adds(@asked, @entries, indexes, done + 1)
    if not writer.add_record(@records[index]) { return none }
    counts[Int(@entries[index].role.section)] += 1
  }

  for section, count in counts { writer.set_count(1 + section, u16(count)) }
  writer
}

// Returns false if they don't fit.
fn Contents.write_questions(self, edit writer: Writer) -> Bool {
  from self
  proved require identical(writer.body(), questions_body([]))
  claim result == (questions_body(@asked).end() <= writer.limit)
    and writer.limit == old writer.limit
  claim if result {
    identical(writer.body(), questions_body(@asked)) and writer.count(0) == @asked.size
  }

  for index, question in @questions {
    invariant identical(writer.body(), questions_body(@asked[..index]))
    invariant index <= writer.bytes.size <= writer.limit and writer.limit == old writer.limit

    proof questions_only_add(@asked, index + 1)
    if not writer.add_question(question) { return false }
  }

  writer.set_count(0, u16(@questions.size))
  true
}

// Returns false if the entries that are kept of this section don't fit.
fn Contents.write_section(self, edit writer: Writer, section: Section, is_kept: [Bool]) -> Bool {
  from self
  require is_kept.size == @entries.size
  proved require writer.bytes.size <= writer.limit

  spec records = kept_records(@entries, is_kept, Int(section))
  spec expected = with_records((old writer).body(), records)

  claim result == (expected.end() <= writer.limit) and writer.limit == old writer.limit
  claim if result { identical(writer.body(), expected) }
  claim if result {
    every position in 0..4 {
      writer.count(position)
        == if position == 1 + Int(section) { records.size } else { (old writer).count(position) }
    }
  }

  var count = 0
  for index, entry in @entries {
    spec done = kept_records(@entries[..index], is_kept, Int(section))

    invariant identical(writer.body(), with_records((old writer).body(), done))
    invariant count == done.size and writer.has_header_of(old writer)
    invariant count <= writer.bytes.size <= writer.limit

    if entry.role.section != section or not is_kept[index] { continue }
    proof entries_only_add((old writer).body(), @entries, is_kept, Int(section), index + 1)
    if not writer.add_record(@records[index]) { return false }
    count += 1
  }

  writer.set_count(1 + Int(section), u16(count))
  true
}

// The rest of this file is only for the proofs.

pub spec fn Contents.fits(self, is_kept: [Bool], limit: Int) -> Bool {
  packed_size(@asked, @entries, is_kept) <= limit
}

// Whether the draft's message has these questions, and just the entries that it says are kept.
pub spec fn Contents.is_source_of(self, draft: Draft) -> Bool {
  is_packing_of(draft.writer.bytes, @asked, @entries, draft.is_kept)
}

// These two say that once a message is over its limit, writing the rest of it can't help.
proof fn questions_only_add(questions: [Question], count: Int) {
  require 0 <= count <= questions.size
  claim questions_body(questions[..count]).end() <= questions_body(questions).end()
}

proof fn entries_only_add(
  body: Piece,
  entries: [Entry],
  is_kept: [Bool],
  section: Int,
  count: Int,
) {
  require 0 <= count <= entries.size
  claim with_records(body, kept_records(entries[..count], is_kept, section)).end()
    <= with_records(body, kept_records(entries, is_kept, section)).end()
}
