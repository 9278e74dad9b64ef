// All that a reply could hold, checked once so that any selection of it can be written.

import ./checked { CheckedQuestion, CheckedRecord, check_question, check_record }
import ./reply { Entry, PackError, Reply, Section }
import ./writer { Limit, Writer }

must not panic

// `records` has the checked form of each entry.
pub type Contents {
  questions: List<CheckedQuestion>,
  pub readonly entries: [Entry],
  pub readonly records: List<CheckedRecord>,
} where records.size == entries.size

// Every entry is checked, so that a mistake in a zone doesn't only show up under some limits.
pub fn Contents.new(reply: Reply) -> Contents fails PackError {
  questions = List.filled_by(reply.questions.size, index => {
    check_question(reply.questions[index]) else fail PackError.bad_question(index)
  })

  records = List.filled_by(reply.entries.size, index => {
    check_record(reply.entries[index].record) else fail PackError.bad_entry(index)
  })

  Contents { questions, entries: reply.entries, records }
}

// Writes the questions, the entries whose indexes `is_kept` accepts, and the header's counts.
// Returns none if they don't fit.
pub fn Contents.write(self, limit: Limit, is_kept: fn(Size) -> Bool) -> Writer? {
  var writer = Writer(limit)
  for question in @questions {
    if not writer.add_question(question) { return none }
  }

  writer.set_count(0, u16(@questions.size))
  for section in Section.all {
    var count = 0
    for index, entry in @entries {
      invariant count <= writer.bytes.size <= limit and writer.limit == limit

      if entry.role.section != section or not is_kept(index) { continue }
      if not writer.add_record(@records[index]) { return none }
      count += 1
    }

    writer.set_count(1 + Int(section), u16(count))
  }

  writer
}
