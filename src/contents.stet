// All that a reply could hold, checked once so that any selection of it can be written.

import ./checked { CheckedQuestion, CheckedRecord, check_question, check_record }
import ./message { Question }
import ./plain_data { is_good_question, is_good_record }
import ./reply { Entry, PackError, Reply, Section }
import ./writer { Limit, Writer }

must not panic

// `questions` has the checked form of each that was asked, and `records` of each entry.
pub type Contents {
  pub readonly asked: ProofOnly<List<Question>>,
  questions: List<CheckedQuestion>,
  pub readonly entries: [Entry],
  pub readonly records: List<CheckedRecord>,
} where records.size == entries.size
  claim @questions.size == @asked.size
    and every i in 0..@asked.size { @questions[i].stands_for(@asked[i]) }
  claim every i in 0..@entries.size { @records[i].stands_for(@entries[i].record) }

// Every entry is checked, so that a mistake in a zone doesn't only show up under some limits.
pub fn Contents.new(reply: Reply) -> Contents fails PackError {
  claim succeeds
    == (reply.questions.all(question => is_good_question(question))
      and reply.entries.all(entry => is_good_record(entry.record)))
  claim if succeeds {
    result.asked == reply.questions and result.entries == reply.entries
  }

  questions = List.filled_by(reply.questions.size, index => {
    check_question(reply.questions[index]) else fail PackError.bad_question(index)
  })

  records = List.filled_by(reply.entries.size, index => {
    check_record(reply.entries[index].record) else fail PackError.bad_entry(index)
  })

  Contents { asked: proof_only(reply.questions), questions, entries: reply.entries, records }
}

// A message, and whether it holds each entry. Only `write` makes one, so the two can't drift apart.
pub type Draft { pub readonly writer: Writer, pub readonly is_kept: List<Bool> }

pub fn Draft.into_writer(take self) -> Writer { take @writer }

// Writes the questions, the entries that are kept, and the header's counts. Returns none if they
// don't fit.
pub fn Contents.write(self, limit: Limit, take is_kept: List<Bool>) -> Draft? {
  require is_kept.size == @entries.size
  claim if result is some(draft) {
    draft.is_kept == old is_kept and draft.writer.bytes.size <= limit
  }

  var writer = Writer(limit)
  for question in @questions {
    if not writer.add_question(question) { return none }
  }

  writer.set_count(0, u16(@questions.size))
  for section in Section.all {
    var count = 0
    for index, entry in @entries {
      invariant count <= writer.bytes.size <= limit and writer.limit == limit

      if entry.role.section != section or not is_kept[index] { continue }
      if not writer.add_record(@records[index]) { return none }
      count += 1
    }

    writer.set_count(1 + Int(section), u16(count))
  }

  Draft { writer, is_kept }
}
