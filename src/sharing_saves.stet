// Proves that the plain packer never takes more room than writing each name in full would.

import ./message { Question, Record }
import ./plain_data { shared_split }
import ./plain_packer { Piece, packed_size, questions_body, reply_body, with_record, with_records }
import ./reply { Entry }
import ./rules { kept_records, record_size, unshared_size }

pub proof fn sharing_saves(questions: [Question], entries: [Entry], is_kept: [Bool]) {
  claim packed_size(questions, entries, is_kept) <= unshared_size(questions, entries, is_kept)

  questions_shrink(questions)

  // Each section takes no more than its records would in full.
  records_shrink(reply_body(questions, entries, is_kept, 0), kept_records(entries, is_kept, 0))
  records_shrink(reply_body(questions, entries, is_kept, 1), kept_records(entries, is_kept, 1))
  records_shrink(reply_body(questions, entries, is_kept, 2), kept_records(entries, is_kept, 2))
  sections_add_up(entries, is_kept, entries.size)
}

proof fn questions_shrink(questions: [Question]) {
  claim questions_body(questions).bytes.size <= questions.sum(question => question.name.size + 4)
}

proof fn records_shrink(body: Piece, records: [Record]) {
  claim with_records(body, records).end() <= body.end() + records.sum(record_size)

  if records.last() is some(last) { records_shrink(body, records[..records.size - 1]) }
}

proof fn sections_add_up(entries: [Entry], is_kept: [Bool], count: Int) {
  require 0 <= count <= entries.size
  claim kept_records(entries[..count], is_kept, 0).sum(record_size)
      + kept_records(entries[..count], is_kept, 1).sum(record_size)
      + kept_records(entries[..count], is_kept, 2).sum(record_size)
    == range_list(0, count)
      .sum(i => if is_kept.get(i) == true { record_size(entries[i].record) } else { 0 })

  if count > 0 { sections_add_up(entries, is_kept, count - 1) }
}
