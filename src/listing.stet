// Proves that writing a list of entries, one after another, gives the plain packer's message.

import ./message { Question }
import ./plain_packer { Piece, questions_body, reply_body, with_record, with_records }
import ./reply { Entry }
import ./rules { kept_records, record_size, section_of }
import ./series_rules { are_in_order, goes_before }

// The questions, and then the entries at these indexes.
pub spec fn listed_body(questions: [Question], entries: [Entry], indexes: [Size]) -> Piece {
  index = indexes.last() else return questions_body(questions)
  earlier = listed_body(questions, entries, indexes[..indexes.size - 1])
  if index < entries.size { with_record(earlier, entries[index].record) } else { earlier }
}

// Says for each entry whether it's listed.
pub spec fn listed(entries: [Entry], indexes: [Size]) -> List<Bool> {
  range_list(0, entries.size).map(i => indexes.any(index => index == i))
}

pub spec fn count_in(section: Int, entries: [Entry], indexes: [Size]) -> Int {
  indexes.count(index => index < entries.size and section_of(entries[index]) == section)
}

pub spec fn full_size_of(entries: [Entry], indexes: [Size]) -> Int {
  indexes.sum(index => if index < entries.size { record_size(entries[index].record) } else { 0 })
}

pub proof fn listing_is_packing(questions: [Question], entries: [Entry], indexes: [Size]) {
  spec is_kept = listed(entries, indexes)

  require are_in_order(entries, indexes)

  claim identical(
    listed_body(questions, entries, indexes),
    reply_body(questions, entries, is_kept, 3),
  )
  claim every section in 0..3 {
    kept_records(entries, is_kept, section).size == count_in(section, entries, indexes)
  }

  if indexes.last() is some(index) {
    earlier = indexes[..indexes.size - 1]
    listing_is_packing(questions, entries, earlier)
    one_more_at_the_end(questions, entries, listed(entries, earlier), is_kept, index)
  } else {
    // With nothing listed, each section is empty.
    none_kept(entries, is_kept, 0)
    none_kept(entries, is_kept, 1)
    none_kept(entries, is_kept, 2)
  }
}

// Whether the second selection is the first and one more entry, which goes out after all of those.
spec fn adds_last(entries: [Entry], before: [Bool], after: [Bool], index: Int) -> Bool {
  before.size == after.size == entries.size
    and 0 <= index < entries.size
    and every i in 0..entries.size {
      after[i] == (before[i] or i == index) and (not before[i] or goes_before(entries, i, index))
    }
}

proof fn one_more_at_the_end(
  questions: [Question],
  entries: [Entry],
  before: [Bool],
  after: [Bool],
  index: Int,
) {
  require adds_last(entries, before, after, index)
  claim identical(
    reply_body(questions, entries, after, 3),
    with_record(reply_body(questions, entries, before, 3), entries[index].record),
  )
  claim every section in 0..3 {
    kept_records(entries, after, section).size
      == kept_records(entries, before, section).size + Int(section == section_of(entries[index]))
  }

  one_more_kept(entries, before, after, index, 0, entries.size)
  one_more_kept(entries, before, after, index, 1, entries.size)
  one_more_kept(entries, before, after, index, 2, entries.size)
  if section_of(entries[index]) < 1 { none_kept(entries, before, 1) }
  if section_of(entries[index]) < 2 { none_kept(entries, before, 2) }
}

proof fn one_more_kept(
  entries: [Entry],
  before: [Bool],
  after: [Bool],
  index: Int,
  section: Int,
  count: Int,
) {
  require adds_last(entries, before, after, index), 0 <= count <= entries.size
  claim kept_records(entries[..count], after, section)
    == kept_records(entries[..count], before, section)
      + if index < count and section_of(entries[index]) == section {
        [entries[index].record]
      } else {
        []
      }

  if count > 0 {
    one_more_kept(entries, before, after, index, section, count - 1)
  }
}

proof fn none_kept(entries: [Entry], is_kept: [Bool], section: Int) {
  require every i, entry in entries { section_of(entry) != section or is_kept.get(i) != true }
  claim kept_records(entries, is_kept, section) == []
}

// Once a message is over its limit, writing the rest of it can't help.
pub proof fn listing_only_adds(
  questions: [Question],
  entries: [Entry],
  indexes: [Size],
  count: Int,
) {
  require 0 <= count <= indexes.size
  claim listed_body(questions, entries, indexes[..count]).end()
    <= listed_body(questions, entries, indexes).end()
}

// Sharing names never makes the listed records take more room than they would in full.
pub proof fn listing_shrinks(questions: [Question], entries: [Entry], indexes: [Size]) {
  claim listed_body(questions, entries, indexes).end()
    <= questions_body(questions).end() + full_size_of(entries, indexes)

  if indexes.last() is some(index) {
    earlier = indexes[..indexes.size - 1]
    listing_shrinks(questions, entries, earlier)
  }
}
