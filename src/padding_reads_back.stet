// Proves that adding an option to the end of a message gives just what the plain packer would have
// written, if the option had been in the OPT record's data.

import ./message { Question, Record }
import ./padding_rules { is_final_opt, padding_option, with_padding }
import ./plain_data { is_good_question, is_good_record }
import ./plain_packer { Piece, is_packing_of, reply_body, with_record, with_records }
import ./reading_back { packing_reads_back }
import ./reply { Entry }
import ./rules { kept_records, reads_back, section_of }
import ./wire_format { suits_older_clients }

pub spec fn final_opt(entries: [Entry]) -> Int? {
  range_list(0, entries.size).find_where(i => is_final_opt(entries, i))
}

// Some bytes that end with a record's data, once that data has been added to.
pub spec fn with_more_data(bytes: [u8], data_size: Int, more: [u8]) -> List<u8> {
  require 0 <= data_size <= bytes.size - 2

  start = bytes.size - data_size
  bytes[..start - 2] + big_endian_bytes(data_size + more.size, 2) + bytes[start..] + more
}

// All of a message's body that comes before this entry of the additional section.
spec fn body_before(questions: [Question], entries: [Entry], is_kept: [Bool], index: Int) -> Piece {
  require 0 <= index <= entries.size

  earlier = kept_records(entries[..index], is_kept, 2)
  with_records(reply_body(questions, entries, is_kept, 2), earlier)
}

proof fn opt_ends_section(entries: [Entry], is_kept: [Bool], index: Int) {
  require is_final_opt(entries, index), is_kept.get(index) == true
  claim kept_records(entries, is_kept, 2)
    == kept_records(entries[..index], is_kept, 2) + [entries[index].record]

  if index < entries.size - 1 {
    opt_ends_section(entries[..entries.size - 1], is_kept, index)
  }
}

proof fn opt_ends_body(questions: [Question], entries: [Entry], is_kept: [Bool], index: Int) {
  require is_final_opt(entries, index), is_kept.get(index) == true
  claim reply_body(questions, entries, is_kept, 3).bytes
    == with_record(body_before(questions, entries, is_kept, index), entries[index].record).bytes

  opt_ends_section(entries, is_kept, index)
}

// A message has a header, and that record's data after two bytes for its size.
pub proof fn message_holds_opt(
  bytes: [u8],
  questions: [Question],
  entries: [Entry],
  is_kept: [Bool],
  index: Int,
) {
  require is_packing_of(bytes, questions, entries, is_kept)
  require is_final_opt(entries, index), is_kept.get(index) == true
  claim 14 + entries[index].record.data.size <= bytes.size

  opt_ends_body(questions, entries, is_kept, index)
}

proof fn opt_data_comes_last(body: Piece, opt: Record, longer: Record, more: [u8]) {
  require opt.type_code == 41, longer.data == opt.data + more
  require opt == Record { ..longer, data: opt.data }
  claim with_record(body, opt).bytes.size >= opt.data.size + 2
    and with_record(body, longer).bytes
      == with_more_data(with_record(body, opt).bytes, opt.data.size, more)
}

proof fn section_is_unchanged(before: [Entry], after: [Entry], is_kept: [Bool], section: Int) {
  require before.size == after.size
  require every i, entry in before {
    entry == after[i] or (section_of(entry) != section and section_of(after[i]) != section)
  }

  claim kept_records(before, is_kept, section) == kept_records(after, is_kept, section)

  last = before.size - 1
  if last >= 0 {
    section_is_unchanged(before[..last], after[..last], is_kept, section)
  }
}

proof fn padding_extends_body(
  questions: [Question],
  entries: [Entry],
  is_kept: [Bool],
  index: Int,
  count: Int,
) {
  require is_final_opt(entries, index), is_kept.get(index) == true

  spec opt = entries[index].record
  spec padded = with_padding(entries, count)
  spec body = reply_body(questions, entries, is_kept, 3).bytes

  require 0 <= count, opt.data.size + 4 + count <= 65535

  claim body.size >= opt.data.size + 2
    and reply_body(questions, padded, is_kept, 3).bytes
      == with_more_data(body, opt.data.size, padding_option(count))

  // All that comes before the OPT record is the same.
  section_is_unchanged(entries, padded, is_kept, 0)
  section_is_unchanged(entries, padded, is_kept, 1)
  section_is_unchanged(entries[..index], padded[..index], is_kept, 2)
  earlier = body_before(questions, entries, is_kept, index)
  prove identical(body_before(questions, padded, is_kept, index), earlier)

  opt_ends_body(questions, entries, is_kept, index)
  opt_ends_body(questions, padded, is_kept, index)
  opt_data_comes_last(earlier, opt, padded[index].record, padding_option(count))
}

pub proof fn padding_reads_back(
  before: [u8],
  after: [u8],
  questions: [Question],
  entries: [Entry],
  is_kept: [Bool],
  index: Int,
) {
  spec count = after.size - before.size - 4
  spec padded = with_padding(entries, count)

  require is_packing_of(before, questions, entries, is_kept)
  require every question in questions { is_good_question(question) }
  require every entry in entries { is_good_record(entry.record) }
  require is_final_opt(entries, index), is_kept.get(index) == true
  require count >= 0, after.size <= 65535, 14 + entries[index].record.data.size <= before.size
  require after == with_more_data(before, entries[index].record.data.size, padding_option(count))

  claim reads_back(after, questions, padded, is_kept) and suits_older_clients(after)

  padding_extends_body(questions, entries, is_kept, index, count)
  section_is_unchanged(entries, padded, is_kept, 0)
  section_is_unchanged(entries, padded, is_kept, 1)
  section_is_unchanged(entries[..index], padded[..index], is_kept, 2)
  opt_ends_section(entries, is_kept, index)
  opt_ends_section(padded, is_kept, index)
  packing_reads_back(after, questions, padded, is_kept)
}
