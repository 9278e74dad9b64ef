// The terms that `pack_padded`'s claims use. They share no code with what they judge.

import ./message { Record }
import ./reply { Entry }
import ./rules { is_opt, section_of }
import ./wire_format { be16_at }

// Whether this entry is an OPT record, and the last one for the additional section.
pub spec fn is_final_opt(entries: [Entry], index: Int) -> Bool {
  0 <= index < entries.size
    and is_opt(entries[index])
    and section_of(entries[index]) == 2
    and every later in index + 1..entries.size { section_of(entries[later]) != 2 }
}

pub spec fn has_opt(entries: [Entry]) -> Bool {
  any entry in entries { is_opt(entry) }
}

pub spec fn has_misplaced_opt(entries: [Entry]) -> Bool {
  has_opt(entries) and every i in 0..entries.size { not is_final_opt(entries, i) }
}

// Whether the record to be padded has a padding option of its own.
pub spec fn is_already_padded(entries: [Entry]) -> Bool {
  any i, entry in entries {
    is_final_opt(entries, i) and has_padding_option(entry.record.data)
  }
}

// OPT data is a run of options, each a code, a count and that many bytes. One that's cut short
// doesn't count.
pub spec fn has_padding_option(data: [u8]) -> Bool {
  end = 4 + be16_at(data, 2)
  end <= data.size and (be16_at(data, 0) == 12 or has_padding_option(data[end..]))
}

// The option that has so many zeros.
pub spec fn padding_option(count: Int) -> List<u8> {
  big_endian_bytes(12, 2) + big_endian_bytes(count, 2) + range_list(0, count).map(_ => u8(0))
}

// The entries, with that option after the final OPT record's data.
pub spec fn with_padding(entries: [Entry], count: Int) -> List<Entry> {
  range_list(0, entries.size).map(i => {
    entry = entries[i]
    data = entry.record.data + padding_option(count)

    // A Record's data needs some bound, and what's in a message never passes this one.
    if not is_final_opt(entries, i) or data.size > 65535 { return entry }
    Entry { ..entry, record: Record { ..entry.record, data } }
  })
}
