// The terms that `pack_padded`'s claims use. They share no code with what they judge.

import ./message { Record }
import ./reply { Entry }
import ./rules { is_opt, section_of }

// Whether this entry is an OPT record, and the last one for the additional section.
pub spec fn is_final_opt(entries: [Entry], index: Int) -> Bool {
  0 <= index < entries.size
    and is_opt(entries[index])
    and section_of(entries[index]) == 2
    and every later in index + 1..entries.size { section_of(entries[later]) != 2 }
}

pub spec fn has_opt(entries: [Entry]) -> Bool {
  any entry in entries { is_opt(entry) }
}

pub spec fn has_misplaced_opt(entries: [Entry]) -> Bool {
  has_opt(entries) and every i in 0..entries.size { not is_final_opt(entries, i) }
}

// The option that has so many zeros.
pub spec fn padding_option(count: Int) -> List<u8> {
  big_endian_bytes(12, 2) + big_endian_bytes(count, 2) + range_list(0, count).map(_ => u8(0))
}

// The entries, with that option after the final OPT record's data.
pub spec fn with_padding(entries: [Entry], count: Int) -> List<Entry> {
  range_list(0, entries.size).map(i => {
    entry = entries[i]
    data = entry.record.data + padding_option(count)

    // A Record's data needs some bound, and what's in a message never passes this one.
    if not is_final_opt(entries, i) or data.size > 65535 { return entry }
    Entry { ..entry, record: Record { ..entry.record, data } }
  })
}
