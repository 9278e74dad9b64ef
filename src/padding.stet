// Pads a packed reply to a multiple of a block size, or to its limit (RFC 7830).

import ./message { max_message_size }
import ./padding_reads_back { with_more_data }
import ./padding_rules {
  has_misplaced_opt, has_opt, has_padding_option, is_final_opt, padding_option,
}
import ./reply { Entry, PackError }
import ./bundles { opt_type }
import ./writer { Limit }

must not panic

const padding_code = 12

// An option begins with its code and its count.
const option_head_size = 4

// Pads the message that `pack` made of these entries, if it has an OPT record and there's room.
pub fn pad(edit message: List<u8>, entries: [Entry], limit: Limit, block_size: Int)
    fails PackError {
  proved require message.size <= limit and every i, entry in entries {
    if is_final_opt(entries, i) { entry.record.data.size + 2 <= message.size }
  }

  if not 1 <= block_size <= max_message_size { fail :bad_block_size }
  index = opt_to_pad(entries) else return
  data = entries[index].record.data
  if has_padding(data) { fail :already_padded }

  // The limit outranks the padding, and no record is shed to make room for it.
  least_size = message.size + option_head_size
  if least_size > limit { return }

  count = min(least_size.round_up(block_size), limit) - least_size
  add_option(edit message, data.size, count)
}

// Returns the index of the entry to pad, or none if no entry is an OPT record.
fn opt_to_pad(entries: [Entry]) -> Size? fails PackError {
  claim if has_misplaced_opt(entries) { fails :misplaced_opt } else { succeeds }
  claim if succeeds {
    if result is some(index) { is_final_opt(entries, index) } else { not has_opt(entries) }
  }

  last = entries.find_last_where(entry => entry.role.section is :additional)
  if last is some(index) and entries[index].record.type_code == opt_type { return index }
  if entries.any(entry => entry.record.type_code == opt_type) { fail :misplaced_opt }
  none
}

// Whether one of the whole options in an OPT record's data is padding. A message may have only one
// (RFC 7830, 3).
fn has_padding(data: [u8]) -> Bool {
  claim result == has_padding_option(data)

  var rest = data
  while rest.size >= option_head_size {
    size = option_head_size + Int(rest.load_be16(2))
    if size > rest.size { return false }
    if rest.load_be16(0) == padding_code { return true }
    rest = rest[size..]
  }

  false
}

// The OPT record is never shed, and its data is written as it was given, so that data ends the
// message. Adding to it moves no name that a pointer leads to.
fn add_option(edit message: List<u8>, data_size: Size, count: Size) {
  proved require data_size + 2 <= message.size and message.size + 4 + count <= 65535
  claim message == with_more_data(old message, data_size, padding_option(count))

  message.store_be16(message.size - data_size - 2, u16(data_size + option_head_size + count))
  message.put_be16(padding_code)
  message.put_be16(u16(count))
  message.grow_by(count, 0)
}
