// Packs a reply as a series of messages, each within a size limit.

import ./contents { Contents, Draft }
import ./cutting { Cutter }
import ./lineup { Lineup }
import ./message { Header, header_size, max_message_size }
import ./packing { omitted_indexes, pack_reply }
import ./reply { PackError, Reply, Series }
import ./sets { Sets }
import ./shedding { add_extras }
import ./writer { Limit }

must not panic

pub fn pack_messages(reply: Reply, limit: Int) -> Series fails PackError {
  if limit < header_size { fail :limit_too_small }
  if limit > max_message_size { fail :limit_too_large }
  contents = Contents(reply)
  sets = Sets(reply.entries)
  lineup = Lineup(reply.entries, sets)

  // `pack` nearly always refuses this. But over 16 KB, other records can shorten OPT records'
  // names.
  if contents.write_listed(limit, lineup.opts) is none { _ = pack_reply(reply, limit) }

  header = Header { ..reply.header, is_response: true, is_truncated: false }
  flags = header.flags() else fail :bad_header
  cutter = Cutter(contents, lineup, limit)
  if cutter.first_too_large() is some(index) { fail :entry_too_large(index) }

  var messages = List<List<u8>>(), start: Size = 0
  while start < lineup.order.size {
    part = cutter.next_part(start)
    if part.end == lineup.order.size { break }
    start = part.end

    // The copy leaves the writer's spare room behind, which adds up over many small messages.
    messages.push(copy part.writer.finish(header.id, flags)[..])
  }

  var is_sent = List.filled(reply.entries.size, false)
  for index in lineup.order[..start] { is_sent[index] = true }
  last = last_message(contents, sets, limit, is_sent) else fail :limit_too_small
  omitted = omitted_indexes(List.filled_by(is_sent.size, i => is_sent[i] or last.is_kept[i]))
  messages.push(last.into_writer().finish(header.id, flags))
  Series { messages, omitted }
}

// Writes the entries that haven't been sent, shedding optional sets as `pack` does. The sets are
// those of the whole reply, since what's left of one may not show that it's required, or spare.
// Returns none if the required records don't fit.
fn last_message(contents: Contents, sets: Sets, limit: Limit, is_sent: [Bool]) -> Draft? {
  if contents.write(limit, is_sent.map(sent => not sent)) is some(whole) { return whole }

  is_needed = List.filled_by(is_sent.size, i => not is_sent[i] and sets.need_at(i) is not :optional)
  add_extras(contents, sets, limit, :optional, try contents.write(limit, is_needed))
}
