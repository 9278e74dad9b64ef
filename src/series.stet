// Packs a reply as a series of messages, each within a size limit.

import ./bundles { Bundles }
import ./contents { Contents, Draft }
import ./cutting { Cutter, Part }
import ./lineup { Lineup }
import ./listing { listed }
import ./masks { mask_of, omitted_indexes }
import ./message { Header }
import ./packing { check_limit, no_set_is_partial, no_signature_strays, pack_reply, response_flags }
import ./plain_data { is_good_question, is_good_record, is_good_reply }
import ./reading_back { packing_reads_back }
import ./reply { Entry, PackError, Reply, Series }
import ./rules {
  all_but, has_no_partial_set, is_in_optional_bundle, is_same_bundle, keeps_signatures_with_sets,
  keeps_whole_bundles, opt_only,
}
import ./series_rules { Plan, extras_and, follows_plan, holds, opts_and, size_alone }
import ./shedding { add_extras }
import ./wire_format { be16_at, has_header, suits_older_clients }
import ./writer { Limit, Writer }

must not panic

pub fn pack_messages(reply: Reply, limit: Int) -> Series fails PackError {
  claim if succeeds {
    header = Header { ..reply.header, is_response: true, is_truncated: false }
    not result.messages.is_empty() and every message in result.messages {
      message.size <= limit and has_header(message, header) and suits_older_clients(message)
    }
  }

  claim if succeeds {
    any plan: Plan { follows_plan(result, reply, limit, plan) }
  }

  claim if succeeds { omits_whole_bundles(reply.entries, result.omitted) }

  check_limit(limit)
  contents = Contents(reply)
  bundles = Bundles(reply.entries)
  lineup = Lineup(reply.entries, bundles)

  // If the OPT records don't fit alone, `pack` decides whether to refuse. It nearly always does,
  // but over 16 KB another record can make room, by bringing their names within a pointer's reach.
  prove listed(reply.entries, lineup.opts) == opt_only(reply.entries)
  if contents.write_listed(limit, lineup.opts) is none { _ = pack_reply(reply, limit) }

  flags = response_flags(reply.header, is_truncated: false)
  cutter = Cutter(contents, lineup, limit)
  if cutter.first_too_large() is some(index) { fail :entry_too_large(index) }

  write_messages(reply, cutter, bundles, flags) else fail :limit_too_small
}

// Returns none if there are no required records, and the questions and any OPT record don't fit.
fn write_messages(reply: Reply, cutter: Cutter, bundles: Bundles, flags: u16) -> Series? {
  spec entries = reply.entries
  spec order = cutter.lineup.order

  proved require cutter.contents.entries == entries and cutter.contents.asked == reply.questions
  proved require bundles.are_of(entries) and is_good_reply(reply)
  proved require every index in order { not cutter.is_too_large(index) }

  claim if size_alone(reply.questions, entries, []) <= cutter.limit { result is not none }
  claim if result is some(series) {
    not series.messages.is_empty() and every message in series.messages {
      is_sendable(message, reply.header.id, flags, cutter.limit)
    }
  }

  claim if result is some(series) {
    omits_whole_bundles(entries, series.omitted)
      and any plan: Plan { follows_plan(series, reply, cutter.limit, plan) }
  }

  var earlier = write_earlier(cutter, reply.header.id, flags)
  last = try write_last(cutter, bundles, earlier.end, reply.header.id, flags)
  spec cuts = earlier.cuts + [order.size]

  var messages = take earlier.messages
  messages.push(last.message)
  series = Series { messages, omitted: last.omitted }
  prove follows_plan(series, reply, cutter.limit, Plan { order, cuts })
  series
}

// All of the messages but the last. Their required records stop at the position `end`. For the
// proofs, `cuts` has the position at which each begins, and then that end.
data Earlier { messages: List<List<u8>>, end: Size, cuts: ProofOnly<List<Size>> }

fn write_earlier(cutter: Cutter, id: u16, flags: u16) -> Earlier {
  spec order = cutter.lineup.order

  proved require is_good_contents(cutter.contents)
  proved require every index in order { not cutter.is_too_large(index) }

  claim are_cut_at(result.messages, result.cuts, result.end, cutter)
  claim every message in result.messages { is_sendable(message, id, flags, cutter.limit) }
  claim result.end <= order.size and (order.is_empty() or rest_fits(cutter, result.end))

  var messages = List<List<u8>>(), start: Size = 0
  spec var cuts: List<Size> = [0]
  while start < cutter.lineup.order.size {
    invariant (start == 0 or start < order.size) and are_cut_at(messages, cuts, start, cutter)
    invariant every message in messages { is_sendable(message, id, flags, cutter.limit) }
    decreases order.size - start

    Part { end, writer } = cutter.next_part(start)
    if end == cutter.lineup.order.size { break }

    message = finish(writer, id, flags)
    spec is_kept = opts_and(cutter.contents.entries, order[start..end])
    proof packing_reads_back(message, cutter.contents.asked, cutter.contents.entries, is_kept)
    messages.push(message)
    spec cuts += [end]
    start = end
  }

  Earlier { messages, end: start, cuts: proof_only(cuts) }
}

// The last message, and the entries that the whole series leaves out.
data Last { message: List<u8>, omitted: List<Size> }

// Writes the required records from the position `start` on, and the optional bundles that there's
// room for. Returns none if the required ones don't fit.
fn write_last(cutter: Cutter, bundles: Bundles, start: Size, id: u16, flags: u16) -> Last? {
  spec entries = cutter.contents.entries
  spec order = cutter.lineup.order

  require start <= cutter.lineup.order.size
  proved require bundles.are_of(entries) and is_good_contents(cutter.contents)

  claim if rest_fits(cutter, start) { result is not none }
  claim if result is some(last) {
    is_kept = extras_and(entries, order[start..], last.omitted)
    holds(last.message, cutter.contents.asked, entries, is_kept)
      and is_sendable(last.message, id, flags, cutter.limit)
      and omits_whole_bundles(entries, last.omitted)
  }

  is_sent = mask_of(cutter.lineup.order[..start], cutter.contents.entries.size)
  prove needed_after(is_sent, entries) == opts_and(entries, order[start..])
  draft = try draft_unsent(cutter.contents, bundles, cutter.limit, is_sent)
  omitted = list_omitted(cutter.contents.entries, is_sent, draft.is_kept)
  spec is_in_last = extras_and(entries, order[start..], omitted)
  prove draft.is_kept == is_in_last

  message = finish(draft.into_writer(), id, flags)
  proof packing_reads_back(message, cutter.contents.asked, entries, is_in_last)
  Last { message, omitted }
}

// The copy leaves the writer's spare room behind, which would add up over many small messages.
fn finish(take writer: Writer, id: u16, flags: u16) -> List<u8> {
  copy writer.finish(id, flags)[..]
}

// Writes the entries that haven't been sent, shedding optional bundles as `pack` does. The bundles
// are those of the whole reply, since what's left of one may not show that it's required, or spare.
// Returns none if the required records don't fit.
fn draft_unsent(contents: Contents, bundles: Bundles, limit: Limit, is_sent: [Bool]) -> Draft? {
  spec entries = contents.entries

  require is_sent.size == contents.entries.size
  proved require bundles.are_of(entries)
  proved require every i, entry in entries {
    not (is_sent[i] and is_in_optional_bundle(entry, entries))
  }

  claim if contents.fits(needed_after(is_sent, entries), limit) { result is not none }
  claim if result is some(draft) {
    draft.writer.bytes.size <= limit
      and contents.is_source_of(draft)
      and completes(entries, is_sent, draft.is_kept)
  }

  if contents.write(limit, is_sent.map(sent => not sent)) is some(whole) { return whole }

  is_needed =
    List.filled_by(is_sent.size, i => not is_sent[i] and bundles.need_at(i) is not :optional)
  add_extras(contents, bundles, limit, :optional, try contents.write(limit, is_needed))
}

fn list_omitted(entries: [Entry], is_sent: [Bool], is_in_last: [Bool]) -> List<Size> {
  require is_sent.size == is_in_last.size == entries.size
  proved require completes(entries, is_sent, is_in_last)
  claim omits_whole_bundles(entries, result)
  claim every i in 0..entries.size { result.has(i) == not (is_sent[i] or is_in_last[i]) }

  is_kept = List.filled_by(entries.size, i => is_sent[i] or is_in_last[i])
  omitted = omitted_indexes(is_kept)
  prove all_but(omitted, entries) == is_kept
  proof no_set_is_partial(entries, is_kept)
  proof no_signature_strays(entries, is_kept)
  omitted
}

// The rest of this file is only for the proofs.

spec fn is_good_contents(contents: Contents) -> Bool {
  contents.asked.all(question => is_good_question(question))
    and contents.entries.all(entry => is_good_record(entry.record))
}

// Whether the cuts are fair and go from 0 to `end`, and each message has the records between two.
spec fn are_cut_at(messages: [List<u8>], cuts: [Size], end: Size, cutter: Cutter) -> Bool {
  (entries, order) = (cutter.contents.entries, cutter.lineup.order)
  cuts.size == messages.size + 1
    and cuts[0] == 0
    and cuts[messages.size] == end
    and cutter.may_cut_at(end)
    and every m, message in messages {
      cuts[m] <= cuts[m + 1] <= order.size
        and cutter.may_cut_at(cuts[m])
        and holds(
          message,
          cutter.contents.asked,
          entries,
          opts_and(entries, order[cuts[m]..cuts[m + 1]]),
        )
    }
}

// Whether the required records from this position on fit in one message.
spec fn rest_fits(cutter: Cutter, start: Size) -> Bool {
  order = cutter.lineup.order
  start <= order.size
    and size_alone(cutter.contents.asked, cutter.contents.entries, order[start..]) <= cutter.limit
}

spec fn is_sendable(message: [u8], id: u16, flags: u16, limit: Int) -> Bool {
  message.size <= limit
    and be16_at(message, 0) == id
    and be16_at(message, 2) == flags
    and suits_older_clients(message)
}

// Says for each entry whether it's an OPT record, or required and not yet sent.
spec fn needed_after(is_sent: [Bool], entries: [Entry]) -> List<Bool> {
  range_list(0, entries.size)
    .map(i => is_sent.get(i) == false and not is_in_optional_bundle(entries[i], entries))
}

// Whether the last message has all that's needed and wasn't sent, and whole optional bundles.
spec fn completes(entries: [Entry], is_sent: [Bool], is_in_last: [Bool]) -> Bool {
  is_sent.size == is_in_last.size == entries.size and every i, entry in entries {
    if is_in_optional_bundle(entry, entries) {
      not is_sent[i] and every j, other in entries {
        if is_same_bundle(entry, other, entries) { is_in_last[i] == is_in_last[j] }
      }
    } else {
      is_in_last[i] != is_sent[i]
    }
  }
}

spec fn omits_whole_bundles(entries: [Entry], omitted: [Size]) -> Bool {
  is_kept = all_but(omitted, entries)
  omitted.all(i => i < entries.size and is_in_optional_bundle(entries[i], entries))
    and has_no_partial_set(entries, is_kept)
    and keeps_whole_bundles(entries, is_kept)
    and keeps_signatures_with_sets(entries, is_kept)
    and every i in 1..omitted.size { omitted[i - 1] < omitted[i] }
}
