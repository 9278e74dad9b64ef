// Packs a reply into a size limit.

import ./contents { Contents }
import ./masks { omitted_indexes }
import ./message { Header, header_size, max_message_size }
import ./reading_back { packing_reads_back }
import ./reply { Entry, PackError, Packed, Reply }
import ./rules {
  all_but, has_no_partial_set, keeps_signatures_with_sets, keeps_whole_bundles, reads_back,
  sheds_in_order,
}
import ./shedding { shed }
import ./wire_format { suits_older_clients }

must not panic

pub fn pack_reply(reply: Reply, limit: Int) -> Packed fails PackError {
  claim if succeeds {
    is_kept = all_but(result.omitted, reply.entries)
    reads_back(result.bytes, reply.questions, reply.entries, is_kept)
      and suits_older_clients(result.bytes)
      and keeps_whole_bundles(reply.entries, is_kept)
      and has_no_partial_set(reply.entries, is_kept)
      and keeps_signatures_with_sets(reply.entries, is_kept)
  }

  check_limit(limit)
  contents = Contents(reply)

  // Most replies fit, and never need to be sorted into bundles.
  prove all_but([], reply.entries) == List.filled(reply.entries.size, true)
  whole = contents.write(limit, List.filled(reply.entries.size, true))
  draft = whole else shed(contents, limit) else fail :limit_too_small

  omitted = omitted_indexes(draft.is_kept)
  prove all_but(omitted, reply.entries) == draft.is_kept
  proof no_set_is_partial(reply.entries, all_but(omitted, reply.entries))
  proof no_signature_strays(reply.entries, all_but(omitted, reply.entries))
  is_truncated = omitted.any(index => reply.entries[index].role.is_required)
  flags = response_flags(reply.header, is_truncated)
  bytes = draft.into_writer().finish(reply.header.id, flags)
  proof packing_reads_back(bytes, reply.questions, reply.entries, all_but(omitted, reply.entries))
  Packed { bytes, omitted, is_truncated }
}

pub fn check_limit(limit: Int) fails PackError {
  claim succeeds == (header_size <= limit <= max_message_size)

  if limit < header_size { fail :limit_too_small }
  if limit > max_message_size { fail :limit_too_large }
}

// Returns the second 16 bits of a response that has the caller's header.
pub fn response_flags(header: Header, is_truncated: Bool) -> u16 fails PackError {
  Header { ..header, is_response: true, is_truncated }.flags() else fail :bad_header
}

// Spare copies are shed first, so they never stay without the rest of their set.
pub proof fn no_set_is_partial(entries: [Entry], is_kept: [Bool]) {
  require keeps_whole_bundles(entries, is_kept), sheds_in_order(entries, is_kept)
  claim has_no_partial_set(entries, is_kept)
}

// Nor do they stay without the signatures of that set, or without the set that they sign.
pub proof fn no_signature_strays(entries: [Entry], is_kept: [Bool]) {
  require keeps_whole_bundles(entries, is_kept), sheds_in_order(entries, is_kept)
  claim keeps_signatures_with_sets(entries, is_kept)
}
