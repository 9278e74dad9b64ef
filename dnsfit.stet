// Decodes DNS messages, and packs replies into a size limit.

import ./src/decoding
import ./src/input { Malformed }
import ./src/message { Header, Message }
import ./src/name { Name }
import ./src/name_text
import ./src/packing
import ./src/padding
import ./src/padding_reads_back { final_opt, message_holds_opt, padding_reads_back }
import ./src/padding_rules { has_misplaced_opt, has_opt, is_already_padded, with_padding }
import ./src/plain_data { is_good_reply }
import ./src/plain_packer { is_packing_of, packed_size }
import ./src/pointers { has_no_bad_pointer, well_formed_has_no_bad_pointer }
import ./src/reply { PackError, Packed, Reply, Series }
import ./src/rules {
  all_but, has_no_partial_set, has_truncation_flag, is_in_optional_bundle, is_opt, is_required,
  keeps_signatures_with_sets, keeps_whole_bundles, kept_records, opt_only, reads_back,
  required_only, unshared_size,
}
import ./src/series
import ./src/series_rules { Plan, follows_plan, has_too_large, is_first_too_large }
import ./src/sharing_saves { sharing_saves }
import ./src/wire_format {
  has_header, has_questions, has_records, is_well_formed, suits_older_clients,
}

// A panic would end the server that calls this.
must not panic

// Turns a datagram into its questions and records. The result doesn't refer to the datagram.
export fn decode(datagram: [u8]) -> Message fails Malformed {
  // It accepts just the messages that the format allows, and gives just what they hold.
  claim succeeds == is_well_formed(datagram)
  claim if succeeds {
    has_header(datagram, result.header)
      and has_questions(datagram, result.questions)
      and has_records(datagram, 0, result.answers)
      and has_records(datagram, 1, result.authority)
      and has_records(datagram, 2, result.additional)
  }

  // It refuses a message that has a pointer which loops or points forward, in any of its names.
  claim if not has_no_bad_pointer(datagram) { fails }

  claim terminates

  proof well_formed_has_no_bad_pointer(datagram)
  decoding.read_message(datagram)
}

// Reads just the header, so that a server can reply to a message that `decode` refused. Returns
// none if the datagram is too short to have one.
export fn decode_header(datagram: [u8]) -> Header? {
  claim (result is none) == (datagram.size < 12)
  claim if result is some(header) { has_header(datagram, header) }
  claim terminates

  decoding.read_header(datagram)
}

// Packs a reply into at most `limit` bytes, leaving out whole sets if it has to. Optional sets go
// first, and the reply is marked as truncated if a required one goes too. An OPT record always
// stays.
export fn pack(reply: Reply, limit: Int) -> Packed fails PackError {
  spec entries = reply.entries

  // A reply never exceeds its limit.
  claim if succeeds { result.bytes.size <= limit }

  // It has the caller's header, but for the two flags that are set here.
  claim if succeeds {
    has_header(result.bytes, Header {
      ..reply.header,
      is_response: true,
      is_truncated: result.is_truncated,
    })
  }

  // The rest is what a plain packer makes of the questions and the entries that aren't omitted.
  claim if succeeds {
    is_packing_of(result.bytes, reply.questions, entries, all_but(result.omitted, entries))
  }

  // A client finds just those questions and entries. So where the claims below speak of what's
  // omitted, they're about what a client gets.
  claim if succeeds {
    reads_back(result.bytes, reply.questions, entries, all_but(result.omitted, entries))
  }

  // No pointer is written in the data of a type that a client may not know.
  claim if succeeds { suits_older_clients(result.bytes) }

  // The omitted entries are listed once each, in rising order.
  claim if succeeds { result.omitted.all(i => i < entries.size) }
  claim if succeeds {
    every i in 1..result.omitted.size { result.omitted[i - 1] < result.omitted[i] }
  }

  // A reply that has one record of a set has every record of it.
  claim if succeeds {
    has_no_partial_set(entries, all_but(result.omitted, entries))
  }

  // A bundle's entries are omitted together. A set is one bundle, and any spare copies are another.
  // Signatures join either if both are required or both are optional, as spare copies are.
  claim if succeeds {
    keeps_whole_bundles(entries, all_but(result.omitted, entries))
  }

  // A reply never holds a set without its signatures, or those without the set, unless just one of
  // the two is required.
  claim if succeeds {
    keeps_signatures_with_sets(entries, all_but(result.omitted, entries))
  }

  // The truncation flag is set exactly when required records were omitted.
  claim if succeeds {
    has_truncation_flag(result.bytes) == result.omitted.any(i => is_required(entries[i]))
      and result.is_truncated == has_truncation_flag(result.bytes)
  }

  // Optional bundles are shed first, so a truncated reply has none. An OPT record is never shed.
  claim if succeeds and result.is_truncated {
    every i in 0..entries.size {
      if is_in_optional_bundle(entries[i], entries) { result.omitted.has(i) }
    }
  }

  claim if succeeds {
    every i in result.omitted { not is_opt(entries[i]) }
  }

  // It's only truncated if the required sets and any OPT record don't fit, without spare copies.
  claim if succeeds and packed_size(reply.questions, entries, required_only(entries)) <= limit {
    not result.is_truncated
  }

  // So, without trusting the plain packer, it's never truncated if they'd fit with no name shared.
  claim if succeeds and unshared_size(reply.questions, entries, required_only(entries)) <= limit {
    not result.is_truncated
  }

  // It omits nothing if everything fits.
  claim if succeeds and packed_size(reply.questions, entries, all_but([], entries)) <= limit {
    result.omitted.is_empty()
  }

  // It refuses a bad header, question or entry. Otherwise there's a reply whenever the questions
  // and any OPT record fit.
  claim if succeeds { is_good_reply(reply) }
  claim if is_good_reply(reply)
      and packed_size(reply.questions, entries, opt_only(entries)) <= limit <= 65535 {
    succeeds
  }

  claim terminates

  proof sharing_saves(reply.questions, entries, required_only(entries))
  packing.pack_reply(reply, limit)
}

// `decode` accepts every reply, and gives back all that wasn't omitted.
pub proof fn decode_undoes_pack(reply: Reply, limit: Int) {
  claim if pack(reply, limit) returns packed {
    message = decode(packed.bytes)
    is_kept = all_but(packed.omitted, reply.entries)
    message.header
        == Header { ..reply.header, is_response: true, is_truncated: packed.is_truncated }
      and message.questions == reply.questions
      and message.answers == kept_records(reply.entries, is_kept, 0)
      and message.authority == kept_records(reply.entries, is_kept, 1)
      and message.additional == kept_records(reply.entries, is_kept, 2)
  }
}

// Packs a reply as `pack` does, and pads its OPT record so that the message's size is a multiple of
// `block_size`, or is `limit` if the next multiple would pass that. That record has to be the last
// entry for the additional section, and have no padding of its own. A reply is left unpadded if it
// has no OPT record, or fewer than four bytes to spare.
export fn pack_padded(reply: Reply, limit: Int, block_size: Int) -> Packed fails PackError {
  spec entries = reply.entries

  // A reply never exceeds its limit.
  claim if succeeds { result.bytes.size <= limit }

  // It omits just what `pack` does, and has the same header.
  claim if succeeds {
    pack(reply, limit) returns plain
      and result.omitted == plain.omitted
      and result.is_truncated == plain.is_truncated
      and result.bytes[..12] == plain.bytes[..12]
  }

  // If there's an OPT record and four bytes to spare, an onlooker sees whole blocks or the limit.
  claim if succeeds and pack(reply, limit) returns plain {
    if has_opt(entries) and plain.bytes.size + 4 <= limit {
      result.bytes.size % block_size == 0 or result.bytes.size == limit
    }
  }

  // Such a reply gains an option with less than a block of zeros, so it stops at the first of those
  // sizes that can hold one. Any other reply is just what `pack` gives.
  claim if succeeds and pack(reply, limit) returns plain {
    if has_opt(entries) and plain.bytes.size + 4 <= limit {
      0 <= result.bytes.size - plain.bytes.size - 4 < block_size
    } else {
      result == plain
    }
  }

  // A client finds just what it would in `pack`'s message, but for the padding option. No pointer
  // is written in the data of a type that it may not know.
  claim if succeeds and pack(reply, limit) returns plain and result != plain {
    padded = with_padding(entries, result.bytes.size - plain.bytes.size - 4)
    reads_back(result.bytes, reply.questions, padded, all_but(plain.omitted, entries))
      and suits_older_clients(result.bytes)
  }

  // A padding option is never added to an OPT record that has one.
  claim if is_already_padded(entries) { fails }

  // It refuses what `pack` does, then a bad block size, then a misplaced OPT record, then one
  // that's already padded, and no more.
  claim if pack(reply, limit) fails reason { fails own and own == reason }
  claim if pack(reply, limit) returns _ {
    if not 1 <= block_size <= 65535 {
      fails :bad_block_size
    } else if has_misplaced_opt(entries) {
      fails :misplaced_opt
    } else if is_already_padded(entries) {
      fails :already_padded
    } else {
      succeeds
    }
  }

  claim terminates

  var packed = pack(reply, limit)
  spec before = packed.bytes
  spec is_kept = all_but(packed.omitted, entries)
  proof if final_opt(entries) is some(index) {
    message_holds_opt(before, reply.questions, entries, is_kept, index)
  }

  padding.pad(edit packed.bytes, reply.entries, limit, block_size)
  proof if final_opt(entries) is some(index) and packed.bytes != before {
    padding_reads_back(before, packed.bytes, reply.questions, entries, is_kept, index)
  }

  packed
}

// Packs a reply as a series of messages, as for a zone transfer. Each has at most `limit` bytes,
// and the header, the questions and any OPT record. The required records go out by section, in the
// order given. Optional sets only take the room that's left in the last message.
export fn pack_series(reply: Reply, limit: Int) -> Series fails PackError {
  spec entries = reply.entries

  // There's at least one message. Each is within the limit and has the caller's header, but that
  // it's a response and isn't truncated. None has a pointer in data that a client may not know.
  claim if succeeds {
    header = Header { ..reply.header, is_response: true, is_truncated: false }
    not result.messages.is_empty() and every message in result.messages {
      message.size <= limit and has_header(message, header) and suits_older_clients(message)
    }
  }

  // Each message can be read alone, and has the questions, any OPT record and the next stretch of
  // the required records. So a client gets each of those once, unchanged and in order. No group is
  // split that would fit in a message of its own. The last also has the optional sets that aren't
  // omitted.
  claim if succeeds {
    any plan: Plan { follows_plan(result, reply, limit, plan) }
  }

  // Only optional sets and spare copies are omitted, and they're listed once each, in rising order.
  claim if succeeds {
    every i in result.omitted {
      i < entries.size and is_in_optional_bundle(entries[i], entries)
    }
  }

  claim if succeeds {
    every i in 1..result.omitted.size { result.omitted[i - 1] < result.omitted[i] }
  }

  // The series as a whole keeps a reply's rules for sets and their signatures.
  claim if succeeds {
    is_kept = all_but(result.omitted, entries)
    has_no_partial_set(entries, is_kept)
      and keeps_whole_bundles(entries, is_kept)
      and keeps_signatures_with_sets(entries, is_kept)
  }

  // It refuses a bad header, question or entry, and a required record that can't fit by itself.
  // Otherwise there's a series whenever the questions and any OPT record fit.
  claim if succeeds { is_good_reply(reply) and not has_too_large(reply, limit) }
  claim if is_good_reply(reply)
      and packed_size(reply.questions, entries, opt_only(entries)) <= limit <= 65535 {
    if has_too_large(reply, limit) { fails :entry_too_large(_) } else { succeeds }
  }

  // The record that it names is the first to go out of those that can't fit.
  claim if fails :entry_too_large(index) { is_first_too_large(reply, index, limit) }

  claim terminates

  series.pack_messages(reply, limit)
}

// Returns the wire form of a name such as "www.example", which may have a zone file's escapes.
// Returns none if it has an empty label, a bad escape, or is too long.
export fn parse_name(text: [u8]) -> List<u8>? {
  claim terminates

  name_text.parse(text)
}

// Returns a name as printable ASCII that ends with a dot, or none if it isn't in wire form.
export fn format_name(name: [u8]) -> Text? {
  claim terminates

  name_text.format(try Name.of(name))
}
