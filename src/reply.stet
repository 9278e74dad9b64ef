// What a caller gives to `pack`, `pack_padded` or `pack_series`, and what it gets back.

import ./message { Header, Question, Record }

must not panic

pub type Section = answer | authority | additional

// Where a record goes, and whether the client needs it. Answers are always required. So are some
// supporting records, such as a negative reply's SOA, or a referral's NS records and their glue.
pub table Role        | section: Section | is_required: Bool {
  answer              | :answer          | true
  required_authority  | :authority       | true
  optional_authority  | :authority       | false
  required_additional | :additional      | true
  optional_additional | :additional      | false
}

pub data Entry { role: Role, record: Record }

pub data Reply {
  // Its `is_response` and `is_truncated` are ignored, since `pack` sets those.
  header: Header,
  questions: [Question],
  // The answers and the supporting records. Each section has its records in this order, and
  // earlier sets have the first call on the room. A set and its RRSIG records are kept or omitted
  // together, unless just one of the two is required.
  entries: [Entry],
}

pub data Packed {
  // The message to send.
  bytes: List<u8>,
  // The indexes of the entries that were left out, in rising order.
  omitted: List<Size>,
  // The message's truncation flag, which says that a required entry is among those.
  is_truncated: Bool,
}

pub data Series {
  // The messages to send, in order. There's at least one.
  messages: List<List<u8>>,
  // The indexes of the entries that were left out, in rising order. None of them is required.
  omitted: List<Size>,
}

pub type PackError =
  // The header, the questions and any OPT record don't fit, so there's no reply to send.
  | limit_too_small
  // The limit is over 65,535 bytes.
  | limit_too_large
  // The opcode or the response code is over 15.
  | bad_header
  // The question at this index has a name that isn't in wire form.
  | bad_question(Size)
  // The entry at this index has a name that isn't in wire form, or data that doesn't suit its type.
  | bad_entry(Size)
  // The entry at this index is required, and doesn't fit in a message with just the header, the
  // questions and any OPT record. Only `pack_series` fails with this.
  | entry_too_large(Size)
  // The block size isn't from 1 to 65,535. Only `pack_padded` fails with this.
  | bad_block_size
  // There's an OPT record, but the last entry for the additional section isn't one. Only
  // `pack_padded` fails with this.
  | misplaced_opt
  // The OPT record that would be padded already has a padding option. Only `pack_padded` fails with
  // this.
  | already_padded
