// The parts of a DNS message (RFC 1035, section 4), as callers see them.
//
// A name is in wire form, with no pointers: each label comes after its length, and a zero ends it.
// So www.example is the bytes "\3www\7example\0".

must not panic

pub const header_size = 12
export const max_message_size = 65535

// A name's size counts each label's length byte, and the zero at the end.
export const max_name_size = 255
pub const max_label_size = 63

pub data Header {
  id: u16,
  // QR
  is_response: Bool = false,
  // From 0 to 15. An ordinary query's is 0.
  opcode: u8 = 0,
  // AA
  is_authoritative: Bool = false,
  // TC
  is_truncated: Bool = false,
  // RD
  recursion_desired: Bool = false,
  // RA
  recursion_available: Bool = false,
  // AD
  authentic_data: Bool = false,
  // CD
  checking_disabled: Bool = false,
  // From 0 to 15. A larger code's high bits go in an OPT record.
  response_code: u8 = 0,
}

pub data Question { name: List<u8>, type_code: u16, class_code: u16 }

// The names inside `data`, such as an MX record's host, have no pointers either. But the data of
// A6, IPSECKEY, HIP, AMTRELAY and unknown types is passed on as it is, so check a name there.
pub data Record { name: List<u8>, type_code: u16, class_code: u16, ttl: u32, data: List<u8> }

pub data Message {
  header: Header,
  questions: List<Question>,
  answers: List<Record>,
  authority: List<Record>,
  additional: List<Record>,
}

// Takes a header's second 16 bits apart. The reserved bit is ignored.
pub fn Header.from_flags(id: u16, flags: u16) -> Header {
  Header {
    id,
    is_response: flags & 0x8000 != 0,
    opcode: u8((flags >> 11) & 0xf),
    is_authoritative: flags & 0x0400 != 0,
    is_truncated: flags & 0x0200 != 0,
    recursion_desired: flags & 0x0100 != 0,
    recursion_available: flags & 0x0080 != 0,
    authentic_data: flags & 0x0020 != 0,
    checking_disabled: flags & 0x0010 != 0,
    response_code: u8(flags & 0xf),
  }
}

// Returns a header's second 16 bits, or none if one of its codes doesn't fit in four.
pub fn Header.flags(self) -> u16? {
  if @opcode > 15 or @response_code > 15 { return none }

  u16(
    0x8000 * Int(@is_response)
      + 0x0800 * Int(@opcode)
      + 0x0400 * Int(@is_authoritative)
      + 0x0200 * Int(@is_truncated)
      + 0x0100 * Int(@recursion_desired)
      + 0x0080 * Int(@recursion_available)
      + 0x0020 * Int(@authentic_data)
      + 0x0010 * Int(@checking_disabled)
      + Int(@response_code)
  )
}
