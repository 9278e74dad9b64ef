// Says where the names are in each type of record's data. Other data is never looked into.

import ./wire_format { head_size, is_tail_size, name_count, string_end }

must not panic

// How the names in a type's data are written, and compared with those of another record.
//
// Every client follows pointers in the types of RFC 1035, but a later type is just bytes to a
// client that doesn't know it. So we read pointers there and don't write them (RFC 3597, 4).
pub table NameKind | is_compressible: Bool | ignores_case: Bool {
  rfc_1035         | true                  | true
  caseless         | false                 | true
  exact            | false                 | false
}

// The data has some fixed fields, then some strings, then one or two names, and then its tail.
pub data Layout {
  names: NameKind,
  fixed_size: u8 = 0,
  string_count: u8 = 0,
  has_two_names: Bool = false,
  // It's none if the tail may have any size.
  tail_size: u8? = 0,
}

// Returns none for data that has no names. Every record comes through here, so this and the table
// are inline. A call would add about 3% to the work of packing a small reply.
pub inline fn layout_of(type_code: u16, class_code: u16, data: [u8]) -> Layout? {
  claim (result is none) == (name_count(type_code, class_code, data.size) == 0)
  claim if result is some(layout) {
    layout.has_two_names == (name_count(type_code, class_code, data.size) == 2)
      and layout.names.is_compressible == (type_code <= 16)
      and layout.is_for(type_code, data)
  }

  // An update names a whole set by an empty record of the class NONE or ANY (RFC 2136, 2.4).
  if data.is_empty() and class_code is 254 | 255 { none } else { layout_of_type(type_code) }
}

// Whether this type has names that are compared without regard to ASCII case.
pub fn ignores_case(type_code: u16) -> Bool {
  layout_of_type(type_code) is some(layout) and layout.names.ignores_case
}

// Each type that has names is listed here, with all that the code needs to know about it.
inline fn layout_of_type(type_code: u16) -> Layout? {
  match type_code {
    2 | 3 | 4 | 5 | 12 => Layout { names: :rfc_1035 }                     // NS, MD, MF, CNAME, PTR
    6 => Layout { names: :rfc_1035, has_two_names: true, tail_size: 20 }  // SOA
    7 | 8 | 9 => Layout { names: :rfc_1035 }                              // MB, MG, MR
    14 => Layout { names: :rfc_1035, has_two_names: true }                // MINFO
    15 => Layout { names: :rfc_1035, fixed_size: 2 }                      // MX

    17 => Layout { names: :caseless, has_two_names: true }                   // RP
    18 | 21 | 36 => Layout { names: :caseless, fixed_size: 2 }               // AFSDB, RT, KX
    24 | 46 => Layout { names: :caseless, fixed_size: 18, tail_size: none }  // SIG, RRSIG
    26 => Layout { names: :caseless, fixed_size: 2, has_two_names: true }    // PX
    30 => Layout { names: :caseless, tail_size: none }                       // NXT
    33 => Layout { names: :caseless, fixed_size: 6 }                         // SRV
    35 => Layout { names: :caseless, fixed_size: 4, string_count: 3 }        // NAPTR
    39 => Layout { names: :caseless }                                        // DNAME

    23 => Layout { names: :exact }                                       // NSAP-PTR
    47 | 249 | 250 => Layout { names: :exact, tail_size: none }          // NSEC, TKEY, TSIG
    58 => Layout { names: :exact, has_two_names: true }                  // TALINK
    64 | 65 => Layout { names: :exact, fixed_size: 2, tail_size: none }  // SVCB, HTTPS
    66 => Layout { names: :exact, fixed_size: 5 }                        // DSYNC
    107 => Layout { names: :exact, fixed_size: 2 }                       // LP
    else => none
  }
}

// Returns the position of the first name, or none if the data ends before it.
pub fn Layout.names_start(self, data: [u8]) -> Size? {
  claim (result is none) == (@head_end(data, @string_count) >= data.size)
  claim if result is some(start) {
    start < data.size and start == @head_end(data, @string_count)
  }

  var at = Int(@fixed_size)
  for done in 0..@string_count {
    invariant at == @head_end(data, done)

    at += 1 + Int(try data.get(at))
  }

  if at < data.size { at } else { none }
}

pub fn Layout.allows_tail(self, size: Size) -> Bool {
  if @tail_size is some(expected) { size == expected } else { true }
}

// Whether it gives this data the same head and tail as the format does.
pub spec fn Layout.is_for(self, type_code: Int, data: [u8]) -> Bool {
  @head_end(data, @string_count) == head_size(type_code, data)
    and every size: Size { @allows_tail(size) == is_tail_size(type_code, size) }
}

// Where the fixed fields and so many strings end.
pub spec fn Layout.head_end(self, data: [u8], strings: Int) -> Int {
  if strings <= 0 { Int(@fixed_size) } else { string_end(data, @head_end(data, strings - 1)) }
}
