// Says where the names are in each type of record's data. Other data is never looked into.

import ./wire_format { head_size, is_tail_size, name_count, string_end }

must not panic

// The data has some fixed fields, then some strings, then one or two names, and then its tail.
pub data Layout {
  fixed_size: u8 = 0,
  string_count: u8 = 0,
  has_two_names: Bool = false,
  // It's none if the tail may have any size.
  tail_size: u8? = 0,
  // Every client follows pointers in the types of RFC 1035, but a later type is just bytes to a
  // client that doesn't know it. So we read pointers there and don't write them (RFC 3597, 4).
  is_compressible: Bool = false,
}

// Returns none for data that has no names.
pub fn layout_of(type_code: u16, class_code: u16, data: [u8]) -> Layout? {
  claim (result is none) == (name_count(type_code, class_code, data.size) == 0)
  claim if result is some(layout) {
    layout.has_two_names == (name_count(type_code, class_code, data.size) == 2)
      and layout.is_compressible == (type_code <= 16)
      and layout.is_for(type_code, data)
  }

  // An update names a whole set by an empty record of the class NONE or ANY (RFC 2136, 2.4).
  if data.is_empty() and class_code is 254 | 255 { none } else { layout_of_type(type_code) }
}

fn layout_of_type(type_code: u16) -> Layout? {
  match type_code {
    2 | 3 | 4 | 5 | 12 => Layout { is_compressible: true }  // NS, MD, MF, CNAME, PTR
    6 => Layout { has_two_names: true, tail_size: 20, is_compressible: true }  // SOA
    7 | 8 | 9 => Layout { is_compressible: true }  // MB, MG, MR
    14 => Layout { has_two_names: true, is_compressible: true }  // MINFO
    15 => Layout { fixed_size: 2, is_compressible: true }  // MX
    17 | 58 => Layout { has_two_names: true }  // RP, TALINK
    18 | 21 | 36 | 107 => Layout { fixed_size: 2 }  // AFSDB, RT, KX, LP
    23 | 39 => Layout {}  // NSAP-PTR, DNAME
    24 | 46 => Layout { fixed_size: 18, tail_size: none }  // SIG, RRSIG
    26 => Layout { fixed_size: 2, has_two_names: true }  // PX
    30 | 47 | 249 | 250 => Layout { tail_size: none }  // NXT, NSEC, TKEY, TSIG
    33 => Layout { fixed_size: 6 }  // SRV
    35 => Layout { fixed_size: 4, string_count: 3 }  // NAPTR
    64 | 65 => Layout { fixed_size: 2, tail_size: none }  // SVCB, HTTPS
    66 => Layout { fixed_size: 5 }  // DSYNC
    else => none
  }
}

// Whether the names in this type's data are compared without regard to ASCII case.
pub fn ignores_case(type_code: u16) -> Bool {
  match type_code {
    2..=9 | 12 | 14 | 15 => true         // The types of RFC 1035 that have names
    17 | 18 | 21 | 24 | 26 => true       // RP, AFSDB, RT, SIG, PX
    30 | 33 | 35 | 36 | 39 | 46 => true  // NXT, SRV, NAPTR, KX, DNAME, RRSIG
    else => false
  }
}

// Returns the position of the first name, or none if the data ends before it.
pub fn Layout.names_start(self, data: [u8]) -> Size? {
  claim (result is none) == (@head_end(data, @string_count) >= data.size)
  claim if result is some(start) {
    start < data.size and start == @head_end(data, @string_count)
  }

  var at = Int(@fixed_size)
  for done in 0..@string_count {
    invariant at == @head_end(data, done)

    at += 1 + Int(try data.get(at))
  }

  if at < data.size { at } else { none }
}

pub fn Layout.allows_tail(self, size: Size) -> Bool {
  if @tail_size is some(expected) { size == expected } else { true }
}

// Whether it gives this data the same head and tail as the format does.
pub spec fn Layout.is_for(self, type_code: Int, data: [u8]) -> Bool {
  @head_end(data, @string_count) == head_size(type_code, data)
    and every size: Size { @allows_tail(size) == is_tail_size(type_code, size) }
}

// Where the fixed fields and so many strings end.
pub spec fn Layout.head_end(self, data: [u8], strings: Int) -> Int {
  if strings <= 0 { Int(@fixed_size) } else { string_end(data, @head_end(data, strings - 1)) }
}
