// The parts of a DNS message (RFC 1035, section 4), as callers see them.

pub const header_size = 12

// A name's size counts each label's length byte, and the zero at the end.
pub const max_name_size = 255
pub const max_label_size = 63
