// The codes of the record types that the tests use.

pub const a: u16 = 1
pub const ns: u16 = 2
pub const cname: u16 = 5
pub const soa: u16 = 6
pub const null: u16 = 10
pub const minfo: u16 = 14
pub const mx: u16 = 15
pub const txt: u16 = 16
pub const sig: u16 = 24
pub const aaaa: u16 = 28
pub const srv: u16 = 33
pub const opt: u16 = 41
pub const rrsig: u16 = 46
pub const https: u16 = 65
pub const axfr: u16 = 252
