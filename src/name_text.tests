import random
import ../dnsfit { format_name, parse_name }
import ./samples { hex, wire }

fn formatted(bytes: [u8]) -> Text { format(Name.of(bytes) else panic("a bad sample")) }

test "the last dot is optional, and case is kept" {
  expect parse(each("www.Example", "www.Example.")) == wire("www.Example")
  expect formatted(wire("www.Example")) == "www.Example."
  expect parse(".") == wire("") and formatted([0]) == "."
}

test "a label's dots, spaces and control bytes are escaped" {
  bytes: List<u8> = [6, 'a', '.', '\\', ' ', '\n', 0xff, 0]
  expect formatted(bytes) == `a\.\\\032\010\255.`
  expect parse(`\a\.\\ \010\255`) == bytes
}

test "each byte is written so that a zone file can hold it" {
  for byte in 0..256 {
    text = formatted([1, u8(byte), 0])
    if byte <= 32 or byte >= 127 {
      expect text == "\\{byte.zero_pad(3)}."
    } else if `"$().;@\`.has(u8(byte)) {
      expect text.bytes == ['\\', u8(byte), '.']
    } else {
      expect text.bytes == [u8(byte), '.']
    }
  }
}

test "empty labels and bad escapes are refused" {
  expect parse(each("", "..", ".a", "a..b", `a\`, `\25`, `\25x`, `\256`)) is none
}

test "a label may have 63 bytes, and a name 255" {
  label = "x".repeat(63)
  expect parse("{label}x") is none
  expect parse("{label}.{label}.{label}.{label[..61]}") is not none
  expect parse("{label}.{label}.{label}.{label[..62]}") is none
}

type Label = List<u8> where 1 <= it.size <= 63

test "parsing undoes formatting" (first: Label, second: Label) {
  bytes = concat([[u8(first.size)], first, [u8(second.size)], second, [u8(0)]])
  expect parse(formatted(bytes)) == bytes
}

test "a name of any size is parsed back from its text" (seed: Int) {
  var rng = random.new(seed), name = List<u8>()
  max_label = each(1, 63)
  while name.size < 253 {
    size = 1 + rng.below(min(max_label, 253 - name.size))
    name.push(u8(size))
    for _ in 0..size { name.push(u8(rng.below(256))) }

    whole = name + [0]
    expect parse_name(try format_name(whole)) == whole
  }
}

test "only exactly one name in wire form has a text" {
  expect format_name(hex(each("", "0161", "016100 00", "0161 c00c"))) is none
}
