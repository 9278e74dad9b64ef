// Generates the entries of replies, for the tests in this folder.

import random
import ../dnsfit { pack }
import ../src/message { Record }
import ../src/reply { Entry, Packed, Role }
import ../src/samples { opt, question, record, reply_of, signature, wire }
import ../src/types

// There are few names and types, so that records often share a set or a suffix.
const names: List<Text> = ["", "net", "example", "a.example", "A.example", "b.a.example", "a.net"]
pub const asked = "b.a.example"
pub const questions = [question(asked, types.a)]

// An entry, and what the model needs to work out its size.
pub data Sample { entry: Entry, shared_names: List<Text>, other_bytes: Int }

pub fn Sample.is_required(self) -> Bool { @entry.role.is_required }
pub fn Sample.is_opt(self) -> Bool { @entry.record.type_code == types.opt }

// Whether its data has names. No other part of such a sample's data has a letter in lower case.
pub fn Sample.has_names(self) -> Bool {
  @entry.record.type_code is types.ns | types.soa | types.mx | types.sig | types.srv | types.rrsig
}

pub fn entries_of(samples: [Sample]) -> List<Entry> { samples.map(sample => sample.entry) }

pub fn pack_samples(samples: [Sample], limit: Int) -> Packed {
  pack(reply_of(entries_of(samples), questions), limit)
}

pub fn draw_name(edit rng: random.Rng) -> Text { names[rng.below(names.size)] }
fn draw_role(edit rng: random.Rng) -> Role { Role.all[rng.below(Role.all.size)] }

fn draw_sample(edit rng: random.Rng, max_text: Int) -> Sample {
  owner = draw_name(edit rng)
  first = draw_name(edit rng)
  second = draw_name(edit rng)
  text = List.filled(rng.below(max_text), u8(0xc0))
  service = concat([[u8(1); 6], wire(first)])

  (item, shared_names, other_bytes): (Record, List<Text>, Int) = match rng.below(6) {
    0 => (record(owner, types.a, [192, 0, 2, u8(rng.below(256))]), [owner], 4)
    1 => (record(owner, types.ns, wire(first)), [owner, first], 0)
    2 => (record(owner, types.mx, concat([[u8(0), 10], wire(first)])), [owner, first], 2)
    3 => (record(owner, types.srv, service), [owner], service.size)
    4 => (record(owner, types.txt, text), [owner], text.size)
    else => {
      data = concat([wire(first), wire(second), [u8(2); 20]])
      (record(owner, types.soa, data), [owner, first, second], 20)
    }
  }

  role = draw_role(edit rng)
  Sample { entry: Entry { role, record: item }, shared_names, other_bytes }
}

pub fn draw_samples(seed: Int, max_count: Int, max_text: Int) -> List<Sample> {
  var rng = random.new(seed)
  var samples = List.filled_by(rng.below(max_count), _ => draw_sample(edit rng, max_text))
  if rng.below(2) == 0 {
    entry = opt(:optional_additional)
    samples.insert(rng.below(samples.size + 1), Sample {
      entry,
      shared_names: [""],
      other_bytes: 0,
    })
  }

  if rng.below(2) == 0 { samples } else { with_signatures(samples, edit rng) }
}

// Adds signatures and copies, with any role and in any place. A set may get several of each, and so
// may a signature.
fn with_signatures(take samples: List<Sample>, edit rng: random.Rng) -> List<Sample> {
  for _ in 0..samples.size {
    original = samples[rng.below(samples.size)]
    var sample = if rng.below(3) == 0 {
      draw_copy(edit rng, original)
    } else {
      draw_signature(edit rng, original)
    }

    sample.entry.role = draw_role(edit rng)
    samples.insert(rng.below(samples.size + 1), sample)
  }

  samples
}

// The same record, which may have the names in its data in capitals.
pub fn draw_copy(edit rng: random.Rng, take sample: Sample) -> Sample {
  if sample.has_names() and rng.below(2) == 0 {
    sample.entry.record.data = sample.entry.record.data.upper_ascii()
    for edit name in sample.shared_names[1..] { name = name.upper_ascii() }
  }

  sample
}

// It's usually for this sample's set. But it may be for another type, be a SIG, or have no data.
fn draw_signature(edit rng: random.Rng, signed: Sample) -> Sample {
  name = signed.shared_names[0]
  owner = if rng.below(4) == 0 { name.upper_ascii() } else { name }
  covered = signed.entry.record.type_code
  odd_types = [0, types.a, types.opt, types.rrsig, covered ^ 0x100]
  var item = signature(owner, covered, size: rng.below(20))
  match rng.below(10) {
    0 => item = signature(owner, odd_types[rng.below(odd_types.size)], size: 0)
    1 => item.type_code = types.sig
    2 => item = Record { ..item, class_code: 255, data: [] }
    else => {}
  }

  Sample {
    entry: Entry { ..signed.entry, record: item },
    shared_names: [owner],
    other_bytes: item.data.size,
  }
}

// Adds what a transfer has more of than other replies: runs of one set, and OPT records anywhere.
pub fn draw_transfer(edit rng: random.Rng) -> List<Sample> {
  var samples = draw_samples(rng.below(1 << 30), max_count: 8, max_text: 40)
  for _ in 0..rng.below(3) {
    (at, owner) = (rng.below(samples.size + 1), draw_name(edit rng))
    for _ in 0..rng.below(10) {
      host = "h{rng.below(4)}.{draw_name(edit rng)}"
      role = if rng.below(4) == 0 { draw_role(edit rng) } else { Role.answer }
      entry = Entry { role, record: record(owner, types.ns, wire(host)) }
      samples.insert(at, Sample { entry, shared_names: [owner, host], other_bytes: 0 })
    }
  }

  for owner in [draw_name(edit rng), ""] {
    if rng.below(3) == 0 {
      insert_anywhere(edit samples, edit rng, owner, types.opt, rng.below(30))
    }
  }

  samples
}

pub fn insert_anywhere(
  edit samples: List<Sample>,
  edit rng: random.Rng,
  owner: Str,
  type_code: u16,
  size: Size,
) {
  role = draw_role(edit rng)
  entry = Entry { role, record: record(owner, type_code, List.filled(size, u8(0))) }
  at = rng.below(samples.size + 1)
  samples.insert(at, Sample { entry, shared_names: [owner], other_bytes: size })
}
