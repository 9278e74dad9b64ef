// Tries `pack`, `pack_padded` and `pack_series` on generated replies, against the rules in NOTES.md
// and plain models.

import random
import ./src/message { Record }
import ./src/reply { Entry, Role, Section }
import ./src/samples { edns, hex, question, record, reply_of, signature, wire }
import ./src/types

// There are few names and types, so that records often share a set or a suffix.
const names: List<Text> = ["", "net", "example", "a.example", "A.example", "b.a.example", "a.net"]
const asked = "b.a.example"
const questions = [question(asked, types.a)]

// An entry, and what the model needs to work out its size.
data Sample { entry: Entry, shared_names: List<Text>, other_bytes: Int }

fn Sample.is_required(self) -> Bool { @entry.role.is_required }
fn Sample.is_opt(self) -> Bool { @entry.record.type_code == types.opt }

// Whether its data has names. No other part of such a sample's data has a letter in lower case.
fn Sample.has_names(self) -> Bool {
  @entry.record.type_code is types.ns | types.soa | types.mx | types.sig | types.srv | types.rrsig
}

fn draw_name(edit rng: random.Rng) -> Text { names[rng.below(names.size)] }
fn draw_role(edit rng: random.Rng) -> Role { Role.all[rng.below(Role.all.size)] }

fn draw_sample(edit rng: random.Rng, max_text: Int) -> Sample {
  owner = draw_name(edit rng)
  first = draw_name(edit rng)
  second = draw_name(edit rng)
  text = List.filled(rng.below(max_text), u8(0xc0))
  service = concat([[u8(1); 6], wire(first)])

  (item, shared_names, other_bytes): (Record, List<Text>, Int) = match rng.below(6) {
    0 => (record(owner, types.a, [192, 0, 2, u8(rng.below(256))]), [owner], 4)
    1 => (record(owner, types.ns, wire(first)), [owner, first], 0)
    2 => (record(owner, types.mx, concat([[u8(0), 10], wire(first)])), [owner, first], 2)
    3 => (record(owner, types.srv, service), [owner], service.size)
    4 => (record(owner, types.txt, text), [owner], text.size)
    else => {
      data = concat([wire(first), wire(second), [u8(2); 20]])
      (record(owner, types.soa, data), [owner, first, second], 20)
    }
  }

  role = draw_role(edit rng)
  Sample { entry: Entry { role, record: item }, shared_names, other_bytes }
}

fn draw_samples(seed: Int, max_count: Int, max_text: Int) -> List<Sample> {
  var rng = random.new(seed)
  var samples = List.filled_by(rng.below(max_count), _ => draw_sample(edit rng, max_text))
  if rng.below(2) == 0 {
    entry = Entry { role: :optional_additional, record: edns() }
    samples.insert(rng.below(samples.size + 1), Sample {
      entry,
      shared_names: [""],
      other_bytes: 0,
    })
  }

  if rng.below(2) == 0 { samples } else { with_signatures(samples, edit rng) }
}

// Adds signatures and copies, with any role and in any place. A set may get several of each, and so
// may a signature.
fn with_signatures(take samples: List<Sample>, edit rng: random.Rng) -> List<Sample> {
  for _ in 0..samples.size {
    original = samples[rng.below(samples.size)]
    var sample = if rng.below(3) == 0 {
      draw_copy(edit rng, original)
    } else {
      draw_signature(edit rng, original)
    }

    sample.entry.role = draw_role(edit rng)
    samples.insert(rng.below(samples.size + 1), sample)
  }

  samples
}

// The same record, which may have the names in its data in capitals.
fn draw_copy(edit rng: random.Rng, take sample: Sample) -> Sample {
  if sample.has_names() and rng.below(2) == 0 {
    sample.entry.record.data = sample.entry.record.data.upper_ascii()
    for edit name in sample.shared_names[1..] { name = name.upper_ascii() }
  }

  sample
}

// It's usually for this sample's set. But it may be for another type, be a SIG, or have no data.
fn draw_signature(edit rng: random.Rng, signed: Sample) -> Sample {
  name = signed.shared_names[0]
  owner = if rng.below(4) == 0 { name.upper_ascii() } else { name }
  covered = signed.entry.record.type_code
  odd_types = [0, types.a, types.opt, types.rrsig, covered ^ 0x100]
  var item = signature(owner, covered, size: rng.below(20))
  match rng.below(10) {
    0 => item = signature(owner, odd_types[rng.below(odd_types.size)], size: 0)
    1 => item.type_code = types.sig
    2 => item = Record { ..item, class_code: 255, data: [] }
    else => {}
  }

  Sample {
    entry: Entry { ..signed.entry, record: item },
    shared_names: [owner],
    other_bytes: item.data.size,
  }
}

fn pack_samples(samples: [Sample], limit: Int) -> Packed {
  entries = samples.map(sample => sample.entry)
  pack(reply_of(entries, questions), limit)
}

fn indexes_of(samples: [Sample]) -> List<Int> { List.filled_by(samples.size, i => i) }
fn opts_of(samples: [Sample]) -> List<Int> { indexes_of(samples).filter(i => samples[i].is_opt()) }

fn share_a_set(a: Sample, b: Sample) -> Bool {
  (first, second) = (a.entry.record, b.entry.record)
  first.type_code == second.type_code
    and first.name.equals_no_case_ascii(second.name)
    and (first.type_code != types.rrsig or first.data.first_items(2) == second.data.first_items(2))
}

fn share_a_record(a: Sample, b: Sample) -> Bool {
  (first, second) = (a.entry.record.data, b.entry.record.data)
  share_a_set(a, b)
    and if a.has_names() { first.equals_no_case_ascii(second) } else { first == second }
}

// Returns the spare copies of this entry's set if it's one of those, and otherwise the rest of it.
fn set_or_spares(samples: [Sample], index: Int) -> List<Int> {
  set = indexes_of(samples).filter(i => share_a_set(samples[index], samples[i]))
  required = set.filter(i => samples[i].is_required())
  if not set.all(i => required.any(j => share_a_record(samples[i], samples[j]))) { return set }
  set.filter(i => required.has(i) == required.has(index))
}

fn is_signature_for(rrsig: Record, item: Record) -> Bool {
  rrsig.type_code == types.rrsig
    and item.type_code is not types.opt | types.rrsig
    and rrsig.data.starts_with(item.type_code.be_bytes())
    and rrsig.name.equals_no_case_ascii(item.name)
}

// Returns the entries that are kept or omitted with this one, in rising order.
fn model_bundle(samples: [Sample], index: Int) -> List<Int> {
  part = set_or_spares(samples, index)
  own = samples[index].entry.record
  partners = indexes_of(samples).filter(i => {
    other = samples[i].entry.record
    (is_signature_for(own, other) or is_signature_for(other, own))
      and any_required(samples, set_or_spares(samples, i)) == any_required(samples, part)
  })

  (part + partners).sorted()
}

// Returns all of the bundles but those of OPT records, in the order of their first entries.
fn model_bundles(samples: [Sample]) -> List<List<Int>> {
  indexes_of(samples).filter_map(i => {
    bundle = model_bundle(samples, i)
    if bundle[0] == i and not samples[i].is_opt() { bundle } else { none }
  })
}

fn any_required(samples: [Sample], indexes: [Int]) -> Bool {
  indexes.any(i => samples[i].is_required())
}

// Checks what a client would get, without regard to how the sets were chosen.
fn expect_rules(samples: [Sample], limit: Int, packed: Packed) {
  expect packed.bytes.size <= limit

  kept = indexes_of(samples).filter(i => not packed.omitted.has(i))
  expect kept.size + packed.omitted.size == samples.size
  lost = packed.omitted.filter(i => not kept.any(j => share_a_record(samples[i], samples[j])))
  for i in kept {
    expect model_bundle(samples, i).all(j => kept.has(j))
    expect not lost.any(j => share_a_set(samples[i], samples[j]))
  }

  message = decode(packed.bytes)
  expect message.header.is_truncated == packed.omitted.any(i => samples[i].is_required())
  expect message.questions == questions
  expect [message.answers, message.authority, message.additional].list()
    == Section.all.map(section => {
      kept.filter(i => samples[i].entry.role.section == section).map(i => samples[i].entry.record)
    })

  // A client gets a set just if it gets its signatures, unless just one of the two is required.
  for one in samples {
    for other in samples {
      if is_signature_for(one.entry.record, other.entry.record)
          and is_set_required(one, samples) == is_set_required(other, samples) {
        expect kept.any(i => share_a_set(one, samples[i]))
          == kept.any(i => share_a_set(other, samples[i]))
      }
    }
  }
}

fn is_set_required(sample: Sample, samples: [Sample]) -> Bool {
  samples.any(other => share_a_set(sample, other) and other.is_required())
}

// The size of a message that has these entries in this order. Under 16 KB the order doesn't matter,
// since each different suffix is spelled out once.
fn model_size(samples: [Sample], kept: [Int]) -> Int {
  var size = 12, seen = Set<Text>()
  add_name(edit size, edit seen, asked)
  size += 4
  for i in kept {
    sample = samples[i]
    add_name(edit size, edit seen, sample.shared_names[0])

    // An MX record's other bytes come before its name, and an SOA record's come after.
    head = if sample.entry.record.type_code == types.mx { sample.other_bytes } else { 0 }
    size += 10 + head
    for name in sample.shared_names[1..] { add_name(edit size, edit seen, name) }
    size += sample.other_bytes - head
  }

  size
}

fn add_name(edit size: Int, edit seen: Set<Text>, name: Str) {
  var rest = name
  while not rest.is_empty() and not seen.has(rest) {
    if size < 16_384 { seen.add(rest) }
    (label, after) = rest.cut('.')
    size += 1 + label.size
    rest = after else ""
  }

  size += if rest.is_empty() { 1 } else { 2 }
}

fn in_sections(samples: [Sample], kept: [Int]) -> List<Int> {
  kept.sorted_by(i => (Int(samples[i].entry.role.section), i))
}

// The size of a message that has these entries, each in its own place.
fn message_size(samples: [Sample], kept: [Int]) -> Int {
  model_size(samples, in_sections(samples, kept))
}

// The limit that just holds the question and the OPT records.
fn least_limit(samples: [Sample]) -> Int { model_size(samples, opts_of(samples)) }

// Returns the entries of those offered bundles that join the entries in `base`, by the rules in
// NOTES.md for a message that may be over 16 KB.
fn model_extras(samples: [Sample], base: [Int], offered: [List<Int>], limit: Int) -> List<Int> {
  start = in_sections(samples, base)
  var chosen = List<List<Int>>()
  for bundle in offered {
    if model_size(samples, start + flatten(chosen) + bundle) <= limit {
      chosen.push(bundle)
    } else if any_required(samples, bundle) {
      break
    }
  }

  // If they don't fit in their own places, the last one is dropped, then two more, then four more.
  // So 0, 1, 3, 7 and so on are dropped in all, until none is left.
  var dropped = 0
  while dropped < chosen.size {
    extras = flatten(chosen[..chosen.size - dropped])
    if message_size(samples, base + extras) <= limit { return extras }
    dropped = 2 * dropped + 1
  }

  []
}

fn flatten(lists: [List<Int>]) -> List<Int> { lists.flat_map(list => list) }

// Returns the indexes that are kept, by measuring the whole message again for each bundle.
fn model_choice(samples: [Sample], limit: Int) -> List<Int> {
  var kept = opts_of(samples)
  for is_required in [true, false] {
    for i in indexes_of(samples) {
      bundle = model_bundle(samples, i)
      if kept.has(i) or any_required(samples, bundle) != is_required { continue }

      if model_size(samples, kept + bundle) <= limit {
        kept += bundle
      } else if is_required {
        return kept
      }
    }
  }

  kept
}

test "under any limit, a reply keeps the rules and matches the model" (seed: Int) {
  samples = draw_samples(seed, max_count: 12, max_text: 40)

  // Each limit is one byte too small for the reply before, and then just right for its own.
  var limit = 16_000
  while limit >= least_limit(samples) {
    packed = pack_samples(samples, limit)
    expect_rules(samples, limit, packed)

    kept = model_choice(samples, limit)
    expect (kept + packed.omitted.map(i => Int(i))).sorted() == indexes_of(samples)
    expect packed.bytes.size == model_size(samples, kept)
    expect pack_samples(samples, packed.bytes.size) == packed
    limit = packed.bytes.size - 1
  }

  expect pack_samples(samples, limit) fails :limit_too_small
}

test "optional copies of required records never cost a required record" (seed: Int) {
  var rng = random.new(seed)
  needed = draw_samples(seed, max_count: 12, max_text: 40).filter(sample => sample.is_required())
  copies = needed.filter(sample => not sample.is_opt() and rng.below(2) == 0).map(sample => {
    entry = Entry { ..sample.entry, role: :optional_additional }
    draw_copy(edit rng, Sample { ..sample, entry })
  })

  var limit = 16_000
  while limit >= least_limit(needed) {
    alone = pack_samples(needed, limit)
    packed = pack_samples(needed + copies, limit)
    expect packed.omitted.filter(i => i < needed.size) == alone.omitted
    expect packed.is_truncated == alone.is_truncated
    limit = packed.bytes.size - 1
  }
}

// Whether it's an optional signature that adds nothing to the required ones, since there are none
// of its name and covered type, or they have all of those records.
fn is_extra_signature(sample: Sample, samples: [Sample]) -> Bool {
  if sample.entry.record.type_code != types.rrsig or sample.is_required() { return false }
  alike = samples.filter(other => share_a_set(sample, other))
  required = alike.filter(other => other.is_required())
  required.is_empty() or alike.all(one => required.any(other => share_a_record(one, other)))
}

test "an optional signature never truncates a reply, unless it adds to required ones" (seed: Int) {
  offered = draw_samples(seed, max_count: 12, max_text: 40)
  others = offered.filter(sample => not is_extra_signature(sample, offered))

  var limit = 16_000
  while limit >= least_limit(offered) {
    packed = pack_samples(offered, limit)
    without = pack_samples(others, limit)
    expect packed.is_truncated == without.is_truncated
    if packed.is_truncated { expect packed.bytes == without.bytes }
    limit = packed.bytes.size - 1
  }
}

// Returns the indexes that are kept of a reply that may be over 16 KB, as NOTES.md has it.
fn long_model_choice(samples: [Sample], limit: Int) -> List<Int> {
  indexes = indexes_of(samples)
  if message_size(samples, indexes) <= limit { return indexes }

  (opts, bundles) = (opts_of(samples), model_bundles(samples))
  required = bundles.filter(bundle => any_required(samples, bundle))
  needed = opts + flatten(required)
  if message_size(samples, needed) > limit {
    return opts + model_extras(samples, opts, required, limit)
  }

  optional = bundles.filter(bundle => not any_required(samples, bundle))
  needed + model_extras(samples, needed, optional, limit)
}

test "replies that are beyond a pointer's reach keep the rules and match the model" (seed: Int) {
  samples = draw_samples(seed, max_count: 24, max_text: 20_000)
  var limit = 65_535
  while limit > 16_000 {
    packed = pack_samples(samples, limit)
    expect_rules(samples, limit, packed)

    kept = long_model_choice(samples, limit)
    expect (kept + packed.omitted.map(i => Int(i))).sorted() == indexes_of(samples)
    expect packed.bytes.size == message_size(samples, kept)

    // No optional record is the cause of a truncation.
    needed = indexes_of(samples).filter_map(i => {
      is_required = any_required(samples, model_bundle(samples, i))
      if is_required or samples[i].is_opt() { samples[i] } else { none }
    })

    if packed.is_truncated { expect pack_samples(needed, limit).bytes == packed.bytes }
    limit = packed.bytes.size - 1
  }
}

// Adds what a transfer has more of than other replies: runs of one set, and OPT records anywhere.
fn draw_transfer(edit rng: random.Rng) -> List<Sample> {
  var samples = draw_samples(rng.below(1 << 30), max_count: 8, max_text: 40)
  for _ in 0..rng.below(3) {
    (at, owner) = (rng.below(samples.size + 1), draw_name(edit rng))
    for _ in 0..rng.below(10) {
      host = "h{rng.below(4)}.{draw_name(edit rng)}"
      role = if rng.below(4) == 0 { draw_role(edit rng) } else { Role.answer }
      entry = Entry { role, record: record(owner, types.ns, wire(host)) }
      samples.insert(at, Sample { entry, shared_names: [owner, host], other_bytes: 0 })
    }
  }

  for owner in [draw_name(edit rng), ""] {
    if rng.below(3) == 0 {
      insert_anywhere(edit samples, edit rng, owner, types.opt, rng.below(30))
    }
  }

  samples
}

fn insert_anywhere(
  edit samples: List<Sample>,
  edit rng: random.Rng,
  owner: Str,
  type_code: u16,
  size: Size,
) {
  role = draw_role(edit rng)
  entry = Entry { role, record: record(owner, type_code, List.filled(size, u8(0))) }
  at = rng.below(samples.size + 1)
  samples.insert(at, Sample { entry, shared_names: [owner], other_bytes: size })
}

// A reply as the model of a series sees it. Each list has indexes of entries.
data Transfer {
  samples: List<Sample>,
  opts: List<Int>,
  groups: List<List<Int>>,
  optional_bundles: List<List<Int>>,
}

fn Transfer.new(samples: [Sample]) -> Transfer {
  bundles = model_bundles(samples)
  required = bundles.filter(bundle => any_required(samples, bundle))
  optional_bundles = bundles.filter(bundle => not any_required(samples, bundle))

  var groups = List<List<Int>>()
  for i in in_sections(samples, flatten(required)) {
    if not (groups.last() is some(group) and model_bundle(samples, i).has(group[0])) {
      groups.push([])
    }

    groups[groups.size - 1].push(i)
  }

  Transfer { samples, opts: opts_of(samples), groups, optional_bundles }
}

// The size of a message that has these entries and the OPT records.
fn Transfer.size(self, own: [Int]) -> Int { message_size(@samples, own + @opts) }

// Returns each message's required entries, by measuring the whole message again for each try.
fn Transfer.required_parts(self, limit: Int) -> List<List<Int>> {
  var parts = List<List<Int>>(), current = List<Int>()
  for group in @groups {
    if not current.is_empty() and (@size(current) >= 16_384 or @size(current + group) > limit) {
      parts.push(replace(edit current, []))
    }

    current += group
    while @size(current) > limit {
      var count = current.size
      while @size(current[..count]) > limit { count -= 1 }
      parts.push(copy current[..count])
      current.remove_range(0, count)
    }
  }

  parts + [current]
}

// Returns the optional entries that join these required ones.
fn Transfer.extras(self, required: [Int], limit: Int) -> List<Int> {
  offered = flatten(@optional_bundles)
  if @size(required + offered) <= limit { return offered }
  model_extras(@samples, required + @opts, @optional_bundles, limit)
}

// Compares a series with the model, at each limit that's just right for the series before, and then
// one byte too small, until the call has to fail.
fn expect_model_series(samples: [Sample]) {
  transfer = Transfer(samples)
  order = flatten(transfer.groups)
  entries = samples.map(sample => sample.entry)
  reply = reply_of(entries, questions)

  var limit = 65_535
  while transfer.size([]) <= limit {
    if order.first_where(i => transfer.size([i]) > limit) is some(index) {
      expect pack_series(reply, limit) fails :entry_too_large(named) and named == index
      return
    }

    var parts = transfer.required_parts(limit)
    extras = transfer.extras(parts[parts.size - 1], limit)
    parts[parts.size - 1] += extras

    packed = pack_series(reply, limit)
    expect packed.messages == parts.map(own => {
      pack_samples((own + transfer.opts).sorted().map(i => samples[i]), limit).bytes
    })

    expect packed.omitted.map(i => Int(i))
      == flatten(transfer.optional_bundles).filter(i => not extras.has(i)).sorted()

    largest = packed.messages.map(message => message.size).max() else panic("no message")
    limit = min(largest, limit - 1)
  }

  expect pack_series(reply, limit) fails :limit_too_small
}

test "under any limit, a series matches the model" (seed: Int) {
  var rng = random.new(seed)
  expect_model_series(draw_transfer(edit rng))
}

test "a series whose messages cross a pointer's reach matches the model" (seed: Int) {
  var rng = random.new(seed)
  var samples = draw_transfer(edit rng)

  // One large record puts the edge among the small ones. As a signature, it can be in their group.
  size = 16_300 - rng.below(300)
  if rng.below(3) == 0 or samples.is_empty() {
    insert_anywhere(edit samples, edit rng, "", [types.null, types.opt][rng.below(2)], size)
  } else {
    at = rng.below(samples.size)
    (signed, owner) = (samples[at].entry, samples[at].shared_names[0])
    item = signature(owner, signed.record.type_code, size)
    entry = Entry { ..signed, record: item }
    samples.insert(at, Sample { entry, shared_names: [owner], other_bytes: item.data.size })
  }

  expect_model_series(samples)
}

// Pads a reply the slow way: it counts the zeros one by one, and packs the kept entries again with
// the option in the OPT record's data. Returns none if that record is misplaced.
fn model_padded(samples: [Sample], limit: Int, block_size: Int) -> Packed? {
  plain = pack_samples(samples, limit)
  indexes = indexes_of(samples)
  opts = opts_of(samples)
  if opts.is_empty() { return plain }

  last = try indexes.filter(i => samples[i].entry.role.section is :additional).max()
  if not opts.has(last) { return none }

  var zeros = List<u8>(), size = plain.bytes.size + 4
  if size > limit { return plain }
  while size % block_size != 0 and size != limit {
    zeros.push(0)
    size += 1
  }

  var padded = copy samples
  padded[last].entry.record.data += concat([hex("000c"), u16(zeros.size).be_bytes(), zeros])
  kept = indexes.filter(i => not plain.omitted.has(i)).map(i => padded[i])

  // Nothing is omitted the second time, so only the first header has the truncation flag.
  Packed { ..plain, bytes: plain.bytes[..12] + pack_samples(kept, limit).bytes[12..] }
}

test "under any limit, a padded reply matches the model" (seed: Int) {
  var rng = random.new(seed)
  var samples = draw_samples(rng.below(1 << 30), max_count: 12, max_text: each(40, 30_000))
  for _ in 0..rng.below(3) {
    insert_anywhere(edit samples, edit rng, draw_name(edit rng), types.opt, rng.below(300))
  }

  // An OPT record would seldom end the additional section by chance.
  if rng.below(2) == 0 { samples.sort_by(sample => sample.is_opt()) }

  entries = samples.map(sample => sample.entry)
  reply = reply_of(entries, questions)
  var limit = 65_535
  while limit >= least_limit(samples) {
    for block_size in [1, 1 + rng.below(16), 468, limit, 1 + rng.below(65_535)] {
      if model_padded(samples, limit, block_size) is some(expected) {
        expect pack_padded(reply, limit, block_size) == expected
      } else {
        expect pack_padded(reply, limit, block_size) fails :misplaced_opt
      }
    }

    limit = pack(reply, limit).bytes.size - 1
  }

  expect pack_padded(reply, limit, 468) fails :limit_too_small
}

test "a damaged reply is refused, or decodes to records that can be packed" (seed: Int) {
  var bytes = pack_samples(draw_samples(seed, max_count: 8, max_text: 8), 65_535).bytes
  var rng = random.new(seed)
  for _ in 0..20 {
    at = rng.below(bytes.size)
    original = replace(edit bytes[at], u8([rng.below(256), rng.below(32), 0xc0][rng.below(3)]))
    message = decode(bytes) catch _ {
      bytes[at] = original
      continue
    }

    records = message.answers + message.authority + message.additional
    entries = records.map(item => Entry { role: :answer, record: item })
    again = pack(Reply { header: message.header, questions: message.questions, entries }, 65_535)
    expect decode(again.bytes).answers == records
  }
}

test "a name of any size is parsed back from its text" (seed: Int) {
  var rng = random.new(seed), name = List<u8>()
  max_label = each(1, 63)
  while name.size < 253 {
    size = 1 + rng.below(min(max_label, 253 - name.size))
    name.push(u8(size))
    for _ in 0..size { name.push(u8(rng.below(256))) }

    whole = name + [0]
    expect parse_name(try format_name(whole)) == whole
  }
}

test "only exactly one name in wire form has a text" {
  expect format_name(hex(each("", "0161", "016100 00", "0161 c00c"))) is none
}
