// The terms that `pack`'s claims use. They share no code with what they judge.
//
// A set is all of the records that have one name and type. A bundle is entries that are kept or
// omitted as one. The two differ because a set's signatures may be in its bundle, and its spare
// copies aren't.

import ./message { Question, Record }
import ./plain_data { split_of }
import ./reply { Entry }
import ./wire_format { be16_at, has_questions, has_records, is_well_formed }

// Whether two entries have the same name and type, and if they're signatures, cover the same type.
pub spec fn is_same_set(a: Entry, b: Entry) -> Bool {
  a.record.type_code == b.record.type_code
    and is_same_name(a, b)
    and covered_type(a) == covered_type(b)
}

spec fn is_same_name(a: Entry, b: Entry) -> Bool {
  a.record.name.lower_ascii() == b.record.name.lower_ascii()
}

// The type that an RRSIG record covers. It's none for other records, and for one that has no data.
spec fn covered_type(entry: Entry) -> Int? {
  data = entry.record.data
  if entry.record.type_code == 46 and data.size >= 2 { be16_at(data, 0) } else { none }
}

// Whether they have the same class and data too. Their TTLs may differ (RFC 2181, 5).
pub spec fn is_same_record(a: Entry, b: Entry) -> Bool {
  is_same_set(a, b)
    and a.record.class_code == b.record.class_code
    and compared_data(a.record) == compared_data(b.record)
}

// A record's data as DNS compares it: what comes before any names whose case is ignored, those
// names in lower case, and what comes after them.
pub spec fn compared_data(record: Record) -> (List<u8>, List<u8>, List<u8>) {
  if has_caseless_names(record.type_code) and split_of(record) is some(split) {
    (split.head, (split.first + split.second).lower_ascii(), split.tail)
  } else {
    (record.data, [], [])
  }
}

// The types of RFC 1035, and RP, AFSDB, RT, SIG, PX, NXT, SRV, NAPTR, KX, DNAME and RRSIG.
spec fn has_caseless_names(type_code: Int) -> Bool {
  type_code is 1..=16 | 17 | 18 | 21 | 24 | 26 | 30 | 33 | 35 | 36 | 39 | 46
}

pub spec fn is_required(entry: Entry) -> Bool {
  entry.role is :answer | :required_authority | :required_additional
}

pub spec fn is_opt(entry: Entry) -> Bool { entry.record.type_code == 41 }

// Whether some required entry has this entry's record.
pub spec fn is_among_required(entry: Entry, entries: [Entry]) -> Bool {
  any other in entries { is_required(other) and is_same_record(entry, other) }
}

// Whether this entry is optional, and the required entries hold all of its set by themselves.
pub spec fn is_spare(entry: Entry, entries: [Entry]) -> Bool {
  not is_required(entry) and not is_opt(entry) and every other in entries {
    if is_same_set(entry, other) { is_among_required(other, entries) }
  }
}

// Whether a reply can do without this entry: it's a spare copy, or nothing in its set is required
// or an OPT record.
pub spec fn is_in_optional_bundle(entry: Entry, entries: [Entry]) -> Bool {
  if is_spare(entry, entries) { return true }
  not is_opt(entry)
    and every other in entries { not (is_same_set(entry, other) and is_required(other)) }
}

// Whether a client that gets this message sees its TC bit set.
pub spec fn has_truncation_flag(message: [u8]) -> Bool {
  message.size >= 12 and Int(message[2]) / 2 % 2 == 1
}

// Whether the entries that are kept have all of a set's records, if they have any. So a spare copy
// may be omitted, since its record is still there.
pub spec fn has_no_partial_set(entries: [Entry], is_kept: [Bool]) -> Bool {
  is_kept.size == entries.size and every i in 0..entries.size {
    every j in 0..entries.size {
      if is_kept[i] and not is_kept[j] and is_same_set(entries[i], entries[j]) {
        any k in 0..entries.size { is_kept[k] and is_same_record(entries[j], entries[k]) }
      }
    }
  }
}

// Whether the first entry is a signature for the other's set. OPT and RRSIG records have none.
pub spec fn signs(signature: Entry, entry: Entry) -> Bool {
  entry.record.type_code is not 41 | 46
    and covered_type(signature) == Int(entry.record.type_code)
    and is_same_name(signature, entry)
}

// Whether the entries that are kept have a set just if they have its signatures, unless the caller
// made just one of the two required.
pub spec fn keeps_signatures_with_sets(entries: [Entry], is_kept: [Bool]) -> Bool {
  is_kept.size == entries.size and every signature in entries {
    every entry in entries {
      if signs(signature, entry)
          and requires_set_of(signature, entries) == requires_set_of(entry, entries) {
        holds_set_of(signature, entries, is_kept) == holds_set_of(entry, entries, is_kept)
      }
    }
  }
}

// Whether the caller gave a required role to any record of this entry's set.
pub spec fn requires_set_of(entry: Entry, entries: [Entry]) -> Bool {
  any other in entries { is_same_set(entry, other) and is_required(other) }
}

// Whether any record of this entry's set is kept.
pub spec fn holds_set_of(entry: Entry, entries: [Entry], is_kept: [Bool]) -> Bool {
  any i in 0..entries.size { is_same_set(entry, entries[i]) and is_kept.get(i) == true }
}

// Whether two entries are in one set, or one signs the other, and a reply can do without both or
// neither.
pub spec fn is_same_bundle(a: Entry, b: Entry, entries: [Entry]) -> Bool {
  (is_same_set(a, b) or signs(a, b) or signs(b, a))
    and is_in_optional_bundle(a, entries) == is_in_optional_bundle(b, entries)
}

// Whether the entries of each bundle are all kept, or all omitted.
pub spec fn keeps_whole_bundles(entries: [Entry], is_kept: [Bool]) -> Bool {
  is_kept.size == entries.size and every i in 0..entries.size {
    every j in 0..entries.size {
      if is_same_bundle(entries[i], entries[j], entries) { is_kept[i] == is_kept[j] }
    }
  }
}

// Whether every OPT record is kept, and a required record is only omitted if all optional bundles
// are.
pub spec fn sheds_in_order(entries: [Entry], is_kept: [Bool]) -> Bool {
  is_kept.size == entries.size and every i in 0..entries.size {
    if not is_kept[i] {
      not is_opt(entries[i]) and every j in 0..entries.size {
        if is_required(entries[i]) and is_in_optional_bundle(entries[j], entries) { not is_kept[j] }
      }
    }
  }
}

// Sections are numbered as in a message: the answers, then authority, then additional.
pub spec fn section_of(entry: Entry) -> Int {
  match entry.role {
    :answer => 0
    :required_authority | :optional_authority => 1
    :required_additional | :optional_additional => 2
  }
}

// The records of a section's entries that are kept, in the order that they were given.
pub spec fn kept_records(entries: [Entry], is_kept: [Bool], section: Int) -> List<Record> {
  entry = entries.last() else return []
  index = entries.size - 1
  earlier = kept_records(entries[..index], is_kept, section)
  if section_of(entry) == section and is_kept.get(index) == true {
    earlier + [entry.record]
  } else {
    earlier
  }
}

// Says for each entry whether it's missing from the list of those omitted.
pub spec fn all_but(omitted: [Size], entries: [Entry]) -> List<Bool> {
  range_list(0, entries.size).map(index => not omitted.any(other => other == index))
}

// Says for each entry whether it's an OPT record or in a required bundle.
pub spec fn required_only(entries: [Entry]) -> List<Bool> {
  entries.map(entry => not is_in_optional_bundle(entry, entries))
}

pub spec fn opt_only(entries: [Entry]) -> List<Bool> { entries.map(entry => is_opt(entry)) }

// The size that the questions and the kept entries would take if no name were shared.
pub spec fn unshared_size(questions: [Question], entries: [Entry], is_kept: [Bool]) -> Int {
  12 + questions.sum(question => question.name.size + 4) + range_list(0, entries.size).sum(i => {
    if is_kept.get(i) == true { record_size(entries[i].record) } else { 0 }
  })
}

pub spec fn record_size(record: Record) -> Int { record.name.size + 10 + record.data.size }

// Whether a client can read the message, and finds these questions and just the entries that are
// kept, each unchanged and in its own section.
pub spec fn reads_back(
  message: [u8],
  questions: [Question],
  entries: [Entry],
  is_kept: [Bool],
) -> Bool {
  is_well_formed(message) and has_questions(message, questions) and every section in 0..3 {
    has_records(message, section, kept_records(entries, is_kept, section))
  }
}
