// Numbers the sets of a reply's entries. A set is all of the records that have one name and type,
// but a name's signatures are a set for each type that they cover.

import ./reply { Entry }
import ./rules { is_same_set }

must not panic

// The type of DNSSEC's signatures, whose data begins with the type that they cover (RFC 4034, 3.1).
const rrsig_type = 46

pub type Sets {
  // Each set's number is less than this. Not all of those numbers are used.
  pub readonly number_limit: Size,
  // The number of each entry's set.
  pub readonly set_of: List<Size>,
  // The number of each entry's subject, which a set shares with its signatures.
  pub readonly subject_of: List<Size>,
}

pub fn Sets.new(entries: [Entry]) -> Sets {
  claim result.are_of(entries) and are_subjects_of(result.subject_of, entries)

  subjects = number_subjects(entries)

  // A subject has up to two sets: the records, and their signatures.
  set_of = List.filled_by(entries.size, i => Size(2 * subjects[i] + Int(is_signature(entries[i]))))
  Sets { number_limit: 2 * entries.size, set_of, subject_of: subjects }
}

// Gives each entry the index of the first entry that has its subject.
fn number_subjects(entries: [Entry]) -> List<Size> {
  claim are_subjects_of(result, entries)

  var subjects = List<Size>(), firsts = Map<(List<u8>, u16?), Size>()
  subjects.reserve(entries.size)
  for index, entry in entries {
    invariant subjects.size == index
    invariant every key, first in firsts { first < index and key == subject(entries[first]) }
    invariant every i in 0..index { firsts.get(subject(entries[i])) == subjects[i] }

    subjects.push(firsts.get_or_insert(subject(entry), index))
  }

  subjects
}

// A record's subject is its name, in any case, and its type. A signature's has the type that it
// covers instead, which is none if it has no data. So no other record has the subject of one that
// covers RRSIG, and one that covers OPT is never needed as much as an OPT record.
fn subject(entry: Entry) -> (List<u8>, u16?) {
  // A label's length is below 'A', so lowering the whole name changes only its letters.
  name = entry.record.name.lower_ascii()
  (name, if is_signature(entry) { entry.record.data.be16(0) } else { entry.record.type_code })
}

fn is_signature(entry: Entry) -> Bool { entry.record.type_code == rrsig_type }

// The rest of this file is only for the proofs.

// Whether two entries have the same number just when they're of the same set.
pub spec fn Sets.are_of(self, entries: [Entry]) -> Bool {
  @set_of.size == entries.size and every i in 0..entries.size {
    @set_of[i] < @number_limit and every j in 0..entries.size {
      (@set_of[i] == @set_of[j]) == is_same_set(entries[i], entries[j])
    }
  }
}

// Whether two entries have the same number just when they have the same subject.
spec fn are_subjects_of(numbers: [Size], entries: [Entry]) -> Bool {
  numbers.size == entries.size and every i in 0..entries.size {
    numbers[i] < entries.size and every j in 0..entries.size {
      (numbers[i] == numbers[j]) == (subject(entries[i]) == subject(entries[j]))
    }
  }
}
