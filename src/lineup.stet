// Puts the records that a series has to carry in the order that they go out.

import ./reply { Entry, Section }
import ./sets { Need, Sets }

must not panic

pub type Lineup {
  // The indexes of the required entries, but for OPT records. A position is a place in this list.
  pub readonly order: List<Size>,
  // For each position, the one at which the next group begins.
  pub readonly group_ends: List<Size>,
  // The indexes of the OPT records, which every message has.
  pub readonly opts: List<Size>,
}

pub fn Lineup.new(entries: [Entry], sets: Sets) -> Lineup {
  order = in_sections(entries, sets, :required)
  group_ends = run_ends(order.map(index => sets.set_of[index]))
  Lineup { order, group_ends, opts: in_sections(entries, sets, :essential) }
}

pub fn Lineup.begins_group(self, position: Size) -> Bool {
  require position <= @order.size

  position == 0 or @group_ends[position - 1] == position
}

// Returns the indexes of the OPT records and the entries from `start` to `end`, in the order that
// one message has them.
pub fn Lineup.with_opts(self, entries: [Entry], start: Size, end: Size) -> List<Size> {
  require start <= end <= @order.size

  var merged = List<Size>(), done = 0
  merged.reserve(end - start + @opts.size)
  for index in @order[start..end] {
    while @opts.get(done) is some(opt) and place_of(entries, opt) < place_of(entries, index) {
      merged.push(opt)
      done += 1
    }

    merged.push(index)
  }

  merged.extend(@opts[done..])
  merged
}

fn place_of(entries: [Entry], index: Size) -> (Int, Size) {
  (Int(entries[index].role.section), index)
}

// Returns the indexes of the entries that are needed this much, section by section.
fn in_sections(entries: [Entry], sets: Sets, need: Need) -> List<Size> {
  var indexes = List<Size>()
  for section in Section.all {
    for index, entry in entries {
      if entry.role.section == section and sets.need_at(index) == need { indexes.push(index) }
    }
  }

  indexes
}

// Gives each position the end of the run of equal keys that it's in.
fn run_ends(keys: [Size]) -> List<Size> {
  var ends = List.filled(keys.size, Size(keys.size))
  for at in reverse 1..keys.size {
    ends[at - 1] = if keys[at - 1] == keys[at] { ends[at] } else { at }
  }

  ends
}
