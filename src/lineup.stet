// Puts the records that a series has to carry in the order that they go out. A group is a run of
// neighbours in that order that are in one bundle. So a bundle whose entries aren't side by side is
// several groups.

import ./bundles { Bundles, Need }
import ./reply { Entry, Section }
import ./rules { is_opt, section_of }
import ./series_rules { are_in_order, goes_before, is_group_edge, is_lineup }

must not panic

pub type Lineup {
  pub readonly entries: [Entry],
  // The indexes of the required entries, but for OPT records. A position is a place in this list.
  pub readonly order: List<Size>,
  // For each position, the one at which the next group begins.
  pub readonly group_ends: List<Size>,
  // The indexes of the OPT records, which every message has.
  pub readonly opts: List<Size>,
}
  claim is_lineup(@entries, @order)
  claim are_in_order(@entries, @opts)
    and every i, entry in @entries { @opts.has(i) == is_opt(entry) }
  claim @group_ends.size == @order.size and every at, end in @group_ends {
    at < end <= @order.size
      and is_group_edge(@entries, @order, end)
      and every inner in at + 1..end { not is_group_edge(@entries, @order, inner) }
  }

pub fn Lineup.new(entries: [Entry], bundles: Bundles) -> Lineup {
  from entries
  proved require bundles.are_of(entries)
  claim result.entries == entries

  order = in_sections(entries, bundles, :required)
  group_ends = run_ends(order.map(index => bundles.bundle_of[index]))
  Lineup { entries, order, group_ends, opts: in_sections(entries, bundles, :essential) }
}

pub fn Lineup.begins_group(self, position: Size) -> Bool {
  require position <= @order.size
  claim result == is_group_edge(@entries, @order, position)

  position == 0 or @group_ends[position - 1] == position
}

// Returns the indexes of the OPT records and the entries from `start` to `end`, in the order that
// one message has them.
pub fn Lineup.with_opts(self, start: Size, end: Size) -> List<Size> {
  require start <= end <= @order.size
  claim are_in_order(@entries, result) and is_permutation(result, @order[start..end] + @opts)

  var merged = List<Size>(), done = 0
  merged.reserve(end - start + @opts.size)
  for at in start..end {
    invariant @is_merged_up_to(merged, start, at, done)

    index = @order[at]
    while @opts.get(done) is some(opt) and @place_of(opt) < @place_of(index) {
      invariant @is_merged_up_to(merged, start, at, done)

      merged.push(opt)
      done += 1
    }

    merged.push(index)
  }

  merged.extend(@opts[done..])
  merged
}

fn Lineup.place_of(self, index: Size) -> (Int, Size) {
  require index < @entries.size

  (Int(@entries[index].role.section), index)
}

// Returns the indexes of the entries that are needed this much, section by section.
fn in_sections(entries: [Entry], bundles: Bundles, need: Need) -> List<Size> {
  require bundles.bundle_of.size == entries.size
  claim are_in_order(entries, result)
  claim every i in 0..entries.size { result.has(i) == (bundles.need_at(i) == need) }

  var indexes = List<Size>()
  for done, section in Section.all {
    for index, entry in entries {
      invariant are_in_order(entries, indexes) and every i, other in entries {
        is_passed = section_of(other) < done or (section_of(other) == done and i < index)
        indexes.has(i) == (bundles.need_at(i) == need and is_passed)
      }

      if entry.role.section == section and bundles.need_at(index) == need { indexes.push(index) }
    }
  }

  indexes
}

// Gives each position the end of the run of equal keys that it's in.
fn run_ends(keys: [Size]) -> List<Size> {
  claim result.size == keys.size and every at, end in result { ends_run(keys, at, end) }

  var ends = List.filled(keys.size, Size(keys.size))
  for at in reverse 1..keys.size {
    invariant ends.size == keys.size
      and every i, end in ends { i < at - 1 or ends_run(keys, i, end) }

    ends[at - 1] = if keys[at - 1] == keys[at] { ends[at] } else { at }
  }

  ends
}

// The rest of this file is only for the proofs.

spec fn ends_run(keys: [Size], at: Int, end: Int) -> Bool {
  0 <= at < end <= keys.size
    and (end == keys.size or keys[end - 1] != keys[end])
    and every i in at + 1..end { keys[i - 1] == keys[i] }
}

// Whether the list has the entries from `start` to `at`, and the first `done` OPT records, and they
// all go out before the rest.
spec fn Lineup.is_merged_up_to(self, merged: [Size], start: Int, at: Int, done: Int) -> Bool {
  0 <= start <= at <= @order.size
    and 0 <= done <= @opts.size
    and are_in_order(@entries, merged)
    and is_permutation(merged, @order[start..at] + @opts[..done])
    and every index in merged {
      (at == @order.size or goes_before(@entries, index, @order[at]))
        and (done == @opts.size or goes_before(@entries, index, @opts[done]))
    }
}
