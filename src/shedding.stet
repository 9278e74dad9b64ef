// Chooses which sets to leave out of a reply that's too large.

import ./contents { Contents }
import ./sets { Need, Sets }
import ./writer { Limit, Writer }

must not panic

// A message, and whether it holds each entry.
pub data Selection { writer: Writer, is_kept: List<Bool> }

// Returns none if not even the essential records fit.
pub fn shed(contents: Contents, limit: Limit) -> Selection? {
  sets = Sets(contents.entries)
  fill(contents, sets, limit, :optional) else fill(contents, sets, limit, :required)
}

// Keeps every set that's needed more than `level`, those of that level that there's room for, and
// no others. Returns none if the first kind don't fit.
fn fill(contents: Contents, sets: Sets, limit: Limit, level: Need) -> Selection? {
  var is_set_kept = sets.all.map(set => set.need.is_above(level))
  var writer = try contents.write(limit, index => is_set_kept[sets.set_of[index]])
  var extras = choose_extras(contents, sets, level, copy writer)
  for position in extras { is_set_kept[position] = true }

  // The extras were measured at the end of the message, and now go in their own places. That can
  // only change its size by moving a name beyond a pointer's reach, so under 16 KB they always fit.
  // Otherwise the last of them are dropped, twice as many each time.
  var to_drop = 1
  while not extras.is_empty() {
    if contents.write(limit, index => is_set_kept[sets.set_of[index]]) is some(with_extras) {
      writer = with_extras
      break
    }

    dropped = extras.split_off(max(extras.size - to_drop, 0))
    for position in dropped { is_set_kept[position] = false }
    to_drop = 2 * dropped.size
  }

  Selection { writer, is_kept: sets.set_of.map(position => is_set_kept[position]) }
}

// Tries each set of this level at the end of the message, and returns the positions of those that
// fit. Appending means that a try costs only that set's own records.
fn choose_extras(contents: Contents, sets: Sets, level: Need, take writer: Writer) -> List<Size> {
  var extras = List<Size>()
  for position, set in sets.all {
    if set.need != level { continue }

    mark = writer.mark()
    if set.members.all(index => writer.add_record(contents.records[index])) {
      extras.push(position)
      continue
    }

    // Required sets may be a chain, such as an alias and its target, so they're left with no gap.
    if level is :required { break }
    writer.rewind(mark)
  }

  extras
}
