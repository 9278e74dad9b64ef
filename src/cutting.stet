// Decides where one message of a series ends and the next begins.

import ./contents { Contents }
import ./lineup { Lineup }
import ./writer { Limit, Writer, max_target }

must not panic

// The size of a record that has the root's name and no data.
const min_record_size = 11

pub data Cutter { contents: read Contents, lineup: read Lineup, limit: Limit }

// A message whose required records stop at the position `end`.
pub data Part { end: Size, writer: Writer }

// Returns the first entry to go out that doesn't fit with just the questions and any OPT record.
pub fn Cutter.first_too_large(self) -> Size? {
  // Nearly every record would fit even if it and the OPT records shared no name. Those needn't be
  // written, which would take as long as a message's questions and OPT records do.
  asked = @contents.write_listed(@limit, [])?.bytes.size else @limit
  var room = @limit - asked
  for opt in @lineup.opts { room = max(room - @full_size(opt), 0) }

  for position, index in @lineup.order {
    if @full_size(index) > room and @write(position, position + 1) is none { return index }
  }

  none
}

fn Cutter.full_size(self, index: Size) -> Int {
  record = @contents.entries[index].record
  record.name.size + 10 + record.data.size
}

// Returns the message that begins at this position. Each record has to fit by itself.
pub fn Cutter.next_part(self, start: Size) -> Part {
  group_end = @lineup.group_ends[start]
  whole = if @lineup.begins_group(start) { @write(start, group_end) } else { none }
  part = whole else @split_group(start)
  if part.end == group_end and is_open(part.writer) { @add_groups(start, part) } else { part }
}

// A message takes no further group once a new name in it couldn't be shared.
fn is_open(writer: Writer) -> Bool { writer.bytes.size <= max_target }

// Takes as many of a group's records as fit. It tries a guess and one more, and then bisects.
fn Cutter.split_group(self, start: Size) -> Part {
  var best = @write(start, start + 1) else panic("each record fits by itself")
  var too_far = min(@lineup.group_ends[start], start + @limit / min_record_size) + 1

  // Appending the records gives a guess. It can only be wrong over 16 KB, where an OPT record
  // that's ahead of its place moves other names out of a pointer's reach.
  var writer = copy best.writer, guess = best.end
  while guess + 1 < too_far and @append(edit writer, guess, guess + 1) { guess += 1 }

  while best.end + 1 < too_far {
    near_guess = max(guess, best.end + 1)
    end = if best.end <= guess < too_far { near_guess } else { (best.end + too_far) / 2 }
    if @write(start, end) is some(part) { best = part } else { too_far = end }
  }

  best
}

// Adds the groups that follow a message's first.
fn Cutter.add_groups(self, start: Size, take first: Part) -> Part {
  // While every name is in a pointer's reach, the order of the records doesn't change their size.
  // So these can be measured behind any OPT record, and a try costs only the group's own records.
  var writer = copy first.writer, end = first.end, next_end = first.end
  while next_end < @lineup.order.size {
    next_end = @lineup.group_ends[end]
    if not (@append(edit writer, end, next_end) and is_open(writer)) { break }
    end = next_end
  }

  // The group that stopped that is the last that may be taken, and is measured in its own place.
  for last_end in [next_end, end] {
    if last_end > first.end and @write(start, last_end) is some(part) { return part }
  }

  first
}

// Returns none if these records don't fit with the questions and any OPT record.
fn Cutter.write(self, start: Size, end: Size) -> Part? {
  indexes = @lineup.with_opts(start, end)
  Part { end, writer: try @contents.write_listed(@limit, indexes) }
}

// Puts these records at the end of a message, to measure them. Returns false if they don't fit.
fn Cutter.append(self, edit writer: Writer, start: Size, end: Size) -> Bool {
  from self

  @lineup.order[start..end].all(index => writer.add_record(@contents.records[index]))
}
