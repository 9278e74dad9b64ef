// Decides where one message of a series ends and the next begins.

import ./contents { Contents }
import ./lineup { Lineup }
import ./listing { full_size_of, listed, listing_is_packing, listing_shrinks }
import ./plain_packer { is_packing_of, questions_body }
import ./rules { is_opt, record_size }
import ./series_rules {
  are_in_order, goes_before, is_fair_cut, is_group_edge, is_too_large, opts_and, size_alone,
}
import ./writer { Limit, Writer, max_target }

must not panic

// No record is smaller than one that has the root's name and no data.
const min_record_size = 11

pub type Cutter {
  pub readonly contents: read Contents,
  pub readonly lineup: read Lineup,
  pub readonly limit: Limit,
}
  claim @lineup.entries == @contents.entries

pub fn Cutter.new(contents: Contents, lineup: Lineup, limit: Limit) -> Cutter {
  proved require lineup.entries == contents.entries

  Cutter { contents, lineup, limit }
}

// A message whose required records stop at the position `end`.
pub data Part { end: Size, writer: Writer }

// Returns the first entry to go out that doesn't fit with just the questions and any OPT record.
pub fn Cutter.first_too_large(self) -> Size? {
  claim if result is some(index) { @is_too_large(index) }
  claim every i: Size {
    if @is_too_large(i) {
      result is some(index) and (index == i or goes_before(@contents.entries, index, i))
    }
  }

  room = @sure_room()
  for position, index in @lineup.order {
    invariant every at in 0..position { not @is_too_large(@lineup.order[at]) }

    if not @fits_alone(position, room) { return index }
  }

  none
}

fn Cutter.fits_alone(self, position: Size, room: Int?) -> Bool {
  require position < @lineup.order.size
  proved require room is none or room == @limit - @size_around()
  claim result == not @is_too_large(@lineup.order[position])

  index = @lineup.order[position]
  proof full_size_bounds(self, index)

  // Writing a record takes as long as the questions and OPT records do, and few need it.
  if room is some(size) and @full_size(index) <= size { return true }
  @write(position, position + 1) is not none
}

// The room that a record is sure to have, since it's left even if the OPT records share no name.
// Returns none if they and the questions don't fit like that. Then only writing a record can tell
// whether it fits.
fn Cutter.sure_room(self) -> Int? {
  claim result is none or result == @limit - @size_around()

  proof listing_is_packing(@contents.asked, @contents.entries, [])
  asked = try @contents.write_listed(@limit, [])
  var room = @limit - asked.bytes.size
  for opt in @lineup.opts {
    room -= @full_size(opt)
    if room < 0 { return none }
  }

  room
}

fn Cutter.full_size(self, index: Size) -> Int {
  require index < @contents.entries.size

  record = @contents.entries[index].record
  record.name.size + 10 + record.data.size
}

// Returns the message that begins at this position. Each record has to fit by itself.
pub fn Cutter.next_part(self, start: Size) -> Part {
  require start < @lineup.order.size
  proved require not @is_too_large(@lineup.order[start]) and @may_cut_at(start)
  claim start < result.end and @has_from(start, result) and @may_cut_at(result.end)

  group_end = @lineup.group_ends[start]
  whole = if @lineup.begins_group(start) { @write(start, group_end) } else { none }
  part = whole else @split_group(start)
  if part.end == group_end and is_open(part.writer) { @add_groups(start, part) } else { part }
}

// A message takes no further group once a new name in it couldn't be shared.
fn is_open(writer: Writer) -> Bool { writer.bytes.size <= max_target }

// Takes as many of a group's records as fit. It tries a guess and one more, and then bisects.
fn Cutter.split_group(self, start: Size) -> Part {
  require start < @lineup.order.size
  proved require not @is_too_large(@lineup.order[start])
  claim start < result.end <= @lineup.group_ends[start] and @has_from(start, result)

  var best = @write(start, start + 1) else panic("each record fits by itself")

  // No message has room for more than `@limit / min_record_size` records, so the search loses
  // nothing by stopping there. A try lists all of its records, so without that bound each message
  // of a huge group could cost as much as the whole rest of it.
  var too_far = min(@lineup.group_ends[start], start + @limit / min_record_size) + 1

  // Appending the records gives a guess. It can only be wrong over 16 KB, where an OPT record
  // that's ahead of its place changes which names are in a pointer's reach.
  var writer = copy best.writer, guess = best.end
  while guess + 1 < too_far and @append(edit writer, guess, guess + 1) { guess += 1 }

  while best.end + 1 < too_far {
    invariant start < best.end < too_far <= @lineup.group_ends[start] + 1 and @has_from(start, best)
    decreases too_far - best.end

    near_guess = max(guess, best.end + 1)
    end = if best.end <= guess < too_far { near_guess } else { (best.end + too_far) / 2 }
    if @write(start, end) is some(part) { best = part } else { too_far = end }
  }

  best
}

// Adds the groups that follow a message's first.
fn Cutter.add_groups(self, start: Size, take first: Part) -> Part {
  proved require @has_from(start, first) and @is_edge(first.end)
  claim result.end >= (old first).end and @has_from(start, result) and @is_edge(result.end)

  // While every name is in a pointer's reach, the order of the records doesn't change their size.
  // So these can be measured behind any OPT record, and a try costs only the group's own records.
  var writer = copy first.writer, end = first.end, next_end = first.end
  while end < @lineup.order.size {
    invariant end <= next_end <= @lineup.order.size and @is_edge(end) and @is_edge(next_end)
    decreases @lineup.order.size - end

    next_end = @lineup.group_ends[end]
    if not (@append(edit writer, end, next_end) and is_open(writer)) { break }
    end = next_end
  }

  // The group that stopped that is the last that may be taken, and is measured in its own place.
  for last_end in [next_end, end] {
    if last_end > first.end and @write(start, last_end) is some(part) { return part }
  }

  first
}

// Returns none if these records don't fit with the questions and any OPT record.
fn Cutter.write(self, start: Size, end: Size) -> Part? {
  require start <= end <= @lineup.order.size
  claim (result is not none)
    == (size_alone(@contents.asked, @contents.entries, @lineup.order[start..end]) <= @limit)
  claim if result is some(part) { part.end == end and @has_from(start, part) }

  indexes = @lineup.with_opts(start, end)
  prove listed(@contents.entries, indexes) == opts_and(@contents.entries, @lineup.order[start..end])
  Part { end, writer: try @contents.write_listed(@limit, indexes) }
}

// Puts these records at the end of a message, to measure them. Returns false if they don't fit.
fn Cutter.append(self, edit writer: Writer, start: Size, end: Size) -> Bool {
  from self
  require start <= end <= @lineup.order.size

  @lineup.order[start..end].all(index => writer.add_record(@contents.records[index]))
}

// The rest of this file is only for the proofs.

pub spec fn Cutter.is_too_large(self, index: Size) -> Bool {
  is_too_large(@contents.asked, @contents.entries, index, @limit)
}

pub spec fn Cutter.may_cut_at(self, at: Int) -> Bool {
  is_fair_cut(@contents.asked, @contents.entries, @lineup.order, at, @limit)
}

spec fn Cutter.is_edge(self, at: Int) -> Bool {
  is_group_edge(@contents.entries, @lineup.order, at)
}

// Whether the part is within the limit, and has just the OPT records and those from `start` on.
pub spec fn Cutter.has_from(self, start: Size, part: Part) -> Bool {
  start <= part.end <= @lineup.order.size
    and part.writer.bytes.size <= @limit
    and is_packing_of(
      part.writer.bytes,
      @contents.asked,
      @contents.entries,
      opts_and(@contents.entries, @lineup.order[start..part.end]),
    )
}

// The size of a message that has just the OPT records, if those share no name.
spec fn Cutter.size_around(self) -> Int {
  questions_body(@contents.asked).end() + full_size_of(@contents.entries, @lineup.opts)
}

proof fn full_size_bounds(cutter: Cutter, index: Size) {
  spec entries = cutter.contents.entries

  require index < entries.size, not is_opt(entries[index])

  claim size_alone(cutter.contents.asked, entries, [index])
    <= cutter.size_around() + record_size(entries[index].record)

  opts = cutter.lineup.opts
  at = opts.find_where(opt => goes_before(entries, index, opt)) else opts.size
  merged = opts[..at] + [index] + opts[at..]
  prove listed(entries, merged) == opts_and(entries, [index])
  listing_is_packing(cutter.contents.asked, entries, merged)
  listing_shrinks(cutter.contents.asked, entries, merged)
}
