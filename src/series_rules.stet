// The terms that `pack_series`'s claims use. They share no code with what they judge.

import ./message { Question }
import ./plain_packer { is_packing_of, packed_size }
import ./reply { Entry, Reply, Series }
import ./rules { is_in_optional_bundle, is_opt, is_same_bundle, reads_back, section_of }

// Whether one entry goes out before another: by section, and then in the order given.
pub spec fn goes_before(entries: [Entry], i: Int, j: Int) -> Bool {
  0 <= i < entries.size
    and 0 <= j < entries.size
    and (section_of(entries[i]) < section_of(entries[j])
      or (section_of(entries[i]) == section_of(entries[j]) and i < j))
}

// Whether these are indexes of entries, in the order that they go out. So none is repeated.
pub spec fn are_in_order(entries: [Entry], indexes: [Size]) -> Bool {
  every a in 0..indexes.size {
    indexes[a] < entries.size
      and every b in a + 1..indexes.size { goes_before(entries, indexes[a], indexes[b]) }
  }
}

// Whether an entry is in a required set, and isn't a spare copy or an OPT record.
pub spec fn goes_once(entry: Entry, entries: [Entry]) -> Bool {
  not is_in_optional_bundle(entry, entries) and not is_opt(entry)
}

// Whether this lists just those entries, in the order that they go out.
pub spec fn is_lineup(entries: [Entry], order: [Size]) -> Bool {
  are_in_order(entries, order)
    and every i in 0..entries.size { order.has(i) == goes_once(entries[i], entries) }
}

// Says for each entry whether it's one of these, or an OPT record.
pub spec fn opts_and(entries: [Entry], indexes: [Size]) -> List<Bool> {
  range_list(0, entries.size).map(i => is_opt(entries[i]) or indexes.any(index => index == i))
}

// The size of a message that has the header, the questions, any OPT record and these entries.
pub spec fn size_alone(questions: [Question], entries: [Entry], indexes: [Size]) -> Int {
  packed_size(questions, entries, opts_and(entries, indexes))
}

// Whether a group begins or ends at this position in the order.
pub spec fn is_group_edge(entries: [Entry], order: [Size], at: Int) -> Bool {
  if at <= 0 or at >= order.size { return true }
  (i, j) = (order[at - 1], order[at])
  not (i < entries.size and j < entries.size and is_same_bundle(entries[i], entries[j], entries))
}

// Whether these positions begin and end a run of neighbours that are in one bundle.
pub spec fn is_group(entries: [Entry], order: [Size], start: Int, end: Int) -> Bool {
  is_group_edge(entries, order, start)
    and is_group_edge(entries, order, end)
    and every at in start + 1..end { not is_group_edge(entries, order, at) }
}

// Whether a cut at this position parts no group that would fit in a message of its own.
pub spec fn is_fair_cut(
  questions: [Question],
  entries: [Entry],
  order: [Size],
  at: Int,
  limit: Int,
) -> Bool {
  every start in 0..at {
    every end in at + 1..order.size + 1 {
      if is_group(entries, order, start, end) {
        size_alone(questions, entries, order[start..end]) > limit
      }
    }
  }
}

// Whether this entry has to go out, and can't.
pub spec fn is_too_large(questions: [Question], entries: [Entry], index: Size, limit: Int) -> Bool {
  index < entries.size
    and goes_once(entries[index], entries)
    and size_alone(questions, entries, [index]) > limit
}

pub spec fn has_too_large(reply: Reply, limit: Int) -> Bool {
  any index: Size { is_too_large(reply.questions, reply.entries, index, limit) }
}

pub spec fn is_first_too_large(reply: Reply, index: Size, limit: Int) -> Bool {
  is_too_large(reply.questions, reply.entries, index, limit) and every other: Size {
    not (is_too_large(reply.questions, reply.entries, other, limit)
      and goes_before(reply.entries, other, index))
  }
}

// Whether the message is what a plain packer makes of the questions and these entries, and a client
// that has no other message finds just those in it.
pub spec fn holds(message: [u8], questions: [Question], entries: [Entry], is_kept: [Bool]) -> Bool {
  is_packing_of(message, questions, entries, is_kept)
    and reads_back(message, questions, entries, is_kept)
}

// Says for each entry whether it's one of these, an OPT record, or optional and not omitted.
pub spec fn extras_and(entries: [Entry], indexes: [Size], omitted: [Size]) -> List<Bool> {
  range_list(0, entries.size).map(i => {
    is_opt(entries[i])
      or indexes.any(index => index == i)
      or (is_in_optional_bundle(entries[i], entries) and not omitted.any(index => index == i))
  })
}

// The entries that go out once, and the position among those at which each message begins. The last
// cut is where the last message ends.
pub spec data Plan { order: List<Size>, cuts: List<Size> }

pub spec fn follows_plan(series: Series, reply: Reply, limit: Int, plan: Plan) -> Bool {
  (order, cuts, count) = (plan.order, plan.cuts, series.messages.size)
  is_lineup(reply.entries, order)
    and cuts.size == count + 1
    and cuts[0] == 0
    and cuts[count] == order.size
    and every m, message in series.messages {
      cuts[m] <= cuts[m + 1] <= order.size
        and is_fair_cut(reply.questions, reply.entries, order, cuts[m], limit)
        and holds(
          message,
          reply.questions,
          reply.entries,
          if m == count - 1 {
            extras_and(reply.entries, order[cuts[m]..cuts[m + 1]], series.omitted)
          } else {
            opts_and(reply.entries, order[cuts[m]..cuts[m + 1]])
          },
        )
    }
}
