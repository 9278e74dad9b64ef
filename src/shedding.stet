// Chooses which bundles to leave out of a reply that's too large.

import ./bundles { Bundles, Need }
import ./contents { Contents, Draft }
import ./masks { mask_of }
import ./rules { is_required, keeps_whole_bundles, opt_only, required_only, sheds_in_order }
import ./writer { Limit, Writer }

must not panic

// Returns none if not even the essential records fit.
pub fn shed(contents: Contents, limit: Limit) -> Draft? {
  claim if result is some(draft) {
    draft.writer.bytes.size <= limit and keeps_whole_bundles(contents.entries, draft.is_kept)
  }

  claim if result is some(draft) { sheds_in_order(contents.entries, draft.is_kept) }
  claim if result is some(draft) { contents.is_source_of(draft) }
  claim if contents.fits(opt_only(contents.entries), limit) { result is not none }
  claim if contents.fits(required_only(contents.entries), limit) {
    result is some(draft)
      and every i, entry in contents.entries { draft.is_kept[i] or not is_required(entry) }
  }

  bundles = Bundles(contents.entries)

  // The first try begins with the required bundles, and the second with just any OPT record.
  prove needed_above(:optional, bundles) == required_only(contents.entries)
  prove needed_above(:required, bundles) == opt_only(contents.entries)
  fill(contents, bundles, limit, :optional) else fill(contents, bundles, limit, :required)
}

// Keeps every bundle that's needed more than `level`, those of that level that there's room for,
// and no others. Returns none if the first kind don't fit.
fn fill(contents: Contents, bundles: Bundles, limit: Limit, level: Need) -> Draft? {
  require bundles.bundle_of.size == contents.entries.size
  claim (result is not none) == contents.fits(needed_above(level, bundles), limit)
  claim if result is some(draft) {
    draft.writer.bytes.size <= limit
      and contents.is_source_of(draft)
      and follows_bundles(draft.is_kept, bundles)
      and is_cut_at(level, draft.is_kept, bundles)
  }

  is_needed = bundles.bundle_of.map(position => bundles.all[position].need.is_above(level))
  add_extras(contents, bundles, limit, level, try contents.write(limit, is_needed))
}

// Adds the bundles of this level that there's room for, to a message that has none of them.
pub fn add_extras(
  contents: Contents,
  bundles: Bundles,
  limit: Limit,
  level: Need,
  take base: Draft,
) -> Draft {
  require bundles.bundle_of.size == contents.entries.size,
    base.is_kept.size == contents.entries.size
  proved require base.writer.bytes.size <= limit and contents.is_source_of(base)
  claim result.writer.bytes.size <= limit and contents.is_source_of(result)
  claim adds_whole_bundles(level, (old base).is_kept, result.is_kept, bundles)

  var extras = choose_extras(contents, bundles, level, base.writer)

  // The extras were measured at the end of the message, and now go in their own places. That can
  // only change its size by moving a name beyond a pointer's reach, so under 16 KB they always fit.
  // Otherwise the last of them are dropped, twice as many each time.
  var to_drop = 1
  while not extras.is_empty() {
    if contents.write(limit, select(base.is_kept, bundles, extras)) is some(draft) { return draft }
    if to_drop >= extras.size { break }
    extras.truncate(extras.size - to_drop)
    to_drop *= 2
  }

  base
}

// Says for each entry whether it's kept already, or its bundle is one of the extras.
fn select(is_kept: [Bool], bundles: Bundles, extras: [Size]) -> List<Bool> {
  require is_kept.size == bundles.bundle_of.size,
    every position in extras { position < bundles.all.size }
  claim result.size == is_kept.size
  claim every i, kept in is_kept { result[i] == (kept or extras.has(bundles.bundle_of[i])) }

  is_extra = mask_of(extras, bundles.all.size)
  List.filled_by(is_kept.size, i => is_kept[i] or is_extra[bundles.bundle_of[i]])
}

// Tries each bundle of this level at the end of the message, and returns the positions of those
// that fit. Appending means that a try costs only that bundle's own records.
fn choose_extras(
  contents: Contents,
  bundles: Bundles,
  level: Need,
  take writer: Writer,
) -> List<Size> {
  require bundles.bundle_of.size == contents.entries.size
  claim every position in result {
    position < bundles.all.size and bundles.all[position].need == level
  }

  var extras = List<Size>()
  for position, bundle in bundles.all {
    if bundle.need != level { continue }

    mark = writer.mark()
    if bundle.members.all(index => writer.add_record(contents.records[index])) {
      extras.push(position)
      continue
    }

    // Required bundles may be a chain, such as an alias and its target, so they're left with no
    // gap.
    if level is :required { break }
    writer.rewind(mark)
  }

  extras
}

// Says for each entry whether its bundle is needed more than `level`.
spec fn needed_above(level: Need, bundles: Bundles) -> List<Bool> {
  bundles.bundle_of.map(position => bundles.all[position].need.is_above(level))
}

// Whether the entries of each bundle are all kept, or all omitted.
spec fn follows_bundles(is_kept: [Bool], bundles: Bundles) -> Bool {
  is_kept.size == bundles.bundle_of.size and every i in 0..is_kept.size {
    every j in 0..is_kept.size {
      if bundles.bundle_of[i] == bundles.bundle_of[j] { is_kept[i] == is_kept[j] }
    }
  }
}

// Whether the second selection is the first, and some whole bundles of this level.
pub spec fn adds_whole_bundles(
  level: Need,
  before: [Bool],
  after: [Bool],
  bundles: Bundles,
) -> Bool {
  before.size == after.size == bundles.bundle_of.size and every i in 0..after.size {
    after[i] == before[i]
      or (after[i] and bundles.need_at(i) == level and every j in 0..after.size {
        if bundles.bundle_of[i] == bundles.bundle_of[j] { after[j] }
      })
  }
}

// Whether the bundles that are needed more than `level` are kept, and those needed less are
// omitted.
spec fn is_cut_at(level: Need, is_kept: [Bool], bundles: Bundles) -> Bool {
  is_kept.size == bundles.bundle_of.size and every i in 0..is_kept.size {
    need = bundles.all[bundles.bundle_of[i]].need
    need == level or is_kept[i] == need.is_above(level)
  }
}
