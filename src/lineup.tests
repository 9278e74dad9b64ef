import ./samples {
  address, answer, opt, optional_additional, optional_authority, required_additional,
  required_authority, signature,
}
import ./types

fn lineup_of(entries: [Entry]) -> Lineup { Lineup(entries, Bundles(entries)) }

test "required records go out by section, and a set is never gathered up" {
  lineup = lineup_of([
    required_additional(address("c", 1)),
    answer(address("a", 1)),
    required_authority(address("d", 1)),
    answer(address("b", 1)),
    answer(address("a", 2)),
  ])

  expect lineup.order == [1, 3, 4, 2, 0]
  expect lineup.group_ends == [1, 2, 3, 4, 5]
}

test "a group takes in signatures and other sections, and goes past OPT and optional records" {
  lineup = lineup_of([
    answer(address("a", 1)),
    opt(:answer),
    answer(signature("A", types.a)),
    optional_authority(address("b", 1)),
    optional_additional(address("a", 2)),
    required_additional(signature("a", types.ns)),
  ])

  expect lineup.order == [0, 2, 4, 5]
  expect lineup.group_ends == [3, 3, 3, 4]
}

test "spare copies aren't lined up" {
  item = address("a", 1)
  entries = [optional_authority(item), answer(item)]
  expect lineup_of(entries).order == [1]
}

test "each OPT record keeps its section, and its place among the others there" {
  entries = [
    required_additional(address("a", 1)),
    opt(:optional_additional),
    required_additional(address("b", 1)),
    opt(:required_authority),
    answer(address("c", 1)),
  ]

  lineup = lineup_of(entries)
  expect lineup.with_opts(0, 3) == [4, 3, 0, 1, 2]
  expect lineup.with_opts(0, 1) == [4, 3, 1]
  expect lineup.with_opts(2, 3) == [3, 1, 2]
  expect lineup.with_opts(1, 1) == [3, 1]
}
