import ./samples { address, edns, signature }

fn lineup_of(entries: [Entry]) -> Lineup { Lineup(entries, Sets(entries)) }

test "required records go out by section, and a set is never gathered up" {
  lineup = lineup_of([
    Entry { role: :required_additional, record: address("c", 1) },
    Entry { role: :answer, record: address("a", 1) },
    Entry { role: :required_authority, record: address("d", 1) },
    Entry { role: :answer, record: address("b", 1) },
    Entry { role: :answer, record: address("a", 2) },
  ])

  expect lineup.order == [1, 3, 4, 2, 0]
  expect lineup.group_ends == [1, 2, 3, 4, 5]
}

test "a group takes in signatures and other sections, and goes past OPT and optional records" {
  lineup = lineup_of([
    Entry { role: :answer, record: address("a", 1) },
    Entry { role: :answer, record: edns() },
    Entry { role: :answer, record: signature("A", 1) },
    Entry { role: :optional_authority, record: address("b", 1) },
    Entry { role: :optional_additional, record: address("a", 2) },
    Entry { role: :required_additional, record: signature("a", 2) },
  ])

  expect lineup.order == [0, 2, 4, 5]
  expect lineup.group_ends == [3, 3, 3, 4]
}

test "spare copies aren't lined up" {
  item = address("a", 1)
  entries = [
    Entry { role: :optional_authority, record: item },
    Entry { role: :answer, record: item },
  ]
  expect lineup_of(entries).order == [1]
}

test "each OPT record keeps its section, and its place among the others there" {
  entries = [
    Entry { role: :required_additional, record: address("a", 1) },
    Entry { role: :optional_additional, record: edns() },
    Entry { role: :required_additional, record: address("b", 1) },
    Entry { role: :required_authority, record: edns() },
    Entry { role: :answer, record: address("c", 1) },
  ]

  lineup = lineup_of(entries)
  expect lineup.with_opts(0, 3) == [4, 3, 0, 1, 2]
  expect lineup.with_opts(0, 1) == [4, 3, 1]
  expect lineup.with_opts(2, 3) == [3, 1, 2]
  expect lineup.with_opts(1, 1) == [3, 1]
}
