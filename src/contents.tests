import ./samples {
  address, answer, optional_additional, question, record, reply_of, required_authority, wire,
}
import ./types

test "entries that are listed are written just as those that are kept" {
  entries = [
    optional_additional(address("ns.example", 53)),
    required_authority(record("example", types.ns, wire("ns.example"))),
    answer(address("a.example", 2)),
    answer(address("a.example", 1)),
  ]

  questions = [question("example", types.a)]
  contents = Contents(reply_of(entries, questions))
  is_kept = List.filled_by(4, _ => each(true, false))
  indexes = [Size(2), 3, 1, 0].filter(index => is_kept[index])
  for limit in 12..100 {
    expect contents.write_listed(limit, indexes)?.bytes
      == contents.write(limit, is_kept)?.writer.bytes
  }
}
