import ./message { Header }
import ./samples { address, question, record, wire }

test "entries that are listed are written just as those that are kept" {
  entries = [
    Entry { role: :optional_additional, record: address("ns.example", 53) },
    Entry { role: :required_authority, record: record("example", 2, wire("ns.example")) },
    Entry { role: :answer, record: address("a.example", 2) },
    Entry { role: :answer, record: address("a.example", 1) },
  ]

  questions = [question("example", 1)]
  contents = Contents(Reply { header: Header { id: 7 }, questions, entries })
  is_kept = List.filled_by(4, _ => each(true, false))
  indexes = [Size(2), 3, 1, 0].filter(index => is_kept[index])
  for limit in 12..100 {
    expect contents.write_listed(limit, indexes)?.bytes
      == contents.write(limit, is_kept)?.writer.bytes
  }
}
