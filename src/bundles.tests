import ./message { Record }
import ./samples {
  address, answer, opt, optional_additional, optional_authority, record, required_additional,
  signature,
}
import ./types

test "a set is a name and a type, whatever the case, class or section" {
  var other_class = address("a.b", 3)
  other_class.class_code = 3
  bundles = Bundles([
    optional_additional(address("a.b", 1)),
    optional_additional(record("a.b", types.aaaa, [u8(0); 16])),
    optional_additional(address("ab", 1)),
    optional_authority(address("A.B", 2)),
    optional_additional(other_class),
  ])

  expect bundles.bundle_of == [0, 1, 2, 0, 0]
  expect bundles.all.map(bundle => bundle.members) == [[0, 3, 4], [1], [2]]
}

test "a name's signatures are a set for each type that they cover, and one for those with no data" {
  var empty = record("a", types.rrsig, [])
  empty.class_code = 255
  records = [
    signature("a", types.a),
    signature("a", 257),
    signature("A", types.a, size: 64),
    signature("b", types.a),
    empty,
    signature("a", 0),
    signature("a", types.rrsig),
    Record { ..empty, class_code: 254 },
  ]

  bundles = Bundles(records.map(item => answer(item)))
  expect bundles.bundle_of == [0, 1, 0, 2, 3, 4, 5, 3]
}

test "a name's SIG records are one set, whatever they cover" {
  bundles = Bundles([
    answer(Record { ..signature("a", types.a), type_code: types.sig }),
    optional_authority(Record { ..signature("a", types.ns), type_code: types.sig }),
    answer(address("a", 1)),
  ])

  expect bundles.bundle_of == [0, 0, 1]
}

test "a set is needed as much as its most needed record" {
  bundles = Bundles([
    optional_additional(address("a", 1)),
    answer(address("a", 2)),
    optional_additional(address("a", 3)),
    optional_additional(address("b", 1)),
    opt(:optional_additional),
  ])

  expect bundles.all.map(bundle => bundle.need) == [:required, :optional, :essential]
}

test "optional records that only repeat required ones are a bundle of their own" {
  var repeated = address("A", 2)
  repeated.ttl = 60
  bundles = Bundles([
    optional_additional(repeated),
    answer(address("a", 1)),
    required_additional(address("a", 2)),
    optional_authority(address("a", 1)),
  ])

  expect bundles.bundle_of == [0, 1, 1, 0]
  expect bundles.all.map(bundle => bundle.need) == [:optional, :required]
}

test "they stay with the required ones if any has other data, or another class" {
  var other_class = address("a", 1)
  other_class.class_code = 3
  bundles = Bundles([
    answer(address("a", 1)),
    optional_additional(address("a", 1)),
    optional_additional(each(address("a", 2), other_class)),
  ])

  expect bundles.all == [Bundle { need: :required, members: [0, 1, 2] }]
}
