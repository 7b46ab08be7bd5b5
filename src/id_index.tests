import ./samples

fn catalog_of(ids: [Text]) -> Catalog {
  Catalog.of(List.filled_by(ids.size, at => samples.frame(ids[at], at)))
}

test "it agrees with a search of the list" (ids: List<Text>, repeats: List<u8>, other: Text) {
  var all = copy ids
  for at in repeats.first_items(3) {
    if ids.get(at) is some(id) { all.push(id) }
  }

  frames = catalog_of(all)
  index = IdIndex.new(frames)
  for id in all + [other] { expect index.find(id) == all.find(id) }
  repeated = List.filled_by(all.size, at => all[..at].has(all[at]))
  expect index.first_repeat() == repeated.find(true)
}

test "ids with the same hash are told apart" {
  // The hash begins with the size, and the first byte can undo that.
  (short, long) = ("aaaaa", "aaa\u{1}a\u{0}")
  expect hash(short) == hash(long)
  frames = catalog_of([short, long])
  index = IdIndex.new(frames)
  expect index.find(short) == 0 and index.find(long) == 1 and index.first_repeat() is none
  expect IdIndex.new(catalog_of([long, short, long])).first_repeat() == 2
}
