import ./catalog { Catalog }
import ./samples

fn catalog_of(ids: [Text]) -> Catalog {
  Catalog.of(List.filled_by(ids.size, at => samples.frame(ids[at], at)))
}

test "it agrees with a search of the list" (ids: List<Text>, repeats: List<u8>, other: Text) {
  var all = copy ids
  for at in repeats.first_items(3) {
    if ids.get(at) is some(id) { all.push(id) }
  }

  frames = catalog_of(all)
  for id in all + [other] { expect frames.find(id) == all.find(id) }
  expect frames.has_repeated_ids() == (Set.of(all).size < all.size)
}

test "ids with the same hash are told apart" {
  // The hash begins with the size, and the first byte can undo that.
  (short, long) = ("aaaaa", "aaa\u{1}a\u{0}")
  expect hash(short) == hash(long)
  frames = catalog_of([short, long])
  expect frames.find(short) == 0 and frames.find(long) == 1 and not frames.has_repeated_ids()
  expect catalog_of([long, short, long]).has_repeated_ids()
  expect catalog_of([short]).find(long) is none and catalog_of([long]).find(short) is none
}
