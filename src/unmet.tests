import ./plan { Plan }
import ./samples { chapter, frame }

fn explanations(wedding: Wedding) -> List<Text> {
  find(wedding, selection.select(wedding, 2.0).pictures).map(unmet => unmet.explanation(wedding))
}

test "each chapter that misses its limit is explained" {
  plan = Plan {
    chapters: [
      chapter("Vows", 0, 1),
      chapter("Toasts", 100, 3),
      chapter("Cake", 200, 1),
      chapter("Dance", 300, 2),
    ],
    favorites: Set.of(["a", "b"]),
    rejections: Set.of(["c"]),
  }

  wedding = Wedding.new(
    [frame("a", 0), frame("b", 1), frame("c", 100), frame("d", 101), frame("e", 200)],
    plan,
  )
  expect explanations(wedding) == [
    "Vows is 1 over its limit of 1: it has 2 favorites",
    "Toasts is 2 short of 3: it has 2 frames, with 1 rejected",
    "Dance is 2 short of 2: it has 0 frames",
  ]
}

test "the numbers in the explanations account for every picture" (seed: u64) {
  wedding = samples.random_wedding(seed)
  pictures = selection.select(wedding, 2.0).pictures
  var sizes = wedding.plan.chapters.map(planned => Int(planned.pictures))
  for unmet in find(wedding, pictures) {
    match unmet {
      :too_few_frames(at, shot, rejected) => sizes[at] = shot - rejected
      :too_many_favorites(at, favorites) => sizes[at] = favorites
    }
  }

  for at, size in sizes {
    expect pictures.count(picture => wedding.standings[picture.frame].chapter == at) == size
  }
}
