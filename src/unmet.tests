import ./frames { Frame }
import ./plan { Plan }
import ./samples { chapter, frame }
import ./selection

fn explanations(wedding: Wedding) -> List<Text> {
  find(wedding, selection.select(wedding, 2.0).pictures).map(unmet => unmet.explanation(wedding))
}

test "each chapter that misses its limit is explained" {
  plan = Plan {
    chapters: [
      chapter("Vows", 0, 1),
      chapter("Toasts", 100, 3),
      chapter("Cake", 200, 1),
      chapter("Dance", 300, 2),
    ],
    favorites: Set.of(["a", "b"]),
    rejections: Set.of(["c"]),
  }

  wedding = samples.wedding(
    [frame("a", 0), frame("b", 1), frame("c", 100), frame("d", 101), frame("e", 200)],
    plan,
  )
  expect explanations(wedding) == [
    "Vows is 1 over its limit of 1: it has 2 favorites",
    "Toasts is 2 short of 3: it has 2 frames, with 1 rejected",
    "Dance is 2 short of 2: it has 0 frames",
  ]
}

test "the numbers in the explanations account for every picture" (seed: u64) {
  wedding = samples.random_wedding(seed, samples.guest_names)
  pictures = selection.select(wedding, 2.0).pictures
  var sizes = wedding.plan.chapters.map(planned => Int(planned.pictures))
  for unmet in find(wedding, pictures) {
    match unmet {
      :too_few_frames(at, shot, rejected, weak) => sizes[at] = shot - rejected - weak
      :too_many_favorites(at, favorites) => sizes[at] = favorites
      :missing_guest(_, _) => {}
    }
  }

  for at, size in sizes {
    expect pictures.count(picture => wedding.standings[picture.frame].chapter == at) == size
  }
}

test "each requested guest who isn't seen is explained" {
  plan = Plan {
    chapters: [chapter("Day", 0, 1)],
    favorites: Set.of(["a"]),
    rejections: Set.of(["b"]),
    guests: Map.of_pairs([("ana", "Ana"), ("ben", "Ben"), ("cleo", "Cleo"), ("dev", "Dev")]),
  }

  frames: List<Frame> = [
    frame("a", 0, guests: ["ana"]),
    frame("b", 1, guests: ["ben"]),
    frame("c", 2, guests: ["cleo"]),
  ]
  expect explanations(samples.wedding(frames, plan)) == [
    "Ben isn't in the album: every frame with that tag was rejected",
    "Cleo isn't in the album: {Absence.no_room.message}",
    "Dev isn't in the album: no frame has that tag",
  ]
}

test "a guest who is only in a chapter of no pictures isn't said to be crowded out" {
  plan = Plan {
    chapters: [chapter("Rehearsal", 0, 0), chapter("Vows", 100, 1)],
    guests: Map.of_pairs([("gran", "Gran")]),
  }

  frames: List<Frame> = [frame("a", 0, guests: ["gran"]), frame("b", 100)]
  expect explanations(samples.wedding(frames, plan))
    == ["Gran isn't in the album: every chapter with a usable frame has a limit of 0"]
}

test "a missing guest never lost their place to a picture that nobody asked for" (seed: u64) {
  wedding = samples.random_wedding(seed, ["ana", "ben"])
  frames = samples.unpacked(wedding.frames)
  pictures = selection.select(wedding, 2.0).pictures
  for unmet in find(wedding, pictures) {
    :missing_guest(name, reason) = unmet else continue
    for index, standing in wedding.standings {
      if standing.verdict is :rejected or not frames[index].guests.has(name) { continue }
      limit = wedding.plan.chapters[standing.chapter].pictures
      expect reason is :no_room or (reason is :zero_limit and limit == 0)
      for picture in pictures {
        if wedding.standings[picture.frame].chapter != standing.chapter { continue }
        rival = frames[picture.frame]
        expect wedding.plan.favorites.has(rival.id)
          or rival.guests.any(key => wedding.plan.guests.has(key))
      }
    }
  }
}
