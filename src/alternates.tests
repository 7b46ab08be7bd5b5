import ./frames { Frame }
import ./plain
import ./plan { Plan }
import ./reference
import ./samples { chapter }
import ./selection

// The album is just the favorites.
fn offers(frames: [Frame], favorites: [Text], count: Size, guests: [Text] = []) -> List<Text> {
  wedding = samples.wedding(frames, Plan {
    chapters: [chapter("Day", 0, favorites.size)],
    favorites: Set.of(favorites),
    guests: Map.of(guests, key => (key, key)),
  })

  var chosen = selection.select(wedding, 2.0)
  find(wedding, chosen.pictures, edit chosen.gains, count).map(alternate => {
    "{wedding.frames.id(alternate.frame)} for {wedding.frames.id(alternate.stands_in_for)}"
  })
}

fn kisses_and_cake() -> List<Frame> {
  [
    samples.frame("cake", 0, 5.0, gray: 20),
    samples.frame("kiss", 5000, 5.0, ["ana", "gran"]),
    samples.frame("poor kiss", 5001, 2.0, ["ana", "gran"]),
    samples.frame("good kiss", 5002, 4.0, ["ana"]),
    samples.frame("rings", 5300, 5.0, ["ana"], gray: 170),
  ]
}

test "other takes of the same moment come first, from best to worst" {
  expect offers(kisses_and_cake(), ["kiss"], 1 << 50)
    == ["good kiss for kiss", "poor kiss for kiss", "rings for kiss", "cake for kiss"]
  expect offers(kisses_and_cake(), ["kiss"], 0).is_empty()
}

test "a picture with no lookalike gets something new, and not its neighbor's retake" {
  expect offers(kisses_and_cake(), ["cake", "kiss"], 1) == ["good kiss for kiss", "rings for cake"]
}

// With the same colors and guests, the similarity is 0.804 at 24 seconds apart, and 0.796 at 25.
test "a frame is a retake from a similarity of 0.8" {
  (gap, for_cake) = each((24, false), (25, true))
  frames = [
    samples.frame("cake", 0, gray: 20),
    samples.frame("kiss", 5000),
    samples.frame("near", 5001),
    samples.frame("far", 5000 + gap),
  ]

  expect offers(frames, ["cake", "kiss"], 1).has("far for cake") == for_cake
}

test "a frame that's as like two pictures is a retake of the earlier" {
  frames = [samples.frame("first", 0), samples.frame("b", 5), samples.frame("c", 5)]
  expect offers(frames.list() + [samples.frame("last", 10)], ["first", "last"], 2)
    == ["b for first", "c for first"]
}

test "the only picture of a requested guest has only alternates that show them" {
  expect offers(kisses_and_cake(), ["kiss"], 3, ["gran"]) == ["poor kiss for kiss"]
}

test "any one alternate can be swapped in without harm" (seed: u64, count: u8) {
  wedding = samples.random_wedding(seed, ["ana", "ben"])
  var chosen = selection.select(wedding, 2.0)
  pictures = chosen.pictures.map(picture => picture.frame)
  alternates = find(wedding, chosen.pictures, edit chosen.gains, count)
  var seen = Set.of(pictures)
  for alternate in alternates {
    expect seen.add(alternate.frame)
    expect not wedding.plan.rejections.has(wedding.frames.id(alternate.frame))
    expect wedding.standings[alternate.frame].chapter
      == wedding.standings[alternate.stands_in_for].chapter
    expect alternates.count(other => other.stands_in_for == alternate.stands_in_for) <= count
    swapped =
      pictures.map(frame => if frame == alternate.stands_in_for { alternate.frame } else { frame })
    for guest in wedding.guests {
      if guest.frames.any(frame => pictures.has(frame)) {
        expect guest.frames.any(frame => swapped.has(frame))
      }
    }
  }
}

// Returns the frame's plain similarity to the picture of its chapter that it's most like.
fn best_likeness(frame: Size, pictures: [Picture], frames: [Frame], wedding: Wedding) -> F64 {
  var best = 0.0
  for picture in pictures {
    if wedding.standings[picture.frame].chapter != wedding.standings[frame].chapter { continue }
    best = max(best, plain.similarity(frames[frame], frames[picture.frame]))
  }

  best
}

test "no alternate is a retake of another picture" (seed: u64, count: u8, is_revision: Bool) {
  most_earlier: Size? = if is_revision { 12 } else { none }
  inputs = samples.random_inputs(seed, ["ana", "ben"], most_earlier)
  (frames, wedding) = (inputs.frames, inputs.wedding())
  var chosen = selection.select(wedding, 2.0)
  for alternate in find(wedding, chosen.pictures, edit chosen.gains, count) {
    best = best_likeness(alternate.frame, chosen.pictures, frames, wedding)
    if best < 0.8 * (1.0 + plain.tolerance) { continue }

    // An F32 can't tell closer similarities apart.
    expect plain.similarity(frames[alternate.frame], frames[alternate.stands_in_for]) > best - 1e-6
  }
}

test "a picture lacks an alternate only when its chapter has run out, but for others' retakes" (
  seed: u64,
) {
  wedding = samples.random_wedding(seed)
  frames = samples.unpacked(wedding.frames)
  var chosen = selection.select(wedding, 2.0)
  alternates = find(wedding, chosen.pictures, edit chosen.gains, 2)
  used = chosen.pictures.map(picture => picture.frame) + alternates.map(other => other.frame)
  for picture in chosen.pictures {
    if alternates.count(other => other.stands_in_for == picture.frame) == 2 { continue }
    for frame, standing in wedding.standings {
      if standing.chapter != wedding.standings[picture.frame].chapter { continue }
      if standing.verdict is :rejected or used.has(frame) { continue }
      expect best_likeness(frame, chosen.pictures, frames, wedding) >= 0.8 * (1.0 - plain.tolerance)

      // A later picture has to be closer, but an earlier one wins a tie.
      own = reference.similarity(frames[frame], frames[picture.frame])
      expect chosen.pictures.any(other => {
        likeness = reference.similarity(frames[frame], frames[other.frame])
        wedding.standings[other.frame].chapter == standing.chapter
          and (likeness > own or (likeness == own and other.frame < picture.frame))
      })
    }
  }
}
