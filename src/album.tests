import random
import ./frames { Frame }
import ./plan { Plan }
import ./reference { Line }
import ./samples

fn expect_reference_album(frames: [Frame], plan: Plan, star_weight: StarWeight, count: Size) {
  wedding = samples.wedding(frames, plan)
  album = Album.new(wedding, star_weight, count)
  lines = album.pictures.map(picture => Line {
    id: wedding.frames.id(picture.frame),
    turn: picture.turn,
    novelty: picture.novelty,
    gain: picture.gain,
    alternates: album.alternates
      .filter(alternate => alternate.stands_in_for == picture.frame)
      .map(alternate => wedding.frames.id(alternate.frame)),
  })

  expect lines == reference.album(frames, plan, star_weight, count)
}

test "small albums are exactly the reference's" (seed: u64, star_weight: StarWeight, count: u8) {
  wedding = samples.random_wedding(seed, samples.guest_names)
  expect_reference_album(samples.unpacked(wedding.frames), wedding.plan, star_weight, count % 9)
}

test "larger albums are exactly the reference's" {
  seed = each(u64(1), 2, 3)
  var rng = random.new(seed), frames = samples.shoot(seed, 400)
  for edit frame in frames {
    frame.guests = (frame.guests + ["guest {rng.below(70)}"]).sorted()
    if seed == 2 { frame.rating = 5.0 * rng.float() }
  }

  rng.shuffle(edit frames)
  plan = Plan {
    chapters: [samples.chapter("Vows", 0, 25), samples.chapter("Cake", 4000, 12)],
    favorites: Set.of(frames[..5].map(frame => frame.id)),
    rejections: Set.of(frames[5..40].map(frame => frame.id)),
    guests: Map.of_pairs(List.filled_by(Int(seed) * 15, n => ("guest {n}", "Guest {n}"))),
  }

  expect_reference_album(frames, plan, if seed == 3 { 1.0 } else { 2.0 }, 7)
}
