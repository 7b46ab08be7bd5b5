import random
import ./frames { Frame }
import ./plain
import ./plan { Plan }
import ./reference { Line }
import ./samples { Inputs }

fn expect_reference_album(inputs: Inputs, star_weight: StarWeight, count: Size) {
  wedding = inputs.wedding()
  album = Album.new(wedding, star_weight, count)
  lines = album.pictures.map(picture => Line {
    id: wedding.frames.id(picture.frame),
    turn: picture.turn,
    novelty: picture.novelty,
    gain: picture.gain,
    alternates: album.alternates
      .filter(alternate => alternate.stands_in_for == picture.frame)
      .map(alternate => wedding.frames.id(alternate.frame)),
  })

  Inputs { frames, plan, earlier, min_stars } = inputs
  expect lines == reference.album(frames, plan, star_weight, count, earlier else [], min_stars)
}

test "small albums are exactly the reference's" (seed: u64, star_weight: StarWeight, count: u8) {
  expect_reference_album(samples.random_inputs(seed, samples.guest_names), star_weight, count % 9)
}

test "larger albums are exactly the reference's" {
  seed = each(u64(1), 2, 3)
  var rng = random.new(seed), frames = samples.shoot(seed, 400)
  for edit frame in frames {
    frame.guests = (frame.guests + ["guest {rng.below(70)}"]).sorted()
    if seed == 2 { frame.rating = 5.0 * rng.float() }
  }

  rng.shuffle(edit frames)
  plan = Plan {
    chapters: [samples.chapter("Vows", 0, 25), samples.chapter("Cake", 4000, 12)],
    favorites: Set.of(frames[..5].map(frame => frame.id)),
    rejections: Set.of(frames[5..40].map(frame => frame.id)),
    guests: Map.of_pairs(List.filled_by(Int(seed) * 15, n => ("guest {n}", "Guest {n}"))),
  }

  expect_reference_album(Inputs { frames, plan }, if seed == 3 { 1.0 } else { 2.0 }, 7)
}

// These are where the lazy search has least to go on, or where rounding is worst.
type Ratings = mixed | alike | nearly_alike | worst_and_best
type Scenes = bursts | three_repeated | all_the_same
type Colors = few | many_and_far_apart

// Returns more frames than the shortlists hold, so that every shard has to leave some off.
fn hard_shoot(seed: u64, ratings: Ratings, scenes: Scenes, colors: Colors) -> List<Frame> {
  var rng = random.stream(seed, 2), frames = samples.shoot(seed, 100 + rng.below(60))
  if colors is :many_and_far_apart {
    count = 87 + rng.below(30)
    for edit frame in frames {
      frame.colors =
        List.filled_by(3 * count, at => frame.colors[0] / 128 * 252 + frame.colors[at % 6] % 4)
    }
  }

  originals = copy frames
  for edit frame in frames {
    original = match scenes {
      :bursts => copy frame
      :three_repeated => originals[rng.below(3) * 45]
      :all_the_same => originals[0]
    }

    rating = match ratings {
      :mixed => frame.rating
      :alike => 4.0
      :nearly_alike => 4.0 + F64(rng.below(4)) * 1e-7
      :worst_and_best => if rng.chance(0.1) { 5.0 } else { 0.0 }
    }

    frame = Frame { ..original, id: frame.id, rating }
  }

  frames
}

// The chapters fill up at different turns, and each has rejections among its best frames.
fn hard_plan(seed: u64, frames: [Frame]) -> Plan {
  var rng = random.stream(seed, 3)
  marked = rng.sample(frames.map(frame => frame.id), 20)
  Plan {
    chapters: [
      samples.chapter("Vows", 0, 8 + rng.below(12)),
      samples.chapter("Toasts", 1500, rng.below(3)),
      samples.chapter("Cake", 2000, rng.below(8)),
    ],
    favorites: Set.of(marked[..2]),
    rejections: Set.of(marked[2..]),
    guests: Map.of(samples.guest_names[..rng.below(4)], key => (key, key)),
  }
}

fn expect_plain_gains(frames: [Frame], plan: Plan, star_weight: StarWeight) {
  wedding = samples.wedding(frames, plan)
  in_order = samples.unpacked(wedding.frames)
  var chosen = List<Frame>()
  for picture in Album.new(wedding, star_weight, 0).pictures.sorted_by(picture => picture.turn) {
    expect plain.is_close(picture.gain, plain.gain(chosen, in_order[picture.frame], star_weight))
    chosen.push(in_order[picture.frame])
  }
}

test "ties, like ratings and extreme star weights give the reference's album" {
  (ratings, scenes, star_weight) = (each(Ratings.all), each(Scenes.all), each(1.0, 2.0, 1000.0))
  frames = hard_shoot(7, ratings, scenes, :few)
  expect_reference_album(Inputs { frames, plan: hard_plan(7, frames) }, star_weight, 2)
  expect_plain_gains(frames, hard_plan(7, frames), star_weight)
}

test "more than 86 colors, whose distances an F32 can't hold, give the reference's album" {
  frames = hard_shoot(7, :alike, each(Scenes.bursts, :three_repeated), :many_and_far_apart)
  star_weight = each(1.0, 1000.0)
  expect_reference_album(Inputs { frames, plan: hard_plan(7, frames) }, star_weight, 2)
  expect_plain_gains(frames, hard_plan(7, frames), star_weight)
}

test "any mix of hard cases gives the reference's album" (
  seed: u64,
  ratings: Ratings,
  scenes: Scenes,
  colors: Colors,
  star_weight: StarWeight,
) {
  set_time_limit(120s)
  frames = hard_shoot(seed, ratings, scenes, colors)
  expect_reference_album(Inputs { frames, plan: hard_plan(seed, frames) }, star_weight, 2)
}

test "small revisions are exactly the reference's" (seed: u64, star_weight: StarWeight, count: u8) {
  inputs = samples.random_inputs(seed, samples.guest_names, most_earlier: 12)
  expect_reference_album(inputs, star_weight, count % 9)
}

// There may be more earlier pictures than the shortlists hold.
test "revisions of hard cases are the reference's" (
  seed: u64,
  ratings: Ratings,
  scenes: Scenes,
  is_long: Bool,
) {
  set_time_limit(120s)
  frames = hard_shoot(seed, ratings, scenes, :few)
  earlier = samples.some_ids(seed, frames, if is_long { frames.size } else { 25 })
  expect_reference_album(Inputs { frames, plan: hard_plan(seed, frames), earlier }, 2.0, 2)
}

test "revising an empty album gives a first album's pictures" (seed: u64) {
  first = samples.random_wedding(seed, samples.guest_names)
  again = samples.random_inputs(seed, samples.guest_names, most_earlier: 0).wedding()
  expect Album.new(again, 2.0, 0).pictures == Album.new(first, 2.0, 0).pictures
}

test "revisions with more guests than places are the reference's" (seed: u64) {
  var rng = random.new(seed), frames = samples.shoot(seed, 60)
  keys = List.filled_by(16, number => "guest {number}")
  for edit frame in frames { frame.guests = rng.sample(keys, rng.below(3)).sorted() }
  plan = Plan {
    chapters: [0, 400, 800].map(second => samples.chapter("From {second}", second, rng.below(6))),
    rejections: Set.of(rng.sample(frames.map(frame => frame.id), 10)),
    guests: Map.of(keys, key => (key, key)),
  }

  earlier = samples.some_ids(seed, frames, 14)
  for min_stars in [0.0, samples.some_minimum(seed)] {
    expect_reference_album(Inputs { frames, plan, earlier, min_stars }, 2.0, 1)
  }
}

test "with a minimum, small albums and revisions are the reference's" (
  seed: u64,
  star_weight: StarWeight,
  count: u8,
) {
  for most_earlier in [none, some(Size(12))] {
    inputs =
      samples.random_inputs(seed, samples.guest_names, most_earlier, samples.some_minimum(seed))
    expect_reference_album(inputs, star_weight, count % 9)
  }
}

// At a star weight of 1, weak frames share their groups with the others.
test "with a minimum, hard cases are the reference's" {
  frames = hard_shoot(7, each(Ratings.mixed, :worst_and_best), each(Scenes.all), :few)
  earlier = each(none, some(samples.some_ids(7, frames, frames.size)))
  inputs = Inputs { frames, plan: hard_plan(7, frames), earlier, min_stars: 3.5 }
  expect_reference_album(inputs, each(1.0, 2.0), 2)
}
