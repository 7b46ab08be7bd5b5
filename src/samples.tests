// Frames for the other tests to use.
import random
import ./catalog { Catalog }
import ./frames { Frame, Rating }
import ./plan { Chapter, Plan }
import ./wedding { Wedding }

pub const guest_names: List<Text> = ["ana", "ben", "cleo", "dev", "eli"]

// Returns the time this many seconds after 10:00 on the wedding day, which is 2026-06-20.
pub fn at_second(second: Int) -> Moment { Moment.from_seconds(1_781_949_600 + second) }

pub fn frame(
  id: Str,
  second: Int,
  rating: Rating = 3.0,
  guests: List<Text> = [],
  gray: u8 = 128,
) -> Frame {
  Frame { id, taken: at_second(second), rating, guests, colors: [gray, gray, gray] }
}

// Returns frames f0, f1 and so on, in time order. They come in bursts, and some are duplicates.
pub fn shoot(seed: u64, count: Size) -> List<Frame> {
  var rng = random.new(seed), frames = List<Frame>(), next = frame("", 0)
  for number in 0..count {
    if number == 0 or rng.chance(0.25) {
      next.taken = next.taken + Duration.from_seconds(rng.below(200))
      next.colors = rng.bytes(6)
      next.guests = rng.sample(guest_names, rng.below(4))
    } else if rng.chance(0.8) {
      next.taken = next.taken + Duration.from_ms(rng.below(2000))
      for edit level in next.colors { level ^= u8(rng.below(8)) }
    }

    frames.push(Frame { ..next, id: "f{number}", rating: F64(rng.below(11)) / 2.0 })
  }

  frames
}

pub fn chapter(name: Str, second: Int, pictures: Size) -> Chapter {
  Chapter { name, starts: at_second(second), pictures }
}

// All that a wedding is made from, as plain values that a test can read or vary.
pub data Inputs {
  frames: List<Frame>,
  plan: Plan,
  earlier: List<Text>? = none,
  min_stars: Rating = 0.0,
}

pub fn Inputs.wedding(self) -> Wedding { wedding(@frames, @plan, @earlier, @min_stars) }

// Returns up to 80 frames, in the order that the wedding has them. The chapters are often too
// small, or have too many favorites. Given `most_earlier`, it's a revision.
pub fn random_inputs(
  seed: u64,
  guests: [Text] = [],
  most_earlier: Size? = none,
  min_stars: Rating = 0.0,
) -> Inputs {
  var rng = random.stream(seed, 1), plan = Plan { chapters: [] }, second = 0
  for number in 0..=rng.below(3) {
    plan.chapters.push(chapter("Chapter {number}", second, rng.below(5)))
    second += 1 + rng.below(600)
  }

  frames = shoot(seed, rng.below(if rng.chance(0.5) { 12 } else { 81 }))
  for shot in rng.sample(frames, min(frames.size, rng.below(5))) { plan.favorites.add(shot.id) }
  for shot in frames {
    if rng.chance(0.2) and not plan.favorites.has(shot.id) { plan.rejections.add(shot.id) }
  }

  plan.guests = Map.of(guests, key => (key, key))
  in_order = unpacked(Catalog.of(frames))
  earlier = most_earlier.map(most => some_ids(seed, in_order, most))
  Inputs { frames: in_order, plan, earlier, min_stars }
}

pub fn random_wedding(seed: u64, guests: [Text] = []) -> Wedding {
  random_inputs(seed, guests).wedding()
}

pub fn wedding(
  frames: [Frame],
  plan: Plan,
  earlier: List<Text>? = none,
  min_stars: Rating = 0.0,
) -> Wedding {
  Wedding.new(Catalog.of(frames), plan, earlier, min_stars)
}

// Returns the ids of up to `most` of the frames, in any order, to stand for an earlier album.
pub fn some_ids(seed: u64, frames: [Frame], most: Size) -> List<Text> {
  var rng = random.stream(seed, 4)
  rng.sample(frames.map(shot => shot.id), rng.below(min(most, frames.size) + 1))
}

// Returns a minimum that sample frames are often rated at exactly.
pub fn some_minimum(seed: u64) -> Rating {
  var rng = random.stream(seed, 5)
  F64(1 + rng.below(20)) / 4.0
}

// Returns the catalog's frames as records, in time order.
pub fn unpacked(frames: Catalog) -> List<Frame> {
  keys = frames.guest_numbers().keys()
  List.filled_by(frames.size, at => {
    frame = Size(at)
    Frame {
      id: frames.id(frame),
      taken: frames.taken(frame),
      rating: frames.rating(frame),
      guests: frames.guests(frame).map(number => keys[number]).sorted(),
      colors: frames.looks(frame).colors,
    }
  })
}
