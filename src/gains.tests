import random
import ./catalog { Catalog }
import ./frames { Frame }
import ./plain
import ./plan { Plan }
import ./samples

// Returns the gain of each frame. They have to be in time order.
fn gains_after(frames: [Frame], choices: [Size], star_weight: StarWeight = 2.0) -> List<F32> {
  wedding = samples.wedding(frames, Plan { chapters: [samples.chapter("Day", 0, choices.size)] })
  var gains = Gains.new(wedding, star_weight)
  for chosen in choices { gains.record_choice(wedding, chosen) }
  first_positions(frames.size).map(frame => gains.quality(frame) * gains.novelty(wedding, frame))
}

fn expect_plain_gains(frames: [Frame], choices: [Size], star_weight: StarWeight) {
  gains = gains_after(frames, choices, star_weight)
  chosen = choices.map(index => frames[index])
  for index, frame in frames {
    if choices.has(index) { continue }
    expect plain.is_close(gains[index], plain.gain(chosen, frame, star_weight))
  }
}

fn first_positions(count: Size) -> List<Size> { List.filled_by(count, index => Size(index)) }

type FrameCount = Int where 0 <= it <= 140
type ChoiceCount = Int where 0 <= it <= 8

test "gains match plain determinants" (
  seed: u64,
  remaining: FrameCount,
  chosen: ChoiceCount,
  star_weight: StarWeight,
) {
  frames = samples.unpacked(Catalog.of(samples.shoot(seed, remaining + chosen)))
  var rng = random.new(seed)
  expect_plain_gains(frames, rng.sample(first_positions(frames.size), chosen), star_weight)
}

test "gains match plain determinants when every frame is the same" {
  frames = List.filled_by(82, number => samples.frame("same {number}", 0))
  expect_plain_gains(frames, first_positions(80), 2.0)
}

test "a fair picture of a new scene gains more than a great one of the same moment" {
  frames = [
    samples.frame("kiss", 0, 5.0, ["ana", "ben"]),
    samples.frame("kiss again", 1, 5.0, ["ana", "ben"]),
    samples.frame("toast", 7200, 3.0, ["cleo"], gray: 30),
  ]

  before = gains_after(frames, [])
  expect before[1] == 32.0 and before[2] == 8.0
  after = gains_after(frames, [0])
  expect after[1] < 2.0 and after[2] > 7.9
}

test "the best frame, and the best in a queue, are those that updating every frame would find" (
  seed: u64,
) {
  var rng = random.new(seed)
  plan = Plan { chapters: [samples.chapter("Day", 0, 12)] }
  wedding = samples.wedding(samples.shoot(seed, 12 + rng.below(150)), plan)
  var lazy = Gains.new(wedding, 2.0), eager = Gains.new(wedding, 2.0)
  var left = List.filled_by(wedding.frames.size, frame => u32(frame)), queue = lazy.queue(left)
  for _ in 0..12 {
    ranks = left.map(frame => rank_of(eager.quality(frame) * eager.novelty(wedding, frame), frame))
    var best = frame_of(ranks.max() else no_rank)
    if rng.chance(0.7) {
      expect lazy.best(wedding, :any_usable_frame, _ => true) == best
    } else {
      unfit = best
      best = frame_of(ranks.filter(rank => frame_of(rank) != unfit).max() else break)
      expect lazy.best_in(wedding, edit queue, frame => if frame == unfit { :unfit } else { :fits })
        == best
    }

    lazy.record_choice(wedding, best)
    eager.record_choice(wedding, best)
    left.retain(frame => frame != best)
  }
}

test "in a queue, the earliest frame wins a tie with frames that were out of date" {
  frames = List.filled_by(100, number => samples.frame("same {number.zero_pad(2)}", 0))
  wedding = samples.wedding(frames, Plan { chapters: [samples.chapter("Day", 0, 2)] })
  var gains = Gains.new(wedding, 2.0)
  gains.record_choice(wedding, 0)
  _ = gains.novelty(wedding, each(1, 50, 99))
  var queue = gains.queue(List.filled_by(99, at => u32(at + 1)))
  expect gains.best_in(wedding, edit queue, _ => :fits) == 1
}
