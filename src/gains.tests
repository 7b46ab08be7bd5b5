import random
import ./frames { Frame }
import ./plain
import ./samples

fn gains_after(frames: [Frame], choices: [Size], star_weight: StarWeight = 2.0) -> Gains {
  catalog = Catalog.of(frames)
  var gains = Gains.new(catalog, star_weight)
  for chosen in choices { gains.record_choice(chosen, Probe.new(catalog, chosen)) }

  gains
}

fn expect_plain_gains(frames: [Frame], choices: [Size], star_weight: StarWeight) {
  gains = gains_after(frames, choices, star_weight)
  chosen = choices.map(index => frames[index])
  for index, frame in frames {
    if choices.has(index) { continue }
    expect plain.is_close(gains.gain(index), plain.gain(chosen, frame, star_weight))
  }
}

fn first_positions(count: Size) -> List<Size> { List.filled_by(count, index => Size(index)) }

type FrameCount = Int where 0 <= it <= 140
type ChoiceCount = Int where 0 <= it <= 8

test "gains match plain determinants" (
  seed: u64,
  remaining: FrameCount,
  chosen: ChoiceCount,
  star_weight: StarWeight,
) {
  frames = samples.unpacked(Catalog.of(samples.shoot(seed, remaining + chosen)))
  var rng = random.new(seed)
  expect_plain_gains(frames, rng.sample(first_positions(frames.size), chosen), star_weight)
}

test "gains match plain determinants when every frame is the same" {
  frames = List.filled(82, samples.frame("same", 0))
  expect_plain_gains(frames, first_positions(80), 2.0)
}

test "a fair picture of a new scene gains more than a great one of the same moment" {
  frames = [
    samples.frame("kiss", 0, 5.0, ["ana", "ben"]),
    samples.frame("kiss again", 1, 5.0, ["ana", "ben"]),
    samples.frame("toast", 7200, 3.0, ["cleo"], gray: 30),
  ]

  before = gains_after(frames, [])
  expect before.gain(1) == 32.0 and before.gain(2) == 8.0
  after = gains_after(frames, [0])
  expect after.gain(1) < 2.0 and after.gain(2) > 7.9
}
