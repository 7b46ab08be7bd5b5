import random
import ./samples

test "however they're batched, the frames are all there, by time and then by id" (
  seed: u64,
  count: u8,
  batch_size: u8,
  has_wrong_clocks: Bool,
) {
  var rng = random.new(seed), frames = samples.shoot(seed, count)
  for edit frame in frames {
    frame.guests.sort()

    // A span of centuries leaves no room in a place for the microseconds.
    if has_wrong_clocks and rng.chance(0.1) {
      frame.taken = samples.at_second(rng.below(250_000_000_000))
    } else if has_wrong_clocks {
      frame.taken = frame.taken + 1us * rng.below(3)
    }
  }

  rng.shuffle(edit frames)
  batches = frames.chunks(Int(batch_size) + 1).map(chunk => Batch.of(chunk))
  catalog = Catalog.new([Batch.of([])] + batches)
  expect samples.unpacked(catalog) == frames.sorted_by(frame => (frame.taken, frame.id[..]))
  expect catalog.channel_count == (frames.first()?.colors.size else 0)
  for frame in frames.first_items(5) {
    expect catalog.count_before(frame.taken) == frames.count(other => other.taken < frame.taken)
  }
}
