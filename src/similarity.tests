import random
import ./frames { Frame }
import ./plain
import ./samples

// One block is loaded again and again, as it is for the alternates.
fn row_of(frames: Catalog, frame: Size) -> List<F32> {
  var block = Block.new(frames), row = List<F32>()
  for members in List.filled_by(frames.size, other => u32(other)).chunks(lane_count) {
    block.load(frames, members)
    row.extend(block.similarity_to(Probe.new(frames, frame))[..members.size])
  }

  row
}

fn expect_plain_row(frames: [Frame], frame: Frame) {
  catalog = Catalog.of(frames)
  in_order = samples.unpacked(catalog)
  at = in_order.find_where(other => other.id == frame.id) else panic("it's one of the frames")
  row = row_of(catalog, Size(at))
  for index, other in in_order {
    expect (F64(row[index]) - plain.similarity(frame, other)).abs() < 1e-6
  }
}

test "a row matches the plain version" (seed: u64, extra: u8, position: u8) {
  frames = samples.shoot(seed, Int(extra) + 1)
  expect_plain_row(frames, frames[Int(position) % frames.size])
}

test "the last block may be full or nearly empty" {
  frames = samples.shoot(1, each(1, 15, 16, 17, 63, 64, 65, 128))
  expect_plain_row(frames, frames[frames.size - 1])
}

test "a wrong clock and a huge group don't spoil the other entries" {
  crowd = List.filled_by(300, number => "guest {number}")
  frames = [
    samples.frame("reset", -1_700_000_000, gray: 0),
    samples.frame("crowd", 0, guests: crowd),
    samples.frame("crowd again", 1, guests: crowd),
    samples.frame("far future", 250_000_000_000, gray: 255),
  ]

  expect_plain_row(frames, frames[each(0..4)])
}

test "more guests than have bits are still counted" {
  var rng = random.new(1), frames = samples.shoot(1, 20)
  everyone = List.filled_by(common_guests + 200, number => "guest {number}")
  for edit frame in frames {
    frame.guests = rng.sample(everyone[common_guests - 20..], 100)
  }

  frames[0].guests = everyone
  expect_plain_row(frames, frames[each(0, 19)])
}

test "a summary may have any number of colors" {
  channels = 3 * each(1, 2, 3, 4, 16, 87, 4 * words_per_run / 3, 3 * words_per_run)
  var frames = samples.shoot(1, 3), rng = random.new(1)
  frames[0].colors = List.filled(channels, u8(0))
  frames[1].colors = List.filled(channels, u8(255))
  frames[2].colors = rng.bytes(channels)
  expect_plain_row(frames, frames[each(0..3)])
}

test "a burst is alike, and another scene isn't" {
  frames = [
    samples.frame("kiss", 0, guests: ["ana", "ben"]),
    samples.frame("kiss again", 1, guests: ["ana", "ben"], gray: 130),
    samples.frame("toast", 7200, guests: ["cleo"], gray: 30),
  ]

  row = row_of(Catalog.of(frames), 0)
  expect row[0].is_near(0.98, 1e-6) and row[1] > 0.97 and row[2] < 0.1
}
