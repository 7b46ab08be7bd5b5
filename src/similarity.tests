import ./frames { Frame }
import ./plain
import ./samples

fn expect_plain_row(frames: [Frame], frame: Frame) {
  catalog = Catalog.of(frames)
  in_order = samples.unpacked(catalog)
  at = in_order.find_where(other => other.id == frame.id) else panic("it's one of the frames")
  row = Table.new(catalog).row(catalog, Size(at))
  for index, other in in_order {
    expect (F64(row.at(index)) - plain.similarity(frame, other)).abs() < 1e-6
  }
}

test "a row matches the plain version" (seed: u64, extra: u8, position: u8) {
  frames = samples.shoot(seed, Int(extra) + 1)
  expect_plain_row(frames, frames[Int(position) % frames.size])
}

test "the last block may be full or nearly empty" {
  frames = samples.shoot(1, each(1, 63, 64, 65, 128))
  expect_plain_row(frames, frames[frames.size - 1])
}

test "a wrong clock and a huge group don't spoil the other entries" {
  crowd = List.filled_by(300, number => "guest {number}")
  frames = [
    samples.frame("reset", -1_700_000_000, gray: 0),
    samples.frame("crowd", 0, guests: crowd),
    samples.frame("crowd again", 1, guests: crowd),
    samples.frame("far future", 250_000_000_000, gray: 255),
  ]

  expect_plain_row(frames, frames[each(0..4)])
}

test "a burst is alike, and another scene isn't" {
  frames = [
    samples.frame("kiss", 0, guests: ["ana", "ben"]),
    samples.frame("kiss again", 1, guests: ["ana", "ben"], gray: 130),
    samples.frame("toast", 7200, guests: ["cleo"], gray: 30),
  ]

  row = Table.new(Catalog.of(frames)).row(Catalog.of(frames), 0)
  expect row.at(0).is_near(0.98, 1e-6) and row.at(1) > 0.97 and row.at(2) < 0.1
}
