import random
import sim

fn padded(cell: [u8]) -> List<u8> { concat([cell, " ffffff".repeat(10)]) }

// Changes, drops or adds up to two bytes.
fn damaged(cell: Str) -> List<u8> {
  var bytes = copy cell.bytes
  for _ in 0..Sim.below(3) {
    at = Sim.below(bytes.size + 1)
    byte = if Sim.below(3) == 0 {
      u8(Sim.below(256))
    } else {
      "0123569:.-/ #fgGTt\t"[Sim.below(19)]
    }

    if at < bytes.size and Sim.below(4) > 0 { bytes.remove(at) }
    if Sim.below(4) > 0 { bytes.insert(at, byte) }
  }

  bytes
}

test "times are read as the clock module reads them" (_run: u8) {
  var calendar = Calendar {}
  for _ in 0..40 {
    date = sim.one_of(["2026-06-20", "2026-06-30", "2024-02-29", "1969-12-31", "9999-12-31"])
    time = sim.one_of(["00:00:00", "14:03:22", "23:59:59", "23:59:60", "24:00:00", "20:60:00"])
    fraction = sim.one_of(["", ".2", ".250", ".999999", ".1234567"])
    cell = damaged("{date}{sim.one_of([" ", "T"])}{time}{fraction}")
    expect calendar.read_time(padded(cell), 0, cell.size) == clock.parse(cell.utf8_lossy())
  }
}

test "a rating that's read is the nearest number to its text" (_run: u8) {
  cell = damaged(sim.one_of(["0", "5", "4.5", "3.25", "05.0"]))
  if read_rating(cell) is some(rating) { expect rating == cell.to_float() }
}

test "every usual rating is read" {
  for tenths in 0..=50 {
    cell = "{tenths / 10}.{tenths % 10}"
    expect read_rating(cell) == cell.to_float() and read_rating("{cell}0") == cell.to_float()
  }

  expect read_rating("5") == 5.0 and read_rating("6") is none and read_rating("5.1") is none
}

test "colors are read as the frames module reads them" (seed: u64) {
  var rng = random.new(seed)
  for _ in 0..10 {
    mark = sim.one_of(["", "#"])
    colors = List.filled_by(rng.below(26), _ => "{mark}{rng.below(1 << 24).hex(6)}").join(" ")
    cell = damaged(if rng.chance(0.3) { colors.upper_ascii() } else { colors })
    var channels: List<u8> = [7]
    is_read = read_colors(padded(cell), 0, cell.size, edit channels)
    expected = parse_colors(cell.utf8_lossy())
    expect is_read == (expected is not none)
    if expected is some(levels) { expect channels == [u8(7)].list() + levels }
  }
}
