// The plain version, which follows README.md's formulas in F64. It shares no code or constants with
// the vector code that it checks.
import ./frames { Frame }

// The similarity of two different frames.
pub fn similarity(a: Frame, b: Frame) -> F64 {
  seconds = (a.taken - b.taken).float_seconds()
  var squares = 0.0
  for channel, level in a.colors { squares += (F64(level) - F64(b.colors[channel])).powi(2) }
  levels = (squares / F64(a.colors.size)).sqrt()
  in_both = a.guests.count(guest => b.guests.has(guest))
  in_either = Set.of(a.guests + b.guests).size

  0.45 / (1.0 + (seconds / 30.0).powi(2))
    + 0.33 / (1.0 + (levels / 24.0).powi(2))
    + 0.20 * F64(in_both + 1) / F64(in_either + 1)
}

// README.md promises that a gain is within this share of the plain one.
pub const tolerance = 0.001

pub fn is_close(fast: F32, exact: F64) -> Bool { (F64(fast) - exact).abs() <= tolerance * exact }

pub fn gain(chosen: [Frame], frame: Frame, star_weight: F64) -> F64 {
  star_weight.pow(frame.rating) * determinant(chosen + [frame]) / determinant(chosen)
}

// The determinant of the frames' similarity table, by Gaussian elimination.
fn determinant(frames: [Frame]) -> F64 {
  var rows = List.filled_by(frames.size, i => {
    List.filled_by(frames.size, j => if i == j { 1.0 } else { similarity(frames[i], frames[j]) })
  })

  var product = 1.0
  for pivot in 0..rows.size {
    product *= rows[pivot][pivot]
    for below in pivot + 1..rows.size {
      ratio = rows[below][pivot] / rows[pivot][pivot]
      for column in pivot..rows.size { rows[below][column] -= ratio * rows[pivot][column] }
    }
  }

  product
}
