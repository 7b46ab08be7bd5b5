// The plain version, which follows README.md's formulas in F64. It shares no code or constants with
// the vector code that it checks.
import ./frames { Frame }

// The similarity of two different frames.
pub fn similarity(a: Frame, b: Frame) -> F64 {
  seconds = (a.taken - b.taken).float_seconds()
  var squares = 0.0
  for channel, level in a.colors { squares += (F64(level) - F64(b.colors[channel])).powi(2) }
  levels = (squares / F64(a.colors.size)).sqrt()
  in_both = a.guests.count(guest => b.guests.has(guest))
  in_either = Set.of(a.guests + b.guests).size

  0.45 / (1.0 + (seconds / 30.0).powi(2))
    + 0.33 / (1.0 + (levels / 24.0).powi(2))
    + 0.20 * F64(in_both + 1) / F64(in_either + 1)
}
