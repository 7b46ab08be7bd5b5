// Reads the cells of a frames file quickly. Each function gives the answer that frames.stet would,
// or none if the cell is wrong, and leaves rare spellings to the general code.
//
// A cell is `text[start..end]`, and the text has to go on for `margin` bytes after it, so that
// whole vectors can be loaded.
import masks
import ./clock
import ./frames { Rating, parse_colors }

pub const margin = 64

// Remembers when some dates began. A date's slot is the low four bits of its last byte.
pub type Calendar { days: [Day; 16] = [Day {}; 16] }

type Day { year_and_month: u64 = 0, day: u16 = 0, start: Moment? = none }

pub fn Calendar.new() -> Calendar { Calendar {} }

pub inline fn Calendar.read_time(edit self, text: [u8], start: Size, end: Size) -> Moment? {
  cell = text[start..end]
  if cell.size >= 19 and cell[10] is ' ' | 'T' {
    if second_of_day(cell.load_le64(11)) is some(second) and micros_of(cell[19..]) is some(micros) {
      return (try @start_of(cell[..10])) + 1us * (second * 1_000_000 + micros)
    }
  }

  clock.parse(try cell.utf8())
}

inline fn Calendar.start_of(edit self, date: [u8]) -> Moment? {
  (year_and_month, day) = (date.load_le64(0), date.load_le16(8))
  edit known = @days[date[9] & 15]
  if known.year_and_month != year_and_month or known.day != day {
    known = Day { year_and_month, day, start: clock.parse("{try date.utf8()} 00:00:00") }
  }

  known.start
}

// Reads HH:MM:SS, but not a leap second.
inline fn second_of_day(word: u64) -> Int? {
  claim if result is some(second) {
    (word >> 16) & 255 == ':'
      and (word >> 40) & 255 == ':'
      and is_pair(word, 0, below: 24)
      and is_pair(word, 3, below: 60)
      and is_pair(word, 6, below: 60)
      and second == 3600 * pair_at(word, 0) + 60 * pair_at(word, 3) + pair_at(word, 6)
  }

  // A digit becomes its value, and a colon 0. Adding 0x76 then overflows any byte that's over 9.
  digits = word ^ 0x3030_3a30_303a_3030
  if ((digits +% 0x7676_7f76_767f_7676) | digits) & 0x8080_8080_8080_8080 != 0 { return none }
  pairs = (digits *% 10) +% (digits >> 8)
  (hour, minute, second) = (Int(pairs & 255), Int((pairs >> 24) & 255), Int((pairs >> 48) & 255))
  prove hour == pair_at(word, 0) by bits
  prove minute == pair_at(word, 3) by bits
  prove second == pair_at(word, 6) by bits
  if hour > 23 or minute > 59 or second > 59 { return none }
  (hour * 60 + minute) * 60 + second
}

spec fn digit_at(word: u64, at: Int) -> Int { Int((word >> (8 * (at & 7))) & 255) - '0' }

spec fn pair_at(word: u64, at: Int) -> Int { 10 * digit_at(word, at) + digit_at(word, at + 1) }

spec fn is_pair(word: u64, at: Int, below: Int) -> Bool {
  0 <= digit_at(word, at) <= 9 and 0 <= digit_at(word, at + 1) <= 9 and pair_at(word, at) < below
}

// Reads nothing, or a point and up to six digits.
inline fn micros_of(fraction: [u8]) -> Int? {
  if fraction.is_empty() { return 0 }
  if fraction[0] != '.' or not (2 <= fraction.size <= 7) { return none }
  var value = 0
  for digit in fraction[1..] {
    if not digit.is_digit() { return none }
    value = value * 10 + Int(digit - '0')
  }

  value * micros_per_unit[fraction.size - 1]
}

const micros_per_unit: [Int; 7] = [1_000_000, 100_000, 10_000, 1000, 100, 10, 1]

// This is also none for a number that has a sign or an exponent.
pub inline fn read_rating(cell: [u8]) -> Rating? {
  if cell.size == 1 and cell[0].is_digit() { return Rating.of(F64(cell[0] - '0')) }
  if cell.size == 3 and cell[0].is_digit() and cell[1] == '.' and cell[2].is_digit() {
    return Rating.of(F64(Int(cell[0] - '0') * 10 + Int(cell[2] - '0')) / 10.0)
  }

  (whole, some(fraction)) = cell.cut('.') else return none
  if whole.is_empty() or fraction.is_empty() { return none }
  if not whole.all(c => c.is_digit()) or not fraction.all(c => c.is_digit()) { return none }
  Rating.of(try cell.to_float())
}

// Adds the cell's channels to the list, or returns false.
pub inline fn read_colors(text: [u8], start: Size, end: Size, edit channels: List<u8>) -> Bool {
  size = channels.size
  is_read = if text[start] == '#' {
    read_spaced_colors(text, start, end, 1, edit channels)
  } else {
    read_spaced_colors(text, start, end, 0, edit channels)
  }

  if is_read { return true }
  channels.truncate(size)
  cell = text[start..end].utf8() else return false
  channels.extend(parse_colors(cell) else return false)
  true
}

type MarkCount = Int where 0 <= it <= 1

// Reads colors that have one space between them, eight at a time. All have a # or none has.
inline fn read_spaced_colors(
  text: [u8],
  start: Size,
  end: Size,
  marks: MarkCount,
  edit channels: List<u8>,
) -> Bool {
  stride = 7 + marks
  if (end + 1 - start) % stride != 0 { return false }
  firsts: u64 = if marks == 1 { 0x0101_0101_0101_0101 } else { 0x0002_0408_1020_4081 }
  (want_marks, want_spaces) = (if marks == 1 { firsts } else { 0 }, firsts << (stride - 1))

  var at = start
  while at < end {
    window = text[at..at + 64]
    var values = [u8(0); 64]
    for k in 0..64 {
      (digit, letter) = (window[k] -% '0', (window[k] | 0x20) -% 'a')
      values[k] = if digit < 10 { digit } else if letter < 6 { letter +% 10 } else { 16 }
    }

    right = (masks.bitmask_x64(k => values[k] < 16) & ~(want_marks | want_spaces))
      | (masks.bitmask_x64(k => window[k] == ' ') & want_spaces)
      | (masks.bitmask_x64(k => window[k] == '#') & want_marks)
    if (~right).trailing_zeros() < min(end - at, 8 * stride) { return false }

    var levels = [u8(0); 64]
    for k in 0..64 {
      high = high_digits[marks][k]
      levels[k] = (values[high & 63] <<% 4) | values[(high +% 1) & 63]
    }

    if end + 1 - at >= 8 * stride {
      channels.extend(levels[..24])
    } else {
      channels.extend(levels[..(end + 1 - at) / stride * 3])
    }

    at += 8 * stride
  }

  true
}

// Where each of 24 channels has its first hex digit, without and with a # before each color.
const high_digits: [[u8; 64]; 2] = [digit_positions(0), digit_positions(1)]

fn digit_positions(marks: Int) -> [u8; 64] {
  var positions = [u8(0); 64]
  for k in 0..24 { positions[k] = u8(k / 3 * (7 + marks) + marks + k % 3 * 2) }
  positions
}
