// How alike two frames are, worked out for a block of frames at a time.
//
// It's a weighted sum of three measures, each from 0 to 1. Each is a positive semidefinite kernel,
// and any new one has to be too, or the determinants in group.stet could be negative.
import ./catalog { Catalog, Looks }

// A block is one AVX-512 vector wide, or two for AVX2.
pub const lane_count = 16

// One number for each frame of a block.
pub type Lanes = [F32; lane_count]

// The weights add up to 0.98, so that even an exact duplicate of a frame is 2% new. That keeps
// rounding errors small, and lets a chapter be filled when only duplicates are left.
const time_weight: F32 = 0.45
const color_weight: F32 = 0.33
const guest_weight: F32 = 0.20

// Two frames are half alike in time when they're this far apart, and half alike in color when this
// is the root mean square of the differences between their channels.
const half_alike_seconds: F32 = 30.0
const half_alike_levels: F32 = 24.0

// Color channels go four to a word, as the instruction for dot products takes them. The squared
// differences in a run of this many words still add up to an i32.
const words_per_run = 8192

// Guests with numbers below this have a bit in every lane of a block. The rest are listed.
const common_guests = 1024

type RareGuest { number: u32, lane: Int where 0 <= it < lane_count }

// Up to `lane_count` frames, with one in each lane. What's in a spare lane is meaningless.
pub type Block {
  seconds: [F64; lane_count] = [0.0; lane_count],  // An F32 couldn't tell a day's seconds apart.
  guest_counts: Lanes = [F32(0); lane_count],
  color_words: List<[u8; 4 * lane_count]>,
  color_terms: List<[i32; lane_count]>,  // For each run. See `Block.distance_in_run`.
  guest_bits: List<[u32; lane_count]>,
  rare_guests: List<RareGuest> = [],
}

// One frame, made ready to be compared with many blocks.
pub type Probe {
  seconds: F64,
  guest_count: F32,
  color_scale: F32,
  lowered: List<i8>,         // Each level less 128, in whole words.
  color_squares: List<i32>,  // For each run, the sum of the squares of the levels.
  guest_bits: List<u32>,
}

inline fn seconds_of(taken: Moment) -> F64 { (taken - Moment.epoch()).float_seconds() }

pub fn Probe.new(frames: Catalog, frame: Size) -> Probe {
  Looks { taken, colors, guests } = frames.looks(frame)
  var guest_bits = List.filled(frames.guest_numbers().count().ceil_div(32), u32(0))
  for guest in guests { guest_bits[guest / 32] |= u32(1) << (guest % 32) }

  var lowered = List.filled(colors.size.round_up(4), i8(-128))
  for at, edit level in lowered[..colors.size] { level = i8(Int(colors[at]) - 128) }

  Probe {
    seconds: seconds_of(taken),
    guest_count: F32(guests.size),
    color_scale: half_alike_levels * half_alike_levels * F32(colors.size),
    lowered,
    color_squares: colors.chunks(4 * words_per_run)
      .map(run => { i32(run.sum(level => Int(level) * Int(level))) }),
    guest_bits,
  }
}

// Returns a block with no frames in it.
pub fn Block.new(frames: Catalog) -> Block {
  words = frames.channel_count.ceil_div(4)
  guest_words = min(frames.guest_numbers().count(), common_guests).ceil_div(32)
  Block {
    color_words: List.filled(words, [u8(0); 4 * lane_count]),
    color_terms: List.filled(words.ceil_div(words_per_run), [i32(0); lane_count]),
    guest_bits: List.filled(guest_words, [u32(0); lane_count]),
  }
}

// Replaces the block's frames.
pub simd fn Block.load(edit self, frames: Catalog, members: [u32]) {
  require members.size <= lane_count

  @guest_bits.fill([u32(0); lane_count])
  @rare_guests.clear()
  frames.prefetch(members)
  for lane, frame in members {
    Looks { taken, colors, guests } = frames.looks(frame)
    @seconds[lane] = seconds_of(taken)
    whole = colors.size / 4
    for at, edit word in @color_words[..whole] {
      word[..].store_le32(4 * lane, colors.load_le32(4 * at))
    }

    // The last word is filled up with zeros.
    if 4 * whole < colors.size {
      @color_words[whole][..].store_le32(4 * lane, u32(colors[4 * whole..].load_le64_padded()))
    }

    @guest_counts[lane] = F32(guests.size)
    for number in guests {
      if number < common_guests {
        @guest_bits[number / 32][lane] |= u32(1) << (number % 32)
      } else {
        @rare_guests.push(RareGuest { number, lane })
      }
    }
  }

  for run, edit terms in @color_terms {
    var sums = [i32(0); lane_count]
    for word in @color_words.chunk_up_to(run, words_per_run) {
      var lowered = [i8(0); 4 * lane_count]
      for at in 0..4 * lane_count { lowered[at] = i8(Int(word[at]) - 128) }
      add_dot_products(edit sums, word, lowered)
      add_dot_products(edit sums, word, [i8(-128); 4 * lane_count])
    }

    terms = sums
  }
}

// A run is too short for these sums to wrap.
inline fn add_dot_products(
  edit sums: [i32; lane_count],
  a: [u8; 4 * lane_count],
  b: [i8; 4 * lane_count],
) {
  for lane in 0..lane_count {
    sums[lane] = sums[lane] +% (
      i32(a[4 * lane]) * i32(b[4 * lane]) + i32(a[4 * lane + 1]) * i32(b[4 * lane + 1])
        + i32(a[4 * lane + 2]) * i32(b[4 * lane + 2]) + i32(a[4 * lane + 3]) * i32(b[4 * lane + 3])
    )
  }
}

inline fn Block.color_distance(self, probe: Probe) -> Lanes {
  var distance = @distance_in_run(probe, 0)
  for run in 1..@color_terms.size {
    more = @distance_in_run(probe, run)
    for lane in 0..lane_count { distance[lane] += more[lane] }
  }

  distance
}

// With a for a lane's level and b for the probe's, (a - b)² is a(a - 256) + b² - 2a(b - 128). Only
// the last term needs both frames. The whole is exact, even if a partial sum wraps.
inline fn Block.distance_in_run(self, probe: Probe, run: Size) -> Lanes {
  words = @color_words.chunk_up_to(run, words_per_run)
  probe_words = probe.lowered[4 * run * words_per_run..][..4 * words.size]
  var products = [i32(0); lane_count]
  for at, word in words {
    var repeated = [i8(0); 4 * lane_count]
    for k in 0..4 * lane_count { repeated[k] = probe_words[4 * at + k % 4] }
    add_dot_products(edit products, word, repeated)
  }

  (terms, squares) = (@color_terms[run], probe.color_squares[run])
  var distance = [F32(0); lane_count]
  for lane in 0..lane_count {
    distance[lane] = F32(terms[lane] +% squares -% products[lane] -% products[lane])
  }

  distance
}

inline fn Block.shared_guests(self, probe: Probe) -> Lanes {
  probe_bits = probe.guest_bits[..@guest_bits.size]
  var counts = [i32(0); lane_count]
  for at, bits in @guest_bits {
    wanted = probe_bits[at]
    for lane in 0..lane_count {
      counts[lane] = counts[lane] +% i32((bits[lane] & wanted).count_ones())
    }
  }

  var shared = [F32(0); lane_count]
  for lane in 0..lane_count { shared[lane] = F32(counts[lane]) }
  for guest in @rare_guests {
    if (probe.guest_bits[guest.number / 32] >> (guest.number % 32)) & 1 == 0 { continue }
    for lane in 0..lane_count {
      shared[lane] += if lane == guest.lane { 1.0 } else { 0.0 }
    }
  }

  shared
}

// A frame's similarity to itself is that of an exact duplicate, and not 1. Call this from a
// `simd fn`.
pub inline fn Block.similarity_to(self, probe: Probe) -> Lanes {
  color_distance = @color_distance(probe)
  shared = @shared_guests(probe)
  time_scale = half_alike_seconds * half_alike_seconds
  (seconds, guest_count, color_scale) = (probe.seconds, probe.guest_count, probe.color_scale)
  var similarity = [F32(0); lane_count]
  for lane in 0..lane_count {
    gap = F32(@seconds[lane] - seconds)
    in_either = @guest_counts[lane] + guest_count - shared[lane]

    // Both frames count one extra guest, so that two with nobody in them are alike.
    similarity[lane] = time_weight * time_scale / gap.mul_add(gap, time_scale)
      + color_weight * color_scale / (color_scale + color_distance[lane])
      + guest_weight * (shared[lane] + 1.0) / (in_either + 1.0)
  }

  similarity
}

// For each lane, the position of the probe that's most like it, and their similarity.
pub data Closest { probe: [u32; lane_count], likeness: Lanes }

// The first probe wins a tie.
pub simd fn Block.closest(self, probes: [read Probe]) -> Closest {
  var closest = [u32(0); lane_count], likeness = [F32(0); lane_count]
  for at, probe in probes {
    (position, similarity) = (u32(at), @similarity_to(probe))
    for lane in 0..lane_count {
      is_closer = similarity[lane] > likeness[lane]
      closest[lane] = if is_closer { position } else { closest[lane] }
      likeness[lane] = if is_closer { similarity[lane] } else { likeness[lane] }
    }
  }

  Closest { probe: closest, likeness }
}
