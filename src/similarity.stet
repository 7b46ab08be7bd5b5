// How alike two frames are, worked out for a block of frames at a time.
//
// It's a weighted sum of three measures, each from 0 to 1. Each is a positive semidefinite kernel,
// and any new one has to be too, or the determinants in gains.stet could be negative.
import ./catalog { Catalog }

// A block is eight AVX2 vectors wide, which is enough to hide the latency of a multiply-add.
pub const lane_count = 64

// One number for each frame of a block.
pub type Lanes = [F32; lane_count]

// The weights add up to 0.98, so that even an exact duplicate of a frame is 2% new. That keeps
// rounding errors small, and lets a chapter be filled when only duplicates are left.
const time_weight: F32 = 0.45
const color_weight: F32 = 0.33
const guest_weight: F32 = 0.20

// Two frames are half alike in time when they're this far apart, and half alike in color when this
// is the root mean square of the differences between their channels.
const half_alike_seconds: F32 = 30.0
const half_alike_levels: F32 = 24.0

// Up to `lane_count` frames, with one in each lane. A spare lane is a black frame with no guests.
type Block {
  seconds: [F64; lane_count],  // An F32 couldn't tell the seconds of a day apart.
  channels: List<Lanes>,
  guest_counts: Lanes,
  appearances: Map<u32, [u8; lane_count]>,  // A guest has a 1 for each frame that shows them.
}

// The similarity of every frame to every other. A row is only built when it's asked for.
pub type Table { blocks: List<Block> }

// The similarity of one frame to each of a table's.
pub data Row { blocks: List<Lanes> }

pub fn Row.at(self, index: Size) -> F32 { @blocks[index / lane_count][index % lane_count] }

pub fn Table.new(frames: Catalog) -> Table {
  count = frames.size.ceil_div(lane_count)
  Table { blocks: List.filled_by(count, at => Block.new(frames, at * lane_count)) }
}

// The frame's own entry is that of an exact duplicate, and not 1.
pub fn Table.row(self, frames: Catalog, frame: Size) -> Row {
  Row { blocks: @blocks.map(block => block.similarity_to(frames, frame)) }
}

fn seconds_of(frames: Catalog, frame: Size) -> F64 {
  (frames.taken(frame) - Moment.epoch()).float_seconds()
}

fn Block.new(frames: Catalog, first: Int) -> Block {
  var block = Block {
    seconds: [0.0; lane_count],
    channels: List.filled(frames.channel_count, [F32(0); lane_count]),
    guest_counts: [F32(0); lane_count],
    appearances: Map(),
  }

  for lane in 0..min(lane_count, frames.size - first) {
    frame = Size(first + lane)
    block.seconds[lane] = seconds_of(frames, frame)
    block.guest_counts[lane] = F32(frames.guests(frame).size)
    for channel, level in frames.colors(frame) { block.channels[channel][lane] = F32(level) }
    for guest in frames.guests(frame) {
      block.appearances.get_or_insert(guest, [u8(0); lane_count])[lane] = 1
    }
  }

  block
}

simd fn Block.similarity_to(self, frames: Catalog, frame: Size) -> Lanes {
  (colors, guests) = (frames.colors(frame), frames.guests(frame))
  var color_distance = [F32(0); lane_count]
  for channel, levels in @channels {
    level = F32(colors[channel])
    for lane in 0..lane_count {
      difference = levels[lane] - level
      color_distance[lane] = difference.mul_add(difference, color_distance[lane])
    }
  }

  var shared = [F32(0); lane_count]
  for guest in guests {
    appears = @appearances.get(guest) else continue
    for lane in 0..lane_count { shared[lane] += F32(appears[lane]) }
  }

  seconds = seconds_of(frames, frame)
  guest_count = F32(guests.size)
  time_scale = half_alike_seconds * half_alike_seconds
  color_scale = half_alike_levels * half_alike_levels * F32(@channels.size)
  var similarity = [F32(0); lane_count]
  for lane in 0..lane_count {
    gap = F32(@seconds[lane] - seconds)
    in_either = @guest_counts[lane] + guest_count - shared[lane]

    // Both frames count one extra guest, so that two with nobody in them are alike.
    similarity[lane] = time_weight * time_scale / gap.mul_add(gap, time_scale)
      + color_weight * color_scale / (color_scale + color_distance[lane])
      + guest_weight * (shared[lane] + 1.0) / (in_either + 1.0)
  }

  similarity
}
