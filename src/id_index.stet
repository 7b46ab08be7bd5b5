// Finds frames by their ids.
import sorted/numbers
import ./catalog { BitCount, Catalog, frames_per_job, low_part, sort_ties }

// A key has a frame in its low bits, and the hash of that frame's id in the rest. They're sorted by
// hash, then by id and then by frame, so ids whose hashes collide only cost some comparisons.
pub type IdIndex { frames: read Catalog, keys: List<u64>, frame_bits: BitCount }

pub fn IdIndex.new(frames: Catalog) -> IdIndex {
  frame_bits = BitCount(u64(frames.size).bit_width())
  var keys = List.filled(frames.size, u64(0))
  keys.parallel_chunks(frames_per_job, (first, edit part) => {
    for at, edit key in part {
      frame = frames.stored[first + at]
      key = ((hash(frames.id_bytes(frame)) >> frame_bits) << frame_bits) | u64(frame)
    }
  })

  numbers.sort_u64s(edit keys)
  sort_ties(edit keys, frame_bits, (a, b) => {
    frames.id_bytes(Size(low_part(a, frame_bits))) < frames.id_bytes(Size(low_part(b, frame_bits)))
  })

  IdIndex { frames, keys, frame_bits }
}

pub fn IdIndex.find(self, id: Str) -> Size? {
  wanted = hash(id) >> @frame_bits
  at = @keys.partition_point(key => {
    if key >> @frame_bits != wanted { key >> @frame_bits < wanted } else { @id_in(key) < id.bytes }
  })

  key = try @keys.get(at)
  if @id_in(key) == id.bytes { @frame_in(key) } else { none }
}

// Returns the first frame whose id an earlier frame has too.
pub fn IdIndex.first_repeat(self) -> Size? {
  var repeats = List<Size>()
  for at in 1..@keys.size {
    (before, key) = (@keys[at - 1], @keys[at])
    if before >> @frame_bits == key >> @frame_bits and @id_in(before) == @id_in(key) {
      repeats.push(@frame_in(key))
    }
  }

  repeats.min()
}

fn IdIndex.frame_in(self, key: u64) -> Size { Size(low_part(key, @frame_bits)) }
fn IdIndex.id_in(self, key: u64) -> [u8] { @frames.id_bytes(@frame_in(key)) }

// Only the high bits are well mixed.
pub inline fn hash(bytes: [u8]) -> u64 {
  if bytes.size < 8 { return mix(u64(bytes.size), bytes.load_le64_padded()) }
  var state = u64(bytes.size), at = 0
  while at + 8 < bytes.size {
    state = mix(state, bytes.load_le64(at))
    at += 8
  }

  mix(state, bytes.load_le64(bytes.size - 8))
}

pub inline fn mix(state: u64, word: u64) -> u64 {
  (state.rotate_left(29) ^ word) *% 0x9e37_79b9_7f4a_7c15
}
