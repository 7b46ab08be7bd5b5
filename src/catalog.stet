// All of a wedding's frames, in time order. From here on, a frame is named by its position in that
// order. The frames stay in the batches that they were read into, and only their places are sorted.
import sorted/numbers
import ./batch { Batch, number_in }
import ./frames { Frame, Rating }

// How many frames a core takes at a time, when each needs little work.
pub const frames_per_job = 512

pub type BitCount = Int where 0 <= it < 64

pub type Catalog {
  pub readonly size: Size,
  pub readonly channel_count: Size,
  pub readonly guest_numbers: Map<Text, u32>,  // All the batches use these.

  // All the frames, in the order that they lie in memory, which is the quickest to visit them in.
  pub readonly stored: List<u32>,

  batches: List<Batch>,

  // From the lowest bits up, each has a row, a batch, and as much of the time as there's room for.
  places: List<u64>,
  row_bits: BitCount,
  place_bits: BitCount,
}

pub fn Catalog.of(frames: [Frame]) -> Catalog { Catalog.new([Batch.of(frames)]) }

// The batches all have to have the same number of channels, unless they're empty.
pub fn Catalog.new(take batches: List<Batch>) -> Catalog {
  batches.retain(batch => not batch.rows.is_empty())
  var guest_numbers = Map<Text, u32>()
  shared_numbers = batches.map(batch => {
    batch.guest_numbers.map((key, _) => number_in(edit guest_numbers, key))
  })

  batches.parallel_each((at, edit batch) => batch.renumber_guests(shared_numbers[at]))

  row_bits = BitCount(u64(batches.map(batch => batch.rows.size).max() else 0).bit_width())
  place_bits = BitCount(row_bits + u64(batches.size).bit_width())
  var places = roughly_sorted_places(batches, row_bits, place_bits)

  // Ids settle ties, so that the order of the file's rows can't change the album.
  sort_ties(edit places, place_bits, (a, b) => {
    (a_batch, a_row) = unpack(a, row_bits, place_bits)
    (b_batch, b_row) = unpack(b, row_bits, place_bits)
    (batches[a_batch].rows[a_row].taken, batches[a_batch].id_of(a_row))
      < (batches[b_batch].rows[b_row].taken, batches[b_batch].id_of(b_row))
  })

  var firsts = List<Int>.filled(batches.size, 0), stored = List.filled(places.size, u32(0))
  for at in 1..batches.size { firsts[at] = firsts[at - 1] + batches[at - 1].rows.size }
  for frame, place in places {
    (batch, row) = unpack(place, row_bits, place_bits)
    stored[firsts[batch] + row] = u32(frame)
  }

  Catalog {
    size: places.size,
    channel_count: batches.first()?.channel_count else 0,
    guest_numbers,
    stored,
    batches,
    places,
    row_bits,
    place_bits,
  }
}

fn roughly_sorted_places(batches: [Batch], row_bits: BitCount, place_bits: BitCount) -> List<u64> {
  var earliest = Int.max_value(), latest = Int.min_value()
  for batch in batches {
    for row in batch.rows {
      (earliest, latest) = (min(earliest, row.taken.micros()), max(latest, row.taken.micros()))
    }
  }

  if batches.is_empty() { return [] }
  dropped_bits = max(u64(latest - earliest).bit_width() + place_bits - 64, 0)
  var places = List<u64>()
  places.reserve_exact(batches.sum(batch => batch.rows.size))
  for number, batch in batches {
    for at, row in batch.rows {
      time = u64(row.taken.micros() - earliest) >> dropped_bits
      places.push((time << place_bits) | (u64(number) << row_bits) | u64(at))
    }
  }

  numbers.sort_u64s(edit places)
  places
}

// Sorts each run of keys that differ only in their low bits.
pub fn sort_ties(edit keys: [u64], low_bits: BitCount, before: fn(u64, u64) -> Bool) {
  var start = 0
  for end in 1..=keys.size {
    if end < keys.size and keys[end] >> low_bits == keys[start] >> low_bits { continue }
    if end - start > 1 { keys[start..end].sort_with(before) }
    start = end
  }
}

inline fn unpack(place: u64, row_bits: BitCount, place_bits: BitCount) -> (Size, Size) {
  (Size(low_part(place, place_bits) >> row_bits), Size(low_part(place, row_bits)))
}

pub inline fn low_part(key: u64, bits: BitCount) -> u64 { key & ((u64(1) << bits) - 1) }

inline fn Catalog.place(self, frame: Size) -> (Size, Size) {
  unpack(@places[frame], @row_bits, @place_bits)
}

// Returns how many frames were taken before the moment.
pub fn Catalog.count_before(self, moment: Moment) -> Size {
  Size(@places.partition_point(place => {
    (batch, row) = unpack(place, @row_bits, @place_bits)
    @batches[batch].rows[row].taken < moment
  }))
}

pub fn Catalog.id(self, frame: Size) -> Str {
  @id_bytes(frame).utf8() else panic("ids are checked as they're read")
}

pub inline fn Catalog.id_bytes(self, frame: Size) -> [u8] {
  (batch, row) = @place(frame)
  @batches[batch].id_of(row)
}

pub inline fn Catalog.taken(self, frame: Size) -> Moment {
  (batch, row) = @place(frame)
  @batches[batch].rows[row].taken
}

pub inline fn Catalog.rating(self, frame: Size) -> Rating {
  (batch, row) = @place(frame)
  @batches[batch].rows[row].rating
}

// Each guest is here once, by their number in `guest_numbers`.
pub inline fn Catalog.guests(self, frame: Size) -> [u32] {
  (batch, row) = @place(frame)
  @batches[batch].guests_of(row)
}

// Starts to fetch the frames' looks. They're scattered, and often in another core's cache, so this
// saves waiting for each in turn.
pub fn Catalog.prefetch(self, frames: [u32]) {
  for frame in frames { @places.prefetch(frame) }
  for frame in frames {
    (batch, row) = @place(frame)
    @batches[batch].rows.prefetch(row)
    @batches[batch].colors.prefetch(row * @channel_count)
    @batches[batch].colors.prefetch((row + 1) * @channel_count - 1)
  }

  for frame in frames {
    (batch, row) = @place(frame)
    @batches[batch].guests.prefetch(@batches[batch].rows[row].guests_end - 1)
  }
}

// All that a frame is compared by.
pub data Looks { taken: Moment, colors: [u8], guests: [u32] }

pub inline fn Catalog.looks(self, frame: Size) -> Looks {
  (number, row) = @place(frame)
  batch = @batches[number]
  Looks { taken: batch.rows[row].taken, colors: batch.colors_of(row), guests: batch.guests_of(row) }
}
