// Some of a wedding's frames, in the file's order, packed into a few lists.
import ./frames { Frame, Rating }

// A row's id and guests begin where those of the row before it end.
pub data Row { taken: Moment, rating: Rating, id_end: Size, guests_end: Size }

pub data Batch {
  channel_count: Size,
  earliest: Int = Int.max_value(),  // These two are in microseconds.
  latest: Int = Int.min_value(),
  rows: List<Row> = [],
  ids: List<u8> = [],
  colors: List<u8> = [],                  // Each row has `channel_count` of these.
  guests: List<u32> = [],                 // A row has each of its guests once, by number.
  guest_numbers: Map<Text, u32> = Map(),  // They count from 0, and are found by `guest_key`.
}

// The frames' color summaries all have to have the same size.
pub fn Batch.of(frames: [Frame]) -> Batch {
  var batch = Batch { channel_count: frames.first()?.colors.size else 0 }
  for frame in frames {
    batch.ids.extend(frame.id)
    batch.colors.extend(frame.colors)
    for key in frame.guests { batch.guests.push(number_in(edit batch.guest_numbers, key)) }
    batch.end_row(frame.taken, frame.rating)
  }

  batch
}

// Returns the guest's number, which is the next free one if they're new.
pub fn number_in(edit numbers: Map<Text, u32>, key: Str) -> u32 {
  next = u32(numbers.size)
  numbers.get_or_insert(key, next)
}

// Adds a row, which has the id, colors and guests that were added since the last one.
pub inline fn Batch.end_row(edit self, taken: Moment, rating: Rating) {
  (@earliest, @latest) = (min(@earliest, taken.micros()), max(@latest, taken.micros()))
  @rows.push(Row { taken, rating, id_end: @ids.size, guests_end: @guests.size })
}

// Makes a generous guess at the room that so much of a file needs. Growing a list as it fills
// would touch twice the memory, and room that's never used costs none.
pub fn Batch.reserve_for(edit self, file_bytes: Size) {
  @rows.reserve_exact(file_bytes / 64)
  @ids.reserve_exact(file_bytes / 4)
  @colors.reserve_exact(file_bytes / 2)
  @guests.reserve_exact(file_bytes / 10)
}

// Gives the guests the numbers that all batches share, and forgets the batch's own.
pub fn Batch.renumber_guests(edit self, shared_numbers: [u32]) {
  for edit guest in @guests { guest = shared_numbers[guest] }
  @guest_numbers = Map()
}

pub inline fn Batch.id_of(self, row: Size) -> [u8] {
  @ids[(if row == 0 { 0 } else { @rows[row - 1].id_end })..@rows[row].id_end]
}

pub inline fn Batch.guests_of(self, row: Size) -> [u32] {
  @guests[(if row == 0 { 0 } else { @rows[row - 1].guests_end })..@rows[row].guests_end]
}

pub inline fn Batch.colors_of(self, row: Size) -> [u8] { @colors.chunk(row, @channel_count) }
