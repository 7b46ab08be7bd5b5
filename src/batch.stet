// Some of a wedding's frames, in the file's order, packed into a few lists.
import ./frames { Frame, Rating }

// A row's id and guests begin where those of the row before it end.
pub data Row { taken: Moment, rating: Rating, id_end: Size, guests_end: Size }

pub type Batch {
  pub channel_count: Size = 0,
  pub readonly earliest: Int = Int.max_value(),  // These two are in microseconds.
  pub readonly latest: Int = Int.min_value(),
  pub readonly rows: List<Row> = [],
  ids: List<u8> = [],
  pub colors: List<u8> = [],                  // Each row has `channel_count` of these.
  guests: List<u32> = [],                     // A row has each of its guests once, by number.
  pub guest_numbers: Map<Text, u32> = Map(),  // They count from 0, and are found by `guest_key`.
}
  claim every row in @rows { @earliest <= row.taken.micros() <= @latest }
  // Every row has an id, which is text, and a list of guests.
  claim id_start(@rows, @rows.size) == @ids.size and guests_start(@rows, @rows.size) <= @guests.size
  claim every at, row in @rows {
    id_start(@rows, at) <= row.id_end <= @ids.size
      and is_utf8(@ids[id_start(@rows, at)..row.id_end])
  }
  claim every at, row in @rows { guests_start(@rows, at) <= row.guests_end <= @guests.size }

spec fn id_start(rows: [Row], row: Int) -> Int { rows.get(row - 1)?.id_end else 0 }

spec fn guests_start(rows: [Row], row: Int) -> Int { rows.get(row - 1)?.guests_end else 0 }

pub fn Batch.new() -> Batch { Batch {} }

// The frames' color summaries all have to have the same size.
pub fn Batch.of(frames: [Frame]) -> Batch {
  var batch = Batch { channel_count: frames.first()?.colors.size else 0 }
  for frame in frames {
    batch.colors.extend(frame.colors)
    for key in frame.guests { batch.add_guest(number_in(edit batch.guest_numbers, key)) }
    batch.end_row(frame.id, frame.taken, frame.rating)
  }

  batch
}

// Returns the guest's number, which is the next free one if they're new.
pub fn number_in(edit numbers: Map<Text, u32>, key: Str) -> u32 {
  next = u32(numbers.size)
  numbers.get_or_insert(key, next)
}

pub inline fn Batch.add_guest(edit self, number: u32) { @guests.push(number) }

// Adds a row, which has the colors and guests that were added since the last one.
pub inline fn Batch.end_row(edit self, id: [u8], taken: Moment, rating: Rating) {
  proved require is_utf8(id)

  (@earliest, @latest) = (min(@earliest, taken.micros()), max(@latest, taken.micros()))
  @ids.extend(id)
  @rows.push(Row { taken, rating, id_end: @ids.size, guests_end: @guests.size })
}

// Makes a generous guess at the room that so much of a file needs. Growing a list as it fills
// would touch twice the memory, and room that's never used costs none.
pub fn Batch.reserve_for(edit self, file_bytes: Size) {
  @rows.reserve_exact(file_bytes / 64)
  @ids.reserve_exact(file_bytes / 4)
  @colors.reserve_exact(file_bytes / 2)
  @guests.reserve_exact(file_bytes / 10)
}

// Gives the guests the numbers that all batches share, and forgets the batch's own.
pub fn Batch.renumber_guests(edit self, shared_numbers: [u32]) {
  for edit guest in @guests { guest = shared_numbers[guest] }
  @guest_numbers = Map()
}

pub inline fn Batch.id_of(self, row: Size) -> [u8] {
  claim is_utf8(result)

  @ids[(if row == 0 { 0 } else { @rows[row - 1].id_end })..@rows[row].id_end]
}

pub inline fn Batch.guests_of(self, row: Size) -> [u32] {
  @guests[(if row == 0 { 0 } else { @rows[row - 1].guests_end })..@rows[row].guests_end]
}

pub inline fn Batch.prefetch_guests(self, row: Size) { @guests.prefetch(@rows[row].guests_end - 1) }

pub inline fn Batch.colors_of(self, row: Size) -> [u8] { @colors.chunk(row, @channel_count) }
