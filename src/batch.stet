// Some of a wedding's frames, in the file's order, packed into a few lists.
import ./frames { Frame, Rating, have_same_color_count }
import ./guest_numbers { GuestNumbers }

// A row's id and guests begin where those of the row before it end.
pub data Row { taken: Moment, rating: Rating, id_end: Size, guests_end: Size }

pub type Batch {
  pub channel_count: Size = 0,
  pub readonly earliest: Int = Int.max_value(),  // These two are in microseconds.
  pub readonly latest: Int = Int.min_value(),
  pub readonly rows: List<Row> = [],
  ids: List<u8> = [],
  pub colors: List<u8> = [],  // Each row has `channel_count` of these.
  guests: List<u32> = [],     // A row has each of its guests once, by number.
  pub guest_numbers: GuestNumbers = GuestNumbers.new(),
}
  claim every row in @rows { @earliest <= row.taken.micros() <= @latest }
  // Every row has an id, which is text, and a list of guests.
  claim id_start(@rows, @rows.size) == @ids.size and guests_start(@rows, @rows.size) <= @guests.size
  claim every at, row in @rows {
    id_start(@rows, at) <= row.id_end <= @ids.size
      and is_utf8(@ids[id_start(@rows, at)..row.id_end])
  }
  claim every at, row in @rows { guests_start(@rows, at) <= row.guests_end <= @guests.size }

spec fn id_start(rows: [Row], row: Int) -> Int { rows.get(row - 1)?.id_end else 0 }

spec fn guests_start(rows: [Row], row: Int) -> Int { rows.get(row - 1)?.guests_end else 0 }

pub fn Batch.new() -> Batch { Batch {} }

pub fn Batch.of(frames: [Frame]) -> Batch {
  proved require have_same_color_count(frames)
  claim result.rows.size == frames.size
  claim every row, frame in frames { result.holds(row, result.guest_numbers, frame) }

  var batch = Batch { channel_count: frames.first()?.colors.size else 0 }
  for at, frame in frames {
    invariant batch.rows.size == at and batch.ends_with_a_row()
    invariant every row in 0..at { batch.holds(row, batch.guest_numbers, frames[row]) }

    batch.add(frame)
  }

  batch
}

spec fn Batch.ends_with_a_row(self) -> Bool {
  @guests.size == guests_start(@rows, @rows.size) and @colors.size == @rows.size * @channel_count
}

pub spec fn Batch.holds(self, row: Int, numbers: GuestNumbers, frame: Frame) -> Bool {
  0 <= row < @rows.size
    and @id_of(row) == frame.id.bytes
    and @rows[row].taken == frame.taken
    and identical(@rows[row].rating, frame.rating)
    and @has_colors(row, frame.colors)
    and numbers.names(@guests_of(row), frame.guests)
}

pub spec fn Batch.has_colors(self, row: Int, colors: [u8]) -> Bool {
  colors.size == @channel_count and appears_at(@colors, colors, row * @channel_count)
}

fn Batch.add(edit self, frame: Frame) {
  proved require @ends_with_a_row() and frame.colors.size == @channel_count
  claim @rows.size == old @rows.size + 1
    and @ends_with_a_row()
    and @channel_count == old @channel_count
  claim @holds(old @rows.size, @guest_numbers, frame)
  claim every row in 0..old @rows.size {
    every earlier: Frame {
      if (old self).holds(row, old @guest_numbers, earlier) { @holds(row, @guest_numbers, earlier) }
    }
  }

  @colors.extend(frame.colors)
  for key in frame.guests {
    invariant @guest_numbers.extends(old @guest_numbers) and (old @guests).is_prefix_of(@guests)

    @guests.push(@guest_numbers.add(key))
  }

  @end_row(frame.id, frame.taken, frame.rating)
}

pub inline fn Batch.add_guest(edit self, number: u32) { @guests.push(number) }

// Adds a row, which has the colors and guests that were added since the last one.
pub inline fn Batch.end_row(edit self, id: [u8], taken: Moment, rating: Rating) {
  proved require is_utf8(id)

  (@earliest, @latest) = (min(@earliest, taken.micros()), max(@latest, taken.micros()))
  @ids.extend(id)
  @rows.push(Row { taken, rating, id_end: @ids.size, guests_end: @guests.size })
}

// Makes a generous guess at the room that so much of a file needs. Growing a list as it fills
// would touch twice the memory, and room that's never used costs none.
pub fn Batch.reserve_for(edit self, file_bytes: Size) {
  @rows.reserve_exact(file_bytes / 64)
  @ids.reserve_exact(file_bytes / 4)
  @colors.reserve_exact(file_bytes / 2)
  @guests.reserve_exact(file_bytes / 10)
}

// Gives the guests the numbers that all batches share, and forgets the batch's own.
pub fn Batch.renumber_guests(edit self, shared_numbers: [u32]) {
  claim @is_renumbered(old self, shared_numbers)

  for edit guest in @guests { guest = shared_numbers[guest] }
  @guest_numbers = GuestNumbers.new()
}

// With these numbers for its guests, it holds all that `given` does.
pub spec fn Batch.is_same_as(self, numbers: GuestNumbers, given: Batch) -> Bool {
  @rows.size == given.rows.size and every row in 0..@rows.size {
    every frame: Frame {
      if given.holds(row, given.guest_numbers, frame) { @holds(row, numbers, frame) }
    }
  }
}

pub spec fn Batch.is_renumbered(self, before: Batch, shared_numbers: [u32]) -> Bool {
  identical(@rows, before.rows)
    and @ids == before.ids
    and @colors == before.colors
    and @channel_count == before.channel_count
    and @guests.size == before.guests.size
    and every at, guest in before.guests { shared_numbers.get(guest) == @guests[at] }
}

pub inline fn Batch.id_of(self, row: Size) -> [u8] {
  claim is_utf8(result)

  @ids[(if row == 0 { 0 } else { @rows[row - 1].id_end })..@rows[row].id_end]
}

pub inline fn Batch.guests_of(self, row: Size) -> [u32] {
  @guests[(if row == 0 { 0 } else { @rows[row - 1].guests_end })..@rows[row].guests_end]
}

pub inline fn Batch.prefetch_guests(self, row: Size) { @guests.prefetch(@rows[row].guests_end - 1) }

pub inline fn Batch.colors_of(self, row: Size) -> [u8] { @colors.chunk(row, @channel_count) }
