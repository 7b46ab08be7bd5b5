// All of a wedding's frames, in time order. From here on, a frame is named by its position in that
// order.
import parallel
import ./batch { Batch }
import ./frames { Frame, Rating }
import ./id_index { IdIndex }
import ./store { Key, Store }

pub type Catalog {
  pub readonly size: Size,
  pub readonly channel_count: Size,

  // All the frames, in the order that they lie in memory, which is the quickest to visit them in.
  pub readonly stored: List<u32>,

  store: Store,
  keys: List<Key>,
  ids: IdIndex,
}
  tested claim every frame in 1..@size { @taken(frame - 1) <= @taken(frame) }
  tested claim every frame in 0..@size { @find(@id(frame)) is not none }
  tested claim @has_repeated_ids() != has_distinct_ids(self)

pub spec fn has_distinct_ids(frames: Catalog) -> Bool {
  every j in 0..frames.size {
    every i in 0..j { frames.id(i) != frames.id(j) }
  }
}

pub fn Catalog.of(frames: [Frame]) -> Catalog { Catalog.new([Batch.of(frames)]) }

// The batches all have to have the same number of channels, unless they're empty.
pub fn Catalog.new(take batches: List<Batch>) -> Catalog {
  store = Store.new(batches)
  (keys, ids) = parallel.both_complete(() => in_time_order(store), () => IdIndex.new(store))
  var stored = List.filled(keys.size, u32(0))
  for frame, key in keys { stored[store.position(key)] = u32(frame) }
  channel_count = store.batches.first()?.channel_count else 0
  Catalog { size: keys.size, channel_count, stored, store, keys, ids }
}

fn in_time_order(store: Store) -> List<Key> {
  earliest = store.batches.map(batch => batch.earliest).min() else return []
  latest = store.batches.map(batch => batch.latest).max() else return []
  spare_bits = (u64(latest - earliest) | 1).leading_zeros()

  // Ids settle ties, so that the order of the file's rows can't change the album.
  store.sorted_keys(
    (batch, row) => u64(batch.rows[row].taken.micros() - earliest) << spare_bits,
    (a, b) => (store.taken(a), store.id(a)) < (store.taken(b), store.id(b)),
  )
}

// Guests are numbered from 0, and are found here by their `guest_key`.
pub fn Catalog.guest_numbers(self) -> read Map<Text, u32> { @store.guest_numbers }

pub fn Catalog.has_repeated_ids(self) -> Bool { @ids.has_repeats }

pub fn Catalog.find(self, id: Str) -> Size? {
  claim if result is some(frame) { @id(frame) == id }

  frame = @stored[@store.position(try @ids.nearest(@store, id))]
  if @id(frame) == id { frame } else { none }
}

// Returns how many frames were taken before the moment.
pub fn Catalog.count_before(self, moment: Moment) -> Size {
  Size(@keys.partition_point(key => @store.taken(key) < moment))
}

pub fn Catalog.id(self, frame: Size) -> Str {
  @store.id(@keys[frame]).utf8() else panic("ids are checked as they're read")
}

pub fn Catalog.taken(self, frame: Size) -> Moment { @store.taken(@keys[frame]) }

pub fn Catalog.rating(self, frame: Size) -> Rating {
  (batch, row) = @store.place(@keys[frame])
  @store.batches[batch].rows[row].rating
}

// Returns what each frame's rating maps to. It's much quicker than asking for each rating in turn.
pub fn Catalog.map_ratings(self, f: fn(Rating) -> F32) -> List<F32> {
  var results = List.filled(@size, F32(0)), first = 0
  for batch in @store.batches {
    for at, row in batch.rows { results[@stored[first + at]] = f(row.rating) }
    first += batch.rows.size
  }

  results
}

// Each guest is here once, by number.
pub inline fn Catalog.guests(self, frame: Size) -> [u32] {
  (batch, row) = @store.place(@keys[frame])
  @store.batches[batch].guests_of(row)
}

// All that a frame is compared by.
pub data Looks { taken: Moment, colors: [u8], guests: [u32] }

pub inline fn Catalog.looks(self, frame: Size) -> Looks {
  (number, row) = @store.place(@keys[frame])
  batch = @store.batches[number]
  Looks { taken: batch.rows[row].taken, colors: batch.colors_of(row), guests: batch.guests_of(row) }
}

// Starts to fetch the frames' looks. They're scattered, and often in another core's cache, so this
// saves waiting for each in turn.
pub fn Catalog.prefetch(self, frames: [u32]) {
  for frame in frames { @keys.prefetch(frame) }
  for frame in frames {
    (number, row) = @store.place(@keys[frame])
    batch = @store.batches[number]
    batch.rows.prefetch(row)
    batch.colors.prefetch(row * @channel_count)
    batch.colors.prefetch((row + 1) * @channel_count - 1)
  }

  for frame in frames {
    (number, row) = @store.place(@keys[frame])
    @store.batches[number].prefetch_guests(row)
  }
}

// Calls `f` with each frame of one batch, and its guests. Batches can be visited in parallel.
pub inline fn Catalog.visit_guests(self, number: Int, f: fn(u32, [u32])) {
  (batch, first) = (@store.batches[number], @store.firsts[number])
  for row in 0..batch.rows.size { f(@stored[first + row], batch.guests_of(row)) }
}

pub fn Catalog.batch_count(self) -> Size { @store.batches.size }
