// All of a wedding's frames, in time order. From here on, a frame is named by its position in that
// order.
part proofs/catalog

import parallel
import ./batch { Batch }
import ./frames { Frame, Rating, have_same_color_count }
import ./guest_numbers { GuestNumbers }
import ./id_index { IdIndex }
import ./keys { Key }
import ./store { Store }

pub type Catalog {
  pub readonly size: Size,
  pub readonly channel_count: Size,

  // All the frames, in the order that they lie in memory, which is the quickest to visit them in.
  pub readonly stored: List<u32>,

  store: Store,
  keys: List<Key>,
  ids: IdIndex,
}
  claim @size == @keys.size and @size == @stored.size
  claim @store.is_listed_by(@keys) and @ids.is_of(@store)
  claim every frame, key in @keys { @stored.get(@store.position(key)) == frame }
  claim is_in_time_order(@keys, @store)

spec fn is_in_time_order(keys: [Key], store: Store) -> Bool {
  every j in 0..keys.size {
    every i in 0..j {
      store.has(keys[i]) and store.has(keys[j]) and store.taken(keys[i]) <= store.taken(keys[j])
    }
  }
}

pub spec fn has_distinct_ids(frames: Catalog) -> Bool {
  every j in 0..frames.size {
    every i in 0..j { frames.id(i) != frames.id(j) }
  }
}

pub spec fn has_id(frames: Catalog, id: Str) -> Bool {
  any frame in 0..frames.size { frames.id(frame) == id }
}

// The frame that a batch's row became.
pub spec fn Catalog.frame_from(self, number: Int, row: Int) -> Int {
  @stored.get((@store.firsts.get(number) else 0) + row) else -1
}

// The batch and the row that a frame came from.
pub spec fn Catalog.source_of(self, frame: Int) -> (Int, Int) {
  @store.layout.place(@keys.get(frame) else 0)
}

pub spec fn Catalog.holds(self, frame: Int, shot: Frame) -> Bool {
  (number, row) = @source_of(frame)
  0 <= frame < @size
    and @store.batches.get(number) is some(batch)
    and batch.holds(row, @store.guest_numbers, shot)
}

pub fn Catalog.of(frames: [Frame]) -> Catalog {
  proved require have_same_color_count(frames)

  // No frame is lost, added or changed.
  claim result.size == frames.size
  claim every at, shot in frames {
    frame = result.frame_from(0, at)
    result.holds(frame, shot) and result.source_of(frame) == (0, at)
  }

  Catalog.new([Batch.of(frames)])
}

// The batches all have to have the same number of channels, unless they're empty.
pub fn Catalog.new(take batches: List<Batch>) -> Catalog {
  // Each row becomes a frame of its own, which is just like it, and there are no other frames.
  claim result.size == (old batches).sum(batch => batch.rows.size)
  claim every number, batch in old batches {
    every row in 0..batch.rows.size {
      frame = result.frame_from(number, row)
      0 <= frame < result.size and result.source_of(frame) == (number, row)
    }
  }

  claim every frame in 0..result.size {
    (number, row) = result.source_of(frame)
    (old batches).get(number) is some(batch) and every shot: Frame {
      if batch.holds(row, batch.guest_numbers, shot) { result.holds(frame, shot) }
    }
  }

  store = Store.new(batches)
  (keys, ids) = parallel.both_complete(() => in_time_order(store), () => IdIndex.new(store))
  var stored = List.filled(keys.size, u32(0))
  for frame, key in keys {
    invariant every done in 0..frame { stored.get(store.position(keys[done])) == done }

    stored[store.position(key)] = u32(frame)
  }

  prove every number, batch in store.batches {
    every row in 0..batch.rows.size {
      stored.get(store.firsts[number] + row) is some(frame)
        and frame < keys.size
        and store.layout.place(keys[frame]) == (number, row)
    }
  } by {
    store.lists_row(keys, number, row)
  }

  channel_count =
    store.batches.first_where(batch => not batch.rows.is_empty())?.channel_count else 0
  Catalog { size: keys.size, channel_count, stored, store, keys, ids }
}

fn in_time_order(store: Store) -> List<Key> {
  claim store.is_listed_by(result)
  claim is_in_time_order(result, store)

  if store.row_count() == 0 { return [] }
  earliest = store.batches.map(batch => batch.earliest).min() else never
  latest = store.batches.map(batch => batch.latest).max() else never
  prove every batch in store.batches {
    every row in batch.rows { earliest <= row.taken.micros() <= latest }
  }

  var keys = store.keys_by((batch, row) => rough_time(batch.rows[row].taken, earliest, latest))
  spec unsorted = keys
  prove every key in keys {
    earliest <= store.taken(key).micros() <= latest
      and store.layout.high_part(key)
        == store.layout.high_part(rough_time(store.taken(key), earliest, latest))
  }

  prove every a in keys {
    every b in keys {
      if store.taken(a) <= store.taken(b) { store.layout.high_part(a) <= store.layout.high_part(b) }
    }
  } by {
    rough_times_keep_order(store.taken(a), store.taken(b), earliest, latest)
    store.layout.high_parts_keep_order(
      rough_time(store.taken(a), earliest, latest),
      rough_time(store.taken(b), earliest, latest),
    )
  }

  store.layout.sort(edit keys, (a, b) => is_earlier(store, a, b))
  proof store.is_listed_in_any_order(unsorted, keys)
  keys
}

// Ids settle ties, so that the order of the file's rows can't change the album.
fn is_earlier(store: Store, a: Key, b: Key) -> Bool {
  (store.taken(a), store.id(a)) < (store.taken(b), store.id(b))
}

// The time since the earliest frame, moved up to a word's high bits, where a key has room for it.
inline fn rough_time(taken: Moment, earliest: Int, latest: Int) -> u64 {
  u64(taken.micros() - earliest) <<% (u64(latest - earliest) | 1).leading_zeros()
}

pub fn Catalog.guest_numbers(self) -> read GuestNumbers { @store.guest_numbers }

pub fn Catalog.has_repeated_ids(self) -> Bool {
  claim result != has_distinct_ids(self)

  proof @store.lists_ids(@keys)
  prove every frame, key in @keys { @id(frame).bytes == @store.id(key) }
  @ids.has_repeats
}

pub fn Catalog.find(self, id: Str) -> Size? {
  claim if result is some(frame) {
    frame < @size and @id(frame) == id
  } else {
    not has_id(self, id)
  }

  prove every frame, key in @keys { @id(frame).bytes == @store.id(key) }
  key = try @ids.nearest(@store, id)
  proof @store.positions_differ(key, key)
  frame = @stored[@store.position(key)]
  prove frame < @size and @store.position(@keys[frame]) == @store.position(key)
  if @id(frame) == id { frame } else { none }
}

// Returns how many frames were taken before the moment.
pub fn Catalog.count_before(self, moment: Moment) -> Size {
  claim result <= @size and every frame in 0..@size { (@taken(frame) < moment) == (frame < result) }

  prove every frame, key in @keys { @taken(frame) == @store.taken(key) }
  Size(@keys.partition_point(key => @store.taken(key) < moment))
}

pub fn Catalog.id(self, frame: Size) -> Str {
  @store.id(@keys[frame]).utf8() else panic("a batch's ids are proved to be text")
}

pub fn Catalog.taken(self, frame: Size) -> Moment { @store.taken(@keys[frame]) }

pub fn Catalog.rating(self, frame: Size) -> Rating {
  (batch, row) = @store.layout.place(@keys[frame])
  @store.batches[batch].rows[row].rating
}

// Returns what each frame's rating maps to. It's much quicker than asking for each rating in turn.
pub fn Catalog.map_ratings(self, f: fn(Rating) -> F32) -> List<F32> {
  var results = List.filled(@size, F32(0)), first = 0
  for batch in @store.batches {
    for at, row in batch.rows { results[@stored[first + at]] = f(row.rating) }
    first += batch.rows.size
  }

  results
}

pub spec fn Catalog.shows(self, frame: Int, guest: Int) -> Bool {
  opaque
  (number, row) = @source_of(frame)
  0 <= frame < @size and @store.batches[number].guests_of(row).any(one => one == guest)
}

// The frame has a guest whose `guest_key` is this.
pub spec fn Catalog.is_tagged(self, frame: Int, key: Str) -> Bool {
  any guest in 0..@guest_numbers().count() {
    @guest_numbers().key_of(guest) == key and @shows(frame, guest)
  }
}

// Each guest is here once, by number.
pub inline fn Catalog.guests(self, frame: Size) -> [u32] {
  claim every guest: Int { @shows(frame, guest) == result.any(one => one == guest) }

  (batch, row) = @store.layout.place(@keys[frame])
  @store.batches[batch].guests_of(row)
}

// All that a frame is compared by.
pub data Looks { taken: Moment, colors: [u8], guests: [u32] }

pub inline fn Catalog.looks(self, frame: Size) -> Looks {
  (number, row) = @store.layout.place(@keys[frame])
  batch = @store.batches[number]
  Looks { taken: batch.rows[row].taken, colors: batch.colors_of(row), guests: batch.guests_of(row) }
}

// Starts to fetch the frames' looks. They're scattered, and often in another core's cache, so this
// saves waiting for each in turn.
pub fn Catalog.prefetch(self, frames: [u32]) {
  for frame in frames { @keys.prefetch(frame) }
  for frame in frames {
    (number, row) = @store.layout.place(@keys[frame])
    batch = @store.batches[number]
    batch.rows.prefetch(row)
    batch.colors.prefetch(row * @channel_count)
    batch.colors.prefetch((row + 1) * @channel_count - 1)
  }

  for frame in frames {
    (number, row) = @store.layout.place(@keys[frame])
    @store.batches[number].prefetch_guests(row)
  }
}

pub fn Catalog.batch_count(self) -> Size { @store.batches.size }

pub fn Catalog.rows_in(self, number: Int) -> Size { @store.batches[number].rows.size }

// Returns the frame that a batch's row became, and its guests. This is the quick way to visit them
// all, and batches can be visited in parallel.
pub inline fn Catalog.guests_in_row(self, number: Int, row: Size) -> (u32, [u32]) {
  proved require 0 <= number < @batch_count() and row < @rows_in(number)
  claim result.0 == @frame_from(number, row)
  claim every guest: Int { @shows(result.0, guest) == result.1.any(one => one == guest) }

  proof @store.lists_row(@keys, number, row)
  (@stored[@store.firsts[number] + row], @store.batches[number].guests_of(row))
}
