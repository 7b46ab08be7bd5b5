// The frames, left in the batches that they were read into.
//
// They're never moved. To put them in some order, a key is made for each and the keys are sorted.
// From the lowest bits up, a key has a row, a batch and as much to sort by as there's room for.
import parallel
import sorted/numbers
import ./batch { Batch, number_in }

pub type Key = u64

type BitCount = Int where 0 <= it < 64

pub type Store {
  pub readonly batches: List<Batch>,           // None is empty.
  pub readonly guest_numbers: Map<Text, u32>,  // All the batches use these.
  // How many rows come before each batch, and then how many there are.
  pub readonly firsts: List<Int>,
  row_bits: BitCount,
  place_bits: BitCount,
}

pub fn Store.new(take batches: List<Batch>) -> Store {
  batches.retain(batch => not batch.rows.is_empty())
  var guest_numbers = Map<Text, u32>(), firsts: List<Int> = [0]
  shared_numbers = batches.map(batch => {
    batch.guest_numbers.map((key, _) => number_in(edit guest_numbers, key))
  })

  batches.parallel_each((at, edit batch) => batch.renumber_guests(shared_numbers[at]))
  for at, batch in batches { firsts.push(firsts[at] + batch.rows.size) }
  row_bits = BitCount(u64(batches.map(batch => batch.rows.size).max() else 0).bit_width())
  place_bits = BitCount(row_bits + u64(batches.size).bit_width())
  Store { batches, guest_numbers, firsts, row_bits, place_bits }
}

// Returns a key for each row. They're sorted by the high bits of `rough`, and then by `before`.
pub fn Store.sorted_keys(
  self,
  rough: pure fn(Batch, Size) -> u64,
  before: fn(Key, Key) -> Bool,
) -> List<Key> {
  var keys = List.filled(@firsts[@batches.size], Key(0))
  parallel.parts(edit keys, @firsts, (number, edit part) => {
    (batch, place) = (@batches[number], u64(number) << @row_bits)
    for row, edit key in part { key = @high_part(rough(batch, row)) | place | u64(row) }
  })

  numbers.sort_u64s(edit keys)
  var start = 0
  for end in 1..=keys.size {
    if end < keys.size and @high_part(keys[end] ^ keys[start]) == 0 { continue }
    if end - start > 1 { keys[start..end].sort_with(before) }
    start = end
  }

  keys
}

// The part of a key that it's sorted by.
pub inline fn Store.high_part(self, key: u64) -> u64 { key & (u64.max_value() <<% @place_bits) }

// Returns the key's batch and row.
pub inline fn Store.place(self, key: Key) -> (Size, Size) {
  place = key ^ @high_part(key)
  (Size(place >> @row_bits), Size(place & ~(u64.max_value() <<% @row_bits)))
}

// Returns the key's position among all the rows.
pub inline fn Store.position(self, key: Key) -> Int {
  (batch, row) = @place(key)
  @firsts[batch] + row
}

pub inline fn Store.id(self, key: Key) -> [u8] {
  (batch, row) = @place(key)
  @batches[batch].id_of(row)
}

pub inline fn Store.taken(self, key: Key) -> Moment {
  (batch, row) = @place(key)
  @batches[batch].rows[row].taken
}
