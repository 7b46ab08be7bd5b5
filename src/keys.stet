// A key names a row of a batch in one word, so that rows can be put in order by sorting numbers.
// From the lowest bits up, it has a row, a batch and as much to sort by as there's room for.
part proofs/keys

import sorted/numbers

pub type Key = u64

type BitCount = Int where 0 <= it < 64

pub type KeyLayout { row_bits: BitCount, place_bits: BitCount }
  claim @row_bits <= @place_bits

pub spec fn KeyLayout.has_room_for(self, batch: Int, row: Int) -> Bool {
  0 <= batch < 1 << (@place_bits - @row_bits) and 0 <= row < 1 << @row_bits
}

pub fn KeyLayout.new(batch_count: Size, most_rows: Size) -> KeyLayout {
  claim every batch in 0..batch_count {
    every row in 0..most_rows { result.has_room_for(batch, row) }
  }

  row_bits = BitCount(u64(most_rows).bit_width())
  KeyLayout { row_bits, place_bits: BitCount(row_bits + u64(batch_count).bit_width()) }
}

pub inline fn KeyLayout.key(self, rough: u64, batch: Size, row: Size) -> Key {
  proved require @has_room_for(batch, row)
  claim @place(result) == (batch, row) and @high_part(result) == @high_part(rough)

  proof parts_come_apart(@row_bits, @place_bits, rough, u64(batch), u64(row))
  @high_part(rough) | (u64(batch) <<% @row_bits) | u64(row)
}

// The part of a key that it's sorted by.
pub inline fn KeyLayout.high_part(self, key: u64) -> u64 { key & (u64.max_value() <<% @place_bits) }

// Returns the key's batch and row.
pub inline fn KeyLayout.place(self, key: Key) -> (Int, Int) {
  place = key ^ @high_part(key)
  (Int(place >> @row_bits), Int(place & ~(u64.max_value() <<% @row_bits)))
}

// The keys are in the order of their high parts, and then of `before`.
pub spec fn KeyLayout.is_sorted(self, keys: [Key], before: fn(Key, Key) -> Bool) -> Bool {
  every j in 0..keys.size {
    every i in 0..j {
      @high_part(keys[i]) < @high_part(keys[j])
        or (@high_part(keys[i]) == @high_part(keys[j]) and not before(keys[j], keys[i]))
    }
  }
}

pub fn KeyLayout.sort(self, edit keys: [Key], before: fn(Key, Key) -> Bool) {
  proved require is_strict_weak_order(keys, before)
  claim is_permutation(keys, old keys) and @is_sorted(keys, before)

  numbers.sort_u64s(edit keys)

  prove every j in 0..keys.size {
    every i in 0..j { @high_part(keys[i]) <= @high_part(keys[j]) }
  } by {
    @high_parts_keep_order(keys[i], keys[j])
  }

  spec highs = keys.map(key => @high_part(key))
  prove every j in 0..keys.size {
    every i in 0..j { highs[i] <= highs[j] }
  }

  var start = 0
  for end in 1..keys.size + 1 {
    invariant 0 <= start < end and (start < keys.size or end == keys.size + 1)
    invariant end <= keys.size or start == keys.size
    invariant every i in 0..keys.size { @high_part(keys[i]) == highs[i] }
    invariant start == keys.size or every i in 0..start { highs[i] < highs[start] }
    invariant every j in 0..start {
      every i in 0..j { highs[i] < highs[j] or not before(keys[j], keys[i]) }
    }

    if end < keys.size and @high_part(keys[end]) == @high_part(keys[start]) { continue }
    if end - start > 1 { @sort_run(edit keys, start, end, before) }
    start = end
  }
}

fn KeyLayout.sort_run(self, edit keys: [Key], start: Int, end: Int, before: fn(Key, Key) -> Bool) {
  proved require 0 <= start < end <= keys.size and is_strict_weak_order(keys, before)
  proved require every i in start..end { @high_part(keys[i]) == @high_part(keys[start]) }
  claim is_permutation(keys, old keys)
  claim every i in 0..keys.size { @high_part(keys[i]) == @high_part((old keys)[i]) }
  claim every i in 0..start { keys[i] == (old keys)[i] }
  claim every j in start..end {
    every i in start..j { not before(keys[j], keys[i]) }
  }

  keys[start..end].sort_with(before)
  spec run = keys[start..end]
  prove run.sorted(before)
  prove every j in start..end {
    every i in start..j { not before(keys[j], keys[i]) }
  } by {
    prove keys[j] == run[j - start] and keys[i] == run[i - start]
  }
}
