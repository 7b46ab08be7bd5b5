// The frames, left in the batches that they were read into.
//
// They're never moved. To put them in some order, a key is made for each and the keys are sorted.
part proofs/store

import ./batch { Batch }
import ./guest_numbers { GuestNumbers }
import ./keys { Key, KeyLayout }

pub type Store {
  pub readonly batches: List<Batch>,
  pub readonly guest_numbers: GuestNumbers,  // All the batches use these.
  // How many rows come before each batch, and then how many there are.
  pub readonly firsts: List<Int>,
  pub readonly layout: KeyLayout,
}
  claim @firsts.size == @batches.size + 1 and @firsts[0] == 0
  claim every at, batch in @batches { @firsts[at + 1] == @firsts[at] + batch.rows.size }
  claim every j in 0..@firsts.size {
    every i in 0..j { @firsts[i] <= @firsts[j] }
  }
  claim every at, batch in @batches {
    every row in 0..batch.rows.size { @layout.has_room_for(at, row) }
  }

pub spec fn Store.has(self, key: Key) -> Bool {
  (batch, row) = @layout.place(key)
  0 <= batch < @batches.size and 0 <= row < @batches[batch].rows.size
}

// There's one key for each row.
pub spec fn Store.is_listed_by(self, keys: [Key]) -> Bool {
  keys.size == @row_count()
    and (every key in keys { @has(key) })
    and keys.all_distinct(key => @position(key))
    and every at in 0..keys.size { is_listed_at(self, keys, at) }
}

spec fn is_listed_at(store: Store, keys: [Key], at: Int) -> Bool {
  keys.any(key => store.has(key) and store.position(key) == at)
}

pub spec fn Store.has_distinct_ids(self) -> Bool {
  every a: Key {
    every b: Key {
      if @has(a) and @has(b) and @id(a) == @id(b) { @layout.place(a) == @layout.place(b) }
    }
  }
}

// The batch has the same frames as `given`, with the store's numbers for their guests.
pub spec fn Store.keeps(self, number: Int, given: Batch) -> Bool {
  @batches.get(number) is some(batch) and batch.is_same_as(@guest_numbers, given)
}

pub fn Store.new(take batches: List<Batch>) -> Store {
  claim result.batches.size == old batches.size
  claim result.row_count() == (old batches).sum(batch => batch.rows.size)
  claim every number, given in old batches { result.keeps(number, given) }

  var guest_numbers = GuestNumbers.new(), shared_numbers = List<List<u32>>()
  for at, batch in batches {
    invariant every done in 0..at {
      guest_numbers.translates(batches[done].guest_numbers, shared_numbers[done])
    }

    shared_numbers.push(guest_numbers.merge(batch.guest_numbers))
  }

  batches.parallel_each((at, edit batch) => {
    invariant every done in 0..at {
      batches[done].is_renumbered((old batches)[done], shared_numbers[done])
    }

    invariant every left in at..batches.size { identical(batches[left], (old batches)[left]) }

    batch.renumber_guests(shared_numbers[at])
  })

  var firsts: List<Int> = [0]
  for at, batch in batches {
    invariant firsts.size == at + 1
      and firsts[at] == (old batches)[..at].sum(given => given.rows.size)

    firsts.push(firsts[at] + batch.rows.size)
  }

  layout = KeyLayout.new(batches.size, batches.map(batch => batch.rows.size).max() else 0)
  Store { batches, guest_numbers, firsts, layout }
}

pub fn Store.row_count(self) -> Int { @firsts[@batches.size] }

// Returns a key for each row, with the high bits of `rough` in it.
pub fn Store.keys_by(self, rough: fn(Batch, Size) -> u64) -> List<Key> {
  claim @is_listed_by(result)
  claim every key in result {
    (batch, row) = @layout.place(key)
    @layout.high_part(key) == @layout.high_part(rough(@batches[batch], row))
  }

  var keys = List<Key>()
  keys.reserve_exact(@row_count())
  for number, batch in @batches {
    invariant keys.size == @firsts[number] and @are_keys_by(keys, rough)

    for row in 0..batch.rows.size {
      invariant keys.size == @firsts[number] + row and @are_keys_by(keys, rough)

      keys.push(@layout.key(rough(batch, row), number, row))
    }
  }

  keys
}

// Returns the key's position among all the rows.
pub inline fn Store.position(self, key: Key) -> Int {
  (batch, row) = @layout.place(key)
  @firsts[batch] + row
}

pub inline fn Store.id(self, key: Key) -> [u8] {
  (batch, row) = @layout.place(key)
  @batches[batch].id_of(row)
}

pub inline fn Store.taken(self, key: Key) -> Moment {
  (batch, row) = @layout.place(key)
  @batches[batch].rows[row].taken
}
