// The frames, left in the batches that they were read into.
//
// They're never moved. To put them in some order, a key is made for each and the keys are sorted.
import ./batch { Batch, number_in }
import ./keys { Key, KeyLayout }

pub type Store {
  pub readonly batches: List<Batch>,
  pub readonly guest_numbers: Map<Text, u32>,  // All the batches use these.
  // How many rows come before each batch, and then how many there are.
  pub readonly firsts: List<Int>,
  pub readonly layout: KeyLayout,
}
  claim @firsts.size == @batches.size + 1 and @firsts[0] == 0
  claim every at, batch in @batches { @firsts[at + 1] == @firsts[at] + batch.rows.size }
  claim every j in 0..@firsts.size {
    every i in 0..j { @firsts[i] <= @firsts[j] }
  }
  claim every at, batch in @batches {
    every row in 0..batch.rows.size { @layout.has_room_for(at, row) }
  }

pub spec fn Store.has(self, key: Key) -> Bool {
  (batch, row) = @layout.place(key)
  0 <= batch < @batches.size and 0 <= row < @batches[batch].rows.size
}

// There's one key for each row.
pub spec fn Store.is_listed_by(self, keys: [Key]) -> Bool {
  keys.size == @row_count()
    and (every key in keys { @has(key) })
    and keys.all_distinct(key => @position(key))
    and every at in 0..keys.size { is_listed_at(self, keys, at) }
}

pub proof fn Store.is_listed_in_any_order(self, keys: [Key], shuffled: [Key]) {
  require @is_listed_by(keys), is_permutation(shuffled, keys)
  claim @is_listed_by(shuffled)

  permutation_has_same_items(shuffled, keys)
  permutation_distinct(shuffled, keys, key => @position(key))
}

// Any list of all the rows has a key for the same row.
pub proof fn Store.lists(self, keys: [Key], wanted: Key) {
  require @is_listed_by(keys), @has(wanted)
  claim keys.any(key => @layout.place(key) == @layout.place(wanted))

  @positions_differ(wanted, wanted)
  prove is_listed_at(self, keys, @position(wanted))
  prove every key in keys {
    if @position(key) == @position(wanted) { @layout.place(key) == @layout.place(wanted) }
  } by {
    @positions_differ(key, wanted)
  }
}

spec fn is_listed_at(store: Store, keys: [Key], at: Int) -> Bool {
  keys.any(key => store.has(key) and store.position(key) == at)
}

pub spec fn Store.has_distinct_ids(self) -> Bool {
  every a: Key {
    every b: Key {
      if @has(a) and @has(b) and @id(a) == @id(b) { @layout.place(a) == @layout.place(b) }
    }
  }
}

pub proof fn Store.lists_ids(self, keys: [Key]) {
  require @is_listed_by(keys)
  claim keys.all_distinct(key => @id(key)) == @has_distinct_ids()

  prove every wanted: Key {
    if @has(wanted) { keys.any(key => @layout.place(key) == @layout.place(wanted)) }
  } by {
    @lists(keys, wanted)
  }
}

pub proof fn Store.positions_differ(self, a: Key, b: Key) {
  require @has(a), @has(b)
  claim 0 <= @position(a) < @row_count()
  claim (@position(a) == @position(b)) == (@layout.place(a) == @layout.place(b))
}

pub fn Store.new(take batches: List<Batch>) -> Store {
  var guest_numbers = Map<Text, u32>(), firsts: List<Int> = [0]
  shared_numbers = batches.map(batch => {
    batch.guest_numbers.map((key, _) => number_in(edit guest_numbers, key))
  })

  batches.parallel_each((at, edit batch) => batch.renumber_guests(shared_numbers[at]))
  for at, batch in batches { firsts.push(firsts[at] + batch.rows.size) }
  layout = KeyLayout.new(batches.size, batches.map(batch => batch.rows.size).max() else 0)
  Store { batches, guest_numbers, firsts, layout }
}

pub fn Store.row_count(self) -> Int { @firsts[@batches.size] }

// Returns a key for each row, with the high bits of `rough` in it.
pub fn Store.keys_by(self, rough: fn(Batch, Size) -> u64) -> List<Key> {
  claim @is_listed_by(result)
  claim every key in result {
    (batch, row) = @layout.place(key)
    @layout.high_part(key) == @layout.high_part(rough(@batches[batch], row))
  }

  var keys = List<Key>()
  keys.reserve_exact(@row_count())
  for number, batch in @batches {
    invariant keys.size == @firsts[number] and @are_keys_by(keys, rough)

    for row in 0..batch.rows.size {
      invariant keys.size == @firsts[number] + row and @are_keys_by(keys, rough)

      keys.push(@layout.key(rough(batch, row), number, row))
    }
  }

  keys
}

// The keys are those of the first rows, in the order that they're stored in.
spec fn Store.are_keys_by(self, keys: [Key], rough: fn(Batch, Size) -> u64) -> Bool {
  every at, key in keys {
    (batch, row) = @layout.place(key)
    @has(key)
      and @position(key) == at
      and @layout.high_part(key) == @layout.high_part(rough(@batches[batch], row))
  }
}

// Returns the key's position among all the rows.
pub inline fn Store.position(self, key: Key) -> Int {
  (batch, row) = @layout.place(key)
  @firsts[batch] + row
}

pub inline fn Store.id(self, key: Key) -> [u8] {
  (batch, row) = @layout.place(key)
  @batches[batch].id_of(row)
}

pub inline fn Store.taken(self, key: Key) -> Moment {
  (batch, row) = @layout.place(key)
  @batches[batch].rows[row].taken
}
