// Finds frames by their ids.
import ./keys { Key }
import ./store { Store }

// The keys are sorted by hash and then by id, so ids whose hashes collide only cost comparisons.
pub type IdIndex { keys: List<Key>, pub readonly has_repeats: Bool }

pub spec fn IdIndex.is_of(self, store: Store) -> Bool {
  store.is_listed_by(@keys) and is_by_id(@keys, store) and @has_repeats != store.has_distinct_ids()
}

spec fn is_by_id(keys: [Key], store: Store) -> Bool {
  (every key in keys {
    store.layout.high_part(key) == store.layout.high_part(hash(store.id(key)))
  }) and store.layout.is_sorted(keys, (a, b) => store.id(a) < store.id(b))
}

pub fn IdIndex.new(store: Store) -> IdIndex {
  claim result.is_of(store)

  var keys = store.keys_by((batch, row) => hash(batch.id_of(row)))
  spec unsorted = keys
  store.layout.sort(edit keys, (a, b) => store.id(a) < store.id(b))
  proof store.is_listed_in_any_order(unsorted, keys)
  proof store.lists_ids(keys)
  IdIndex { has_repeats: has_repeats(keys, store), keys }
}

fn has_repeats(keys: [Key], store: Store) -> Bool {
  proved require (every key in keys { store.has(key) }) and is_by_id(keys, store)
  claim result != keys.all_distinct(key => store.id(key))

  for at in 1..keys.size {
    (a, b) = (keys[at - 1], keys[at])
    if store.layout.high_part(a) == store.layout.high_part(b) and store.id(a) == store.id(b) {
      return true
    }
  }

  false
}

// Returns the key of the first row that has the id. If none has, it may return any key.
pub fn IdIndex.nearest(self, store: Store, id: [u8]) -> Key? {
  proved require @is_of(store)
  claim if result is some(key) { store.has(key) }
  claim every key: Key {
    if store.has(key) and store.id(key) == id { result is some(found) and store.id(found) == id }
  }

  wanted = store.layout.high_part(hash(id))
  prove every key in @keys {
    if store.id(key) == id { store.layout.high_part(key) == wanted }
  }

  prove @keys.is_partitioned(key => {
    high = store.layout.high_part(key)
    high < wanted or (high == wanted and store.id(key) < id)
  })

  at = @keys.partition_point(key => {
    high = store.layout.high_part(key)
    high < wanted or (high == wanted and store.id(key) < id)
  })

  prove every i, key in @keys {
    if store.id(key) == id { at <= i and store.id(@keys[at]) == id }
  }

  prove every other: Key {
    if store.has(other) {
      @keys.any(key => store.layout.place(key) == store.layout.place(other))
    }
  } by {
    store.lists(@keys, other)
  }

  @keys.get(at)
}

// Only the high bits are well mixed.
pub inline fn hash(bytes: [u8]) -> u64 {
  claim never panics
  claim terminates

  if bytes.size < 8 { return mix(u64(bytes.size), bytes.load_le64_padded()) }
  var state = u64(bytes.size), at = 0
  while at + 8 < bytes.size {
    state = mix(state, bytes.load_le64(at))
    at += 8
  }

  mix(state, bytes.load_le64(bytes.size - 8))
}

pub inline fn mix(state: u64, word: u64) -> u64 {
  (state.rotate_left(29) ^ word) *% 0x9e37_79b9_7f4a_7c15
}
