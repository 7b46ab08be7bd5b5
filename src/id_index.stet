// Finds frames by their ids.
import ./store { Key, Store }

// The keys are sorted by hash and then by id, so ids whose hashes collide only cost comparisons.
pub type IdIndex { keys: List<Key>, pub readonly has_repeats: Bool }

pub fn IdIndex.new(store: Store) -> IdIndex {
  var has_repeats = false
  keys =
    store.sorted_keys((batch, row) => hash(batch.id_of(row)), (a, b) => store.id(a) < store.id(b))
  for at in 1..keys.size {
    (a, b) = (keys[at - 1], keys[at])
    if store.high_part(a ^ b) == 0 and store.id(a) == store.id(b) { has_repeats = true }
  }

  IdIndex { keys, has_repeats }
}

// Returns the key of the first row that has the id. If none has, it may return any key.
pub fn IdIndex.nearest(self, store: Store, id: [u8]) -> Key? {
  wanted = store.high_part(hash(id))
  at = @keys.partition_point(key => {
    key < wanted or (store.high_part(key) == wanted and store.id(key) < id)
  })

  @keys.get(at)
}

// Only the high bits are well mixed.
pub inline fn hash(bytes: [u8]) -> u64 {
  if bytes.size < 8 { return mix(u64(bytes.size), bytes.load_le64_padded()) }
  var state = u64(bytes.size), at = 0
  while at + 8 < bytes.size {
    state = mix(state, bytes.load_le64(at))
    at += 8
  }

  mix(state, bytes.load_le64(bytes.size - 8))
}

pub inline fn mix(state: u64, word: u64) -> u64 {
  (state.rotate_left(29) ^ word) *% 0x9e37_79b9_7f4a_7c15
}
