// What follows from having one key for each row.
part of store

// The keys are those of the first rows, in the order that they're stored in.
spec fn Store.are_keys_by(self, keys: [Key], rough: fn(Batch, Size) -> u64) -> Bool {
  every at, key in keys {
    (batch, row) = @layout.place(key)
    @has(key)
      and @position(key) == at
      and @layout.high_part(key) == @layout.high_part(rough(@batches[batch], row))
  }
}

pub proof fn Store.is_listed_in_any_order(self, keys: [Key], shuffled: [Key]) {
  require @is_listed_by(keys), is_permutation(shuffled, keys)
  claim @is_listed_by(shuffled)
}

pub proof fn Store.lists_row(self, keys: [Key], batch: Int, row: Int) {
  require @is_listed_by(keys), 0 <= batch < @batches.size, 0 <= row < @batches[batch].rows.size
  claim keys.any(key => @layout.place(key) == (batch, row))

  prove is_listed_at(self, keys, @firsts[batch] + row)
}

// Any list of all the rows has a key for the same row.
pub proof fn Store.lists(self, keys: [Key], wanted: Key) {
  require @is_listed_by(keys), @has(wanted)
  claim keys.any(key => @layout.place(key) == @layout.place(wanted))

  @lists_row(keys, @layout.place(wanted).0, @layout.place(wanted).1)
}

pub proof fn Store.lists_ids(self, keys: [Key]) {
  require @is_listed_by(keys)
  claim keys.all_distinct(key => @id(key)) == @has_distinct_ids()

  prove every wanted: Key {
    if @has(wanted) { keys.any(key => @layout.place(key) == @layout.place(wanted)) }
  } by {
    @lists(keys, wanted)
  }
}

pub proof fn Store.positions_differ(self, a: Key, b: Key) {
  require @has(a), @has(b)
  claim 0 <= @position(a) < @row_count()
  claim (@position(a) == @position(b)) == (@layout.place(a) == @layout.place(b))
}
