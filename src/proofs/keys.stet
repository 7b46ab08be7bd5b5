// Facts about the bits of a key.
part of keys

pub proof fn KeyLayout.high_parts_keep_order(self, a: u64, b: u64) {
  claim if a <= b { @high_part(a) <= @high_part(b) }
}

proof fn parts_come_apart(
  row_bits: BitCount,
  place_bits: BitCount,
  rough: u64,
  batch: u64,
  row: u64,
) {
  require row_bits <= place_bits, batch >> (place_bits - row_bits) == 0, row >> row_bits == 0

  spec high = u64.max_value() <<% place_bits
  spec key = (rough & high) | (batch <<% row_bits) | row
  claim key & high == rough & high by bits
  claim (key ^ (key & high)) >> row_bits == batch by bits
  claim (key ^ (key & high)) & ~(u64.max_value() <<% row_bits) == row by bits
}
