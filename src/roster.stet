// Numbers the guests in a frames file. Finding a name's key is slow, so it's done once for each
// way that the name is spelled.
import masks
import ./batch { Batch }
import ./frames { guest_key }
import ./guest_numbers { GuestNumbers }
import ./id_index { mix }

const usual_spellings = 256
const slots_per_spelling = 8

// A spelling's first 16 bytes, filled up with zeros, tell most names apart.
type Spelling {
  head: (u64, u64),
  size: Size,
  tail_start: Size,
  guest: u32?,  // A blank name is nobody's.
}

pub type Roster {
  pub readonly numbers: GuestNumbers = GuestNumbers.new(usual_spellings),
  spellings: List<Spelling> = [],
  tails: List<u8> = [],

  // A hash table of positions in `spellings`, counted from 1. It's kept sparse, since a second
  // probe is a mispredicted branch.
  slots: List<u32> = List.filled(usual_spellings * slots_per_spelling, u32(0)),

  cells_read: Size = 0,
  last_cell_of: List<Size> = [],  // For each guest, the last cell that named them.
}

pub fn Roster.new() -> Roster {
  var roster = Roster {}
  roster.spellings.reserve_exact(usual_spellings)
  roster.last_cell_of.reserve_exact(usual_spellings)
  roster
}

// Adds the cell's guests to the batch, each once. It returns false if a name isn't UTF-8. The text
// has to go on for `cells.margin` bytes after the cell.
pub inline fn Roster.read_guests(
  edit self,
  text: [u8],
  start: Size,
  end: Size,
  edit batch: Batch,
) -> Bool {
  @cells_read += 1
  var name_start = start
  for at in start..=end by 64 {
    window = text[at..at + 64]
    var ends = masks.bitmask_x64(k => window[k] == ';')
    if end - at < 64 {
      last = u64(1) << (end - at)
      ends = (ends & (last - 1)) | last
    }

    while ends != 0 {
      name_end = at + ends.trailing_zeros()
      spelling = @find(text, name_start, name_end) else return false
      if @spellings[spelling].guest is some(guest) and @last_cell_of[guest] != @cells_read {
        @last_cell_of[guest] = @cells_read
        batch.add_guest(guest)
      }

      name_start = name_end + 1
      ends &= ends - 1
    }
  }

  true
}

inline fn Roster.find(edit self, text: [u8], start: Size, end: Size) -> u32? {
  name = text[start..end]
  (first_mask, second_mask) = head_masks[min(name.size, 16)]
  bytes = text[start..start + 16]
  head = (bytes.load_le64(0) & first_mask, bytes.load_le64(8) & second_mask)
  var slot = @first_slot(head, name[min(name.size, 16)..])
  while @slots[slot] != 0 {
    known = @spellings[@slots[slot] - 1]
    if known.head == head and known.size == name.size {
      if name.size <= 16 or @tail_of(known) == name[16..] { return @slots[slot] - 1 }
    }

    slot = (slot + 1) & (@slots.size - 1)
  }

  @add(try name.utf8(), head)
}

inline fn Roster.first_slot(self, head: (u64, u64), tail: [u8]) -> Int {
  var hash = mix(mix(0, head.0), head.1)
  if not tail.is_empty() { hash = mix(hash, id_index.hash(tail)) }
  Int(hash.mul_high(u64(@slots.size)))
}

fn Roster.tail_of(self, spelling: Spelling) -> [u8] {
  @tails[spelling.tail_start..][..max(spelling.size - 16, 0)]
}

fn Roster.add(edit self, name: Str, head: (u64, u64)) -> u32 {
  key = guest_key(name)
  guest: u32? = if key.is_empty() { none } else { @numbers.add(key) }
  @last_cell_of.grow_to(@numbers.count(), 0)
  @spellings.push(Spelling { head, size: name.size, tail_start: @tails.size, guest })
  @tails.extend(name.bytes[min(name.size, 16)..])

  if @spellings.size * slots_per_spelling <= @slots.size {
    @put_in_slot(@spellings.size - 1)
  } else {
    @slots = List.filled(@slots.size * 2, u32(0))
    for at in 0..@spellings.size { @put_in_slot(at) }
  }

  u32(@spellings.size - 1)
}

fn Roster.put_in_slot(edit self, at: Int) {
  var slot = @first_slot(@spellings[at].head, @tail_of(@spellings[at]))
  while @slots[slot] != 0 { slot = (slot + 1) & (@slots.size - 1) }
  @slots[slot] = u32(at + 1)
}

// For each size up to 16, the bits of two words that so many bytes fill.
const head_masks: List<(u64, u64)> =
  List.filled_by(17, size => (low_bytes(min(size, 8)), low_bytes(max(size - 8, 0))))

fn low_bytes(count: Int) -> u64 {
  if count == 0 { 0 } else { u64.max_value() >> (64 - 8 * count) }
}
