// Guests are numbered from 0, in the order that they're first met.

pub type GuestNumbers { by_key: Map<Text, u32> = Map() }
  claim every at, entry in @by_key.entry_list() { entry.value == at }

// The `guest_key` of the guest who has the number.
pub spec fn GuestNumbers.key_of(self, number: Int) -> Text? {
  @by_key.entry_list().get(number)?.key
}

// The numbers are those of these guests.
pub spec fn GuestNumbers.names(self, numbers: [u32], keys: [Text]) -> Bool {
  numbers.size == keys.size and every at, number in numbers { @key_of(number) == keys[at] }
}

// Nobody's number has changed.
pub spec fn GuestNumbers.extends(self, earlier: GuestNumbers) -> Bool {
  earlier.count() <= @count()
    and every number in 0..earlier.count() { @key_of(number) == earlier.key_of(number) }
}

pub fn GuestNumbers.new(room_for: Size = 0) -> GuestNumbers {
  var numbers = GuestNumbers {}
  numbers.by_key.reserve(room_for)
  numbers
}

pub fn GuestNumbers.count(self) -> Size { @by_key.size }

// They're in the order of their numbers.
pub fn GuestNumbers.keys(self) -> List<Text> { @by_key.keys() }

pub fn GuestNumbers.get(self, key: Str) -> u32? {
  claim if result is some(number) { @key_of(number) == key }
  claim every number in 0..@count() {
    if @key_of(number) == key { result == number }
  }

  @by_key.get(key)
}

// Returns the guest's number, which is the next free one if they're new.
pub fn GuestNumbers.add(edit self, key: Str) -> u32 {
  claim result < @count() and @key_of(result) == key and @extends(old self)

  next = u32(@by_key.size)
  @by_key.get_or_insert(key, next)
}

// Adds the other's guests, and returns their numbers here by their numbers there.
pub fn GuestNumbers.merge(edit self, other: GuestNumbers) -> List<u32> {
  claim @translates(other, result) and @extends(old self)

  var numbers = List<u32>()
  for key, _ in other.by_key { numbers.push(@add(key)) }

  numbers
}

pub spec fn GuestNumbers.translates(self, other: GuestNumbers, numbers: [u32]) -> Bool {
  numbers.size == other.count()
    and every there, here in numbers { here < @count() and @key_of(here) == other.key_of(there) }
}
