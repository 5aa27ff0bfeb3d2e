// A hash table of the ids of things that are kept elsewhere.

pub type IdTable { entries: List<Entry>, size: Size = 0 }

// The hash of a used entry is odd, so an empty one is all zeros.
data Entry { hash: u32 = 0, id: u32 = 0 }

// It has room for this many ids before it has to grow.
pub fn IdTable.new(expected_size: Size) -> IdTable {
  IdTable { entries: List.filled(2 << expected_size.bit_width(), Entry {}) }
}

// Adds a word to a hash.
pub inline fn mix(hash: u64, word: u64) -> u64 {
  (hash.rotate_left(29) ^ word) *% 0x9e37_79b9_7f4a_7c15
}

// Returns the id with this hash that `is_wanted` accepts. If there's none, adds and returns
// `new_id`.
pub inline fn IdTable.find_or_add(
  edit self,
  hash: u64,
  new_id: u32,
  is_wanted: fn(u32) -> Bool,
) -> u32 {
  short_hash = u32(hash >> 32) | 1
  var at = @home_of(short_hash)
  while @entries[at].hash != 0 {
    if @entries[at].hash == short_hash and is_wanted(@entries[at].id) { return @entries[at].id }
    at = (at + 1) & (@entries.size - 1)
  }

  @entries[at] = Entry { hash: short_hash, id: new_id }
  @size += 1
  if @size * 4 > @entries.size * 3 or @size + 1 == @entries.size { @grow() }
  new_id
}

inline fn IdTable.home_of(self, hash: u32) -> Int {
  Int((u64(hash) << 32).mul_high(u64(@entries.size)))
}

fn IdTable.grow(edit self) {
  for entry in replace(edit @entries, List.filled(2 * @entries.size, Entry {})) {
    if entry.hash == 0 { continue }
    var at = @home_of(entry.hash)
    while @entries[at].hash != 0 { at = (at + 1) & (@entries.size - 1) }
    @entries[at] = entry
  }
}

test "each number gets the id of its first copy, even if hashes collide" (numbers: List<u8>) {
  var ids = IdTable.new(0)
  for index, number in numbers {
    found = ids.find_or_add(mix(0, u64(number % 16)), u32(index), id => numbers[id] == number)
    expect numbers.find(number) == Int(found)
  }
}
