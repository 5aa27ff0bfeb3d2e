// A bit for each challenge, or for each run.

pub data Flags { size: Size, words: List<u64> } where has_no_spare_bits(words, size)

fn has_no_spare_bits(words: [u64], size: Size) -> Bool {
  words.size == size.ceil_div(64) and (size % 64 == 0 or (words[size / 64] >> (size % 64)) == 0)
}

pub fn Flags.new(size: Size) -> Flags {
  claim result.size == size and every index: Size { not result.has(index) }

  Flags { size, words: List.filled(size.ceil_div(64), u64(0)) }
}

pub fn Flags.from_list(values: [Bool]) -> Flags {
  claim every index, value in values { result.has(index) == value }

  var flags = Flags.new(values.size)
  for index, value in values { flags.set(index, value) }
  flags
}

spec fn is_set(word: u64, bit: Int) -> Bool { 0 <= bit < 64 and ((word >> bit) & 1) == 1 }

pub spec fn Flags.has(self, index: Int) -> Bool {
  index >= 0 and is_set(@words.get(index / 64) else 0, index % 64)
}

pub fn Flags.get(self, index: Size) -> Bool {
  claim result == @has(index)

  ((@words[index / 64] >> (index % 64)) & 1) == 1
}

pub fn Flags.set(edit self, index: Size, value: Bool) {
  claim every other: Size {
    @has(other) == if other == index { value } else { (old self).has(other) }
  }

  @words[index / 64] ^= u64(Int(value != @get(index))) << (index % 64)
}

// The positions where the two differ.
pub fn Flags.differences(self, other: Flags) -> List<u32> {
  require other.size == @size

  claim every at: Size {
    @has(at) == other.has(at) or any found in result { found == at }
  }

  claim every found in result { @has(found) != other.has(found) }

  var positions = List<u32>()
  for index, word in @words {
    var left = word ^ other.words[index]
    while left != 0 {
      invariant every at in 0..64 * index + 64 {
        @has(at) == other.has(at)
          or is_set(left, at - 64 * index)
          or any found in positions { found == at }
      }

      invariant every bit in 0..64 {
        if is_set(left, bit) { @has(64 * index + bit) != other.has(64 * index + bit) }
      }

      prove every bit in 0..64 {
        if is_set(left, bit) {
          bit == left.trailing_zeros() or is_set(left & (left - 1), bit)
        }
      }

      positions.push(u32(64 * index + left.trailing_zeros()))
      left &= left - 1
    }
  }

  positions
}

test "flags differ where their lists do" (pairs: List<(Bool, Bool)>) {
  (first, second) =
    (Flags.from_list(pairs.map(pair => pair.0)), Flags.from_list(pairs.map(pair => pair.1)))
  differences = first.differences(second)
  for index, (a, b) in pairs {
    expect first.get(index) == a and differences.has(u32(index)) == (a != b)
  }
}
