// A bit for each challenge.

pub data Flags { size: Size, words: List<u64> } where has_no_spare_bits(words, size)

fn has_no_spare_bits(words: [u64], size: Size) -> Bool {
  words.size == size.ceil_div(64) and (size % 64 == 0 or (words[size / 64] >> (size % 64)) == 0)
}

pub fn Flags.new(size: Size) -> Flags {
  Flags { size, words: List.filled(size.ceil_div(64), u64(0)) }
}

pub fn Flags.from_list(values: [Bool]) -> Flags {
  var flags = Flags.new(values.size)
  for index, value in values { flags.set(index, value) }
  flags
}

pub fn Flags.get(self, index: Size) -> Bool { ((@words[index / 64] >> (index % 64)) & 1) == 1 }

pub fn Flags.set(edit self, index: Size, value: Bool) {
  @words[index / 64] ^= u64(Int(value != @get(index))) << (index % 64)
}

// The positions where the two differ.
pub fn Flags.differences(self, other: Flags) -> List<u32> {
  require other.size == @size

  var positions = List<u32>()
  for index, word in @words {
    var left = word ^ other.words[index]
    while left != 0 {
      positions.push(u32(64 * index + left.trailing_zeros()))
      left &= left - 1
    }
  }

  positions
}

test "flags differ where their lists do" (pairs: List<(Bool, Bool)>) {
  (first, second) =
    (Flags.from_list(pairs.map(pair => pair.0)), Flags.from_list(pairs.map(pair => pair.1)))
  differences = first.differences(second)
  for index, (a, b) in pairs {
    expect first.get(index) == a and differences.has(u32(index)) == (a != b)
  }
}
