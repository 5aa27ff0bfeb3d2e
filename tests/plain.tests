// What conditions mean, written in the slowest and plainest way. It shares no code with the
// cartridge, which other tests compare with it.
import ../condition { Condition, Field, Value }

fn read_field(field: Field, memory: [u8]) -> Int {
  bits = List.filled_by(field.width, i => {
    position = Int(field.address) * 8 + field.first_bit + i
    Int(memory[position / 8]) / 2.pow(position % 8) % 2
  })

  var total = 0
  for i, bit in bits {
    weight = match field.encoding {
      :unsigned => 2.pow(i)
      :signed => if i == bits.size - 1 { -(2.pow(i)) } else { 2.pow(i) }
      :decimal => 10.pow(i / 4) * 2.pow(i % 4)
      :ones => 1
    }

    total += bit * weight
  }

  total
}

pub fn value_of(value: Value, memory: [u8]) -> Int {
  match value {
    :field(field) => read_field(field, memory)
    :sum(a, b) => value_of(a, memory) + value_of(b, memory)
    :difference(a, b) => value_of(a, memory) - value_of(b, memory)
    :product(a, factor) => value_of(a, memory) * factor
  }
}

pub fn holds(condition: Condition, memory: [u8]) -> Bool {
  match condition {
    :equal(value, number) => value_of(value, memory) == number
    :minimum(value, number) => value_of(value, memory) >= number
    :opposite(inner) => not holds(inner, memory)
    :conjunction(parts) => parts.all(part => holds(part, memory))
  }
}
