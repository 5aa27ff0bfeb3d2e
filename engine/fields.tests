import random
import ../condition { Encoding }
import ../tests/helpers/plain { value_of }
import ./logic { Netlist }
import ./program { Signal }

test "fields have their plain values and changes, wherever they lie in memory" (seed: u32) {
  var rng = random.new(seed)
  var memory = List.filled([8, 64, 70, 130, 1_000][rng.below(5)], u8(0))
  wanted = List.filled_by(20, _ => {
    (first_bit, width) = (rng.below(32), 1 + rng.below(32))
    address = u32(rng.below(memory.size - (first_bit + width).ceil_div(8) + 1))
    condition.Field { address, first_bit, width, encoding: Encoding.all[rng.below(4)] }
  })

  sources = List.filled_by(20, id => Source {
    bits: Bits.new(wanted[id]),
    questions: Span { start: u32(id), end: u32(id + 1) },
  })

  has_increased = List.filled_by(20, id => Question {
    number: 1,
    wire: u32(id + 1),
    is_equality: false,
    is_about_change: true,
  })

  var logic = Logic.new(Netlist { wire_count: 21 })
  var fields = Fields.new(memory.size, sources, has_increased, none, edit logic)
  var numbers = Numbers.new([], [], edit logic)
  for _ in 0..20 {
    before = copy memory
    for _ in 0..rng.below(memory.size / 2) { memory[rng.below(memory.size)] = u8(rng.below(256)) }
    fields.advance(memory, edit numbers, edit logic)
    for id, field in wanted {
      (last, now) = (value_of(:field(field), [copy before]), value_of(:field(field), [copy memory]))
      expect fields.value(u32(id)) == now
      expect fields.previous_values().has((u32(id), last)) == (now != last)
      expect logic.is_on(Signal.from_node(id + 1)) == (now > last)
    }
  }
}
