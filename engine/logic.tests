import random { Rng }

const gate_count = 200
const switch_count = 6
const first_switch = first_gate + gate_count

// Each gate has one of the first switches, which it shares with its neighbors, and a few other
// switches and earlier gates.
fn add_gate(edit netlist: Netlist, edit rng: Rng, index: Int, neighbors: Int) -> Span {
  start = u32(netlist.inputs.size)
  netlist.inputs.push(Signal(u32(2 * first_switch + index / neighbors % 4)))
  for _ in 0..rng.below(3) {
    wire = if rng.below(2) == 0 {
      first_switch + rng.below(switch_count)
    } else {
      rng.below(first_gate + index)
    }

    netlist.inputs.push(Signal(u32(2 * wire + rng.below(2))))
  }

  Span { start, end: u32(netlist.inputs.size) }
}

test "each gate and sink is on when all its inputs are, and each flip is noticed" (seed: u32) {
  var rng = random.new(seed), netlist = Netlist { wire_count: first_switch + switch_count }
  neighbors = 1 + rng.below(150)
  netlist.gates =
    List.filled_by(gate_count, index => add_gate(edit netlist, edit rng, index, neighbors))
  netlist.sinks =
    List.filled_by(gate_count, index => add_gate(edit netlist, edit rng, index, neighbors))
  netlist.taps =
    List.filled_by(gate_count, index => Tap { wire: u32(first_gate + index), notice: u32(index) })

  var logic = Logic.new(netlist)
  var gates_on = List.filled(gate_count, false), sinks_on = List.filled(gate_count, false)
  for _ in 0..10 {
    for _ in 0..rng.below(5) {
      logic.set(u32(first_switch + rng.below(switch_count)), rng.below(2) == 0)
    }

    logic.settle()
    var rows = Queue.new()
    logic.sinks.take_touched_rows(edit rows)
    for index, edit is_on in sinks_on {
      row = u32(index / row_size)
      if rows.items().has(row) {
        is_on = ((logic.sinks.row(row) >> (index % row_size)) & 1) == 1
      }
    }

    noticed = Set.of(logic.notices.items())
    for index in 0..gate_count {
      is_on = logic.is_on(Signal.from_node(first_gate + index))
      expect is_on == netlist.gates[index].of(netlist.inputs).all(input => logic.is_on(input))
      expect sinks_on[index]
        == netlist.sinks[index].of(netlist.inputs).all(input => logic.is_on(input))
      expect is_on == gates_on[index] or noticed.has(u32(index))
      gates_on[index] = is_on
    }

    logic.clear_notices()
    logic.next_frame()
  }
}
