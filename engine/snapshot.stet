// A circuit's state as a number for each field, delayed node and count, in the program's order.
import ./circuit { Circuit, History }
import ./fields
import ./layout { Home }
import ./program { Program, Signal }

// A program, and what each of its nodes became.
pub data Directory { program: Program, homes: List<Home> }

pub fn Directory.snapshot(self, circuit: Circuit) -> List<Int> {
  var snapshot = List<Int>()
  for index, node in @program.nodes {
    if node is not :field(_) | :delayed(_, _) | :count(_, _, _) { continue }
    snapshot.push(match @homes[index] {
      :field(id) => circuit.fields.value(id)
      :count(id) => min(circuit.counters.value(id), circuit.counters.limits[id])
      :number(id) => circuit.numbers.value(id)
      :wire(wire) => Int(circuit.logic.is_on(Signal.from_node(wire)))
      _ if node is :delayed(input, _) and @homes[input.node()] is :field(id) =>
        circuit.fields.previous(id)
      else => 0
    })
  }

  snapshot
}

// Returns false and changes nothing if the snapshot wasn't taken with this memory, or has a value
// that this program couldn't have had.
pub fn Directory.restore(self, edit circuit: Circuit, memory: [u8], snapshot: [Int]) -> Bool {
  var history = History {}, counts = List.filled(circuit.counters.limits.size, 0), position = 0
  for index, node in @program.nodes {
    if node is not :field(_) | :delayed(_, _) | :count(_, _, _) { continue }
    value = snapshot.get(position) else return false
    position += 1
    if node is :field(bits) and value != fields.read_from(memory, bits) { return false }
    if node is :delayed(input, magnitude) {
      if not (-magnitude <= value <= magnitude) { return false }
      if @homes[input.node()] is :field(id) { history.previous_fields.push((id, value)) }
    }

    match @homes[index] {
      :count(id) => if 0 <= value <= circuit.counters.limits[id] {
        counts[id] = value
      } else {
        return false
      }
      :number(id) => history.previous_numbers.push((id, value))
      :wire(wire) => if value != 0 {
        history.echoes_on.push(u32(circuit.echoes.partition_point(echo => echo.wire < wire)))
      }
      :field(_) | :change_of_field(_) | :unused => {}
    }
  }

  if position != snapshot.size { return false }
  circuit.restore(memory, history, id => counts[id])
  true
}
