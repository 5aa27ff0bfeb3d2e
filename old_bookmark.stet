// Reads the bookmarks that the first version of this package wrote.
import bytes { Bytes }
import xxh
import ./bookmark { Contents }
import ./condition { Field }
import ./engine/circuit { Circuit, History }
import ./engine/count
import ./engine/fields
import ./engine/layout { Home }
import ./engine/program { Bits, Program, Signal }
import ./flags { Flags }
import ./run { Timer }

// The snapshot has a number for each field, delayed node and count, in the program's order.
pub data Bookmark { snapshot: List<Int>, is_locked: List<Bool>, timers: List<Timer> }

pub Bookmark is Bytes

// A program, and what each of its nodes became.
pub type Reader { program: Program, homes: List<Home>, known_fingerprint: u64? = none }

// The circuit adds nodes of its own after the `compiled_size` that the compiler made.
pub fn Reader.new(take source: Program, take homes: List<Home>, compiled_size: Size) -> Reader {
  source.nodes.truncate(compiled_size)
  Reader { program: source, homes }
}

// This takes longer than compiling, so it waits until an old bookmark turns up.
pub fn Reader.fingerprint(edit self) -> u64 {
  if @known_fingerprint is some(known) { return known }
  var hash = xxh.Xxh64.new()
  for node in @program.nodes { hash.add("{spell_out(node, @program)};") }
  @known_fingerprint = hash.digest()
  hash.digest()
}

// Like `bookmark.restore`.
pub fn Reader.restore(edit self, edit circuit: Circuit, memory: [u8], saved: [u8]) -> Contents? {
  checksum = try saved.le64(0)
  mark = try bytes.try_decode<Bookmark>(saved[8..])
  if checksum != xxh.xxh64(saved[8..], @fingerprint()) { return none }
  if not @restore_snapshot(edit circuit, memory, mark.snapshot) { return none }
  Contents { is_locked: Flags.from_list(mark.is_locked), timers: mark.timers }
}

// Returns false and changes nothing if the snapshot wasn't taken with this memory, or has a value
// that this program couldn't have had.
fn Reader.restore_snapshot(self, edit circuit: Circuit, memory: [u8], snapshot: [Int]) -> Bool {
  // The first version stopped each count at the most that anything asked of it.
  var limits = List.filled(@program.nodes.size, 0)
  for node in @program.nodes {
    if node is :minimum(input, number) { limits[input.node()] = max(limits[input.node()], number) }
  }

  var history = History {}, position = 0
  for index, node in @program.nodes {
    if node is not :field(_) | :delayed(_, _) | :count(_, _, _) { continue }
    value = snapshot.get(position) else return false
    position += 1
    if node is :field(bits) and value != fields.read_from(memory, bits) { return false }
    if node is :delayed(input, magnitude) {
      if not (-magnitude <= value <= magnitude) { return false }
      if @homes[input.node()] is :field(id) { history.previous_fields.push((id, value)) }
      if @homes[input.node()] is :wire(wire) and value == 0 {
        history.newly_on.push(2 * wire + input.inversion())
      }
    }

    match @homes[index] {
      :count(id) => if value <= limits[index] {
        history.other_counts.push((id, value))
      } else {
        return false
      }
      :number(id) => history.previous_numbers.push((id, value))
      :wire(wire) => if value != 0 {
        history.echoes_on.push(u32(circuit.echoes.partition_point(echo => echo.wire < wire)))
      }
      :field(_) | :change_of_field(_) | :unused => {}
    }
  }

  if position != snapshot.size or not circuit.could_have(history) { return false }
  circuit.restore(memory, history, circuit.zero_counts())
  true
}

// The fingerprint is a hash of how these two types print, so their names can't change.
type Op =
  | zero
  | field(Field)
  | sum
  | difference
  | product(Int)
  | equal(Int)
  | minimum(Int)
  | conjunction
  | count(count.Kind)
  | delayed(Int)
  | latch(u32)
  | output

data Node { op: Op, inputs: List<Signal> = [] }

fn spell_out(node: program.Node, source: Program) -> Node {
  match node {
    :zero => Node { op: :zero }
    :field(Bits { address, first_bit, width, encoding }) => Node {
      op: :field(Field { address, first_bit, width, encoding }),
    }
    :sum(a, b) => Node { op: :sum, inputs: [a, b] }
    :difference(a, b) => Node { op: :difference, inputs: [a, b] }
    :product(a, factor) => Node { op: :product(factor), inputs: [a] }
    :equal(a, number) => Node { op: :equal(number), inputs: [a] }
    :minimum(a, number) => Node { op: :minimum(number), inputs: [a] }
    :conjunction(parts) => Node { op: :conjunction, inputs: parts.of(source.inputs) }
    :count(kind, holds, scope) => Node {
      op: :count(kind),
      inputs: [holds, scope.is_paused, scope.is_fresh],
    }
    :delayed(first, magnitude) => Node { op: :delayed(magnitude), inputs: [first] }
    :latch(delayed, a) => Node { op: :latch(delayed.node()), inputs: [a] }
    :output(parts) => Node { op: :output, inputs: parts.of(source.inputs) }
  }
}
