// Spells a program out in the types that the first version used. A bookmark's fingerprint is a hash
// of how they print, so their names can't change.
import ../condition { Field }
import ./count
import ./program { Bits, Program, Signal }

pub type Op =
  | zero
  | field(Field)
  | sum
  | difference
  | product(Int)
  | equal(Int)
  | minimum(Int)
  | conjunction
  | count(count.Kind)
  | delayed(Int)
  | latch(u32)
  | output

pub data Node { op: Op, inputs: List<Signal> = [] }

pub fn spell_out(node: program.Node, source: Program) -> Node {
  match node {
    :zero => Node { op: :zero }
    :field(Bits { address, first_bit, width, encoding }) => Node {
      op: :field(Field { address, first_bit, width, encoding }),
    }
    :sum(a, b) => Node { op: :sum, inputs: [a, b] }
    :difference(a, b) => Node { op: :difference, inputs: [a, b] }
    :product(a, factor) => Node { op: :product(factor), inputs: [a] }
    :equal(a, number) => Node { op: :equal(number), inputs: [a] }
    :minimum(a, number) => Node { op: :minimum(number), inputs: [a] }
    :conjunction(parts) => Node { op: :conjunction, inputs: parts.of(source.inputs) }
    :count(kind, holds, scope) => Node {
      op: :count(kind),
      inputs: [holds, scope.is_paused, scope.is_fresh],
    }
    :delayed(first, magnitude) => Node { op: :delayed(magnitude), inputs: [first] }
    :latch(delayed, a) => Node { op: :latch(delayed.node()), inputs: [a] }
    :output(parts) => Node { op: :output, inputs: parts.of(source.inputs) }
  }
}
