// Compiled conditions: one list of nodes, in which a node's inputs always come before it.
import ../condition { Encoding, Field }
import ./count
import ./id_table { mix }

// A node's value, or for a node that's 0 or 1, perhaps its opposite. The lowest bit says which, so
// negation needs no node.
pub type Signal = distinct u32

pub fn Signal.from_node(node: Int) -> Signal { Signal(u32(node * 2)) }
pub fn Signal.node(self) -> u32 { u32(self) >> 1 }
pub fn Signal.inversion(self) -> u32 { u32(self) & 1 }
pub fn Signal.negated(self) -> Signal { Signal(u32(self) ^ 1) }

// The same signal of another node, or of the wire that its node became.
pub inline fn Signal.moved_to(self, node: u32) -> Signal { Signal(2 * node + @inversion()) }

// Whichever of a node's two signals is on while the node has this value.
pub inline fn Signal.showing(node: u32, value: Bool) -> Signal {
  Signal(2 * node + u32(Int(not value)))
}

// Node 0 is always the constant 0.
pub const off = Signal(0)
pub const on = Signal(1)

// A range in a list.
pub data Span { start: u32 = 0, end: u32 = 0 }

pub inline fn Span.of<T>(self, items: [T]) -> [T] { items[@start..@end] }

pub inline fn Span.size(self) -> Int { Int(@end) - @start }

// Takes in the next position, or the first if the span is empty.
pub inline fn Span.extend_to(edit self, position: Int) {
  if @start == @end { @start = u32(position) }
  @end = u32(position + 1)
}

// A Field in eight bytes.
pub data Bits { address: u32, first_bit: u8, width: u8, encoding: Encoding }
  where first_bit < 32 and 1 <= width <= 32

pub fn Bits.new(field: Field) -> Bits {
  Field { address, first_bit, width, encoding } = field
  Bits { address, first_bit: u8(first_bit), width: u8(width), encoding }
}

// The address of the first byte that has any of the bits, and the one after the last.
pub fn Bits.start(self) -> Int { Int(@address) + @first_bit / 8 }
pub fn Bits.end(self) -> Int { Int(@address) + (Int(@first_bit) + @width + 7) / 8 }

// When the counts in a condition stand still, and when they start again from zero.
pub data Scope { is_paused: Signal = off, is_fresh: Signal = off }

pub type Node =
  | zero
  | field(Bits)
  | sum(Signal, Signal)
  | difference(Signal, Signal)
  | product(Signal, Int)
  | equal(Signal, Int)
  | minimum(Signal, Int)
  | conjunction(Span)
  | count(count.Kind, Signal, Scope)  // Only minimums read it.
  // Has what its latch was given on the last frame, which is no further from zero than the number.
  // That is 1 for a condition, and for nothing else. The signal is only its first value.
  | delayed(Signal, Int)
  | latch(Signal, Signal)  // Passes the second to the first, which is a delayed node.

// This doesn't look at what's in a Span.
pub inline fn Node.hash(self) -> u64 {
  match self {
    :zero => 0
    :field(Bits { address, first_bit, width, encoding }) =>
      hash_of(1, address, (Int(first_bit) << 16) | (Int(width) << 8) | Int(encoding))
    :sum(a, b) => hash_of(2, u32(a), u32(b))
    :difference(a, b) => hash_of(3, u32(a), u32(b))
    :product(a, factor) => hash_of(4, u32(a), factor)
    :equal(a, number) => hash_of(5, u32(a), number)
    :minimum(a, number) => hash_of(6, u32(a), number)
    :conjunction(parts) => hash_of(7, parts.start, parts.end)
    :count(kind, holds, scope) =>
      mix(hash_of(8 + u8(Int(kind)), u32(holds), u32(scope.is_paused)), u32(scope.is_fresh))
    :delayed(first, magnitude) => hash_of(10, u32(first), magnitude)
    :latch(delayed, source) => hash_of(11, u32(delayed), u32(source))
  }
}

inline fn hash_of(kind: u8, first: u32, second: Int) -> u64 {
  mix(mix(0, (u64(first) << 8) | kind), u64.wrap(second))
}

// A node's Span is in `inputs`.
pub data Program { nodes: List<Node> = [:zero], inputs: List<Signal> = [] }

// This makes a new node, even if there's already one like it.
pub fn Program.add_conjunction(edit self, parts: [Signal]) -> Signal {
  start = u32(@inputs.size)
  @inputs.extend(parts)
  @nodes.push(:conjunction(Span { start, end: u32(@inputs.size) }))
  Signal.from_node(@nodes.size - 1)
}
