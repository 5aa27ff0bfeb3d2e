// Turns trees of conditions into one list of nodes, where equal parts become the same node.
import ../condition { Condition, Field, Value }
import ./count

// A node's value, or for a node that's 0 or 1, perhaps its opposite. The lowest bit says which, so
// negation needs no node.
pub type Signal = distinct u32

pub fn Signal.from_node(node: Int) -> Signal { Signal(u32(node * 2)) }
pub fn Signal.node(self) -> Size { Int(u32(self) >> 1) }
pub fn Signal.inversion(self) -> Int { Int(u32(self) & 1) }
pub fn Signal.negated(self) -> Signal { Signal(u32(self) ^ 1) }

// Node 0 is always the constant 0.
const off = Signal(0)
const on = Signal(1)

pub type Op =
  | zero
  | field(Field)
  | sum
  | difference
  | product(Int)
  | equal(Int)
  | minimum(Int)
  | conjunction
  | count(count.Kind)  // Its inputs are the fields of a Tick, and only minimums read it.
  // Has what its latch was given on the last frame, which is no further from zero than this. Its
  // input is only its first value.
  | delayed(Int)
  | latch(u32)  // Passes its input to this delayed node, which has to come before it.
  | output      // Computes nothing, but tells the graph's owner when its inputs change.

// A node's inputs always come before it in the list.
pub data Node { op: Op, inputs: List<Signal> = [] }

// When the counts in a condition stand still, and when they start again from zero.
pub data Scope { is_paused: Signal = off, is_fresh: Signal = off }

// A number that's on its way to a total.
pub data Meter { signal: Signal, total: Int }

pub type Fault = outside_memory(Field) | too_large

pub type Compiler {
  pub readonly memory_size: Size,
  pub readonly nodes: List<Node> = [Node { op: :zero }],
  signals: Map<Node, Signal> = Map(),
}

pub fn Compiler.new(memory_size: Size) -> Compiler { Compiler { memory_size } }

pub fn Compiler.output(edit self, take inputs: List<Signal>) -> Size {
  @append(Node { op: :output, inputs }).node()
}

// Returns a signal that's off at first, and then follows whatever is latched to it, a frame late.
// That lets a node depend on a later one, as a reset's own counts depend on the reset.
pub fn Compiler.feedback(edit self) -> Signal { @append(Node { op: :delayed(1), inputs: [off] }) }

pub fn Compiler.latch(edit self, delayed: Signal, source: Signal) {
  _ = @share(Node { op: :latch(u32(delayed.node())), inputs: [source] })
}

pub fn Compiler.condition(edit self, condition: Condition, scope: Scope = Scope {}) -> Signal {
  match condition {
    :equal(value, number) => @compare(value, :equal(number))
    :minimum(value, number) => @compare(value, :minimum(number))
    :opposite(inner) => @condition(inner, scope).negated()
    :conjunction(parts) => {
      inputs = parts.map(part => @condition(part, scope))
      @conjunction(inputs)
    }
    :beginning(inner) => {
      now = @condition(inner, scope)
      before = @previous(now, 1)
      @conjunction([now, before.negated()])
    }
    :tally(inner, frames) => @reaches(:tally, inner, frames, scope)
    :streak(inner, frames) => @reaches(:streak, inner, frames, scope)
  }
}

pub fn Compiler.meter(edit self, condition: Condition, scope: Scope) -> Meter {
  signal = @condition(condition, scope)
  total = match condition {
    :minimum(_, number) => number
    :tally(_, frames) | :streak(_, frames) => frames
    else => 0
  }

  if total <= 0 { return Meter { signal, total: 1 } }
  Meter { signal: @nodes[signal.node()].inputs[0], total }
}

// Counts of one condition share a node, whatever number each is waiting for.
fn Compiler.reaches(
  edit self,
  kind: count.Kind,
  inner: Condition,
  frames: Size,
  scope: Scope,
) -> Signal {
  holds = @condition(inner, scope)
  if frames == 0 { return on }
  counted = @share(Node { op: :count(kind), inputs: [holds, scope.is_paused, scope.is_fresh] })
  @share(Node { op: :minimum(frames), inputs: [counted] })
}

fn Compiler.compare(edit self, value: Value, op: Op) -> Signal {
  if largest_magnitude(value) is none { fail Fault.too_large }
  input = @value(value)
  @share(Node { op, inputs: [input] })
}

fn Compiler.value(edit self, value: Value) -> Signal {
  node = match value {
    :field(field) => {
      if end_of(field) > @memory_size { fail Fault.outside_memory(field) }
      Node { op: :field(field) }
    }
    :sum(a, b) => Node { op: :sum, inputs: [@value(a), @value(b)] }
    :difference(a, b) => Node { op: :difference, inputs: [@value(a), @value(b)] }
    :product(a, factor) => Node { op: :product(factor), inputs: [@value(a)] }
    :earlier(a) => {
      now = @value(a)
      return @previous(now, largest_magnitude(a) else fail Fault.too_large)
    }
  }

  @share(node)
}

fn Compiler.previous(edit self, now: Signal, magnitude: Int) -> Signal {
  delayed = @share(Node { op: :delayed(magnitude), inputs: [now] })
  @latch(delayed, now)
  delayed
}

// The inputs are sorted, so that the order in which they were written doesn't prevent sharing.
pub fn Compiler.conjunction(edit self, parts: [Signal]) -> Signal {
  if parts.has(off) { return off }
  var inputs = parts.filter(part => part != on).sorted_by(part => u32(part))
  inputs.dedup()
  match inputs {
    [] => on
    [only] => only
    else => @share(Node { op: :conjunction, inputs })
  }
}

fn Compiler.share(edit self, take node: Node) -> Signal {
  if @signals.get(node) is some(known) { return known }
  signal = @append(node)
  @signals[node] = signal
  signal
}

fn Compiler.append(edit self, take node: Node) -> Signal {
  @nodes.push(node)
  Signal.from_node(@nodes.size - 1)
}

// The address after a field's last byte.
pub fn end_of(field: Field) -> Int {
  Int(field.address) + (field.first_bit + field.width).ceil_div(8)
}

// Returns none if some memory could make the value, or a part of it, overflow. Refusing those here
// means that no frame can.
fn largest_magnitude(value: Value) -> Int? {
  match value {
    :field(field) => 1 << field.width
    :earlier(a) => largest_magnitude(a)
    :sum(a, b) | :difference(a, b) =>
      (try largest_magnitude(a)).checked_add(try largest_magnitude(b))
    :product(a, factor) => {
      magnitude = if factor < 0 { try factor.checked_mul(-1) } else { factor }
      (try largest_magnitude(a)).checked_mul(magnitude)
    }
  }
}
