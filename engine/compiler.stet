// Turns trees of conditions into one list of nodes, where equal parts become the same node.
//
// Bookmarks depend on which nodes are made, and in what order.
import ../condition { Condition, Field, Value }
import ./count
import ./id_table { IdTable, mix }
import ./program { Bits, Node, Program, Scope, Signal, Span, off, on }

// A number that's on its way to a total.
pub data Meter { signal: Signal, total: Int }

pub type Fault = outside_memory(Field) | too_large

pub type Compiler {
  memory_size: Size,
  pub program: Program = Program {},
  shared: IdTable,
  parts: List<Signal> = [],  // A stack of the parts of the conjunctions that are being compiled.

  // The node for each count, `previous` and `begins` that it has met, until the owner takes them.
  pub remembered: List<u32> = [],
}

pub fn Compiler.new(memory_size: Size, expected_nodes: Size = 0) -> Compiler {
  var compiler = Compiler { memory_size, shared: IdTable.new(expected_nodes / 2) }
  compiler.program.nodes.reserve(expected_nodes)
  compiler.program.inputs.reserve(2 * expected_nodes)
  compiler
}

// Returns a signal that's off at first, and then follows whatever is latched to it, a frame late.
// That lets a node depend on a later one, as a reset's own counts depend on the reset.
pub fn Compiler.feedback(edit self) -> Signal {
  @program.nodes.push(:delayed(off, 1))
  Signal.from_node(@program.nodes.size - 1)
}

pub fn Compiler.latch(edit self, delayed: Signal, source: Signal) {
  @program.nodes.push(:latch(delayed, source))
}

pub fn Compiler.condition(edit self, condition: Condition, scope: Scope = Scope {}) -> Signal {
  match condition {
    :equal(value, number) => {
      input = @checked_value(value)
      @share(:equal(input, number))
    }
    :minimum(value, number) => {
      input = @checked_value(value)
      @share(:minimum(input, number))
    }
    :opposite(inner) => @condition(inner, scope).negated()
    :conjunction(parts) => {
      start = @parts.size
      for part in parts {
        signal = @condition(part, scope)
        @parts.push(signal)
      }

      @join_parts(start)
    }
    :beginning(inner) => {
      now = @condition(inner, scope)
      before = @previous(now, 1)
      @both(now, before.negated())
    }
    :tally(inner, frames) => @reaches(:tally, inner, frames, scope)
    :streak(inner, frames) => @reaches(:streak, inner, frames, scope)
  }
}

pub fn Compiler.both(edit self, a: Signal, b: Signal) -> Signal {
  @parts.extend([a, b])
  @join_parts(@parts.size - 2)
}

// `signal` is what the condition was compiled to.
pub fn Compiler.meter(self, condition: Condition, signal: Signal) -> Meter {
  if condition is :minimum(_, _) | :tally(_, _) | :streak(_, _)
      and @program.nodes[signal.node()] is :minimum(measured, total)
      and total > 0 {
    return Meter { signal: measured, total }
  }

  Meter { signal, total: 1 }
}

// Counts of one condition share a node, whatever number each is waiting for.
fn Compiler.reaches(
  edit self,
  kind: count.Kind,
  inner: Condition,
  frames: Size,
  scope: Scope,
) -> Signal {
  holds = @condition(inner, scope)
  if frames == 0 { return on }
  counted = @share(:count(kind, holds, scope))
  @remembered.push(counted.node())
  @share(:minimum(counted, frames))
}

inline fn Compiler.checked_value(edit self, value: Value) -> Signal {
  if value is :field(field) { return @field(field) }
  if largest_magnitude(value) is none { fail Fault.too_large }
  @value(value)
}

inline fn Compiler.field(edit self, field: Field) -> Signal {
  bits = Bits.new(field)
  if bits.end() > @memory_size { fail Fault.outside_memory(field) }
  @share(:field(bits))
}

fn Compiler.value(edit self, value: Value) -> Signal {
  node: Node = match value {
    :field(field) => return @field(field)
    :sum(a, b) => :sum(@value(a), @value(b))
    :difference(a, b) => :difference(@value(a), @value(b))
    :product(a, factor) => :product(@value(a), factor)
    :earlier(a) => {
      now = @value(a)
      return @previous(now, largest_magnitude(a) else fail Fault.too_large)
    }
  }

  @share(node)
}

fn Compiler.previous(edit self, now: Signal, magnitude: Int) -> Signal {
  delayed = @share(:delayed(now, magnitude))
  is_new = delayed.node() == @program.nodes.size - 1
  if is_new { @latch(delayed, now) }
  @remembered.push(delayed.node())
  delayed
}

// Takes the parts from `start` on off the stack, and returns their conjunction. They're sorted, so
// that the order in which they were written doesn't prevent sharing.
fn Compiler.join_parts(edit self, start: Size) -> Signal {
  sort_signals(edit @parts[start..])
  edit inputs = @program.inputs
  first = inputs.size
  var last = on, hash = u64(0)
  for part in @parts[start..] {
    if part == last or part == on { continue }
    inputs.push(part)
    hash = mix(hash, u64(u32(part)))
    last = part
  }

  @parts.truncate(start)
  if inputs.size - first < 2 or inputs[first] == off {
    only = inputs.get(first) else on
    inputs.truncate(first)
    return only
  }

  new_id = u32(@program.nodes.size)
  id = @shared.find_or_add(hash, new_id, known => {
    @program.nodes[known] is :conjunction(span) and span.of(inputs) == inputs[first..]
  })

  if id == new_id {
    @program.nodes.push(:conjunction(Span { start: u32(first), end: u32(inputs.size) }))
  } else {
    inputs.truncate(first)
  }

  Signal.from_node(id)
}

// Most conjunctions have a few parts in no useful order, and this sorts those without comparing
// them in a branch.
inline fn sort_signals(edit signals: [Signal]) {
  if signals.size > 8 { return signals.sort_by(signal => u32(signal)) }
  for end in 1..signals.size {
    var carried = u32(signals[end])
    for edit earlier in signals[..end] {
      (earlier, carried) = (Signal(min(u32(earlier), carried)), max(u32(earlier), carried))
    }

    signals[end] = Signal(carried)
  }
}

inline fn Compiler.share(edit self, node: Node) -> Signal {
  new_id = u32(@program.nodes.size)
  id = @shared.find_or_add(node.hash(), new_id, known => @program.nodes[known] == node)
  if id == new_id { @program.nodes.push(node) }
  Signal.from_node(id)
}

// Returns none if some memory could make the value, or a part of it, overflow. Refusing those here
// means that no frame can.
fn largest_magnitude(value: Value) -> Int? {
  match value {
    :field(field) => 1 << field.width
    :earlier(a) => largest_magnitude(a)
    :sum(a, b) | :difference(a, b) =>
      (try largest_magnitude(a)).checked_add(try largest_magnitude(b))
    :product(a, factor) => {
      magnitude = if factor < 0 { try factor.checked_mul(-1) } else { factor }
      (try largest_magnitude(a)).checked_mul(magnitude)
    }
  }
}
