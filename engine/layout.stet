// Shares a program's nodes out among the parts of a circuit, and leaves out those that nothing
// reads.
import ./count { Kind }
import ./counters { Plan }
import ./fields { Question, Source }
import ./logic { Netlist, first_gate, max_inputs }
import ./numbers { Definition, Formula }
import ./program { Program, Scope, Signal, Span }
import ./target { Target }

// What a node became.
pub type Home = unused | wire(u32) | count(u32) | number(u32) | field(u32) | change_of_field(u32)

// A wire that follows its source a frame late. With no history, it starts as `first`.
pub data Echo { wire: u32, source: Signal, first: Signal }

// All the signals here are of wires, and not of nodes.
pub data Layout {
  homes: List<Home>,
  netlist: Netlist = Netlist {},
  echoes: List<Echo> = [],
  plan: Plan = Plan {},
  scopes: List<Scope> = [],  // For each of the plan's groups.
  sources: List<Source> = [],
  questions: List<Question> = [],
  definitions: List<Definition> = [],
  targets: List<Target> = [],
}

// How many live nodes read a node. A comparison isn't also counted among the `others`.
data Readers { comparisons: u32 = 0, others: u32 = 0 }

// A field answers this many comparisons one by one. Any more are sorted and searched.
const most_questions = 4

// `roots` are the signals that the circuit's owner reads.
pub fn Layout.new(source: Program, roots: [Signal]) -> Layout {
  readers = count_readers(source, roots)
  var layout = Layout { homes: List.filled(source.nodes.size, Home.unused) }
  areas = areas_of(source, readers)
  counts = layout.place_counts(source, readers, areas)
  gates = layout.place_gates(source, readers, areas)
  layout.place_the_rest(source, readers)
  layout.connect_counts(source, counts)
  layout.connect_gates(source, gates)
  layout.connect_comparisons(source)
  layout.connect_echoes(source)
  layout
}

// Lays out the conjunctions that have been added to the program since, and returns the roots'
// wires. Bookmarks depend on the homes, so these gates come after every other wire, and keep none.
pub fn Layout.add_gates(edit self, source: Program, roots: [Signal]) -> List<Signal> {
  first_node = @homes.size
  if roots.any(root => root.node() >= first_node) {
    @homes.grow_to(source.nodes.size, :unused)
    @netlist.skip_other_wires()
    readers = count_readers(source, roots)
    gates = @place_gates(source, readers, areas_of(source, readers))
    @connect_gates(source, gates)
  }

  wires = roots.map(root => @wire_of(root))
  @homes.truncate(first_node)
  wires
}

// Turns a node's signal into its wire's.
pub inline fn Layout.wire_of(self, signal: Signal) -> Signal {
  :wire(wire) = @homes[signal.node()] else panic("every condition that's read has a wire")
  signal.moved_to(wire)
}

pub fn Layout.number_of(self, signal: Signal) -> u32 {
  match @homes[signal.node()] {
    :number(id) => id
    :field(id) => @sources[id].feeds else panic("a field that's read feeds a number")
    else => panic("every value that's read has a number")
  }
}

// Every count is live, since bookmarks hold them all.
fn count_readers(source: Program, roots: [Signal]) -> List<Readers> {
  var readers = List.filled(source.nodes.size, Readers {})
  for root in roots { readers[root.node()].others += 1 }
  for index, node in reverse source.nodes {
    if readers[index] == Readers {} and node is not :count(_, _, _) { continue }
    match node {
      :zero | :field(_) | :latch(_, _) => {}
      :equal(a, _) | :minimum(a, _) => readers[a.node()].comparisons += 1
      :product(a, _) | :delayed(a, _) => readers[a.node()].others += 1
      :sum(a, b) | :difference(a, b) => if not is_simple_change(source, index, readers[index]) {
        for input in [a, b] { readers[input.node()].others += 1 }
      }
      :conjunction(parts) => for input in parts.of(source.inputs) {
        readers[input.node()].others += 1
      }
      :count(_, holds, scope) => for input in [holds, scope.is_paused, scope.is_fresh] {
        readers[input.node()].others += 1
      }
    }
  }

  readers
}

// Whether a node is a field's change, about which the field can answer everything itself.
fn is_simple_change(source: Program, index: Int, readers: Readers) -> Bool {
  readers.others == 0
    and readers.comparisons <= most_questions
    and source.nodes[index] is :difference(now, before)
    and source.nodes[now.node()] is :field(_)
    and source.nodes[before.node()] is :delayed(earlier, _)
    and earlier == now
}

// `parts` has the inputs of a conjunction that only this count reads, which then needs no wire.
data PlacedCount { node: u32, kind: Kind, scope: Scope, holds: Signal, parts: Span?, order: Int }

fn Layout.place_counts(
  edit self,
  source: Program,
  readers: [Readers],
  areas: [u16],
) -> List<PlacedCount> {
  var counts = List<PlacedCount>()
  for index, node in source.nodes {
    :count(kind, holds, scope) = node else continue
    var count = PlacedCount { node: u32(index), kind, scope, holds, parts: none, order: 0 }
    if source.nodes[holds.node()] is :conjunction(parts)
        and holds.inversion() == 0
        and readers[holds.node()].others == 1
        and parts.end - parts.start <= max_inputs {
      count.parts = parts
      count.order = order_of(parts.of(source.inputs), readers)
    } else {
      count.order = order_of([holds], readers)
    }

    counts.push(count)
  }

  counts.sort_by_int(count => areas[count.holds.node()])
  counts.sort_by_int(count => count.order)
  counts.sort_by_int(count => u32(count.scope.is_paused))
  counts.sort_by_int(count => u32(count.scope.is_fresh))
  for id, count in counts {
    @homes[count.node] = :count(u32(id))
    if count.parts is not none { @homes[count.holds.node()] = :count(u32(id)) }
  }

  counts
}

data PlacedGate { node: u32, parts: Span, order: Int }

fn Layout.place_gates(
  edit self,
  source: Program,
  readers: [Readers],
  areas: [u16],
) -> List<PlacedGate> {
  var gates = List<PlacedGate>(), helpers = 0
  for index, node in source.nodes {
    :conjunction(parts) = node else continue
    if readers[index].others == 0 or @homes[index] != :unused { continue }
    inputs = parts.of(source.inputs)
    gates.push(PlacedGate { node: u32(index), parts, order: order_of(inputs, readers) })
    helpers += (inputs.size - 2) / (max_inputs - 1)
  }

  gates.sort_by_int(gate => areas[gate.node])
  gates.sort_by_int(gate => gate.order)
  for index, gate in gates { @homes[gate.node] = :wire(u32(@netlist.wire_count + index)) }
  @netlist.wire_count += gates.size + helpers
  gates
}

// Sorting by this puts together the gates that have the same one or two most popular inputs, so
// that those reach them in a stretch.
inline fn order_of(inputs: [Signal], readers: [Readers]) -> Int {
  var first = u64(0), second = u64(0)
  for input in inputs {
    rank = (u64(readers[input.node()].others) << 32) | u32(input)
    (first, second) = (max(first, rank), max(second, min(first, rank)))
  }

  if (first >> 32) < 2 * logic.shortest_stretch { return 0 }
  is_second_popular = (second >> 32) >= 256
  (Int(u32.wrap(first)) << 31) ^ (Int(u32.wrap(second)) * Int(is_second_popular))
}

// Conditions in nearby areas tend to flip together, or soon after each other. A comparison's area
// goes by its value and its number, and a conjunction's is that of its least popular part.
fn areas_of(source: Program, readers: [Readers]) -> List<u16> {
  var areas = List.filled(source.nodes.size, u16(0))
  for index, node in source.nodes {
    if node is :equal(input, number) | :minimum(input, number) {
      areas[index] = u16.wrap(Int(input.node()) << 8) +% u16.wrap(number)
    } else if node is :conjunction(parts) {
      var rarest = u64.max_value()
      for part in parts.of(source.inputs) {
        rarest =
          min(rarest, (u64(readers[part.node()].others.bit_width() / 2) << 16) | areas[part.node()])
      }

      areas[index] = u16.wrap(rarest)
    }
  }

  areas
}

fn Layout.place_the_rest(edit self, source: Program, readers: [Readers]) {
  for index, node in source.nodes {
    if readers[index] == Readers {} and node is not :zero | :field(_) { continue }
    @homes[index] = match node {
      :conjunction(_) | :count(_, _, _) | :latch(_, _) => continue
      :zero => :wire(0)
      :field(bits) => {
        is_simple = readers[index].others == 0 and readers[index].comparisons <= most_questions
        feeds: u32? = if is_simple { none } else { @add_number(:given) }
        @sources.push(Source { bits, feeds })
        :field(u32(@sources.size - 1))
      }
      :difference(a, _) if is_simple_change(source, index, readers[index]) => {
        :field(field) = @homes[a.node()] else panic("a simple change is of a field")
        :change_of_field(field)
      }
      :difference(a, b) => :number(@add_number(:difference(@number_of(a), @number_of(b))))
      :sum(a, b) => :number(@add_number(:sum(@number_of(a), @number_of(b))))
      :product(a, factor) => :number(@add_number(:product(@number_of(a), factor)))
      :equal(_, _) | :minimum(_, _) | :delayed(_, 1) => {
        @netlist.wire_count += 1
        :wire(u32(@netlist.wire_count - 1))
      }
      :delayed(a, magnitude) => :number(@add_number(:previous(@number_of(a), magnitude)))
    }
  }
}

fn Layout.add_number(edit self, formula: Formula) -> u32 {
  @definitions.push(Definition { formula })
  u32(@definitions.size - 1)
}

fn Layout.connect_counts(edit self, source: Program, counts: [PlacedCount]) {
  for id, count in counts {
    if id == 0 or count.scope != counts[id - 1].scope {
      Scope { is_paused, is_fresh } = count.scope
      @scopes.push(Scope { is_paused: @wire_of(is_paused), is_fresh: @wire_of(is_fresh) })
      @plan.groups.push(Span {})
    }

    @plan.groups[@plan.groups.size - 1].extend_to(id)
    inputs = if count.parts is some(parts) {
      @add_inputs(parts.of(source.inputs))
    } else {
      @add_inputs([count.holds])
    }

    @netlist.sinks.push(inputs)
  }

  @plan.kinds = counts.map(count => count.kind)
}

// A gate with too many inputs hands some to a helper gate, which becomes its last input.
fn Layout.connect_gates(edit self, source: Program, gates: [PlacedGate]) {
  first = @netlist.gates.size
  @netlist.gates.grow_by(gates.size, Span {})
  for index, gate in gates {
    var inputs = @add_inputs(gate.parts.of(source.inputs))
    while inputs.end - inputs.start > max_inputs {
      @netlist.inputs.push(Signal.from_node(first_gate + @netlist.gates.size))
      @netlist.gates.push(Span { start: inputs.start, end: inputs.start + max_inputs })
      inputs = Span { start: inputs.start + max_inputs, end: inputs.end + 1 }
    }

    @netlist.gates[first + index] = inputs
  }
}

inline fn Layout.add_inputs(edit self, signals: [Signal]) -> Span {
  start = u32(@netlist.inputs.size)
  for signal in signals { @netlist.inputs.push(@wire_of(signal)) }
  Span { start, end: u32(@netlist.inputs.size) }
}

// `owner` is the id of a field, a number or a count.
data Comparison { owner: u32, question: Question }

fn Comparison.target(self) -> Target { Target { number: @question.number, wire: @question.wire } }

fn Layout.connect_comparisons(edit self, source: Program) {
  var of_fields = List<Comparison>()
  var of_numbers = List<Comparison>()
  var of_counts = List<Comparison>()
  for index, node in source.nodes {
    (input, number) = match node {
      :equal(a, number) | :minimum(a, number) => (@homes[a.node()], number)
      else => continue
    }

    :wire(wire) = @homes[index] else continue
    question = Question {
      number,
      wire,
      is_equality: node is :equal(_, _),
      is_about_change: input is :change_of_field(_),
    }

    match input {
      :field(id) if @sources[id].feeds is some(owner) =>
        of_numbers.push(Comparison { owner, question })
      :field(owner) | :change_of_field(owner) => of_fields.push(Comparison { owner, question })
      :number(owner) => of_numbers.push(Comparison { owner, question })
      :count(owner) => of_counts.push(Comparison { owner, question })
      :wire(_) | :unused => panic("a live comparison reads a live value")
    }
  }

  of_fields.sort_by_int(comparison => comparison.owner)
  @questions = of_fields.map(comparison => comparison.question)
  for at, comparison in of_fields { @sources[comparison.owner].questions.extend_to(at) }

  @targets = sort_targets(edit of_numbers)
  for at, comparison in of_numbers {
    edit definition = @definitions[comparison.owner]
    edit span = if comparison.question.is_equality {
      definition.equals
    } else {
      definition.minimums
    }

    span.extend_to(at)
  }

  @plan.targets = sort_targets(edit of_counts)
  @plan.first_targets = List.filled(@plan.kinds.size + 1, u32(0))
  for comparison in of_counts { @plan.first_targets[comparison.owner + 1] += 1 }
  for id in 0..@plan.kinds.size { @plan.first_targets[id + 1] += @plan.first_targets[id] }
}

fn sort_targets(edit comparisons: [Comparison]) -> List<Target> {
  comparisons.sort_by_int(each => each.question.number)
  comparisons.sort_by_int(each => 2 * Int(each.owner) + Int(each.question.is_equality))
  comparisons.map(each => each.target())
}

// A delayed node with no latch is one that the circuit's owner sets.
fn Layout.connect_echoes(edit self, source: Program) {
  for index, node in source.nodes {
    if node is :delayed(input, _) and @homes[index] is :wire(wire) {
      @echoes.push(Echo { wire, source: @wire_of(input), first: @wire_of(input) })
    } else if node is :latch(delayed, input) and @homes[delayed.node()] is :wire(wire) {
      id = @echoes.partition_point(echo => echo.wire < wire)
      @echoes[id].source = @wire_of(input)
    }
  }
}
