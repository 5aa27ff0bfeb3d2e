// Lays compiled nodes out in flat arrays, with the links that lead from a change to what it
// affects.
import ../condition { Field }
import ./listing { Node, Op, spell_out }
import ./program { Bits, Program, Signal, Span }

pub data Cell {
  op: Op,
  inputs: Span,
  readers: Span,
  equals: Span,  // In `comparisons`, like `minimums`, and sorted by number.
  minimums: Span,
}

// `edge` is where the reading node appears in `readers`.
pub data Input { signal: Signal, edge: u32 }

// Comparisons aren't readers. When a value moves, a search finds the few whose answers changed.
pub data Comparison { number: Int, node: u32 }

// Eight aligned bytes of memory that are read once a frame, for all the fields in them.
pub data Block { address: u32, taps: Span }

// The bits of a block that one field covers.
pub data Tap { mask: u64, node: u32 }

pub data Graph {
  cells: List<Cell> = [],
  inputs: List<Input> = [],
  readers: List<u32> = [],
  comparisons: List<Comparison> = [],
  blocks: List<Block> = [],
  taps: List<Tap> = [],
  memory_needed: Int = 0,

  // The fields, delayed nodes and counts. Every other node's value follows from theirs.
  remembered: List<u32> = [],
}

// What depends on one node. `uses` are positions in the graph's inputs, each with its node.
data Dependents {
  uses: List<(Size, u32)> = [],
  equals: List<Comparison> = [],
  minimums: List<Comparison> = [],
}

pub fn Graph.new(compiled: Program) -> Graph {
  nodes = compiled.nodes.map(node => spell_out(node, compiled))
  var graph = Graph {}, dependents = List.filled(nodes.size, Dependents {})
  var input_spans = List<Span>()
  for index, node in nodes {
    for position, signal in node.inputs {
      edit source = dependents[signal.node()]
      match node.op {
        :equal(number) => source.equals.push(Comparison { number, node: u32(index) })
        :minimum(number) => source.minimums.push(Comparison { number, node: u32(index) })
        else => source.uses.push((graph.inputs.size + position, u32(index)))
      }
    }

    input_spans.push(append(edit graph.inputs, node.inputs.map(signal => Input {
      signal,
      edge: 0,
    })))
  }

  for index, node in nodes {
    graph.add_cell(node.op, input_spans[index], dependents[index])
  }

  graph.add_blocks(nodes)
  graph
}

fn Graph.add_cell(edit self, op: Op, inputs: Span, dependents: Dependents) {
  readers = append(edit @readers, dependents.uses.map(((_, reader)) => reader))
  for offset, (input, _) in dependents.uses { @inputs[input].edge = readers.start + u32(offset) }
  equals = append(edit @comparisons, dependents.equals.sorted_by(each => each.number))
  minimums = append(edit @comparisons, dependents.minimums.sorted_by(each => each.number))
  if op is :field(_) | :delayed(_) | :count(_) { @remembered.push(u32(@cells.size)) }
  @cells.push(Cell { op, inputs, readers, equals, minimums })
}

fn Graph.add_blocks(edit self, nodes: [Node]) {
  var taps_at = Map<u32, List<Tap>>()
  for index, node in nodes {
    :field(field) = node.op else continue
    @memory_needed = max(@memory_needed, Bits.new(field).end())
    for (address, mask) in covered_bits(field) {
      taps_at.get_or_insert(address, []).push(Tap { mask, node: u32(index) })
    }
  }

  for address in taps_at.keys().sorted() {
    @blocks.push(Block { address, taps: append(edit @taps, taps_at[address]) })
  }
}

// The one or two blocks that a field lies in, each with a mask of the field's bits.
fn covered_bits(field: Field) -> List<(u32, u64)> {
  start = Int(field.address) * 8 + field.first_bit
  (address, shift) = (u32(start / 64 * 8), start % 64)
  ones = (u64(1) << field.width) - 1
  var blocks: List<(u32, u64)> = [(address, ones <<% shift)]
  if shift + field.width > 64 { blocks.push((address + 8, ones >> (64 - shift))) }
  blocks
}

fn append<T: Copy + Owned>(edit list: List<T>, items: [T]) -> Span {
  start = u32(list.size)
  list.extend(items)
  Span { start, end: u32(list.size) }
}
