import ../condition { all_of, bits, byte, flag }
import ./compiler { Compiler }

test "only the blocks that hold a field are watched" {
  var compiler = Compiler.new(4096)
  _ = compiler.condition(all_of([flag(4001, 2), bits(7, 4, 12).equals(1), byte(9).equals(1)]))
  graph = Graph.new(compiler.program)
  masks = graph.blocks.map(block => (block.address, block.taps.of(graph.taps).map(tap => tap.mask)))
  expect masks == [(0, [0xf000_0000_0000_0000]), (8, [0xff, 0xff00]), (4000, [0x400])]
}

test "a value's comparisons are sorted, and each input knows its edge" {
  var compiler = Compiler.new(8)
  for number in [7, -2, 30] {
    compiler.output([compiler.condition(all_of([byte(0).at_least(number), flag(1, 0)]))])
  }

  graph = Graph.new(compiler.program)
  expect graph.cells[1].minimums.of(graph.comparisons).map(each => each.number) == [-2, 7, 30]
  for node, cell in graph.cells {
    if cell.op is :equal(_) | :minimum(_) { continue }
    for input in cell.inputs.of(graph.inputs) {
      readers = graph.cells[input.signal.node()].readers
      expect readers.start <= input.edge < readers.end and graph.readers[input.edge] == node
    }
  }
}
