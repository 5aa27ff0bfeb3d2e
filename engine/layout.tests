import ../condition { Condition, all_of, at_no_time, byte, flag }
import ./compiler { Compiler }

fn layout_of(conditions: [Condition]) -> Layout {
  var compiler = Compiler.new(4096)
  roots = conditions.map(each => compiler.condition(each))
  Layout.new(compiler.program, roots)
}

test "a field answers a few questions itself, and has more of them sorted" {
  few = layout_of([byte(0).equals(3), byte(0).increased(), byte(0).changed()])
  expect few.questions.size == 3 and few.definitions == []
  many = layout_of([7, -2, 30, 9, 8].map(number => byte(0).at_least(number)))
  expect many.questions == [] and many.targets.map(each => each.number) == [-2, 7, 8, 9, 30]
}

test "a conjunction needs no gate if only one count reads it, or nothing does" {
  both = all_of([flag(0, 0), flag(1, 0)])
  expect layout_of([both.times(5)]).netlist.gates.size == 0
  expect layout_of([all_of([both, at_no_time()])]).netlist.gates.size == 0
  expect layout_of([both.times(5), both]).netlist.gates.size == 1
}

test "gates that share a popular input are next to each other" {
  netlist = layout_of(List.filled_by(40, i => all_of([flag(0, i % 2), byte(1).equals(i)]))).netlist
  var firsts = netlist.gates.map(gate => netlist.inputs[gate.start])
  firsts.dedup()
  expect firsts.size == 2
}
