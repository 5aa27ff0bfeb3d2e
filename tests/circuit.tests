import ../condition { all_of, always, byte, flag }
import ../engine/circuit { Circuit }
import ../engine/compiler { Compiler }
import ../engine/graph { Graph }
import ./dice { Dice, memory_size }
import ./plain { Checker }

test "every condition has the answer that checking it afresh gives" (seed: u32) {
  var dice = Dice.new(seed), compiler = Compiler.new(memory_size)
  conditions = List.filled_by(40, _ => dice.condition(3))
  signals = conditions.map(condition => compiler.condition(condition))
  var memory = List.filled_by(memory_size, _ => u8(dice.below(4)))
  var circuit = Circuit.new(Graph.new(compiler.program), memory)
  var checkers = conditions.map(condition => Checker { condition }), history = List<List<u8>>()
  for _ in 0..40 {
    history.push(memory)
    for i, signal in signals { expect circuit.is_on(signal) == checkers[i].check(history) }
    dice.play(edit memory)
    circuit.advance(memory)
  }
}

test "a busy field costs nothing to conditions that are waiting on something else" {
  var compiler = Compiler.new(2)
  signals =
    List.filled_by(200, i => compiler.condition(all_of([flag(0, 0), byte(1).equals(i + 1)])))
  var circuit = Circuit.new(Graph.new(compiler.program), [0, 0])
  circuit.advance([1, 0])
  for frame in 0..10 {
    circuit.advance([u8(frame % 2), 0])
    expect circuit.evaluated == 1
  }

  circuit.advance([1, 130])
  expect circuit.evaluated == 2 and signals.find_where(signal => circuit.is_on(signal)) == 129
  circuit.advance([1, 130])
  expect circuit.evaluated == 0
}

test "a running count is seldom evaluated" {
  var compiler = Compiler.new(0), evaluated = 0
  signal = compiler.condition(always().times(6300))
  var circuit = Circuit.new(Graph.new(compiler.program), [])
  for _ in 0..6300 {
    circuit.advance([])
    evaluated += circuit.evaluated
  }

  expect circuit.is_on(signal) and evaluated == 101
}
