import ../condition { all_of, always, any_of, byte, flag }
import ../engine/circuit { Circuit }
import ../trophy { Challenge }
import ./helpers/bare { bare_circuit, with_goals }
import ./helpers/dice { Dice, memory_size }
import ./helpers/plain { Checker }

fn Circuit.holds(self, index: Size) -> Bool { @facts(index).is_goal_met }

test "every condition has the answer that checking it afresh gives" (seed: u32) {
  var dice = Dice.new(seed)
  conditions = List.filled_by(40, _ => dice.condition(3))
  var memory = List.filled_by(memory_size, _ => u8(dice.below(4)))
  var circuit = bare_circuit(memory, with_goals(conditions))
  var checkers = conditions.map(condition => Checker { condition }), history = List<List<u8>>()
  for _ in 0..40 {
    history.push(memory)
    for i, edit checker in checkers { expect circuit.holds(i) == checker.check(history) }
    dice.play(edit memory)
    circuit.advance(memory)
  }
}

// A cartridge stops looking at a challenge once it's awarded, so this sees more than one would.
test "a condition whose fields sleep has the right answer, and wakes its challenge as it changes" (
  seed: u32,
) {
  set_time_limit(120s)
  var dice = Dice.wide(seed), memory = List.filled(dice.memory_size, u8(0))
  conditions = List.filled_by(10, _ => dice.tangle(1 + dice.below(4)))
  var circuit = bare_circuit(memory, with_goals(conditions)), before = List<Bool>()
  var checkers = conditions.map(condition => Checker { condition }), history = List<List<u8>>()
  for _ in 0..60 {
    history.push(memory)
    for i, edit checker in checkers {
      expect circuit.holds(i) == checker.check(history)
      expect before.get(i) == circuit.holds(i) or circuit.woken_challenges.has(u32(i))
    }

    before = List.filled_by(conditions.size, i => circuit.holds(i))
    if dice.one_in(3) { dice.change_level(edit memory) }
    for _ in 0..3 { dice.play(edit memory) }
    circuit.advance(memory)
  }
}

test "a busy field doesn't get past conditions that are waiting on something else" {
  conditions = List.filled_by(200, i => all_of([flag(0, 0), byte(1).equals(i + 1)]))
  var circuit = bare_circuit([0, 0], with_goals(conditions))
  circuit.advance([1, 0])
  for frame in 0..10 {
    circuit.advance([u8(frame % 2), 0])
    expect circuit.logic.flip_count() == 1
  }

  circuit.advance([1, 130])
  expect circuit.logic.flip_count() == 2 and circuit.woken_challenges == [129]
  for i in 0..200 { expect circuit.holds(i) == (i == 129) }
  circuit.advance([1, 130])
  expect circuit.logic.flip_count() == 0
}

test "a running count changes nothing until it reaches its target" {
  var circuit = bare_circuit([], with_goals([always().times(6300)])), flips = 0
  for _ in 0..6300 {
    circuit.advance([])
    flips += circuit.logic.flip_count()
  }

  expect circuit.holds(0) and flips == 1
}

test "a conjunction can have more parts than a gate has inputs" {
  size = each(255, 256, 509, 510, 700)
  flags = List.filled_by(size, address => flag(u32(address), 0))
  var memory = List.filled(size, u8(0))
  var circuit = bare_circuit(memory, with_goals([all_of(flags).in_a_row(1), any_of(flags)]))
  for step in 0..2 * size {
    memory[step % size] ^= 1
    circuit.advance(memory)
    expect circuit.holds(0) == (step == size - 1) and circuit.holds(1) == (step < 2 * size - 1)
  }
}

test "a time limit on a beginning is only looked up when that begins" {
  conditions =
    List.filled_by(20, i => all_of([flag(0, 0).begins(), always().times(i + 1).negated()]))
  var circuit = bare_circuit([0], with_goals(conditions))
  for _ in 0..17 {
    circuit.advance([0])
    expect circuit.logic.flip_count() == 0
  }

  for is_met in [true, false] {
    circuit.advance([1])
    expect circuit.woken_challenges == [18, 19] and circuit.holds(19) == is_met
  }
}

test "a field sleeps outside its level, and knows its previous value when it wakes" {
  conditions = [1, 2].map(level => all_of([byte(0).equals(level), byte(u32(level)).increased()]))
  var circuit = bare_circuit([1, 0, 0], with_goals(conditions))
  for value in [9, 3, 8, 5] {
    circuit.advance([1, 0, u8(value)])
    expect circuit.logic.flip_count() == 0
  }

  value = each(4, 5, 6)
  circuit.advance([2, 0, u8(value)])
  expect circuit.holds(1) == (value == 6)
}

test "a count's fields also sleep if only its pause or its reset names the level" {
  is_by_pause = each(true, false)
  challenges = [1, 2].map(level => {
    away = byte(0).equals(level).negated()
    counting = Challenge { title: "Count", goal: flag(u32(level), 0).times(9) }
    if is_by_pause {
      Challenge { ..counting, pause_if: away }
    } else {
      Challenge { ..counting, reset_if: away }
    }
  })

  var circuit = bare_circuit([1, 0, 0], challenges)
  circuit.advance([1, 0, 0])
  circuit.advance([1, 0, 1])
  expect circuit.logic.flip_count() == 0
  circuit.advance([2, 0, 1])
  expect circuit.measure(1) == 1
}

test "many fields stay awake while the level keeps changing, and sleep again once it has settled" {
  conditions = List.filled_by(400, i => all_of([byte(0).equals(i % 4), flag(u32(1 + i), 0)]))
  var memory = List.filled(401, u8(0)), circuit = bare_circuit(memory, with_goals(conditions))
  for frame in 0..200 {
    memory[0] = u8(if frame < 20 { frame % 4 } else { 3 })
    memory[1] = u8(frame % 2)  // Only level 0 needs this.
    circuit.advance(memory)
    if frame == 30 { expect circuit.logic.flip_count() == 1 }
    if frame >= 100 { expect circuit.logic.flip_count() == 0 }
  }
}
