// A circuit with no cartridge around it, for the tests that look inside the engine.
import ../../condition { Condition }
import ../../engine/circuit { Circuit }
import ../../engine/wiring
import ../../trophy { Challenge, Run }

pub fn bare_circuit(memory: [u8], challenges: [Challenge], runs: [Run] = []) -> Circuit {
  var wired = wiring.wire_up(memory.size, challenges, runs)
  Circuit.new(edit wired, memory).0
}

pub fn with_goals(goals: [Condition]) -> List<Challenge> {
  goals.map(goal => Challenge { title: "Goal", goal })
}
