// Compiles the conditions of a challenge, with each count tied to the right pause and reset.
import ../challenge { Challenge }
import ../condition { Condition }
import ./compiler { Compiler, Scope, Signal }

// The positions of a challenge's inputs.
pub const goal_input = 0
pub const pause_input = 1
pub const reset_input = 2

pub type Wiring {
  pub compiler: Compiler,

  // For each pause and reset, whether the last frame was a reset. Challenges that have the same two
  // share that signal, and so can share their counts.
  after_reset: Map<(Condition, Condition), Signal> = Map(),
}

pub fn Wiring.new(memory_size: Size) -> Wiring { Wiring { compiler: Compiler.new(memory_size) } }

// Returns the inputs for the challenge's output node.
pub fn Wiring.challenge(edit self, source: Challenge) -> List<Signal> {
  Challenge { goal, pause_if, reset_if, .. } = source
  if not source.has_counts() {
    return [goal, pause_if, reset_if].map(each => @compiler.condition(each))
  }

  is_fresh = @after_reset.get_or_insert_by((pause_if, reset_if), () => @compiler.feedback())
  is_paused = @compiler.condition(pause_if, Scope { is_fresh })
  scope = Scope { is_paused, is_fresh }
  is_reset = @compiler.condition(reset_if, scope)
  @compiler.latch(is_fresh, is_reset)
  [@compiler.condition(goal, scope), is_paused, is_reset]
}
