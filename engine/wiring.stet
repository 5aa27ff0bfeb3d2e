// Compiles the conditions of a challenge or a run, with each count tied to the right pause and
// reset.
import ../challenge { Challenge, surely }
import ../condition { Condition }
import ../run { Run }
import ./compiler { Compiler, Meter, Scope, Signal }

// The positions of an output node's inputs.
pub const pause_input = 1
pub const reset_input = 2

// Only a challenge has these.
pub const goal_input = 0
pub const unlock_input = 3

// Only a run has these.
pub const start_input = 0
pub const first_split_input = 3

pub type Wiring {
  pub compiler: Compiler,

  // For each pause and reset, whether the last frame was a reset. Challenges that have the same two
  // share that signal, and so can share their counts.
  after_reset: Map<(Condition, Condition), Signal> = Map(),
}

pub fn Wiring.new(memory_size: Size) -> Wiring { Wiring { compiler: Compiler.new(memory_size) } }

// `inputs` are for the challenge's output node.
pub data WiredChallenge { inputs: List<Signal>, meter: Meter }

pub fn Wiring.challenge(edit self, source: Challenge) -> WiredChallenge {
  Challenge { goal, pause_if, reset_if, .. } = source
  measure = source.measure else goal
  has_counts = source.has_counts() or measure.has_counts()

  var scope = Scope {}
  if has_counts {
    key = (copy pause_if, copy reset_if)
    scope.is_fresh = @after_reset.get_or_insert_by(key, () => @compiler.feedback())
  }

  scope.is_paused = @compiler.condition(pause_if, scope)
  is_reset = @compiler.condition(reset_if, scope)
  if has_counts { @compiler.latch(scope.is_fresh, is_reset) }
  unlocks = @compiler.condition(surely(reset_if, true))
  WiredChallenge {
    inputs: [@compiler.condition(goal, scope), scope.is_paused, is_reset, unlocks],
    meter: @compiler.meter(measure, scope),
  }
}

// The cartridge has to set `was_running` for the next frame whenever the run starts or stops.
pub data WiredRun { inputs: List<Signal>, was_running: Signal }

pub fn Wiring.run(edit self, source: Run) -> WiredRun {
  was_running = @compiler.feedback()
  was_idle = was_running.negated()
  start = @compiler.condition(source.start_if.begins(), Scope {
    is_paused: was_running,
    is_fresh: was_running,
  })

  is_paused =
    @compiler.condition(source.pause_if, Scope { is_paused: was_idle, is_fresh: was_idle })
  is_playing = @compiler.conjunction([was_running, is_paused.negated()])
  scope = Scope { is_paused: is_playing.negated(), is_fresh: was_idle }
  is_reset = @compiler.condition(source.reset_if, scope)
  splits = source.splits.map(split => @compiler.condition(split.reached_if, scope))
  WiredRun { inputs: [start, is_paused, is_reset] + splits, was_running }
}
