// Compiles the conditions of a challenge or a run, with each count tied to the right pause and
// reset.
import ../challenge { Challenge, surely }
import ../condition { Condition, Value }
import ../run { Run }
import ./compiler { Compiler, Meter }
import ./id_table { IdTable, mix }
import ./program { Bits, Node, Scope, Signal, off }

// The positions of an output node's inputs.
pub const pause_input = 1
pub const reset_input = 2

// Only a challenge has these.
pub const goal_input = 0
pub const unlock_input = 3

// Only a run has these.
pub const start_input = 0
pub const first_split_input = 3

// A pause and a reset, for all the challenges that have the same two. `is_surely_reset` is the part
// of the reset that lifts a lock.
pub data Rule { scope: Scope, is_reset: Signal, is_surely_reset: Signal }

pub data WiredChallenge { goal: Signal, rule: u32, meter: Meter }

pub type Wiring {
  pub compiler: Compiler,
  pub readonly rules: List<Rule> = [],
  rule_ids: IdTable = IdTable.new(0),
  rule_sources: List<RuleSource> = [],

  // Whether each challenge has a count that decides its award.
  pub readonly has_counts: List<Bool> = [],
}

// The first challenge that had a rule, and whether the rule has counts of its own.
data RuleSource { challenge: Size, has_counts: Bool }

const usual_nodes_per_challenge = 6

pub fn Wiring.new(memory_size: Size, challenge_count: Size) -> Wiring {
  Wiring { compiler: Compiler.new(memory_size, usual_nodes_per_challenge * challenge_count) }
}

// Call this for each challenge in turn.
pub fn Wiring.challenge(edit self, challenges: [Challenge], index: Size) -> WiredChallenge {
  source = challenges[index]
  rule = @rule_id(challenges, index)
  has_counts = @rule_sources[rule].has_counts or source.goal.has_counts()
  @has_counts.push(has_counts)

  // A rule only needs to remember the last frame's reset once it has a count to clear.
  needs_feedback = has_counts or (source.measure is some(measure) and measure.has_counts())
  if rule == @rules.size {
    compiled = @compile_rule(source, needs_feedback)
    @rules.push(compiled)
  } else if needs_feedback and @rules[rule].scope.is_fresh == off {
    @rules[rule] = @compile_rule(source, true)
  }

  scope = @rules[rule].scope
  goal = @compiler.condition(source.goal, scope)
  meter = if source.measure is some(measure) {
    measured = @compiler.condition(measure, scope)
    @compiler.meter(measure, measured)
  } else {
    @compiler.meter(source.goal, goal)
  }

  WiredChallenge { goal, rule, meter }
}

fn Wiring.rule_id(edit self, challenges: [Challenge], index: Size) -> u32 {
  Challenge { pause_if, reset_if, .. } = challenges[index]
  new_id = u32(@rule_sources.size)
  id = @rule_ids.find_or_add(
    hash_condition(reset_if, hash_condition(pause_if, 0)),
    new_id,
    known => {
      other = challenges[@rule_sources[known].challenge]
      other.pause_if == pause_if and other.reset_if == reset_if
    },
  )

  if id == new_id {
    has_counts = pause_if.has_counts() or reset_if.has_counts()
    @rule_sources.push(RuleSource { challenge: index, has_counts })
  }

  id
}

fn Wiring.compile_rule(edit self, source: Challenge, needs_feedback: Bool) -> Rule {
  var scope = Scope {}
  if needs_feedback { scope.is_fresh = @compiler.feedback() }
  scope.is_paused = @compiler.condition(source.pause_if, scope)
  is_reset = @compiler.condition(source.reset_if, scope)
  if needs_feedback { @compiler.latch(scope.is_fresh, is_reset) }
  Rule { scope, is_reset, is_surely_reset: @compiler.condition(surely(source.reset_if, true)) }
}

// The cartridge has to set `was_running` for the next frame whenever the run starts or stops.
pub data WiredRun { inputs: List<Signal>, was_running: Signal }

pub fn Wiring.run(edit self, source: Run) -> WiredRun {
  was_running = @compiler.feedback()
  was_idle = was_running.negated()
  start = @compiler.condition(source.start_if.begins(), Scope {
    is_paused: was_running,
    is_fresh: was_running,
  })

  is_paused =
    @compiler.condition(source.pause_if, Scope { is_paused: was_idle, is_fresh: was_idle })
  is_playing = @compiler.both(was_running, is_paused.negated())
  scope = Scope { is_paused: is_playing.negated(), is_fresh: was_idle }
  is_reset = @compiler.condition(source.reset_if, scope)
  splits = source.splits.map(split => @compiler.condition(split.reached_if, scope))
  WiredRun { inputs: [start, is_paused, is_reset] + splits, was_running }
}

fn hash_condition(condition: Condition, hash: u64) -> u64 {
  match condition {
    :equal(value, number) => hash_value(value, mix(hash +% 1, u64.wrap(number)))
    :minimum(value, number) => hash_value(value, mix(hash +% 2, u64.wrap(number)))
    :opposite(inner) => hash_condition(inner, mix(hash, 3))
    :conjunction(parts) => {
      var whole = mix(hash +% 4, u64(parts.size))
      for part in parts { whole = hash_condition(part, whole) }
      whole
    }
    :beginning(inner) => hash_condition(inner, mix(hash, 5))
    :tally(inner, frames) => hash_condition(inner, mix(hash +% 6, u64(frames)))
    :streak(inner, frames) => hash_condition(inner, mix(hash +% 7, u64(frames)))
  }
}

fn hash_value(value: Value, hash: u64) -> u64 {
  match value {
    :field(field) => mix(hash, Node.field(Bits.new(field)).hash())
    :sum(a, b) => hash_value(b, hash_value(a, mix(hash, 1)))
    :difference(a, b) => hash_value(b, hash_value(a, mix(hash, 2)))
    :product(a, factor) => hash_value(a, mix(hash +% 3, u64.wrap(factor)))
    :earlier(a) => hash_value(a, mix(hash, 4))
  }
}
