// Compiles the conditions of a challenge or a run, with each count tied to the right pause and
// reset.
import ../challenge { Challenge }
import ../condition { Condition, Value }
import ../run { Run }
import ./compiler { Compiler, Fault, Meter }
import ./doubt { RuleDoubt }
import ./id_table { IdTable, mix }
import ./program { Bits, Node, Program, Scope, Signal, off }
import ./sure_reset

// A pause and a reset, for all the challenges that have the same two. `is_surely_reset` is the part
// of the reset that lifts a lock.
pub data Rule { scope: Scope, is_reset: Signal, is_surely_reset: Signal }

pub fn Rule.map(self, convert: fn(Signal) -> Signal) -> Rule {
  Rule {
    scope: Scope { is_paused: convert(@scope.is_paused), is_fresh: convert(@scope.is_fresh) },
    is_reset: convert(@is_reset),
    is_surely_reset: convert(@is_surely_reset),
  }
}

// With no meter, its progress is just whether the goal is met. `has_counts` says whether any count
// decides its award.
pub data WiredChallenge { goal: Signal, rule: u32, meter: Meter?, has_counts: Bool, doubt: u32 }

// The cartridge has to set `was_running` for the next frame whenever the run starts or stops.
pub data WiredRun {
  is_starting: Signal,
  is_paused: Signal,
  is_reset: Signal,
  splits: List<Signal>,
  was_running: Signal,
  doubt: u32,
  has_counted_start: Bool,
  counting_doubt: u32,  // About what its start counts.
}

// Only the counts in this run's start have this scope.
pub fn scope_of_start(was_running: Signal) -> Scope {
  Scope { is_paused: was_running, is_fresh: was_running }
}

pub fn WiredRun.inputs(self) -> List<Signal> { [@is_starting, @is_paused, @is_reset] + @splits }

pub fn WiredRun.map(self, convert: fn(Signal) -> Signal) -> WiredRun {
  WiredRun {
    is_starting: convert(@is_starting),
    is_paused: convert(@is_paused),
    is_reset: convert(@is_reset),
    splits: @splits.map(convert),
    was_running: convert(@was_running),
    doubt: @doubt,
    has_counted_start: @has_counted_start,
    counting_doubt: @counting_doubt,
  }
}

pub data Wired {
  memory_size: Size,
  program: Program,
  challenges: List<WiredChallenge>,
  rules: List<Rule>,
  runs: List<WiredRun>,
  // The counts and delayed nodes of each challenge, and then each run.
  remembered: List<List<u32>>,
}

// Every signal that a cartridge reads.
pub fn Wired.roots(self) -> List<Signal> {
  var roots = List<Signal>()
  for each in @challenges {
    roots.push(each.goal)
    if each.meter is some(meter) { roots.push(meter.signal) }
  }

  for rule in @rules {
    roots.extend([rule.scope.is_paused, rule.scope.is_fresh, rule.is_reset, rule.is_surely_reset])
  }

  for each in @runs { roots.extend(each.inputs() + [each.was_running]) }
  roots
}

// The title of the challenge or run that couldn't be compiled.
pub data Refusal { title: Text, fault: Fault }

pub fn wire_up(memory_size: Size, challenges: [Challenge], runs: [Run]) -> Wired fails Refusal {
  var wires = Wiring {
    compiler: Compiler.new(memory_size, usual_nodes_per_challenge * challenges.size),
  }

  wired = List.filled_by(challenges.size, index => {
    wires.challenge(challenges, index) catch fault {
      fail Refusal { title: challenges[index].title, fault }
    }
  })

  wired_runs = runs.map(each => {
    wires.run(each) catch fault { fail Refusal { title: each.title, fault } }
  })

  Wired {
    memory_size,
    program: take wires.compiler.program,
    challenges: wired,
    rules: take wires.rules,
    runs: wired_runs,
    remembered: take wires.remembered,
  }
}

const usual_nodes_per_challenge = 5

type Wiring {
  compiler: Compiler,
  rules: List<Rule> = [],
  rule_ids: IdTable = IdTable.new(0),
  rule_sources: List<RuleSource> = [],
  remembered: List<List<u32>> = [],
}

// `challenge` is the first one that had the rule.
data RuleSource { challenge: Size, doubt: RuleDoubt, remembered: List<u32> = [] }

// Call this for each challenge in turn.
fn Wiring.challenge(edit self, challenges: [Challenge], index: Size) -> WiredChallenge {
  source = challenges[index]
  rule = @rule_id(challenges, index)
  has_counts = source.has_counts()

  // A rule only needs to remember the last frame's reset once it has a count to clear.
  needs_feedback = has_counts or (source.measure is some(measure) and measure.has_counts())
  if rule == @rules.size {
    compiled = @compile_rule(rule, source, needs_feedback)
    @rules.push(compiled)
  } else if needs_feedback and @rules[rule].scope.is_fresh == off {
    @rules[rule] = @compile_rule(rule, source, true)
  }

  scope = @rules[rule].scope
  goal = @compiler.condition(source.goal, scope)
  meter = if source.measure is some(measure) {
    measured = @compiler.condition(measure, scope)
    @compiler.meter(measure, measured)
  } else {
    @compiler.meter(source.goal, goal)
  }

  @remembered.push(@compiler.remembered.take() + @rule_sources[rule].remembered)
  WiredChallenge {
    goal,
    rule,
    meter: if meter.signal == goal { none } else { meter },
    has_counts,
    doubt: u32(doubt.about_challenge(source.goal, @rule_sources[rule].doubt)),
  }
}

fn Wiring.rule_id(edit self, challenges: [Challenge], index: Size) -> u32 {
  Challenge { pause_if, reset_if, .. } = challenges[index]
  new_id = u32(@rule_sources.size)
  id = @rule_ids.find_or_add(
    hash_condition(reset_if, hash_condition(pause_if, 0)),
    new_id,
    known => {
      other = challenges[@rule_sources[known].challenge]
      other.pause_if == pause_if and other.reset_if == reset_if
    },
  )

  if id == new_id {
    @rule_sources.push(RuleSource { challenge: index, doubt: doubt.about_rule(pause_if, reset_if) })
  }

  id
}

fn Wiring.compile_rule(edit self, id: u32, source: Challenge, needs_feedback: Bool) -> Rule {
  var scope = Scope {}
  if needs_feedback { scope.is_fresh = @compiler.feedback() }
  scope.is_paused = @compiler.condition(source.pause_if, scope)
  is_reset = @compiler.condition(source.reset_if, scope)
  if needs_feedback { @compiler.latch(scope.is_fresh, is_reset) }
  @rule_sources[id].remembered = @compiler.remembered.take()
  is_surely_reset = @compiler.condition(sure_reset.for_challenge(source.reset_if))
  @compiler.remembered.clear()  // The reset has all of those.
  Rule { scope, is_reset, is_surely_reset }
}

fn Wiring.run(edit self, source: Run) -> WiredRun {
  was_running = @compiler.feedback()
  was_idle = was_running.negated()
  is_starting = @compiler.condition(source.start_if.begins(), scope_of_start(was_running))
  is_paused =
    @compiler.condition(source.pause_if, Scope { is_paused: was_idle, is_fresh: was_idle })
  is_playing = @compiler.both(was_running, is_paused.negated())
  scope = Scope { is_paused: is_playing.negated(), is_fresh: was_idle }
  is_reset = @compiler.condition(source.reset_if, scope)
  splits = source.splits.map(split => @compiler.condition(split.reached_if, scope))
  @remembered.push(@compiler.remembered.take())
  WiredRun {
    is_starting,
    is_paused,
    is_reset,
    splits,
    was_running,
    doubt: u32(doubt.about_run(source)),
    has_counted_start: source.start_if.has_counts(),
    counting_doubt: u32(doubt.about_counts(source.start_if)),
  }
}

fn hash_condition(condition: Condition, hash: u64) -> u64 {
  match condition {
    :equal(value, number) => hash_value(value, mix(hash +% 1, u64.wrap(number)))
    :minimum(value, number) => hash_value(value, mix(hash +% 2, u64.wrap(number)))
    :opposite(inner) => hash_condition(inner, mix(hash, 3))
    :conjunction(parts) => {
      var whole = mix(hash +% 4, u64(parts.size))
      for part in parts { whole = hash_condition(part, whole) }
      whole
    }
    :beginning(inner) => hash_condition(inner, mix(hash, 5))
    :tally(inner, frames) => hash_condition(inner, mix(hash +% 6, u64(frames)))
    :streak(inner, frames) => hash_condition(inner, mix(hash +% 7, u64(frames)))
  }
}

fn hash_value(value: Value, hash: u64) -> u64 {
  match value {
    :field(field) => mix(hash, Node.field(Bits.new(field)).hash())
    :sum(a, b) => hash_value(b, hash_value(a, mix(hash, 1)))
    :difference(a, b) => hash_value(b, hash_value(a, mix(hash, 2)))
    :product(a, factor) => hash_value(a, mix(hash +% 3, u64.wrap(factor)))
    :earlier(a) => hash_value(a, mix(hash, 4))
  }
}
