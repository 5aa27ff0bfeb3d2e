// Puts a circuit together from a compiled program.
part of circuit

// Returns the circuit, and what each node became.
pub fn Circuit.new(edit wired: Wired, memory: [u8]) -> (Circuit, List<Home>) {
  require memory.size == wired.memory_size

  claim every index in 0..old wired.challenges.size {
    result.0.is_in_play(index) and is_among(result.0.woken_challenges, index)
  }

  claim result.0.holds_nobody_back()

  found = pulses.take_from(edit wired)
  levels = scenes.find(wired, found.pulses)
  var parts = Layout.new(wired.program, wired.roots())
  (cleared_goals, cleared_pulses) = clearing.add_gates(edit wired, found, edit parts)
  var goals = List.filled_by(wired.challenges.size, id => Goal {
    signal: parts.wire_of(wired.challenges[id].goal),
    if_cleared: cleared_goals[id],
    rule: wired.challenges[id].rule,
  })

  gauges = wired.challenges.map(each => gauge_for(each.meter, parts))
  pulse_lookups = PulseTable.new(found, cleared_pulses, wired, parts)
  for id, pulse in found.pulses { goals[pulse.challenge].pulse = u32(id) }
  rules = wired.rules.map(rule => rule.map(signal => parts.wire_of(signal)))
  runs = wired.runs.map(each => each.map(signal => parts.wire_of(signal)))
  resets = sure_reset.for_runs(wired.runs.map(each => each.is_reset), wired.program, parts)
  groups = groups_for(parts.scopes, runs)
  parts.netlist.taps = taps_for(parts, goals, pulse_lookups.lookups, groups, rules, runs)

  doubts = Waits {
    challenges: wired.challenges.map(each => each.doubt),
    runs: runs.map(each => each.doubt),
  }

  sleepy_slots = sleepy_slots_in(levels, wired.program, parts.homes)
  var gates = Logic.new(take parts.netlist)
  var circuit = Circuit {
    fields: Fields.new(memory.size, parts.sources, take parts.questions, levels, edit gates),
    numbers: Numbers.new(parts.definitions, take parts.targets, edit gates),
    logic: gates,
    counters: Counters.new(take parts.plan),
    groups,
    echoes: take parts.echoes,
    sleepy_slots,
    goals,
    pulses: pulse_lookups,
    gauges,
    waiters: List.filled(rules.size, [List<u32>(), List<u32>(), List<u32>()]),
    rules,
    tainted_runs: Flags.new(runs.size),
    runs,
    resets,
    doubts,
  }

  circuit.logic.settle()
  circuit.restart(memory)
  circuit.woken_challenges = List.filled_by(circuit.goals.size, id => u32(id))
  (circuit, take parts.homes)
}

fn gauge_for(meter: Meter?, parts: Layout) -> Gauge {
  Meter { signal, total } = meter else return Gauge { reading: :goal, total: 1 }
  reading: Reading = match parts.homes[signal.node()] {
    :wire(_) => :wire(parts.wire_of(signal))
    :count(id) => :count(id)
    else => :number(parts.number_of(signal))
  }

  Gauge { reading, total }
}

fn groups_for(scopes: [Scope], runs: [WiredRun]) -> List<Group> {
  var starts = Map<Scope, Group>()
  for id, each in runs {
    scope = wiring.scope_of_start(each.was_running)
    starts[scope] = Group { scope, cleared_by: each.is_reset, run: u32(id) }
  }

  scopes.map(scope => starts.get(scope) else Group { scope })
}

fn taps_for(
  parts: Layout,
  goals: [Goal],
  lookups: [Lookup],
  groups: [Group],
  rules: [Rule],
  runs: [WiredRun],
) -> List<Tap> {
  claim every id in 0..runs.size { has_taps_for_run(result, runs[id], id) }
  claim has_taps_for_goals(result, goals) and has_taps_for_rules(result, rules)

  var taps = List<Tap>()
  for id, pulse in lookups {
    add_taps(edit taps, [pulse.rest], :pulse, id)
    if pulse.if_cleared != pulse.rest { add_taps(edit taps, [pulse.if_cleared], :pulse, id) }
  }

  for id, goal in goals {
    if goal.pulse is none { add_taps(edit taps, [goal.signal], :goal, id) }
    add_taps(edit taps, [goal.if_cleared], :goal, id)
  }

  for id, echo in parts.echoes { add_taps(edit taps, [echo.source], :echo, id) }

  for id, group in groups {
    add_taps(edit taps, [group.scope.is_paused, group.scope.is_fresh, group.cleared_by], :scope, id)
  }

  for id, rule in rules {
    add_taps(edit taps, [rule.scope.is_paused], :pause, id)
    add_taps(edit taps, [rule.is_reset], :reset, id)
    add_taps(edit taps, [rule.is_surely_reset], :sure_reset, id)
  }

  for id, each in runs { add_taps(edit taps, each.inputs(), :run, id) }

  taps
}

inline fn add_taps(edit taps: List<Tap>, signals: [Signal], listener: Listener, id: Int) {
  claim (old taps).is_prefix_of(taps)
  claim every signal in signals { has_tap(taps, signal, listener, id) }

  for signal in signals {
    taps.push(Tap { wire: signal.node(), notice: notice_for(listener, id) })
  }
}
