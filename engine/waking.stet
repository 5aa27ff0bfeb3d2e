// The words for the circuit's claims: what it says, and whom it may leave asleep.
part of circuit

spec fn Circuit.is_signal_on(self, signal: Signal) -> Bool {
  @logic.is_high(signal.node()) == (signal.inversion() == 0)
}

// What `facts` returns.
pub spec fn Circuit.says_of_challenge(self, index: Int) -> challenge.Facts? {
  goal = try @goals.get(index)
  rule = try @rules.get(goal.rule)
  challenge.Facts {
    is_goal_met: @is_signal_on(goal.signal) and if goal.pulse is some(id) { @says_of_pulse(id) },
    is_paused: @is_signal_on(rule.scope.is_paused),
    is_reset: @is_signal_on(rule.is_reset),
    is_surely_reset: @is_signal_on(rule.is_surely_reset),
  }
}

spec fn Circuit.says_of_pulse(self, id: u32) -> Bool {
  @pulses.get(id) is some(pulse)
    and @is_signal_on(pulse.rest)
    and @logic.is_flipped(pulse.begun.node())
    and every at in Int(pulse.checks.start)..pulse.checks.end {
      @checks.get(at) is some(check)
        and (@counters.count(check.count) >= check.number) == check.is_reached
    }
}

// What `run_facts` returns.
pub spec fn Circuit.says_of_run(self, index: Int, next_split: Int) -> run.Facts? {
  signals = try @runs.get(index)
  run.Facts {
    is_starting: @is_signal_on(signals.is_starting),
    is_paused: @is_signal_on(signals.is_paused),
    is_reset: @is_signal_on(signals.is_reset),
    is_at_next_split: signals.splits.get(next_split) is some(split) and @is_signal_on(split),
  }
}

spec fn is_input(signals: WiredRun, signal: Signal) -> Bool {
  signal == signals.is_starting
    or signal == signals.is_paused
    or signal == signals.is_reset
    or signals.splits.has(signal)
}

spec fn notice_of(listener: Listener, id: Int) -> Int { 8 * id + Int(listener) }

spec fn are_runs_tapped(runs: [WiredRun], gates: Logic) -> Bool {
  every id in 0..runs.size {
    every signal: Signal {
      if is_input(runs[id], signal) { gates.has_tap(signal.node(), notice_of(:run, id)) }
    }
  }
}

pub spec fn Circuit.will_wake_run(self, index: Int) -> Bool {
  @logic.notices.has(notice_of(:run, index))
}

pub spec fn is_among(ids: [u32], id: Int) -> Bool {
  any at in 0..ids.size { ids[at] == id }
}

pub spec fn is_rising(ids: [u32]) -> Bool {
  every later in 0..ids.size, at in 0..later { ids[at] < ids[later] }
}

// Whether no change of a wire has been passed on since `before`.
spec fn Circuit.has_not_heard(self, before: Circuit, signal: Signal) -> Bool {
  @logic.was_heard_high(signal.node()) == before.logic.was_heard_high(signal.node())
}

spec fn Circuit.has_woken_runs_since(self, before: Circuit) -> Bool {
  every id in 0..@runs.size {
    if not is_among(@woken_runs, id) {
      not is_among(before.woken_runs, id)
        and (@will_wake_run(id) or not before.will_wake_run(id))
        and every signal: Signal {
          if is_input(@runs[id], signal) { @has_not_heard(before, signal) }
        }
    }
  }
}
