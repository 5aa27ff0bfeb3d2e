// The words for the circuit's claims: what it says, and whom it may leave asleep.
part of circuit

// What `facts` returns.
pub spec fn Circuit.says_of_challenge(self, index: Int) -> challenge.Facts? {
  goal = try @goals.get(index)
  rule = try @rules.get(goal.rule)
  challenge.Facts {
    is_goal_met: @logic.is_signal_on(goal.if_cleared)
      or if goal.pulse is some(id) {
        @pulses.says(id, @logic, @counters)
      } else {
        @logic.is_signal_on(goal.signal)
      },
    is_paused: @logic.is_signal_on(rule.scope.is_paused),
    is_reset: @logic.is_signal_on(rule.is_reset),
    is_surely_reset: @logic.is_signal_on(rule.is_surely_reset),
    is_in_doubt: @waits.of_challenge(index) > 0,
  }
}

// What `run_facts` returns.
pub spec fn Circuit.says_of_run(self, index: Int, next_split: Int) -> run.Facts? {
  signals = try @runs.get(index)
  run.Facts {
    is_starting: @logic.is_signal_on(signals.is_starting)
      and @waits.of_run(index) == 0
      and not @is_run_locked(index),
    is_tainted: @is_run_tainted(index),
    is_paused: @logic.is_signal_on(signals.is_paused),
    is_reset: @logic.is_signal_on(signals.is_reset),
    is_at_next_split: signals.splits.get(next_split) is some(split) and @logic.is_signal_on(split),
  }
}

pub spec fn Circuit.is_run_tainted(self, index: Int) -> Bool { @tainted_runs.has(index) }

// It can't start, since a load lost its start's counts.
pub spec fn Circuit.is_run_locked(self, index: Int) -> Bool {
  @is_run_tainted(index) and @runs.get(index)?.has_counted_start == true
}

spec fn Circuit.is_run_reset(self, index: Int) -> Bool {
  @runs.get(index) is some(signals) and @logic.is_signal_on(signals.is_reset)
}

pub spec fn Circuit.has_no_tainted_runs(self) -> Bool {
  every index in 0..@runs.size { not @is_run_tainted(index) }
}

pub spec fn Circuit.has_tainted_all_runs(self) -> Bool {
  every index in 0..@runs.size { @is_tainted_by_load(index) }
}

spec fn Circuit.is_tainted_by_load(self, index: Int) -> Bool {
  @is_run_tainted(index) or @is_run_reset(index)
}

// No taint is new, and none has been lifted without its run's reset.
pub spec fn Circuit.keeps_taints_of(self, before: Circuit) -> Bool {
  every index: Size {
    @is_run_tainted(index) == before.is_run_tainted(index)
      or (before.is_run_tainted(index) and @is_run_reset(index))
  }
}

spec fn is_input(signals: WiredRun, signal: Signal) -> Bool {
  signal == signals.is_starting
    or signal == signals.is_paused
    or signal == signals.is_reset
    or signals.splits.has(signal)
}

spec fn notice_of(listener: Listener, id: Int) -> Int { 8 * id + Int(listener) }

spec fn has_tap(taps: [Tap], signal: Signal, listener: Listener, id: Int) -> Bool {
  any tap in taps {
    tap.wire == signal.node() and tap.notice == notice_of(listener, id)
  }
}

spec fn has_taps_for_run(taps: [Tap], signals: WiredRun, id: Int) -> Bool {
  every signal: Signal {
    if is_input(signals, signal) { has_tap(taps, signal, :run, id) }
  }
}

spec fn has_taps_for_goals(taps: [Tap], goals: [Goal]) -> Bool {
  every id, goal in goals {
    goal.pulse is not none
      or (has_tap(taps, goal.signal, :goal, id) and has_tap(taps, goal.if_cleared, :goal, id))
  }
}

spec fn has_taps_for_rules(taps: [Tap], rules: [Rule]) -> Bool {
  every id, rule in rules {
    has_tap(taps, rule.scope.is_paused, :pause, id)
      and has_tap(taps, rule.is_reset, :reset, id)
      and has_tap(taps, rule.is_surely_reset, :sure_reset, id)
  }
}

spec fn are_runs_tapped(runs: [WiredRun], gates: Logic) -> Bool {
  every id in 0..runs.size {
    every signal: Signal {
      if is_input(runs[id], signal) { gates.has_tap(signal.node(), notice_of(:run, id)) }
    }
  }
}

pub spec fn Circuit.will_wake_run(self, index: Int) -> Bool {
  @logic.notices.has(notice_of(:run, index))
}

pub spec fn is_among(ids: [u32], id: Int) -> Bool {
  any at in 0..ids.size { ids[at] == id }
}

pub spec fn is_rising(ids: [u32]) -> Bool {
  every later in 0..ids.size, at in 0..later { ids[at] < ids[later] }
}

// Whether no change of a wire has been passed on since `before`.
spec fn Circuit.has_not_heard(self, before: Circuit, signal: Signal) -> Bool {
  @logic.was_heard_high(signal.node()) == before.logic.was_heard_high(signal.node())
}

spec fn Circuit.has_woken_runs_since(self, before: Circuit) -> Bool {
  every id in 0..@runs.size {
    if not is_among(@woken_runs, id) {
      not is_among(before.woken_runs, id)
        and (@will_wake_run(id) or not before.will_wake_run(id))
        and every signal: Signal {
          if is_input(@runs[id], signal) { @has_not_heard(before, signal) }
        }
    }
  }
}

spec fn are_challenges_tapped(goals: [Goal], rules: [Rule], gates: Logic) -> Bool {
  (every id, goal in goals {
    goal.pulse is not none
      or (gates.has_tap(goal.signal.node(), notice_of(:goal, id))
        and gates.has_tap(goal.if_cleared.node(), notice_of(:goal, id)))
  })
    and every id, rule in rules {
      gates.has_tap(rule.scope.is_paused.node(), notice_of(:pause, id))
        and gates.has_tap(rule.is_reset.node(), notice_of(:reset, id))
        and gates.has_tap(rule.is_surely_reset.node(), notice_of(:sure_reset, id))
    }
}

spec fn is_listed(waiters: [Waiters], rule: u32, cue: Cue, id: Int) -> Bool {
  waiters.get(rule) is some(lists) and is_among(lists[Int(cue)], id)
}

spec fn are_waiters_listed(goals: [Goal], waiters: [Waiters]) -> Bool {
  every id, goal in goals {
    every cue: Cue {
      if goal.is_waiting[Int(cue)] { is_listed(waiters, goal.rule, cue, id) }
    }
  }
}

pub spec fn Circuit.waits_for(self, cue: Cue, index: Int) -> Bool {
  @goals.get(index) is some(goal) and is_listed(@waiters, goal.rule, cue, index)
}

pub spec fn Circuit.is_due(self, index: Int) -> Bool { is_among(@due_next, index) }

pub spec fn Circuit.has_woken_those_due(self, before: Circuit) -> Bool {
  every id: Size { is_among(@woken_challenges, id) or not before.is_due(id) }
}

// That a pulse is woken depends on what the gates mean, which isn't proved.
pub spec fn Circuit.is_pulse(self, index: Int) -> Bool {
  @goals.get(index) is some(goal) and goal.pulse is not none
}

pub spec fn Circuit.is_in_play(self, index: Int) -> Bool {
  @goals.get(index) is some(goal) and not goal.is_retired
}

spec fn are_same_goals(goals: [Goal], before: [Goal]) -> Bool {
  goals.size == before.size
    and every id, goal in goals { goal == Goal { ..before[id], is_waiting: goal.is_waiting } }
}

// Nobody is forgotten who had been woken, or was waiting to be.
spec fn Circuit.keeps_waiters_of(self, before: Circuit) -> Bool {
  are_same_goals(@goals, before.goals) and every id: Size {
    if not is_among(@woken_challenges, id) {
      not is_among(before.woken_challenges, id)
        and every cue: Cue { @waits_for(cue, id) == before.waits_for(cue, id) }
    }
  }
}

spec fn Circuit.has_woken_challenges_since(self, before: Circuit) -> Bool {
  @keeps_waiters_of(before) and every id, goal in @goals {
    if not is_among(@woken_challenges, id) and @rules.get(goal.rule) is some(rule) {
      (goal.is_retired
          or goal.pulse is not none
          or (@has_not_heard(before, goal.signal) and @has_not_heard(before, goal.if_cleared)))
        and (not @waits_for(:sure_reset, id) or @has_not_heard(before, rule.is_surely_reset))
        and (not @waits_for(:pause, id) or @has_not_heard(before, rule.scope.is_paused))
        and (not @waits_for(:reset, id) or @has_not_heard(before, rule.is_reset))
    }
  }
}

spec fn Circuit.has_woken_doubts_since(self, before: Circuit) -> Bool {
  every id in 0..@goals.size {
    is_among(@woken_challenges, id)
      or (@waits.of_challenge(id) > 0) == (before.waits.of_challenge(id) > 0)
  }
}

spec fn Circuit.has_acted_on(self, notice: u32) -> Bool {
  id = notice / 8
  listener = Listener.all.get(notice % 8) else return true
  match listener {
    :goal => not @is_in_play(id) or is_among(@woken_challenges, id)
    :run => is_among(@woken_runs, id)
    :pause => @has_no_waiters(:pause, id)
    :reset => @has_no_waiters(:reset, id)
    :sure_reset => @has_no_waiters(:sure_reset, id)
    :pulse | :echo | :scope => true
  }
}

spec fn Circuit.has_no_waiters(self, cue: Cue, rule: Int) -> Bool {
  @waiters.get(rule) is some(lists) and lists[Int(cue)].size == 0
}

// A challenge is only left asleep if its goal is as it was, and so is all that it's waiting for.
pub spec fn Circuit.has_woken_all_changes(self, before: Circuit) -> Bool {
  are_same_goals(@goals, before.goals) and every index: Size {
    if not is_among(@woken_challenges, index) and before.says_of_challenge(index) is some(was) {
      @says_of_challenge(index) is some(now)
        and now.is_in_doubt == was.is_in_doubt
        and (now.is_goal_met == was.is_goal_met or @is_pulse(index) or not @is_in_play(index))
        and (every cue: Cue { @waits_for(cue, index) == before.waits_for(cue, index) })
        and (now.is_surely_reset == was.is_surely_reset or not @waits_for(:sure_reset, index))
        and (now.is_paused == was.is_paused or not @waits_for(:pause, index))
        and (now.is_reset == was.is_reset or not @waits_for(:reset, index))
    }
  }
}

// A jump also wakes those that a pause or a reset was holding back, and puts none to sleep.
pub spec fn Circuit.has_jumped_from(self, before: Circuit) -> Bool {
  @has_woken_all_changes(before)
    and @has_woken_those_due(before)
    and @keeps_waiters_of(before)
    and @holds_nobody_back()
}

pub spec fn Circuit.holds_nobody_back(self) -> Bool {
  every index, goal in @goals {
    goal.rule >= @rules.size or not (@waits_for(:pause, index) or @waits_for(:reset, index))
  }
}

pub spec fn Circuit.says_the_same_as(self, before: Circuit) -> Bool {
  every index: Size {
    @says_of_challenge(index) == before.says_of_challenge(index)
      and @is_pulse(index) == before.is_pulse(index)
  }
}

// Whether every other challenge would be woken just as it was before.
pub spec fn Circuit.differs_only_in(self, index: Int, before: Circuit) -> Bool {
  every other: Size {
    if other != index {
      @is_in_play(other) == before.is_in_play(other)
        and @is_due(other) == before.is_due(other)
        and every cue: Cue { @waits_for(cue, other) == before.waits_for(cue, other) }
    }
  }
}
