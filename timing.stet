// Moves the timers on by a frame, looking only at the runs that were woken.
part of trophy

inline fn Cartridge.time_runs(edit self, edit events: List<Event>) {
  spec was_ready = (old self).is_ready_to_time()
    and every event in old events { event is :awarded(_) }

  claim every i: Size {
    events.count(event => event == :awarded(i)) == (old events).count(event => event == :awarded(i))
  }

  claim if was_ready {
    @are_runs_followed() and @has_timed_runs(old @timers, events)
  }

  @tick_sleeping_runs()
  spec woken = @circuit.woken_runs
  for position in 0..@circuit.woken_runs.size {
    invariant if was_ready {
      has_no_repeats(@ticking) and @are_all_due(events, old @timers)
    }

    // Each run has either taken its step, or is still to come.
    invariant if was_ready {
      every index in 0..@timers.size {
        if is_among(woken[position..], index) {
          @timers[index] == old @timers[index]
            and not is_among(@ticking, index)
            and events.count(event => run_of(event) == index) == 0
        } else {
          (@circuit.will_wake_run(index) or @can_skip_run(index))
            and @has_stepped(index, old @timers, events)
        }
      }
    }

    if @update_run(@circuit.woken_runs[position]) is some(event) { events.push(event) }
  }
}

// A run that isn't woken has nothing to do but add this frame to its time.
inline fn Cartridge.tick_sleeping_runs(edit self) {
  claim if (old self).is_ready_to_time() {
    has_no_repeats(@ticking) and every index in 0..@timers.size {
      is_ticking = is_among(old @ticking, index) and not is_among(@circuit.woken_runs, index)
      is_among(@ticking, index) == is_ticking
        and is_later(@timers[index], old @timers[index], Int(is_ticking))
    }
  }

  if not @circuit.woken_runs.is_empty() { remove_all(edit @ticking, @circuit.woken_runs) }
  for at, index in @ticking {
    invariant if has_no_repeats(@ticking) {
      every other in 0..@timers.size {
        is_later(@timers[other], old @timers[other], Int(is_among(@ticking[..at], other)))
      }
    }

    @timers[index].frames += 1
  }
}

inline fn remove_all(edit ids: List<u32>, unwanted: [u32]) {
  claim if has_no_repeats(old ids) { has_no_repeats(ids) }
  claim if is_rising(unwanted) {
    every id: Int {
      is_among(ids, id) == (is_among(old ids, id) and not is_among(unwanted, id))
    }
  }

  ids.retain(id => not is_found(unwanted, id))
}

inline fn is_found(ids: [u32], id: u32) -> Bool {
  claim if is_rising(ids) { result == is_among(ids, id) }

  ids.get(ids.partition_point(other => other < id)) == id
}

fn Cartridge.update_run(edit self, index: Size) -> Event? {
  spec before = old @timers[index]

  claim run.is_step(before, @timers[index], @run_facts(index, before), @split_counts[index])
  claim (result is none) == (@change_due(index, before) is none)
  claim if result is some(event) {
    run_of(event) == index and @is_due(event, index, old @timers)
  }

  claim @circuit.will_wake_run(index) or @can_skip_run(index) or is_among(old @ticking, index)
  claim if has_no_repeats(old @ticking) {
    has_no_repeats(@ticking) or is_among(old @ticking, index)
  }

  claim every other in 0..@timers.size {
    if other != index {
      @timers[other] == old @timers[other]
        and is_among(@ticking, other) == is_among(old @ticking, other)
        and (@circuit.will_wake_run(other) or not (old @circuit).will_wake_run(other))
    }
  }

  edit timer = @timers[index]
  split = if timer.phase == :running { timer.splits.size } else { 0 }
  facts = @circuit.run_facts(index, split)
  change = run.tick(edit timer, facts, @split_counts[index])
  time = SplitTime { run: index, split, frames: timer.frames, is_spliced: timer.is_spliced }
  if change is not none {
    @circuit.follow_run(index, timer.phase == :running)
  } else if timer.phase == :running and not facts.is_paused {
    @ticking.push(u32(index))
  }

  match try change {
    :started => :started(index)
    :split => :split(time)
    :finished => :finished(time)
    :abandoned => :abandoned(index)
  }
}

// Splices each timer that has a time, or is on its way to one.
fn Cartridge.splice_timers(edit self) {
  claim run.show_no_record(@timers)
  claim if (old self).are_runs_followed() { @are_runs_followed() }
  claim if (old self).has_dropped_runs() { @has_dropped_runs() }

  for edit timer in @timers {
    shows_frames = timer.frames > 0 or not timer.splits.is_empty()
    timer.is_spliced = timer.is_spliced or timer.phase == :running or shows_frames
  }
}

// What the circuit says about a run that had this timer.
spec fn Cartridge.run_facts(self, index: Int, timer: Timer) -> run.Facts {
  @circuit.says_of_run(index, timer.next_split()) else run.Facts {
    is_starting: false,
    is_tainted: false,
    is_paused: false,
    is_reset: false,
    is_at_next_split: false,
  }
}

// `ticking` has this run if it's running and isn't paused, and it has nothing else to do.
spec fn Cartridge.can_skip_run(self, index: Int) -> Bool {
  timer = @timers.get(index) else return false
  facts = @run_facts(index, timer)
  run.change_for(timer, facts, @split_counts.get(index) else 0) is none
    and is_among(@ticking, index) == (timer.phase == :running and not facts.is_paused)
}

spec fn has_no_repeats(ids: [u32]) -> Bool {
  every later in 0..ids.size, at in 0..later { ids[at] != ids[later] }
}

spec fn Cartridge.are_runs_followed(self) -> Bool {
  has_no_repeats(@ticking) and every index in 0..@timers.size {
    @circuit.says_of_run(index, 0) is not none
      and (@circuit.will_wake_run(index) or @can_skip_run(index))
  }
}

// How a load leaves the runs.
spec fn Cartridge.has_dropped_runs(self) -> Bool {
  @circuit.has_tainted_all_runs() and every timer in @timers { timer == Timer {} }
}

// How the runs stand once the circuit has advanced.
spec fn Cartridge.is_ready_to_time(self) -> Bool {
  has_no_repeats(@ticking) and is_rising(@circuit.woken_runs) and every index in 0..@timers.size {
    @circuit.says_of_run(index, 0) is not none
      and (is_among(@circuit.woken_runs, index) or @can_skip_run(index))
  }
}

spec fn Cartridge.has_timed_runs(self, timers_before: [Timer], events: [Event]) -> Bool {
  @are_all_due(events, timers_before)
    and every index in 0..@timers.size { @has_stepped(index, timers_before, events) }
}

// Whether a run's timer has taken one step of the rule, with one event if that calls for any.
spec fn Cartridge.has_stepped(self, index: Int, timers_before: [Timer], events: [Event]) -> Bool {
  timers_before.get(index) is some(before)
    and @timers.get(index) is some(after)
    and run.is_step(before, after, @run_facts(index, before), @split_counts.get(index) else 0)
    and events.count(event => run_of(event) == index) == Int(@change_due(index, before) is not none)
}

spec fn Cartridge.are_all_due(self, events: [Event], timers_before: [Timer]) -> Bool {
  every event in events {
    if run_of(event) is some(index) { @is_due(event, index, timers_before) }
  }
}

// Whether the rule calls for this event, with these times.
spec fn Cartridge.is_due(self, event: Event, index: Int, timers_before: [Timer]) -> Bool {
  before = timers_before.get(index) else return false
  change = @change_due(index, before)
  match event {
    :awarded(_) => false
    :started(_) => change == :started
    :abandoned(_) => change == :abandoned
    :split(time) | :finished(time) => change
        == (if event is :split(_) { run.Change.split } else { :finished })
      and time.split == before.splits.size
      and time.frames == before.frames + 1
      and time.is_spliced == before.is_spliced
  }
}

spec fn Cartridge.change_due(self, index: Int, before: Timer) -> run.Change? {
  run.change_for(before, @run_facts(index, before), @split_counts.get(index) else 0)
}

spec fn run_of(event: Event) -> Int? {
  match event {
    :awarded(_) => none
    :started(index) | :abandoned(index) => index
    :split(time) | :finished(time) => time.run
  }
}

spec fn is_later(after: Timer, before: Timer, frames: Int) -> Bool {
  after.frames == before.frames + frames and after == Timer { ..before, frames: after.frames }
}
