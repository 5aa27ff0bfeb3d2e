// What a load leaves behind: the runs' taints, and the waits for real previous values.
part of circuit

fn Circuit.taint_runs(edit self) {
  claim @has_tainted_all_runs()
  claim every wire: u32 { @logic.is_high(wire) == (old @logic).is_high(wire) }

  for id in 0..@runs.size {
    @tainted_runs.set(id, true)
    @check_taint(u32(id))
  }
}

// Lifts a run's taint if its reset is sure to hold. A reset can become sure while it stays on, so
// until then the run is woken on each of its frames.
inline fn Circuit.check_taint(edit self, id: u32) {
  if not @tainted_runs.get(id) or not @logic.is_on(@runs[id].is_reset) { return }
  if @resets[id].is_sure_to_hold(@logic, @known_frames(id)) {
    @tainted_runs.set(id, false)
  } else {
    @logic.add_notice(notice_for(:run, id))
  }
}

// The frames since a run's previous values were guessed, or its whole doubt if that's fewer.
inline fn Circuit.known_frames(self, run_id: u32) -> u32 {
  @runs[run_id].doubt - @waits.of_run(run_id)
}

// Wakes those that this brings into doubt, or out of it.
fn Circuit.set_waits(edit self, take remaining: Waits) {
  claim @keeps_waiters_of(old self) and @has_woken_doubts_since(old self)
  claim every id in 0..@runs.size {
    is_among(@woken_runs, id)
      or (not is_among(old @woken_runs, id)
        and (@waits.of_run(id) > 0) == ((old @waits).of_run(id) > 0))
  }

  before = replace(edit @waits, remaining)
  if before.is_empty() and @waits.is_empty() { return }
  for id in 0..@goals.size {
    if (before.of_challenge(id) > 0) != (@waits.of_challenge(id) > 0) {
      @woken_challenges.push(u32(id))
    }
  }

  for id in 0..@runs.size {
    if (before.of_run(id) > 0) != (@waits.of_run(id) > 0) { @woken_runs.push(u32(id)) }
  }

  // These may begin to count on the next frame.
  for id, group in @groups {
    if group.run is some(run_id) and @waits.of_run(run_id) > 0 {
      @logic.add_notice(notice_for(:scope, id))
    }
  }
}
