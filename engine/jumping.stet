// A jump takes the circuit to memory that the game didn't reach by playing a frame.
part of circuit

// Follows a console that has been switched on, and so really has no history.
pub fn Circuit.restart(edit self, memory: [u8]) {
  require memory.size == @fields.memory_size

  claim @has_jumped_from(old self) and @has_no_tainted_runs()

  @forget_history(memory, Waits {})
  @tainted_runs = Flags.new(@runs.size)
}

// Follows a state whose history is unknown. That it has none is only a guess, so this starts the
// waits and taints the runs.
pub fn Circuit.load(edit self, memory: [u8]) {
  require memory.size == @fields.memory_size

  claim @has_jumped_from(old self) and @has_tainted_all_runs()

  @forget_history(memory, @doubts.after(0))
  @taint_runs()
}

// Jumps to this memory as if nothing had changed, and nothing had been counted.
fn Circuit.forget_history(edit self, memory: [u8], take remaining: Waits) {
  require memory.size == @fields.memory_size

  claim @has_jumped_from(old self)

  @begin_jump(memory)
  spec start = self
  @counters.load(@zero_counts(), [])

  // One previous value can depend on another, so it can take several rounds for all to catch up.
  while @numbers.has_upcoming() {
    @numbers.next_frame(edit @logic)
    @numbers.settle(edit @logic)
  }

  loop {
    invariant @has_woken_challenges_since(start)

    @settle(is_played: false)
    for echo in @echoes { @logic.set(echo.wire, @logic.is_on(echo.first)) }
    if @logic.is_settled() { break }
  }

  prove @has_woken_all_changes(old self) and @keeps_waiters_of(old self)
  @end_jump(remaining)
}

// Goes back to an earlier frame. `counts` is what the counters saved.
pub fn Circuit.restore(edit self, memory: [u8], history: History, counts: [u8]) {
  require memory.size == @fields.memory_size
  require @counters.could_have_saved(counts)
  proved require counters.has_no_full_lane(counts)

  claim @has_jumped_from(old self)

  remaining = if history.frames_since_load is some(frames) {
    @doubts.after(frames)
  } else {
    history.waits
  }

  @tainted_runs = Flags.new(@runs.size)
  for id in history.tainted_runs { @tainted_runs.set(id, true) }
  @begin_jump(memory)
  for (id, value) in history.previous_fields { @fields.set_previous(id, value, edit @logic) }
  for (id, value) in history.previous_numbers { @numbers.set(id, value, edit @logic) }
  @numbers.settle(edit @logic)
  @logic.set_each(@echoes, echo => (echo.wire, false))
  for id in history.echoes_on { @logic.set(@echoes[id].wire, true) }
  @counters.load(counts, history.other_counts)
  @settle(is_played: false)

  // Earlier versions let a run's start keep its counts during a reset.
  for id, group in @groups {
    if @logic.is_on(group.cleared_by) { @counters.set_scope(u32(id), true, true) }
  }

  @settle(is_played: false)
  prove @has_woken_all_changes(old self) and @keeps_waiters_of(old self)
  @end_jump(remaining)
  prove @has_jumped_from(old self)

  spec settled = @logic
  for signal in history.newly_on {
    invariant every wire: u32 { @logic.is_high(wire) == settled.is_high(wire) }

    @logic.mark_newly_on(Signal(signal))
  }

  @pulses.notice_all_begun(@logic)
  @check_pulses()
}

// Those that are woken stay so, in case one jump follows another before they're looked at.
fn Circuit.begin_jump(edit self, memory: [u8]) {
  claim every wire: u32 { @logic.was_heard_high(wire) == (old @logic).is_high(wire) }

  @logic.mark_heard()
  @logic.next_frame()
  @fields.jump(memory, edit @numbers, edit @logic)
  @numbers.settle(edit @logic)
}

fn Circuit.end_jump(edit self, take remaining: Waits) {
  claim @keeps_waiters_of(old self) and @has_woken_doubts_since(old self)
  claim @has_woken_those_due(old self)
  claim every rule in 0..@rules.size {
    @has_no_waiters(:pause, rule) and @has_no_waiters(:reset, rule)
  }

  claim every wire: u32 { @logic.is_high(wire) == (old @logic).is_high(wire) }

  @logic.next_frame()
  @pulses.clear_pending()
  @numbers.reschedule()
  @upcoming.clear()
  for id in 0..@echoes.size { @schedule_echo(id) }
  for id in 0..@groups.size { @logic.add_notice(notice_for(:scope, id)) }

  // An award that a pause or a reset was holding back doesn't survive a jump.
  for id in 0..@rules.size {
    invariant @keeps_waiters_of(old self)

    @wake_waiters(:pause, u32(id))
    @wake_waiters(:reset, u32(id))
  }

  @set_waits(remaining)
  @woken_challenges.append(@due_next.take())
  put_in_order(edit @woken_challenges)
  @woken_runs.clear()
}
