// Plays a frame: spreads its changes through the circuit, and wakes those whom they concern.
part of circuit

// Brings the circuit up to date after a frame of the game.
pub fn Circuit.advance(edit self, memory: [u8]) {
  require memory.size == @fields.memory_size

  claim @has_woken_all_changes(old self) and @has_woken_those_due(old self)
  claim @keeps_taints_of(old self)

  // A run is only left asleep if nobody asked to follow it, and all its facts are as they were.
  claim is_rising(@woken_runs)
  claim every index: Size, split: Size {
    if not is_among(@woken_runs, index) and @says_of_run(index, split) is some(facts) {
      not (old self).will_wake_run(index) and (old self).says_of_run(index, split) == facts
    }
  }

  @logic.mark_heard()
  if @fields.follow_scene(memory, edit @numbers, edit @logic) { @amend_last_frame() }
  @woken_challenges.clear()
  @woken_runs.clear()
  swap(edit @woken_challenges, edit @due_next)
  @logic.next_frame()
  @counters.next_frame()
  @logic.set_each(@upcoming.items(), item => (Signal(item).node(), Signal(item).inversion() == 0))
  @upcoming.clear()
  @numbers.next_frame(edit @logic)
  @fields.advance(memory, edit @numbers, edit @logic)
  @numbers.settle(edit @logic)
  if not @logic.is_settled() or not @logic.notices.is_empty() or not @counters.is_settled() {
    @settle(is_played: true)
    @check_pulses()
  }

  prove every id in 0..@runs.size, signal: Signal {
    if is_input(@runs[id], signal) and not is_among(@woken_runs, id) {
      @logic.is_signal_on(signal) == (old @logic).is_signal_on(signal)
    }
  }

  if not @waits.is_empty() { @set_waits(@waits.after(1)) }
  put_in_order(edit @woken_challenges)
  put_in_order(edit @woken_runs)
  for position in 0..@woken_runs.size { @check_taint(@woken_runs[position]) }
}

// Gives the previous values what they missed while their fields were asleep. Nothing else depended
// on those, so the other notices and the counts can wait for the new frame.
fn Circuit.amend_last_frame(edit self) {
  claim every index: Size { @will_wake_run(index) or not (old self).will_wake_run(index) }

  @numbers.settle(edit @logic)
  @logic.settle()
  for position in 0..@logic.notices.size {
    notice = @logic.notices.items()[position]
    if Listener.all[notice % 8] == :echo { @schedule_echo(notice / 8) }
  }
}

// Gates feed counts, and counts feed gates. Nothing is counted on a frame that the game hasn't
// played.
fn Circuit.settle(edit self, is_played: Bool) {
  claim @logic.is_settled() and @logic.notices.is_empty()
  claim @has_woken_runs_since(old self) and @has_woken_challenges_since(old self)

  loop {
    @logic.settle()
    @pass_notices_on(is_played)
    @counters.settle(edit @logic)
    if @logic.is_settled() { break }
  }
}

fn Circuit.check_pulses(edit self) {
  claim @keeps_waiters_of(old self)

  for id in @pulses.pending.items() {
    index = @pulses.lookups[id].challenge
    if @pulses.is_met(id, @logic, @counters) and not @goals[index].is_retired {
      @woken_challenges.push(index)
      @due_next.push(index)  // Its goal will be unmet again.
    }
  }

  @pulses.clear_pending()
}

inline fn Circuit.pass_notices_on(edit self, is_played: Bool) {
  proved require @logic.is_settled()

  claim @has_woken_runs_since(old self) and @logic.notices.is_empty()
  claim @has_woken_challenges_since(old self)

  for position in 0..@logic.notices.size {
    invariant @keeps_waiters_of(old self)
    invariant every done in 0..position { @has_acted_on(@logic.notices.item(done)) }

    notice = @logic.notices.items()[position]
    id = notice / 8
    match Listener.all[notice % 8] {
      :goal => if not @goals[id].is_retired { @woken_challenges.push(id) }
      :pulse => @pulses.notice(id, @logic)
      :echo => @schedule_echo(id)
      :scope => if is_played { @follow_scope(id) }
      :run => @woken_runs.push(id)
      :pause => @wake_waiters(:pause, id)
      :reset => @wake_waiters(:reset, id)
      :sure_reset => @wake_waiters(:sure_reset, id)
    }
  }

  @logic.clear_notices()
}

inline fn Circuit.follow_scope(edit self, id: u32) {
  Group { scope, cleared_by, run: owner } = @groups[id]

  // `known_frames` doesn't include this frame yet.
  is_at_zero = @logic.is_on(cleared_by)
    or (owner is some(run_id) and Int(@known_frames(run_id)) + 1 < @runs[run_id].counting_doubt)
  @counters.set_scope(
    id,
    is_at_zero or @logic.is_on(scope.is_paused),
    is_at_zero or @logic.is_on(scope.is_fresh),
  )
}

inline fn Circuit.schedule_echo(edit self, id: Int) {
  Echo { wire, source, .. } = @echoes[id]
  @upcoming.add(u32(Signal.showing(wire, @logic.is_on(source))))
}

inline fn Circuit.wake_waiters(edit self, cue: Cue, rule: u32) {
  claim @keeps_waiters_of(old self) and @has_no_waiters(cue, rule)
  claim every other: u32, kind: Cue {
    if (old self).has_no_waiters(kind, other) { @has_no_waiters(kind, other) }
  }

  edit waiting = @waiters[rule][Int(cue)]
  for at, id in waiting {
    invariant every done in waiting[..at] {
      done < @goals.size and not @goals[done].is_waiting[Int(cue)]
    }

    @goals[id].is_waiting[Int(cue)] = false
    @woken_challenges.push(id)
  }

  waiting.clear()
}

inline fn put_in_order(edit ids: List<u32>) {
  claim is_rising(ids)
  claim every id: Int { is_among(ids, id) == is_among(old ids, id) }

  if ids.size > 1 {
    ids.sort_by_int(id => id)
    ids.dedup()
  }
}
