// A timed run, and the rule that moves its timer.
import ./condition { Condition, at_no_time }

pub data Split { title: Text, reached_if: Condition }

pub data Run {
  title: Text,

  // The run starts when this goes from false to true. Its counts start again after each run, and
  // are zero on every frame of a reset, whether or not it's running.
  start_if: Condition,

  // They're reached in order, at most one on a frame, and the last one finishes the run. Their
  // counts, and those of the pause and the reset, begin on the frame after the start.
  splits: List<Split>,

  // While this holds, the time and the counts stand still, and no split is reached.
  pause_if: Condition = at_no_time(),

  // Abandons the run, even on the frame that would finish it, and even during a pause. Its own
  // counts stand still then, and while the run isn't running.
  reset_if: Condition = at_no_time(),
} where not splits.is_empty()

pub type Phase = idle | running | finished

// A timer keeps the last run's times until the next one starts. All times are in frames, and are
// measured from the start.
pub data Timer {
  phase: Phase = :idle,
  frames: Size = 0,
  splits: List<Size> = [],

  // Whether the run started or went on from a saved state, and so wasn't played in one piece.
  is_spliced: Bool = false,
}

// A timer from a saved file needs room for its next frame and its next split. No real run comes
// near this many frames, which is 500 years of play.
pub fn Timer.is_possible(self, split_count: Size) -> Bool {
  @frames < 1 << 40
    and if @phase == :finished { @splits.size == split_count } else { @splits.size < split_count }
}

// None of them shows an unspliced time, or is on its way to one.
pub spec fn show_no_record(timers: [Timer]) -> Bool {
  every timer in timers {
    timer.is_spliced or (timer.phase != :running and timer.frames == 0 and timer.splits.size == 0)
  }
}

// What a run's conditions say on one frame. With `is_tainted`, there's been no sure reset since a
// load, so a start may be the middle of an attempt. A tainted run whose start has a count is also
// locked, and is never starting.
pub data Facts {
  is_starting: Bool,
  is_tainted: Bool,
  is_paused: Bool,
  is_reset: Bool,
  is_at_next_split: Bool,
}

pub type Change = started | split | finished | abandoned

pub spec fn Timer.next_split(self) -> Int {
  if @phase == :running { @splits.size } else { 0 }
}

pub spec fn change_for(timer: Timer, facts: Facts, split_count: Int) -> Change? {
  is_running = timer.phase == :running
  if facts.is_reset {
    return if is_running { :abandoned } else { none }
  }

  if not is_running {
    return if facts.is_starting { :started } else { none }
  }

  if facts.is_paused or not facts.is_at_next_split { return none }
  if timer.splits.size + 1 < split_count { :split } else { :finished }
}

pub spec fn is_step(before: Timer, after: Timer, facts: Facts, split_count: Int) -> Bool {
  change = change_for(before, facts, split_count)
  if change == :started {
    return after == Timer { phase: :running, is_spliced: facts.is_tainted }
  }

  is_timed = before.phase == :running and not facts.is_reset and not facts.is_paused
  is_split = change == :split or change == :finished
  phase: Phase = if change == :abandoned {
    :idle
  } else if change == :finished {
    :finished
  } else {
    before.phase
  }

  after.phase == phase
    and after.frames == before.frames + Int(is_timed)
    and after.splits == (if is_split { before.splits + [after.frames] } else { before.splits })
    and after.is_spliced == before.is_spliced
}

pub fn tick(edit timer: Timer, facts: Facts, split_count: Size) -> Change? {
  claim result == change_for(old timer, facts, split_count)
  claim is_step(old timer, timer, facts, split_count)

  if timer.phase != :running {
    if not facts.is_starting or facts.is_reset { return none }
    timer = Timer { phase: :running, is_spliced: facts.is_tainted }
    return :started
  }

  if facts.is_reset {
    timer.phase = :idle
    return :abandoned
  }

  if facts.is_paused { return none }
  timer.frames += 1
  if not facts.is_at_next_split { return none }
  timer.splits.push(timer.frames)
  if timer.splits.size < split_count { return :split }
  timer.phase = :finished
  :finished
}
