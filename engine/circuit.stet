// Keeps every condition up to date as memory changes, and says which challenges and runs need a
// look. This file has its state, and the calls that ask about one challenge or run. Of its parts:
// - building.stet makes it, and playing.stet takes it through a frame.
// - jumping.stet follows a restart, a load or a bookmark, and history.stet says what that holds.
// - after_load.stet keeps the taints and the waits.
// - waking.stet has the words for the claims.
import bytes { Bytes }
import ../challenge
import ../flags { Flags }
import ../run
import ./clearing
import ./compiler { Meter }
import ./counters { Counters }
import ./fields { Fields }
import ./layout { Echo, Home, Layout }
import ./logic { Logic, Tap }
import ./numbers { Numbers }
import ./program { Program, Scope, Signal, off }
import ./pulse_table { Lookup, PulseTable }
import ./pulses
import ./queue { Queue }
import ./scenes { Scenes }
import ./slot { Slot }
import ./sure_reset { Evidence }
import ./waits { Waits }
import ./wiring { Rule, Wired, WiredRun }

part after_load, building, history, jumping, playing, waking

// All the signals here are of wires.
pub type Circuit {
  pub readonly fields: Fields,
  numbers: Numbers,
  pub readonly logic: Logic,
  pub readonly counters: Counters,
  groups: List<Group>,
  pub readonly echoes: List<Echo>,
  upcoming: Queue = Queue.new(),  // The echoes' signals that come on in the next frame.
  sleepy_slots: List<SleepySlot>,

  goals: List<Goal>,
  pulses: PulseTable,
  due_next: List<u32> = [],  // The next frame or jump wakes these challenges, whatever changes.
  gauges: List<Gauge>,
  rules: List<Rule>,
  waiters: List<Waiters>,  // For each rule.
  runs: List<WiredRun>,
  resets: List<Evidence>,  // For each run.

  // A load lost the beginnings of their attempts. Those whose starts have counts are locked, so
  // they can't start, and the others are spliced as they do.
  tainted_runs: Flags,

  doubts: Waits,  // The waits that a load starts, since it has to guess the previous values.
  waits: Waits = Waits {},

  // Those whose facts may have changed in the last frame or jump. After a frame, they're in order.
  pub readonly woken_challenges: List<u32> = [],
  pub readonly woken_runs: List<u32> = [],
}
  claim are_runs_tapped(@runs, @logic) and are_challenges_tapped(@goals, @rules, @logic)
  claim are_waiters_listed(@goals, @waiters)

data Goal {
  signal: Signal,
  if_cleared: Signal,  // It also counts as met while this is on, which is only during a reset.
  pulse: u32? = none,
  rule: u32,
  is_retired: Bool = false,
  is_waiting: [Bool; 3] = [false; 3],
}

// What moves one of the counters' groups. The counts in a `run`'s start are also kept at zero while
// `cleared_by` is on, and while they're in doubt after a load. That isn't in the program, since
// bookmarks depend on its nodes.
data Group { scope: Scope, cleared_by: Signal = off, run: u32? = none }

// Where a challenge's progress is read from.
data Gauge { reading: Reading, total: Int }

type Reading = goal | wire(Signal) | count(u32) | number(u32)

// A challenge is woken when its goal changes, and can ask to be woken by these too.
pub type Cue = pause | reset | sure_reset

type Waiters = [List<u32>; 3]

// What a wire's flip has to be passed on to. A notice is a kind and an id.
type Listener = goal | pulse | echo | scope | run | pause | reset | sure_reset

inline fn notice_for(listener: Listener, id: Int) -> u32 { u32(8 * id + Int(listener)) }

pub fn Circuit.facts(self, challenge_index: Size) -> challenge.Facts {
  claim @says_of_challenge(challenge_index) == result

  goal = @goals[challenge_index]
  rule = @rules[goal.rule]
  challenge.Facts {
    is_goal_met: @is_goal_met(goal),
    is_paused: @logic.is_on(rule.scope.is_paused),
    is_reset: @logic.is_on(rule.is_reset),
    is_surely_reset: @logic.is_on(rule.is_surely_reset),
    is_in_doubt: @waits.of_challenge(challenge_index) > 0,
  }
}

fn Circuit.is_goal_met(self, goal: Goal) -> Bool {
  @logic.is_on(goal.if_cleared)
    or if goal.pulse is some(id) {
      @pulses.is_met(id, @logic, @counters)
    } else {
      @logic.is_on(goal.signal)
    }
}

pub fn Circuit.is_reset(self, challenge_index: Size) -> Bool {
  @logic.is_on(@rules[@goals[challenge_index].rule].is_reset)
}

pub fn Circuit.total(self, challenge_index: Size) -> Int { @gauges[challenge_index].total }

// This can be below zero, or over the total.
pub fn Circuit.measure(self, challenge_index: Size) -> Int {
  match @gauges[challenge_index].reading {
    :goal => Int(@is_goal_met(@goals[challenge_index]))
    :wire(signal) => Int(@logic.is_on(signal))
    :count(id) => @counters.value(id)
    :number(id) => @numbers.value(id)
  }
}

// Wakes a challenge once, on the next change of this kind.
pub fn Circuit.wake_on(edit self, cue: Cue, challenge_index: Size) {
  edit goal = @goals[challenge_index]
  if not replace(edit goal.is_waiting[Int(cue)], true) {
    @waiters[goal.rule][Int(cue)].push(u32(challenge_index))
  }
}

// Wakes a challenge on the next frame or jump, even if nothing changes.
pub fn Circuit.wake_next(edit self, challenge_index: Size) { @due_next.push(u32(challenge_index)) }

// Stops a challenge's goal from waking it.
pub fn Circuit.retire(edit self, challenge_index: Size) {
  @goals[challenge_index].is_retired = true
}

pub fn Circuit.run_facts(self, run_index: Size, next_split: Size) -> run.Facts {
  claim @says_of_run(run_index, next_split) == result

  signals = @runs[run_index]
  is_tainted = @tainted_runs.get(run_index)
  is_locked = is_tainted and signals.has_counted_start
  run.Facts {
    is_starting: @logic.is_on(signals.is_starting)
      and @waits.of_run(run_index) == 0
      and not is_locked,
    is_tainted,
    is_paused: @logic.is_on(signals.is_paused),
    is_reset: @logic.is_on(signals.is_reset),
    is_at_next_split: @logic.is_on(signals.splits[next_split]),
  }
}

// Tells the run's counts whether it's running, and wakes it on the next frame.
pub fn Circuit.follow_run(edit self, run_index: Size, is_running: Bool) {
  @upcoming.add(u32(Signal.showing(@runs[run_index].was_running.node(), is_running)))
  @logic.add_notice(notice_for(:run, run_index))
}
