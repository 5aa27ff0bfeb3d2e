// Keeps every condition up to date as memory changes, and says which challenges and runs need a
// look.
import bytes { Bytes }
import ../challenge
import ../flags { Flags }
import ../run
import ./clearing
import ./compiler { Meter }
import ./counters { Counters }
import ./fields { Fields }
import ./layout { Echo, Home, Layout }
import ./logic { Logic, Tap }
import ./numbers { Numbers }
import ./program { Program, Scope, Signal, off }
import ./pulse_table { Lookup, PulseTable }
import ./pulses
import ./queue { Queue }
import ./scenes { Scenes }
import ./slot { Slot }
import ./sure_reset { Evidence }
import ./waits { Waits }
import ./wiring { Rule, Wired, WiredRun }

part by_slot, waking

// All the signals here are of wires.
pub type Circuit {
  pub readonly fields: Fields,
  numbers: Numbers,
  pub readonly logic: Logic,
  pub readonly counters: Counters,
  groups: List<Group>,
  pub readonly echoes: List<Echo>,
  upcoming: Queue = Queue.new(),  // The echoes' signals that come on in the next frame.
  sleepy_slots: List<SleepySlot>,

  goals: List<Goal>,
  pulses: PulseTable,
  due_next: List<u32> = [],  // The next frame or jump wakes these challenges, whatever changes.
  gauges: List<Gauge>,
  rules: List<Rule>,
  waiters: List<Waiters>,  // For each rule.
  runs: List<WiredRun>,
  resets: List<Evidence>,  // For each run.

  // A load lost the beginnings of their attempts. Those whose starts have counts are locked, so
  // they can't start, and the others are spliced as they do.
  tainted_runs: Flags,

  doubts: Waits,  // The waits that a load starts, since it has to guess the previous values.
  waits: Waits = Waits {},

  // Those whose facts may have changed in the last frame or jump. After a frame, they're in order.
  pub readonly woken_challenges: List<u32> = [],
  pub readonly woken_runs: List<u32> = [],
}
  claim are_runs_tapped(@runs, @logic) and are_challenges_tapped(@goals, @rules, @logic)
  claim are_waiters_listed(@goals, @waiters)

data Goal {
  signal: Signal,
  if_cleared: Signal,  // It also counts as met while this is on, which is only during a reset.
  pulse: u32? = none,
  rule: u32,
  is_retired: Bool = false,
  is_waiting: [Bool; 3] = [false; 3],
}

// What moves one of the counters' groups. The counts in a `run`'s start are also kept at zero while
// `cleared_by` is on, and while they're in doubt after a load. That isn't in the program, since
// bookmarks depend on its nodes.
data Group { scope: Scope, cleared_by: Signal = off, run: u32? = none }

// Where a challenge's progress is read from.
data Gauge { reading: Reading, total: Int }

type Reading = goal | wire(Signal) | count(u32) | number(u32)

// A challenge is woken when its goal changes, and can ask to be woken by these too.
pub type Cue = pause | reset | sure_reset

type Waiters = [List<u32>; 3]

// What a wire's flip has to be passed on to. A notice is a kind and an id.
type Listener = goal | pulse | echo | scope | run | pause | reset | sure_reset

inline fn notice_for(listener: Listener, id: Int) -> u32 { u32(8 * id + Int(listener)) }

// Returns the circuit, and what each node became.
pub fn Circuit.new(edit wired: Wired, memory: [u8]) -> (Circuit, List<Home>) {
  require memory.size == wired.memory_size

  claim every index in 0..old wired.challenges.size {
    result.0.is_in_play(index) and is_among(result.0.woken_challenges, index)
  }

  claim result.0.holds_nobody_back()

  found = pulses.take_from(edit wired)
  levels = scenes.find(wired, found.pulses)
  var parts = Layout.new(wired.program, wired.roots())
  (cleared_goals, cleared_pulses) = clearing.add_gates(edit wired, found, edit parts)
  var goals = List.filled_by(wired.challenges.size, id => Goal {
    signal: parts.wire_of(wired.challenges[id].goal),
    if_cleared: cleared_goals[id],
    rule: wired.challenges[id].rule,
  })

  gauges = wired.challenges.map(each => gauge_for(each.meter, parts))
  pulse_lookups = PulseTable.new(found, cleared_pulses, wired, parts)
  for id, pulse in found.pulses { goals[pulse.challenge].pulse = u32(id) }
  rules = wired.rules.map(rule => rule.map(signal => parts.wire_of(signal)))
  runs = wired.runs.map(each => each.map(signal => parts.wire_of(signal)))
  resets = sure_reset.for_runs(wired.runs.map(each => each.is_reset), wired.program, parts)
  groups = groups_for(parts.scopes, runs)
  parts.netlist.taps = taps_for(parts, goals, pulse_lookups.lookups, groups, rules, runs)

  doubts = Waits {
    challenges: wired.challenges.map(each => each.doubt),
    runs: runs.map(each => each.doubt),
  }

  sleepy_slots = sleepy_slots_in(levels, wired.program, parts.homes)
  var gates = Logic.new(take parts.netlist)
  var circuit = Circuit {
    fields: Fields.new(memory.size, parts.sources, take parts.questions, levels, edit gates),
    numbers: Numbers.new(parts.definitions, take parts.targets, edit gates),
    logic: gates,
    counters: Counters.new(take parts.plan),
    groups,
    echoes: take parts.echoes,
    sleepy_slots,
    goals,
    pulses: pulse_lookups,
    gauges,
    waiters: List.filled(rules.size, [List<u32>(), List<u32>(), List<u32>()]),
    rules,
    tainted_runs: Flags.new(runs.size),
    runs,
    resets,
    doubts,
  }

  circuit.logic.settle()
  circuit.restart(memory)
  circuit.woken_challenges = List.filled_by(circuit.goals.size, id => u32(id))
  (circuit, take parts.homes)
}

fn gauge_for(meter: Meter?, parts: Layout) -> Gauge {
  Meter { signal, total } = meter else return Gauge { reading: :goal, total: 1 }
  reading: Reading = match parts.homes[signal.node()] {
    :wire(_) => :wire(parts.wire_of(signal))
    :count(id) => :count(id)
    else => :number(parts.number_of(signal))
  }

  Gauge { reading, total }
}

fn groups_for(scopes: [Scope], runs: [WiredRun]) -> List<Group> {
  var starts = Map<Scope, Group>()
  for id, each in runs {
    scope = wiring.scope_of_start(each.was_running)
    starts[scope] = Group { scope, cleared_by: each.is_reset, run: u32(id) }
  }

  scopes.map(scope => starts.get(scope) else Group { scope })
}

fn taps_for(
  parts: Layout,
  goals: [Goal],
  lookups: [Lookup],
  groups: [Group],
  rules: [Rule],
  runs: [WiredRun],
) -> List<Tap> {
  claim every id in 0..runs.size { has_taps_for_run(result, runs[id], id) }
  claim has_taps_for_goals(result, goals) and has_taps_for_rules(result, rules)

  var taps = List<Tap>()
  for id, pulse in lookups {
    add_taps(edit taps, [pulse.rest], :pulse, id)
    if pulse.if_cleared != pulse.rest { add_taps(edit taps, [pulse.if_cleared], :pulse, id) }
  }

  for id, goal in goals {
    if goal.pulse is none { add_taps(edit taps, [goal.signal], :goal, id) }
    add_taps(edit taps, [goal.if_cleared], :goal, id)
  }

  for id, echo in parts.echoes { add_taps(edit taps, [echo.source], :echo, id) }

  for id, group in groups {
    add_taps(edit taps, [group.scope.is_paused, group.scope.is_fresh, group.cleared_by], :scope, id)
  }

  for id, rule in rules {
    add_taps(edit taps, [rule.scope.is_paused], :pause, id)
    add_taps(edit taps, [rule.is_reset], :reset, id)
    add_taps(edit taps, [rule.is_surely_reset], :sure_reset, id)
  }

  for id, each in runs { add_taps(edit taps, each.inputs(), :run, id) }

  taps
}

inline fn add_taps(edit taps: List<Tap>, signals: [Signal], listener: Listener, id: Int) {
  claim (old taps).is_prefix_of(taps)
  claim every signal in signals { has_tap(taps, signal, listener, id) }

  for signal in signals {
    taps.push(Tap { wire: signal.node(), notice: notice_for(listener, id) })
  }
}

// Brings the circuit up to date after a frame of the game.
pub fn Circuit.advance(edit self, memory: [u8]) {
  require memory.size == @fields.memory_size

  claim @has_woken_all_changes(old self) and @has_woken_those_due(old self)
  claim @keeps_taints_of(old self)

  // A run is only left asleep if nobody asked to follow it, and all its facts are as they were.
  claim is_rising(@woken_runs)
  claim every index: Size, split: Size {
    if not is_among(@woken_runs, index) and @says_of_run(index, split) is some(facts) {
      not (old self).will_wake_run(index) and (old self).says_of_run(index, split) == facts
    }
  }

  @logic.mark_heard()
  if @fields.follow_scene(memory, edit @numbers, edit @logic) { @amend_last_frame() }
  @woken_challenges.clear()
  @woken_runs.clear()
  swap(edit @woken_challenges, edit @due_next)
  @logic.next_frame()
  @counters.next_frame()
  @logic.set_each(@upcoming.items(), signal => (signal >> 1, (signal & 1) == 0))
  @upcoming.clear()
  @numbers.next_frame(edit @logic)
  @fields.advance(memory, edit @numbers, edit @logic)
  @numbers.settle(edit @logic)
  if not @logic.is_settled() or not @logic.notices.is_empty() or not @counters.is_settled() {
    @settle(is_played: true)
    @check_pulses()
  }

  prove every id in 0..@runs.size, signal: Signal {
    if is_input(@runs[id], signal) and not is_among(@woken_runs, id) {
      @logic.is_signal_on(signal) == (old @logic).is_signal_on(signal)
    }
  }

  if not @waits.is_empty() { @set_waits(@waits.after(1)) }
  put_in_order(edit @woken_challenges)
  put_in_order(edit @woken_runs)
  for position in 0..@woken_runs.size { @check_taint(@woken_runs[position]) }
}

// Lifts a run's taint if its reset is sure to hold. A reset can become sure while it stays on, so
// until then the run is woken on each of its frames.
inline fn Circuit.check_taint(edit self, id: u32) {
  if not @tainted_runs.get(id) or not @logic.is_on(@runs[id].is_reset) { return }
  if @resets[id].is_sure_to_hold(@logic, @known_frames(id)) {
    @tainted_runs.set(id, false)
  } else {
    @logic.add_notice(notice_for(:run, id))
  }
}

// The frames since a run's previous values were guessed, or its whole doubt if that's fewer.
inline fn Circuit.known_frames(self, run_id: u32) -> u32 {
  @runs[run_id].doubt - @waits.of_run(run_id)
}

// Wakes those that this brings into doubt, or out of it.
fn Circuit.set_waits(edit self, take remaining: Waits) {
  claim @keeps_waiters_of(old self) and @has_woken_doubts_since(old self)
  claim every id in 0..@runs.size {
    is_among(@woken_runs, id)
      or (not is_among(old @woken_runs, id)
        and (@waits.of_run(id) > 0) == ((old @waits).of_run(id) > 0))
  }

  before = replace(edit @waits, remaining)
  if before.is_empty() and @waits.is_empty() { return }
  for id in 0..@goals.size {
    if (before.of_challenge(id) > 0) != (@waits.of_challenge(id) > 0) {
      @woken_challenges.push(u32(id))
    }
  }

  for id in 0..@runs.size {
    if (before.of_run(id) > 0) != (@waits.of_run(id) > 0) { @woken_runs.push(u32(id)) }
  }

  // These may begin to count on the next frame.
  for id, group in @groups {
    if group.run is some(run_id) and @waits.of_run(run_id) > 0 {
      @logic.add_notice(notice_for(:scope, id))
    }
  }
}

// Gives the previous values what they missed while their fields were asleep. Nothing else depended
// on those, so the other notices and the counts can wait for the new frame.
fn Circuit.amend_last_frame(edit self) {
  claim every index: Size { @will_wake_run(index) or not (old self).will_wake_run(index) }

  @numbers.settle(edit @logic)
  @logic.settle()
  for position in 0..@logic.notices.size {
    notice = @logic.notices.items()[position]
    if Listener.all[notice % 8] == :echo { @schedule_echo(notice / 8) }
  }
}

// What a circuit remembers of earlier frames, apart from the counts that fit in two bytes. A field
// that isn't listed hasn't changed, and an echo that isn't is off.
pub data History {
  previous_fields: List<(u32, Int)> = [],
  previous_numbers: List<(u32, Int)> = [],
  echoes_on: List<u32> = [],
  newly_on: List<u32> = [],  // The signals that were off on the frame before.
  other_counts: List<(u32, Int)> = [],
  frames_since_load: u32? = none,  // Earlier versions wrote this in place of the waits.
  tainted_runs: List<u32> = [],
  waits: Waits = Waits {},
  stale: List<Slot> = [],  // Nothing in this circuit depends on these, and they may be wrong.
}

// Bookmarks spell the field by its first name.
pub History is Bytes { tainted_runs as "locked_runs" }

pub fn Circuit.history(self) -> History {
  var echoes_on = List<u32>()
  for id, echo in @echoes {
    if @logic.is_on(Signal.from_node(echo.wire)) { echoes_on.push(u32(id)) }
  }

  History {
    previous_fields: @fields.previous_values(),
    previous_numbers: @numbers.previous_values(),
    echoes_on,
    newly_on: @logic.newly_on(),
    other_counts: @counters.large_counts(),
    tainted_runs: @tainted_runs.differences(Flags.new(@runs.size)),
    waits: @waits,
    stale: @stale_slots(),
  }
}

pub fn Circuit.could_have(self, history: History) -> Bool {
  history.previous_fields.all(((id, value)) => @fields.could_have(id, value))
    and history.previous_numbers.all(((id, value)) => @numbers.could_have_previous(id, value))
    and history.echoes_on.all(id => id < @echoes.size)
    and history.newly_on.all(signal => Signal(signal).node() < @logic.wire_count())
    and history.other_counts.all(((id, value)) => @counters.could_have(id, value))
    and history.tainted_runs.all(id => id < @runs.size)
    and history.waits.is_within(@doubts)
}

pub fn Circuit.zero_counts(self) -> List<u8> { List.filled(@counters.saved_size(), u8(0)) }

// Goes back to an earlier frame. `counts` is what the counters saved.
pub fn Circuit.restore(edit self, memory: [u8], history: History, counts: [u8]) {
  require memory.size == @fields.memory_size
  require @counters.could_have_saved(counts)
  proved require counters.has_no_full_lane(counts)

  claim @has_jumped_from(old self)

  remaining = if history.frames_since_load is some(frames) {
    @doubts.after(frames)
  } else {
    history.waits
  }

  @tainted_runs = Flags.new(@runs.size)
  for id in history.tainted_runs { @tainted_runs.set(id, true) }
  @begin_jump(memory)
  for (id, value) in history.previous_fields { @fields.set_previous(id, value, edit @logic) }
  for (id, value) in history.previous_numbers { @numbers.set(id, value, edit @logic) }
  @numbers.settle(edit @logic)
  @logic.set_each(@echoes, echo => (echo.wire, false))
  for id in history.echoes_on { @logic.set(@echoes[id].wire, true) }
  @counters.load(counts, history.other_counts)
  @settle(is_played: false)

  // Earlier versions let a run's start keep its counts during a reset.
  for id, group in @groups {
    if @logic.is_on(group.cleared_by) { @counters.set_scope(u32(id), true, true) }
  }

  @settle(is_played: false)
  prove @has_woken_all_changes(old self) and @keeps_waiters_of(old self)
  @end_jump(remaining)
  prove @has_jumped_from(old self)

  spec settled = @logic
  for signal in history.newly_on {
    invariant every wire: u32 { @logic.is_high(wire) == settled.is_high(wire) }

    @logic.mark_newly_on(Signal(signal))
  }

  @pulses.notice_all_begun(@logic)
  @check_pulses()
}

// Follows a console that has been switched on, and so really has no history.
pub fn Circuit.restart(edit self, memory: [u8]) {
  require memory.size == @fields.memory_size

  claim @has_jumped_from(old self) and @has_no_tainted_runs()

  @forget_history(memory, Waits {})
  @tainted_runs = Flags.new(@runs.size)
}

// Follows a state whose history is unknown. That it has none is only a guess, so this starts the
// waits and taints the runs.
pub fn Circuit.load(edit self, memory: [u8]) {
  require memory.size == @fields.memory_size

  claim @has_jumped_from(old self) and @has_tainted_all_runs()

  @forget_history(memory, @doubts.after(0))
  @taint_runs()
}

// Jumps to this memory as if nothing had changed, and nothing had been counted.
fn Circuit.forget_history(edit self, memory: [u8], take remaining: Waits) {
  require memory.size == @fields.memory_size

  claim @has_jumped_from(old self)

  @begin_jump(memory)
  spec start = self
  @counters.load(@zero_counts(), [])

  // One previous value can depend on another, so it can take several rounds for all to catch up.
  while @numbers.has_upcoming() {
    @numbers.next_frame(edit @logic)
    @numbers.settle(edit @logic)
  }

  loop {
    invariant @has_woken_challenges_since(start)

    @settle(is_played: false)
    for echo in @echoes { @logic.set(echo.wire, @logic.is_on(echo.first)) }
    if @logic.is_settled() { break }
  }

  prove @has_woken_all_changes(old self) and @keeps_waiters_of(old self)
  @end_jump(remaining)
}

fn Circuit.taint_runs(edit self) {
  claim @has_tainted_all_runs()
  claim every wire: u32 { @logic.is_high(wire) == (old @logic).is_high(wire) }

  for id in 0..@runs.size {
    @tainted_runs.set(id, true)
    @check_taint(u32(id))
  }
}

pub fn Circuit.facts(self, challenge_index: Size) -> challenge.Facts {
  claim @says_of_challenge(challenge_index) == result

  goal = @goals[challenge_index]
  rule = @rules[goal.rule]
  challenge.Facts {
    is_goal_met: @is_goal_met(goal),
    is_paused: @logic.is_on(rule.scope.is_paused),
    is_reset: @logic.is_on(rule.is_reset),
    is_surely_reset: @logic.is_on(rule.is_surely_reset),
    is_in_doubt: @waits.of_challenge(challenge_index) > 0,
  }
}

fn Circuit.is_goal_met(self, goal: Goal) -> Bool {
  @logic.is_on(goal.if_cleared)
    or if goal.pulse is some(id) {
      @pulses.is_met(id, @logic, @counters)
    } else {
      @logic.is_on(goal.signal)
    }
}

pub fn Circuit.is_reset(self, challenge_index: Size) -> Bool {
  @logic.is_on(@rules[@goals[challenge_index].rule].is_reset)
}

pub fn Circuit.total(self, challenge_index: Size) -> Int { @gauges[challenge_index].total }

// This can be below zero, or over the total.
pub fn Circuit.measure(self, challenge_index: Size) -> Int {
  match @gauges[challenge_index].reading {
    :goal => Int(@is_goal_met(@goals[challenge_index]))
    :wire(signal) => Int(@logic.is_on(signal))
    :count(id) => @counters.value(id)
    :number(id) => @numbers.value(id)
  }
}

// Wakes a challenge once, on the next change of this kind.
pub fn Circuit.wake_on(edit self, cue: Cue, challenge_index: Size) {
  edit goal = @goals[challenge_index]
  if not replace(edit goal.is_waiting[Int(cue)], true) {
    @waiters[goal.rule][Int(cue)].push(u32(challenge_index))
  }
}

// Wakes a challenge on the next frame or jump, even if nothing changes.
pub fn Circuit.wake_next(edit self, challenge_index: Size) { @due_next.push(u32(challenge_index)) }

// Stops a challenge's goal from waking it.
pub fn Circuit.retire(edit self, challenge_index: Size) {
  @goals[challenge_index].is_retired = true
}

pub fn Circuit.run_facts(self, run_index: Size, next_split: Size) -> run.Facts {
  claim @says_of_run(run_index, next_split) == result

  signals = @runs[run_index]
  is_tainted = @tainted_runs.get(run_index)
  is_locked = is_tainted and signals.has_counted_start
  run.Facts {
    is_starting: @logic.is_on(signals.is_starting)
      and @waits.of_run(run_index) == 0
      and not is_locked,
    is_tainted,
    is_paused: @logic.is_on(signals.is_paused),
    is_reset: @logic.is_on(signals.is_reset),
    is_at_next_split: @logic.is_on(signals.splits[next_split]),
  }
}

// Tells the run's counts whether it's running, and wakes it on the next frame.
pub fn Circuit.follow_run(edit self, run_index: Size, is_running: Bool) {
  @upcoming.add(u32(@runs[run_index].was_running) + u32(Int(not is_running)))
  @logic.add_notice(notice_for(:run, run_index))
}

// Those that are woken stay so, in case one jump follows another before they're looked at.
fn Circuit.begin_jump(edit self, memory: [u8]) {
  claim every wire: u32 { @logic.was_heard_high(wire) == (old @logic).is_high(wire) }

  @logic.mark_heard()
  @logic.next_frame()
  @fields.jump(memory, edit @numbers, edit @logic)
  @numbers.settle(edit @logic)
}

fn Circuit.end_jump(edit self, take remaining: Waits) {
  claim @keeps_waiters_of(old self) and @has_woken_doubts_since(old self)
  claim @has_woken_those_due(old self)
  claim every rule in 0..@rules.size {
    @has_no_waiters(:pause, rule) and @has_no_waiters(:reset, rule)
  }

  claim every wire: u32 { @logic.is_high(wire) == (old @logic).is_high(wire) }

  @logic.next_frame()
  @pulses.clear_pending()
  @numbers.reschedule()
  @upcoming.clear()
  for id in 0..@echoes.size { @schedule_echo(id) }
  for id in 0..@groups.size { @logic.add_notice(notice_for(:scope, id)) }

  // An award that a pause or a reset was holding back doesn't survive a jump.
  for id in 0..@rules.size {
    invariant @keeps_waiters_of(old self)

    @wake_waiters(:pause, u32(id))
    @wake_waiters(:reset, u32(id))
  }

  @set_waits(remaining)
  @woken_challenges.append(@due_next.take())
  put_in_order(edit @woken_challenges)
  @woken_runs.clear()
}

// Gates feed counts, and counts feed gates. Nothing is counted on a frame that the game hasn't
// played.
fn Circuit.settle(edit self, is_played: Bool) {
  claim @logic.is_settled() and @logic.notices.is_empty()
  claim @has_woken_runs_since(old self) and @has_woken_challenges_since(old self)

  loop {
    @logic.settle()
    @pass_notices_on(is_played)
    @counters.settle(edit @logic)
    if @logic.is_settled() { break }
  }
}

fn Circuit.check_pulses(edit self) {
  claim @keeps_waiters_of(old self)

  for id in @pulses.pending.items() {
    index = @pulses.lookups[id].challenge
    if @pulses.is_met(id, @logic, @counters) and not @goals[index].is_retired {
      @woken_challenges.push(index)
      @due_next.push(index)  // Its goal will be unmet again.
    }
  }

  @pulses.clear_pending()
}

inline fn Circuit.pass_notices_on(edit self, is_played: Bool) {
  proved require @logic.is_settled()

  claim @has_woken_runs_since(old self) and @logic.notices.is_empty()
  claim @has_woken_challenges_since(old self)

  for position in 0..@logic.notices.size {
    invariant @keeps_waiters_of(old self)
    invariant every done in 0..position { @has_acted_on(@logic.notices.item(done)) }

    notice = @logic.notices.items()[position]
    id = notice / 8
    match Listener.all[notice % 8] {
      :goal => if not @goals[id].is_retired { @woken_challenges.push(id) }
      :pulse => @pulses.notice(id, @logic)
      :echo => @schedule_echo(id)
      :scope => if is_played { @follow_scope(id) }
      :run => @woken_runs.push(id)
      :pause => @wake_waiters(:pause, id)
      :reset => @wake_waiters(:reset, id)
      :sure_reset => @wake_waiters(:sure_reset, id)
    }
  }

  @logic.clear_notices()
}

inline fn Circuit.follow_scope(edit self, id: u32) {
  Group { scope, cleared_by, run: owner } = @groups[id]

  // `known_frames` doesn't include this frame yet.
  is_at_zero = @logic.is_on(cleared_by)
    or (owner is some(run_id) and Int(@known_frames(run_id)) + 1 < @runs[run_id].counting_doubt)
  @counters.set_scope(
    id,
    is_at_zero or @logic.is_on(scope.is_paused),
    is_at_zero or @logic.is_on(scope.is_fresh),
  )
}

inline fn Circuit.schedule_echo(edit self, id: Int) {
  Echo { wire, source, .. } = @echoes[id]
  @upcoming.add(2 * wire + u32(Int(not @logic.is_on(source))))
}

inline fn Circuit.wake_waiters(edit self, cue: Cue, rule: u32) {
  claim @keeps_waiters_of(old self) and @has_no_waiters(cue, rule)
  claim every other: u32, kind: Cue {
    if (old self).has_no_waiters(kind, other) { @has_no_waiters(kind, other) }
  }

  edit waiting = @waiters[rule][Int(cue)]
  for at, id in waiting {
    invariant every done in waiting[..at] {
      done < @goals.size and not @goals[done].is_waiting[Int(cue)]
    }

    @goals[id].is_waiting[Int(cue)] = false
    @woken_challenges.push(id)
  }

  waiting.clear()
}

inline fn put_in_order(edit ids: List<u32>) {
  claim is_rising(ids)
  claim every id: Int { is_among(ids, id) == is_among(old ids, id) }

  if ids.size > 1 {
    ids.sort_by_int(id => id)
    ids.dedup()
  }
}
