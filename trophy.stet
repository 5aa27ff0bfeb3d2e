// A cartridge that watches a console's memory, awards challenges and times runs.

pub module

import ./bookmark { Bookmark }
import ./challenge { Facts, status_after }
import ./condition { Field }
import ./engine/circuit { Circuit }
import ./engine/compiler { Fault, Meter }
import ./engine/program { Signal }
import ./engine/graph { Graph }
import ./engine/wiring { Wiring }
import ./run

pub type Challenge = challenge.Challenge
pub type Status = challenge.Status
pub type Run = run.Run
pub type Split = run.Split
pub type Timer = run.Timer
pub type Phase = run.Phase

// A challenge or a run is named by its position in the list that the cartridge was given.
pub type Event =
  | awarded(Size)
  | started(Size)
  | split(SplitTime)
  | finished(SplitTime)  // The last split, which isn't also reported as a `split`.
  | abandoned(Size)

pub data SplitTime { run: Size, split: Size, frames: Size, is_spliced: Bool }

pub data Progress { done: Int, total: Int }

// With `history_lost`, the bookmark didn't fit, and the state was loaded without it.
pub type Resumption = resumed | history_lost

// Says which challenge or run couldn't be compiled, and why.
pub type Problem = outside_memory(Text, Field) | too_large(Text)

Problem is Shown {
  fn text(self) -> Text {
    match self {
      :outside_memory(title, field) =>
        "\"{title}\" reads past the end of memory, from address 0x{field.address.hex(4)}"
      :too_large(title) => "\"{title}\" has arithmetic that could overflow 64 bits"
    }
  }
}

// It can't be copied, since going back to a copy would give its later awards again. Use `bookmark`.
pub unique type Cartridge {
  pub readonly memory_size: Size,
  pub readonly statuses: List<Status>,
  pub readonly timers: List<Timer>,
  meters: List<Meter>,
  has_counts: List<Bool>,  // For each challenge.
  tracks: List<Track>,
  circuit: Circuit,
  fingerprint: u64,

  // Each challenge and then each run has an output node, and they follow each other from this one.
  first_output: Size,
}
  // Nobody loses an award.
  claim every pub method { keeps_awards(old @statuses, @statuses) }

spec fn keeps_awards(before: [Status], after: [Status]) -> Bool {
  after.size == before.size and every i in 0..before.size {
    if before[i] == :awarded { after[i] == :awarded }
  }
}

spec fn same_awards(before: [Status], after: [Status]) -> Bool {
  after.size == before.size
    and every i in 0..before.size { (after[i] == :awarded) == (before[i] == :awarded) }
}

// What the cartridge needs to know about a run, beside its timer.
data Track { split_count: Size, was_running: Signal }

// Compiles the conditions, and attaches to a console that has just been switched on.
pub fn Cartridge.new(memory: [u8], challenges: [Challenge], runs: [Run] = []) -> Cartridge
    fails Problem {
  claim if succeeds {
    result.statuses.size == challenges.size and not result.statuses.has(:awarded)
  }

  var wires = Wiring.new(memory.size, challenges.size)
  wired = List.filled_by(challenges.size, index => {
    wires.challenge(challenges, index) catch fault {
      fail problem_with(challenges[index].title, fault)
    }
  })

  wired_runs = runs.map(each => {
    wires.run(each) catch fault { fail problem_with(each.title, fault) }
  })

  first_output = wires.compiler.program.nodes.size
  for each in wired {
    rule = wires.rules[each.rule]
    wires.compiler.output([each.goal, rule.scope.is_paused, rule.is_reset, rule.is_surely_reset])
  }

  for each in wired_runs { wires.compiler.output(each.inputs) }

  var cartridge = Cartridge {
    memory_size: memory.size,
    statuses: List.filled(challenges.size, Status.waiting),
    timers: List.filled(runs.size, Timer {}),
    meters: wired.map(each => each.meter),
    has_counts: wires.has_counts,
    tracks: List.filled_by(runs.size, index => Track {
      split_count: runs[index].splits.size,
      was_running: wired_runs[index].was_running,
    }),
    circuit: Circuit.new(Graph.new(wires.compiler.program), memory),
    fingerprint: bookmark.fingerprint(wires.compiler.program),
    first_output,
  }

  cartridge.rearm(List.filled(challenges.size, false))
  cartridge
}

// Call this after each frame of the game. It returns the awards, and then the runs' events, each in
// the order of their list.
pub fn Cartridge.frame(edit self, memory: [u8]) -> List<Event> {
  require memory.size == @memory_size

  // Each new award is reported once, and no other is.
  claim every i in 0..@statuses.size {
    result.count(event => event == :awarded(i))
      == Int(@statuses[i] == :awarded and old @statuses[i] != :awarded)
  }

  @circuit.advance(memory)
  var events = List<Event>()
  for position in 0..@circuit.woken.size {
    invariant keeps_awards(old @statuses, @statuses)

    index = @circuit.woken[position] - @first_output
    if index < @statuses.size {
      if @update_challenge(index) { events.push(:awarded(index)) }
    } else if @update_run(index - @statuses.size) is some(event) {
      events.push(event)
    }
  }

  events
}

// Call this when the console has been switched off and on. Only the awards are kept.
pub fn Cartridge.restart(edit self, memory: [u8]) {
  require memory.size == @memory_size

  claim same_awards(old @statuses, @statuses)

  @circuit.restart(memory)
  @timers.fill(Timer {})
  @rearm(List.filled(@statuses.size, false))
}

// Call this when the console saves a state after a frame, and keep the bytes with it. They hold the
// counts, the previous values and the timers.
pub fn Cartridge.bookmark(self) -> List<u8> {
  // Someone who doesn't have an award mustn't get it from the counts that won it.
  is_locked = List.filled_by(@statuses.size, index => {
    @has_counts[index] and @statuses[index] is :locked | :awarded
  })

  Bookmark { snapshot: @circuit.snapshot(), is_locked, timers: @timers }.encode(@fingerprint)
}

// Call this when the console has loaded a state, with the bookmark that was saved beside it. If
// that's damaged, or is from another state or other conditions, this does what `load` does.
pub fn Cartridge.resume(edit self, memory: [u8], saved: [u8]) -> Resumption {
  require memory.size == @memory_size

  claim same_awards(old @statuses, @statuses)

  if bookmark.decode(saved, @fingerprint) is some(mark)
      and @fits(mark)
      and @circuit.restore(memory, mark.snapshot) {
    @timers = mark.timers.map(timer => Timer {
      ..timer,
      is_spliced: timer.is_spliced or timer.phase == :running,
    })

    @rearm(mark.is_locked)
    return :resumed
  }

  @load(memory)
  :history_lost
}

// Call this when the console has loaded a state that has no bookmark. Every run is dropped, and
// each challenge that has a count is locked until its next reset.
pub fn Cartridge.load(edit self, memory: [u8]) {
  require memory.size == @memory_size

  claim same_awards(old @statuses, @statuses)

  @circuit.restart(memory)
  @timers.fill(Timer {})
  @rearm(@has_counts)
}

// How far the current attempt has come. An awarded challenge stays complete.
pub fn Cartridge.progress(self, challenge_index: Size) -> Progress {
  require challenge_index < @statuses.size

  Meter { signal, total } = @meters[challenge_index]
  if @statuses[challenge_index] == :awarded { return Progress { done: total, total } }
  if @statuses[challenge_index] == :locked { return Progress { done: 0, total } }

  // The circuit only clears counts as the next frame begins.
  is_reset = @circuit.input_is_on(@first_output + challenge_index, wiring.reset_input)
  Progress { done: if is_reset { 0 } else { @circuit.measure(signal).clamp(0, total) }, total }
}

// Records an award from an earlier session, so that it isn't given again.
pub fn Cartridge.mark_awarded(edit self, challenge_index: Size) {
  require challenge_index < @statuses.size

  @statuses[challenge_index] = :awarded
}

fn Cartridge.fits(self, mark: Bookmark) -> Bool {
  if mark.is_locked.size != @statuses.size or mark.timers.size != @timers.size { return false }
  for index, timer in mark.timers {
    if not timer.is_possible(@tracks[index].split_count) { return false }
  }

  true
}

// Follows a jump in the game. No challenge is armed until its goal has been seen to be unmet, so
// this can't award one.
fn Cartridge.rearm(edit self, is_locked: [Bool]) {
  claim same_awards(old @statuses, @statuses)

  for index in 0..@statuses.size {
    if @statuses[index] != :awarded {
      @statuses[index] = if is_locked[index] { :locked } else { :waiting }
    }

    _ = @update_challenge(index)
  }

  for index in 0..@timers.size { @follow_run(index) }
}

// Returns true if this awarded the challenge.
fn Cartridge.update_challenge(edit self, index: Size) -> Bool {
  claim result == (@statuses[index] == :awarded and old @statuses[index] != :awarded)
  claim if result { old @statuses[index] == :armed }
  claim keeps_awards(old @statuses, @statuses)
  claim every i in 0..@statuses.size { i == index or @statuses[i] == old @statuses[i] }

  // A reset or a pause beats a success.
  claim if result {
    not (old @circuit).input_is_on(@first_output + index, wiring.reset_input)
      and not (old @circuit).input_is_on(@first_output + index, wiring.pause_input)
  }

  node = @first_output + index
  facts = Facts {
    is_goal_met: @circuit.input_is_on(node, wiring.goal_input),
    is_paused: @circuit.input_is_on(node, wiring.pause_input),
    is_reset: @circuit.input_is_on(node, wiring.reset_input),
    is_surely_reset: @circuit.input_is_on(node, wiring.unlock_input),
  }

  before = @statuses[index]
  after = status_after(before, facts)
  @statuses[index] = after

  is_held_back = after == :armed and facts.is_goal_met
  @circuit.listen(node, wiring.goal_input, after is :waiting | :armed)
  @circuit.listen(node, wiring.pause_input, is_held_back)
  @circuit.listen(node, wiring.reset_input, is_held_back)
  @circuit.listen(node, wiring.unlock_input, after == :locked)
  after == :awarded and before != :awarded
}

fn Cartridge.update_run(edit self, index: Size) -> Event? {
  node = @run_output(index)
  edit timer = @timers[index]
  split = if timer.phase == :running { timer.splits.size } else { 0 }
  facts = run.Facts {
    is_starting: @circuit.input_is_on(node, wiring.start_input),
    is_paused: @circuit.input_is_on(node, wiring.pause_input),
    is_reset: @circuit.input_is_on(node, wiring.reset_input),
    is_at_next_split: @circuit.input_is_on(node, wiring.first_split_input + split),
  }

  change = run.tick(edit timer, facts, @tracks[index].split_count)
  time = SplitTime { run: index, split, frames: timer.frames, is_spliced: timer.is_spliced }
  if change is not none {
    @follow_run(index)
  } else if timer.phase == :running {
    @circuit.wake_next_frame(node)
  }

  match try change {
    :started => :started(index)
    :split => :split(time)
    :finished => :finished(time)
    :abandoned => :abandoned(index)
  }
}

// A timer that's running is woken on every frame, and any other only by its start.
fn Cartridge.follow_run(edit self, index: Size) {
  node = @run_output(index)
  is_running = @timers[index].phase == :running
  @circuit.listen_to_all(node, false)
  if is_running {
    @circuit.wake_next_frame(node)
  } else {
    @circuit.listen(node, wiring.start_input, true)
  }

  @circuit.set_next(@tracks[index].was_running.node(), Int(is_running))
}

fn Cartridge.run_output(self, index: Size) -> Size { @first_output + @statuses.size + index }

fn problem_with(title: Str, fault: Fault) -> Problem {
  match fault {
    :outside_memory(field) => :outside_memory(title, field)
    :too_large => :too_large(title)
  }
}
