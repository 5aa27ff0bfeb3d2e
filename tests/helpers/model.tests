// A cartridge that checks every condition on every frame. It's written from the rules in README.md,
// and uses only the real one's data types.
import ../../condition { Condition, Value }
import ../../trophy { Challenge, Event, Progress, Run, SplitTime, Status, Timer }
import ./plain { Checker, value_of }

data Attempt { goal: Checker, pause: Checker, reset: Checker, measure: Checker }

data Entry {
  attempt: Attempt,
  is_retroactive: Bool,
  status: Status = :waiting,
  is_met: Bool = false,
  is_reset: Bool = false,
  is_surely_reset: Bool = false,
  is_before_first_attempt: Bool = false,
  doubt: Int = 0,  // It can't be armed or unlocked on this many frames at the start of the history.
  progress: Progress,
}

data Race {
  start: Checker,
  pause: Checker,
  reset: Checker,
  splits: List<Checker>,
  timer: Timer = Timer {},
  doubt: Int = 0,
  counting_doubt: Int = 0,  // Its start counts nothing on this many frames of the history.
  is_locked: Bool = false,
  is_tainted: Bool = false,
}

pub data Model { history: List<List<u8>> = [], entries: List<Entry>, races: List<Race> }

pub fn Model.new(memory: [u8], challenges: [Challenge], runs: [Run]) -> Model {
  var model = blank(challenges, runs)
  _ = model.frame(memory)
  model.arm_retroactive()
  model
}

pub fn Model.restart(edit self, memory: [u8], challenges: [Challenge], runs: [Run]) {
  @keep_only_awards(challenges, runs)
  _ = @frame(memory)
  @arm_retroactive()
}

pub fn Model.load(edit self, memory: [u8], challenges: [Challenge], runs: [Run]) {
  @keep_only_awards(challenges, runs)
  for edit entry in @entries {
    if entry.status != :awarded and entry.attempt.has_counts() { entry.status = :locked }
    entry.doubt = entry.attempt.doubt()
  }

  for edit race in @races {
    race.doubt =
      deepest(([race.start, race.pause, race.reset] + race.splits).map(each => each.condition))
    race.counting_doubt = deepest(counts_in(race.start.condition))
    race.is_locked = counts_anything(race.start.condition)
    race.is_tainted = true
  }

  _ = @frame(memory)
}

fn Model.keep_only_awards(edit self, challenges: [Challenge], runs: [Run]) {
  before = replace(edit self, blank(challenges, runs))
  for index, edit entry in @entries {
    if before.entries[index].status == :awarded { entry.status = :awarded }
  }
}

fn Model.arm_retroactive(edit self) {
  for edit entry in @entries {
    if entry.is_retroactive and entry.status != :awarded { entry.status = :armed }
    entry.is_before_first_attempt = entry.is_retroactive and entry.is_reset
  }
}

// Goes back to an earlier copy of a model, and keeps only its own awards.
pub fn Model.resume(edit self, saved: Model) {
  before = replace(edit self, saved)
  for edit race in @races {
    if race.timer.phase == :running or race.timer.frames != 0 { race.timer.is_spliced = true }
  }

  for index, edit entry in @entries {
    entry.is_before_first_attempt = false
    is_known = @history.size > entry.doubt
    if before.entries[index].status == :awarded {
      entry.status = :awarded
    } else if entry.status == :awarded
        and entry.attempt.has_counts()
        and not entry.is_surely_reset {
      entry.status = :locked
    } else if entry.status != :locked {
      entry.status = if entry.is_met or not is_known { :waiting } else { :armed }
    }
  }
}

pub fn Model.mark_awarded(edit self, index: Int) { @entries[index].status = :awarded }

fn blank(challenges: [Challenge], runs: [Run]) -> Model {
  Model {
    entries: challenges.map(challenge => Entry {
      attempt: Attempt {
        goal: Checker { condition: challenge.goal },
        pause: Checker { condition: challenge.pause_if },
        reset: Checker { condition: challenge.reset_if },
        measure: Checker { condition: challenge.measure else challenge.goal },
      },
      is_retroactive: challenge.is_retroactive,
      progress: Progress { done: 0, total: 1 },
    }),
    races: runs.map(run => Race {
      start: Checker { condition: run.start_if.begins() },
      pause: Checker { condition: run.pause_if },
      reset: Checker { condition: run.reset_if },
      splits: run.splits.map(split => Checker { condition: split.reached_if }),
    }),
  }
}

pub fn Model.frame(edit self, memory: [u8]) -> List<Event> {
  @history.push(copy memory)
  var events = List<Event>()
  for index, edit entry in @entries {
    if entry.frame(@history) { events.push(:awarded(index)) }
  }

  for index, edit race in @races {
    if race.frame(index, @history) is some(event) { events.push(event) }
  }

  events
}

pub fn Model.statuses(self) -> List<Status> { @entries.map(entry => entry.status) }
pub fn Model.timers(self) -> List<Timer> { @races.map(race => race.timer) }
pub fn Model.memory(self) -> List<u8> { @history[@history.size - 1] }

pub fn Model.progress(self, index: Int) -> Progress {
  Entry { status, progress, .. } = @entries[index]
  match status {
    :locked => Progress { ..progress, done: 0 }
    :awarded => Progress { ..progress, done: progress.total }
    :waiting | :armed => progress
  }
}

fn Entry.frame(edit self, history: [List<u8>]) -> Bool {
  is_paused = @attempt.pause.check(history)
  is_reset = @attempt.reset.check(history, is_paused)
  is_met = @attempt.goal.check(history, is_paused)
    or (is_reset and holds_at_zero(@attempt.goal.condition, @attempt.goal))
  was_met = replace(edit @is_met, is_met)
  @is_reset = is_reset
  if not is_reset { @is_before_first_attempt = false }
  @progress = measure(edit @attempt.measure, history, is_paused)
  is_known = history.size > @doubt
  @is_surely_reset =
    is_known and answer_without_counts(@attempt.reset.condition, @attempt.reset) == true

  if @status == :locked and @is_surely_reset { @status = :waiting }
  is_won = @status == :armed and is_met and not is_paused and not is_reset
  if is_won { @status = :awarded }
  if @status == :waiting and is_known and not is_met { @status = :armed }
  was_done_before = (@is_retroactive and was_met) or @is_before_first_attempt
  if @status == :armed and is_met and is_reset and not was_done_before { @status = :waiting }

  if is_reset {
    @attempt.clear_counts()
    @progress.done = 0
  }

  is_won
}

// What a condition that has just been checked would say if all its counts were zero. A beginning
// can be compared with the last frame, or with this one, as it will be once the counts are cleared.
fn holds_at_zero(condition: Condition, checker: Checker) -> Bool {
  match condition {
    :equal(_, _) | :minimum(_, _) => checker.answers[condition]
    :opposite(inner) => not holds_at_zero(inner, checker)
    :conjunction(parts) => parts.all(part => holds_at_zero(part, checker))
    :beginning(inner) =>
      holds_at_zero(inner, checker) and (checker.answers[condition] or not checker.answers[inner])
    :tally(_, frames) | :streak(_, frames) => frames == 0
  }
}

fn Attempt.has_counts(self) -> Bool {
  [@goal.condition, @pause.condition, @reset.condition].any(counts_anything)
}

fn Attempt.doubt(self) -> Int {
  frames = deepest([@goal.condition, @pause.condition, @reset.condition])
  is_harmless = not wrong_guesses(@reset.condition).has(true)
    and (needs_a_beginning(@goal.condition) or not wrong_guesses(@goal.condition).has(false))
  if frames == 1 and is_harmless { 0 } else { frames }
}

// How far back the conditions look.
fn deepest(conditions: [Condition]) -> Int {
  depths = conditions.map(condition => match condition {
    :equal(value, _) | :minimum(value, _) => age(value)
    :conjunction(parts) => deepest(parts)
    :beginning(inner) => 1 + deepest([inner])
    :opposite(inner) | :tally(inner, _) | :streak(inner, _) => deepest([inner])
  })

  depths.max() else 0
}

fn age(value: Value) -> Int {
  match value {
    :field(_) => 0
    :earlier(a) => 1 + age(a)
    :product(a, _) => age(a)
    :sum(a, b) | :difference(a, b) => max(age(a), age(b))
  }
}

// The answers that a load might give on its own frame, only because it takes nothing to have
// changed.
fn wrong_guesses(condition: Condition) -> List<Bool> {
  match condition {
    :equal(value, number) | :minimum(value, number) => match value {
      :difference(a, _) if value == a.change() => [
        number == 0 or (number < 0 and condition is :minimum(_, _)),
      ]
      else => if age(value) == 0 { [] } else { [false, true] }
    }
    :opposite(inner) => wrong_guesses(inner).map(answer => not answer)
    :conjunction(parts) => parts.flat_map(wrong_guesses)
    :beginning(_) => [false]
    :tally(_, _) | :streak(_, _) => []
  }
}

fn needs_a_beginning(condition: Condition) -> Bool {
  match condition {
    :conjunction(parts) => parts.any(needs_a_beginning)
    else => condition is :beginning(_)
  }
}

fn Attempt.clear_counts(edit self) {
  @goal.counts.clear()
  @pause.counts.clear()
  @reset.counts.clear()
  @measure.counts.clear()
}

fn counts_anything(condition: Condition) -> Bool {
  "{condition}".contains("tally") or "{condition}".contains("streak")
}

// Logic with three values, in which every count is unknown.
fn answer_without_counts(condition: Condition, checker: Checker) -> Bool? {
  match condition {
    :opposite(inner) => not try answer_without_counts(inner, checker)
    :conjunction(parts) => answer_of_all(parts.map(part => answer_without_counts(part, checker)))
    else => if counts_anything(condition) { none } else { checker.answers[condition] }
  }
}

fn answer_of_all(answers: [Bool?]) -> Bool? {
  if answers.has(false) { false } else if answers.has(none) { none } else { true }
}

// The same, but all that came before the last few frames is unknown too.
fn sure_answer(condition: Condition, checker: Checker, frames: Int) -> Bool? {
  match condition {
    :opposite(inner) => not try sure_answer(inner, checker, frames)
    :conjunction(parts) => answer_of_all(parts.map(part => sure_answer(part, checker, frames)))
    :beginning(inner) if sure_answer(inner, checker, frames) == false => false
    else => if is_known(condition, frames) { checker.answers[condition] } else { none }
  }
}

// Whether a condition reads no count, and no more than this many frames.
fn is_known(condition: Condition, frames: Int) -> Bool {
  if fixed_answer(condition) is not none { return frames > 0 }
  match condition {
    :equal(value, _) | :minimum(value, _) => age(value) < frames
    :opposite(inner) => is_known(inner, frames)
    :conjunction(parts) => parts.all(part => is_known(part, frames))
    :beginning(inner) => is_known(inner, frames - 1)
    :tally(_, _) | :streak(_, _) => false
  }
}

// The answer of a condition such as `always()`, which needn't read anything.
fn fixed_answer(condition: Condition) -> Bool? {
  match condition {
    :opposite(inner) => not try fixed_answer(inner)
    :conjunction(parts) => answer_of_all(parts.map(fixed_answer))
    :beginning(inner) if fixed_answer(inner) == false => false
    :tally(_, 0) | :streak(_, 0) => true
    else => none
  }
}

fn counts_in(condition: Condition) -> List<Condition> {
  match condition {
    :equal(_, _) | :minimum(_, _) => []
    :opposite(inner) | :beginning(inner) => counts_in(inner)
    :conjunction(parts) => parts.flat_map(counts_in)
    :tally(_, _) | :streak(_, _) => [condition]
  }
}

fn measure(edit checker: Checker, history: [List<u8>], is_paused: Bool) -> Progress {
  holds = checker.check(history, is_paused)
  (done, total) = match checker.condition {
    :minimum(value, number) if number > 0 => (value_of(value, history), number)
    :tally(_, n) | :streak(_, n) if n > 0 => (checker.counts[checker.condition], Int(n))
    else => (Int(holds), 1)
  }

  Progress { done: done.clamp(0, total), total }
}

fn Race.frame(edit self, run: Size, history: [List<u8>]) -> Event? {
  is_running = @timer.phase == :running
  if not is_running {
    @pause.counts.clear()
    @reset.counts.clear()
    for edit split in @splits { split.counts.clear() }
  }

  is_paused = @pause.check(history, not is_running)
  is_reset = @reset.check(history, is_paused or not is_running)
  if sure_answer(@reset.condition, @reset, history.size) == true {
    (@is_locked, @is_tainted) = (false, false)
  }

  is_at_zero = is_running or is_reset or history.size <= @counting_doubt
  if is_at_zero { @start.counts.clear() }
  is_starting = @start.check(history, is_at_zero) and history.size > @doubt and not @is_locked
  var reached = List<Bool>()
  for edit split in @splits {
    reached.push(split.check(history, is_paused or not is_running))
  }

  if not is_running and is_starting and not is_reset {
    @timer = Timer { phase: :running, is_spliced: @is_tainted }
    return :started(run)
  }

  if is_running and is_reset {
    @timer.phase = :idle
    return :abandoned(run)
  }

  if not is_running or is_paused { return none }
  @timer.frames += 1
  time = SplitTime {
    run,
    split: @timer.splits.size,
    frames: @timer.frames,
    is_spliced: @timer.is_spliced,
  }

  if not reached[time.split] { return none }
  @timer.splits.push(time.frames)
  if @timer.splits.size == @splits.size { @timer.phase = :finished }
  if @timer.phase == :finished { :finished(time) } else { :split(time) }
}
