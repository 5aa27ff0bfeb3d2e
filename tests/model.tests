// A cartridge that checks every condition on every frame. It's written from the rules in README.md,
// and uses only the real one's data types.
import ../trophy { Challenge, Event, Progress, Status }
import ./plain { Checker, value_of }

data Attempt { goal: Checker, pause: Checker, reset: Checker, measure: Checker }

data Entry { attempt: Attempt, status: Status = :waiting, progress: Progress }

pub data Model { history: List<List<u8>> = [], entries: List<Entry> }

pub fn Model.new(memory: [u8], challenges: [Challenge]) -> Model {
  var model = Model {
    entries: challenges.map(challenge => Entry {
      attempt: Attempt {
        goal: Checker { condition: challenge.goal },
        pause: Checker { condition: challenge.pause_if },
        reset: Checker { condition: challenge.reset_if },
        measure: Checker { condition: challenge.measure else challenge.goal },
      },
      progress: Progress { done: 0, total: 1 },
    }),
  }

  _ = model.frame(memory)
  model
}

pub fn Model.frame(edit self, memory: [u8]) -> List<Event> {
  @history.push(copy memory)
  var events = List<Event>()
  for index, edit entry in @entries {
    if entry.frame(@history) { events.push(:awarded(index)) }
  }

  events
}

pub fn Model.statuses(self) -> List<Status> { @entries.map(entry => entry.status) }
pub fn Model.progress(self, index: Int) -> Progress { @entries[index].progress }

fn Entry.frame(edit self, history: [List<u8>]) -> Bool {
  is_paused = @attempt.pause.check(history)
  is_reset = @attempt.reset.check(history, is_paused)
  is_met = @attempt.goal.check(history, is_paused)
  @progress = measure(edit @attempt.measure, history, is_paused)

  is_won = @status == :armed and is_met and not is_paused and not is_reset
  if is_won { @status = :awarded }
  if @status == :waiting and not is_met { @status = :armed }
  if @status == :armed and is_met and is_reset { @status = :waiting }

  if is_reset {
    @attempt.clear_counts()
    @progress.done = 0
  }

  if @status == :awarded { @progress.done = @progress.total }
  is_won
}

fn Attempt.clear_counts(edit self) {
  @goal.counts.clear()
  @pause.counts.clear()
  @reset.counts.clear()
  @measure.counts.clear()
}

fn measure(edit checker: Checker, history: [List<u8>], is_paused: Bool) -> Progress {
  holds = checker.check(history, is_paused)
  (done, total) = match checker.condition {
    :minimum(value, number) if number > 0 => (value_of(value, history), number)
    :tally(_, n) | :streak(_, n) if n > 0 => (checker.counts[checker.condition], Int(n))
    else => (Int(holds), 1)
  }

  Progress { done: done.clamp(0, total), total }
}
