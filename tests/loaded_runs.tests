// What a loaded state does to a run: its taint, its lock and its spliced times.
import ../coin_hop { autopilot, is_in }
import ../condition { all_of, always, any_of, at_no_time, byte }
import ../console { Machine, start_button }
import ../trophy { Cartridge, Event, Run, Split, SplitTime, Timer }
import ./helpers/earlier
import ./helpers/story { dash, dash_from, dash_once, is_set, memory, play, switched_on, three }

const unspliced = "start 0 on 1, finish 0 in 1 on 2"
const spliced = "start 0 on 1, finish 0 in 1 spliced on 2"

fn after_load(run: Run, loaded: Str) -> Cartridge {
  var cartridge = switched_on([], [run])
  cartridge.load(memory(loaded))
  cartridge
}

fn story_after_load(run: Run, loaded: Str, frames: Str) -> Text {
  var cartridge = after_load(run, loaded)
  play(edit cartridge, frames)
}

fn autoplay(edit machine: Machine, edit cartridge: Cartridge, frames: Int) -> List<Event> {
  rom = coin_hop.rom()
  var events = List<Event>()
  for _ in 0..frames {
    machine.play_frame(rom, autopilot(machine))
    events.append(cartridge.frame(machine.memory))
  }

  events
}

fn finish(frames: Size, is_spliced: Bool) -> Event {
  :finished(SplitTime { run: 0, split: 0, frames, is_spliced })
}

test "a paused state near the end of Coin Hop only gives a spliced time to a plain start" {
  run = Run {
    title: "Any%",
    start_if: is_in(:playing),
    splits: [Split { title: "Won", reached_if: is_in(:won) }],
    pause_if: is_in(:paused),
    reset_if: is_in(:title),
  }

  var machine = Machine.new()
  var honest = Cartridge.new(machine.memory, [], [run])
  var other = Cartridge.new(machine.memory, [], [run])
  expect autoplay(edit machine, edit honest, 850) == [:started(0)]
  machine.play_frame(coin_hop.rom(), start_button)
  expect honest.frame(machine.memory) == []

  var paused = copy machine
  other.load(paused.memory)
  expect autoplay(edit machine, edit honest, 53) == [finish(901, false)]
  expect autoplay(edit paused, edit other, 53) == [:started(0), finish(51, true)]
}

test "a state near the end of Coin Hop gives no time to a start that has a count" {
  run = Run {
    title: "Any%",
    start_if: is_in(:playing).once(),
    splits: [Split { title: "Won", reached_if: is_in(:won) }],
    reset_if: is_in(:title),
  }

  rom = coin_hop.rom()
  var machine = Machine.new(), cartridge = Cartridge.new(machine.memory, [], [run])
  var memories = List<List<u8>>(), events = List<(Int, Event)>()
  for frame in 0..=900 {
    machine.play_frame(rom, autopilot(machine))
    memories.push(copy machine.memory[..])
    for event in cartridge.frame(machine.memory) { events.push((frame, event)) }
  }

  time = SplitTime { run: 0, split: 0, frames: 900, is_spliced: false }
  expect events == [(0, :started(0)), (900, :finished(time))]
  cartridge.load(memories[849])
  for frame in 850..=900 { expect cartridge.frame(memories[frame]) == [] }
  expect cartridge.timers == [Timer {}]
}

test "after a load, each start is spliced until a reset" {
  var cartridge = after_load(dash(), "000")
  expect play(edit cartridge, "100 101") == spliced
  expect play(edit cartridge, "000") == "" and play(edit cartridge, "100 101") == spliced
  expect play(edit cartridge, "010") == "" and play(edit cartridge, "100 101") == unspliced
}

test "starts aren't spliced if the loaded state meets the reset, or after a restart" {
  var on_title = after_load(dash(), "010"), restarted = after_load(dash(), "000")
  restarted.restart(memory("000"))
  expect play(edit on_title, "100 101") == unspliced
    and play(edit restarted, "100 101") == unspliced
}

test "a beginning in a reset is known to be false after a load, if its condition is false" {
  (loaded, due) = each(("010", unspliced), ("011", spliced))
  reset_if = all_of([is_set(1), is_set(2).begins().negated()])
  expect story_after_load(Run { ..dash(), reset_if }, loaded, "100 101") == due
}

test "a bookmark says whether starts are spliced, to its own set or another" {
  var maker = switched_on([], [dash()])
  before = maker.bookmark()
  maker.load(memory("000"))
  var cartridge = switched_on(if each(false, true) { [three()] } else { [] }, [dash()])
  for (saved, due) in [(before, unspliced), (maker.bookmark(), spliced), (before, unspliced)] {
    expect cartridge.resume(memory("000"), saved) != :history_lost
    expect play(edit cartridge, "100 101") == due
  }
}

test "a run that a change of set adds is spliced" {
  var cartridge = switched_on([])
  _ = cartridge.revise(memory("000"), [], [dash()])
  expect play(edit cartridge, "100 101") == spliced
}

test "a load locks a run whose start has a count until its reset" {
  expect story_after_load(dash_once(), "100", "100 001 010 100 001")
    == "start 0 on 4, finish 0 in 1 on 5"
}

test "a run isn't locked if the loaded state meets its reset, or after a restart" {
  expect story_after_load(dash_once(), "010", "100") == "start 0 on 1"
  var cartridge = switched_on([], [dash_once()])
  cartridge.load(memory("100"))
  cartridge.restart(memory("000"))
  expect play(edit cartridge, "100") == "start 0 on 1"
}

test "a bookmark says whether the run is locked, and losing one locks it" {
  var cartridge = switched_on([], [dash_once()])
  unlocked = cartridge.bookmark()
  cartridge.load(memory("000"))
  locked = cartridge.bookmark()
  expect cartridge.resume(memory("000"), unlocked) == :resumed
  expect play(edit cartridge, "100") == "start 0 on 1"
  expect cartridge.resume(memory("000"), locked) == :resumed and play(edit cartridge, "100") == ""
  expect cartridge.resume(memory("000"), unlocked) == :resumed
  expect cartridge.resume(memory("000"), []) == :history_lost and play(edit cartridge, "100") == ""
}

test "with no reset, a start with a count stays locked after a load, and one with none still starts" {
  expect story_after_load(Run { ..dash_once(), reset_if: at_no_time() }, "000", "010 100") == ""
  plain = Run { ..dash_from(is_set(0)), reset_if: at_no_time() }
  expect story_after_load(plain, "000", "010 100") == "start 0 on 2"
}

test "a reset only lifts a run's lock if it would hold whatever its counts were" {
  early = all_of([is_set(2), always().times(9).negated()])
  run = Run { ..dash_once(), reset_if: any_of([is_set(1), early]) }
  expect story_after_load(run, "001", "001 100") == ""
  expect story_after_load(run, "001", "001 011 100") == "start 0 on 3"
  expect story_after_load(run, "010", "100") == "start 0 on 1"
}

// In these, the third byte is a clock that ticks on every frame of play.
test "a reset only lifts a run's lock if it would hold whatever the load had to guess" {
  run = Run { ..dash_once(), reset_if: any_of([is_set(1), byte(2).changed().negated()]) }
  expect story_after_load(run, "002", "103 104") == ""
  expect story_after_load(run, "002", "002 103") == "start 0 on 2"
  expect story_after_load(run, "012", "103") == "start 0 on 1"
}

test "a reset that looks back two frames waits for both before it lifts a run's lock" {
  (now, earlier) = (byte(2), byte(2).previous().previous())
  run = Run { ..dash_once(), reset_if: each(now.matches(earlier), earlier.matches(now)) }
  expect story_after_load(run, "002", "002 103 104") == ""
  expect story_after_load(run, "002", "002 002 103") == "start 0 on 3"
}

test "a start or a split that looks back doesn't stop the loaded state from lifting the lock" {
  stop = byte(2).changed().ends()
  run = each(dash_from(stop.once()), Run {
    ..dash_from(is_set(0).once()),
    splits: [Split { title: "End", reached_if: stop }],
  })

  expect story_after_load(run, "012", "003 004 104") == "start 0 on 3"
}

test "a start doesn't count what only the load's guess says has happened" {
  run = dash_from(all_of([is_set(0), byte(2).changed().begins().once()]))
  expect story_after_load(run, "012", "003 004 105") == ""
  expect story_after_load(run, "012", "003 003 104") == "start 0 on 3"
  expect story_after_load(run, "012", "002 003 104") == "start 0 on 3"
  expect story_after_load(dash_from(run.start_if.begins()), "012", "003 004 005 106") == ""
}

test "a start counts from the first frame after a load if what it counts is real" {
  run = dash_from(all_of([is_set(0).begins().once(), byte(2).changed().ends()]))
  expect story_after_load(run, "012", "103 004 004") == "start 0 on 3"
}

test "a friend's finished time is spliced, though a change of set leaves it theirs" {
  var friend = switched_on([], [dash()])
  expect play(edit friend, "100 100 101") == "start 0 on 1, finish 0 in 2 on 3"
  _ = friend.revise(memory("101"), [], [dash()])
  won = Timer { phase: :finished, frames: 2, splits: [2] }
  expect friend.timers == [won]

  var mine = switched_on(if each(false, true) { [three()] } else { [] }, [dash()])
  saved = each(friend.bookmark(), earlier.after_a_win.bytes())
  expect mine.resume(memory("101"), saved) != :history_lost
  expect mine.timers == [Timer { ..won, is_spliced: true }]
  expect play(edit mine, "000") == "" and play(edit mine, "100 101") == unspliced
}

test "a resume splices my own abandoned time, but not a timer that shows none" {
  (frames, due) = each(
    ("100 100 010", Timer { frames: 1, is_spliced: true }),
    ("100 010", Timer {}),
    ("010", Timer {}),
  )
  var cartridge = switched_on([], [dash()])
  _ = play(edit cartridge, frames)
  expect cartridge.resume(memory("010"), cartridge.bookmark()) == :resumed
  expect cartridge.timers == [due]
}
