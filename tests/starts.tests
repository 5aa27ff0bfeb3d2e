// Runs whose start has a count. Memory is three bytes, written like "100". The first is what the
// start counts, the second is the reset, and the third is the finish.
import ../coin_hop { autopilot, is_in }
import ../condition { Condition, all_of, always, any_of, at_no_time, byte, flag }
import ../console { Machine }
import ../trophy { Cartridge, Event, Run, Split, SplitTime, Timer }
import ./helpers/dice { Dice }
import ./helpers/story {
  dash_from, dash_once, dash_twice, is_set, memory, new_on, play, run_story, switched_on,
}

test "a count that a reset beats doesn't stop the next attempt from starting" {
  expect run_story(dash_twice(), "100 110 000 100 100") == "start 0 on 5"
}

test "each attempt needs its own counts" {
  expect run_story(dash_twice(), "100 010 100 100") == "start 0 on 4"
}

test "a start counts nothing during its reset, but can count the reset's end" {
  expect run_story(dash_once(), "110 110 100") == "start 0 on 3"
  expect run_story(dash_from(is_set(1).once()), "010 010 000 000") == ""
  expect run_story(dash_from(is_set(1).ends().once()), "010 010 000 000") == "start 0 on 3"
}

// Any mix of counts that reads no previous values. It may count the reset or the finish.
fn any_start(edit dice: Dice, depth: Int) -> Condition {
  if depth == 0 {
    return if dice.one_in(4) { is_set(u32(dice.below(3))) } else { flag(0, dice.below(2)) }
  }

  inner = any_start(edit dice, dice.below(depth))
  match dice.below(4) {
    0 => inner.times(1 + dice.below(3))
    1 => inner.in_a_row(1 + dice.below(3))
    2 => inner.once().negated()
    else => all_of([inner, any_start(edit dice, depth)])
  }
}

fn any_frames(edit dice: Dice, count: Int) -> Text {
  List.filled_by(count, _ => "{dice.below(4)}{Int(dice.one_in(6))}{Int(dice.one_in(4))}").join(" ")
}

test "after a reset, a run does what it would on a new cartridge, whatever came before" (
  seed: u32,
) {
  var dice = Dice.new(seed)
  for _ in 0..20 {
    run = dash_from(any_start(edit dice, 3))
    reset = "{dice.below(4)}1{dice.below(2)}"
    var used = switched_on([], [run]), fresh = new_on(reset, [], [run])
    _ = play(edit used, "{any_frames(edit dice, dice.below(10))} {reset}")
    if dice.one_in(3) {
      expect used.resume(memory(reset), used.bookmark()) == :resumed
    }

    attempt = any_frames(edit dice, 10)
    expect play(edit used, attempt) == play(edit fresh, attempt)
  }
}

test "a state near the end of Coin Hop doesn't give a record" {
  run = Run {
    title: "Any%",
    start_if: is_in(:playing).once(),
    splits: [Split { title: "Won", reached_if: is_in(:won) }],
    reset_if: is_in(:title),
  }

  rom = coin_hop.rom()
  var machine = Machine.new(), cartridge = Cartridge.new(machine.memory, [], [run])
  var memories = List<List<u8>>(), events = List<(Int, Event)>()
  for frame in 0..=900 {
    machine.play_frame(rom, autopilot(machine))
    memories.push(copy machine.memory[..])
    for event in cartridge.frame(machine.memory) { events.push((frame, event)) }
  }

  time = SplitTime { run: 0, split: 0, frames: 900, is_spliced: false }
  expect events == [(0, :started(0)), (900, :finished(time))]
  cartridge.load(memories[849])
  for frame in 850..=900 { expect cartridge.frame(memories[frame]) == [] }
  expect cartridge.timers == [Timer {}]
}

fn story_after_load(run: Run, loaded: Str, frames: Str) -> Text {
  var cartridge = switched_on([], [run])
  cartridge.load(memory(loaded))
  play(edit cartridge, frames)
}

test "a load locks the run until its reset" {
  expect story_after_load(dash_once(), "100", "100 001 010 100 001")
    == "start 0 on 4, finish 0 in 1 on 5"
}

test "the loaded state can meet the reset, and a restart lifts the lock too" {
  expect story_after_load(dash_once(), "010", "100") == "start 0 on 1"
  var cartridge = switched_on([], [dash_once()])
  cartridge.load(memory("100"))
  cartridge.restart(memory("000"))
  expect play(edit cartridge, "100") == "start 0 on 1"
}

test "a bookmark says whether the run is locked, and losing one locks it" {
  var cartridge = switched_on([], [dash_once()])
  unlocked = cartridge.bookmark()
  cartridge.load(memory("000"))
  locked = cartridge.bookmark()
  expect cartridge.resume(memory("000"), unlocked) == :resumed
  expect play(edit cartridge, "100") == "start 0 on 1"
  expect cartridge.resume(memory("000"), locked) == :resumed and play(edit cartridge, "100") == ""
  expect cartridge.resume(memory("000"), unlocked) == :resumed
  expect cartridge.resume(memory("000"), []) == :history_lost and play(edit cartridge, "100") == ""
}

test "with no reset, a start with a count stays locked after a load, and one with none still starts" {
  expect story_after_load(Run { ..dash_once(), reset_if: at_no_time() }, "000", "010 100") == ""
  plain = Run { ..dash_from(is_set(0)), reset_if: at_no_time() }
  expect story_after_load(plain, "000", "010 100") == "start 0 on 2"
}

test "a reset only lifts the lock if it would hold whatever its counts were" {
  early = all_of([is_set(2), always().times(9).negated()])
  run = Run { ..dash_once(), reset_if: any_of([is_set(1), early]) }
  expect story_after_load(run, "001", "001 100") == ""
  expect story_after_load(run, "001", "001 011 100") == "start 0 on 3"
  expect story_after_load(run, "010", "100") == "start 0 on 1"
}

// In these, the third byte is a clock that ticks on every frame of play.
test "and whatever previous values the load had to guess" {
  run = Run { ..dash_once(), reset_if: any_of([is_set(1), byte(2).changed().negated()]) }
  expect story_after_load(run, "002", "103 104") == ""
  expect story_after_load(run, "002", "002 103") == "start 0 on 2"
  expect story_after_load(run, "012", "103") == "start 0 on 1"
}

test "a reset that looks further back has to wait for longer" {
  (now, earlier) = (byte(2), byte(2).previous().previous())
  run = Run { ..dash_once(), reset_if: each(now.matches(earlier), earlier.matches(now)) }
  expect story_after_load(run, "002", "002 103 104") == ""
  expect story_after_load(run, "002", "002 002 103") == "start 0 on 3"
}

test "a start or a split that looks back doesn't stop the loaded state from lifting the lock" {
  stop = byte(2).changed().ends()
  run = each(dash_from(stop.once()), Run {
    ..dash_from(is_set(0).once()),
    splits: [Split { title: "End", reached_if: stop }],
  })

  expect story_after_load(run, "012", "003 004 104") == "start 0 on 3"
}

test "a start doesn't count what only the load's guess says has happened" {
  run = dash_from(all_of([is_set(0), byte(2).changed().begins().once()]))
  expect story_after_load(run, "012", "003 004 105") == ""
  expect story_after_load(run, "012", "003 003 104") == "start 0 on 3"
  expect story_after_load(run, "012", "002 003 104") == "start 0 on 3"
  expect story_after_load(dash_from(run.start_if.begins()), "012", "003 004 005 106") == ""
}

test "but it counts from the first frame if what it counts is real" {
  run = dash_from(all_of([is_set(0).begins().once(), byte(2).changed().ends()]))
  expect story_after_load(run, "012", "103 004 004") == "start 0 on 3"
}
