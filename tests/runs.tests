import ../condition { Condition, always, bits, flag }
import ../trophy { Cartridge, Run, Split, Timer }
import ./helpers/story { is_set, play, switched_on }

// Memory is one byte, which has these bits, and the level in its top half.
const start = 1
const pause = 2
const reset = 4
const level = 16

fn run_through(goals: [Condition]) -> Run {
  Run {
    title: "Run",
    start_if: flag(0, 0),
    splits: goals.map(reached_if => Split { title: "Split", reached_if }),
    pause_if: flag(0, 1),
    reset_if: flag(0, 2),
  }
}

fn two_levels() -> Run { run_through(List.filled(2, bits(0, 4, 4).increased())) }

fn story(run: Run, frames: [u8]) -> Text {
  var cartridge = Cartridge.new([0], [], [run])
  lines = frames.flat_map(memory => cartridge.frame([memory])).map(event => match event {
    :started(_) => "start"
    :split(time) => "split {time.split} at {time.frames}"
    :finished(time) => "finish at {time.frames}"
    :abandoned(_) => "abandon"
    :awarded(_) => "award"
  })

  lines.join(", ")
}

test "splits are timed from the start, one on a frame" {
  expect story(two_levels(), [0, start, 0, level, level, level, 2 * level])
    == "start, split 0 at 2, finish at 5"
  expect story(run_through([always(), always()]), [start, start, start, start])
    == "start, split 0 at 1, finish at 2"
}

test "a split that begins on the same frame as the one before is missed" {
  splits = [is_set(1), is_set(2)].map(each => Split { title: "Split", reached_if: each.begins() })
  var cartridge = switched_on([], [Run { title: "Run", start_if: is_set(0), splits }])
  expect play(edit cartridge, "100 111 111 110 111")
    == "start 0 on 1, split 0 of 0 at 1 on 2, finish 0 in 4 on 5"
}

test "paused frames aren't timed" {
  expect story(two_levels(), [start, pause, pause, 0, level]) == "start, split 0 at 2"
}

test "a reset beats a start and a finish" {
  expect story(two_levels(), [start | reset, 0, start, level, (2 * level) | reset])
    == "start, split 0 at 1, abandon"
}

test "a split's count begins again with each run" {
  expect story(run_through([always().times(2)]), [0, 0, start, 0, 0, start, pause, 0, 0])
    == "start, finish at 2, start, finish at 2"
}

test "a timer keeps its times after the finish" {
  var cartridge = Cartridge.new([0], [], [two_levels()])
  for memory in [start, level, level, 2 * level, 0, 0] { _ = cartridge.frame([u8(memory)]) }
  expect cartridge.timers == [Timer { phase: :finished, frames: 3, splits: [1, 3] }]
}

test "a run that can't be compiled is named" {
  expect Cartridge.new([0], [], [run_through([flag(1, 0)])]) fails :outside_memory("Run", _)
}
