import ../condition { all_of, always, any_of, byte, flag }
import ../trophy { Cartridge, Challenge, Progress, Run, Split, Timer }
import ./dice { Dice, memory_size }

// Memory is a number of coins, and then a byte with these bits.
const jumping = 1
const at_flag = 2
const at_title = 4

fn no_jumping() -> Challenge {
  Challenge {
    title: "No jumping",
    goal: all_of([flag(1, 1), flag(1, 0).once().negated()]),
    reset_if: any_of([flag(1, 2), always().times(5)]),
  }
}

fn any_percent() -> Run {
  Run {
    title: "Any%",
    start_if: flag(1, 0),
    splits: [Split { title: "Flag", reached_if: flag(1, 1) }],
  }
}

test "a load isn't a change, and a goal that it meets isn't earned" {
  coins = byte(0)
  goal = each(coins.at_least(50), coins.increased(), coins.at_least(50).begins())
  var cartridge = Cartridge.new([0, 0], [Challenge { title: "Rich", goal }])
  cartridge.load([99, 0])
  expect cartridge.frame([99, 0]) == [] and cartridge.frame([0, 0]) == []
  expect cartridge.frame([50, 0]) == [:awarded(0)]
}

test "a load can't hide a jump, and only a reset from the game lifts the lock" {
  var cartridge = Cartridge.new([0, 0], [no_jumping()])
  _ = cartridge.frame([0, jumping])
  cartridge.load([0, 0])
  for _ in 0..20 { expect cartridge.frame([0, 0]) == [] }
  expect cartridge.frame([0, at_flag]) == [] and cartridge.statuses == [:locked]
  expect cartridge.progress(0) == Progress { done: 0, total: 1 }
  expect cartridge.frame([0, at_title]) == [] and cartridge.frame([0, at_flag]) == [:awarded(0)]
}

test "a restart lifts the lock, and keeps the awards" {
  var cartridge = Cartridge.new([0, 0], [no_jumping()])
  cartridge.load([0, 0])
  cartridge.restart([0, 0])
  expect cartridge.frame([0, at_flag]) == [:awarded(0)]
  cartridge.restart([0, 0])
  expect cartridge.frame([0, at_flag]) == [] and cartridge.statuses == [:awarded]
}

test "a load drops a run" {
  var cartridge = Cartridge.new([0, 0], [], [any_percent()])
  expect cartridge.frame([0, jumping]) == [:started(0)]
  cartridge.load([0, at_flag])
  expect cartridge.frame([0, at_flag]) == [] and cartridge.timers == [Timer {}]
}

test "whatever is loaded, nothing is awarded while the game stands still" (seed: u32) {
  var dice = Dice.new(seed), memory = List.filled(memory_size, u8(0))
  var cartridge = Cartridge.new(memory, dice.challenges(30))
  for _ in 0..dice.below(10) {
    dice.play(edit memory)
    _ = cartridge.frame(memory)
  }

  for _ in 0..10 { dice.play(edit memory) }
  awarded = cartridge.statuses.map(status => status == :awarded)
  cartridge.load(memory)
  for _ in 0..250 { expect cartridge.frame(memory) == [] }
  expect cartridge.statuses.map(status => status == :awarded) == awarded
}
