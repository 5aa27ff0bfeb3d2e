import ../condition { all_of, always, any_of, at_no_time, byte, flag }
import ../trophy { Cartridge, Challenge, Progress, Run, Split, SplitTime, Timer }
import ./helpers/dice { Dice, memory_size }
import ./helpers/story { clean, held, memory, play, switched_on, three }

// Memory is a number of coins, and then a byte with these bits.
const jumping = 1
const at_flag = 2
const at_title = 4

fn no_jumping() -> Challenge {
  Challenge {
    title: "No jumping",
    goal: all_of([flag(1, 1), flag(1, 0).once().negated()]),
    reset_if: any_of([flag(1, 2), always().times(5)]),
  }
}

fn any_percent() -> Run {
  Run {
    title: "Any%",
    start_if: flag(1, 0),
    splits: [Split { title: "Flag", reached_if: flag(1, 1) }],
  }
}

test "a load isn't a change, and a goal that it meets isn't earned" {
  coins = byte(0)
  goal = each(coins.at_least(50), coins.increased(), coins.at_least(50).begins())
  var cartridge = Cartridge.new([0, 0], [Challenge { title: "Rich", goal }])
  cartridge.load([99, 0])
  expect cartridge.frame([99, 0]) == [] and cartridge.frame([0, 0]) == []
  expect cartridge.frame([50, 0]) == [:awarded(0)]
}

test "a load can't hide a jump, and only a reset from the game lifts the lock" {
  var cartridge = Cartridge.new([0, 0], [no_jumping()])
  _ = cartridge.frame([0, jumping])
  cartridge.load([0, 0])
  for _ in 0..20 { expect cartridge.frame([0, 0]) == [] }
  expect cartridge.frame([0, at_flag]) == [] and cartridge.statuses == [:locked]
  expect cartridge.progress(0) == Progress { done: 0, total: 1 }
  expect cartridge.frame([0, at_title]) == [] and cartridge.frame([0, at_flag]) == [:awarded(0)]
}

test "a restart lifts a challenge's lock, and keeps the awards" {
  var cartridge = Cartridge.new([0, 0], [no_jumping()])
  cartridge.load([0, 0])
  cartridge.restart([0, 0])
  expect cartridge.frame([0, at_flag]) == [:awarded(0)]
  cartridge.restart([0, 0])
  expect cartridge.frame([0, at_flag]) == [] and cartridge.statuses == [:awarded]
}

test "a load locks a challenge that has a count and no reset until a restart" {
  var cartridge = switched_on([Challenge { ..three(), reset_if: at_no_time() }])
  cartridge.load(memory("000"))
  for frames in ["", "100", "100", "100", "010"] {
    expect play(edit cartridge, frames) == "" and cartridge.statuses == [:locked]
    expect cartridge.progress(0) == Progress { done: 0, total: 3 }
  }

  cartridge.restart(memory("000"))
  expect play(edit cartridge, "100 100 100") == "award 0 on 3"
}

test "a load drops a run" {
  var cartridge = Cartridge.new([0, 0], [], [any_percent()])
  expect cartridge.frame([0, jumping]) == [:started(0)]
  cartridge.load([0, at_flag])
  expect cartridge.frame([0, at_flag]) == [] and cartridge.timers == [Timer {}]
}

test "a bookmark brings back the counts, good and bad" {
  var cartridge = Cartridge.new([0, 0], [no_jumping()])
  clean = cartridge.bookmark()
  _ = cartridge.frame([0, jumping])
  _ = cartridge.frame([0, 0])
  spoiled = cartridge.bookmark()
  expect cartridge.resume([0, 0], spoiled) == :resumed and cartridge.frame([0, at_flag]) == []
  expect cartridge.resume([0, 0], clean) == :resumed
  expect cartridge.frame([0, at_flag]) == [:awarded(0)]
  expect cartridge.resume([0, 0], clean) == :resumed and cartridge.frame([0, at_flag]) == []
}

test "a bookmark from another moment fits if its fields have the same values" {
  var cartridge = switched_on([clean()])
  saved = cartridge.bookmark()
  expect play(edit cartridge, "100 000") == ""
  expect cartridge.resume(memory("000"), saved) == :resumed
  expect play(edit cartridge, "001") == "award 0 on 1"
}

test "a resume drops an award that a pause was holding back" {
  var cartridge = switched_on([held()])
  expect play(edit cartridge, "101") == "" and cartridge.statuses == [:armed]
  expect cartridge.resume(memory("101"), cartridge.bookmark()) == :resumed
  expect cartridge.statuses == [:waiting]
  expect play(edit cartridge, "001 001 000 001") == "award 0 on 4"
}

test "a bookmark brings back a count that needs more than two bytes" {
  var cartridge = Cartridge.new([], [Challenge { title: "Patient", goal: always().times(66_002) }])
  for _ in 0..66_000 { _ = cartridge.frame([]) }
  saved = cartridge.bookmark()
  cartridge.restart([])
  expect cartridge.resume([], saved) == :resumed and cartridge.progress(0).done == 66_000
  expect cartridge.frame([]) == [] and cartridge.frame([]) == [:awarded(0)]
}

test "a bookmark remembers what began on its frame" {
  challenges = [Challenge { title: "Jump", goal: flag(1, 0).begins() }]
  var friend = Cartridge.new([0, 0], challenges), mine = Cartridge.new([0, jumping], challenges)
  expect friend.frame([0, jumping]) == [:awarded(0)]
  expect mine.resume([0, jumping], friend.bookmark()) == :resumed
  expect mine.resume([0, jumping], mine.bookmark()) == :resumed and mine.statuses == [:waiting]
  expect mine.frame([0, jumping]) == [] and mine.statuses == [:armed]
}

test "a friend's bookmark doesn't pass on the friend's award" {
  challenges = [Challenge { title: "Twice", goal: all_of([flag(1, 0).times(2), flag(1, 1)]) }]
  var friend = Cartridge.new([0, 0], challenges), mine = Cartridge.new([0, 0], challenges)
  for state in [jumping, jumping, at_flag, 0] { _ = friend.frame([0, u8(state)]) }
  expect friend.statuses == [:awarded]
  expect mine.resume([0, 0], friend.bookmark()) == :resumed
  expect mine.frame([0, at_flag]) == [] and mine.statuses == [:locked]
}

test "a run that goes on from a bookmark is spliced" {
  var cartridge = Cartridge.new([0, 0], [], [any_percent()])
  for state in [jumping, 0] { _ = cartridge.frame([0, u8(state)]) }
  saved = cartridge.bookmark()
  for _ in 0..9 { _ = cartridge.frame([0, 0]) }
  expect cartridge.resume([0, 0], saved) == :resumed
  expect cartridge.frame([0, at_flag])
    == [:finished(SplitTime { run: 0, split: 0, frames: 2, is_spliced: true })]
}

test "a bookmark that's damaged, or from other memory or other conditions, isn't used" {
  var cartridge = Cartridge.new([0, 0], [no_jumping()])
  saved = cartridge.bookmark()
  for at in 0..saved.size {
    var damaged = copy saved
    damaged[at] ^= 1
    expect cartridge.resume([0, 0], damaged) == :history_lost
    expect cartridge.resume([0, 0], saved[..at]) == :history_lost
  }

  expect cartridge.resume([0, at_flag], saved) == :history_lost
  other = Cartridge.new([0, 0], [Challenge { ..no_jumping(), pause_if: flag(1, 0) }])
  expect cartridge.resume([0, 0], other.bookmark()) == :history_lost
  expect cartridge.statuses == [:locked]
}

test "whatever is loaded, nothing is awarded while the game stands still" (seed: u32) {
  var dice = Dice.new(seed), now = List.filled(memory_size, u8(0))
  var cartridge = Cartridge.new(now, dice.challenges(30))
  for _ in 0..dice.below(10) {
    dice.play(edit now)
    _ = cartridge.frame(now)
  }

  for _ in 0..10 { dice.play(edit now) }
  awarded = cartridge.statuses.map(status => status == :awarded)
  cartridge.load(now)
  for _ in 0..250 { expect cartridge.frame(now) == [] }
  expect cartridge.statuses.map(status => status == :awarded) == awarded
}

test "a load forgets that something had just begun" {
  challenge = Challenge { title: "Jump", goal: flag(1, 0).begins(), reset_if: flag(1, 2) }
  var cartridge = Cartridge.new([0, 0], [challenge])
  expect cartridge.frame([0, jumping | at_title]) == [] and cartridge.statuses == [:waiting]
  cartridge.load([0, jumping])
  expect cartridge.statuses == [:armed]
}

// In these, the first byte is a clock that ticks on every frame of play.
test "a load doesn't arm a goal that the state meets by something that keeps changing" {
  goal = all_of([flag(1, 1), byte(0).changed()])
  var cartridge = Cartridge.new([0, 0], [Challenge { title: "At the flag", goal }])
  cartridge.load([7, at_flag])
  expect cartridge.frame([8, at_flag]) == [] and cartridge.frame([9, 0]) == []
  expect cartridge.frame([10, at_flag]) == [:awarded(0)]
}

test "a load isn't mistaken for a reset that waits for something to stop changing" {
  challenge = Challenge { ..no_jumping(), reset_if: byte(0).changed().negated() }
  var cartridge = Cartridge.new([0, 0], [challenge])
  for state in [[u8(1), jumping], [2, 0]] { _ = cartridge.frame(state) }
  cartridge.load([2, 0])
  expect cartridge.frame([3, at_flag]) == [] and cartridge.statuses == [:locked]
  expect cartridge.frame([3, 0]) == [] and cartridge.frame([4, at_flag]) == [:awarded(0)]
}

test "a load doesn't start a run that waits for something to start changing" {
  var cartridge = Cartridge.new([0, 0], [], [Run { ..any_percent(), start_if: byte(0).changed() }])
  cartridge.load([7, 0])
  expect cartridge.frame([8, 0]) == [] and cartridge.frame([8, 0]) == []
  expect cartridge.frame([9, 0]) == [:started(0)]
}

test "a load on the title screen lifts the lock at once, if its guess can't fake the reset" {
  challenge = Challenge { ..no_jumping(), reset_if: any_of([flag(1, 2), byte(0).decreased()]) }
  var cartridge = Cartridge.new([0, 0], [challenge])
  cartridge.load([0, at_title])
  expect cartridge.frame([0, at_flag]) == [:awarded(0)]
}
