import random
import ../coin_hop { autopilot, coins, is_in, is_jumping, level, lives, x }
import ../condition { all_of, always, any_of, flag }
import ../console { Machine, left_button, start_button }
import ../trophy { Cartridge, Challenge }
import ./helpers/dice { Dice, memory_size }
import ./helpers/model { Model }
import ./helpers/pair { Pair }

test "skipping unchanged conditions gives the same results as checking them all" (seed: u32) {
  set_time_limit(120s)
  var dice = Dice.new(seed), memory = List.filled(memory_size, u8(0))
  var pair = Pair.new(memory, dice.challenges(10), dice.runs(2))

  // Some games are busy, and others have long stretches in which nothing changes.
  quietness = [1, 1, 4, 40][dice.below(4)]
  for _ in 0..150 {
    if dice.one_in(quietness) { dice.play(edit memory) }
    pair.take_turn(edit dice, edit memory, 30 * quietness)
  }
}

test "challenges that belong to levels give the same results as checking everything" (seed: u32) {
  set_time_limit(120s)
  var dice = Dice.wide(seed), memory = List.filled(dice.memory_size, u8(0))
  var pair = Pair.new(memory, dice.level_challenges(8))
  stay = [2, 5, 15][dice.below(3)]
  for _ in 0..100 {
    if dice.one_in(stay) { dice.change_level(edit memory) }
    dice.play(edit memory)
    pair.take_turn(edit dice, edit memory, 50)
  }
}

test "wherever the level is named, and however many there are, the results are the model's" (
  seed: u32,
) {
  set_time_limit(120s)
  var dice = Dice.wide(seed), memory = List.filled(dice.memory_size, u8(0))
  var challenges = dice.tangled_challenges(6)
  if dice.one_in(4) { challenges.push(dice.distant_levels()) }
  var pair = Pair.new(memory, challenges, [dice.tangled_run()])
  for _ in 0..100 {
    if dice.one_in(3) { dice.change_level(edit memory) }
    for _ in 0..3 { dice.play(edit memory) }
    pair.take_turn(edit dice, edit memory, 25)
  }
}

// Up to 64 such goals are looked up as it begins, and any more are left to gates.
test "a crowd of goals that begin together gives the same results as checking everything" {
  set_time_limit(120s)
  challenges = List.filled_by(each(64, 65), index => {
    limit = flag(6, 0).times(index / 2)
    Challenge {
      title: "Crowd",
      goal: all_of([flag(0, 0).begins(), if index % 2 == 0 { limit } else { limit.negated() }]),
      pause_if: all_of([flag(7, 0), flag(7, 1)]),
      reset_if: all_of([flag(10, 0), flag(10, 1), flag(0, 1)]),
      is_retroactive: index % 3 == 0,
    }
  })

  var dice = Dice.new(1), memory = List.filled(memory_size, u8(0))
  var pair = Pair.new(memory, challenges)
  for _ in 0..400 {
    for _ in 0..3 { dice.play(edit memory) }
    pair.take_turn(edit dice, edit memory, 20)
  }
}

test "loads that follow each other give the same results as checking everything" (seed: u32) {
  set_time_limit(120s)
  var dice = Dice.new(seed), memory = List.filled(memory_size, u8(0))
  var pair = Pair.new(memory, dice.challenges(6), dice.runs(1))
  for _ in 0..60 {
    for _ in 0..3 { dice.play(edit memory) }
    pair.take_turn(edit dice, edit memory, 10)
  }
}

test "runs whose starts have counts give the same results as checking everything" (seed: u32) {
  set_time_limit(120s)
  var dice = if seed % 2 == 0 { Dice.new(seed) } else { Dice.wide(seed) }
  var memory = List.filled(dice.memory_size, u8(0))
  var pair = Pair.new(memory, dice.level_challenges(2), dice.counted_runs(4))
  for _ in 0..80 {
    if dice.one_in(3) { dice.change_level(edit memory) }
    for _ in 0..3 { dice.play(edit memory) }
    pair.take_turn(edit dice, edit memory, 25)
  }
}

test "many challenges with the same parts give the same results as checking everything" (
  seed: u32,
) {
  set_time_limit(120s)
  var dice = Dice.new(seed), memory = List.filled(memory_size, u8(0))
  var pair = Pair.new(memory, dice.challenges(150))
  for _ in 0..15 {
    dice.play(edit memory)
    pair.take_turn(edit dice, edit memory, 30)
  }
}

test "a game of Coin Hop gives the same results as checking everything" {
  set_time_limit(120s)
  deeds = [is_jumping().begins(), coins().increased(), x().decreased()]
  challenges = List.filled_by(32, index => {
    here = all_of([level().equals(index % 3), x().at_least(index), x().below(2 * index + 20)])
    deed = deeds[index % 3]
    goal = match index % 4 {
      0 => all_of([here, deed]).times(1 + index / 8)
      1 => all_of([here, deed.negated()]).in_a_row(5 * index)
      2 => all_of([here.ends(), deed.once(), coins().at_least(index)])
      else => all_of([here.begins(), always().times(20 * index).negated()])
    }

    Challenge {
      title: "Hop",
      goal,
      pause_if: is_in(:paused),
      reset_if: any_of([is_in(:title), lives().decreased()]),
    }
  })

  rom = coin_hop.rom()
  var machine = Machine.new(), player = random.new(1), pair = Pair.new(machine.memory, challenges)
  for _ in 0..900 {
    buttons = match player.below(100) {
      0 => start_button
      1..=8 => left_button
      else => autopilot(machine)
    }

    machine.play_frame(rom, buttons)
    pair.frame(machine.memory)
  }

  expect pair.cartridge.statuses.has(:awarded) and pair.cartridge.statuses.has(:armed)
}

// Random play seldom lines up a count, a pause and a reset, so this tries every way for four
// frames. The counts are in separate cartridges, since sharing a node would raise the lower one's
// limit.
test "every short play gives the same results as checking everything" {
  set_time_limit(120s)
  bit = flag(0, 0)
  goal = each(bit, bit.once(), bit.times(3), bit.in_a_row(1), bit.in_a_row(2), bit.in_a_row(3))
  challenges = [Challenge { title: "Short", goal, pause_if: flag(0, 1), reset_if: flag(0, 2) }]
  for play in 0..8.pow(4) {
    var cartridge = Cartridge.new([0], challenges), model = Model.new([0], challenges, [])
    for frame in 0..4 {
      memory = [u8(play / 8.pow(frame) % 8)]
      expect cartridge.frame(memory) == model.frame(memory)
      expect cartridge.statuses == model.statuses() and cartridge.progress(0) == model.progress(0)
    }
  }
}

test "every short play of a retroactive challenge gives the model's results, from any switch-on" {
  set_time_limit(120s)
  bit = flag(0, 0)
  goal = each(bit, bit.begins(), bit.times(2), bit.once().negated())
  plain = Challenge { title: "Short", goal, pause_if: flag(0, 1), reset_if: flag(0, 2) }
  challenges = [plain, Challenge { ..plain, is_retroactive: true }]
  for play in 0..8.pow(4) {
    var pair = Pair.new([u8(play % 8)], challenges)
    for frame in 1..4 { pair.frame([u8(play / 8.pow(frame) % 8)]) }
  }
}
