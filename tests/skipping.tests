import ../condition { flag }
import ../trophy { Cartridge, Challenge }
import ./dice { Dice, memory_size }
import ./model { Model }

test "skipping unchanged conditions gives the same results as checking them all" (seed: u32) {
  set_time_limit(120s)
  var dice = Dice.new(seed), memory = List.filled(memory_size, u8(0))
  challenges = dice.challenges(10)
  runs = dice.runs(2)
  var cartridge = Cartridge.new(memory, challenges, runs)
  var model = Model.new(memory, challenges, runs)

  var saved = (copy memory, cartridge.bookmark(), copy model)

  // Some games are busy, and others have long stretches in which nothing changes.
  quietness = [1, 1, 4, 40][dice.below(4)]
  for _ in 0..150 {
    if dice.one_in(quietness) { dice.play(edit memory) }
    match dice.below(30 * quietness) {
      0 => {
        cartridge.restart(memory)
        model.restart(memory, challenges, runs, false)
      }
      1 => {
        for _ in 0..5 { dice.play(edit memory) }
        cartridge.load(memory)
        model.restart(memory, challenges, runs, true)
      }
      2 => {
        expect cartridge.frame(memory) == model.frame(memory)
        saved = (memory, cartridge.bookmark(), model)
      }
      3 => {
        memory = saved.0
        expect cartridge.resume(memory, saved.1) == :resumed
        model.resume(saved.2)
      }
      else => expect cartridge.frame(memory) == model.frame(memory)
    }

    expect cartridge.statuses == model.statuses() and cartridge.timers == model.timers()
    for index in 0..challenges.size { expect cartridge.progress(index) == model.progress(index) }
  }
}

// Random play seldom lines up a count, a pause and a reset, so this tries every way for four
// frames. The counts are in separate cartridges, since sharing a node would raise the lower one's
// limit.
test "every short play gives the same results as checking everything" {
  set_time_limit(120s)
  bit = flag(0, 0)
  goal = each(bit, bit.once(), bit.times(3), bit.in_a_row(1), bit.in_a_row(2), bit.in_a_row(3))
  challenges = [Challenge { title: "Short", goal, pause_if: flag(0, 1), reset_if: flag(0, 2) }]
  for play in 0..8.pow(4) {
    var cartridge = Cartridge.new([0], challenges), model = Model.new([0], challenges, [])
    for frame in 0..4 {
      memory = [u8(play / 8.pow(frame) % 8)]
      expect cartridge.frame(memory) == model.frame(memory)
      expect cartridge.statuses == model.statuses() and cartridge.progress(0) == model.progress(0)
    }
  }
}
