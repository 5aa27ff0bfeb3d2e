import ./tests/dice { Dice, memory_size }

test "a forged bookmark can't award anything as it loads, or cause a panic" (
  seed: u32,
  number: Int,
  timer: Timer,
) {
  var dice = Dice.new(seed), memory = List.filled(memory_size, u8(0))
  var cartridge = Cartridge.new(memory, dice.challenges(4), dice.runs(1))
  var mark = bookmark.decode(cartridge.bookmark(), cartridge.fingerprint) else panic("it's genuine")
  match dice.below(5) {
    0 => mark.timers[0] = timer
    1 => mark.is_locked.push(false)
    2 => mark.snapshot.push(number)
    else => if not mark.snapshot.is_empty() {
      mark.snapshot[dice.below(mark.snapshot.size)] = number
    }
  }

  _ = cartridge.resume(memory, mark.encode(cartridge.fingerprint))
  expect not cartridge.statuses.has(:awarded)
  for _ in 0..20 {
    dice.play(edit memory)
    _ = cartridge.frame(memory)
  }
}
