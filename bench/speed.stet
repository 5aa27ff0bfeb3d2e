// Times Coin Hop and a cartridge side by side, for ten minutes of clumsy play. It fails unless
// 20,000 challenges cost less than the game, and so do 5,000 whose level keeps changing, 5,000
// whose awards are held back, and 5,000 whose counts a reset keeps clearing.
import random
import trophy { Cartridge, Challenge }
import trophy/coin_hop { autopilot }
import trophy/condition { all_of, byte, flag, word }
import trophy/console { Machine, left_button }
import ./hop_fans { challenge, run }

const frames = 36_000

// Returns the cartridge's time as a share of the game's.
fn measure(count: Size) -> F64 {
  var rng = random.new(1), machine = Machine.new()
  rom = coin_hop.rom()
  challenges = List.filled_by(count, _ => challenge(edit rng))
  runs = List.filled_by(10, _ => run(edit rng))
  start = Clock.monotonic()
  var cartridge = Cartridge.new(machine.memory, challenges, runs)
  compiling = Clock.monotonic() - start

  var game_time = 0s, cartridge_time = 0s, slowest = 0s, player = random.new(2)
  for _ in 0..frames {
    buttons = if player.below(12) == 0 { left_button } else { autopilot(machine) }
    before = Clock.monotonic()
    machine.play_frame(rom, buttons)
    between = Clock.monotonic()
    _ = cartridge.frame(machine.memory)
    spent = Clock.monotonic() - between
    game_time += between - before
    cartridge_time += spent
    slowest = max(slowest, spent)
  }

  awards = cartridge.statuses.count(status => status == :awarded)
  Console.print("{count} challenges, compiled in {compiling.ms()} ms, with {awards} awarded:")
  Console.print(
    "  game {per_frame(game_time)}, cartridge {per_frame(cartridge_time)}, at worst {slowest}"
  )
  cartridge_time.float_seconds() / game_time.float_seconds()
}

// Each challenge waits for one of the player's poses, and for a flag of its own that's never set.
// So the pose looks like a level, but only lasts for `stay` frames.
fn measure_poses(poses: Int, stay: Int) -> F64 {
  challenges = List.filled_by(5_000, index => Challenge {
    title: "Generated",
    goal: all_of([byte(0).equals(index % poses), flag(u32(1 + index / 8), index % 8)]),
  })

  Console.print(
    "5000 challenges in {poses} poses, which each last for {stay.with_noun("frame", "frames")}:"
  )
  measure_cycle(challenges, poses, stay)
}

// Each goal is met from the start. One of the pause and the reset holds throughout, and the other
// flickers.
fn measure_held_back(is_paused: Bool) -> F64 {
  (steady, flickering) = (byte(1).equals(0), flag(0, 0))
  challenges = List.filled_by(5_000, index => Challenge {
    title: "Generated",
    goal: byte(2).at_most(index),
    pause_if: if is_paused { steady } else { flickering },
    reset_if: if is_paused { flickering } else { steady },
    is_retroactive: true,
  })

  Console.print(
    "5000 retroactive challenges in a long {if is_paused { "pause" } else { "reset" }}:"
  )
  measure_cycle(challenges, 2, 1)
}

// Each goal is to reach a place of its own without a jump, and the player never gets there.
fn measure_cleared(is_flickering: Bool) -> F64 {
  challenges = List.filled_by(5_000, index => Challenge {
    title: "Generated",
    goal: all_of([word(2).equals(1 + index), flag(0, 0).once().negated()]),
    reset_if: if is_flickering { flag(0, 0) } else { byte(1).equals(0) },
  })

  Console.print(
    "5000 spoiled challenges in a {if is_flickering { "flickering" } else { "long" }} reset:"
  )
  measure_cycle(challenges, 2, 1)
}

// The first byte goes through the poses, and the rest of memory stays at zero.
fn measure_cycle(challenges: [Challenge], poses: Int, stay: Int) -> F64 {
  var memory = List.filled(console.memory_size, u8(0)), machine = Machine.new()
  var cartridge = Cartridge.new(memory, challenges)
  rom = coin_hop.rom()
  start = Clock.monotonic()
  for _ in 0..frames { machine.play_frame(rom, autopilot(machine)) }
  between = Clock.monotonic()
  for frame in 0..frames {
    memory[0] = u8(frame / stay % poses)
    _ = cartridge.frame(memory)
  }

  (game_time, cartridge_time) = (between - start, Clock.monotonic() - between)
  Console.print("  game {per_frame(game_time)}, cartridge {per_frame(cartridge_time)}")
  cartridge_time.float_seconds() / game_time.float_seconds()
}

fn per_frame(total: Duration) -> Text {
  "{(F64(total.micros()) / F64(frames)).to_fixed(2)}us a frame"
}

// A busy machine can stall either side, so this takes the middle of three tries.
fn is_cheaper<E>(share_of_game: fn() -> F64 fails E) -> Bool fails E {
  List.filled_by(3, _ => share_of_game()).sorted_by(share => share)[1] < 1.0
}

fn main() -> u8 {
  _ = measure(1_000)
  _ = measure(5_000)
  var is_too_slow = not is_cheaper(() => measure(20_000))
  for poses in [2, 4, 30, 200] {
    for stay in [1, 4, 60] {
      if not is_cheaper(() => measure_poses(poses, stay)) { is_too_slow = true }
    }
  }

  for is_paused in [false, true] {
    if not is_cheaper(() => measure_held_back(is_paused)) { is_too_slow = true }
  }

  for is_flickering in [false, true] {
    if not is_cheaper(() => measure_cleared(is_flickering)) { is_too_slow = true }
  }

  if is_too_slow { 1 } else { 0 }
}
