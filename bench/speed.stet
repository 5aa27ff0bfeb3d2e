// Times Coin Hop and a cartridge side by side, for ten minutes of clumsy play. It fails unless
// 20,000 challenges cost less than the game.
import random
import trophy { Cartridge }
import trophy/coin_hop { autopilot }
import trophy/console { Machine, left_button }
import ./hop_fans { challenge, run }

const frames = 36_000

// Returns the cartridge's time as a share of the game's.
fn measure(count: Size) -> F64 {
  var rng = random.new(1), machine = Machine.new()
  rom = coin_hop.rom()
  challenges = List.filled_by(count, _ => challenge(edit rng))
  runs = List.filled_by(10, _ => run(edit rng))
  start = Clock.monotonic()
  var cartridge = Cartridge.new(machine.memory, challenges, runs)
  compiling = Clock.monotonic() - start

  var game_time = 0s, cartridge_time = 0s, slowest = 0s, player = random.new(2)
  for _ in 0..frames {
    buttons = if player.below(12) == 0 { left_button } else { autopilot(machine) }
    before = Clock.monotonic()
    machine.play_frame(rom, buttons)
    between = Clock.monotonic()
    _ = cartridge.frame(machine.memory)
    spent = Clock.monotonic() - between
    game_time += between - before
    cartridge_time += spent
    slowest = max(slowest, spent)
  }

  awards = cartridge.statuses.count(status => status == :awarded)
  Console.print("{count} challenges, compiled in {compiling.ms()} ms, with {awards} awarded:")
  Console.print(
    "  game {per_frame(game_time)}, cartridge {per_frame(cartridge_time)}, at worst {slowest}"
  )
  cartridge_time.float_seconds() / game_time.float_seconds()
}

fn per_frame(total: Duration) -> Text {
  "{(F64(total.micros()) / F64(frames)).to_fixed(2)}us a frame"
}

fn main() -> u8 {
  _ = measure(1_000)
  _ = measure(5_000)

  // A busy machine can stall either side, so this takes the middle of three tries.
  shares = List.filled_by(3, _ => measure(20_000)).sorted_by(share => share)
  if shares[1] < 1.0 { 0 } else { 1 }
}
