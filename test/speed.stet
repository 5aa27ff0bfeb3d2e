// Times Coin Hop and a cartridge side by side, for ten minutes of clumsy play. It fails unless
// 5,000 challenges cost less than the game.
import random { Rng }
import trophy { Cartridge, Challenge, Run, Split }
import trophy/coin_hop { autopilot, coins, is_in, is_jumping, level, lives, tile, x, y }
import trophy/condition { Condition, all_of, always, any_of, at_no_time }
import trophy/console { Machine, left_button }

const frames = 36_000

fn place(edit rng: Rng) -> Condition {
  left = 2 + rng.below(74)
  all_of([level().equals(rng.below(3)), x().at_least(left), x().at_most(left + rng.below(12))])
}

fn deed(edit rng: Rng) -> Condition {
  match rng.below(6) {
    0 => is_jumping().begins()
    1 => coins().increased()
    2 => x().decreased()
    3 => y().equals(2 + rng.below(5))
    4 => tile(u8(rng.below(80)), u8(2 + rng.below(5))).changed()
    else => lives().decreased()
  }
}

// These are hard, so that most of them are still in play at the end. An awarded one costs less.
fn goal(edit rng: Rng) -> Condition {
  (here, there, act) = (place(edit rng), place(edit rng), deed(edit rng))
  match rng.below(5) {
    0 => all_of([here, act, coins().at_least(20 + rng.below(20))])
    1 => all_of([here, act]).times(10 + rng.below(200))
    2 => all_of([here, act.negated()]).in_a_row(60 + rng.below(600))
    3 => all_of([here.once(), there.begins(), act.once().negated(), coins().equals(rng.below(36))])
    else => all_of([
      here.begins(),
      coins().at_least(rng.below(36)),
      always().times(rng.below(200)).negated(),
    ])
  }
}

fn challenge(edit rng: Rng) -> Challenge {
  slip = match rng.below(4) {
    0 => level().changed()
    1 => lives().decreased()
    2 => deed(edit rng)
    else => at_no_time()
  }

  Challenge {
    title: "Generated",
    goal: goal(edit rng),
    pause_if: is_in(:paused),
    reset_if: any_of([is_in(:title), slip]),
  }
}

fn run(edit rng: Rng) -> Run {
  Run {
    title: "Generated",
    start_if: place(edit rng),
    splits: List.filled_by(3, _ => Split { title: "Place", reached_if: place(edit rng) }),
    pause_if: is_in(:paused),
    reset_if: is_in(:title),
  }
}

// Returns the cartridge's time as a share of the game's.
fn measure(count: Size) -> F64 {
  var rng = random.new(1), machine = Machine.new()
  rom = coin_hop.rom()
  challenges = List.filled_by(count, _ => challenge(edit rng))
  runs = List.filled_by(10, _ => run(edit rng))
  start = Clock.monotonic()
  var cartridge = Cartridge.new(machine.memory, challenges, runs)
  compiling = Clock.monotonic() - start

  var game_time = 0s, cartridge_time = 0s, slowest = 0s, player = random.new(2)
  for _ in 0..frames {
    buttons = if player.below(12) == 0 { left_button } else { autopilot(machine) }
    before = Clock.monotonic()
    machine.play_frame(rom, buttons)
    between = Clock.monotonic()
    _ = cartridge.frame(machine.memory)
    spent = Clock.monotonic() - between
    game_time += between - before
    cartridge_time += spent
    slowest = max(slowest, spent)
  }

  awards = cartridge.statuses.count(status => status == :awarded)
  Console.print("{count} challenges, compiled in {compiling.ms()} ms, with {awards} awarded:")
  Console.print(
    "  game {per_frame(game_time)}, cartridge {per_frame(cartridge_time)}, at worst {slowest}"
  )
  cartridge_time.float_seconds() / game_time.float_seconds()
}

fn per_frame(total: Duration) -> Text {
  "{(F64(total.micros()) / F64(frames)).to_fixed(2)}us a frame"
}

fn main() -> u8 {
  _ = measure(1_000)
  _ = measure(20_000)

  // A busy machine can stall either side, so this takes the middle of three tries.
  shares = List.filled_by(3, _ => measure(5_000)).sorted_by(share => share)
  if shares[1] < 1.0 { 0 } else { 1 }
}
