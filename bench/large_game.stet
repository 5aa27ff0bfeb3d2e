// Stands in for a larger game, with 64 KB of memory and 30 levels, and generates its challenges.
import random { Rng }
import trophy { Challenge }
import trophy/condition { Condition, all_of, any_of, bits, byte, flag }

const memory_size = 65_536
const level_count = 30
const frames_per_level = 3_600

const level_address = 0
const paused_address = 1
const deaths_address = 2
const first_variable = 16

pub type LargeGame {
  pub readonly memory: List<u8>,
  busy_addresses: List<u32>,
  rng: Rng,
  frame: Int = 0,
}

pub fn LargeGame.new() -> LargeGame {
  var rng = random.new(3)
  var addresses = List.filled_by(memory_size - first_variable - 1, i => u32(first_variable + i))
  rng.shuffle(edit addresses)
  memory = List.filled_by(memory_size, i => u8(if i < first_variable { 0 } else { rng.below(256) }))
  LargeGame { memory, busy_addresses: addresses[..2_000], rng }
}

// Changes 200 busy bytes. The player pauses for two seconds in every 40, and dies now and then.
pub fn LargeGame.play_frame(edit self) {
  @frame += 1
  @memory[level_address] = u8(@frame / frames_per_level % level_count)
  @memory[paused_address] = u8(Int(@frame % 2_400 >= 2_280))
  if @rng.below(1_500) == 0 { @memory[deaths_address] = @memory[deaths_address] +% 1 }
  for _ in 0..200 {
    address = @busy_addresses[@rng.below(@busy_addresses.size)]
    @memory[address] ^= u8(1 + @rng.below(255))
  }
}

// Each challenge reads one busy field, and one from anywhere in memory. With `is_in_a_level` off,
// it counts all through the game.
pub fn LargeGame.challenge(self, edit rng: Rng, is_in_a_level: Bool) -> Challenge {
  var parts: List<Condition> = [
    event_at(@busy_addresses[rng.below(@busy_addresses.size)], edit rng),
    state_at(u32(first_variable + rng.below(memory_size - first_variable - 1)), edit rng),
  ]

  var slips: List<Condition> = [byte(deaths_address).changed()]
  if is_in_a_level {
    here = byte(level_address).equals(rng.below(level_count))
    parts.push(here)
    slips.push(if rng.below(2) == 0 { here.negated() } else { byte(level_address).changed() })
  }

  Challenge {
    title: "Generated",
    goal: if rng.below(4) == 0 {
      all_of(parts).in_a_row(100 + rng.below(900))
    } else {
      all_of(parts).times(100 + rng.below(5_000))
    },
    pause_if: flag(paused_address, 0),
    reset_if: any_of(slips),
  }
}

fn event_at(address: u32, edit rng: Rng) -> Condition {
  field = bits(address, rng.below(4), 2 + rng.below(7))
  match rng.below(5) {
    0 => field.increased()
    1 => field.changed()
    2 => flag(address, rng.below(8)).begins()
    else => state_at(address, edit rng)
  }
}

fn state_at(address: u32, edit rng: Rng) -> Condition {
  match rng.below(4) {
    0 => flag(address, rng.below(8))
    1 => bits(address, rng.below(6), 2).equals(rng.below(4))
    2 => byte(address).below(rng.below(256))
    else => bits(address, 0, 16).at_least(rng.below(65_536))
  }
}
