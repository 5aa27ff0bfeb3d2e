// Coin Hop, a platform game of three levels for the sample console, and a map of its memory.

pub module

import ./assembler
import ./condition { Condition, Value, bits, byte, flag }
import ./console { Machine, Rom, jump_button, right_button, start_button }

const source: Str = embed "game/coin_hop.asm"
const levels: [u8] = embed "game/levels.txt"

pub fn rom() -> Rom {
  assembler.assemble(source, levels) catch _ { panic("the tests assemble it") }
}

const mode_address = 1
const x_address = 3
const y_address = 4
const map_address = 0x100
const map_row_size = 81

pub type Mode = title | playing | paused | won

pub fn is_in(mode: Mode) -> Condition { byte(mode_address).equals(Int(mode)) }

pub fn level() -> Value { byte(2) }  // From 0 to 2.
pub fn x() -> Value { byte(x_address) }
pub fn y() -> Value { byte(y_address) }  // The top row is 0.
pub fn lives() -> Value { bits(5, 0, 2) }
pub fn coins() -> Value { byte(6, :decimal) }

// From the player's own jump until the landing. A spring doesn't count. If the player jumps again
// as they land, it stays true.
pub fn is_jumping() -> Condition { flag(5, 2) }

// The character at a place in the current level.
pub fn tile(x: u8, y: u8) -> Value { byte(u32(tile_address(x, y))) }

// The buttons that a simple player would press. It starts a game, runs right, and jumps over what's
// in its way. The machine has to be running this game.
pub fn autopilot(machine: Machine) -> u8 {
  memory = machine.memory
  if memory[mode_address] != Int(Mode.playing) {
    return if memory[console.buttons_address] == start_button { 0 } else { start_button }
  }

  here = tile_address(memory[x_address], memory[y_address])
  is_blocked = memory[here + 1] == '#' or memory[here + 2] is '#' | '^'
  if is_blocked { right_button | jump_button } else { right_button }
}

fn tile_address(x: u8, y: u8) -> Int { map_address + Int(y) * map_row_size + x }
