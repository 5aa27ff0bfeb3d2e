// A toy console to attach a cartridge to. It has 2 KB of memory, four buttons, a screen of
// characters, and a 16-bit processor that runs a program from ROM.

pub module

pub const memory_size = 2048

// The console writes the buttons here before each frame, with these bits.
pub const buttons_address = 0
pub const left_button: u8 = 1
pub const right_button: u8 = 2
pub const jump_button: u8 = 4
pub const start_button: u8 = 8

// The screen shows an ASCII character for each byte from here on, row by row.
pub const screen_address = 0x600
pub const screen_width = 40
pub const screen_height = 8

// The processor runs at 600 kHz. A program that needs longer goes on in the next frame.
const steps_per_frame = 10_000

// `zero` is always 0, and `call` leaves its return address in `link`.
pub type Register = zero | a | b | c | d | e | f | link

// Arithmetic wraps, and addresses wrap around memory. `rom` reads a byte of the ROM's data, which
// is 0 past its end. Each `if_` skips the next instruction unless its comparison holds, and `wait`
// ends the frame.
pub type Op =
  | set
  | add
  | subtract
  | multiply
  | bit_and
  | bit_or
  | shift_right
  | load
  | store
  | rom
  | if_equal
  | if_unequal
  | if_below
  | if_above
  | jump
  | call
  | wait

// An instruction works on `register` and one operand, which is `base` plus `offset`.
pub data Instruction { op: Op, register: Register = :zero, base: Register = :zero, offset: u16 = 0 }

pub data Rom { code: List<Instruction>, bytes: List<u8> = [] }

// Everything but the ROM, so a copy of a Machine is a saved state.
pub type Machine {
  pub readonly memory: [u8; memory_size] = [0; memory_size],
  registers: [u16; 8] = [0; 8],
  counter: Size = 0,
}

pub fn Machine.new() -> Machine { Machine {} }

// A program that runs off the end of its ROM has halted.
pub fn Machine.play_frame(edit self, rom: Rom, buttons: u8) {
  @memory[buttons_address] = buttons
  var next = Int(@counter)
  for _ in 0..steps_per_frame {
    Instruction { op, register, base, offset } = rom.code.get(next) else break
    next += 1
    operand = @registers[Int(base)] +% offset
    edit target = @registers[Int(register)]
    match op {
      :set => target = operand
      :add => target = target +% operand
      :subtract => target = target -% operand
      :multiply => target = target *% operand
      :bit_and => target &= operand
      :bit_or => target |= operand
      :shift_right => target >>= Int(operand % 16)
      :load => target = @memory[operand % memory_size]
      :store => @memory[operand % memory_size] = u8.wrap(target)
      :rom => target = rom.bytes.get(operand) else 0
      :if_equal => if target != operand { next += 1 }
      :if_unequal => if target == operand { next += 1 }
      :if_below => if target >= operand { next += 1 }
      :if_above => if target <= operand { next += 1 }
      :jump => next = operand
      :call => {
        @registers[Int(Register.link)] = u16.wrap(next)
        next = operand
      }
      :wait => break
    }

    @registers[Int(Register.zero)] = 0
  }

  @counter = next
}

// A line for each row. A byte that isn't a printable character shows as a space.
pub fn Machine.screen(self) -> Text {
  cells = @memory[screen_address..screen_address + screen_width * screen_height]
  rows = cells.chunks(screen_width).map(row => {
    row.map(cell => if cell is ' '..='~' { cell } else { ' ' }).utf8_lossy()
  })

  rows.join("\n")
}
