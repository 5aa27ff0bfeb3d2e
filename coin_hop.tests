import ./console { left_button }
import ./tests/helpers/plain { value_of }

fn Machine.read(self, value: Value) -> Int { value_of(value, [copy @memory[..]]) }
fn Machine.mode(self) -> Mode { Mode.all[@memory[mode_address]] }

fn Machine.hold(edit self, buttons: u8, frames: Int) {
  game = rom()
  for _ in 0..frames { @play_frame(game, buttons) }
}

test "the autopilot wins with all its lives, and all but 3 of the 35 coins" {
  game = rom()
  var machine = Machine.new()
  for _ in 0..1000 {
    if machine.mode() != :won { machine.play_frame(game, autopilot(machine)) }
  }

  expect machine.mode() == :won and machine.read(lives()) == 3 and machine.read(coins()) == 32
}

test "level 1 needs no jump, but level 2 ends the game without one" {
  var machine = Machine.new()
  machine.hold(start_button, 2)
  machine.hold(right_button, 310)
  expect machine.read(level()) == 1 and machine.read(lives()) == 3
  machine.hold(right_button, 150)
  expect machine.mode() == :title and machine.read(lives()) == 0
}

test "walls stop the player, and so does a pause" {
  var machine = Machine.new()
  machine.hold(start_button, 2)
  machine.hold(left_button, 20)
  expect machine.screen().lines()[6].starts_with("#@     o o o")
  machine.hold(start_button | right_button, 20)
  expect machine.mode() == :paused and machine.read(x()) == 1
  machine.hold(0, 1)
  machine.hold(start_button | right_button, 25)
  expect machine.read(x()) == 7 and machine.read(coins()) == 1 and machine.read(tile(7, 6)) == ' '
}
