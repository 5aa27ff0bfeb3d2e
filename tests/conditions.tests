import ../condition { Condition, Value, all_of, always, any_of, at_no_time, bits, byte, flag, word }
import ./helpers/plain { Checker }

fn value_of(value: Value, memory: [u8]) -> Int { plain.value_of(value, [copy memory]) }

fn holds(condition: Condition, memory: [u8]) -> Bool {
  var checker = Checker { condition }
  checker.check([copy memory])
}

test "packed fields are read in each encoding" {
  memory: List<u8> = [0x95, 0x12, 0xfe]
  expect value_of(byte(0), memory) == 0x95
  expect value_of(word(0), memory) == 0x1295
  expect value_of(bits(0, 4, 8), memory) == 0x29
  expect value_of(byte(2, :signed), memory) == -2
  expect value_of(word(0, :decimal), memory) == 1295
  expect value_of(word(0, :ones), memory) == 6
  expect holds(flag(0, 7), memory) and not holds(flag(0, 6), memory)
}

test "comparisons agree with Stet's own" (a: u8, b: u8, number: Int) {
  memory = [a, b]
  expect holds(byte(0).equals(number), memory) == (a == number)
  expect holds(byte(0).at_least(number), memory) == (a >= number)
  expect holds(byte(0).at_most(number), memory) == (a <= number)
  expect holds(byte(0).below(number), memory) == (a < number)
  expect holds(byte(0).matches(byte(1)), memory) == (a == b)
  expect holds(byte(0).exceeds(byte(1)), memory) == (a > b)
  expect value_of(byte(0).scaled(256).plus(byte(1)), memory) == Int(a) * 256 + b
}

test "conditions combine" {
  memory = [u8(each(0..4))]
  both = [flag(0, 0), flag(0, 1)]
  expect holds(all_of(both), memory) == (memory[0] == 3)
  expect holds(any_of(both), memory) == (memory[0] != 0)
  expect holds(always(), memory) and not holds(at_no_time(), memory)
}
