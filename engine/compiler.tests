import ../condition { all_of, always, any_of, at_no_time, bits, byte, flag, word }

test "conditions on one field share its read" {
  var compiler = Compiler.new(16)
  for level in 0..100 { _ = compiler.condition(byte(3).equals(level % 10)) }
  expect compiler.program.nodes.count(node => node is :field(_)) == 1
  expect compiler.program.nodes.count(node => node is :equal(_, _)) == 10
}

test "order, repeats and constants don't prevent sharing" {
  var compiler = Compiler.new(16)
  (a, b) = (flag(0, 0), byte(1).below(9))
  first = compiler.condition(all_of([a, b]))
  size = compiler.program.nodes.size
  expect compiler.condition(all_of([b, always(), a, b])) == first
  expect compiler.condition(any_of([a.negated(), b.negated()])) == first.negated()
  expect compiler.condition(all_of([a, at_no_time()])) == off
  expect compiler.program.nodes.size == size
}

test "a field has to end inside memory" {
  var compiler = Compiler.new(16)
  expect compiler.condition(bits(14, 3, 13).equals(0)) succeeds
  expect compiler.condition(bits(14, 3, 14).equals(0)) fails :outside_memory(_)
  expect compiler.condition(word(0xffff_ffff).equals(0)) fails :outside_memory(_)
}

test "arithmetic that could overflow is refused" {
  var compiler = Compiler.new(16)
  large = word(0).scaled(1 << 46)
  expect compiler.condition(large.equals(0)) succeeds
  expect compiler.condition(large.plus(large).scaled(0).equals(0)) fails :too_large
  expect compiler.condition(byte(0).scaled(Int.min_value()).equals(0)) fails :too_large
}
