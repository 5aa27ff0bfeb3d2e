import ./logic { Netlist }
import ./program { Signal }

test "comparisons follow a number that's worked out from this frame and the last" (play: List<i8>) {
  wanted = [-9, 0, 1, 3, 100]
  targets = List.filled_by(10, at => Target { number: wanted[at % 5], wire: u32(at + 1) })
  formulas: List<Formula> = [:given, :previous(0, 256), :product(0, 2), :sum(0, 2)]
  compared = Definition {
    formula: :difference(3, 1),
    equals: Span { start: 0, end: 5 },
    minimums: Span { start: 5, end: 10 },
  }

  var logic = Logic.new(Netlist { wire_count: 11 }), last = 0
  var numbers =
    Numbers.new(formulas.map(formula => Definition { formula }) + [compared], targets, edit logic)
  for given in play {
    numbers.next_frame(edit logic)
    numbers.set(0, given, edit logic)
    numbers.settle(edit logic)
    expected = 3 * Int(given) - last
    expect numbers.value(4) == expected
    for at, number in wanted {
      expect logic.is_on(Signal.from_node(at + 1)) == (expected == number)
      expect logic.is_on(Signal.from_node(at + 6)) == (expected >= number)
    }

    last = given
  }
}
