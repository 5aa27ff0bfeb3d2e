// The numbers that a count or a value is compared with.
import ./logic { Logic }
import ./program { Span }

// A comparison with a number, and the wire that has its answer.
pub data Target { number: Int, wire: u32 }

// For minimums in rising order, sets just the wires of those that a value has crossed. `passed` is
// the position of the first one that's off.
pub inline fn pass_targets(
  edit passed: u32,
  value: Int,
  targets: [Target],
  own: Span,
  edit logic: Logic,
) {
  while passed < own.end and targets[passed].number <= value {
    logic.set(targets[passed].wire, true)
    passed += 1
  }

  while passed > own.start and targets[passed - 1].number > value {
    passed -= 1
    logic.set(targets[passed].wire, false)
  }
}
