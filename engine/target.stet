// The numbers that a count or a value is compared with.
import ./logic { Logic }
import ./program { Span }

// A comparison with a number, and the wire that has its answer.
pub data Target { number: Int, wire: u32 }

// Their numbers rise, and each has a wire of its own.
spec fn are_in_order(targets: [Target], own: Span) -> Bool {
  own.end <= targets.size and every later in own.start..own.end, at in own.start..later {
    targets[at].number <= targets[later].number and targets[at].wire != targets[later].wire
  }
}

spec fn are_on_below(passed: Int, targets: [Target], own: Span, logic: Logic) -> Bool {
  own.start <= passed <= own.end <= targets.size
    and every at in own.start..own.end { logic.is_high(targets[at].wire) == (at < passed) }
}

// For minimums in rising order, sets just the wires of those that a value has crossed. `passed` is
// the position of the first one that's off.
pub inline fn pass_targets(
  edit passed: u32,
  value: Int,
  targets: [Target],
  own: Span,
  edit logic: Logic,
) {
  claim if are_in_order(targets, own) and are_on_below(old passed, targets, own, old logic) {
    are_on_below(passed, targets, own, logic)
      and every at in own.start..own.end { (at < passed) == (targets[at].number <= value) }
  }

  claim passed <= own.start or targets[passed - 1].number <= value
  claim passed >= own.end or value < targets[passed].number

  spec was_right = are_in_order(targets, own) and are_on_below(passed, targets, own, logic)
  while passed < own.end and targets[passed].number <= value {
    invariant if was_right { are_on_below(passed, targets, own, logic) }

    logic.set(targets[passed].wire, true)
    passed += 1
  }

  while passed > own.start and targets[passed - 1].number > value {
    invariant passed >= own.end or (passed < targets.size and targets[passed].number > value)

    passed -= 1
    logic.set(targets[passed].wire, false)
  }
}
