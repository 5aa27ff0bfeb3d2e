// A goal such as "reach the pole within ten seconds" can only be met on the frame when something
// begins. So its counts needn't be followed as they pass their targets. They're only looked up on
// that frame, and only if the rest of the goal holds.
import ./program { Program, Signal, Span }
import ./wiring { Wired }

// The goal is met when `rest` is on, `begun` has come on in this frame, and all its checks pass.
// `rest` includes `begun`. These signals are of nodes.
pub data Pulse { challenge: u32, rest: Signal, begun: Signal, checks: Span }

// Whether a count has to have reached a number, or mustn't have.
pub data Check { count_node: u32, number: Int, is_reached: Bool }

pub data Pulses { pulses: List<Pulse> = [], checks: List<Check> = [] }

// If more goals than this begin together, it's quicker to leave them all to gates.
const most_goals_at_once = 64

// Replaces each such goal with its `rest`, which is added to the end of the program.
pub fn take_from(edit wired: Wired) -> Pulses {
  edit source = wired.program
  beginnings = wired.challenges.map(each => beginning_in(source, each.goal))
  var goal_counts = List.filled(source.nodes.size, u32(0))
  for beginning in beginnings {
    if beginning is some(signal) { goal_counts[signal.node()] += 1 }
  }

  var found = Pulses {}
  for index, edit challenge in wired.challenges {
    beginning = beginnings[index] else continue
    if goal_counts[beginning.node()] > most_goals_at_once { continue }
    challenge.goal = found.add(edit source, u32(index), challenge.goal, beginning)
  }

  found
}

fn Pulses.add(
  edit self,
  edit source: Program,
  challenge: u32,
  goal: Signal,
  beginning: Signal,
) -> Signal {
  begun = what_begins(source, beginning) else panic("it was found by this test")
  first_check = u32(@checks.size)
  var others = List<Signal>()
  parts = if goal == beginning { Span {} } else { parts_of(source, goal) }
  for part in parts.of(source.inputs) {
    if source.nodes[part.node()] is :minimum(count, number)
        and source.nodes[count.node()] is :count(_, _, _) {
      @checks.push(Check { count_node: count.node(), number, is_reached: part.inversion() == 0 })
    } else if part != beginning {
      others.push(part)
    }
  }

  rest = if others.is_empty() { begun } else { source.add_conjunction(others + [begun]) }
  @pulses.push(Pulse {
    challenge,
    rest,
    begun,
    checks: Span { start: first_check, end: u32(@checks.size) },
  })

  rest
}

// The goal itself if it's a beginning, or else the last of its parts that is.
fn beginning_in(source: Program, goal: Signal) -> Signal? {
  if what_begins(source, goal) is not none { return goal }
  parts_of(source, goal).of(source.inputs).last_where(part => what_begins(source, part) is not none)
}

// Recognizes what the compiler makes of `condition.begins()`, and returns the condition.
fn what_begins(source: Program, signal: Signal) -> Signal? {
  [now, before] = parts_of(source, signal).of(source.inputs) else return none
  if before.inversion() == 1 and source.nodes[before.node()] == :delayed(now, 1) {
    now
  } else {
    none
  }
}

// This is empty unless the signal is a conjunction.
inline fn parts_of(source: Program, signal: Signal) -> Span {
  if signal.inversion() == 0 and source.nodes[signal.node()] is :conjunction(parts) {
    parts
  } else {
    Span {}
  }
}
