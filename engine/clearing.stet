// A reset clears a goal's counts, and that mustn't be what earns it. So on a frame of its reset, a
// goal also counts as met if it would be with all its counts at zero. Gates work that out, so that
// a long reset costs nothing.
import ./layout { Layout }
import ./program { Program, Signal, off, on }
import ./pulses { Pulse, Pulses }
import ./wiring { Wired }

// Returns a wire for each challenge, which is on while only the counts keep its goal from being met
// during a reset. For a pulse, it leaves out the frame of the beginning. The second list has the
// wire for each pulse's `if_cleared`.
pub fn add_gates(
  edit wired: Wired,
  found: Pulses,
  edit parts: Layout,
) -> (List<Signal>, List<Signal>) {
  edit source = wired.program
  cleared = Cleared.new(edit source)

  // What has to be off, for the counts to be in the way.
  var obstacles: List<Signal?> = wired.challenges.map(each => each.goal)
  var of_pulses = List.filled(found.pulses.size, off)
  for id, pulse in found.pulses {
    needs_a_count = pulse.checks.of(found.checks).any(check => check.is_reached)
    obstacles[pulse.challenge] = if needs_a_count { none } else { pulse.begun }
    if not needs_a_count { of_pulses[id] = cleared.as_it_begins(pulse, edit source) }
  }

  of_goals = List.filled_by(wired.challenges.size, index => {
    challenge = wired.challenges[index]
    obstacle = obstacles[index] else return off
    if not cleared.reads_a_count(obstacle) { return off }
    is_reset = wired.rules[challenge.rule].is_reset
    all_of(edit source, cleared.parts_of(challenge.goal, source) + [is_reset, obstacle.negated()])
  })

  var wires = parts.add_gates(source, of_goals + of_pulses)
  for_pulses = wires.split_off(of_goals.size)
  (wires, for_pulses)
}

// What each node would say if every count were zero.
type Cleared { signals: List<Signal> = [] }

fn Cleared.new(edit source: Program) -> Cleared {
  var cleared = Cleared {}
  for index in 0..source.nodes.size {
    own = Signal.from_node(index)
    signal = match source.nodes[index] {
      :minimum(input, _) if source.nodes[input.node()] is :count(_, _, _) => off

      // The next frame will look back on this one. So the clearing makes a condition begin, unless
      // that has held on both this frame and the last.
      :delayed(input, _) if cleared.reads_a_count(input) => all_of(edit source, [input, own])
      :conjunction(parts) if parts.of(source.inputs).any(part => cleared.reads_a_count(part)) =>
        all_of(edit source, parts.of(source.inputs).map(part => cleared.of(part)))
      else => own
    }

    cleared.signals.push(signal)
  }

  cleared
}

fn Cleared.of(self, signal: Signal) -> Signal {
  cleared = @signals[signal.node()]
  if signal.inversion() == 0 { cleared } else { cleared.negated() }
}

fn Cleared.reads_a_count(self, signal: Signal) -> Bool { @of(signal) != signal }

// A gate of its own would flip even when there's no reset, so a new conjunction is taken apart.
fn Cleared.parts_of(self, goal: Signal, source: Program) -> List<Signal> {
  whole = @of(goal)
  if whole.node() >= @signals.size
      and whole.inversion() == 0
      and source.nodes[whole.node()] is :conjunction(parts) {
    return parts.of(source.inputs)
  }

  [whole]
}

fn Cleared.as_it_begins(self, pulse: Pulse, edit source: Program) -> Signal {
  rest = @of(pulse.rest)
  if @reads_a_count(pulse.begun) { all_of(edit source, [rest, pulse.begun]) } else { rest }
}

fn all_of(edit source: Program, parts: [Signal]) -> Signal {
  if parts.has(off) { return off }
  needed = parts.filter(part => part != on)
  if needed.size < 2 { return needed.first() else on }
  source.add_conjunction(needed)
}
