// Looks up the goals that pulses.stet found, on the frames when they may be met. That file has them
// as nodes, and this one as wires and counters.
import ./counters { Counters }
import ./layout { Layout }
import ./logic { Logic }
import ./program { Signal, Span }
import ./pulses { Pulses }
import ./queue { Queue }
import ./wiring { Wired }

pub type PulseTable {
  pub readonly lookups: List<Lookup>,
  bounds: List<Bound>,
  pub readonly pending: Queue = Queue.new(),  // Those that may be met on this frame.
}

// The goal is met when `begun` has come on in this frame, `rest` is on, and each count is within
// its bound. While `is_reset` is on, `if_cleared` can stand in for `rest` and the bounds.
pub data Lookup {
  challenge: u32,
  begun: Signal,
  rest: Signal,
  bounds: Span,
  is_reset: Signal,
  if_cleared: Signal,
}

data Bound { count_id: u32, number: Int, is_reached: Bool }

// `if_cleared` has a wire for each pulse.
pub fn PulseTable.new(
  found: Pulses,
  if_cleared: [Signal],
  wired: Wired,
  parts: Layout,
) -> PulseTable {
  lookups = List.filled_by(found.pulses.size, id => {
    pulse = found.pulses[id]
    Lookup {
      challenge: pulse.challenge,
      begun: parts.wire_of(pulse.begun),
      rest: parts.wire_of(pulse.rest),
      bounds: pulse.checks,
      is_reset: parts.wire_of(wired.rules[wired.challenges[pulse.challenge].rule].is_reset),
      if_cleared: if_cleared[id],
    }
  })

  bounds = found.checks.map(check => {
    :count(count_id) = parts.homes[check.count_node] else panic("every count has a home")
    Bound { count_id, number: check.number, is_reached: check.is_reached }
  })

  PulseTable { lookups, bounds }
}

// Call this when a lookup's `rest` or `if_cleared` has flipped.
pub inline fn PulseTable.notice(edit self, id: u32, gates: Logic) {
  lookup = @lookups[id]
  @pending.add_if(gates.is_on(lookup.rest) | gates.is_on(lookup.if_cleared), id)
}

// After a bookmark, any of them may have begun without a notice.
pub fn PulseTable.notice_all_begun(edit self, gates: Logic) {
  for id, lookup in @lookups {
    if gates.has_flipped(lookup.begun.node()) { @pending.add(u32(id)) }
  }
}

pub inline fn PulseTable.clear_pending(edit self) { @pending.clear() }

pub inline fn PulseTable.is_met(self, id: u32, gates: Logic, counts: Counters) -> Bool {
  lookup = @lookups[id]
  if not gates.has_flipped(lookup.begun.node()) { return false }
  if gates.is_on(lookup.if_cleared) and gates.is_on(lookup.is_reset) { return true }
  gates.is_on(lookup.rest)
    and lookup.bounds.of(@bounds)
      .all(bound => (counts.value(bound.count_id) >= bound.number) == bound.is_reached)
}

// What `is_met` returns.
pub spec fn PulseTable.says(self, id: u32, gates: Logic, counts: Counters) -> Bool {
  lookup = @lookups.get(id) else return false
  if not gates.is_flipped(lookup.begun.node()) { return false }
  if gates.is_signal_on(lookup.if_cleared) and gates.is_signal_on(lookup.is_reset) { return true }
  gates.is_signal_on(lookup.rest) and every at in Int(lookup.bounds.start)..lookup.bounds.end {
    @bounds.get(at) is some(bound)
      and (counts.count(bound.count_id) >= bound.number) == bound.is_reached
  }
}
