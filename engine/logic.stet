// Wires that are on or off, and the AND gates between them.
//
// A gate only keeps the number of its inputs that are off. A change spreads in waves: the edges of
// the wires that flipped are copied into one list, a flat loop applies them, and the gates that
// went to or from zero flip in the next wave. So there's hardly a branch to mispredict.
import masks
import ./program { Signal, Span }
import ./queue { Queue }

// Here a Signal's node is a wire. Wire 0 is always off, and the gates' wires follow it.
pub const first_gate = 1

pub const max_inputs = 255

// A sink is a gate with no wire, which the owner reads. A gate's Span is in `inputs`.
pub data Netlist {
  wire_count: Size = first_gate,
  inputs: List<Signal> = [],
  gates: List<Span> = [],
  sinks: List<Span> = [],
  taps: List<Tap> = [],
}

// Lets more gates follow the wires that aren't gates', by giving each of those one that never
// switches.
pub fn Netlist.skip_other_wires(edit self) {
  start = u32(@inputs.size)
  @inputs.push(program.off)
  @gates.grow_to(@wire_count - first_gate, Span { start, end: start + 1 })
}

// Asks for a notice whenever a wire flips.
pub data Tap { wire: u32, notice: u32 }

pub type Logic {
  states: List<u8>,
  fans: List<Fan>,  // One for each wire, and one more that marks the end.
  edges: List<u32>,
  stretches: List<Stretch>,
  gates: Gates,
  pub sinks: Sinks,

  // The signals that have come on in this frame, and how many of them have been passed on.
  flips: Queue = Queue.new(),
  spread: Size = 0,

  // A wire can flip and flip back before it settles, so these may repeat. The owner clears them.
  pub readonly notices: Queue = Queue.new(),

  heard: ProofOnly<List<u8>> = proof_only([]),  // The states that the owner last caught up with.
}
  // No change goes unnoticed.
  claim every wire: u32 {
    is_high(@states, wire) == is_high(@heard, wire)
      or has_flip_of(wire, @flips, @spread)
      or are_all_sent(wire, @fans, @edges, @notices)
  }
  claim @spread <= @flips.size

spec fn has_flip_of(wire: Int, flips: Queue, first: Size) -> Bool {
  any at in first..flips.size { flips.item(at) >> 1 == wire }
}

spec fn is_tapped(wire: Int, notice: Int, fans: [Fan], edges: [u32]) -> Bool {
  0 <= wire < fans.size - 1 and any at in Int(fans[wire].notices)..fans[wire + 1].gates {
    at < edges.size and edges[at] == notice
  }
}

spec fn are_all_sent(wire: Int, fans: [Fan], edges: [u32], notices: Queue) -> Bool {
  every notice: u32 {
    if is_tapped(wire, notice, fans, edges) { notices.has(notice) }
  }
}

pub spec fn Logic.has_tap(self, wire: Int, notice: Int) -> Bool {
  is_tapped(wire, notice, @fans, @edges)
}

pub spec fn Logic.was_heard_high(self, wire: Int) -> Bool { is_high(@heard, wire) }

pub spec fn Logic.is_all_heard(self) -> Bool {
  every wire: u32 { @was_heard_high(wire) == @is_high(wire) }
}

// The bits of a wire's state.
const is_on_bit: u8 = 1
const has_flipped_bit: u8 = 2

// Where a wire's edges of each kind start. An edge is twice its gate's number, plus one if the gate
// wants the wire to be off.
data Fan { gates: u32, sinks: u32, notices: u32, stretches: u32 }

// Edges to gates that are next to each other, which are applied 64 at a time.
data Stretch { first_edge: u32, size: u32, is_to_sinks: Bool }

pub const shortest_stretch = 8

// The queues hold twice a gate's number, plus one if the input, or the gate, has gone off.
type Gates { inputs_off: List<u8>, arriving: Queue = Queue.new(), switched: Queue = Queue.new() }

// The owner reads the sinks in rows of this many.
pub const row_size = 32

pub type Sinks {
  inputs_off: List<u8>,
  arriving: Queue = Queue.new(),
  is_touched: List<u8>,  // 1 for each row that an edge has reached.
}

// Every wire that isn't a gate's starts off. Gates that share a busy input should be next to each
// other.
pub fn Logic.new(take netlist: Netlist) -> Logic {
  claim every tap in netlist.taps { result.has_tap(tap.wire, tap.notice) }

  var logic = Logic {
    states: List.filled(netlist.wire_count, u8(0)),
    fans: [],
    edges: [],
    stretches: [],
    gates: Gates.new(netlist),
    sinks: Sinks.new(netlist),
  }

  logic.lay_out_edges(netlist)
  logic.check_taps(netlist.taps)
  logic.flip_switched_gates()
  logic
}

// Laying out the edges isn't proved, so this checks the part that the claims rely on.
fn Logic.check_taps(self, taps: [Tap]) {
  claim every tap in taps { @has_tap(tap.wire, tap.notice) }

  var next = @fans.map(fan => fan.notices)
  for tap in taps {
    invariant every wire, fan in @fans { next[wire] >= fan.notices }

    at = next[tap.wire]
    if at >= @fans[Int(tap.wire) + 1].gates or @edges[at] != tap.notice {
      panic("a wire's notices are laid out in the order of its taps")
    }

    next[tap.wire] = at + 1
  }
}

// Says that the owner knows how the wires are now. This is only for the proofs.
pub inline fn Logic.mark_heard(edit self) {
  claim @is_all_heard()

  @heard = proof_only(@states)
}

pub inline fn Logic.clear_notices(edit self) {
  @mark_heard()
  @notices.clear()
}

pub inline fn Logic.add_notice(edit self, notice: u32) { @notices.add(notice) }

pub spec fn Logic.is_high(self, wire: Int) -> Bool { is_high(@states, wire) }

spec fn is_high(states: [u8], wire: Int) -> Bool { ((states.get(wire) else 0) & is_on_bit) != 0 }

pub spec fn Logic.is_signal_on(self, signal: Signal) -> Bool {
  @is_high(signal.node()) == (signal.inversion() == 0)
}

pub inline fn Logic.is_on(self, signal: Signal) -> Bool {
  claim result == (@is_high(signal.node()) == (signal.inversion() == 0))

  u32(@states[signal.node()] & is_on_bit) != signal.inversion()
}

pub spec fn Logic.is_flipped(self, wire: Int) -> Bool {
  (@states.get(wire) else 0) >= has_flipped_bit
}

// Whether a wire differs from how the last frame left it.
pub inline fn Logic.has_flipped(self, wire: u32) -> Bool { @states[wire] >= has_flipped_bit }

// The signals that are on, and weren't on the last frame. Some may be there twice.
pub fn Logic.newly_on(self) -> List<u32> {
  @flips.items().filter(signal => @is_on(Signal(signal)) and @has_flipped(signal >> 1))
}

// Takes a signal to have been off on the last frame.
pub fn Logic.mark_newly_on(edit self, signal: Signal) {
  require @is_settled()

  claim every wire: u32 { @is_high(wire) == (old self).is_high(wire) }

  if not @is_on(signal) { return }
  @states[signal.node()] |= has_flipped_bit
  @flips.add(u32(signal))
  @spread = @flips.size
}

pub fn Logic.wire_count(self) -> Size { @states.size }

// Sets a wire that isn't a gate's.
pub inline fn Logic.set(edit self, wire: u32, is_on: Bool) {
  claim @is_high(wire) == is_on
  claim every other: u32 {
    other == wire or @is_high(other) == (old self).is_high(other)
  }

  (has_flipped, signal) = set_state(edit @states, wire, is_on)
  @flips.add_if(has_flipped, signal)
}

// Sets the wire that `answer` returns for each item.
pub inline fn Logic.set_each<T>(edit self, items: [T], answer: fn(T) -> (u32, Bool)) {
  for item in items {
    (wire, is_on) = answer(item)
    @set(wire, is_on)
  }
}

pub inline fn Logic.is_settled(self) -> Bool { @spread == @flips.size }

// How many times a wire has flipped in this frame.
pub fn Logic.flip_count(self) -> Size { @flips.size }

// Brings every gate up to date with the wires that were set.
pub simd fn Logic.settle(edit self) {
  claim @is_settled()
  claim every notice: u32 {
    if (old @notices).has(notice) { @notices.has(notice) }
  }

  var wave_start = @spread
  while wave_start < @flips.size {
    @spread_flips(replace(edit wave_start, @flips.size))
    @gates.apply_arriving()
    @flip_switched_gates()
  }

  flips = @flips.items()[@spread..]
  fans = @fans[..]
  @sinks.arriving.add_runs(@edges, flips, signal => {
    (Span { start: fans[signal >> 1].sinks, end: fans[signal >> 1].notices }, signal & 1)
  })

  @notices.add_runs(@edges, flips, signal => {
    (Span { start: fans[signal >> 1].notices, end: fans[(signal >> 1) + 1].gates }, 0)
  })

  @sinks.apply_arriving()
  @spread = @flips.size
}

pub inline fn Logic.next_frame(edit self) {
  require @is_settled()

  claim every wire: u32 { @is_high(wire) == (old self).is_high(wire) }

  edit states = @states[..]
  for signal in @flips.items() { states[signal >> 1] &= is_on_bit }

  @flips.clear()
  @spread = 0
}

// Returns whether the wire flipped, and its signal that's now on.
inline fn set_state(edit states: [u8], wire: u32, is_on: Bool) -> (Bool, u32) {
  state = states[wire]
  flip = (state ^ u8(Int(is_on))) & is_on_bit
  states[wire] = state ^ (flip * (is_on_bit | has_flipped_bit))
  (flip != 0, u32(Signal.showing(wire, is_on)))
}

inline fn Logic.spread_flips(edit self, first: Size) {
  flips = @flips.items()[first..]
  fans = @fans[..]
  @gates.arriving.add_runs(@edges, flips, signal => {
    (Span { start: fans[signal >> 1].gates, end: fans[signal >> 1].sinks }, signal & 1)
  })

  for signal in flips {
    for index in fans[signal >> 1].stretches..fans[(signal >> 1) + 1].stretches {
      stretch = @stretches[index]
      first_entry = stretch.first_edge ^ (signal & 1)
      if stretch.is_to_sinks {
        @sinks.apply_stretch(first_entry, stretch.size)
      } else {
        @gates.apply_stretch(first_entry, stretch.size)
      }
    }
  }
}

inline fn Logic.flip_switched_gates(edit self) {
  for position in 0..@gates.switched.size {
    gate = @gates.switched.items()[position] >> 1
    @set(gate, @gates.inputs_off[gate] == 0)
  }

  @gates.switched.clear()
}

// At first every wire is off. A stretch can read a whole vector from the last gate.
fn count_inputs_off(first: Size, gates: [Span], inputs: [Signal]) -> List<u8> {
  var inputs_off = List.filled(first + gates.size + 64, u8(1))
  for index, gate in gates {
    inputs_off[first + index] = u8(gate.of(inputs).sum(input => 1 - input.inversion()))
  }

  inputs_off
}

fn Gates.new(netlist: Netlist) -> Gates {
  var gates = Gates { inputs_off: count_inputs_off(first_gate, netlist.gates, netlist.inputs) }
  for wire, count in gates.inputs_off { gates.switched.add_if(count == 0, u32(2 * wire)) }
  gates
}

inline fn Gates.apply_arriving(edit self) {
  edit inputs_off = @inputs_off[..]
  @switched.add_chosen(@arriving.items(), entry => {
    went_off = Int(entry & 1)
    larger = Int(inputs_off[entry >> 1]) + went_off
    inputs_off[entry >> 1] = u8(larger + went_off - 1)
    (larger == 1, entry)
  })

  @arriving.clear()
}

simd fn Gates.apply_stretch(edit self, first_entry: u32, size: u32) {
  switches_at = u8(1 - (first_entry & 1))
  for done in 0..Int(size) by 64 {
    (entry, lanes) = (first_entry + u32(2 * done), min(size - done, 64))
    before = apply_to_neighbors(edit @inputs_off, entry, lanes)
    switching = masks.bitmask_x64(lane => before[lane] == switches_at)
    @switched.add_bits(switching & (u64.max_value() >> (64 - lanes)), entry, 2)
  }
}

fn Sinks.new(netlist: Netlist) -> Sinks {
  rows = netlist.sinks.size.ceil_div(row_size)
  Sinks {
    inputs_off: count_inputs_off(0, netlist.sinks, netlist.inputs),
    is_touched: List.filled_by(rows.round_up(64), row => u8(Int(row < rows))),
  }
}

// A bit for each sink in a row that's on.
pub inline fn Sinks.row(self, index: u32) -> u32 {
  row = @inputs_off[Int(index) * row_size..(Int(index) + 1) * row_size]
  masks.bitmask_x32(lane => row[lane] == 0)
}

// Adds the rows that may have changed since the last call.
pub inline fn Sinks.take_touched_rows(edit self, edit rows: Queue) {
  for first in 0..@is_touched.size by 64 {
    edit part = @is_touched[first..first + 64]
    rows.add_bits(masks.bitmask_x64(lane => part[lane] != 0), u32(first), 1)
    for lane in 0..64 { part[lane] = 0 }
  }
}

inline fn Sinks.apply_arriving(edit self) {
  edit inputs_off = @inputs_off[..]
  edit is_touched = @is_touched[..]
  for entry in @arriving.items() {
    inputs_off[entry >> 1] = u8(inputs_off[entry >> 1] + 2 * Int(entry & 1) - 1)
    is_touched[entry / (2 * row_size)] = 1
  }

  @arriving.clear()
}

inline fn Sinks.apply_stretch(edit self, first_entry: u32, size: u32) {
  for done in 0..Int(size) by 64 {
    (entry, lanes) = (first_entry + u32(2 * done), min(size - done, 64))
    _ = apply_to_neighbors(edit @inputs_off, entry, lanes)
    for lane in [0, lanes >> 1, lanes - 1] { @is_touched[u32((entry >> 1) + lane) / row_size] = 1 }
  }
}

// Applies an entry to its gate and the next few, and returns what 64 of them were before.
inline fn apply_to_neighbors(edit inputs_off: [u8], entry: u32, lanes: Int) -> [u8; 64] {
  edit counters = inputs_off[Int(entry >> 1)..Int(entry >> 1) + 64]
  used = lane_masks[64 - lanes..128 - lanes]
  var before = [u8(0); 64], after = [u8(0); 64]
  for lane in 0..64 { before[lane] = counters[lane] }
  step = step_for(entry)
  for lane in 0..64 { after[lane] = before[lane] +% (step & used[lane]) }
  for lane in 0..64 { counters[lane] = after[lane] }
  before
}

// 1 or 255, which takes one away when it's added to a byte.
inline fn step_for(entry: u32) -> u8 { u8.wrap(2 * Int(entry & 1) - 1) }

const lane_masks: List<u8> = List.filled(64, u8(255)) + List.filled(64, u8(0))

// Sorts the edges by their wires and kinds, and then takes the stretches out.
fn Logic.lay_out_edges(edit self, netlist: Netlist) {
  proved require @is_all_heard()

  var ends = List.filled(3 * netlist.wire_count, u32(0)), total: u32 = 0
  netlist.each_edge((bucket, _) => { ends[bucket] += 1 })
  for edit end in ends { (end, total) = (total, total + end) }
  @edges = List.filled(total + queue.stride, u32(0))
  netlist.each_edge((bucket, edge) => {
    @edges[ends[bucket]] = edge
    ends[bucket] += 1
  })

  var start: u32 = 0, kept: u32 = 0
  @fans.reserve_exact(netlist.wire_count + 1)
  for wire in 0..netlist.wire_count {
    var firsts = [u32(0); 3]
    stretches = u32(@stretches.size)
    for kind in 0..3 {
      firsts[kind] = kept
      end = ends[3 * wire + kind]
      kept = @keep_lone_edges(Span { start, end }, kind, kept)
      start = end
    }

    @fans.push(Fan { gates: firsts[0], sinks: firsts[1], notices: firsts[2], stretches })
  }

  @fans.push(Fan { gates: kept, sinks: kept, notices: kept, stretches: u32(@stretches.size) })
  @edges.truncate(kept + queue.stride)
  @edges.shrink_to_fit()
}

// Each wire has a bucket for each of these kinds of edge.
const to_gate = 0
const to_sink = 1
const to_owner = 2

inline fn Netlist.each_edge(self, visit: fn(Int, u32)) {
  for index, gate in @gates {
    for input in gate.of(@inputs) {
      visit(3 * Int(input.node()) + to_gate, u32(2 * (first_gate + index)) + input.inversion())
    }
  }

  for index, sink in @sinks {
    for input in sink.of(@inputs) {
      visit(3 * Int(input.node()) + to_sink, u32(2 * index) + input.inversion())
    }
  }

  for tap in @taps { visit(3 * Int(tap.wire) + to_owner, tap.notice) }
}

// Moves a bucket's edges that aren't in a stretch down to `to`, and returns where they end.
inline fn Logic.keep_lone_edges(edit self, bucket: Span, kind: Int, to: u32) -> u32 {
  proved require @is_all_heard()

  var at = bucket.start, kept = to
  while at < bucket.end {
    first_edge = @edges[at]
    var size: u32 = 1
    if kind != to_owner and bucket.end - at >= shortest_stretch {
      while at + size < bucket.end and @edges[at + size] == first_edge + 2 * size { size += 1 }
    }

    if size >= shortest_stretch {
      @stretches.push(Stretch { first_edge, size, is_to_sinks: kind == to_sink })
      at += size
    } else {
      @edges[kept] = first_edge
      (at, kept) = (at + 1, kept + 1)
    }
  }

  kept
}
