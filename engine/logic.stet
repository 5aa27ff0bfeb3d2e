// Wires that are on or off, and the AND gates between them.
//
// A gate only keeps the number of its inputs that are off. A change spreads in waves: the edges of
// the wires that flipped are copied into one list, a flat loop applies them, and the gates that
// went to or from zero flip in the next wave. So there's hardly a branch to mispredict.
import hint
import masks
import ./program { Signal, Span }
import ./queue { Queue }

// Here a Signal's node is a wire. Wire 0 is always off, and the gates' wires follow it.
pub const first_gate = 1

pub const max_inputs = 255

// A sink is a gate with no wire, whose changes go to the owner. A gate's Span is in `inputs`.
pub data Netlist {
  wire_count: Size = first_gate,
  inputs: List<Signal> = [],
  gates: List<Span> = [],
  sinks: List<Span> = [],
  taps: List<Tap> = [],
}

// Asks for a notice whenever a wire flips.
pub data Tap { wire: u32, notice: u32 }

pub type Logic {
  states: List<u8>,
  fans: List<Fan>,  // One for each wire, and one more that marks the end.
  edges: List<u32>,
  stretches: List<Stretch>,
  gates: Gates,
  pub sinks: Gates,

  // The signals that have come on in this frame, and how many of them have been passed on.
  flips: Queue = Queue.new(),
  spread: Size = 0,

  // A wire can flip and flip back before it settles, so these may repeat. The owner clears them.
  pub notices: Queue = Queue.new(),
}

// The bits of a wire's state.
const is_on_bit: u8 = 1
const has_flipped_bit: u8 = 2

// Where a wire's edges of each kind start. An edge is twice its gate's number, plus one if the gate
// wants the wire to be off.
data Fan { gates: u32, sinks: u32, notices: u32, stretches: u32 }

// Edges to gates that are next to each other, which are applied 64 at a time.
data Stretch { first_edge: u32, size: u32, is_to_sinks: Bool }

const shortest_stretch = 12

// The queues hold twice a gate's number, plus one if the input, or the gate, has gone off.
pub type Gates {
  inputs_off: List<u8>,
  arriving: Queue = Queue.new(),
  pub switched: Queue = Queue.new(),
}

// Every wire that isn't a gate's starts off. Gates that share a busy input should be next to each
// other.
pub fn Logic.new(netlist: Netlist) -> Logic {
  var logic = Logic {
    states: List.filled(netlist.wire_count, u8(0)),
    fans: [],
    edges: [],
    stretches: [],
    gates: Gates.new(first_gate, netlist.gates, netlist.inputs),
    sinks: Gates.new(0, netlist.sinks, netlist.inputs),
  }

  logic.lay_out_edges(netlist)
  logic.flip_switched_gates()
  logic
}

pub inline fn Logic.is_on(self, signal: Signal) -> Bool {
  u32(@states[signal.node()] & is_on_bit) != signal.inversion()
}

// Whether a wire differs from how the last frame left it.
pub inline fn Logic.has_flipped(self, wire: u32) -> Bool { @states[wire] >= has_flipped_bit }

// The signals that are on, and weren't on the last frame. Some may be there twice.
pub fn Logic.newly_on(self) -> List<u32> {
  @flips.items().filter(signal => @is_on(Signal(signal)) and @has_flipped(signal >> 1))
}

// Takes a signal to have been off on the last frame.
pub fn Logic.mark_newly_on(edit self, signal: Signal) {
  require @is_settled()

  if not @is_on(signal) { return }
  @states[signal.node()] |= has_flipped_bit
  @flips.add(u32(signal))
  @spread = @flips.size
}

pub fn Logic.wire_count(self) -> Size { @states.size }

// Sets a wire that isn't a gate's.
pub inline fn Logic.set(edit self, wire: u32, is_on: Bool) {
  (has_flipped, signal) = set_state(edit @states, wire, is_on)
  @flips.add_if(has_flipped, signal)
}

// Sets the wire that `answer` returns for each item.
pub inline fn Logic.set_each<T>(edit self, items: [T], answer: fn(T) -> (u32, Bool)) {
  edit states = @states[..]
  @flips.add_chosen(items, item => {
    (wire, is_on) = answer(item)
    set_state(edit states, wire, is_on)
  })
}

pub inline fn Logic.is_settled(self) -> Bool { @spread == @flips.size }

// How many times a wire has flipped in this frame.
pub fn Logic.flip_count(self) -> Size { @flips.size }

// Brings every gate up to date with the wires that were set.
pub simd fn Logic.settle(edit self) {
  first_flip = @spread
  while not @is_settled() {
    @spread_flips()
    @gates.apply_arriving()
    @flip_switched_gates()
  }

  flips = @flips.items()[first_flip..]
  fans = @fans[..]
  @sinks.arriving.add_runs(@edges, flips, signal => {
    (Span { start: fans[signal >> 1].sinks, end: fans[signal >> 1].notices }, signal & 1)
  })

  @notices.add_runs(@edges, flips, signal => {
    (Span { start: fans[signal >> 1].notices, end: fans[(signal >> 1) + 1].gates }, 0)
  })

  @sinks.apply_arriving()
}

pub inline fn Logic.next_frame(edit self) {
  require @is_settled()

  edit states = @states[..]
  for signal in @flips.items() { states[signal >> 1] &= is_on_bit }
  @flips.clear()
  @spread = 0
}

// Returns whether the wire flipped, and its signal that's now on.
inline fn set_state(edit states: [u8], wire: u32, is_on: Bool) -> (Bool, u32) {
  state = states[wire]
  flip = (state ^ u8(Int(is_on))) & is_on_bit
  states[wire] = state ^ (flip * (is_on_bit | has_flipped_bit))
  (flip != 0, wire * 2 + u32(Int(not is_on)))
}

inline fn Logic.spread_flips(edit self) {
  flips = @flips.items()[@spread..]
  @spread = @flips.size
  fans = @fans[..]
  @gates.arriving.add_runs(@edges, flips, signal => {
    (Span { start: fans[signal >> 1].gates, end: fans[signal >> 1].sinks }, signal & 1)
  })

  for signal in flips {
    for index in fans[signal >> 1].stretches..fans[(signal >> 1) + 1].stretches {
      stretch = @stretches[index]
      edit readers = if stretch.is_to_sinks { @sinks } else { @gates }
      readers.apply_stretch(stretch.first_edge ^ (signal & 1), stretch.size)
    }
  }
}

inline fn Logic.flip_switched_gates(edit self) {
  edit states = @states[..]
  inputs_off = @gates.inputs_off[..]
  @flips.add_chosen(@gates.switched.items(), entry => {
    set_state(edit states, entry >> 1, inputs_off[entry >> 1] == 0)
  })

  @gates.switched.clear()
}

fn Gates.new(first: Size, gates: [Span], inputs: [Signal]) -> Gates {
  // A stretch can read a whole vector from the last gate.
  var all = Gates { inputs_off: List.filled(first + gates.size + 64, u8(0)) }
  for index, gate in gates {
    var inputs_off = 0
    for input in gate.of(inputs) { inputs_off += 1 - input.inversion() }
    all.inputs_off[first + index] = u8(inputs_off)
    all.switched.add_if(inputs_off == 0, u32(2 * (first + index)))
  }

  all
}

inline fn Gates.apply_arriving(edit self) {
  edit inputs_off = @inputs_off[..]
  @switched.add_chosen(@arriving.items(), entry => {
    went_off = Int(entry & 1)
    larger = Int(inputs_off[entry >> 1]) + went_off
    inputs_off[entry >> 1] = u8(larger + went_off - 1)
    (larger == 1, entry)
  })

  @arriving.clear()
}

simd fn Gates.apply_stretch(edit self, first_entry: u32, size: u32) {
  hint.no_inline()
  went_off = (first_entry & 1) == 1
  step: u8 = if went_off { 1 } else { 255 }  // Adding 255 to a byte takes one away.
  switches_at: u8 = if went_off { 0 } else { 1 }
  for done in 0..Int(size) by 64 {
    start = Int(first_entry >> 1) + done
    lanes = min(size - done, 64)
    edit counters = @inputs_off[start..start + 64]
    used = lane_masks[64 - lanes..128 - lanes]
    var row = [u8(0); 64]
    for lane in 0..64 { row[lane] = counters[lane] }
    switching = masks.bitmask_x64(lane => row[lane] == switches_at)
    for lane in 0..64 { row[lane] = row[lane] +% (step & used[lane]) }
    for lane in 0..64 { counters[lane] = row[lane] }
    @switched.add_bits(
      switching & (u64.max_value() >> (64 - lanes)),
      first_entry + u32(2 * done),
      2,
    )
  }
}

const lane_masks: List<u8> = List.filled(64, u8(255)) + List.filled(64, u8(0))

// Sorts the edges by their wires and kinds, and then takes the stretches out.
fn Logic.lay_out_edges(edit self, netlist: Netlist) {
  var ends = List.filled(3 * netlist.wire_count, u32(0)), total: u32 = 0
  netlist.each_edge((bucket, _) => { ends[bucket] += 1 })
  for edit end in ends { (end, total) = (total, total + end) }
  @edges = List.filled(total + queue.stride, u32(0))
  netlist.each_edge((bucket, edge) => {
    @edges[ends[bucket]] = edge
    ends[bucket] += 1
  })

  var start: u32 = 0, kept: u32 = 0
  @fans.reserve_exact(netlist.wire_count + 1)
  for wire in 0..netlist.wire_count {
    var firsts = [u32(0); 3]
    stretches = u32(@stretches.size)
    for kind in 0..3 {
      firsts[kind] = kept
      end = ends[3 * wire + kind]
      kept = @keep_lone_edges(Span { start, end }, kind, kept)
      start = end
    }

    @fans.push(Fan { gates: firsts[0], sinks: firsts[1], notices: firsts[2], stretches })
  }

  @fans.push(Fan { gates: kept, sinks: kept, notices: kept, stretches: u32(@stretches.size) })
  @edges.truncate(kept + queue.stride)
  @edges.shrink_to_fit()
}

// Each wire has a bucket for each of these kinds of edge.
const to_gate = 0
const to_sink = 1
const to_owner = 2

inline fn Netlist.each_edge(self, visit: fn(Int, u32)) {
  for index, gate in @gates {
    for input in gate.of(@inputs) {
      visit(3 * Int(input.node()) + to_gate, u32(2 * (first_gate + index)) + input.inversion())
    }
  }

  for index, sink in @sinks {
    for input in sink.of(@inputs) {
      visit(3 * Int(input.node()) + to_sink, u32(2 * index) + input.inversion())
    }
  }

  for tap in @taps { visit(3 * Int(tap.wire) + to_owner, tap.notice) }
}

// Moves a bucket's edges that aren't in a stretch down to `to`, and returns where they end.
inline fn Logic.keep_lone_edges(edit self, bucket: Span, kind: Int, to: u32) -> u32 {
  var at = bucket.start, kept = to
  while at < bucket.end {
    first_edge = @edges[at]
    var size: u32 = 1
    if kind != to_owner and bucket.end - at >= shortest_stretch {
      while at + size < bucket.end and @edges[at + size] == first_edge + 2 * size { size += 1 }
    }

    if size >= shortest_stretch {
      @stretches.push(Stretch { first_edge, size, is_to_sinks: kind == to_sink })
      at += size
    } else {
      @edges[kept] = first_edge
      (at, kept) = (at + 1, kept + 1)
    }
  }

  kept
}
