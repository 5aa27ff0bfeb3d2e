// Keeps every node of a graph up to date as memory changes, while evaluating as few as it can.
//
// A node is only woken through an edge that it's listening to, and it stops listening to inputs
// that can't change its value.
import ../condition { Field }
import ./agenda { Agenda, longest_delay }
import ./program { Signal }
import ./count { Kind, Tick, count_after }
import ./graph { Block, Cell, Graph, Input }

pub type Circuit {
  graph: Graph,
  agenda: Agenda,
  frame: Int = 0,
  states: List<State>,
  listening: List<u64>,  // A bit for each edge.
  seen: List<u64>,       // What each block held on the last frame.

  // The outputs that the last frame woke, in order.
  pub readonly woken: List<Size> = [],

  // How many nodes the last frame evaluated.
  pub readonly evaluated: Size = 0,
}

// For a delayed node, `held` is its next value. For a conjunction that's false, it's the position
// of the input that it's listening to. For a count, it's `stopped`, or else the frame on which
// `value` was exact, since when it has gone up by one each frame.
data State { value: Int = 0, held: Int = 0 }

const stopped = -1

pub fn Circuit.new(take graph: Graph, memory: [u8]) -> Circuit {
  require memory.size >= graph.memory_needed

  var circuit = Circuit {
    agenda: Agenda.new(graph.cells.size),
    states: List.filled(graph.cells.size, State {}),
    listening: List.filled(graph.readers.size.ceil_div(64), u64(0)),
    seen: List.filled(graph.blocks.size, u64(0)),
    graph,
  }

  circuit.restart(memory)
  circuit
}

// Starts again with no history: nothing has changed, and nothing has been counted.
pub fn Circuit.restart(edit self, memory: [u8]) {
  require memory.size >= @graph.memory_needed

  @evaluate_all(memory, none)
}

// The values of the graph's remembered nodes.
pub fn Circuit.snapshot(self) -> List<Int> {
  @graph.remembered.map(node => @measure(Signal.from_node(node)))
}

// Goes back to a snapshot. Returns false and changes nothing if it wasn't taken with this memory,
// or has a value that this graph couldn't have had.
pub fn Circuit.restore(edit self, memory: [u8], snapshot: [Int]) -> Bool {
  require memory.size >= @graph.memory_needed

  if snapshot.size != @graph.remembered.size { return false }
  var saved = List.filled(@states.size, 0)
  for position, node in @graph.remembered {
    if not @could_have(node, snapshot[position], memory) { return false }
    saved[node] = snapshot[position]
  }

  @evaluate_all(memory, saved)
  true
}

fn Circuit.could_have(self, node: Size, value: Int, memory: [u8]) -> Bool {
  match @graph.cells[node].op {
    :field(field) => value == read_field(field, memory)
    :delayed(magnitude) => -magnitude <= value <= magnitude
    :count(_) => 0 <= value <= @limit_of(node)
    else => false
  }
}

// What's left on the agenda can stay, since an extra evaluation does no harm.
fn Circuit.evaluate_all(edit self, memory: [u8], saved: [Int]?) {
  @woken.clear()
  @listening.fill(u64.max_value())
  for index, block in @graph.blocks { @seen[index] = read_block(block, memory) }
  for node in 0..@states.size {
    remembered = saved.map(values => values[node])
    match @graph.cells[node].op {
      // A conjunction that was true is one that's listening to all its inputs.
      :conjunction => @states[node] = State { value: 1 }
      :delayed(_) => {
        @states[node].held = remembered else @operand(node, 0)
        @listen(node, 0, false)
      }
      :count(_) => {
        // The game hasn't played this frame, so counting goes on with the next.
        @states[node] = State { value: remembered else 0, held: stopped }
        @agenda.add(node, 1)
        continue
      }
      else => {}
    }

    value = @evaluate(node, memory)
    @states[node].value = value
  }
}

// Brings the circuit up to date after a frame of the game.
pub fn Circuit.advance(edit self, memory: [u8]) {
  require memory.size >= @graph.memory_needed

  @frame += 1
  @agenda.next_frame()
  @woken.clear()
  @wake_changed_fields(memory)

  var evaluated = 0
  while @agenda.pop() is some(node) {
    evaluated += 1
    (before, after) = (@states[node].value, @evaluate(node, memory))
    if after != before {
      @states[node].value = after
      @wake_readers(node)
      @update_comparisons(node, before, after)
    }
  }

  @evaluated = evaluated
}

pub inline fn Circuit.is_on(self, signal: Signal) -> Bool { @value_of(signal) != 0 }

// Unlike `value_of`, this is exact for a count that's asleep.
pub fn Circuit.measure(self, signal: Signal) -> Int {
  node = signal.node()
  if @graph.cells[node].op is :count(_) { @count_on(@frame, node) } else { @value_of(signal) }
}

inline fn Circuit.value_of(self, signal: Signal) -> Int {
  @states[signal.node()].value ^ signal.inversion()
}

pub inline fn Circuit.input_is_on(self, node: Size, position: Size) -> Bool {
  @is_on(@input(node, position).signal)
}

// Chooses whether a change in one of a node's inputs wakes it. At first, all of them do.
pub inline fn Circuit.listen(edit self, node: Size, position: Size, is_wanted: Bool) {
  edge = @input(node, position).edge
  edit word = @listening[edge / 64]
  word = (word & ~(u64(1) << (edge % 64))) | (u64(Int(is_wanted)) << (edge % 64))
}

pub fn Circuit.wake_next_frame(edit self, node: Size) { @agenda.add(node, 1) }

// Gives a delayed node its value for the next frame.
pub inline fn Circuit.set_next(edit self, delayed: Size, value: Int) {
  @states[delayed].held = value
  @agenda.add(delayed, 1)
}

inline fn Circuit.input(self, node: Size, position: Size) -> Input {
  @graph.inputs[@graph.cells[node].inputs.start + position]
}

inline fn Circuit.operand(self, node: Size, position: Size) -> Int {
  @value_of(@input(node, position).signal)
}

fn Circuit.wake_changed_fields(edit self, memory: [u8]) {
  for index, block in @graph.blocks {
    now = read_block(block, memory)
    changed = now ^ @seen[index]
    if changed == 0 { continue }
    @seen[index] = now
    for tap in block.taps.of(@graph.taps) {
      if (changed & tap.mask) != 0 { @agenda.add(tap.node) }
    }
  }
}

inline fn Circuit.evaluate(edit self, node: Size, memory: [u8]) -> Int {
  match @graph.cells[node].op {
    :zero => 0
    :field(field) => read_field(field, memory)
    :sum => @operand(node, 0) + @operand(node, 1)
    :difference => @operand(node, 0) - @operand(node, 1)
    :product(factor) => @operand(node, 0) * factor
    :equal(number) => Int(@operand(node, 0) == number)
    :minimum(number) => Int(@operand(node, 0) >= number)
    :conjunction => Int(@evaluate_conjunction(node))
    :count(kind) => @evaluate_count(node, kind)
    :delayed(_) => @states[node].held
    :latch(delayed) => {
      @set_next(delayed, @operand(node, 0))
      0
    }
    :output => {
      @woken.push(node)
      0
    }
  }
}

// A false conjunction listens to just one false input, like a watched literal in a SAT solver. The
// search for the next one starts from the last, so it soon settles on an input that seldom changes,
// such as "is on level 3", and then the busy inputs cost nothing.
inline fn Circuit.evaluate_conjunction(edit self, node: Size) -> Bool {
  inputs = @graph.cells[node].inputs
  size = Int(inputs.end - inputs.start)
  was_true = @states[node].value != 0
  watched = @states[node].held
  var position = watched
  for _ in 0..size {
    if not @input_is_on(node, position) {
      if was_true { @listen_to_all(node, false) } else { @listen(node, watched, false) }
      @listen(node, position, true)
      @states[node].held = position
      return false
    }

    position = if position + 1 == size { 0 } else { position + 1 }
  }

  @listen_to_all(node, true)
  true
}

// A count that's running, such as a time limit, isn't evaluated on every frame. It sleeps until the
// next number that a condition is waiting for, unless an input changes first.
fn Circuit.evaluate_count(edit self, node: Size, kind: Kind) -> Int {
  tick = Tick {
    holds: @input_is_on(node, 0),
    is_paused: @input_is_on(node, 1),
    is_fresh: @input_is_on(node, 2),
  }

  limit = @limit_of(node)
  count = count_after(@count_on(@frame - 1, node), tick, kind, limit)
  if tick.holds and not tick.is_paused and not tick.is_fresh and count < limit {
    targets = @graph.cells[node].minimums.of(@graph.comparisons)
    target = targets[targets.partition_point(each => each.number <= count)].number
    @agenda.add(node, min(target - count, longest_delay))
    @states[node].held = @frame
  } else {
    @states[node].held = stopped
  }

  @listen(node, 0, count < limit or kind == :streak or tick.is_fresh)
  @listen(node, 1, tick.holds or (kind == :streak and count > 0))
  @listen(node, 2, count > 0)
  count
}

// The highest number that any condition is waiting for a count to reach.
inline fn Circuit.limit_of(self, node: Size) -> Int {
  @graph.comparisons[@graph.cells[node].minimums.end - 1].number
}

inline fn Circuit.count_on(self, frame: Int, node: Size) -> Int {
  State { value, held } = @states[node]
  if held == stopped { value } else { value + (frame - held) }
}

pub fn Circuit.listen_to_all(edit self, node: Size, is_wanted: Bool) {
  inputs = @graph.cells[node].inputs
  for position in 0..Int(inputs.end - inputs.start) { @listen(node, position, is_wanted) }
}

// Passes over the readers that aren't listening 64 at a time.
inline fn Circuit.wake_readers(edit self, node: Size) {
  readers = @graph.cells[node].readers
  var edge = Int(readers.start)
  while edge < readers.end {
    ahead = @listening[edge / 64] >> (edge % 64)
    if ahead == 0 {
      edge = (edge | 63) + 1
      continue
    }

    edge += ahead.trailing_zeros()
    if edge < readers.end { @agenda.add(@graph.readers[edge]) }
    edge += 1
  }
}

// Changes just the comparisons that a value has left, reached or crossed.
inline fn Circuit.update_comparisons(edit self, node: Size, before: Int, after: Int) {
  Cell { equals, minimums, .. } = @graph.cells[node]
  if equals.start < equals.end {
    @set_equal(node, before, 0)
    @set_equal(node, after, 1)
  }

  if minimums.start < minimums.end {
    (low, high) = (min(before, after), max(before, after))
    passed = minimums.of(@graph.comparisons).partition_point(each => each.number <= low)
    for index in minimums.start + passed..minimums.end {
      comparison = @graph.comparisons[index]
      if comparison.number > high { break }
      @set_comparison(comparison.node, Int(after > before))
    }
  }
}

fn Circuit.set_equal(edit self, node: Size, number: Int, answer: Int) {
  equals = @graph.cells[node].equals.of(@graph.comparisons)
  found = equals.get(equals.partition_point(each => each.number < number)) else return
  if found.number == number { @set_comparison(found.node, answer) }
}

inline fn Circuit.set_comparison(edit self, node: Size, answer: Int) {
  @states[node].value = answer
  @wake_readers(node)
}

inline fn read_block(block: Block, memory: [u8]) -> u64 {
  memory[block.address..].load_le64_padded()
}

fn read_field(field: Field, memory: [u8]) -> Int {
  loaded = memory[field.address..].load_le64_padded()
  bits = u32((loaded >> field.first_bit) & ((u64(1) << field.width) - 1))
  match field.encoding {
    :unsigned => Int(bits)
    :signed => Int(bits) - ((Int(bits) >> (field.width - 1)) << field.width)
    :decimal => from_decimal(bits)
    :ones => bits.count_ones()
  }
}

fn from_decimal(digits: u32) -> Int {
  var total = 0
  for place in reverse 0..8 { total = total * 10 + Int((digits >> (place * 4)) & 15) }
  total
}
