// A cartridge that watches a console's memory, and awards challenges.

pub module

import ./challenge { Facts, status_after }
import ./condition { Field }
import ./engine/circuit { Circuit }
import ./engine/compiler { Fault, Meter }
import ./engine/graph { Graph }
import ./engine/wiring { Wiring, goal_input, pause_input, reset_input }

pub type Challenge = challenge.Challenge
pub type Status = challenge.Status

// A challenge is named by its position in the list that the cartridge was given.
pub type Event = awarded(Size)

pub data Progress { done: Int, total: Int }

// Says which challenge couldn't be compiled, and why.
pub type Problem = outside_memory(Text, Field) | too_large(Text)

Problem is Shown {
  fn text(self) -> Text {
    match self {
      :outside_memory(title, field) =>
        "\"{title}\" reads past the end of memory, from address 0x{field.address.hex(4)}"
      :too_large(title) => "\"{title}\" has arithmetic that could overflow 64 bits"
    }
  }
}

pub type Cartridge {
  pub readonly memory_size: Size,
  pub readonly statuses: List<Status>,
  meters: List<Meter>,
  circuit: Circuit,

  // Each challenge has an output node, and they follow each other from this one.
  first_output: Size,
}

// Compiles the challenges, and attaches to a console that has just been switched on.
pub fn Cartridge.new(memory: [u8], challenges: [Challenge]) -> Cartridge fails Problem {
  var wires = Wiring.new(memory.size)
  wired = challenges.map(each => {
    wires.challenge(each) catch fault { fail problem_with(each.title, fault) }
  })

  first_output = wires.compiler.nodes.size
  for each in wired { _ = wires.compiler.output(each.inputs) }

  var cartridge = Cartridge {
    memory_size: memory.size,
    statuses: List.filled(challenges.size, Status.waiting),
    meters: wired.map(each => each.meter),
    circuit: Circuit.new(Graph.new(wires.compiler.nodes), memory),
    first_output,
  }

  for index in 0..challenges.size { _ = cartridge.update_challenge(index) }
  cartridge
}

// Call this after each frame of the game. It returns what happened, in the challenges' order.
pub fn Cartridge.frame(edit self, memory: [u8]) -> List<Event> {
  require memory.size == @memory_size

  @circuit.advance(memory)
  var events = List<Event>()
  for position in 0..@circuit.woken.size {
    index = @circuit.woken[position] - @first_output
    if @update_challenge(index) { events.push(:awarded(index)) }
  }

  events
}

// How far the current attempt has come. An awarded challenge stays complete.
pub fn Cartridge.progress(self, challenge_index: Size) -> Progress {
  require challenge_index < @statuses.size

  Meter { signal, total } = @meters[challenge_index]
  if @statuses[challenge_index] == :awarded { return Progress { done: total, total } }

  // The circuit only clears counts as the next frame begins.
  is_reset = @circuit.input_is_on(@first_output + challenge_index, reset_input)
  Progress { done: if is_reset { 0 } else { @circuit.measure(signal).clamp(0, total) }, total }
}

// Records an award from an earlier session, so that it isn't given again.
pub fn Cartridge.mark_awarded(edit self, challenge_index: Size) {
  require challenge_index < @statuses.size

  @statuses[challenge_index] = :awarded
}

// Returns true if this awarded the challenge.
fn Cartridge.update_challenge(edit self, index: Size) -> Bool {
  node = @first_output + index
  facts = Facts {
    is_goal_met: @circuit.input_is_on(node, goal_input),
    is_paused: @circuit.input_is_on(node, pause_input),
    is_reset: @circuit.input_is_on(node, reset_input),
  }

  before = @statuses[index]
  after = status_after(before, facts)
  @statuses[index] = after

  is_held_back = after == :armed and facts.is_goal_met
  @circuit.listen(node, goal_input, after != :awarded)
  @circuit.listen(node, pause_input, is_held_back)
  @circuit.listen(node, reset_input, is_held_back)
  after == :awarded and before != :awarded
}

fn problem_with(title: Str, fault: Fault) -> Problem {
  match fault {
    :outside_memory(field) => :outside_memory(title, field)
    :too_large => :too_large(title)
  }
}
