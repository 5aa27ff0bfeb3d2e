// A lookback is how many earlier frames something reads, through `previous()` and `begins()`.
//
// A condition's can be longer than its node's, since the compiler drops a part that can't matter,
// as in `all_of([c.begins(), at_no_time()])`. The waits in doubt.stet go by the condition as it's
// written, and the evidence in sure_reset.stet goes by the nodes.
import ../condition { Condition, Value }
import ./program { Program, Signal }

// This leaves out the frames that it has counted.
pub fn of_condition(condition: Condition) -> Size {
  match condition {
    :equal(value, _) | :minimum(value, _) => of_value(value)
    :opposite(inner) | :tally(inner, _) | :streak(inner, _) => of_condition(inner)
    :beginning(inner) => of_condition(inner) + 1
    :conjunction(parts) => {
      var frames: Size = 0
      for part in parts { frames = max(frames, of_condition(part)) }
      frames
    }
  }
}

pub fn of_value(value: Value) -> Size {
  match value {
    :field(_) => 0
    :sum(a, b) | :difference(a, b) => max(of_value(a), of_value(b))
    :product(a, _) => of_value(a)
    :earlier(a) => of_value(a) + 1
  }
}

// For each node. It's none for one that reads a count, which may go back any number of frames.
pub fn of_nodes(source: Program) -> List<u32?> {
  var lookbacks = List<u32?>()
  for node in source.nodes {
    lookback: u32? = match node {
      :zero | :field(_) | :latch(_, _) => 0
      :product(a, _) | :equal(a, _) | :minimum(a, _) => lookbacks[a.node()]
      :sum(a, b) | :difference(a, b) => longest([a, b], lookbacks)
      :conjunction(inputs) => longest(inputs.of(source.inputs), lookbacks)
      :delayed(a, _) => lookbacks[a.node()].map(frames => frames + 1)
      :count(_, _, _) => none
    }

    lookbacks.push(lookback)
  }

  lookbacks
}

fn longest(inputs: [Signal], lookbacks: [u32?]) -> u32? {
  var frames: u32 = 0
  for input in inputs { frames = max(frames, try lookbacks[input.node()]) }
  frames
}
