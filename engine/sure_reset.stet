// A load loses the counts and guesses the previous values. So only a reset that's sure to hold
// lifts a challenge's lock or a run's taint, and the two are judged in different ways.
//
// A challenge's test only allows for the counts, since the challenge waits out its whole doubt
// anyway. It's a condition of its own, which is compiled with the rest and can wake the challenge.
//
// A run's test allows for the guesses too, part by part, so the loaded state can itself lift a
// taint. It's Evidence, which is looked up on wires that the reset already has, since bookmarks
// depend on the nodes.
import ../condition { Condition, all_of, any_of, at_no_time }
import ./layout { Layout }
import ./logic { Logic }
import ./lookback
import ./program { Program, Signal, Span }

pub fn for_challenge(reset_if: Condition) -> Condition { without_counts(reset_if, true) }

// Returns a condition with no counts, which holds when this one has this answer whatever its counts
// say.
fn without_counts(condition: Condition, answer: Bool) -> Condition {
  if not condition.has_counts() {
    return if answer { condition } else { condition.negated() }
  }

  match condition {
    :opposite(inner) => without_counts(inner, not answer)
    :conjunction(parts) => {
      sure_parts = parts.map(part => without_counts(part, answer))
      if answer { all_of(sure_parts) } else { any_of(sure_parts) }
    }
    else => at_no_time()
  }
}

// The first part is the whole reset, and a conjunction's own parts come after it. It's flat, so
// that no depth of nesting can make a frame run out of stack.
pub type Evidence { parts: List<Part> }

type Part =
  | unknown
  | wire(Signal, u32)        // It can be believed once this many frames have been played.
  | conjunction(Span, Bool)  // It has this answer when all of those parts hold.

pub fn Evidence.is_sure_to_hold(self, gates: Logic, known_frames: u32) -> Bool {
  var answers: List<Bool?> = List.filled(@parts.size, none)
  for index, part in reverse @parts {
    answers[index] = match part {
      :unknown => none
      :wire(signal, frames) => if known_frames < frames { none } else { gates.is_on(signal) }
      :conjunction(inputs, if_all) => do_all_hold(inputs.of(answers)).map(holds => holds == if_all)
    }
  }

  answers.first() == true
}

fn do_all_hold(answers: [Bool?]) -> Bool? {
  if answers.has(false) { false } else if answers.has(none) { none } else { true }
}

pub fn for_runs(resets: [Signal], source: Program, layout: Layout) -> List<Evidence> {
  if resets.is_empty() { return [] }
  lookbacks = lookback.of_nodes(source)
  resets.map(reset => Evidence { parts: parts_of(reset, source, lookbacks, layout) })
}

fn parts_of(whole: Signal, source: Program, lookbacks: [u32?], layout: Layout) -> List<Part> {
  var signals: List<Signal> = [whole], parts = List<Part>()
  while signals.get(parts.size) is some(signal) {
    reach = lookbacks[signal.node()]
    if reach != 0 and source.nodes[signal.node()] is :conjunction(inputs) {
      start = u32(signals.size)
      signals.extend(inputs.of(source.inputs))
      parts.push(:conjunction(Span { start, end: u32(signals.size) }, signal.inversion() == 0))
    } else if reach is some(frames) {
      parts.push(:wire(layout.wire_of(signal), frames))
    } else {
      parts.push(:unknown)
    }
  }

  parts
}
