// What can be told of a run's reset after a load, whatever its counts were and whatever came before
// the loaded state. It reads wires that the reset already has, since bookmarks depend on the nodes.
import ./layout { Layout }
import ./logic { Logic }
import ./program { Program, Signal, Span }
import ./wiring { WiredRun }

// The first part is the whole reset, and a conjunction's own parts come after it. It's flat, so
// that no depth of nesting can make a frame run out of stack.
pub type Evidence { parts: List<Part> }

type Part =
  | unknown
  | wire(Signal, u32)        // It can be believed once this many frames have been played.
  | conjunction(Span, Bool)  // It has this answer when all of those parts hold.

pub fn Evidence.is_sure_to_hold(self, gates: Logic, known_frames: u32) -> Bool {
  var answers: List<Bool?> = List.filled(@parts.size, none)
  for index, part in reverse @parts {
    answers[index] = match part {
      :unknown => none
      :wire(signal, doubt) => if known_frames < doubt { none } else { gates.is_on(signal) }
      :conjunction(inputs, if_all) => do_all_hold(inputs.of(answers)).map(holds => holds == if_all)
    }
  }

  answers.first() == true
}

fn do_all_hold(answers: [Bool?]) -> Bool? {
  if answers.has(false) { false } else if answers.has(none) { none } else { true }
}

// For each run.
pub fn of_resets(runs: [WiredRun], source: Program, layout: Layout) -> List<Evidence> {
  if runs.is_empty() { return [] }
  doubts = doubts_of(source)
  runs.map(each => Evidence { parts: parts_of(each.is_reset, source, doubts, layout) })
}

fn parts_of(whole: Signal, source: Program, doubts: [u32?], layout: Layout) -> List<Part> {
  var signals: List<Signal> = [whole], parts = List<Part>()
  while signals.get(parts.size) is some(signal) {
    doubt = doubts[signal.node()]
    if doubt != 0 and source.nodes[signal.node()] is :conjunction(inputs) {
      start = u32(signals.size)
      signals.extend(inputs.of(source.inputs))
      parts.push(:conjunction(Span { start, end: u32(signals.size) }, signal.inversion() == 0))
    } else if doubt is some(frames) {
      parts.push(:wire(layout.wire_of(signal), frames))
    } else {
      parts.push(:unknown)
    }
  }

  parts
}

// How many earlier frames each node reads, or none if it reads a count.
fn doubts_of(source: Program) -> List<u32?> {
  var doubts = List<u32?>()
  for node in source.nodes {
    doubt: u32? = match node {
      :zero | :field(_) | :latch(_, _) => 0
      :product(a, _) | :equal(a, _) | :minimum(a, _) => doubts[a.node()]
      :sum(a, b) | :difference(a, b) => longest([a, b], doubts)
      :conjunction(inputs) => longest(inputs.of(source.inputs), doubts)
      :delayed(a, _) => doubts[a.node()].map(frames => frames + 1)
      :count(_, _, _) => none
    }

    doubts.push(doubt)
  }

  doubts
}

fn longest(inputs: [Signal], doubts: [u32?]) -> u32? {
  var frames: u32 = 0
  for input in inputs { frames = max(frames, try doubts[input.node()]) }
  frames
}
