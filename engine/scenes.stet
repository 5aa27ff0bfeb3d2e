// Finds the fields that only matter in some levels, so that they can sleep through the others.
//
// One field is chosen to play the part of the level. Its values are divided into at most 64 scenes,
// and a set of scenes is a mask. A field has to be awake if this frame's scene or the last one's
// needs it. Asleep, it keeps a stale value, which can't change any answer.
import ./program { Bits, Node, Program, Signal }
import ./pulses { Pulse }
import ./wiring { Wired }

part scene_claims

// `numbers` are those that the field is compared with, in rising order.
pub data Selector { bits: Bits, numbers: List<Int> }

// `needs` has the scenes that need each of the program's fields. `remembered` has each count and
// delayed node, with the scenes in which it's sure to be right.
pub data Scenes { selector: Selector, needs: List<u64>, remembered: List<(u32, u64)> }

pub fn Selector.scene_of(self, value: Int) -> u64 {
  claim result == 1 << @scene_at(@step_of(value))

  step = @step_of(value)
  @scenes_between(step, step + 1)
}

// Each number is a step, and so is each gap beside one.
fn Selector.step_count(self) -> Int { 2 * @numbers.size + 1 }

fn Selector.step_of(self, value: Int) -> Int {
  claim 0 <= result <= 2 * @numbers.size
  claim if @is_in_order() { @is_step_of(value, result) }

  below = @numbers.partition_point(number => number < value)
  2 * below + Int(@numbers.get(below) == value)
}

fn Selector.scenes_between(self, first_step: Int, end_step: Int) -> u64 {
  require 0 <= first_step <= end_step <= @step_count()

  claim every step in first_step..end_step { has_scene(result, @scene_at(step)) }

  if first_step == end_step { return 0 }
  steps = max(@step_count(), 64)
  (first, last) = (first_step * 64 / steps, (end_step - 1) * 64 / steps)

  (u64.max_value() >> (63 - last + first)) << first
}

pub fn Selector.every_scene(self) -> u64 { @scenes_between(0, @step_count()) }

const most_candidates = 3

// Returns none if there's nothing to gain, as when a great many nodes share a few fields.
pub fn find(wired: Wired, pulses: [Pulse]) -> Scenes? {
  nodes = wired.program.nodes[..]
  if 32 * nodes.count(node => node is :field(_)) < nodes.size { return none }
  var best: Scenes? = none, best_sleep = 0
  for (field, bits) in candidates(wired).first_items(most_candidates) {
    var numbers = nodes.filter_map(node => compared_with(node, field)).sorted()
    numbers.dedup()
    selector = Selector { bits, numbers }
    found = scenes_for(wired, pulses, field, selector)
    every_scene = selector.every_scene()
    sleep = 64 * found.needs.sum(need => (every_scene & ~need).count_ones() * Int(need != 0))
      / every_scene.count_ones()
    if sleep > best_sleep { (best, best_sleep) = (found, sleep) }
  }

  best
}

data Popularity { total: u32 = 0, top: u32 = 0 }

// A level is compared with several numbers, each by many conditions. The likeliest come first.
fn candidates(wired: Wired) -> List<(Signal, Bits)> {
  source = wired.program
  var uses = List.filled(source.nodes.size, Popularity {}), found = List<(Signal, Bits)>()
  for input in source.inputs { uses[input.node()].total += 1 }
  for challenge in wired.challenges {
    rule = wired.rules[challenge.rule]
    for input in [rule.scope.is_paused, rule.is_reset] { uses[input.node()].total += 1 }
  }

  for index, node in reverse source.nodes {
    Popularity { total, top } = uses[index]
    if node is :equal(input, _) | :minimum(input, _) {
      edit compared = uses[input.node()]
      compared = Popularity { total: compared.total + total, top: max(compared.top, total) }
    } else if node is :field(bits) and total > top {
      found.push((Signal.from_node(index), bits))
    }
  }

  found.sort_by_int(((field, _)) => Int(uses[field.node()].top) - uses[field.node()].total)
  found
}

inline fn compared_with(node: Node, field: Signal) -> Int? {
  match node {
    :equal(input, number) | :minimum(input, number) if input == field => number
    else => none
  }
}

// For each signal, the scenes in which it can be on, whatever the other fields hold.
fn possibilities(source: Program, field: Signal, selector: Selector) -> List<u64> {
  proved require selector.fits(source, field)

  // No signal is ruled out of a scene in which it can be on.
  claim selector.misses_nothing(result, source, field)

  every_scene = selector.every_scene()
  var possible = List.filled(2 * source.nodes.size, every_scene)
  for index, node in source.nodes {
    invariant selector.misses_nothing(possible, source, field)

    if node is :conjunction(parts) {
      var can_hold = every_scene, can_fail = u64(0)
      for done, part in parts.of(source.inputs) {
        invariant every answers: List<Bool>, level: Int, step: Int {
          if could_be(answers, level, source, field) and selector.is_step_of(level, step) {
            holds = are_all_on(answers, source.inputs, parts.start, parts.start + done)
            has_scene(if holds { can_hold } else { can_fail }, selector.scene_at(step))
          }
        }

        (if_on, if_off) = (possible[u32(part)], possible[u32(part.negated())])
        prove every answers: List<Bool>, level: Int {
          if could_be(answers, level, source, field) {
            answers[2 * part.node() + 1] != answers[2 * part.node()]
              and answers[u32(part)] != answers[u32(part.negated())]
          }
        }

        can_hold &= if_on
        can_fail |= if_off
      }

      (possible[2 * index], possible[2 * index + 1]) = (can_hold, can_fail)
    } else if compared_with(node, field) is some(number) {
      (first, steps) = (selector.step_of(number), selector.step_count())
      end = if node is :equal(_, _) { first + 1 } else { steps }
      possible[2 * index] = selector.scenes_between(first, end)
      possible[2 * index + 1] =
        selector.scenes_between(0, first) | selector.scenes_between(end, steps)
    }
  }

  possible
}

// The scenes in which a node has to be right. A field that wakes catches up with the last frame,
// but with none before it, so `is_looked_back_on` marks a node that mustn't look back any further
// itself.
data Need { scenes: u64 = 0, is_looked_back_on: Bool = false, is_asked_for_one: Bool = false }

inline fn add_need(
  edit needs: [Need],
  signal: Signal,
  scenes: u64,
  is_looked_back_on: Bool = false,
) {
  edit need = needs[signal.node()]
  need.scenes |= scenes
  need.is_looked_back_on |= is_looked_back_on
}

fn scenes_for(wired: Wired, pulses: [Pulse], field: Signal, selector: Selector) -> Scenes {
  proved require selector.fits(wired.program, field)

  source = wired.program
  every_scene = selector.every_scene()
  possible = possibilities(source, field, selector)
  var needs = needs_of_roots(wired, pulses, possible, every_scene)
  add_need(edit needs, field, every_scene)

  // Through one reset after another, a count is never more than 1. So unless something asks whether
  // it's that, it only has to be right in the scenes that needn't be a reset.
  var lasting = List.filled(source.nodes.size, every_scene)
  for rule in wired.rules {
    if rule.scope.is_fresh != program.off {
      lasting[rule.scope.is_fresh.node()] = possible[u32(rule.is_reset.negated())]
    }
  }

  var of_fields = List<u64>(), remembered = List<(u32, u64)>()
  for index, node in reverse source.nodes {
    scenes = needs[index].scenes
    is_looked_back_on = needs[index].is_looked_back_on and scenes != every_scene
    match node {
      :zero | :latch(_, _) => {}
      :field(_) => of_fields.push(scenes)
      :sum(a, b) | :difference(a, b) => for input in [a, b] {
        add_need(edit needs, input, scenes, is_looked_back_on)
      }
      :product(input, _) | :equal(input, _) | :minimum(input, _) => {
        add_need(edit needs, input, scenes, is_looked_back_on)
        if node is :minimum(_, 1) { needs[input.node()].is_asked_for_one = true }
      }
      :delayed(input, _) =>
        add_need(edit needs, input, if is_looked_back_on { every_scene } else { scenes }, true)

      // In the scenes where it can't hold, it's false whatever its other parts say.
      :conjunction(parts) => for part in parts.of(source.inputs) {
        add_need(edit needs, part, fewer(scenes, possible[2 * index]), is_looked_back_on)
      }
      :count(kind, holds, scope) => {
        counted = if needs[index].is_asked_for_one {
          every_scene
        } else {
          lasting[scope.is_fresh.node()]
        }

        remembered.push((u32(index), counted))
        moving = if kind == :tally { possible[u32(holds)] } else { every_scene }
        add_need(edit needs, holds, fewer(counted, possible[u32(scope.is_paused.negated())]))
        add_need(edit needs, scope.is_paused, fewer(counted, moving))
      }
    }
  }

  // Whatever is looked back on is right on the last frame too, wherever it's needed.
  for index, node in source.nodes {
    if node is :delayed(input, _) { remembered.push((u32(index), needs[input.node()].scenes)) }
  }

  of_fields.reverse()
  Scenes { selector, needs: of_fields, remembered }
}

fn needs_of_roots(wired: Wired, pulses: [Pulse], possible: [u64], every_scene: u64) -> List<Need> {
  var needs = List.filled(wired.program.nodes.size, Need {})
  for challenge in wired.challenges {
    rule = wired.rules[challenge.rule]
    for signal in [challenge.goal, rule.is_reset, rule.is_surely_reset] {
      add_need(edit needs, signal, every_scene)
    }

    // A reset hides the progress and overrules a pause, which otherwise only holds back a goal
    // that's met.
    not_reset = possible[u32(rule.is_reset.negated())]
    add_need(edit needs, rule.scope.is_paused, fewer(not_reset, possible[u32(challenge.goal)]))
    if challenge.meter is some(meter) { add_need(edit needs, meter.signal, not_reset) }
  }

  for pulse in pulses {
    add_need(edit needs, pulse.begun, possible[u32(pulse.rest)], true)
  }

  for each in wired.runs {
    for signal in each.inputs() { add_need(edit needs, signal, every_scene) }
  }

  needs
}

// Either set is enough by itself. What they have in common isn't, since one could be owed to this
// frame's scene and the other to the last one's.
inline fn fewer(a: u64, b: u64) -> u64 {
  if b.count_ones() < a.count_ones() { b } else { a }
}
