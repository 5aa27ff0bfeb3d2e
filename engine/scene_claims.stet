// The words for the claims about scenes.
part of scenes

spec fn Selector.scene_at(self, step: Int) -> Int { step * 64 / max(2 * @numbers.size + 1, 64) }

spec fn has_scene(scenes: u64, scene: Int) -> Bool {
  0 <= scene < 64 and ((scenes >> scene) & 1) == 1
}

spec fn Selector.is_in_order(self) -> Bool {
  every later in 0..@numbers.size, at in 0..later { @numbers[at] < @numbers[later] }
}

spec fn Selector.is_step_of(self, value: Int, step: Int) -> Bool {
  0 <= step <= 2 * @numbers.size and every at, number in @numbers {
    (value < number) == (step < 2 * at + 1) and (value == number) == (step == 2 * at + 1)
  }
}

// Whether each signal could have this answer in this level. Only the comparisons of the level and
// the conjunctions are held to anything, so every other field may be stale.
spec fn could_be(answers: [Bool], level: Int, source: Program, field: Signal) -> Bool {
  answers.size == 2 * source.nodes.size and every index, node in source.nodes {
    answers[2 * index + 1] != answers[2 * index] and match node {
      :equal(input, number) if input == field => answers[2 * index] == (level == number)
      :minimum(input, number) if input == field => answers[2 * index] == (level >= number)
      :conjunction(parts) =>
        answers[2 * index] == are_all_on(answers, source.inputs, parts.start, parts.end)
      else => true
    }
  }
}

spec fn are_all_on(answers: [Bool], inputs: [Signal], start: Int, end: Int) -> Bool {
  every at in start..end {
    inputs.get(at) is some(input) and answers.get(u32(input)) == true
  }
}

spec fn Selector.fits(self, source: Program, field: Signal) -> Bool {
  @is_in_order() and every node in source.nodes {
    if compared_with(node, field) is some(number) { @numbers.has(number) }
  }
}

spec fn Selector.misses_nothing(self, possible: [u64], source: Program, field: Signal) -> Bool {
  possible.size == 2 * source.nodes.size and every answers: List<Bool>, level: Int, step: Int {
    if could_be(answers, level, source, field) and @is_step_of(level, step) {
      every signal in 0..answers.size {
        if answers[signal] { has_scene(possible[signal], @scene_at(step)) }
      }
    }
  }
}
