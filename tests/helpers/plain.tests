// What conditions mean, written in the slowest and plainest way. It shares no code with the
// cartridge, which other tests compare with it.
import ../../condition { Condition, Field, Value }

fn read_field(field: Field, memory: [u8]) -> Int {
  bits = List.filled_by(field.width, i => {
    position = Int(field.address) * 8 + field.first_bit + i
    Int(memory[position / 8]) / 2.pow(position % 8) % 2
  })

  var total = 0
  for i, bit in bits {
    weight = match field.encoding {
      :unsigned => 2.pow(i)
      :signed => if i == bits.size - 1 { -(2.pow(i)) } else { 2.pow(i) }
      :decimal => 10.pow(i / 4) * 2.pow(i % 4)
      :ones => 1
    }

    total += bit * weight
  }

  total
}

// `history` has the memory after each frame so far.
pub fn value_of(value: Value, history: [List<u8>]) -> Int {
  match value {
    :field(field) => read_field(field, history[history.size - 1])
    :sum(a, b) => value_of(a, history) + value_of(b, history)
    :difference(a, b) => value_of(a, history) - value_of(b, history)
    :product(a, factor) => value_of(a, history) * factor
    :earlier(a) => value_of(a, history[..max(history.size - 1, 1)])
  }
}

// Checks a condition in full, and has to be asked once on every frame.
pub data Checker {
  condition: Condition,
  answers: Map<Condition, Bool> = Map(),
  counts: Map<Condition, Int> = Map(),
}

// Nothing is counted on the first frame, which the game hasn't played.
pub fn Checker.check(edit self, history: [List<u8>], is_paused: Bool = false) -> Bool {
  before = copy self
  @holds(before.condition, before, history, history.size > 1 and not is_paused)
}

fn Checker.holds(
  edit self,
  condition: Condition,
  before: Checker,
  history: [List<u8>],
  is_counting: Bool,
) -> Bool {
  answer = match condition {
    :equal(value, number) => value_of(value, history) == number
    :minimum(value, number) => value_of(value, history) >= number
    :opposite(inner) => not @holds(inner, before, history, is_counting)
    :conjunction(parts) =>
      not parts.map(part => @holds(part, before, history, is_counting)).has(false)
    :beginning(inner) => {
      now = @holds(inner, before, history, is_counting)
      now and before.answers.get(inner) == false
    }
    :tally(inner, frames) | :streak(inner, frames) => {
      now = @holds(inner, before, history, is_counting)
      var count = before.counts.get(condition) else 0
      if is_counting and now { count += 1 }
      if is_counting and not now and condition is :streak(_, _) { count = 0 }
      @counts[condition] = count
      count >= frames
    }
  }

  @answers[condition] = answer
  answer
}
