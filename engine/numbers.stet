// Arithmetic, previous values, and the comparisons that they feed.
//
// When a number moves, only the comparisons that it has left, reached or crossed are touched, so it
// can have any number of them.
import ./logic { Logic }
import ./program { Span }
import ./target { Target, pass_targets }

// A formula only refers to earlier numbers. A previous value is no further from zero than its
// Magnitude.
pub type Formula =
  | given
  | sum(u32, u32)
  | difference(u32, u32)
  | product(u32, Int)
  | previous(u32, Magnitude)

pub type Magnitude = Int where it >= 0

// `equals` and `minimums` are in the list of targets, in rising order.
pub data Definition { formula: Formula, equals: Span = Span {}, minimums: Span = Span {} }

pub type Numbers {
  numbers: List<Number>,
  targets: List<Target>,
  readers: List<u32>,

  // A bit for each number whose inputs have changed, and the words that may have any.
  stale: List<u64>,
  stale_start: Size = 0,
  stale_end: Size = 0,

  upcoming: List<(u32, Int)> = [],  // The previous values that change on the next frame.
}

// `passed` is the position of its first minimum that's off. `matched` is the wire of the only
// equal that may be on.
data Number {
  definition: Definition,
  readers: Span = Span {},
  value: Int = 0,
  passed: u32,
  matched: u32 = 0,
}

// Every number starts at zero.
pub fn Numbers.new(
  definitions: [Definition],
  take targets: List<Target>,
  edit logic: Logic,
) -> Numbers {
  var uses = List<(u32, u32)>()
  for reader, definition in definitions {
    match definition.formula {
      :given => {}
      :sum(a, b) | :difference(a, b) => uses.extend([(a, u32(reader)), (b, u32(reader))])
      :product(a, _) | :previous(a, _) => uses.push((a, u32(reader)))
    }
  }

  uses.sort_by_int(((input, _)) => input)
  var all = Numbers {
    numbers: definitions.map(definition => Number {
      definition,
      passed: definition.minimums.start,
    }),
    targets,
    readers: uses.map(((_, reader)) => reader),
    stale: List.filled(definitions.size.ceil_div(64), u64(0)),
  }

  for at, (input, _) in uses { all.numbers[input].readers.extend_to(at) }
  for id in 0..definitions.size { all.compare(u32(id), edit logic) }
  all
}

pub inline fn Numbers.value(self, id: u32) -> Int { @numbers[id].value }

pub fn Numbers.previous_values(self) -> List<(u32, Int)> {
  var values = List<(u32, Int)>()
  for id, number in @numbers {
    if number.definition.formula is :previous(_, _) { values.push((u32(id), number.value)) }
  }

  values
}

// The number that has this one's previous value.
pub fn Numbers.previous_of(self, id: u32) -> u32? {
  readers = @numbers[id].readers.of(@readers)
  readers.first_where(reader => @numbers[reader].definition.formula is :previous(_, _))
}

pub fn Numbers.could_have_previous(self, id: u32, value: Int) -> Bool {
  @numbers.get(id) is some(number)
    and number.definition.formula is :previous(_, magnitude)
    and -magnitude <= value <= magnitude
}

// Sets a given number or a previous value. The others follow on the next `settle`.
pub fn Numbers.set(edit self, id: u32, value: Int, edit logic: Logic) {
  if @numbers[id].value == value { return }
  @numbers[id].value = value
  @compare(id, edit logic)
  for reader in @numbers[id].readers.of(@readers) {
    word = Int(reader / 64)
    @stale[word] |= u64(1) << (reader % 64)
    @stale_start = if @stale_start < @stale_end { min(@stale_start, word) } else { word }
    @stale_end = max(@stale_end, word + 1)
  }
}

pub inline fn Numbers.settle(edit self, edit logic: Logic) {
  if @stale_end > 0 { @recompute_stale(edit logic) }
}

pub inline fn Numbers.has_upcoming(self) -> Bool { not @upcoming.is_empty() }

// Moves the previous values on by a frame.
pub inline fn Numbers.next_frame(edit self, edit logic: Logic) {
  for index in 0..@upcoming.size {
    (id, value) = @upcoming[index]
    @set(id, value, edit logic)
  }

  @upcoming.clear()
}

// Call this after setting previous values by hand, so that they follow their inputs again.
pub fn Numbers.reschedule(edit self) {
  @upcoming.clear()
  for id, number in @numbers {
    if number.definition.formula is :previous(input, _) { @upcoming.push((u32(id), @value(input))) }
  }
}

fn Numbers.recompute_stale(edit self, edit logic: Logic) {
  while @stale_start < @stale_end {
    word = @stale[@stale_start]
    if word == 0 {
      @stale_start += 1
      continue
    }

    @stale[@stale_start] = word & (word - 1)
    id = u32(64 * @stale_start + word.trailing_zeros())
    match @numbers[id].definition.formula {
      :given => {}
      :sum(a, b) => @set(id, @value(a) + @value(b), edit logic)
      :difference(a, b) => @set(id, @value(a) - @value(b), edit logic)
      :product(a, factor) => @set(id, @value(a) * factor, edit logic)
      :previous(a, _) => @upcoming.push((id, @value(a)))
    }
  }

  @stale_end = 0
}

inline fn Numbers.compare(edit self, id: u32, edit logic: Logic) {
  edit number = @numbers[id]
  Definition { equals, minimums, .. } = number.definition
  value = number.value
  if equals.start < equals.end {
    found = last_not_above(equals.of(@targets), value)
    logic.set(number.matched, false)
    logic.set(found.wire, found.number == value)
    number.matched = found.wire
  }

  pass_targets(edit number.passed, value, @targets, minimums, edit logic)
}

// Returns the first target if they're all above the value.
inline fn last_not_above(targets: [Target], value: Int) -> Target {
  var start = 0, size = Int(targets.size)
  while size > 1 {
    half = size >> 1
    start += half * Int(targets[start + half].number <= value)
    size -= half
  }

  targets[start]
}
