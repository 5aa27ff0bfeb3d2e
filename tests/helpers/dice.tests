// Makes random conditions and random play. It keeps to a few addresses and small numbers, so that
// conditions share parts and often change their answers.
import random
import ../../condition { Condition, Encoding, Value, all_of, any_of, at_no_time, bits, flag }
import ../../trophy { Challenge, Run, Split }

// This isn't a multiple of eight, so the last block is a short one.
pub const memory_size = 11

// Only wide dice have levels.
const level_address = 3

pub type Dice { rng: random.Rng, addresses: List<u32>, pub readonly memory_size: Size }

pub fn Dice.new(seed: u32) -> Dice {
  Dice { rng: random.new(seed), addresses: [0, 6, 7, 10], memory_size }
}

// These use enough addresses that many fields are only read by one challenge.
pub fn Dice.wide(seed: u32) -> Dice {
  addresses = List.filled_by(100, i => u32(7 + 7 * i))
  Dice { rng: random.new(seed), addresses, memory_size: 701 }
}

pub fn Dice.below(edit self, limit: Int) -> Int { @rng.below(limit) }
pub fn Dice.one_in(edit self, odds: Int) -> Bool { @below(odds) == 0 }

fn Dice.address(edit self) -> u32 { @addresses[@below(@addresses.size)] }

fn Dice.field(edit self) -> Value {
  address = @address()
  if not @one_in(4) { return bits(address, 0, 2) }
  room = min((@memory_size - Int(address)) * 8, 32)
  first_bit = @below(room)
  widest = min((@memory_size - Int(address)) * 8 - first_bit, 32)
  bits(address, first_bit, 1 + @below(widest), Encoding.all[@below(4)])
}

pub fn Dice.value(edit self, depth: Int) -> Value {
  if depth == 0 { return @field() }
  match @below(8) {
    0 => @value(depth - 1).plus(@value(depth - 1))
    1 => @value(depth - 1).minus(@value(depth - 1))
    2 => @value(depth - 1).scaled(@below(5) - 2)
    3 | 4 => @value(depth - 1).previous()
    else => @field()
  }
}

// Some counts are long enough to sleep for a while.
fn Dice.frames(edit self) -> Int {
  @below(if @one_in(6) { 100 } else { 6 })
}

pub fn Dice.condition(edit self, depth: Int) -> Condition {
  match @below(if depth == 0 { 3 } else { 10 }) {
    0 => @value(2).equals(@below(4))
    1 => @value(2).at_least(@below(5) - 1)
    2 => flag(@address(), @below(2))
    3 => @condition(depth - 1).negated()
    4 | 5 => all_of(List.filled_by(@below(4), _ => @condition(depth - 1)))
    6 => @condition(depth - 1).begins()
    7 => @condition(depth - 1).times(@frames())
    8 => @condition(depth - 1).in_a_row(@frames())
    else => any_of(List.filled_by(@below(4), _ => @condition(depth - 1)))
  }
}

fn Dice.interruption(edit self) -> Condition {
  any_of(List.filled_by(1 + @below(2), _ => all_of([@condition(2), @condition(1), @condition(0)])))
}

// The challenges draw on a few parts, so that they share gates, counts, pauses and resets.
pub fn Dice.challenges(edit self, count: Int) -> List<Challenge> {
  parts = List.filled_by(8, _ => @condition(2))
  interruptions = [at_no_time()] + List.filled_by(3, _ => @interruption())
  List.filled_by(count, index => {
    part = parts[@below(parts.size)]
    goal = match @below(4) {
      0 => @condition(3)
      1 => part.times(@frames() * 2)
      2 => part.in_a_row(@frames())
      else => all_of([part, parts[@below(parts.size)].times(@frames()), @condition(1)])
    }

    Challenge {
      title: "Challenge {index}",
      goal,
      pause_if: interruptions[@below(interruptions.size)],
      reset_if: interruptions[@below(interruptions.size)],
      measure: if @one_in(4) { @condition(2) } else { none },
      is_retroactive: @one_in(3),
    }
  })
}

// Each challenge is tied to some levels, by its goal, its count, its pause or its reset.
pub fn Dice.level_challenges(edit self, count: Int) -> List<Challenge> {
  List.filled_by(count, index => {
    counted = if @one_in(4) { any_of([@in_levels(), @in_levels()]) } else { @in_levels() }
    goal = match @below(5) {
      0 => counted
      1 => all_of([counted.begins(), @in_levels().times(@below(3)), @in_levels().once().negated()])
      2 => counted.in_a_row(@below(5))
      else => counted.times(@below(12))
    }

    Challenge {
      title: "Challenge {index}",
      goal,
      pause_if: if @one_in(2) { @in_levels().negated() } else { at_no_time() },
      reset_if: if @one_in(2) {
        @levels().negated()
      } else {
        all_of([@in_levels(), @condition(0)])
      },
      measure: if @one_in(6) { @condition(1) } else { none },
      is_retroactive: @one_in(3),
    }
  })
}

fn Dice.levels(edit self) -> Condition {
  match @below(6) {
    0 => level().at_least(@below(4))
    1 => any_of([level().equals(@below(4)), level().equals(@below(4))])
    else => level().equals(@below(4))
  }
}

fn Dice.in_levels(edit self) -> Condition {
  if @one_in(3) { @condition(1) } else { all_of([@levels(), @condition(1)]) }
}

// The level can be named anywhere in these: under a count or a beginning, or by how it has changed.
pub fn Dice.tangled_challenges(edit self, count: Int) -> List<Challenge> {
  List.filled_by(count, index => Challenge {
    title: "Challenge {index}",
    goal: @tangle(3),
    pause_if: if @one_in(2) { @tangle(2) } else { at_no_time() },
    reset_if: if @one_in(3) { @tangle(2) } else { @levels() },
    measure: if @one_in(2) { @tangle(2).times(1_000) } else { none },
    is_retroactive: @one_in(3),
  })
}

pub fn Dice.tangled_run(edit self) -> Run {
  Run {
    title: "Run",
    start_if: @tangle(2),
    splits: List.filled_by(2, _ => Split { title: "Split", reached_if: @tangle(2) }),
    pause_if: @tangle(1),
    reset_if: all_of([@tangle(1), @tangle(1), @tangle(0)]),
  }
}

pub fn Dice.tangle(edit self, depth: Int) -> Condition {
  if depth == 0 { return @condition(0) }
  inner = @tangle(depth - 1)
  match @below(12) {
    0 | 1 | 2 => all_of([@levels(), inner])
    3 => any_of([@levels(), inner])
    4 => all_of([@levels().begins(), inner])
    5 => all_of([level().previous().equals(@below(4)), inner])
    6 => all_of([@levels(), inner.begins(), @tangle(depth - 1).negated()])
    7 => inner.begins()
    8 => inner.ends()
    9 => inner.times(1 + @below(3))
    10 => inner.in_a_row(1 + @below(3))
    else => inner.negated()
  }
}

// Names levels on each side of those that are played, and often more than there are scenes.
pub fn Dice.distant_levels(edit self) -> Challenge {
  first = -@below(70)
  goal = any_of(List.filled_by(@below(140), step => level().equals(first + step)))
  Challenge { title: "Distant", goal }
}

fn level() -> Value { bits(level_address, 0, 3) }

pub fn Dice.change_level(edit self, edit memory: [u8]) { memory[level_address] = u8(@below(5)) }

pub fn Dice.runs(edit self, count: Int) -> List<Run> {
  List.filled_by(count, index => Run {
    title: "Run {index}",
    start_if: @condition(2),
    splits: List.filled_by(1 + @below(3), _ => Split { title: "Split", reached_if: @condition(2) }),
    pause_if: all_of([@condition(1), @condition(1)]),
    reset_if: all_of([@condition(2), @condition(1), @condition(0)]),
  })
}

// Their starts have counts, and their resets often hold, in ways that may need counts of their own.
pub fn Dice.counted_runs(edit self, count: Int) -> List<Run> {
  List.filled_by(count, index => {
    counted = @tangle(@below(3))
    start_if = match @below(4) {
      0 => counted.in_a_row(1 + @below(3))
      1 => all_of([@tangle(1), counted.once().negated()])
      else => counted.times(1 + @below(3))
    }

    Run {
      title: "Run {index}",
      start_if,
      splits: [Split { title: "Split", reached_if: @tangle(1) }],
      pause_if: all_of([@condition(1), @condition(1)]),
      reset_if: any_of(List.filled_by(1 + @below(2), _ => all_of([@tangle(2), @condition(1)]))),
    }
  })
}

// Changes a few bytes, or none.
pub fn Dice.play(edit self, edit memory: [u8]) {
  for _ in 0..@below(1 + @addresses.size / 2) {
    if @one_in(6) {
      memory[@below(@memory_size)] = u8(@below(256))
    } else {
      memory[@address()] = u8(@below(4))
    }
  }
}
