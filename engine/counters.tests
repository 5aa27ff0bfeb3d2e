import random
import ./logic { Netlist }
import ./program { Signal }

// Some are near where a lane spills.
const numbers = [1, 3, 40, 2_100, 0x8000, 0x8002, 0xffff, 0x1_0005]
const condition_wire = 17

// A tally and a streak of the same condition.
type Rig { counters: Counters, logic: Logic }

fn Rig.new() -> Rig {
  var rig = Rig {
    counters: Counters.new(Plan {
      kinds: [:tally, :streak],
      groups: [Span { end: 2 }],
      first_targets: [0, 8, 16],
      targets: List.filled_by(16, at => Target { number: numbers[at % 8], wire: u32(at + 1) }),
    }),
    logic: Logic.new(Netlist {
      wire_count: 18,
      inputs: [Signal.from_node(condition_wire)],
      sinks: List.filled(2, Span { end: 1 }),
    }),
  }

  rig.counters.settle(edit rig.logic)
  rig
}

fn Rig.settle(edit self, tick: Tick) {
  @logic.set(condition_wire, tick.holds)
  @logic.settle()
  @counters.set_scope(0, tick.is_paused, tick.is_fresh)
  @counters.settle(edit @logic)
}

fn Rig.expect_counts(self, plain: [Int]) {
  for id, value in plain {
    expect @counters.value(u32(id)) == value
    for at, number in numbers {
      expect @logic.is_on(Signal.from_node(8 * id + at + 1)) == (value >= number)
    }
  }
}

test "sleeping counts follow the rule for each frame, and reach their targets on time" (seed: u32) {
  set_time_limit(120s)
  var rng = random.new(seed), rig = Rig.new()
  var tick = Tick { holds: false, is_paused: false, is_fresh: false }, plain = [0, 0]
  odds = [3, 20, 5_000][rng.below(3)]
  for _ in 0..min(20 * odds, 2_300) {
    rig.counters.next_frame()
    tick.is_fresh = rng.below(if tick.is_fresh { 2 } else { 3 * odds }) == 0

    // A condition can flip more than once before a frame settles.
    while rng.below(if tick.holds { odds } else { 3 }) == 0 {
      tick.holds = not tick.holds
      rig.settle(tick)
    }

    // A pause that has counts of its own settles last.
    tick.is_paused = rng.below(if tick.is_paused { 2 } else { odds }) == 0
    rig.settle(tick)
    for id, edit value in plain { value = count_after(value, tick, Kind.all[id], 1 << 40) }
    rig.expect_counts(plain)

    if rng.below(odds) == 0 {
      for edit value in plain {
        value = [0, 0x7ff0, 0xfff0, 1 << 39][rng.below(4)] + rng.below(50)
      }

      rig.counters.load([0; saved_row_size], [(0, plain[0]), (1, plain[1])])
      rig.counters.settle(edit rig.logic)
      rig.expect_counts(plain)
    }
  }
}

test "a running count is seldom updated, and starts again with no excess" {
  set_time_limit(120s)
  var rig = Rig.new(), updates = 0
  for _ in 0..2 {
    for frame in 1..=70_000 {
      rig.counters.next_frame()
      updates += rig.counters.stale.size
      rig.settle(Tick { holds: true, is_paused: false, is_fresh: frame == 1 })
      rig.expect_counts([frame, frame])
    }
  }

  // Once for each target after the first, and once for each spill.
  expect updates == 2 * (7 + 1)
}
