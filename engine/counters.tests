import random
import ./logic { Netlist }
import ./program { Signal }

// The last is further off than a count ever sleeps.
const numbers = [1, 3, 40, 2_100]

fn tally_and_streak() -> Counters {
  Counters.new(Plan {
    groups: List.filled_by(2, id => Group {
      kind: Kind.all[id],
      counts: Span { start: u32(id), end: u32(id + 1) },
    }),
    limits: [2_100, 2_100],
    first_targets: [0, 4, 8],
    targets: List.filled_by(8, at => Target { number: numbers[at % 4], wire: u32(at + 1) }),
  })
}

test "sleeping counts follow the rule for each frame, and reach their targets on time" (seed: u32) {
  set_time_limit(120s)
  var rng = random.new(seed), counters = tally_and_streak()
  var logic = Logic.new(Netlist { wire_count: 9 })
  var tick = Tick { holds: false, is_paused: false, is_fresh: false }, plain = [0, 0]
  odds = [3, 20, 5_000][rng.below(3)]
  for _ in 0..min(20 * odds, 2_300) {
    counters.next_frame()
    tick.is_fresh = rng.below(if tick.is_fresh { 2 } else { 3 * odds }) == 0
    for group in 0..2 {
      counters.set_scope(u32(group), tick.is_paused, tick.is_fresh)
    }

    // A condition can flip more than once before a frame settles.
    while rng.below(if tick.holds { odds } else { 3 }) == 0 {
      counters.switch([u32(Int(tick.holds)), 2 + u32(Int(tick.holds))])
      counters.review(edit logic)
      tick.holds = not tick.holds
    }

    // A pause that has counts of its own settles last.
    tick.is_paused = rng.below(if tick.is_paused { 2 } else { odds }) == 0
    for group in 0..2 {
      counters.set_scope(u32(group), tick.is_paused, tick.is_fresh)
    }

    counters.review(edit logic)
    for id, edit value in plain {
      value = count_after(value, tick, Kind.all[id], 9_999)
      expect counters.value(u32(id)) == value
      for at, number in numbers {
        expect logic.is_on(Signal.from_node(4 * id + at + 1)) == (value >= number)
      }
    }

    if rng.below(3 * odds) == 0 {
      plain = [rng.below(50), rng.below(50)]
      counters.restore(id => plain[id])
      counters.review(edit logic)
    }
  }
}

test "a running count is seldom reviewed" {
  var counters = tally_and_streak(), logic = Logic.new(Netlist { wire_count: 9 }), reviews = 0
  counters.switch([0])
  for _ in 0..6_300 {
    counters.next_frame()
    counters.set_scope(0, is_paused: false, is_fresh: false)
    reviews += counters.in_doubt.size
    counters.review(edit logic)
  }

  expect counters.value(0) == 6_300 and reviews == 11
}
