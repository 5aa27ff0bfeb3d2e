// Today's bookmarks depend on how the engine lays a program out, and a small set has few choices of
// layout. Each file in bookmarks/ was written by an earlier version, and mustn't be written again.
// It's named for its format, as resuming.stet lists them.
import random { Rng }
import ../condition { Condition, Value, all_of, always, any_of, at_no_time, bits, byte, flag, word }
import ../trophy { Cartridge, Challenge, Run, Split }

const memory_size = 16_384
const level_count = 40

// The bookmarks only fit exactly these conditions and this play, so neither can be edited.
fn challenges() -> List<Challenge> {
  var rng = random.new(7)
  goals = List.filled_by(900, _ => goal_in(rng.below(level_count), edit rng)) + goals_at_limits()
  goals.map(goal => Challenge {
    title: "Large",
    goal,
    pause_if: if rng.below(2) == 0 { flag(1, 0) } else { at_no_time() },
    reset_if: match rng.below(3) {
      0 => level().equals(rng.below(level_count))
      1 => any_of([level().decreased(), always().times(90 + rng.below(3))])
      else => at_no_time()
    },
  })
}

fn level() -> Value { byte(0) }
fn variable(number: Int) -> Value { bits(u32(64 + 50 * number), 0, 2) }

fn goal_in(number: Int, edit rng: Rng) -> Condition {
  (here, field) = (level().equals(number), variable(rng.below(300)))
  deed = match rng.below(4) {
    0 => field.increased()
    1 => field.equals(rng.below(4)).begins()
    2 => field.plus(variable(rng.below(300)).previous()).at_least(3)
    else => field.at_least(1)
  }

  match rng.below(4) {
    0 => all_of([here, deed]).in_a_row(2 + rng.below(3))
    1 => all_of([here.begins(), deed.times(rng.below(60))])
    else => all_of([here, deed, flag(2, 0)]).times(1 + rng.below(6))
  }
}

// These are on each side of every size at which the layout makes another choice.
fn goals_at_limits() -> List<Condition> {
  var goals = List<Condition>()
  for side in 0..2 {
    (own, base) = (u32(3 + side), 1_000 * side)
    for i in 0..4 + side {
      goals.extend([byte(own).at_least(60 * i), byte(own).change().equals(i)])
    }

    for i in 0..15 + side {
      goals.push(all_of([flag(own, 0), word(5).below(base + i)]).times(9))
    }

    for i in 0..64 + side {
      goals.push(all_of([flag(own, 1).begins(), always().times(4 * i)]))
    }

    parts = List.filled_by(255 + side, i => word(7).at_least(base + i))
    goals.push(all_of(parts).times(200))
    for part in parts {
      goals.push(all_of([flag(2, 0), flag(own, 2), part.negated()]))
    }
  }

  goals
}

fn runs() -> List<Run> {
  splits =
    [20, 39].map(number => Split { title: "Level", reached_if: level().equals(number).times(2) })
  [Run { title: "Large", start_if: level().equals(1), splits, pause_if: flag(1, 0) }]
}

fn memory_on(frame: Int) -> List<u8> {
  var rng = random.new(u32(frame)), memory = List.filled(memory_size, u8(0))
  memory[0] = u8(frame / 3 % level_count)
  memory[1] = u8(Int(frame % 11 == 10))
  for address in 2..9 { memory[address] = u8(rng.below(256)) }
  for number in 0..300 { memory[64 + 50 * number] = u8(rng.below(4)) }
  memory
}

// The next frame enters another level, whose fields were asleep.
const saved_frame = 101

fn played_to_saved_frame() -> Cartridge {
  var cartridge = Cartridge.new(memory_on(0), challenges(), runs())
  for frame in 1..=saved_frame { _ = cartridge.frame(memory_on(frame)) }
  cartridge
}

const bookmarks = embed "bookmarks/"

test "each version's bookmark of a large set with levels is resumed" {
  set_time_limit(120s)
  (_, saved) = bookmarks[each(0..bookmarks.size)]
  var played = played_to_saved_frame(), resumed = Cartridge.new(memory_on(0), challenges(), runs())
  for index, status in played.statuses {
    if status == :awarded { resumed.mark_awarded(index) }
  }

  expect played.resume(memory_on(saved_frame), played.bookmark()) == :resumed
  expect resumed.resume(memory_on(saved_frame), saved) == :resumed
  for frame in saved_frame + 1..250 {
    expect resumed.statuses == played.statuses and resumed.timers == played.timers
    for index in 0..played.statuses.size {
      expect resumed.progress(index) == played.progress(index)
    }

    expect resumed.frame(memory_on(frame)) == played.frame(memory_on(frame))
  }
}

const labeled: [u8] = embed "bookmarks/labeled.bin"

// If this fails, the digests or the order of the slots have changed, and players' bookmarks no
// longer fit other sets.
test "a large labeled bookmark is resumed by a set that has dropped its first challenges" {
  set_time_limit(120s)
  dropped = 300
  var played = played_to_saved_frame()
  var resumed = Cartridge.new(memory_on(0), challenges()[dropped..], runs())
  for index, status in played.statuses[dropped..] {
    if status == :awarded { resumed.mark_awarded(index) }
  }

  expect played.resume(memory_on(saved_frame), played.bookmark()) == :resumed
  expect resumed.resume(memory_on(saved_frame), labeled) == :resumed
  for frame in saved_frame + 1..250 {
    expect resumed.statuses == played.statuses[dropped..] and resumed.timers == played.timers
    for index in 0..resumed.statuses.size {
      expect resumed.progress(index) == played.progress(dropped + index)
    }

    _ = (resumed.frame(memory_on(frame)), played.frame(memory_on(frame)))
  }
}
