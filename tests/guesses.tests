// A load has to guess what came before its state. These tests know, and don't use the model, which
// guesses too.
import ../condition { Condition, all_of, always, any_of, byte }
import ../trophy { Cartridge, Challenge, Run, Split }
import ./helpers/dice { Dice, memory_size }
import ./helpers/plain { Checker }

fn without_counts(edit dice: Dice) -> Condition {
  condition = match dice.below(6) {
    0 => byte(0).change().equals(dice.below(3) - 1)
    1 => dice.value(1).change().at_least(dice.below(3) - 1)
    2 => without_counts(edit dice).begins()
    3 => all_of([without_counts(edit dice), without_counts(edit dice)])
    else => dice.condition(0)
  }

  if dice.one_in(2) { condition } else { condition.negated() }
}

// The condition's answer on each frame of the whole play.
fn truth_of(condition: Condition, play: [List<u8>]) -> List<Bool> {
  var checker = Checker { condition }
  List.filled_by(play.size, frame => checker.check(play[..frame + 1]))
}

const loaded_frame = 6

fn expect_no_guess_is_believed(edit dice: Dice) {
  play = List.filled_by(12, _ => List.filled_by(memory_size, _ => u8(dice.below(3))))
  (goal, pause_if, reset_if) =
    (without_counts(edit dice), without_counts(edit dice), without_counts(edit dice))
  (is_met, is_paused, is_reset) =
    (truth_of(goal, play), truth_of(pause_if, play), truth_of(reset_if, play))
  var cartridge = Cartridge.new(
    play[dice.below(play.size)],
    [
      Challenge { title: "No counts", goal, pause_if, reset_if },
      Challenge { title: "Counts", goal: always().times(99), reset_if },
    ],
    [
      Run {
        title: "Run",
        start_if: goal,
        splits: [Split { title: "End", reached_if: pause_if }],
        reset_if,
      },
    ],
  )

  cartridge.load(play[loaded_frame])
  for frame in loaded_frame..play.size {
    if frame > loaded_frame {
      for event in cartridge.frame(play[frame]) {
        expect match event {
          :awarded(_) => is_met[frame] and not is_paused[frame] and not is_reset[frame]
          :started(_) => is_met[frame] and not is_met[frame - 1] and not is_reset[frame]
          :split(_) | :finished(_) => is_paused[frame] and not is_reset[frame]
          :abandoned(_) => is_reset[frame]
        }
      }
    }

    // A guess is still a guess after a trip through a bookmark.
    if dice.one_in(3) {
      expect cartridge.resume(play[frame], cartridge.bookmark()) == :resumed
    }

    expect cartridge.statuses[0] != :awarded or is_met[loaded_frame..frame].has(false)
    expect cartridge.statuses[1] == :locked or is_reset[loaded_frame..frame + 1].has(true)
  }
}

test "after a load, only what really happens can unlock, award or time anything" (seed: u32) {
  var dice = Dice.new(seed)
  for _ in 0..20 { expect_no_guess_is_believed(edit dice) }
}

// Part of the reset only holds early in a run, and a load can't know how long that has lasted.
fn expect_every_start_is_played(edit dice: Dice) {
  play = List.filled_by(16, _ => List.filled_by(memory_size, _ => u8(dice.below(3))))
  (deed, quit, times) = (without_counts(edit dice), without_counts(edit dice), 1 + dice.below(3))
  (is_done, is_quit) = (truth_of(deed, play), truth_of(quit, play))
  run = Run {
    title: "Run",
    start_if: if dice.one_in(2) { deed.times(times) } else { deed.in_a_row(times) },
    splits: [Split { title: "End", reached_if: always() }],
    reset_if: any_of([quit, all_of([dice.condition(0), always().times(5).negated()])]),
  }

  var cartridge = Cartridge.new(play[0], [], [run])
  for frame in 1..=dice.below(play.size - 1) { _ = cartridge.frame(play[frame]) }
  if dice.one_in(2) {
    cartridge.load(play[loaded_frame])
  } else {
    expect cartridge.resume(play[loaded_frame], []) == :history_lost
  }

  for frame in loaded_frame + 1..play.size {
    if dice.one_in(3) {
      saved = cartridge.bookmark()
      cartridge.restart(play[0])
      expect cartridge.resume(play[frame - 1], saved) == :resumed
    }

    if cartridge.frame(play[frame]) == [] { continue }
    first_quit = loaded_frame + (is_quit[loaded_frame..].find(true) else play.size)
    expect first_quit < frame
    expect is_done[first_quit + 1..frame + 1].count(was_done => was_done) >= times
  }
}

test "after a load, a start needs a reset that really happens, and then all its counts" (
  seed: u32,
) {
  var dice = Dice.new(seed)
  for _ in 0..20 { expect_every_start_is_played(edit dice) }
}

// The ways in which a run can find itself in a state whose past it doesn't know.
type Arrival = load | damaged_bookmark | other_set | added | mended

fn arrive(arrival: Arrival, run: Run, memory: [u8]) -> Cartridge {
  other = Run { ..run, start_if: all_of([run.start_if]) }
  first_runs: List<Run> = match arrival {
    :added => []
    :mended => [other]
    else => [run]
  }

  var cartridge = Cartridge.new(memory, [], first_runs)
  match arrival {
    :load => cartridge.load(memory)
    :damaged_bookmark => _ = cartridge.resume(memory, [])
    :other_set => _ = cartridge.resume(memory, Cartridge.new(memory, [], [other]).bookmark())
    :added | :mended => _ = cartridge.revise(memory, [], [run])
  }

  cartridge
}

fn expect_every_record_is_played(edit dice: Dice) {
  play = List.filled_by(20, _ => List.filled_by(memory_size, _ => u8(dice.below(3))))
  quit = all_of([without_counts(edit dice), without_counts(edit dice)])
  is_quit = truth_of(quit, play)
  run = Run {
    title: "Run",
    start_if: dice.condition(dice.below(3)),
    splits: [Split { title: "End", reached_if: always() }],
    reset_if: any_of([quit, all_of([dice.condition(0), always().times(5).negated()])]),
  }

  var cartridge = arrive(Arrival.all[dice.below(Arrival.all.size)], run, play[loaded_frame])
  for frame in loaded_frame + 1..play.size {
    match dice.below(8) {
      0 => expect cartridge.resume(play[frame - 1], cartridge.bookmark()) == :resumed
      1 => _ = cartridge.revise(play[frame - 1], [], [Run { ..run, title: "{frame}" }])
      else => {}
    }

    if cartridge.frame(play[frame]) == [:started(0)] and not cartridge.timers[0].is_spliced {
      expect is_quit[loaded_frame..frame].has(true)
    }
  }

  cartridge.restart(play[0])
  for memory in play[1..] {
    _ = cartridge.frame(memory)
    expect not cartridge.timers[0].is_spliced
  }
}

test "however I come by a state, any start is spliced until a reset really happens" (seed: u32) {
  var dice = Dice.new(seed)
  for _ in 0..10 { expect_every_record_is_played(edit dice) }
}
