// The counts in a run's start, and how a reset clears them. The first byte is what the start
// counts, the second is the reset, and the third is the finish.
import ../condition { Condition, all_of, flag }
import ./helpers/dice { Dice }
import ./helpers/story {
  dash_from, dash_once, dash_twice, is_set, memory, new_on, play, run_story, switched_on,
}

test "a count that a reset beats doesn't stop the next attempt from starting" {
  expect run_story(dash_twice(), "100 110 000 100 100") == "start 0 on 5"
}

test "each attempt at a run needs its own counts for its start" {
  expect run_story(dash_twice(), "100 010 100 100") == "start 0 on 4"
}

test "a start counts nothing during its reset, but can count the reset's end" {
  expect run_story(dash_once(), "110 110 100") == "start 0 on 3"
  expect run_story(dash_from(is_set(1).once()), "010 010 000 000") == ""
  expect run_story(dash_from(is_set(1).ends().once()), "010 010 000 000") == "start 0 on 3"
}

// Any mix of counts that reads no previous values. It may count the reset or the finish.
fn any_start(edit dice: Dice, depth: Int) -> Condition {
  if depth == 0 {
    return if dice.one_in(4) { is_set(u32(dice.below(3))) } else { flag(0, dice.below(2)) }
  }

  inner = any_start(edit dice, dice.below(depth))
  match dice.below(4) {
    0 => inner.times(1 + dice.below(3))
    1 => inner.in_a_row(1 + dice.below(3))
    2 => inner.once().negated()
    else => all_of([inner, any_start(edit dice, depth)])
  }
}

fn any_frames(edit dice: Dice, count: Int) -> Text {
  List.filled_by(count, _ => "{dice.below(4)}{Int(dice.one_in(6))}{Int(dice.one_in(4))}").join(" ")
}

test "after a reset, a run does what it would on a new cartridge, whatever came before" (
  seed: u32,
) {
  var dice = Dice.new(seed)
  for _ in 0..20 {
    run = dash_from(any_start(edit dice, 3))
    reset = "{dice.below(4)}1{dice.below(2)}"
    var used = switched_on([], [run]), fresh = new_on(reset, [], [run])
    _ = play(edit used, "{any_frames(edit dice, dice.below(10))} {reset}")
    if dice.one_in(3) {
      expect used.resume(memory(reset), used.bookmark()) == :resumed
    }

    attempt = any_frames(edit dice, 10)
    expect play(edit used, attempt) == play(edit fresh, attempt)
  }
}
