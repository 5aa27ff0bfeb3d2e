// What a new challenge takes from the kept ones. It has to be what really happened, or else the
// load's zero or guess.
import random
import ../condition { Condition, all_of, any_of, at_no_time, byte }
import ../trophy { Cartridge, Challenge }
import ./helpers/story {
  under_way, flag, in_level, is_set, levels, memory, play, switched_on, three,
}

test "a new challenge shows a count that it shares with a kept one, and not with a removed one" {
  var cartridge = under_way()
  measured = Challenge { ..flag(), reset_if: is_set(1), measure: is_set(0).times(9) }
  is_kept = each(true, false)
  _ = cartridge.revise(memory("100"), if is_kept { [measured, three()] } else { [measured] })
  expect cartridge.progress(0).done == if is_kept { 2 } else { 0 }
}

test "a reset that a kept challenge has just seen lifts a new one's lock" {
  sum = byte(1).plus(byte(2))
  slip = each(byte(1).increased(), is_set(1).begins(), sum.increased())
  watcher = Challenge { ..flag(), reset_if: slip }
  counter = Challenge { ..three(), reset_if: slip }
  var cartridge = switched_on([watcher])
  expect play(edit cartridge, "010") == ""
  is_kept = each(true, false)
  _ = cartridge.revise(memory("010"), if is_kept { [counter, watcher] } else { [counter] })
  expect cartridge.statuses[0] == if is_kept { :armed } else { :locked }
}

test "a shared count doesn't seem to have just begun" {
  var cartridge = under_way()
  added = Challenge { ..flag(), reset_if: is_set(1), measure: is_set(0).once().begins() }
  _ = cartridge.revise(memory("100"), [added, three()])
  expect cartridge.progress(0).done == 0
}

// In the rest, the first byte is the level, so the others can sleep.
test "a previous value that went stale in its sleep doesn't lift a lock" {
  slip = byte(1).plus(byte(2)).increased()
  kept: List<Challenge> = [
    levels(),
    Challenge { title: "Sleeper", goal: all_of([in_level(1), slip]) },
  ]
  var cartridge = switched_on(kept)
  expect play(edit cartridge, "000 010 010") == ""
  _ = cartridge.revise(memory("010"), kept + [Challenge { ..three(), reset_if: slip }])
  expect cartridge.statuses[2] == :locked
}

fn wrappings(inner: Condition) -> List<Condition> {
  [all_of([in_level(1), inner]), any_of([in_level(1), inner]), inner.begins(), inner.times(2)]
}

fn expect_truth_or_guess(keeper: Challenge, added: Challenge, edit rng: random.Rng) {
  var revised = switched_on([keeper, levels()])
  var truth = switched_on([added]), guess = switched_on([added])
  for _ in 0..30 {
    var now = memory("000")
    for _ in 0..=rng.below(4) {
      now = [u8(rng.below(3)), u8(rng.below(2)), u8(rng.below(2))]
      _ = (revised.frame(now), truth.frame(now))
    }

    if rng.below(3) == 0 { expect revised.resume(now, revised.bookmark()) == :resumed }
    guess.load(now)
    _ = revised.revise(now, [added, keeper, levels()])
    expect [truth.answers(), guess.answers()].has(revised.answers())
    _ = revised.revise(now, [keeper, levels()])
  }
}

fn Cartridge.answers(self) -> Text { "{@statuses[0]} {@progress(0)}" }

test "however a kept goal's fields sleep, what it shares is the truth or the guess" {
  set_time_limit(120s)
  sum = byte(1).plus(byte(2))
  deed = each(
    is_set(1),
    is_set(1).begins(),
    byte(1).changed(),
    byte(1).previous().equals(1),
    sum.changed(),
  )
  reset_if = each(at_no_time(), in_level(2).negated())
  var rng = random.new(1)
  for goal in wrappings(deed).flat_map(wrappings) {
    keeper = Challenge { title: "Keeper", goal, reset_if }

    // Neither can be awarded. One shows the previous value, and the other the count in a reset.
    measured = Challenge { title: "Added", goal: at_no_time(), measure: deed }
    counted = Challenge { title: "Added", goal: all_of([deed.once(), reset_if]), reset_if }
    for added in [measured, counted] { expect_truth_or_guess(keeper, added, edit rng) }
  }
}
