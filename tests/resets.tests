// Resets and counts: the goals that a reset would meet by clearing their counts, and the resets
// that have counts of their own.
import ../condition { Condition, all_of, any_of, byte, flag }
import ../trophy { Challenge, Run }
import ./helpers/dice { Dice }
import ./helpers/earlier
import ./helpers/pair { Pair }
import ./helpers/story {
  challenge_story, clean, dash_twice, is_set, memory, new_on, play, retroactive, run_story,
  switched_on, three,
}

test "a reset doesn't award a goal that I'd spoiled" {
  var cartridge = switched_on([clean(), retroactive(clean())])
  expect play(edit cartridge, "101") == ""
  for frame in [each("011", "111"), "001"] {
    expect play(edit cartridge, frame) == "" and cartridge.statuses == [:waiting, :waiting]
  }

  expect play(edit cartridge, "000 001") == "award 0 on 2, award 1 on 2"
}

test "a goal that I'd spoiled can be earned on the frame after a reset" {
  var cartridge = switched_on([clean()])
  expect play(edit cartridge, "101 010 001") == "award 0 on 3"
}

test "a banked goal stays banked through a reset that clears its counts" {
  var cartridge = new_on("001", [retroactive(clean())])
  expect play(edit cartridge, "111 001") == "award 0 on 2"
}

test "the clearing doesn't make a goal begin, even if it was spoiled on the reset's own frame" {
  goal = each(clean().goal.begins(), is_set(0).once().ends())
  var cartridge = switched_on([Challenge { ..clean(), goal }])
  expect play(edit cartridge, each("101 011 001 001", "000 111 001 001")) == ""
}

test "what the new attempt counts is earned, even on its first frame" {
  goal = all_of([is_set(2).once(), is_set(0).once().negated()])
  var cartridge = switched_on([Challenge { ..clean(), goal }])
  expect play(edit cartridge, "101 011 001") == "award 0 on 3"
}

test "a count's end that the clearing causes only earns a goal that counts it" {
  ending = is_set(0).in_a_row(2).ends()
  var cartridge = switched_on([ending, ending.once()].map(goal => Challenge { ..clean(), goal }))
  expect play(edit cartridge, "100 100 110 100") == "award 1 on 4"
  expect cartridge.statuses[0] == :waiting
}

test "a count's end earns a retroactive goal as the opening reset ends, but not as a later one does" {
  plain = Challenge { ..clean(), goal: is_set(0).once().ends() }
  var opening = new_on("010", [plain, retroactive(plain)])
  var later = switched_on([plain, retroactive(plain)])
  expect play(edit opening, "110 000") == "award 1 on 2"
  expect play(edit later, "110 000") == "" and later.statuses == [:waiting, :waiting]
}

test "a goal that a reset clears can have more parts than a gate has inputs" {
  places = List.filled_by(each(253, 254, 600), index => byte(2).below(2 + index))
  goal = all_of(places + [is_set(0).once().negated()])
  var cartridge = switched_on([Challenge { ..clean(), goal }])
  expect play(edit cartridge, "100 010 000") == ""
  expect play(edit cartridge, "100 012 000") == "award 0 on 3"
}

test "a bookmark of a reset's frame doesn't award a goal that I'd spoiled" {
  var cartridge = switched_on([clean()])
  expect play(edit cartridge, "101 011") == ""
  saved = each(cartridge.bookmark(), earlier.on_the_reset.bytes())
  expect cartridge.resume(memory("011"), saved) == :resumed
  expect cartridge.statuses == [:waiting] and play(edit cartridge, "001") == ""
}

// Any mix of where the player is, which is the third byte, and counts of their deeds in the first.
fn any_state(edit dice: Dice, depth: Int) -> Condition {
  (deed, frames) = (flag(0, dice.below(2)), 1 + dice.below(3))
  state = match dice.below(if depth == 0 { 3 } else { 6 }) {
    0 => flag(2, dice.below(2))
    1 => deed.times(frames)
    2 => deed.in_a_row(frames)
    else => all_of(List.filled_by(2, _ => any_state(edit dice, depth - 1)))
  }

  if dice.one_in(2) { state } else { state.negated() }
}

fn any_goal(edit dice: Dice) -> Condition {
  parts = List.filled_by(1 + dice.below(3), _ => {
    state = any_state(edit dice, dice.below(3))
    if dice.one_in(3) { state.begins() } else { state }
  })

  if dice.one_in(3) { any_of(parts) } else { all_of(parts) }
}

fn any_challenges(edit dice: Dice) -> List<Challenge> {
  List.filled_by(20, index => Challenge {
    title: "{index}",
    goal: any_goal(edit dice),
    pause_if: flag(1, 1),
    reset_if: flag(1, 0),
  })
}

// This doesn't use the model.
test "whatever was counted, a player who does nothing after a reset earns nothing" (seed: u32) {
  var dice = Dice.new(seed)
  challenges = any_challenges(edit dice)
  for _ in 0..10 {
    var cartridge = switched_on(challenges), now = memory("000")
    for frames_to_reset in reverse 0..=dice.below(5) {
      mode = 2 * Int(dice.one_in(2)) + Int(frames_to_reset == 0)
      now = [u8(dice.below(4)), u8(mode), u8(dice.below(4))]
      _ = cartridge.frame(now)
    }

    match dice.below(4) {
      0 => expect cartridge.resume(now, cartridge.bookmark()) == :resumed
      1 => _ = cartridge.revise(now, challenges.reversed())
      else => {}
    }

    for _ in 0..3 {
      expect cartridge.frame([0, u8(2 * Int(dice.one_in(3))), now[2]]) == []
    }
  }
}

test "goals that counts can spoil give the model's results, however often they're reset" (
  seed: u32,
) {
  set_time_limit(120s)
  var dice = Dice.new(seed), pair = Pair.new(memory("000"), any_challenges(edit dice))
  for _ in 0..40 {
    match dice.below(10) {
      0 => pair.save()
      1 => _ = pair.resume()
      else => pair.frame(List.filled_by(3, _ => u8(dice.below(4))))
    }
  }
}

// The rest have a reset that needs two frames of the title screen, so that a flicker isn't one.
fn by_count() -> Condition { is_set(1).in_a_row(2) }
fn by_previous() -> Condition { all_of([is_set(1), byte(1).previous().equals(1)]) }

// The third byte is the pause.
fn three_with(reset_if: Condition) -> Challenge {
  Challenge { ..three(), pause_if: is_set(2), reset_if }
}

fn dash_with(reset_if: Condition) -> Run { Run { ..dash_twice(), reset_if } }

test "during play, a count and a previous value give the same reset" {
  reset_if = each(by_count(), by_previous())
  expect challenge_story(three_with(reset_if), "000", "100 100 010 100") == "award 0 on 4"
  expect challenge_story(three_with(reset_if), "000", "100 100 010 010 100") == ""
}

test "during a pause, a two-frame reset works by a previous value, and not by a count" {
  expect challenge_story(three_with(by_count()), "000", "100 100 011 011 100") == "award 0 on 5"
  expect challenge_story(three_with(by_previous()), "000", "100 100 011 011 100") == ""
  expect challenge_story(three_with(by_previous()), "000", "100 100 011 100") == "award 0 on 4"
}

test "while a run is idle, a two-frame reset works by a previous value, and not by a count" {
  expect run_story(dash_with(by_count()), "100 010 010 100 100") == "start 0 on 4"
  expect run_story(dash_with(by_previous()), "100 010 010 100 100") == "start 0 on 5"
  expect run_story(dash_with(by_previous()), "100 010 100") == "start 0 on 3"
}
