// A load with no bookmark has to guess that nothing had changed. A doubt is the number of frames,
// counting the load's own, on which that guess could mislead.
import ../condition { Condition, Value }
import ../run { Run }

// What a pause and a reset add to the doubt about each challenge that has them.
pub data RuleDoubt { lookback: Size, can_fake_reset: Bool }

pub fn about_rule(pause_if: Condition, reset_if: Condition) -> RuleDoubt {
  RuleDoubt {
    lookback: max(lookback(pause_if), lookback(reset_if)),
    can_fake_reset: can_fake(reset_if, true),
  }
}

pub fn about_challenge(goal: Condition, rule: RuleDoubt) -> Size {
  frames = max(lookback(goal), rule.lookback)
  if frames != 1 { return frames }

  // Nothing is counted or awarded on the load's own frame. So a guess there only matters if it
  // lifts a lock, or hides a goal that stays met.
  Int(rule.can_fake_reset or (can_fake(goal, false) and not is_fleeting(goal)))
}

pub fn about_run(source: Run) -> Size {
  var frames = lookback(source.start_if) + 1
  for condition in [source.pause_if, source.reset_if] { frames = max(frames, lookback(condition)) }
  for split in source.splits { frames = max(frames, lookback(split.reached_if)) }
  frames
}

// The doubt about just what a condition counts.
pub fn about_counts(condition: Condition) -> Size {
  match condition {
    :equal(_, _) | :minimum(_, _) => 0
    :opposite(inner) | :beginning(inner) => about_counts(inner)
    :conjunction(parts) => parts.map(about_counts).max() else 0
    :tally(inner, _) | :streak(inner, _) => lookback(inner)
  }
}

// How many earlier frames a condition reads, apart from what it has counted.
fn lookback(condition: Condition) -> Size {
  match condition {
    :equal(value, _) | :minimum(value, _) => lookback_of_value(value)
    :opposite(inner) | :tally(inner, _) | :streak(inner, _) => lookback(inner)
    :beginning(inner) => lookback(inner) + 1
    :conjunction(parts) => {
      var frames: Size = 0
      for part in parts { frames = max(frames, lookback(part)) }
      frames
    }
  }
}

fn lookback_of_value(value: Value) -> Size {
  match value {
    :field(_) => 0
    :sum(a, b) | :difference(a, b) => max(lookback_of_value(a), lookback_of_value(b))
    :product(a, _) => lookback_of_value(a)
    :earlier(a) => lookback_of_value(a) + 1
  }
}

// Whether the guess could wrongly give this answer on the load's own frame, where every change is
// zero, nothing begins and nothing is counted.
fn can_fake(condition: Condition, answer: Bool) -> Bool {
  match condition {
    :equal(value, number) if is_change(value) => answer == (0 == number)
    :minimum(value, number) if is_change(value) => answer == (0 >= number)
    :equal(value, _) | :minimum(value, _) => lookback_of_value(value) > 0
    :opposite(inner) => can_fake(inner, not answer)
    :conjunction(parts) => parts.any(part => can_fake(part, answer))
    :beginning(_) => not answer
    :tally(_, _) | :streak(_, _) => false
  }
}

fn is_change(value: Value) -> Bool {
  value is :difference(now, :earlier(before)) and now == before
}

// Such a goal can't be met on two frames in a row.
fn is_fleeting(goal: Condition) -> Bool {
  goal is :beginning(_) or (goal is :conjunction(parts) and parts.any(is_fleeting))
}
