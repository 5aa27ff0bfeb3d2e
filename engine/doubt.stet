// A load with no bookmark has to guess that nothing had changed. A doubt is the number of frames,
// counting the load's own, on which that guess could mislead a challenge or a run. It waits
// them out, and waits.stet counts them down.
import ../condition { Condition, Value }
import ../run { Run }
import ./lookback

// What a pause and a reset add to the doubt about each challenge that has them.
pub data RuleDoubt { lookback: Size, can_fake_reset: Bool }

pub fn about_rule(pause_if: Condition, reset_if: Condition) -> RuleDoubt {
  RuleDoubt {
    lookback: max(lookback.of_condition(pause_if), lookback.of_condition(reset_if)),
    can_fake_reset: can_fake(reset_if, true),
  }
}

pub fn about_challenge(goal: Condition, rule: RuleDoubt) -> Size {
  frames = max(lookback.of_condition(goal), rule.lookback)
  if frames != 1 { return frames }

  // Nothing is counted or awarded on the load's own frame. So a guess there only matters if it
  // lifts a lock, or hides a goal that stays met.
  Int(rule.can_fake_reset or (can_fake(goal, false) and not is_fleeting(goal)))
}

pub fn about_run(source: Run) -> Size {
  var frames = lookback.of_condition(source.start_if) + 1
  for condition in [source.pause_if, source.reset_if] {
    frames = max(frames, lookback.of_condition(condition))
  }

  for split in source.splits {
    frames = max(frames, lookback.of_condition(split.reached_if))
  }

  frames
}

// The doubt about just what a condition counts.
pub fn about_counts(condition: Condition) -> Size {
  match condition {
    :equal(_, _) | :minimum(_, _) => 0
    :opposite(inner) | :beginning(inner) => about_counts(inner)
    :conjunction(parts) => parts.map(about_counts).max() else 0
    :tally(inner, _) | :streak(inner, _) => lookback.of_condition(inner)
  }
}

// Whether the guess could wrongly give this answer on the load's own frame, where every change is
// zero, nothing begins and nothing is counted.
fn can_fake(condition: Condition, answer: Bool) -> Bool {
  match condition {
    :equal(value, number) if is_change(value) => answer == (0 == number)
    :minimum(value, number) if is_change(value) => answer == (0 >= number)
    :equal(value, _) | :minimum(value, _) => lookback.of_value(value) > 0
    :opposite(inner) => can_fake(inner, not answer)
    :conjunction(parts) => parts.any(part => can_fake(part, answer))
    :beginning(_) => not answer
    :tally(_, _) | :streak(_, _) => false
  }
}

fn is_change(value: Value) -> Bool {
  value is :difference(now, :earlier(before)) and now == before
}

// Such a goal can't be met on two frames in a row.
fn is_fleeting(goal: Condition) -> Bool {
  goal is :beginning(_) or (goal is :conjunction(parts) and parts.any(is_fleeting))
}
