// A challenge, and the rule that decides when it's awarded.
import ./condition { Condition, at_no_time }

pub data Challenge {
  title: Text,
  goal: Condition,

  // While this holds, the challenge can't be awarded, and the counts in its goal and its reset
  // stand still.
  pause_if: Condition = at_no_time(),

  // Ends the attempt, even on the frame that meets the goal, and even during a pause. When the
  // frame is over, all the challenge's counts go back to zero. So on that frame the goal also
  // counts as met if it would be with no counts.
  reset_if: Condition = at_no_time(),

  // What `progress` reports, if that isn't the goal. A condition that ends in `times(n)`,
  // `in_a_row(n)` or `at_least(n)` is measured out of n, and any other out of 1.
  measure: Condition? = none,

  // Lets it be earned by a goal that's already met when the console is switched on, or that becomes
  // met during a reset which has held since then. This isn't one of its conditions.
  is_retroactive: Bool = false,
}

// Whether any count decides its award. One that's only in its measure doesn't.
pub fn Challenge.has_counts(self) -> Bool {
  @goal.has_counts() or @pause_if.has_counts() or @reset_if.has_counts()
}

pub type Status =
  | locked   // A state was loaded without its counts, so this attempt can't be judged.
  | waiting  // The goal has to be seen to be unmet before it can be earned.
  | armed
  | awarded

// What a challenge's conditions say on one frame. With `is_surely_reset`, the reset would hold
// whatever its counts were. With `is_in_doubt`, they may be reading previous values that a load had
// to guess.
pub data Facts {
  is_goal_met: Bool,
  is_paused: Bool,
  is_reset: Bool,
  is_surely_reset: Bool,
  is_in_doubt: Bool,
}

// What keeps a reset from disarming an armed challenge, so that it only holds the award back. Only
// a retroactive challenge can gain either of these.
pub data Protection {
  // Its goal is met, and no reset beat it as it became so. This lasts until the goal is unmet.
  is_banked: Bool = false,

  // Its reset has held ever since switch-on, so no attempt has begun, whatever its goal does.
  is_opening: Bool = false,
}

// All that the rule remembers about a challenge from one frame to the next.
pub data Standing { status: Status, protection: Protection = Protection {} }

// The protection that a challenge should have, once a step has given it this status.
pub spec fn protection_due(
  before: Standing,
  status: Status,
  facts: Facts,
  is_retroactive: Bool,
) -> Protection {
  if status != :armed { return Protection {} }
  was = before.protection
  Protection {
    is_banked: facts.is_goal_met and (was.is_banked or was.is_opening or is_retroactive),
    is_opening: was.is_opening and facts.is_reset and before.status == :armed,
  }
}

// The whole rule for one frame.
pub fn step(before: Standing, facts: Facts, is_retroactive: Bool) -> Standing {
  spec was_protected = before.protection.is_banked or before.protection.is_opening

  claim (result.status == :awarded)
    == (before.status == :awarded
      or (before.status == :armed
        and facts.is_goal_met
        and not facts.is_paused
        and not facts.is_reset
        and not facts.is_in_doubt))

  // A success that a reset has beaten doesn't come back on the next frame.
  claim if facts.is_goal_met and facts.is_reset and not was_protected { result.status != :armed }

  // Nothing has to be undone to earn a goal that's protected.
  claim if before.status == :armed and was_protected and not facts.is_in_doubt {
    result.status == :armed or result.status == :awarded
  }

  // An unearned goal stays that way for as long as it's met or in doubt, and no longer.
  claim if before.status == :waiting {
    (result.status == :armed) == not (facts.is_goal_met or facts.is_in_doubt)
  }

  claim if before.status == :locked and facts.is_goal_met { result.status != :armed }
  claim (result.status == :locked)
    == (before.status == :locked and (facts.is_in_doubt or not facts.is_surely_reset))

  claim result.protection == protection_due(before, result.status, facts, is_retroactive)

  is_protected = before.protection.is_banked or before.protection.is_opening
  status: Status = match before.status {
    :awarded => :awarded
    :locked if facts.is_in_doubt or not facts.is_surely_reset => :locked
    :waiting | :armed if facts.is_in_doubt => :waiting
    :locked | :waiting | :armed if not facts.is_goal_met => :armed
    :locked | :waiting => :waiting
    :armed if facts.is_reset and not is_protected => :waiting
    :armed => if facts.is_reset or facts.is_paused { :armed } else { :awarded }
  }

  if status != :armed { return Standing { status } }
  is_banked = facts.is_goal_met and (is_protected or is_retroactive)
  is_opening = before.status == :armed and before.protection.is_opening and facts.is_reset
  Standing { status, protection: Protection { is_banked, is_opening } }
}
