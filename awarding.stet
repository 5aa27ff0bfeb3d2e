// Keeps the statuses up to date, looking only at the challenges that were woken.
part of trophy

inline fn Cartridge.give_awards(edit self) -> List<Event> {
  claim keeps_awards(old @statuses, @statuses) and @has_earned_awards(old @statuses)
  claim every event in result { event is :awarded(i) and i < @statuses.size }
  claim reports_awards(result, old @statuses, @statuses)
  claim @circuit.says_the_same_as(old @circuit)
  claim if (old self).are_challenges_ready() {
    @are_challenges_followed() and @have_stepped_from(old self)
  }

  var events = List<Event>()
  for position in 0..@circuit.woken_challenges.size {
    // Each challenge has either taken its step, or is still to come.
    invariant if (old self).are_challenges_ready() {
      every i in 0..@statuses.size {
        @is_recorded(i)
          and ((@can_skip(i) and @has_stepped_from(i, (old self).standing(i)))
            or (is_among(@circuit.woken_challenges[position..], i)
              and @standing(i) == (old self).standing(i)))
      }
    }

    // One that has only just been armed can't be awarded as well.
    invariant every i, status in @statuses {
      if status == :armed and old @statuses[i] != :armed {
        @circuit.says_of_challenge(i) is some(facts) and not facts.is_goal_met
      }
    }

    index = @circuit.woken_challenges[position]
    if @update_challenge(index) { events.push(:awarded(index)) }
  }

  events
}

// Follows the circuit to a fresh start, where a retroactive challenge needn't wait.
fn Cartridge.switch_on(edit self) {
  spec was_ready = (old self).are_challenges_ready() and (old @circuit).holds_nobody_back()

  claim same_awards(old @statuses, @statuses) and @are_runs_followed()
  claim if was_ready { @are_challenges_followed() and @are_switched_on() }

  nobody = Flags.new(@statuses.size)
  @rearm(nobody)
  retroactive = @is_retroactive.differences(nobody)
  for position, index in retroactive {
    invariant if was_ready {
      @are_challenges_followed() and every i in 0..@statuses.size {
        @is_switched_on(i)
          or (is_among(retroactive[position..], i) and @is_rearmed(i, is_locked: false))
      }
    }

    if @statuses[index] == :waiting { @arm(index, is_banked: true) }
    @open(index)
  }
}

// If a challenge is armed and its reset holds, this keeps it armed until that ends.
fn Cartridge.open(edit self, index: Size) {
  claim every other: Size {
    was = (old self).protection(other)
    @protection(other)
      == Protection { ..was, is_opening: was.is_opening or (other == index and @can_open(index)) }
  }

  claim @circuit.says_the_same_as(old @circuit)
  claim if (old self).are_challenges_followed() { @are_challenges_followed() }

  facts = @circuit.facts(index)
  if @statuses[index] != :armed or not facts.is_reset or facts.is_in_doubt { return }
  @protections[index].is_opening = true
  @circuit.wake_on(:reset, index)
}

spec fn Cartridge.can_open(self, index: Int) -> Bool {
  facts = @circuit.says_of_challenge(index) else return false
  @statuses.get(index) == :armed and facts.is_reset and not facts.is_in_doubt
}

// Arms a challenge whose goal is met. Only a frame can award it, so this leaves it for the next.
fn Cartridge.arm(edit self, index: Size, is_banked: Bool) {
  proved require @statuses.get(index) == :waiting

  claim @statuses == (old @statuses).with_item_at(index, :armed)
  claim every other: Size {
    was = (old self).protection(other)
    @protection(other) == if other == index { Protection { ..was, is_banked } } else { was }
  }

  claim @circuit.says_the_same_as(old @circuit)
  claim if (old self).are_challenges_followed() { @are_challenges_followed() }

  @statuses[index] = :armed
  @protections[index].is_banked = is_banked
  @circuit.wake_next(index)
}

// Follows a jump in the game. No challenge is armed until its goal has been seen to be unmet, so
// this can't award one.
fn Cartridge.rearm(edit self, is_locked: Flags) {
  spec was_ready = (old self).are_challenges_ready() and (old @circuit).holds_nobody_back()

  claim same_awards(old @statuses, @statuses)
  claim @are_runs_followed()
  claim if was_ready { @are_challenges_followed() and @are_rearmed(is_locked) }

  // Any other challenge would come back to the status that it has.
  affected = @is_spent.differences(is_locked) + @circuit.woken_challenges
  for position, index in affected {
    invariant if was_ready {
      every i in 0..@statuses.size {
        @is_recorded(i)
          and (is_among(affected[position..], i)
            or (@can_skip(i) and @is_rearmed(i, is_locked.has(i))))
      }
    }

    if @statuses[index] != :awarded {
      @statuses[index] = if is_locked.get(index) { :locked } else { :waiting }
    }

    _ = @update_challenge(index)
  }

  @ticking.clear()
  for index, timer in @timers { @circuit.follow_run(index, timer.phase == :running) }
}

// Takes one step of the rule, and returns true if that awarded the challenge.
fn Cartridge.update_challenge(edit self, index: Size) -> Bool {
  spec was = (old self).standing(index)

  claim result == (@statuses[index] == :awarded and old @statuses[index] != :awarded)
  claim if result { old @statuses[index] == :armed }
  claim keeps_awards(old @statuses, @statuses)
  claim every i in 0..@statuses.size { i == index or @statuses[i] == old @statuses[i] }
  claim @circuit.says_of_challenge(index) is some(said)
    and @standing(index) == step(was, said, @is_retroactive.has(index))
  claim @has_stepped_from(index, was)
  claim @circuit.says_the_same_as(old @circuit) and @circuit.differs_only_in(index, old @circuit)
  claim every other: Size {
    other == index
      or (@is_spent.has(other) == (old @is_spent).has(other)
        and @protection(other) == (old self).protection(other))
  }

  claim @can_skip(index)
  claim if old @statuses[index] == :awarded or (old @circuit).is_in_play(index) {
    @is_recorded(index)
  }

  facts = @circuit.facts(index)
  before = Standing { status: @statuses[index], protection: @protections[index] }
  after = step(before, facts, @is_retroactive.get(index))
  @record(index, after)
  @arrange_waking(index, after, facts)
  after.status == :awarded and before.status != :awarded
}

inline fn Cartridge.record(edit self, index: Size, now: Standing) {
  Standing { status, protection } = now
  (@statuses[index], @protections[index]) = (status, protection)
  @is_spent.set(index, status == :locked or (status == :awarded and @has_counts.get(index)))
}

// Its goal always wakes a challenge. This asks for whatever else could change its standing.
inline fn Cartridge.arrange_waking(edit self, index: Size, now: Standing, facts: Facts) {
  match now.status {
    :awarded => @circuit.retire(index)
    :locked => @circuit.wake_on(:sure_reset, index)
    :armed => if facts.is_goal_met {
      // A banked goal only waits for one thing that's holding it back, however the other flickers.
      if not facts.is_reset { @circuit.wake_on(:pause, index) }
      if facts.is_reset or not now.protection.is_banked { @circuit.wake_on(:reset, index) }
    } else if now.protection.is_opening {
      @circuit.wake_on(:reset, index)
    }
    :waiting => {}
  }
}

spec fn Cartridge.protection(self, index: Int) -> Protection {
  @protections.get(index) else Protection {}
}

spec fn Cartridge.standing(self, index: Int) -> Standing {
  Standing { status: @statuses.get(index) else :waiting, protection: @protection(index) }
}

spec fn keeps_awards(before: [Status], after: [Status]) -> Bool {
  after.size == before.size and every i in 0..before.size {
    if before[i] == :awarded { after[i] == :awarded }
  }
}

spec fn same_awards(before: [Status], after: [Status]) -> Bool {
  after.size == before.size
    and every i in 0..before.size { (after[i] == :awarded) == (before[i] == :awarded) }
}

spec fn reports_awards(events: [Event], before: [Status], after: [Status]) -> Bool {
  after.size == before.size and every i in 0..before.size {
    events.count(event => event == :awarded(i))
      == Int(after[i] == :awarded and before[i] != :awarded)
  }
}

spec fn Cartridge.has_earned_awards(self, before: [Status]) -> Bool {
  every i, status in before {
    if status != :awarded and @statuses.get(i) == :awarded {
      status == :armed
        and @circuit.says_of_challenge(i) is some(facts)
        and facts.is_goal_met
        and not facts.is_reset
        and not facts.is_paused
    }
  }
}

// Whether the bookmarks and the circuit agree with a challenge's status.
spec fn Cartridge.is_recorded(self, index: Int) -> Bool {
  status = @statuses.get(index) else return false
  @is_spent.has(index) == (status == :locked or (status == :awarded and @has_counts.has(index)))
    and (status == :awarded or @circuit.is_in_play(index))
}

// The rule would leave its status alone, and it's waiting for anything that could change that.
spec fn Cartridge.can_skip(self, index: Int) -> Bool {
  status = @statuses.get(index) else return false
  facts = @circuit.says_of_challenge(index) else return false
  @has_stepped_from(index, @standing(index))
    and (not @protection(index).is_opening or @circuit.waits_for(:reset, index))
    and (status != :locked or @circuit.waits_for(:sure_reset, index))
    and if status == :armed and facts.is_goal_met and not @circuit.is_pulse(index) {
      (on_pause, on_reset) = (@circuit.waits_for(:pause, index), @circuit.waits_for(:reset, index))
      if @protection(index).is_banked {
        (facts.is_paused and on_pause) or (facts.is_reset and on_reset)
      } else {
        on_pause and on_reset
      }
    }
}

// For a pulse, this only says whether it's locked, and whether it's opening.
spec fn Cartridge.has_stepped_from(self, index: Int, before: Standing) -> Bool {
  status = @statuses.get(index) else return false
  facts = @circuit.says_of_challenge(index) else return false
  due = step(before, facts, @is_retroactive.has(index)).status
  owed = protection_due(before, due, facts, @is_retroactive.has(index))
  if not @circuit.is_pulse(index) { return status == due and @protection(index) == owed }
  (status == :locked) == (due == :locked)
    and @protection(index).is_opening == owed.is_opening
    and (status == :armed or not owed.is_opening)
}

spec fn Cartridge.have_stepped_from(self, before: Cartridge) -> Bool {
  every index in 0..before.statuses.size { @has_stepped_from(index, before.standing(index)) }
}

// The statuses are those that looking at every challenge afresh would give.
spec fn Cartridge.are_rearmed(self, is_locked: Flags) -> Bool {
  every index in 0..@statuses.size { @is_rearmed(index, is_locked.has(index)) }
}

spec fn Cartridge.is_rearmed(self, index: Int, is_locked: Bool) -> Bool {
  @statuses.get(index) == :awarded
    or @has_stepped_from(index, Standing { status: if is_locked { :locked } else { :waiting } })
}

spec fn Cartridge.are_switched_on(self) -> Bool {
  every index in 0..@statuses.size { @is_switched_on(index) }
}

// A retroactive challenge is awarded or armed, and if its goal is met, that's banked. It's
// opening just if its reset holds.
spec fn Cartridge.is_switched_on(self, index: Int) -> Bool {
  if not @is_retroactive.has(index) { return @is_rearmed(index, is_locked: false) }
  status = @statuses.get(index) else return false
  status == :awarded
    or (status == :armed
      and (@protection(index).is_banked or not @is_met_and_armed(index))
      and @protection(index).is_opening == @can_open(index))
}

// This leaves out the pulses.
spec fn Cartridge.is_met_and_armed(self, index: Int) -> Bool {
  @statuses.get(index) == :armed
    and not @circuit.is_pulse(index)
    and @circuit.says_of_challenge(index) is some(facts)
    and facts.is_goal_met
}

spec fn Cartridge.is_plainly_unmet(self, index: Int) -> Bool {
  facts = @circuit.says_of_challenge(index) else return false
  not (facts.is_goal_met or facts.is_in_doubt or @circuit.is_pulse(index))
}

// No armed challenge has its goal met, or is safe from its reset.
spec fn Cartridge.gives_no_head_start(self) -> Bool {
  every index, status in @statuses {
    if status == :armed and not @circuit.is_pulse(index) {
      @circuit.says_of_challenge(index) is some(facts)
        and not facts.is_goal_met
        and not @protection(index).is_opening
    }
  }
}

spec fn Cartridge.are_challenges_followed(self) -> Bool {
  every index in 0..@statuses.size {
    @is_recorded(index)
      and (@can_skip(index) or (@circuit.is_due(index) and not @is_plainly_unmet(index)))
  }
}

// How the challenges stand once the circuit has moved.
spec fn Cartridge.are_challenges_ready(self) -> Bool {
  every index in 0..@statuses.size {
    @is_recorded(index) and (is_among(@circuit.woken_challenges, index) or @can_skip(index))
  }
}
