// What `revise` takes from the cartridge that it replaces, besides a bookmark: the awards, and the
// goals that were armed.
part of trophy

// Takes the awards from the cartridge that this one replaces, whose challenges are in `before`.
fn Cartridge.inherit_awards(
  edit self,
  last: Cartridge,
  before: [Identity],
  after: [Identity],
  origins: [Origin],
) {
  require origins.size == after.size and after.size == @statuses.size

  claim if (old self).are_challenges_followed() { @are_challenges_followed() }
  claim if not (old @statuses).has(:awarded) { are_awards_moved(last.statuses, @statuses, origins) }

  // A new challenge can only have the award of a removed one with its title or its conditions.
  claim every index, origin in origins {
    if origin == :new and @statuses.get(index) == :awarded and not (old @statuses).has(:awarded) {
      any removed in last.removed_awards { is_like(after.get(index), removed) }
    }
  }

  // No award is forgotten.
  claim every position, status in last.statuses {
    if status == :awarded and not pairing.is_paired_in(origins, position) {
      before.get(position) is some(removed) and @removed_awards.has(removed)
    }
  }

  claim every removed in last.removed_awards {
    @removed_awards.has(removed) or any index, status in @statuses {
      status == :awarded and is_like(after.get(index), removed)
    }
  }

  returns = pairing.pair_some(last.removed_awards, after, origins.map(origin => origin == :new))
  for index, returned in returns {
    invariant every other, status in @statuses {
      (status == :awarded)
        == (old @statuses[other] == :awarded
          or (other < index and (last.has_award_of(origins[other]) or returns[other] != :new)))
    }

    if last.has_award_of(origins[index]) or returned != :new { @mark_awarded(index) }
  }

  still_out = pairing.left_over(last.removed_awards.size, returns)
  just_removed = pairing.left_over(last.statuses.size, origins)
  @removed_awards = still_out.map(at => last.removed_awards[at])
    + just_removed.filter(at => last.statuses[at] == :awarded).map(at => before[at])
}

fn Cartridge.has_award_of(self, origin: Origin) -> Bool {
  origin.old_position() is some(position) and @statuses.get(position) == :awarded
}

// A kept or mended challenge has an award just if it had one.
spec fn are_awards_moved(before: [Status], after: [Status], origins: [Origin]) -> Bool {
  every index, origin in origins {
    if origin.old_position() is some(position) {
      (after.get(index) == :awarded) == (before.get(position) == :awarded)
    }
  }
}

spec fn is_like(found: Identity?, removed: Identity) -> Bool {
  found is some(known) and (known.title == removed.title or known.conditions == removed.conditions)
}

// A jump disarms a challenge whose goal is banked, or whose award a pause was holding back. A
// change of set mustn't, even if it's no longer retroactive. Nor does it end the opening of one
// that still is.
fn Cartridge.keep_armed(edit self, origins: [Origin], last: Cartridge) {
  claim same_awards(old @statuses, @statuses)
  claim if (old self).are_challenges_followed() { @are_challenges_followed() }
  claim if (old self).gives_no_head_start() { @arms_only_kept_goals(last, origins) }

  for index, origin in origins {
    :kept(position) = origin else continue
    if last.statuses[position] != :armed { continue }
    was = last.protections[position]
    if @statuses[index] == :waiting and (was.is_banked or @would_stay_armed(index)) {
      @arm(index, was.is_banked)
    }

    if was.is_opening and @is_retroactive.get(index) { @open(index) }
  }
}

// Whether the rule would leave it armed on this frame, with no protection.
fn Cartridge.would_stay_armed(self, index: Size) -> Bool {
  step(Standing { status: :armed }, @circuit.facts(index), is_retroactive: false).status == :armed
}

// A goal that's met is only armed if it's kept and was armed, and only banked if it was banked.
spec fn Cartridge.arms_only_kept_goals(self, last: Cartridge, origins: [Origin]) -> Bool {
  every index, origin in origins {
    if @is_met_and_armed(index) {
      origin is :kept(position)
        and last.statuses.get(position) == :armed
        and @protection(index).is_banked == last.protection(position).is_banked
    }
  }
}
