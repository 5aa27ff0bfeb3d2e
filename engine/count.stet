// The rule for how a count moves from one frame to the next.

// A streak starts over when its condition fails, and a tally doesn't.
pub type Kind = tally | streak

// What a count's inputs say on one frame. `is_fresh` means that the last frame ended an attempt.
pub data Tick { holds: Bool, is_paused: Bool, is_fresh: Bool }

// Nothing asks about a count beyond `limit`, so it stops there.
pub fn count_after(count: Size, tick: Tick, kind: Kind, limit: Size) -> Size {
  require count <= limit

  claim result <= limit
  claim if tick.is_paused {
    result == if tick.is_fresh { 0 } else { count }
  }

  claim result <= (if tick.is_fresh { 0 } else { count }) + Int(tick.holds)
  claim if tick.holds and not tick.is_paused and not tick.is_fresh and count < limit {
    result == count + 1
  }

  kept = if tick.is_fresh { 0 } else { count }
  if tick.is_paused { return kept }
  if tick.holds { return min(kept + 1, limit) }
  if kind == :streak { 0 } else { kept }
}
