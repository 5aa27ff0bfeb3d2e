// Carries the kept challenges and runs over from another set's bookmark.
import ./bookmark { Portable }
import ./checkpoint { Checkpoint }
import ./engine/circuit { Circuit }
import ./engine/slot { Slot }
import ./flags { Flags }
import ./roster { Revision, Roster }
import ./run { Timer }

// A checkpoint for the set in `listed`, or none if the bookmark is from another state. The circuit
// has just loaded this memory, which locks `locked_by_load`. Whatever isn't kept stays as that left
// it.
pub fn carry_over(
  portable: Portable,
  listed: Roster,
  revision: Revision,
  circuit: Circuit,
  memory: [u8],
  locked_by_load: Flags,
) -> Checkpoint? {
  from constants

  if not portable.was_saved_with(listed, memory) { return none }
  var history = circuit.history_with(try kept_values(portable, listed, revision))
  var is_locked = locked_by_load, timers = List.filled(listed.runs.size, Timer {})
  for index, origin in revision.challenges {
    :kept(position) = origin else continue
    is_locked.set(index, portable.contents.is_locked.get(position))
    history.waits.set_challenge(index, portable.history.waits.of_challenge(position))
  }

  tainted_runs = Set.of(portable.history.tainted_runs)
  history.tainted_runs.retain(index => revision.runs[index] is not :kept(_))
  for index, origin in revision.runs {
    :kept(position) = origin else continue
    timers[index] = portable.contents.timers[position]
    history.waits.set_run(index, portable.history.waits.of_run(position))
    if tainted_runs.has(u32(position)) { history.tainted_runs.push(u32(index)) }
  }

  is_partial = kept_count(revision) < listed.challenges.size + listed.runs.size
  Checkpoint { is_locked, timers, history, is_partial }
}

pub fn kept_count(revision: Revision) -> Int {
  revision.challenges.count(origin => origin is :kept(_))
    + revision.runs.count(origin => origin is :kept(_))
}

// The kept ones' counts and previous values, by their new slots. Returns none if a pair's slots
// don't line up, as in a forgery.
fn kept_values(portable: Portable, listed: Roster, revision: Revision) -> Map<Slot, Int>? {
  var values = Map<Slot, Int>()
  for (origins, before, after) in [
    (revision.challenges[..], portable.roster.challenges[..], listed.challenges[..]),
    (revision.runs[..], portable.roster.runs[..], listed.runs[..]),
  ] {
    for index, origin in origins {
      :kept(position) = origin else continue
      if before[position].slots.size != after[index].slots.size { return none }
      for at, place in before[position].slots {
        if portable.values.get(place) is some(value) { values[after[index].slots[at]] = value }
      }
    }
  }

  values
}
