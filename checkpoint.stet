// An earlier frame that a cartridge can go back to. Every reader of bookmarks returns one.
import ./engine/circuit { Circuit, History }
import ./engine/counters
import ./flags { Flags }
import ./run { Timer }

// Its positions and ids are those of the cartridge that read it.
pub data Checkpoint {
  is_locked: Flags,  // For each challenge.
  timers: List<Timer>,
  history: History,
  counts: [u8]? = none,  // What the counters saved. Without it, all the counts are in `history`.
  is_partial: Bool = false,  // Its bookmark only had some of the challenges and runs.
}

// Whether a cartridge of this shape could have been there. A bookmark can be forged, so nothing is
// restored until this has passed.
pub fn Checkpoint.fits(
  self,
  circuit: Circuit,
  challenge_count: Size,
  split_counts: [Size],
) -> Bool {
  claim never panics
  claim if result and @counts is some(counts) { counters.has_no_full_lane(counts) }

  if @is_locked.size != challenge_count or @timers.size != split_counts.size { return false }
  for index, timer in @timers {
    if not timer.is_possible(split_counts[index]) { return false }
  }

  if @counts is some(counts) and not circuit.counters.could_have_saved(counts) { return false }
  circuit.could_have(@history)
}
