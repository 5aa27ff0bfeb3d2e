// How many more frames each challenge and run is in doubt for. A change of set only puts some of
// them in doubt, so each has a wait of its own.

// Those that are past the end of a list have no wait.
pub data Waits { challenges: List<u32> = [], runs: List<u32> = [] }

pub inline fn Waits.of_challenge(self, index: Int) -> u32 { @challenges.get(index) else 0 }
pub inline fn Waits.of_run(self, index: Int) -> u32 { @runs.get(index) else 0 }
pub inline fn Waits.is_empty(self) -> Bool { @challenges.is_empty() and @runs.is_empty() }

pub fn Waits.set_challenge(edit self, index: Size, wait: u32) { put(edit @challenges, index, wait) }
pub fn Waits.set_run(edit self, index: Size, wait: u32) { put(edit @runs, index, wait) }

fn put(edit waits: List<u32>, index: Size, wait: u32) {
  waits.grow_to(index + 1, 0)
  waits[index] = wait
}

// This is empty once they're all over.
pub fn Waits.after(self, frames: u32) -> Waits {
  Waits { challenges: shortened(@challenges, frames), runs: shortened(@runs, frames) }
}

fn shortened(waits: [u32], frames: u32) -> List<u32> {
  last = waits.find_last_where(wait => wait > frames) else return []
  waits[..last + 1].map(wait => wait - min(wait, frames))
}

pub fn Waits.is_within(self, longest: Waits) -> Bool {
  for index, wait in @challenges {
    if wait > longest.of_challenge(index) { return false }
  }

  for index, wait in @runs {
    if wait > longest.of_run(index) { return false }
  }

  true
}

test "each wait runs out by itself" {
  waits = Waits { challenges: [1, 3, 0, 1], runs: [2] }
  expect waits.after(1) == Waits { challenges: [0, 2], runs: [1] }
  expect not waits.after(2).is_empty() and waits.after(3).is_empty()
  expect waits.after(1).is_within(waits) and not waits.is_within(waits.after(1))
}
