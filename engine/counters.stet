// All of a circuit's tallies and streaks.
//
// None is touched on an ordinary frame. A count notes the time when its condition starts or stops
// holding, by a clock that stands still during its pause, and is worked out from that when it's
// needed. One that's running is only reviewed on the frame when it could reach a target.
import masks
import ./count { Kind, Tick, count_after }
import ./logic { Logic }
import ./program { Span }
import ./queue { Queue }
import ./target { Target, pass_targets }

// Counts of one kind that have the same pause and reset.
pub data Group { kind: Kind, counts: Span }

// The groups of tallies come before those of streaks. A count's targets are in rising order, from
// its entry in `first_targets` up to the next. Its limit is the most that anything asks of it.
pub data Plan {
  groups: List<Group> = [],
  limits: List<Int> = [],
  first_targets: List<u32> = [0],
  targets: List<Target> = [],
}

pub type Counters {
  frame: Int = 0,
  clocks: List<GroupClock>,
  counts: List<Count>,
  banked: List<Int>,  // Each count as it was at its `since`.
  marks: List<u8>,
  pub readonly limits: List<Int>,
  wide: List<u32>,  // The counts whose limits don't fit in two bytes.
  first_targets: List<u32>,
  targets: List<Target>,

  // The counts to review on each frame of this epoch, and those to review now.
  alarms: List<List<u32>> = List.filled(epoch_size, List<u32>()),
  in_doubt: Queue = Queue.new(),
}

// `since` is when it last started or stopped. `passed` is the position of its first target that's
// off, and `next` is that target's number.
data Count { since: Int = 0, next: Int, group: u32, passed: u32 }

const no_target = Int.max_value()

// Tells how many frames a group could count before this one. It also stands still while one reset
// follows another, since the counts are then zero as each frame begins.
data GroupClock {
  group: Group,
  is_paused: Bool = true,
  is_fresh: Bool = false,
  frame_mask: Int = 0,  // All ones while it runs.
  offset: Int = 0,
}

inline fn GroupClock.time(self, frame: Int) -> Int { (frame & @frame_mask) + @offset }

// A count's mark has these two bits. While it's running, the others give the epoch in which it has
// to be reviewed, so one pass over the marks finds all the alarms for an epoch.
const running_bit: u8 = 128
const at_target_bit: u8 = 64
const epoch_bits: u8 = 63

const epoch_size = 32
const longest_sleep = (Int(epoch_bits) - 1) * epoch_size

inline fn epoch_of(frame: Int) -> u8 { u8.wrap(frame >> 5) & epoch_bits }

// They start as `restore` leaves them, with no condition holding.
pub fn Counters.new(take plan: Plan) -> Counters {
  var counts = List<Count>()
  counts.reserve_exact(plan.limits.size)
  for index, group in plan.groups {
    for id in group.counts.start..group.counts.end {
      passed = plan.first_targets[id]
      next = if passed < plan.first_targets[id + 1] {
        plan.targets[passed].number
      } else {
        no_target
      }

      counts.push(Count { next, group: u32(index), passed })
    }
  }

  Counters {
    clocks: plan.groups.map(group => GroupClock { group }),
    banked: List.filled(counts.size, 0),
    marks: List.filled(counts.size + 64, u8(0)),  // A whole vector can be read from any of them.
    counts,
    wide: List
      .filled_by(plan.limits.size, id => u32(id))
      .filter(id => plan.limits[id] > narrow_limit),
    limits: take plan.limits,
    first_targets: take plan.first_targets,
    targets: take plan.targets,
  }
}

// This can be over the count's limit.
pub inline fn Counters.value(self, id: u32) -> Int {
  count = @counts[id]
  clock = @clocks[count.group]
  elapsed = clock.time(@frame) - count.since
  holds = @marks[id] >= running_bit
  is_broken = (clock.group.kind == :streak) & (not holds) & (elapsed != 0)
  before = (@banked[id] + elapsed * Int(holds)) * Int(not is_broken)
  tick = Tick { holds, is_paused: clock.is_paused, is_fresh: clock.is_fresh }
  count_after(min(before, Size.largest()), tick, clock.group.kind, Size.largest())
}

pub inline fn Counters.next_frame(edit self) {
  @frame += 1
  edit alarms = @alarms[@frame & (epoch_size - 1)]
  for id in alarms { @in_doubt.add(id) }
  alarms.clear()
  if (@frame & (epoch_size - 1)) == 0 { @start_epoch() }
}

simd fn Counters.start_epoch(edit self) {
  wanted = running_bit | at_target_bit | epoch_of(@frame)
  for start in 0..@counts.size by 64 {
    row = row_at(@marks, start)
    due = masks.bitmask_x64(lane => (row[lane] | at_target_bit) == wanted)
    if due != 0 { @in_doubt.add_bits(due, u32(start), 1) }
  }
}

// On a frame when `is_fresh` changes, this has to come before any `switch`.
pub inline fn Counters.set_scope(edit self, group: u32, is_paused: Bool, is_fresh: Bool) {
  clock = @clocks[group]
  if clock.is_paused != is_paused or clock.is_fresh != is_fresh {
    @change_scope(group, is_paused, is_fresh)
  }
}

simd fn Counters.change_scope(edit self, group: u32, is_paused: Bool, is_fresh: Bool) {
  edit clock = @clocks[group]
  Span { start, end } = clock.group.counts

  // The last frame that started from zero has counted.
  now = clock.time(@frame) + Int(clock.is_fresh and not is_fresh and not clock.is_paused)
  is_clearing = is_fresh and not clock.is_fresh
  frame_mask = if is_paused or is_fresh { 0 } else { -1 }
  clock = GroupClock {
    ..clock,
    is_paused,
    is_fresh,
    frame_mask,
    offset: now - (@frame & frame_mask),
  }

  first_marked = @in_doubt.size
  for at in Int(start)..Int(end) by 64 {
    @in_doubt.add_bits(marked_from(@marks, at, end), u32(at), 1)
  }

  if is_clearing {
    @banked[start..end].fill(0)
    for id in @in_doubt.items()[first_marked..] { @counts[id].since = now }
  }
}

// Starts and stops counts. Each entry is twice a count's id, plus one if it stops. Switching one
// back in the same frame undoes it, and a streak is only broken if its clock moves while it's
// stopped.
pub fn Counters.switch(edit self, entries: [u32]) {
  (frame, clocks) = (@frame, @clocks[..])
  edit counts = @counts[..]
  edit banked = @banked[..counts.size]
  edit marks = @marks[..counts.size]
  frames_left = epoch_size - (frame & (epoch_size - 1))
  @in_doubt.add_chosen(entries, entry => {
    id = entry >> 1
    stopping = -Int(entry & 1)  // All ones, or zero.
    edit count = counts[id]
    clock = clocks[count.group]
    now = clock.time(frame)
    elapsed = now - count.since
    count.since = now
    kept = stopping | -Int((clock.group.kind == :tally) | (elapsed == 0))
    value = (banked[id] + (elapsed & stopping)) & kept
    banked[id] = value

    // This frame is the first of those that it still needs.
    needed = min(count.next - value, longest_sleep)
    at_target = marks[id] & at_target_bit
    marks[id] = at_target | ((running_bit | epoch_of(frame + needed - 1)) & u8.wrap(~stopping))
    ((at_target != 0) | ((stopping == 0) & (needed <= frames_left)), id)
  })
}

pub inline fn Counters.needs_review(self) -> Bool { not @in_doubt.is_empty() }

// Sets the wires of the targets that may have been reached or lost, and sets new alarms.
pub fn Counters.review(edit self, edit logic: Logic) {
  for id in @in_doubt.items() {
    value = @value(id)
    edit count = @counts[id]
    edit mark = @marks[id]
    if value >= count.next or (mark & at_target_bit) != 0 {
      own = Span { start: @first_targets[id], end: @first_targets[id + 1] }
      pass_targets(edit count.passed, value, @targets, own, edit logic)
      count.next = if count.passed < own.end { @targets[count.passed].number } else { no_target }

      // A streak that has just lost its target gets it back if a pause begins later in this frame.
      if count.passed > own.start {
        mark |= at_target_bit
      } else if @banked[id] < count.next or count.since != @clocks[count.group].time(@frame) {
        mark &= ~at_target_bit
      }
    }

    if mark < running_bit { continue }
    is_rising = @clocks[count.group].frame_mask != 0
    due = @frame + (if is_rising { min(count.next - value, longest_sleep) } else { longest_sleep })
    mark = (mark & ~epoch_bits) | epoch_of(due)
    if epoch_of(due) == epoch_of(@frame) { @alarms[due & (epoch_size - 1)].push(id) }
  }

  @in_doubt.clear()
}

// Gives every count a new value. The game hasn't played this frame, so each group is left paused,
// and needs `set_scope` on the next one.
pub inline fn Counters.restore(edit self, value_of: fn(u32) -> Size) {
  for edit clock in @clocks { clock = GroupClock { group: clock.group } }
  edit banked = @banked[..@counts.size]
  marks = @marks[..@counts.size]
  for id, edit count in @counts {
    value = value_of(u32(id))
    banked[id] = value
    count.since = 0
    if (value >= count.next) | ((marks[id] & at_target_bit) != 0) { @in_doubt.add(u32(id)) }
  }
}

const narrow_limit = 0xffff

pub fn Counters.saved_size(self) -> Int { 2 * @counts.size + 8 * @wide.size }

// Writes two bytes for each count, and then eight for each wide one. `out` has to be zeros.
pub simd fn Counters.save(self, edit out: [u8]) {
  require out.size == @saved_size()

  // A tally that has stopped is what it banked. Such a streak is zero, unless it's paused.
  for clock in @clocks {
    Span { start, end } = clock.group.counts
    if clock.group.kind == :tally {
      narrow(@banked[start..end], edit out[2 * Int(start)..2 * Int(end)])
    } else if clock.is_paused {
      for id in start..end { @save_one(id, edit out) }
    }
  }

  var running = Queue.new()
  for start in 0..@counts.size by 64 {
    row = row_at(@marks, start)
    running.add_bits(masks.bitmask_x64(lane => row[lane] >= running_bit), u32(start), 1)
  }

  for id in running.items() { @save_one(id, edit out) }
  for index, id in @wide {
    out.store_le64(2 * @counts.size + 8 * index, u64(@value(id)))
  }
}

inline fn Counters.save_one(self, id: u32, edit out: [u8]) {
  out.store_le16(2 * Int(id), u16(min(@value(id), narrow_limit)))
}

inline fn narrow(values: [Int], edit out: [u8]) {
  require out.size == 2 * values.size

  for index, value in values { out.store_le16(2 * index, u16(min(value, narrow_limit))) }
}

// Whether `save` could have written these bytes.
pub fn Counters.can_load(self, saved: [u8]) -> Bool {
  saved.size == @saved_size()
    and saved[2 * @counts.size..].chunks(8).all(wide => wide.load_le64(0) <= u64(Size.largest()))
}

// Does what `restore` does, from what `save` wrote.
pub fn Counters.load(edit self, saved: [u8]) {
  @restore(id => saved.load_le16(2 * Int(id)))
  for index, id in @wide {
    @banked[id] = Int(saved.load_le64(2 * @counts.size + 8 * index))
    @in_doubt.add(id)
  }
}

// A bit for each of up to 64 counts that's running or at a target.
inline fn marked_from(marks: [u8], start: Int, end: Int) -> u64 {
  row = row_at(marks, start)
  masks.bitmask_x64(lane => row[lane] != 0) & (u64.max_value() >> max(64 - (end - start), 0))
}

inline fn row_at(marks: [u8], start: Int) -> [u8; 64] {
  part = marks[start..start + 64]
  var row = [u8(0); 64]
  for lane in 0..64 { row[lane] = part[lane] }
  row
}
