// A row of counts, and how it moves while nothing looks at it.
part of counters

type Lane = Int where 0 <= it < row_size
type Lanes = [u16; row_size]

// A count of any size fits in its lane. When the lane reaches `full`, `spill` is moved to the
// count's excess, which is only added back while the lane is over `half`. So a count that starts
// again from zero loses its excess.
const half: u16 = 0x8000
const full: u16 = 0xfffe
const spill: u16 = 0x7000

// Each u32 has a bit for each lane. A count's targets are right while it's from its floor to just
// below its ceiling.
data Row {
  values: Lanes = [0; row_size],  // As the frame `since` left them.
  floors: Lanes = [0; row_size],
  ceilings: Lanes = [half; row_size],
  since: Int = -1,
  motion: Motion = Motion {},
  holding: u32 = 0,
  paused: u32 = u32.max_value(),
  fresh: u32 = 0,
  streaks: u32 = 0,
}

// What each frame does: it sets some counts to zero, and then adds one to some.
data Motion { cleared: u32 = 0, counted: u32 = 0 }

inline fn Motion.new(holding: u32, paused: u32, fresh: u32, streaks: u32) -> Motion {
  // One frame of this motion is one step of the plain rule.
  claim every lane: Lane, value: u16 {
    tick = Tick {
      holds: has_bit(holding, lane),
      is_paused: has_bit(paused, lane),
      is_fresh: has_bit(fresh, lane),
    }

    kind: Kind = if has_bit(streaks, lane) { :streak } else { :tally }
    if value < full {
      result.moved(value, lane, 1) == count_after(value, tick, kind, full)
    }
  }

  Motion { cleared: fresh | (streaks & ~holding & ~paused), counted: holding & ~paused }
}

// Where a lane would be after some frames, if it had no limit.
spec fn Motion.moved(self, value: Int, lane: Lane, frames: Int) -> Int {
  if has_bit(@cleared, lane) and frames > 0 { return Int(has_bit(@counted, lane)) }
  if has_bit(@counted, lane) { value + frames } else { value }
}

// An alarm goes off before a count that's climbing can overflow its lane.
inline fn Motion.apply(self, value: u16, lane: Lane, frames: u16) -> u16 {
  claim result == @moved(value, lane, frames)

  if has_bit(@cleared, lane) and frames > 0 {
    u16(Int(has_bit(@counted, lane)))
  } else {
    value + frames * u16(Int(has_bit(@counted, lane)))
  }
}

// The same for a whole row.
inline fn Motion.apply_to_all(self, values: Lanes, frames: u16) -> Lanes {
  claim every lane: Lane { result[lane] == @moved(values[lane], lane, frames) }

  cleared = @cleared * u32(Int(frames > 0))
  var moved = [u16(0); row_size], steps = [u16(0); row_size]
  for lane in 0..row_size {
    moved[lane] = if has_bit(cleared, lane) { 0 } else { values[lane] }
  }

  for lane in 0..row_size {
    steps[lane] = if has_bit(cleared, lane) { 1 } else { frames }
  }

  for lane in 0..row_size {
    moved[lane] = moved[lane] + (if has_bit(@counted, lane) { steps[lane] } else { 0 })
  }

  moved
}

inline fn has_bit(bits: u32, lane: Lane) -> Bool { ((bits >> lane) & 1) == 1 }

// A row can only sleep for longer than a lane holds if none of its counts is climbing.
inline fn Row.frames_until(self, frame: Int) -> u16 { u16(min(frame - @since, Int(full))) }

spec fn Row.lane_on(self, frame: Int, lane: Lane) -> Int {
  @motion.moved(@values[lane], lane, frame - @since)
}

spec fn Row.is_in_bounds(self, frame: Int, lane: Lane) -> Bool {
  @floors[lane] <= @lane_on(frame, lane) < @ceilings[lane]
}

spec fn Row.tick(self, lane: Lane) -> Tick {
  Tick {
    holds: has_bit(@holding, lane),
    is_paused: has_bit(@paused, lane),
    is_fresh: has_bit(@fresh, lane),
  }
}

spec fn Row.kind(self, lane: Lane) -> Kind {
  if has_bit(@streaks, lane) { :streak } else { :tally }
}

// Its motion is the one for its inputs, and no count passes a bound before the sleep is over.
spec fn Row.can_sleep(self, frame: Int, sleep: Int) -> Bool {
  sleep > 0 and @motion == Motion.new(@holding, @paused, @fresh, @streaks) and every lane: Lane {
    @is_in_bounds(frame, lane) and @lane_on(frame + sleep, lane) <= @ceilings[lane]
  }
}

// Makes the row follow its inputs from this frame on. Returns how many frames it can sleep for,
// which is 0 if a count is out of bounds.
inline fn Row.update(edit self, frame: Int) -> u16 {
  proved require -1 <= @since < frame and every lane: Lane { @lane_on(frame - 1, lane) < full }

  claim never panics
  claim self == Row { ..old self, values: @values, since: frame - 1, motion: @motion }
  claim if result > 0 { @can_sleep(frame, result) }

  // The last frame's counts are kept, however often this one is updated.
  claim every lane: Lane {
    before = (old self).lane_on(frame - 1, lane)
    if before <= full { @values[lane] == before }
  }

  // This frame follows the rule, and so does each frame of a sleep of any length.
  claim every lane: Lane, later: Int {
    before = @lane_on(later - 1, lane)
    if later >= frame and before < full {
      @lane_on(later, lane) == count_after(before, @tick(lane), @kind(lane), full)
    }
  }

  // No count sleeps through a target.
  claim every lane in 0..row_size, later in frame..frame + result { @is_in_bounds(later, lane) }

  before = @motion.apply_to_all(@values, @frames_until(frame - 1))
  motion = Motion.new(@holding, @paused, @fresh, @streaks)
  now = motion.apply_to_all(before, 1)
  for lane in 0..row_size { @values[lane] = before[lane] }
  (@since, @motion) = (frame - 1, motion)

  // A gap only wraps if its count is out of bounds, and then the row is updated again.
  climbing = motion.counted & ~motion.cleared
  var gaps = [u16(0); row_size], least_gap = full
  for lane in 0..row_size {
    gaps[lane] = if has_bit(climbing, lane) { @ceilings[lane] -% now[lane] } else { full }
  }

  for lane in 0..row_size {
    invariant every done in 0..lane { least_gap <= gaps[done] }

    least_gap = min(least_gap, gaps[lane])
  }

  least_gap * u16(Int(@out_of_bounds(now) == 0))
}

inline fn Row.out_of_bounds(self, now: Lanes) -> u32 {
  claim every lane: Lane {
    has_bit(result, lane) != (@floors[lane] <= now[lane] < @ceilings[lane])
  }

  masks.bitmask_x32(lane => now[lane] >= @ceilings[lane])
    | masks.bitmask_x32(lane => now[lane] < @floors[lane])
}

// Whether each row has the bounds that it had, and the same counts for the last frame.
spec fn keep_their_past(before: [Row], after: [Row], frame: Int) -> Bool {
  after.size == before.size and every index in 0..before.size {
    (was, row) = (before[index], after[index])
    -1 <= row.since < frame
      and row.floors == was.floors
      and row.ceilings == was.ceilings
      and every lane: Lane {
        last = was.lane_on(frame - 1, lane)
        last > full or row.lane_on(frame - 1, lane) == last
      }
  }
}

spec fn Row.is_loaded_over(self, before: Row, frame: Int) -> Bool {
  @since == frame - 1 and @motion == Motion {} and @floors == before.floors and every lane: Lane {
    @values[lane] < full
      and @ceilings[lane] == if @floors[lane] >= half { 0 } else { before.ceilings[lane] }
  }
}

// `first` is the id of the row's first count.
inline fn Row.load(edit self, saved: [u8], first: Size, frame: Int) {
  claim if has_no_full_lane(saved) { @is_loaded_over(old self, frame) }

  part = saved[2 * first..2 * first + saved_row_size]
  for lane in 0..row_size { @values[lane] = part.load_le16(2 * lane) }

  (@since, @motion, @paused, @fresh) = (frame - 1, Motion {}, u32.max_value(), 0)

  // The bounds in the upper half of a lane were worked out with the old excess.
  for lane in 0..row_size {
    @ceilings[lane] = if @floors[lane] >= half { 0 } else { @ceilings[lane] }
  }
}
