// All of a circuit's tallies and streaks, in rows that are each one vector.
//
// A row keeps its values as of some frame, and how each is moving, so a count can be worked out
// when it's needed. The row is only updated when one of its conditions, pauses or resets changes,
// or on the frame when one of its counts reaches a target.
import masks
import ./count { Kind, Tick, count_after }
import ./logic { Logic, Sinks, row_size }
import ./program { Span }
import ./queue { Queue }
import ./target { Target, pass_targets }

part count_row

// A group is the counts that have one pause and reset. A count's targets are in rising order, from
// its entry in `first_targets` up to the next.
pub data Plan {
  kinds: List<Kind> = [],
  groups: List<Span> = [],
  first_targets: List<u32> = [0],
  targets: List<Target> = [],
}

// Each count's condition is the logic's sink with the same id.
pub type Counters {
  frame: Int = 0,
  rows: List<Row>,
  groups: List<Span>,
  first_targets: List<u32>,
  targets: List<Target>,
  passed: List<u32>,  // The position of each count's first target that's off.
  excess: Map<u32, Size> = Map(),

  alarms: List<u16>,    // The low bits of the frame on which each row has to be updated.
  next_alarm: Int = 0,  // No alarm is earlier than this.
  touched: Queue = Queue.new(),
  stale: Queue = Queue.new(),
} where alarms.size == rows.size
  claim every row in @rows { row.since < @frame }

  // No row is skipped when it needs an update.
  claim are_on_time(@rows, @alarms, @stale, @frame, @next_alarm)

spec fn are_on_time(rows: [Row], alarms: [u16], stale: Queue, frame: Int, next_alarm: Int) -> Bool {
  alarms.size == rows.size and every index in 0..rows.size {
    stale.has(index) or is_asleep(rows[index], alarms[index], frame, next_alarm)
  }
}

spec fn frames_to(alarm: u16, frame: Int) -> Int { (alarm - frame).floor_mod(1 << 16) }

spec fn is_asleep(row: Row, alarm: u16, frame: Int, next_alarm: Int) -> Bool {
  row.can_sleep(frame, frames_to(alarm, frame)) and next_alarm <= frame + frames_to(alarm, frame)
}

// They start as `load` leaves them, with no condition holding, and have to be settled.
pub fn Counters.new(take plan: Plan) -> Counters {
  row_count = plan.kinds.size.ceil_div(row_size)
  var stale = Queue.new()
  for index in 0..row_count { stale.add(u32(index)) }
  var counters = Counters {
    stale,
    rows: List.filled(row_count, Row {}),
    groups: take plan.groups,
    passed: copy plan.first_targets[..plan.kinds.size],
    first_targets: take plan.first_targets,
    targets: take plan.targets,
    alarms: List.filled(row_count, u16(0)),
  }

  for id, kind in plan.kinds {
    counters.rows[id / row_size].streaks |= u32(Int(kind == :streak)) << (id % row_size)
    counters.set_bounds(u32(id), 0)
  }

  counters
}

pub fn Counters.size(self) -> Size { @passed.size }

spec fn Counters.lane_on(self, frame: Int, id: u32) -> Int {
  row = @rows.get(id / row_size) else return 0
  row.lane_on(frame, id % row_size)
}

// The count that a value in its lane stands for.
spec fn Counters.whole(self, id: u32, in_lane: Int) -> Int {
  if in_lane > half { in_lane + (@excess.get(id) else 0) } else { in_lane }
}

spec fn Counters.count_on(self, frame: Int, id: u32) -> Int { @whole(id, @lane_on(frame, id)) }

pub inline fn Counters.value(self, id: u32) -> Int {
  claim if @lane_on(@frame, id) <= full { result == @count_on(@frame, id) }

  in_lane = @in_lane(id)
  Int(in_lane) + @excess_of(id, in_lane)
}

inline fn Counters.in_lane(self, id: u32) -> u16 {
  row = @rows[id / row_size]
  row.motion.apply(row.values[id % row_size], id % row_size, row.frames_until(@frame))
}

inline fn Counters.excess_of(self, id: u32, in_lane: u16) -> Int {
  if in_lane > half { @excess.get(id) else 0 } else { 0 }
}

pub inline fn Counters.next_frame(edit self) {
  @frame += 1
  if @frame >= @next_alarm { @next_alarm = ring_alarms(@alarms, @frame, edit @stale) }
}

// Adds the rows whose alarms are for this frame, and returns the frame of the next one.
simd fn ring_alarms(alarms: [u16], frame: Int, edit stale: Queue) -> Int {
  claim every index: u32 {
    if (old stale).has(index) { stale.has(index) }
  }

  claim every index in 0..alarms.size {
    sleep = frames_to(alarms[index], frame)
    if sleep == 0 { stale.has(index) } else { result <= frame + sleep }
  }

  now = u16.wrap(frame)
  var shortest_wait = full
  for at, alarm in alarms {
    invariant every done in 0..at { shortest_wait <= alarms[done] -% now -% 1 }

    shortest_wait = min(shortest_wait, alarm -% now -% 1)
  }

  var index = 0
  while alarms[index..].find_unit(now) is some(offset) {
    invariant every other: u32 {
      if (old stale).has(other) { stale.has(other) }
    }

    invariant every done in 0..index { alarms[done] != now or stale.has(done) }

    stale.add(u32(index + offset))
    index += offset + 1
  }

  frame + shortest_wait + 1
}

pub inline fn Counters.set_scope(edit self, group: u32, is_paused: Bool, is_fresh: Bool) {
  Span { start, end } = @groups[group]
  for index in start / row_size..end.ceil_div(row_size) {
    invariant are_on_time(@rows, @alarms, @stale, @frame, @next_alarm)

    edit row = @rows[index]
    first = index * row_size
    lanes = (u32.max_value() <<% Int(max(start, first) - first))
      & (u32.max_value() >> Int(first + row_size - min(end, first + row_size)))
    (pauses, resets) =
      ((row.paused ^ all_or_none(is_paused)) & lanes, (row.fresh ^ all_or_none(is_fresh)) & lanes)
    row.paused ^= pauses
    row.fresh ^= resets
    @stale.add_if((pauses | resets) != 0, index)
  }
}

inline fn all_or_none(is_set: Bool) -> u32 { u32.wrap(-Int(is_set)) }

pub inline fn Counters.is_settled(self) -> Bool { @stale.is_empty() }

// Follows the logic's sinks, and sets the wires of the targets that have been reached or lost. It
// can be called again in the same frame, and then only the last answers count.
pub fn Counters.settle(edit self, edit logic: Logic) {
  @follow_sinks(edit logic.sinks)
  while not @stale.is_empty() {
    @update_stale_rows()
    for position in 0..@stale.size { @follow_targets(@stale.items()[position], edit logic) }
  }
}

simd fn Counters.follow_sinks(edit self, edit sinks: Sinks) {
  sinks.take_touched_rows(edit @touched)
  for index in @touched.items() {
    invariant are_on_time(@rows, @alarms, @stale, @frame, @next_alarm)

    holding = sinks.row(index)
    @stale.add_if(replace(edit @rows[index].holding, holding) != holding, index)
  }

  @touched.clear()
}

// Only the rows that have a count outside its bounds stay stale.
simd fn Counters.update_stale_rows(edit self) {
  frame = @frame
  edit rows = @rows[..]
  edit alarms = @alarms[..rows.size]
  var shortest_sleep = full
  for at, index in @stale.items() {
    invariant every other in 0..rows.size {
      @stale.items()[at..].any(each => each == other)
        or (@stale.has(other) and alarms[other] == u16.wrap(frame) and shortest_sleep == 0)
        or is_asleep(rows[other], alarms[other], frame, min(@next_alarm, frame + shortest_sleep))
    }

    sleep = rows[index].update(frame)
    alarms[index] = u16.wrap(frame + sleep)
    shortest_sleep = min(shortest_sleep, sleep)
  }

  @next_alarm = min(@next_alarm, frame + shortest_sleep)
  if shortest_sleep > 0 { @stale.clear() } else { @stale.retain_marked(@alarms, u16.wrap(frame)) }
}

simd fn Counters.follow_targets(edit self, index: u32, edit logic: Logic) {
  proved require @stale.has(index)

  var lanes = @rows[index].out_of_bounds(@rows[index].motion.apply_to_all(@rows[index].values, 1))
  while lanes != 0 {
    lane: Lane = lanes.trailing_zeros()
    lanes &= lanes - 1
    id = index * row_size + u32(lane)
    @keep_in_lane(id)
    own = Span { start: @first_targets[id], end: @first_targets[id + 1] }
    value = @value(id)
    pass_targets(edit @passed[id], value, @targets, own, edit logic)
    @set_bounds(id, @in_lane(id))
  }
}

inline fn Counters.keep_in_lane(edit self, id: u32) {
  proved require @stale.has(id / row_size)

  spec was = old self
  spec lane = was.lane_on(was.frame, id)

  // A spill changes no count. That includes the last frame's, which a late pause goes back to.
  claim if 0 <= lane <= full {
    @count_on(@frame, id) == was.count_on(@frame, id)
      and if lane > half + 1 and was.rows[id / row_size].since < @frame {
        @count_on(@frame - 1, id) == was.count_on(@frame - 1, id)
      }
  }

  claim every other: u32, frame: Int {
    other == id or @count_on(frame, other) == was.count_on(frame, other)
  }

  // The lane has room for one more frame, which adds just one to the count.
  claim if 0 <= lane <= full {
    @lane_on(@frame, id) < full
      and @whole(id, @lane_on(@frame, id) + 1) == @count_on(@frame, id) + 1
  }

  if @in_lane(id) == half { _ = @excess.swap_remove(id) }
  if @in_lane(id) == full {
    @rows[id / row_size].values[id % row_size] -= spill
    @excess.get_or_insert(id, 0) += spill
  }
}

// A count is looked at when it leaves the gap between two targets, or its half of the lane.
fn Counters.set_bounds(edit self, id: u32, in_lane: u16) {
  proved require @stale.has(id / row_size)

  claim {
    row = @rows[id / row_size]
    (passed, excess) = (@passed[id], @whole(id, in_lane) - in_lane)
    every value in Int(row.floors[id % row_size])..row.ceilings[id % row_size] {
      value < full
        and (value < half) == (in_lane < half)
        and (passed <= @first_targets[id] or @targets[passed - 1].number <= value + excess)
        and (passed >= @first_targets[id + 1] or value + excess < @targets[passed].number)
    }
  }

  (passed, excess) = (@passed[id], @excess_of(id, in_lane))
  var floor = if in_lane < half { 0 } else { Int(half) }
  var ceiling = Int(if in_lane < half { half } else { full })
  if passed > @first_targets[id] { floor = max(floor, @targets[passed - 1].number - excess) }
  if passed < @first_targets[id + 1] { ceiling = min(ceiling, @targets[passed].number - excess) }
  edit row = @rows[id / row_size]
  row.floors[id % row_size] = u16(floor)
  row.ceilings[id % row_size] = u16(ceiling)
}

const saved_row_size = 2 * row_size

pub fn Counters.saved_size(self) -> Int { saved_row_size * @rows.size }

// Writes two bytes for each lane.
pub simd fn Counters.save(self, edit out: [u8]) {
  for index, row in @rows {
    now = row.motion.apply_to_all(row.values, row.frames_until(@frame))
    edit part = out[index * saved_row_size..(index + 1) * saved_row_size]
    for lane in 0..row_size { part.store_le16(2 * lane, now[lane]) }
  }
}

// The counts that `save` has no room for.
pub fn Counters.large_counts(self) -> List<(u32, Int)> {
  @excess.keys().map(id => (id, @value(id)))
}

// No real count comes near this many frames, which is 500 years of play.
const longest_play = 1 << 40

pub fn Counters.could_have(self, id: u32, value: Int) -> Bool {
  id < @size() and 0 <= value < longest_play
}

pub simd fn Counters.could_have_saved(self, saved: [u8]) -> Bool {
  if saved.size != @saved_size() { return false }
  var largest: u16 = 0
  for lane in 0..saved.size / 2 { largest = max(largest, saved.load_le16(2 * lane)) }
  largest < full and saved[2 * @size()..].all(spare => spare == 0)
}

// Gives each count its value in `others`, or else in `saved`. The game hasn't played this frame, so
// each group is left paused, and needs `set_scope` on the next one.
pub simd fn Counters.load(edit self, saved: [u8], others: [(u32, Int)]) {
  for index, edit row in @rows {
    part = saved[index * saved_row_size..(index + 1) * saved_row_size]
    for lane in 0..row_size { row.values[lane] = part.load_le16(2 * lane) }
    (row.since, row.motion, row.paused, row.fresh) = (@frame - 1, Motion {}, u32.max_value(), 0)
    @stale.add(u32(index))
  }

  @excess.clear()
  for (id, value) in others {
    in_lane = min(value, Int(full) - 1)
    @rows[id / row_size].values[id % row_size] = u16(in_lane)
    if value > in_lane { @excess[id] = value - in_lane }
  }

  // The bounds in the upper half of a lane were worked out with the old excess.
  for edit row in @rows {
    for lane in 0..row_size {
      row.ceilings[lane] = if row.floors[lane] >= half { 0 } else { row.ceilings[lane] }
    }
  }
}
