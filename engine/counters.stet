// All of a circuit's tallies and streaks, in rows that are each one vector.
//
// A row keeps its values as of some frame, and how each is moving, so a count can be worked out
// when it's needed. The row is only updated when one of its conditions, pauses or resets changes,
// or on the frame when one of its counts reaches a target.
import masks
import ./count { Kind, Tick, count_after }
import ./logic { Logic, Sinks, row_size }
import ./program { Span }
import ./queue { Queue }
import ./target { Target, pass_targets }

part count_row

// A group is the counts that have one pause and reset. A count's targets are in rising order, from
// its entry in `first_targets` up to the next.
pub data Plan {
  kinds: List<Kind> = [],
  groups: List<Span> = [],
  first_targets: List<u32> = [0],
  targets: List<Target> = [],
}

// Each count's condition is the logic's sink with the same id.
pub type Counters {
  frame: Int = 0,
  rows: List<Row>,
  groups: List<Span>,
  first_targets: List<u32>,
  targets: List<Target>,
  passed: List<u32>,  // The position of each count's first target that's off.
  excess: Map<u32, Size> = Map(),

  alarms: List<u16>,    // The low bits of the frame on which each row has to be updated.
  next_alarm: Int = 0,  // No alarm is earlier than this.
  touched: Queue = Queue.new(),
  stale: Queue = Queue.new(),
} where alarms.size == rows.size and passed.size <= row_size * rows.size <= 1 << 32
  claim every row in @rows { -1 <= row.since < @frame }
  claim every id: u32 { @is_lane_sound(id) }
  claim every id: u32 { id >= @passed.size or @are_bounds_right(id) }

  // No row is skipped when it needs an update.
  claim are_on_time(@rows, @alarms, @stale, @frame, @next_alarm)

spec fn are_on_time(rows: [Row], alarms: [u16], stale: Queue, frame: Int, next_alarm: Int) -> Bool {
  alarms.size == rows.size and every index in 0..rows.size {
    stale.has(index) or is_asleep(rows[index], alarms[index], frame, next_alarm)
  }
}

spec fn frames_to(alarm: u16, frame: Int) -> Int { (alarm - frame).floor_mod(1 << 16) }

spec fn is_asleep(row: Row, alarm: u16, frame: Int, next_alarm: Int) -> Bool {
  row.can_sleep(frame, frames_to(alarm, frame)) and next_alarm <= frame + frames_to(alarm, frame)
}

// A lane has room for a frame, and can't climb past `half` with an excess from an earlier attempt.
spec fn Counters.is_lane_sound(self, id: u32) -> Bool {
  row = @rows.get(id / row_size) else return true
  lane = id % row_size
  (last, has_excess) = (row.lane_on(@frame - 1, lane), (@excess.get(id) else 0) > 0)
  0 <= last < full
    and if row.ceilings[lane] > half {
      row.floors[lane] >= half and row.ceilings[lane] <= full and (last > half or not has_excess)
    } else {
      last != half or not has_excess
    }
}

// There's no target between a count's bounds. A ceiling of 0 means that it has no bounds yet.
spec fn Counters.are_bounds_right(self, id: u32) -> Bool {
  row = @rows.get(id / row_size) else return true
  (floor, ceiling) = (row.floors[id % row_size], row.ceilings[id % row_size])
  excess = @whole(id, ceiling) - ceiling
  ceiling == 0 or @is_passed_right(id, floor + excess, ceiling + excess - 1)
}

// Whether `passed` is right for each count from `low` to `high`.
spec fn Counters.is_passed_right(self, id: u32, low: Int, high: Int) -> Bool {
  passed = @passed.get(id) else return false
  (first, end) = (@first_targets.get(id) else 0, @first_targets.get(id + 1) else 0)
  (passed <= first or (@targets.get(passed - 1) is some(below) and below.number <= low))
    and (passed >= end or (@targets.get(passed) is some(above) and high < above.number))
}

// They start as `load` leaves them, with no condition holding, and have to be settled.
pub fn Counters.new(take plan: Plan) -> Counters {
  var rows = List.filled(plan.kinds.size.ceil_div(row_size), Row {}), stale = Queue.new()
  for id, kind in plan.kinds {
    invariant every other in 0..row_size * rows.size {
      rows[other / row_size].ceilings[other % row_size] == if other < id { 0 } else { half }
    }

    edit row = rows[id / row_size]
    row.streaks |= u32(Int(kind == :streak)) << (id % row_size)
    row.ceilings[id % row_size] = 0
  }

  for index in 0..rows.size { stale.add(u32(index)) }
  Counters {
    alarms: List.filled(rows.size, u16(0)),
    rows,
    groups: take plan.groups,
    passed: copy plan.first_targets[..plan.kinds.size],
    first_targets: take plan.first_targets,
    targets: take plan.targets,
    stale,
  }
}

pub fn Counters.size(self) -> Size { @passed.size }

spec fn Counters.lane_on(self, frame: Int, id: u32) -> Int {
  row = @rows.get(id / row_size) else return 0
  row.lane_on(frame, id % row_size)
}

// The count that a value in its lane stands for.
spec fn Counters.whole(self, id: u32, in_lane: Int) -> Int {
  if in_lane > half { in_lane + (@excess.get(id) else 0) } else { in_lane }
}

spec fn Counters.count_on(self, frame: Int, id: u32) -> Int { @whole(id, @lane_on(frame, id)) }

pub spec fn Counters.count(self, id: u32) -> Int { @count_on(@frame, id) }

// Whether the last frame's counts are the same in both.
spec fn Counters.has_past_of(self, other: Counters) -> Bool {
  @frame == other.frame
    and every id: u32 { @count_on(@frame - 1, id) == other.count_on(@frame - 1, id) }
}

pub inline fn Counters.value(self, id: u32) -> Int {
  claim result == @count(id)

  in_lane = @in_lane(id)
  Int(in_lane) + @excess_of(id, in_lane)
}

inline fn Counters.in_lane(self, id: u32) -> u16 {
  row = @rows[id / row_size]
  row.motion.apply(row.values[id % row_size], id % row_size, row.frames_until(@frame))
}

inline fn Counters.excess_of(self, id: u32, in_lane: u16) -> Int {
  if in_lane > half { @excess.get(id) else 0 } else { 0 }
}

pub inline fn Counters.next_frame(edit self) {
  require @is_settled()

  claim every id: u32 {
    @count_on(@frame - 1, id) == (old self).count_on(old @frame, id)
  }

  @frame += 1
  if @frame >= @next_alarm { @next_alarm = ring_alarms(@alarms, @frame, edit @stale) }
}

// Adds the rows whose alarms are for this frame, and returns the frame of the next one.
simd fn ring_alarms(alarms: [u16], frame: Int, edit stale: Queue) -> Int {
  claim every index: u32 {
    if (old stale).has(index) { stale.has(index) }
  }

  claim every index in 0..alarms.size {
    sleep = frames_to(alarms[index], frame)
    if sleep == 0 { stale.has(index) } else { result <= frame + sleep }
  }

  now = u16.wrap(frame)
  var shortest_wait = full
  for at, alarm in alarms {
    invariant every done in 0..at { shortest_wait <= alarms[done] -% now -% 1 }

    shortest_wait = min(shortest_wait, alarm -% now -% 1)
  }

  var index = 0
  while alarms[index..].find_unit(now) is some(offset) {
    invariant every done in 0..index { alarms[done] != now or stale.has(done) }

    stale.add(u32(index + offset))
    index += offset + 1
  }

  frame + shortest_wait + 1
}

pub inline fn Counters.set_scope(edit self, group: u32, is_paused: Bool, is_fresh: Bool) {
  claim @has_past_of(old self)

  Span { start, end } = @groups[group]
  for index in start / row_size..end.ceil_div(row_size) {
    invariant are_on_time(@rows, @alarms, @stale, @frame, @next_alarm)

    edit row = @rows[index]
    first = index * row_size
    lanes = (u32.max_value() <<% Int(max(start, first) - first))
      & (u32.max_value() >> Int(first + row_size - min(end, first + row_size)))
    (pauses, resets) =
      ((row.paused ^ all_or_none(is_paused)) & lanes, (row.fresh ^ all_or_none(is_fresh)) & lanes)
    row.paused ^= pauses
    row.fresh ^= resets
    @stale.add_if((pauses | resets) != 0, index)
  }
}

inline fn all_or_none(is_set: Bool) -> u32 { u32.wrap(-Int(is_set)) }

pub inline fn Counters.is_settled(self) -> Bool { @stale.is_empty() }

// Follows the logic's sinks, and sets the wires of the targets that have been reached or lost. It
// can be called again in the same frame, and then only the last answers count.
pub fn Counters.settle(edit self, edit logic: Logic) {
  claim @is_settled() and @has_past_of(old self)

  // Every count has taken one step of the plain rule, however large it is, and even if it's asleep.
  claim every id: u32 {
    last = @count_on(@frame - 1, id)
    if @rows.get(id / row_size) is some(row) and last < longest_play {
      @count_on(@frame, id)
        == count_after(last, row.tick(id % row_size), row.kind(id % row_size), longest_play)
    }
  }

  // Each has passed just the targets that it has reached.
  claim every id: u32 {
    id >= @size() or @is_passed_right(id, @count_on(@frame, id), @count_on(@frame, id))
  }

  @follow_sinks(edit logic.sinks)
  while not @stale.is_empty() {
    @update_stale_rows()
    for position in 0..@stale.size { @follow_targets(@stale.items()[position], edit logic) }
  }
}

simd fn Counters.follow_sinks(edit self, edit sinks: Sinks) {
  claim @has_past_of(old self)

  sinks.take_touched_rows(edit @touched)
  for index in @touched.items() {
    holding = sinks.row(index)
    @stale.add_if(replace(edit @rows[index].holding, holding) != holding, index)
  }

  @touched.clear()
}

// Only the rows that have a count outside its bounds stay stale.
simd fn Counters.update_stale_rows(edit self) {
  claim @has_past_of(old self)

  prove every index in 0..@rows.size, lane in 0..row_size {
    @is_lane_sound(u32(row_size * index + lane)) and @rows[index].lane_on(@frame - 1, lane) < full
  }

  frame = @frame
  edit rows = @rows[..]
  edit alarms = @alarms[..rows.size]
  var shortest_sleep = full
  for at, index in @stale.items() {
    invariant keep_their_past(old @rows, rows, frame)
    invariant every other in 0..rows.size {
      @stale.items()[at..].any(each => each == other)
        or (@stale.has(other) and alarms[other] == u16.wrap(frame) and shortest_sleep == 0)
        or is_asleep(rows[other], alarms[other], frame, min(@next_alarm, frame + shortest_sleep))
    }

    sleep = rows[index].update(frame)
    alarms[index] = u16.wrap(frame + sleep)
    shortest_sleep = min(shortest_sleep, sleep)
  }

  @next_alarm = min(@next_alarm, frame + shortest_sleep)
  if shortest_sleep > 0 { @stale.clear() } else { @stale.retain_marked(@alarms, u16.wrap(frame)) }
}

simd fn Counters.follow_targets(edit self, index: u32, edit logic: Logic) {
  proved require @stale.has(index)

  claim @has_past_of(old self)

  var lanes = @rows[index].out_of_bounds(@rows[index].motion.apply_to_all(@rows[index].values, 1))
  while lanes != 0 {
    lane: Lane = lanes.trailing_zeros()
    lanes &= lanes - 1
    @follow_count(index * row_size + u32(lane), edit logic)
  }
}

inline fn Counters.follow_count(edit self, id: u32, edit logic: Logic) {
  proved require @stale.has(id / row_size)

  claim @has_past_of(old self)

  @make_room(id)
  own = Span { start: @first_targets[id], end: @first_targets[id + 1] }
  value = @value(id)
  pass_targets(edit @passed[id], value, @targets, own, edit logic)
  @set_bounds(id)
}

// Drops a count's bounds, and gives its lane room for another frame.
inline fn Counters.make_room(edit self, id: u32) {
  proved require @stale.has(id / row_size)

  // A spill changes no count. That includes the last frame's, which a late pause goes back to.
  claim every other: u32 {
    @count_on(@frame, other) == (old self).count_on(@frame, other)
  }

  claim @has_past_of(old self)

  // One more in the lane adds just one to the count.
  claim @lane_on(@frame, id) < full
  claim @whole(id, @lane_on(@frame, id) + 1) == @count_on(@frame, id) + 1
  claim @rows[id / row_size].ceilings[id % row_size] == 0

  in_lane = @in_lane(id)
  @rows[id / row_size].ceilings[id % row_size] = 0
  if in_lane == half { _ = @excess.swap_remove(id) }
  if in_lane == full {
    @rows[id / row_size].values[id % row_size] -= spill
    @excess.get_or_insert(id, 0) += spill
  }
}

// A count is looked at when it leaves the gap between two targets, or its half of the lane.
fn Counters.set_bounds(edit self, id: u32) {
  spec count = (old self).count_on(old @frame, id)

  proved require @stale.has(id / row_size) and @is_passed_right(id, count, count)
  proved require @whole(id, @lane_on(@frame, id) + 1) == count + 1

  claim @has_past_of(old self)

  in_lane = @in_lane(id)
  (passed, excess) = (@passed[id], @excess_of(id, in_lane))
  var floor = if in_lane < half { 0 } else { Int(half) }
  var ceiling = Int(if in_lane < half { half } else { full })
  if passed > @first_targets[id] { floor = max(floor, @targets[passed - 1].number - excess) }
  if passed < @first_targets[id + 1] { ceiling = min(ceiling, @targets[passed].number - excess) }
  edit row = @rows[id / row_size]
  row.floors[id % row_size] = u16(floor)
  row.ceilings[id % row_size] = u16(ceiling)
}

const saved_row_size = 2 * row_size

pub fn Counters.saved_size(self) -> Int { saved_row_size * @rows.size }

// Writes two bytes for each lane.
pub simd fn Counters.save(self, edit out: [u8]) {
  for index, row in @rows {
    now = row.motion.apply_to_all(row.values, row.frames_until(@frame))
    edit part = out[index * saved_row_size..(index + 1) * saved_row_size]
    for lane in 0..row_size { part.store_le16(2 * lane, now[lane]) }
  }
}

// The counts that `save` has no room for.
pub fn Counters.large_counts(self) -> List<(u32, Int)> {
  @excess.keys().map(id => (id, @value(id)))
}

// No real count comes near this many frames, which is 500 years of play.
const longest_play = 1 << 40

pub fn Counters.could_have(self, id: u32, value: Int) -> Bool {
  id < @size() and 0 <= value < longest_play
}

pub spec fn has_no_full_lane(saved: [u8]) -> Bool {
  every lane in 0..saved.size / 2 { saved[2 * lane] + 256 * saved[2 * lane + 1] < full }
}

pub simd fn Counters.could_have_saved(self, saved: [u8]) -> Bool {
  claim if result { has_no_full_lane(saved) }

  if saved.size != @saved_size() { return false }
  var largest: u16 = 0
  for lane in 0..saved.size / 2 {
    invariant every done in 0..lane { saved[2 * done] + 256 * saved[2 * done + 1] <= largest }

    largest = max(largest, saved.load_le16(2 * lane))
  }

  largest < full and saved[2 * @size()..].all(spare => spare == 0)
}

// Gives each count its value in `others`, or else in `saved`. The game hasn't played this frame, so
// each group is left paused, and needs `set_scope` on the next one.
pub simd fn Counters.load(edit self, saved: [u8], others: [(u32, Int)]) {
  proved require has_no_full_lane(saved)

  for index in 0..@rows.size {
    invariant every other in index..@rows.size { @rows[other] == old @rows[other] }
    invariant every done in 0..index {
      @stale.has(done) and @rows[done].is_loaded_over(old @rows[done], @frame)
    }

    @rows[index].load(saved, index * row_size, @frame)
    @stale.add(u32(index))
  }

  @excess.clear()
  prove every id: u32 { @is_lane_sound(id) } by { prove (old self).is_lane_sound(id) }

  for (id, value) in others { @load_count(id, value) }
}

spec fn Counters.is_just_loaded(self) -> Bool {
  every id: u32 {
    if @rows.get(id / row_size) is some(row) {
      @stale.has(id / row_size) and row.motion == Motion {} and row.ceilings[id % row_size] <= half
    }
  }
}

fn Counters.load_count(edit self, id: u32, value: Int) {
  proved require @is_just_loaded()

  claim every other: u32 {
    @count_on(@frame, other) == if other == id { value } else { (old self).count_on(@frame, other) }
  }

  in_lane = min(value, Int(full) - 1)
  @rows[id / row_size].values[id % row_size] = u16(in_lane)
  if value > in_lane { @excess[id] = value - in_lane } else { _ = @excess.swap_remove(id) }
}
