// A list of numbers that can be added to without a branch on the data. It writes past its end, and
// then moves the end over just what it wants to keep.
import ./program { Span }

// `add_runs` copies this many at a time, so its source needs this many spare items at its end.
pub const stride = 8

pub type Queue { room: List<u32> = [], pub readonly size: Size = 0 } where size <= room.size

pub fn Queue.new() -> Queue { Queue {} }

pub inline fn Queue.items(self) -> [u32] { @room[..@size] }

pub spec fn Queue.item(self, at: Int) -> u32 { @room.get(at) else 0 }

pub spec fn Queue.has(self, item: Int) -> Bool {
  any at in 0..@size { @room[at] == item }
}

pub inline fn Queue.is_empty(self) -> Bool { @size == 0 }
pub inline fn Queue.clear(edit self) { @size = 0 }

pub inline fn Queue.add(edit self, item: u32) { @add_if(true, item) }

pub inline fn Queue.add_if(edit self, is_wanted: Bool, item: u32) {
  claim @items() == if is_wanted { (old self).items() + [item] } else { (old self).items() }
  claim every other: u32 {
    @has(other) == ((old self).has(other) or (is_wanted and other == item))
  }

  @make_room(1)
  @room[@size] = item
  @size += Int(is_wanted)
}

// Adds the item that `judge` returns for each candidate, if it also returns true.
pub inline fn Queue.add_chosen<T>(edit self, candidates: [T], judge: fn(T) -> (Bool, u32)) {
  @make_room(candidates.size)
  edit room = @room[..]
  var size = Int(@size)
  for candidate in candidates {
    (is_wanted, item) = judge(candidate)
    room[size] = item
    size += Int(is_wanted)
  }

  @size = size
}

pub inline fn Queue.retain(edit self, is_kept: fn(u32) -> Bool) {
  edit items = @room[..@size]
  var size = 0
  for at in 0..items.size {
    item = items[at]
    items[size] = item
    size += Int(is_kept(item))
  }

  @size = size
}

// Keeps the items that have this mark. Unlike `retain`, it can claim what it keeps.
pub inline fn Queue.retain_marked(edit self, marks: [u16], mark: u16) {
  claim every item in 0..marks.size {
    if (old self).has(item) and marks[item] == mark { @has(item) }
  }

  var size = 0
  for at in 0..@size {
    item = @room[at]
    @room[size] = item
    size += Int(marks[item] == mark)
  }

  @size = size
}

// For each item, adds a span of `source`, with some bits flipped in each of its numbers.
pub inline fn Queue.add_runs<T>(
  edit self,
  source: [u32],
  items: [T],
  run_of: fn(T) -> (Span, u32),
) {
  claim @starts_with(old self)
  claim every item in items { has_run(@room, @size, source, run_of(item)) }

  var next = 0
  while next < items.size {
    invariant @starts_with(old self)
    invariant every done in 0..next { has_run(@room, @size, source, run_of(items[done])) }

    batch_end = min(next + 64, items.size)
    @make_room(64 * stride)
    edit room = @room[..]
    var size = Int(@size)
    while next < batch_end {
      invariant old @size <= size and every at in 0..old @size { room[at] == old @room[at] }
      invariant every done in 0..next { has_run(room, size, source, run_of(items[done])) }

      (span, toggled) = run_of(items[next])
      if not 0 <= span.size() <= stride { break }
      copy_stride(source, span.start, edit room, size, toggled)
      prove every from in Int(span.start)..span.end {
        room[size + from - span.start] == source[from] ^ toggled
      }

      (size, next) = (size + span.size(), next + 1)
    }

    @size = size
    if next == batch_end { continue }
    (span, toggled) = run_of(items[next])
    @add_long_run(source, span, toggled)
    next += 1
  }
}

inline fn Queue.add_long_run(edit self, source: [u32], span: Span, toggled: u32) {
  require span.start <= span.end

  claim @starts_with(old self) and has_run(@room, @size, source, (span, toggled))

  @make_room(span.size() + stride)
  var done = 0
  while done < span.size() {
    invariant every from in Int(span.start)..span.start + done {
      from < source.size and @room[@size + from - span.start] == source[from] ^ toggled
    }

    copy_stride(source, span.start + done, edit @room, @size + done, toggled)
    done += stride
  }

  @size += span.size()
}

spec fn Queue.starts_with(self, other: Queue) -> Bool {
  other.size <= @size and every at in 0..other.size { @room[at] == other.room[at] }
}

spec fn has_run(room: [u32], size: Int, source: [u32], run: (Span, u32)) -> Bool {
  size <= room.size and every from in Int(run.0.start)..run.0.end {
    from < source.size and any at in 0..size { room[at] == source[from] ^ run.1 }
  }
}

inline fn copy_stride(source: [u32], from: Int, edit room: [u32], to: Int, toggled: u32) {
  claim from + stride <= source.size and to + stride <= room.size
  claim every at in 0..room.size {
    room[at] == if to <= at < to + stride { source[from + at - to] ^ toggled } else { old room[at] }
  }

  part = source[from..from + stride]
  edit place = room[to..to + stride]
  var row = [u32(0); stride]
  for lane in 0..stride { row[lane] = part[lane] ^ toggled }
  for lane in 0..stride { place[lane] = row[lane] }
}

// Adds `first + step * k` for each bit k that's set.
pub inline fn Queue.add_bits(edit self, bits: u64, first: u32, step: u32) {
  @make_room(64)
  var left = bits, at = Int(@size)
  loop {
    edit to = @room[at..at + 4]
    for lane in 0..4 {
      to[lane] = first + step * u32(left.trailing_zeros())
      left &= left -% 1
    }

    at += 4
    if left == 0 { break }
  }

  @size += bits.count_ones()
}

inline fn Queue.make_room(edit self, more: Size) {
  claim @size + more <= @room.size
  claim @items() == (old self).items()

  if @size + more > @room.size { grow(edit @room, @size + more) }
}

fn grow(edit room: List<u32>, size: Size) {
  claim room.size >= size

  room.grow_to(size + 64, 0)
}

test "a queue keeps only what it's asked to" (numbers: List<u32>, bits: u64) {
  var queue = Queue.new()
  queue.add_chosen(numbers, number => (number % 3 == 0, number))
  queue.add_bits(bits, 5, 2)
  queue.add_if(false, 7)
  queue.add_runs(
    numbers + List.filled(stride, u32(0)),
    [numbers.size, 0],
    end => (Span { end: u32(end) }, 1),
  )
  positions = List.filled_by(64, k => k).filter(k => ((bits >> k) & 1) == 1)
  expect queue.items()
    == numbers.filter(number => number % 3 == 0)
      + positions.map(k => u32(5 + 2 * k))
      + numbers.map(number => number ^ 1)
}
