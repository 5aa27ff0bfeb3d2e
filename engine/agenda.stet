// The nodes that have to be evaluated in this frame and each of the next few. It's a wheel of bit
// sets, so adding a node twice costs nothing, and nodes come out in the graph's order.

const wheel_size = 64
pub const longest_delay = wheel_size - 1

// A number of frames from now.
pub type Delay = Int where 0 <= it <= longest_delay

pub type Agenda {
  // Each frame on the wheel has a bit for each node in `words`, and a bit for each word that isn't
  // zero in `summaries`. So a quiet frame reads one summary for each 4,096 nodes.
  words: List<u64>,
  summaries: List<u64>,
  summaries_per_frame: Size,
  slot: Size = 0,
  cursor: Size = 0,
}

pub fn Agenda.new(node_count: Size) -> Agenda {
  summaries_per_frame = node_count.ceil_div(64 * 64)
  Agenda {
    words: List.filled(wheel_size * summaries_per_frame * 64, u64(0)),
    summaries: List.filled(wheel_size * summaries_per_frame, u64(0)),
    summaries_per_frame,
  }
}

// With no delay, the node has to be later than any that `pop` has returned in this frame.
pub inline fn Agenda.add(edit self, node: Size, delay: Delay = 0) {
  word = (@slot + delay) % wheel_size * @summaries_per_frame * 64 + node / 64
  @words[word] |= u64(1) << (node % 64)
  @summaries[word / 64] |= u64(1) << (word % 64)
}

// Removes and returns this frame's lowest node.
pub inline fn Agenda.pop(edit self) -> Size? {
  first = @slot * @summaries_per_frame
  while @cursor < @summaries_per_frame {
    edit summary = @summaries[first + @cursor]
    if summary == 0 {
      @cursor += 1
      continue
    }

    offset = @cursor * 64 + summary.trailing_zeros()
    edit word = @words[first * 64 + offset]
    node = offset * 64 + word.trailing_zeros()
    word &= word - 1
    if word == 0 { summary &= summary - 1 }
    return node
  }

  none
}

// Call this once `pop` has emptied the current frame.
pub fn Agenda.next_frame(edit self) {
  @slot = (@slot + 1) % wheel_size
  @cursor = 0
}
