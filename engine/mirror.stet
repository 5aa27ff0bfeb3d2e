// A copy of the bytes of memory that are in any field. Refreshing it finds the fields that have
// changed, with one vector comparison for each row.
import masks
import ./program { Bits, Span }
import ./queue { Queue }

const row_size = 64

// Where a field's bytes are in the copy.
pub data Place { position: u32, size: u8 }

pub type Mirror {
  bytes: List<u8>,
  rows: List<Row>,

  // The first rows come straight from memory. The others are put together from pieces, in `packed`.
  addresses: List<Size> = [],
  pieces: List<Piece> = [],
  packed: List<u8> = [],

  // For each byte, the fields that are told when it changes.
  lists: List<Span>,
  fields: List<u32> = [],

  changed_rows: Queue = Queue.new(),
}

// Picks some of the 64 bytes at an address, and writes them at a position. The next piece
// overwrites any that are spare.
data Piece { address: u32, position: u32, picks: [u8; piece_size] = [0; piece_size] }

const piece_size = 16

// `watched` has a bit for each byte whose list isn't empty. During a refresh, `changes` has those
// that have changed.
data Row { watched: u64 = 0, changes: u64 = 0 }

// Returns a mirror of zeros that watches every field, and the place of each. If the fields are
// scattered, it leaves out the bytes between them.
pub fn Mirror.new(fields: [Bits], memory_size: Size) -> (Mirror, List<Place>) {
  var in_order = List.filled_by(fields.size, id => u32(id))
  in_order.sort_by_int(id => fields[id].start())
  var lines = in_order.map(id => fields[id].start() / row_size)
  lines.dedup()
  is_scattered = 2 * fields.sum(bits => bits.end() - bits.start()) < (lines.size - 1) * row_size
  grain = if is_scattered { 1 } else { row_size }

  var addresses = List<Size>(), covered = 0
  var places = List.filled(fields.size, Place { position: 0, size: 0 })
  for id in in_order {
    (start, end) = (fields[id].start(), fields[id].end())
    for address in max(start & -grain, covered)..min((end + grain - 1) & -grain, memory_size) {
      addresses.push(address)
      covered = address + 1
    }

    places[id] = Place { position: u32(addresses.size - (covered - start)), size: u8(end - start) }
  }

  var mirror = Mirror {
    // Reads go past a field's end.
    bytes: List.filled(addresses.size.round_up(row_size) + row_size, u8(0)),
    rows: List.filled(addresses.size.ceil_div(row_size), Row {}),
    lists: List.filled(addresses.size, Span {}),
  }

  whole_rows = if is_scattered { 0 } else { addresses.size / row_size }
  mirror.addresses = List.filled_by(whole_rows, row => addresses[row * row_size])
  mirror.make_pieces(addresses[whole_rows * row_size..], memory_size)
  mirror.make_lists(places)
  for id, place in places { mirror.watch(u32(id), place) }
  (mirror, places)
}

// The eight bytes from a field's first.
pub inline fn Mirror.load(self, place: Place) -> u64 { @bytes.load_le64(place.position) }

// Copies memory, and returns whether any watched byte has changed.
pub inline fn Mirror.refresh(edit self, memory: [u8]) -> Bool {
  if not @pieces.is_empty() { pack(memory, @pieces, edit @packed) }
  @copy_rows(memory)
  not @changed_rows.is_empty()
}

// Adds each watched field that the refresh touched, once for each of its bytes that changed.
pub inline fn Mirror.take_touched(edit self, edit touched: Queue) {
  // Each round takes one changed byte from every row that has any left.
  edit rows = @rows[..]
  while not @changed_rows.is_empty() {
    touched.add_runs(@fields, @changed_rows.items(), index => {
      (@lists[Int(index) * row_size + rows[index].changes.trailing_zeros()], 0)
    })

    @changed_rows.retain(index => {
      rows[index].changes = masks.clear_first_set_bit(rows[index].changes)
      rows[index].changes != 0
    })
  }
}

pub fn Mirror.watch(edit self, field: u32, place: Place) {
  for position in Int(place.position)..Int(place.position) + place.size {
    edit list = @lists[position]
    @fields[list.end] = field
    list.end += 1
    @rows[position / row_size].watched |= u64(1) << (position % row_size)
  }
}

// The field's bytes are still copied.
pub fn Mirror.stop_watching(edit self, field: u32, place: Place) {
  for position in Int(place.position)..Int(place.position) + place.size {
    edit list = @lists[position]
    at = list.of(@fields).find(field) else panic("the field was being watched")
    list.end -= 1
    @fields[list.start + at] = @fields[list.end]
    if list.size() == 0 {
      @rows[position / row_size].watched &= ~(u64(1) << (position % row_size))
    }
  }
}

simd fn Mirror.copy_rows(edit self, memory: [u8]) {
  (addresses, packed) = (@addresses[..], @packed[..])
  split = addresses.size
  copy_each(
    edit @rows[..split],
    edit @bytes,
    edit @changed_rows,
    0,
    index => row_at(memory, addresses[index]),
  )
  copy_each(
    edit @rows[split..],
    edit @bytes[split * row_size..],
    edit @changed_rows,
    split,
    index => row_at(packed, index * row_size),
  )
}

inline fn copy_each(
  edit rows: [Row],
  edit copied: [u8],
  edit changed_rows: Queue,
  first_id: Size,
  read_row: fn(Size) -> [u8; row_size],
) {
  edit bytes = copied[..rows.size * row_size]
  for first in 0..rows.size by 64 {
    var changed = u64(0)
    for index in first..min(first + 64, rows.size) {
      edit row = rows[index]
      now = read_row(index)
      before = row_at(bytes, index * row_size)
      for lane in 0..row_size { bytes[index * row_size + lane] = now[lane] }
      row.changes = masks.bitmask_x64(lane => now[lane] != before[lane]) & row.watched
      changed |= u64(Int(row.changes != 0)) << (index & 63)
    }

    if changed != 0 { changed_rows.add_bits(changed, u32(first_id + first), 1) }
  }
}

fn pack(memory: [u8], pieces: [Piece], edit packed: [u8]) {
  if memory.size >= row_size { return shuffle(memory, pieces, edit packed) }
  var padded = [u8(0); row_size]
  padded[..memory.size].copy_from(memory)
  shuffle(padded, pieces, edit packed)
}

simd fn shuffle(memory: [u8], pieces: [Piece], edit packed: [u8]) {
  for piece in pieces {
    loaded = row_at(memory, piece.address)
    edit to = packed[Int(piece.position)..Int(piece.position) + piece_size]
    var picks = [u8(0); row_size], picked = [u8(0); row_size]
    for lane in 0..piece_size { picks[lane] = piece.picks[lane] }
    for lane in 0..row_size { picked[lane] = loaded[Int(picks[lane] & 63)] }
    for lane in 0..piece_size { to[lane] = picked[lane] }
  }
}

inline fn row_at(bytes: [u8], start: Int) -> [u8; row_size] {
  part = bytes[start..start + row_size]
  var row = [u8(0); row_size]
  for lane in 0..row_size { row[lane] = part[lane] }
  row
}

// A piece starts at a multiple of 64, unless it would then run past the end of memory.
fn Mirror.make_pieces(edit self, addresses: [Size], memory_size: Size) {
  last_start = (memory_size - row_size).clamp(0, u32.max_value())
  for position, address in addresses {
    start = u32(min(address - address % row_size, last_start))
    has_room = @pieces.last() is some(piece)
      and piece.address == start
      and position - piece.position < piece_size
    if not has_room {
      @pieces.push(Piece { address: start, position: u32(position) })
    }

    edit last = @pieces[@pieces.size - 1]
    last.picks[position - last.position] = u8(address - start)
  }

  @packed = List.filled(addresses.size + row_size, u8(0))
}

// Gives each byte an empty list, with room for all its fields.
fn Mirror.make_lists(edit self, places: [Place]) {
  for place in places {
    for edit list in @lists[place.position..Int(place.position) + place.size] { list.end += 1 }
  }

  var total: u32 = 0
  for edit list in @lists {
    (list, total) = (Span { start: total, end: total }, total + list.end)
  }

  @fields = List.filled(total + queue.stride, u32(0))
}
