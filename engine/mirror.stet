// A copy of the rows of memory that hold any field. Refreshing it finds the fields whose bytes have
// changed, with one vector comparison for each row.
import masks
import ./program { Bits, Span }
import ./queue { Queue }

const row_size = 64

// Where a field's bytes are in the copy.
pub data Place { position: u32, size: u8 }

pub type Mirror {
  bytes: List<u8>,

  // For each row: where it is in memory, and a bit for each byte that has a field to report.
  addresses: List<u32>,
  watched: List<u64>,

  // Only the bytes that are in a field have a list of fields. `used` numbers them.
  used: List<UsedBytes>,
  lists: List<Span>,
  fields: List<u32>,

  // During a refresh, the watched bytes that have changed in each row, and the rows that have any.
  changes: List<u64>,
  changed_rows: Queue = Queue.new(),
}

data UsedBytes { bits: u64 = 0, first: u32 = 0 }

// How many used bytes come before the one that has this bit.
inline fn UsedBytes.rank(self, bit: u64) -> Int { @first + (@bits & (bit -% 1)).count_ones() }

// Returns a mirror of zeros that watches every field, and the place of each.
pub fn Mirror.new(fields: [Bits]) -> (Mirror, List<Place>) {
  var addresses = List<u32>()
  for bits in fields {
    addresses.push(row_of(bits.start()))
    if row_of(bits.end() - 1) > bits.start() { addresses.push(row_of(bits.end() - 1)) }
  }

  addresses.sort_by_int(address => address / row_size)
  addresses.dedup()
  addresses.shrink_to_fit()
  places = fields.map(bits => {
    row = addresses.partition_point(address => address <= bits.start()) - 1
    position = u32(row * row_size + bits.start() % row_size)
    Place { position, size: u8(bits.end() - bits.start()) }
  })

  var mirror = Mirror {
    bytes: List.filled(addresses.size * row_size + 8, u8(0)),  // A field is read as eight bytes.
    watched: List.filled(addresses.size, u64(0)),
    used: List.filled(addresses.size, UsedBytes {}),
    changes: List.filled(addresses.size, u64(0)),
    addresses,
    lists: [],
    fields: [],
  }

  mirror.make_lists(places)
  for id, place in places { mirror.watch(u32(id), place) }
  (mirror, places)
}

// The eight bytes from a field's first.
pub inline fn Mirror.load(self, place: Place) -> u64 { @bytes.load_le64(place.position) }

// Copies memory, and adds each watched field that has a changed byte to `touched`, once for each
// such byte.
pub inline fn Mirror.refresh(edit self, memory: [u8], edit touched: Queue) {
  var whole_rows = @addresses.size
  if @addresses.last() is some(last) and Int(last) + row_size > memory.size {
    whole_rows -= 1
    bits = refresh_short_row(memory[last..], edit @bytes[whole_rows * row_size..])
    @changes[whole_rows] = bits & @watched[whole_rows]
    @changed_rows.add_if(@changes[whole_rows] != 0, u32(whole_rows))
  }

  edit bytes = @bytes[..whole_rows * row_size]
  edit changes = @changes[..whole_rows]
  (addresses, watched) = (@addresses[..whole_rows], @watched[..whole_rows])
  for first in 0..whole_rows by 64 {
    var changed = u64(0)
    for row in first..min(first + 64, whole_rows) {
      from = memory[Int(addresses[row])..Int(addresses[row]) + row_size]
      bits = refresh_row(from, edit bytes[row * row_size..(row + 1) * row_size]) & watched[row]
      changes[row] = bits
      changed |= u64(Int(bits != 0)) << (row & 63)
    }

    if changed != 0 { @changed_rows.add_bits(changed, u32(first), 1) }
  }

  // Each round takes one changed byte from every row that has any left.
  while not @changed_rows.is_empty() {
    touched.add_runs(@fields, @changed_rows.items(), row => {
      (@lists[@used[row].rank(@changes[row] & (0 -% @changes[row]))], 0)
    })

    @changed_rows.retain(row => {
      @changes[row] &= @changes[row] - 1
      @changes[row] != 0
    })
  }
}

pub fn Mirror.watch(edit self, field: u32, place: Place) {
  for position in Int(place.position)..Int(place.position) + place.size {
    (row, bit) = (position / row_size, u64(1) << (position % row_size))
    edit list = @lists[@used[row].rank(bit)]
    @fields[list.end] = field
    list.end += 1
    @watched[row] |= bit
  }
}

// The field's bytes are still copied.
pub fn Mirror.stop_watching(edit self, field: u32, place: Place) {
  for position in Int(place.position)..Int(place.position) + place.size {
    (row, bit) = (position / row_size, u64(1) << (position % row_size))
    edit list = @lists[@used[row].rank(bit)]
    at = list.of(@fields).find(field) else panic("the field was being watched")
    list.end -= 1
    @fields[list.start + at] = @fields[list.end]
    if list.start == list.end { @watched[row] &= ~bit }
  }
}

// Gives each used byte an empty list, with room for all its fields.
fn Mirror.make_lists(edit self, places: [Place]) {
  var sizes = List.filled(@addresses.size * row_size, u32(0)), total: u32 = 0
  for place in places {
    for edit size in sizes[place.position..Int(place.position) + place.size] { size += 1 }
  }

  for row, edit used in @used {
    used.first = u32(@lists.size)
    used.bits = masks.bitmask_x64(lane => sizes[row * row_size + lane] > 0)
    var left = used.bits
    while left != 0 {
      @lists.push(Span { start: total, end: total })
      total += sizes[row * row_size + left.trailing_zeros()]
      left &= left - 1
    }
  }

  @fields = List.filled(total + queue.stride, u32(0))
}

// These return a bit for each byte that has changed.
inline fn refresh_row(from: [u8], edit to: [u8]) -> u64 {
  require from.size == row_size, to.size == row_size

  var now = [u8(0); row_size], before = [u8(0); row_size]
  for lane in 0..row_size { now[lane] = from[lane] }
  for lane in 0..row_size { before[lane] = to[lane] }
  for lane in 0..row_size { to[lane] = now[lane] }
  masks.bitmask_x64(lane => now[lane] != before[lane])
}

fn refresh_short_row(from: [u8], edit to: [u8]) -> u64 {
  var bits = u64(0)
  for lane, byte in from {
    bits |= u64(Int(byte != to[lane])) << lane
    to[lane] = byte
  }

  bits
}

fn row_of(address: Int) -> u32 { u32(address - address % row_size) }
