// What a cartridge adds to a saved state, as bytes that the host keeps beside the console's own.
//
// After its set's label, it has a checksum, the locks, the timers, the circuit's history, each
// field's value and then the counts. It has no awards, so loading one can neither give an award nor
// take one away. resuming.stet lists the earlier formats.
import bytes { Bytes }
import crc
import ./checkpoint { Checkpoint }
import ./engine/circuit { Circuit, History }
import ./engine/fields { Fields }
import ./engine/id_table { mix }
import ./engine/layout { Home }
import ./engine/listing { Listing }
import ./engine/slot { Slot }
import ./flags { Flags }
import ./roster { Roster }
import ./run { Timer }

// The part that isn't the circuit's.
pub data Contents { is_locked: Flags, timers: List<Timer> }

data Head { contents: Contents, history: History }

Head is Bytes

const checksum_size = 8

// Identifies a set of compiled conditions and their layout.
pub fn fingerprint(listed: Listing, homes: [Home]) -> u64 {
  var hash = crc.crc64(0, listed.bytes)
  for home in homes {
    id = match home {
      :wire(id) | :count(id) | :number(id) | :field(id) | :change_of_field(id) => id
      :unused => u32.max_value()
    }

    hash = mix(hash, id)
  }

  hash
}

// The seed stands for the set, so the checksum catches both damage and a mix-up. It doesn't stop a
// forger.
pub fn seal(edit saved: [u8], seed: u64) {
  saved.store_le64(0, crc.crc64(seed, saved[checksum_size..]))
}

pub fn write(circuit: Circuit, is_locked: Flags, timers: [Timer], seed: u64) -> List<u8> {
  head = bytes.encode(Head { contents: Contents { is_locked, timers }, history: circuit.history() })
  fields_at = checksum_size + head.size
  counts_at = fields_at + circuit.fields.saved_size()
  var saved = List.filled(counts_at + circuit.counters.saved_size(), u8(0))
  saved[checksum_size..fields_at].copy_from(head)
  circuit.fields.save(edit saved[fields_at..counts_at])
  circuit.counters.save(edit saved[counts_at..])
  seal(edit saved, seed)
  saved
}

// Reads all but the label, for the conditions that wrote it. Returns none if it's damaged, or is
// from other conditions or other values of their fields.
pub fn read_body(saved: [u8], seed: u64, own: Fields, memory: [u8]) -> Checkpoint? {
  from saved
  require memory.size == own.memory_size

  claim never panics

  (head, field_values, counts) = try unseal(saved, seed, own.saved_size())
  if not own.were_saved_with(memory, field_values) { return none }
  Head { contents, history } = take head
  Checkpoint { is_locked: take contents.is_locked, timers: take contents.timers, history, counts }
}

// Returns the head, the fields' values and the counts, unless the bookmark is damaged.
fn unseal(saved: [u8], seed: u64, fields_size: Size) -> (Head, [u8], [u8])? {
  (checksum, rest) = try cut_checksum(saved)
  if checksum != crc.crc64(seed, rest) { return none }
  var at = 0
  head = try bytes.try_decode_at<Head>(rest, edit at)
  field_values = try rest.slice(at, at + fields_size)
  (head, field_values, rest[at + fields_size..])
}

// In every format, a checksum comes before the bytes that it covers.
pub fn cut_checksum(saved: [u8]) -> (u64, [u8])? { (try saved.le64(0), saved[checksum_size..]) }

// A bookmark as any set can read it. Its positions and its slots are those of its own roster.
pub data Portable {
  roster: Roster,
  contents: Contents,
  history: History,
  field_values: List<u8>,
  values: Map<Slot, Int>,
}

// Returns none if it's damaged, or has no label.
pub fn read_portable(saved: [u8]) -> Portable? {
  (listed, seed, rest) = try roster.cut_label(saved)
  (head, field_values, counts) = try unseal(rest, seed, fields.saved_size_for(listed.fields.size))
  Head { contents, history } = take head
  if contents.is_locked.size != listed.challenges.size or contents.timers.size != listed.runs.size {
    return none
  }

  Portable { roster: listed, contents, values: history.by_slot(counts), history, field_values }
}

// Whether each field that both sets read has the value that was saved. Only the very same
// conditions can do with another size of memory.
pub fn Portable.was_saved_with(self, other: Roster, memory: [u8]) -> Bool {
  if @roster.memory_size != memory.size and @roster.fingerprint != other.fingerprint {
    return false
  }

  still_read = Set.of(other.fields)
  for id, bits in @roster.fields {
    if still_read.has(bits) and not fields.is_as_saved(memory, bits, @field_values, id) {
      return false
    }
  }

  true
}
