// Reads the bookmarks that the first version of this package wrote.
import bytes { Bytes }
import xxh
import ./bookmark
import ./checkpoint { Checkpoint }
import ./engine/circuit { Circuit, History }
import ./engine/fields
import ./engine/layout { Home }
import ./engine/listing { Listing, Node }
import ./engine/program { Bits, Program, Signal, off }
import ./flags { Flags }
import ./run { Timer }

// The snapshot has a number for each field, delayed node and count, in the program's order.
pub data Bookmark { snapshot: List<Int>, is_locked: List<Bool>, timers: List<Timer> }

pub Bookmark is Bytes

pub type Reader { listing: Listing, placements: List<Placement>, format: Format? = none }

// What the node for one of a snapshot's numbers became. A delayed node may have become nothing, and
// then `input` keeps track of how it has changed. That's the home of the `signal` that it delays.
data Placement { home: Home, input: Home = :unused, signal: Signal = off }

// Working this out takes longer than compiling, so it waits until an old bookmark turns up.
data Format { fingerprint: u64, allowed: List<Allowed> }

// What one of a snapshot's numbers can be.
type Allowed = value_of(Bits) | between(Int, Int)

pub fn Reader.new(take listed: Listing, source: Program, homes: [Home]) -> Reader {
  var placements = List<Placement>()
  for index, node in source.nodes {
    if node is :delayed(input, _) {
      placements.push(Placement { home: homes[index], input: homes[input.node()], signal: input })
    } else if node is :field(_) | :count(_, _, _) {
      placements.push(Placement { home: homes[index] })
    }
  }

  Reader { listing: listed, placements }
}

pub fn Reader.fingerprint(edit self) -> u64 { @format_now().fingerprint }

// Returns none if it's damaged, or is from other conditions or other values of their fields.
pub fn Reader.read(edit self, saved: [u8], circuit: Circuit, memory: [u8]) -> Checkpoint? {
  from constants

  (checksum, rest) = try bookmark.cut_checksum(saved)
  Bookmark { snapshot, is_locked, timers } = try bytes.try_decode<Bookmark>(rest)
  format = @format_now()
  if checksum != xxh.xxh64(rest, format.fingerprint) or not format.allows(snapshot, memory) {
    return none
  }

  Checkpoint {
    is_locked: Flags.from_list(is_locked),
    timers,
    history: @history_in(snapshot, circuit),
  }
}

fn Reader.history_in(self, snapshot: [Int], circuit: Circuit) -> History {
  var history = History {}
  for index, placement in @placements {
    value = snapshot[index]
    if placement.input is :field(id) { history.previous_fields.push((id, value)) }
    if placement.input is :wire(wire) and value == 0 {
      history.newly_on.push(u32(placement.signal.moved_to(wire)))
    }

    match placement.home {
      :count(id) => history.other_counts.push((id, value))
      :number(id) => history.previous_numbers.push((id, value))
      :wire(wire) => if value != 0 {
        history.echoes_on.push(u32(circuit.echoes.partition_point(echo => echo.wire < wire)))
      }
      :field(_) | :change_of_field(_) | :unused => {}
    }
  }

  history
}

fn Reader.format_now(edit self) -> Format {
  format = @format.take() else Format.new(@listing.nodes())
  @format = format
  format
}

fn Format.new(nodes: [Node]) -> Format {
  // A count stopped at the most that anything asked of it.
  var hash = xxh.Xxh64.new(), limits = List.filled(nodes.size, 0)
  for node in nodes {
    hash.add("{node};")
    if node.op is :minimum(number) {
      edit limit = limits[node.inputs[0].node()]
      limit = max(limit, number)
    }
  }

  var allowed = List<Allowed>()
  for index, node in nodes {
    match node.op {
      :field(field) => allowed.push(:value_of(Bits.new(field)))
      :delayed(magnitude) => allowed.push(:between(-magnitude, magnitude))
      :count(_) => allowed.push(:between(0, limits[index]))
      else => {}
    }
  }

  Format { fingerprint: hash.digest(), allowed }
}

fn Format.allows(self, snapshot: [Int], memory: [u8]) -> Bool {
  if snapshot.size != @allowed.size { return false }
  for index, value in snapshot {
    fits = match @allowed[index] {
      :value_of(bits) => value == fields.read_from(memory, bits)
      :between(low, high) => low <= value <= high
    }

    if not fits { return false }
  }

  true
}
