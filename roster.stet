// All that another set has to know about this one, to make sense of its bookmarks.
import bytes { Bytes }
import crc
import ./challenge { Challenge }
import ./engine/layout { Home }
import ./engine/program { Bits }
import ./engine/slot { Slot }
import ./engine/wiring { Wired }
import ./identity { Identity }
import ./run { Run }

pub data Roster {
  memory_size: Size,
  fingerprint: u64,
  fields: List<Bits>,  // In the order of their ids.
  challenges: List<Entry>,
  runs: List<Entry>,
}

Roster is Bytes

// It has a slot for each count and previous value, in an order that only depends on its conditions.
// So two entries with the same conditions line up, whatever else is in their sets.
pub data Entry { title: u64, conditions: u64, slots: List<Slot> }

pub fn Roster.new(
  challenges: [Challenge],
  runs: [Run],
  wired: Wired,
  homes: [Home],
  fingerprint: u64,
) -> Roster {
  identities = challenges.map(identity.of_challenge) + runs.map(identity.of_run)
  var entries = List.filled_by(identities.size, index => {
    Identity { title, conditions } = identities[index]
    slots = wired.remembered[index].map(node => slot.of_node(node, wired.program, homes))
    Entry { title, conditions, slots }
  })

  of_runs = entries.split_off(challenges.size)
  fields = wired.program.nodes.filter_map(node => if node is :field(bits) { bits } else { none })
  Roster { memory_size: wired.memory_size, fingerprint, fields, challenges: entries, runs: of_runs }
}

// A roster as each of its bookmarks begins with it. The rest of one is sealed with its checksum.
pub type Label { pub readonly bytes: List<u8>, pub readonly checksum: u64 }

pub fn Label.new(listed: Roster) -> Label {
  var encoded = bytes.encode(listed)
  encoded.shrink_to_fit()
  Label { checksum: crc.crc64(0, encoded), bytes: encoded }
}
