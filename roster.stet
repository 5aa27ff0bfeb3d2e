// All that another set has to know about this one, to make sense of its bookmarks.
import bytes { Bytes }
import crc
import ./challenge { Challenge }
import ./engine/layout { Home }
import ./engine/program { Bits }
import ./engine/slot { Slot }
import ./engine/wiring { Wired }
import ./identity { Identity }
import ./pairing { Origin }
import ./run { Run }

pub data Roster {
  memory_size: Size,
  fingerprint: u64,
  fields: List<Bits>,  // In the order of their ids.
  challenges: List<Entry>,
  runs: List<Entry>,
}

Roster is Bytes

// It has a slot for each count and previous value, in an order that only depends on its conditions.
// So two entries with the same conditions line up, whatever else is in their sets.
pub data Entry { title: u64, conditions: u64, slots: List<Slot> }

pub fn Roster.new(
  challenges: [Challenge],
  runs: [Run],
  wired: Wired,
  homes: [Home],
  fingerprint: u64,
) -> Roster {
  identities = challenges.map(identity.of_challenge) + runs.map(identity.of_run)
  var entries = List.filled_by(identities.size, index => {
    Identity { title, conditions } = identities[index]
    slots = wired.remembered[index].map(node => slot.of_node(node, wired.program, homes))
    Entry { title, conditions, slots }
  })

  of_runs = entries.split_off(challenges.size)
  fields = wired.program.nodes.filter_map(node => if node is :field(bits) { bits } else { none })
  Roster { memory_size: wired.memory_size, fingerprint, fields, challenges: entries, runs: of_runs }
}

// Where each challenge and each run of a new set comes from.
pub data Revision { challenges: List<Origin>, runs: List<Origin> }

pub fn Roster.revision_of(self, before: Roster) -> Revision {
  Revision {
    challenges: pairing.pair(identities_of(before.challenges), identities_of(@challenges)),
    runs: pairing.pair(identities_of(before.runs), identities_of(@runs)),
  }
}

pub fn identities_of(entries: [Entry]) -> List<Identity> {
  entries.map(entry => Identity { title: entry.title, conditions: entry.conditions })
}

// A roster as each of its bookmarks begins with it. The rest of one is sealed with its checksum.
pub type Label { pub readonly bytes: List<u8>, pub readonly checksum: u64 }

pub fn Label.new(listed: Roster) -> Label {
  var encoded = bytes.encode(listed)
  encoded.shrink_to_fit()
  Label { checksum: crc.crc64(0, encoded), bytes: encoded }
}

pub fn Label.roster(self) -> Roster {
  bytes.try_decode<Roster>(@bytes) else panic("`Label.new` wrote it")
}

// Returns a bookmark's roster, that label's checksum, and the rest of the bookmark.
pub fn cut_label(saved: [u8]) -> (Roster, u64, [u8])? {
  var size = 0
  listed = try bytes.try_decode_at<Roster>(saved, edit size)
  (listed, crc.crc64(0, saved[..size]), saved[size..])
}
