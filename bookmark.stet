// What a cartridge adds to a saved state, as bytes that the host keeps beside the console's own.
import bytes { Bytes }
import xxh
import ./engine/listing { spell_out }
import ./engine/program { Program }
import ./run { Timer }

// It has no awards, so loading one can neither give an award nor take one away.
pub data Bookmark { snapshot: List<Int>, is_locked: List<Bool>, timers: List<Timer> }

Bookmark is Bytes

// Identifies a set of compiled conditions. A snapshot means nothing to any other set.
pub fn fingerprint(source: Program) -> u64 {
  var hash = xxh.Xxh64.new()
  for node in source.nodes { hash.add("{spell_out(node, source)};") }
  hash.digest()
}

// The checksum is seeded with the fingerprint, so it catches both damage and a mix-up. It doesn't
// stop a forger.
pub fn Bookmark.encode(self, fingerprint: u64) -> List<u8> {
  body = bytes.encode(self)
  concat([xxh.xxh64(body, fingerprint).le_bytes(), body])
}

pub fn decode(saved: [u8], fingerprint: u64) -> Bookmark? {
  checksum = try saved.le64(0)
  if checksum != xxh.xxh64(saved[8..], fingerprint) { return none }
  bytes.try_decode<Bookmark>(saved[8..])
}
