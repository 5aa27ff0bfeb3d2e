import bytes
import crc
import random
import xxh
import ./bench/hop_fans
import ./bench/large_game { LargeGame }
import ./console { Machine }
import ./engine/program { Node }
import ./engine/slot { Slot }
import ./old_bookmark { Bookmark }
import ./roster { Entry }
import ./tests/helpers/dice { Dice, memory_size }

fn Cartridge.expect_no_harm_from(edit self, forged: [u8], edit dice: Dice) {
  var memory = List.filled(@memory_size, u8(0))
  _ = @resume(memory, forged)
  expect not @statuses.has(:awarded)
  for _ in 0..20 {
    dice.play(edit memory)
    _ = @frame(memory)
  }

  _ = @bookmark()
}

fn Cartridge.reseal(self, edit forged: [u8]) {
  size = @label.bytes.size
  bookmark.seal(edit forged[size..], crc.crc64(0, forged[..size]))
}

test "a forged bookmark can't award anything as it loads, or cause a panic" (seed: u32) {
  var dice = Dice.new(seed)
  (challenges, runs) = (dice.challenges(4), dice.runs(1))
  for _ in 0..10 {
    var cartridge = Cartridge.new([0; memory_size], challenges, runs)
    var forged = cartridge.bookmark()
    edit part = forged[cartridge.label.bytes.size..]
    for _ in 0..=dice.below(3) { part[dice.below(part.size)] = u8(dice.below(256)) }
    cartridge.reseal(edit forged)
    cartridge.expect_no_harm_from(forged, edit dice)
  }
}

test "a bookmark with another set's forged label can't award anything or cause a panic" (
  seed: u32,
) {
  var dice = Dice.new(seed), memory = List.filled(memory_size, u8(0))
  (challenges, runs) = (dice.challenges(4), dice.counted_runs(2))
  var maker = Cartridge.new(memory, challenges, runs)
  for _ in 0..5 {
    dice.play(edit memory)
    if dice.one_in(5) { maker.load(memory) } else { _ = maker.frame(memory) }
  }

  _ = maker.frame([0; memory_size])
  for _ in 0..30 {
    var cartridge = Cartridge.new(memory, challenges[1..], runs[1..]), forged = maker.bookmark()
    for _ in 0..=dice.below(3) { forged[dice.below(forged.size)] = u8(dice.below(256)) }
    maker.reseal(edit forged)
    _ = cartridge.resume([0; memory_size], forged)
    _ = cartridge.revise([0; memory_size], challenges[..3], runs)
    cartridge.expect_no_harm_from(forged, edit dice)
  }
}

test "a label that doesn't agree with the rest of its bookmark is refused" {
  var dice = Dice.new(1)
  var cartridge = Cartridge.new([0; memory_size], dice.challenges(2), dice.runs(1))
  var listed = cartridge.label.roster()
  stranger = Entry { title: 0, conditions: 0, slots: [] }
  match each(0..4) {
    0 => listed.challenges.insert(0, stranger)
    1 => listed.runs.insert(0, stranger)
    2 => listed.runs[0].slots.push(Slot(u64.max_value()))
    else => listed.fields.grow_by(1_000, listed.fields[0])
  }

  label = Label.new(listed)
  rest = bookmark.write(cartridge.circuit, cartridge.is_spent, cartridge.timers, label.checksum)
  expect cartridge.resume([0; memory_size], concat([label.bytes, rest])) == :history_lost
}

fn Bookmark.encode(self, fingerprint: u64) -> List<u8> {
  body = bytes.encode(self)
  concat([xxh.xxh64(body, fingerprint).le_bytes(), body])
}

test "a forged bookmark in the first format can't award anything or cause a panic" (
  seed: u32,
  number: Int,
  timer: Timer,
) {
  var dice = Dice.new(seed)
  (challenges, runs) = (dice.challenges(4), dice.runs(1))
  var cartridge = Cartridge.new([0; memory_size], challenges, runs)
  nodes: List<Node> = wiring.wire_up(memory_size, challenges, runs).program.nodes
  var forged = Bookmark {
    snapshot: List.filled(
      nodes.count(node => node is :field(_) | :delayed(_, _) | :count(_, _, _)),
      0,
    ),
    is_locked: List.filled(4, false),
    timers: [Timer {}],
  }

  fingerprint = cartridge.old_bookmarks.fingerprint()
  expect cartridge.resume([0; memory_size], forged.encode(fingerprint)) == :resumed
  match dice.below(5) {
    0 => forged.timers[0] = timer
    1 => forged.is_locked.push(false)
    2 => forged.snapshot.push(number)
    else => if not forged.snapshot.is_empty() {
      forged.snapshot[dice.below(forged.snapshot.size)] = number
    }
  }

  cartridge.expect_no_harm_from(forged.encode(fingerprint), edit dice)
}

test "a forged bookmark can't lock a challenge that doesn't exist" {
  var dice = Dice.new(1)
  var cartridge = Cartridge.new([0; memory_size], dice.challenges(4))
  genuine = cartridge.bookmark()
  for at in 0..genuine.size {
    var forged = copy genuine
    forged[at] |= 0x20
    cartridge.reseal(edit forged)
    _ = cartridge.resume([0; memory_size], forged)
    expect not cartridge.statuses.has(:awarded)
  }
}

// If this fails, players' bookmarks no longer open. Don't change the numbers: keep the layout, or
// add a reader for this one beside old_bookmark.stet.
test "the benchmark's sets keep the fingerprints that their bookmarks are sealed with" {
  set_time_limit(120s)
  var rng = random.new(1)
  game = LargeGame.new()
  in_levels = List.filled_by(5_000, _ => game.challenge(edit rng, true))
  hops = List.filled_by(20_000, _ => hop_fans.challenge(edit rng))
  runs = List.filled_by(50, _ => hop_fans.run(edit rng))
  expect Cartridge.new(game.memory, in_levels).fingerprint.hex(16) == "14f396b77eb0cda4"
  hopper = Cartridge.new(Machine.new().memory, hops, runs)
  expect hopper.fingerprint.hex(16) == "81dfbdf598928b71"
  expect hopper.bookmark().size < 1_000_000
}
