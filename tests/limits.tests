// A panic would stop the host's game, so these take a caller's input to the edge of each guard.
import random { Rng }
import ../condition { Condition, Encoding, Value, all_of, always, bits, byte, flag, word }
import ../engine/circuit { Circuit, History }
import ../engine/waits { Waits }
import ../trophy { Cartridge, Challenge, Run, Split }
import ./helpers/bare { bare_circuit, with_goals }
import ./helpers/pair { Pair }

const extremes: List<Int> = [
  Int.min_value(),
  -(1 << 61),
  -(1 << 31),
  -257,
  -256,
  -1,
  0,
  1,
  256,
  257,
  0x7fff,
  0x8000,
  0xfffd,
  0xfffe,
  0xffff,
  0xffff_ffff,
  (1 << 40) - 1,
  1 << 40,
  1 << 61,
  Int.max_value(),
]

// It ends at the last bit of memory or starts at the first, and is as large as a value can be.
fn extreme_value(memory_size: Size, edit rng: Rng) -> Value {
  width = [1, 8, 31, 32][rng.below(4)]
  encoding = Encoding.all[rng.below(4)]
  field = if rng.below(2) == 0 {
    bits(0, 0, width, encoding)
  } else {
    bits(u32(memory_size - 4), 32 - width, width, encoding)
  }

  largest_factor = Int.max_value() >> width
  match rng.below(4) {
    0 => field.scaled(largest_factor).previous()
    1 => field.scaled(-largest_factor / 2).change()
    2 => field.scaled(0).previous()
    else => field.change()
  }
}

fn extreme_condition(memory_size: Size, edit rng: Rng) -> Condition {
  (value, number) = (extreme_value(memory_size, edit rng), extremes[rng.below(extremes.size)])
  match rng.below(4) {
    0 => value.equals(number)
    1 => value.at_most(number).times([2, 1 << 56][rng.below(2)])
    2 => value.below(number).in_a_row([2, 1 << 56][rng.below(2)])
    else => value.at_least(number)
  }
}

test "the largest numbers, at the ends of any memory, give the model's results" (seed: u32) {
  var rng = random.new(seed)
  size = [4, 63, 64, 65, 129, 4_099][rng.below(6)]
  challenges =
    List.filled_by(8, _ => Challenge { title: "Extreme", goal: extreme_condition(size, edit rng) })
  var memory = List.filled(size, u8(0)), pair = Pair.new(memory, challenges)
  for _ in 0..8 {
    memory.fill([u8(0), 0x7f, 0x80, 0xff][rng.below(4)])
    pair.frame(memory)
    pair.save()
    memory = pair.resume()
  }
}

test "a sum can have a term for each of thousands of bytes" {
  var total = byte(0)
  for address in 1..4_096 { total = total.plus(byte(u32(address))) }
  var cartridge =
    Cartridge.new([0; 4_096], [Challenge { title: "All", goal: total.at_least(4_096) }])
  expect cartridge.frame([1; 4_096]) == [:awarded(0)]
}

fn circuit_to_forge_for() -> Circuit {
  goals = [
    word(0).scaled(1 << 45).change().at_least(1).times(70_000),
    word(0).scaled(-(1 << 45)).change().at_least(1),
    all_of([flag(1, 0).begins(), always().times(0x8001)]),
    byte(0).decreased().negated().in_a_row(0xffff),
  ]

  runs = [flag(0, 0), flag(0, 0).once()].map(start_if => Run {
    title: "Forged",
    start_if,
    splits: [Split { title: "End", reached_if: flag(1, 0) }],
    reset_if: flag(0, 0).negated(),
  })

  bare_circuit([255, 255], with_goals(goals), runs)
}

fn Circuit.play_on_from(edit self, history: History, counts: [u8]) {
  if not @could_have(history) or not @counters.could_have_saved(counts) { return }
  @restore([255, 255], history, counts)
  for value in [u8(255), 255, 0, 1] {
    @advance([value, value])
    expect @history().other_counts.all(((_, count)) => count >= 0)
  }
}

test "each number in a forged history is either refused or harmless" {
  var circuit = circuit_to_forge_for()
  for id in u32(0)..u32(2 * circuit.logic.wire_count() + 2) {
    for value in extremes {
      for history in [
        History { previous_fields: [(id, value), (id, value)] },
        History { previous_numbers: [(id, value)] },
        History { echoes_on: [id] },
        History { newly_on: [id, id] },
        History { other_counts: [(id, 1 << 20), (id, value)] },
        History { frames_since_load: u32.of(value) },
        History { tainted_runs: [id, id] },
        History { waits: Waits { challenges: [id, u32.wrap(value)] } },
        History { waits: Waits { runs: [id, u32.wrap(value)] }, tainted_runs: [1] },
      ] {
        circuit.play_on_from(history, circuit.zero_counts())
      }
    }
  }
}

test "each forged count is either refused or harmless" {
  var circuit = circuit_to_forge_for()
  for lane in 0..circuit.zero_counts().size / 2 {
    for value in extremes.filter_map(number => u16.of(number)) {
      var counts = circuit.zero_counts()
      counts.store_le16(2 * lane, value)
      circuit.play_on_from(History {}, counts)
    }
  }
}
