// Bookmarks that earlier builds of this package wrote still have to work.
import codec
import ../condition { all_of, always, any_of, at_no_time, bits, byte, flag }
import ../trophy { Cartridge, Challenge, Run, Split }
import ./helpers/model { Model }

// Between them, these have every kind of node.
fn challenges() -> List<Challenge> {
  (coins, speed) = (byte(0, :decimal), bits(1, 2, 5, :signed))
  goals = [
    coins.increased().times(20),
    flag(1, 0).in_a_row(300),
    coins.plus(speed.scaled(-3)).previous().previous().equals(7).once(),
    all_of([flag(1, 1).begins(), always().times(40).negated(), byte(2, :ones).at_least(2)]),
    all_of([speed.changed().ends(), at_no_time()]),
    all_of([coins.change().equals(3), coins.equals(18)]),
    coins.at_least(18).begins(),
    speed.exceeds(coins).times(70_000),
  ]

  List.filled_by(2 * goals.size, index => Challenge {
    title: "Old",
    goal: goals[index / 2],
    pause_if: if index % 3 == 0 { flag(2, 2) } else { at_no_time() },
    reset_if: if index % 2 == 0 { any_of([flag(2, 7), always().times(7)]) } else { flag(2, 7) },
  })
}

fn runs() -> List<Run> {
  splits = [2, 9].map(frames => Split { title: "Old", reached_if: flag(1, 0).times(frames) })
  [Run { title: "Old", start_if: flag(0, 0), splits, pause_if: flag(2, 2) }]
}

fn memory_on(frame: Int) -> List<u8> {
  [u8(3 * frame), u8.wrap(frame * frame * 5 / 3), u8(5 * frame)]
}

// The first version made this after frame 8.
const saved = "3eaf97be1aeb803e83b956ae5c2ea15000000000000001010000010001000000a1043e4927825f8f"
  + "78e804004103c032a3ec182100000004120f040007010100000000fa33df000001000208f40000000001000102"

// The same moment in the second version's format, which depends on how the engine lays a program
// out.
const saved_in_rows =
  "4f77c6c9932bc5c182ed82aecb82b956ae5c823df6fcfae901c01410a1043e4927825f8f78e804004103c032a3"
    + "859b1825425f781aa572ae6662020f62070162030162042b6205006206034d4620383a45253203080c0e230a62"
    + "6204183362053820430204056000000000000000001200000000000000faffffff010000000200000000000000"
    + "040004000700000008000000000000000100000000000200000000000000000000000000000000000000000000"
    + "00000000000000000000000000000000000000"

// The third version's format adds the frames since a load.
const saved_with_doubts =
  "28a6dba4944021e582ed82aecb82b956ae5c823df6fcfae901c01410a1043e4927825f8f78e804004103c032a3"
    + "869b1825425f781aa572ae56ce6662020f62070162030162042b6205006206034d4620383a45253203080c0e23"
    + "0a6262041833620538204302040560e000000000000000001200000000000000faffffff010000000200000000"
    + "000000040004000700000008000000000000000100000000000200000000000000000000000000000000000000"
    + "00000000000000000000000000000000000000000000"

// The fourth's adds the runs that are locked.
const saved_with_locks =
  "cb2f23b5c31f5e1482ed82aecb82b956ae5c823df6fcfae901c01410a1043e4927825f8f78e804004103c032a3"
    + "879b1825425f781aa572aeddc956ce6662020f62070162030162042b6205006206034d4620383a45253203080c"
    + "0e230a626204183362053820430204056040e000000000000000001200000000000000faffffff010000000200"
    + "000000000000040004000700000008000000000000000100000000000200000000000000000000000000000000"
    + "00000000000000000000000000000000000000000000000000"

test "a bookmark in each format is resumed" {
  var model = Model.new(memory_on(0), challenges(), runs())
  var cartridge = Cartridge.new(memory_on(0), challenges(), runs())
  for frame in 1..=8 { _ = model.frame(memory_on(frame)) }
  for index, status in model.statuses() {
    if status == :awarded { cartridge.mark_awarded(index) }
  }

  model.resume(copy model)
  bookmark = codec.from_hex(each(saved, saved_in_rows, saved_with_doubts, saved_with_locks))
    else panic("it's hex")
  expect cartridge.resume(memory_on(9), bookmark) == :history_lost
  expect cartridge.resume(memory_on(8), bookmark) == :resumed
  for frame in 9..50 {
    expect cartridge.statuses == model.statuses() and cartridge.timers == model.timers()
    for index in 0..challenges().size { expect cartridge.progress(index) == model.progress(index) }
    expect cartridge.frame(memory_on(frame)) == model.frame(memory_on(frame))
  }
}

test "a damaged bookmark from the first version isn't used" {
  var cartridge = Cartridge.new(memory_on(0), challenges(), runs())
  bookmark = codec.from_hex(saved) else panic("it's hex")
  for at in 0..bookmark.size {
    var damaged = copy bookmark
    damaged[at] ^= 1
    expect cartridge.resume(memory_on(8), damaged) == :history_lost
  }
}

// The fourth version made this one frame after a load.
const while_waiting =
  "5db7e38f438b9b3d82ed82aecb82b956ae5c823df6fcfa41000160879b1825425f781aa572aeddc956ce604063"
    + "6201006202006203004060400100000000"

test "an earlier version's bookmark keeps the rest of a load's wait" {
  goal = byte(0).previous().previous().previous().equals(1)
  var cartridge = Cartridge.new([0], [Challenge { title: "Late", goal }])
  expect cartridge.resume([0], codec.from_hex(while_waiting) else panic("it's hex")) == :resumed
  expect cartridge.frame([0]) == [] and cartridge.statuses == [:waiting]
  expect cartridge.frame([0]) == [] and cartridge.statuses == [:armed]
}
