// Retroactive challenges in a game that switches on during their reset, as at a title screen.
import ../trophy { Cartridge, Challenge }
import ./opening { guarded, is_set, marked, memory, play }

fn set() -> List<Challenge> {
  seen = Challenge { ..guarded(), title: "Seen", goal: is_set(2).once() }
  [guarded(), marked(guarded()), marked(seen)]
}

fn new_on(digits: Str) -> Cartridge { Cartridge.new(memory(digits), set()) }

test "a battery that's read on the title screen earns the marked challenges" {
  first = each("010", "011")
  var cartridge = new_on(first)
  match each(0..3) {
    0 => _ = cartridge.revise(memory(first), set())
    1 => {
      cartridge.load(memory("000"))
      cartridge.restart(memory(first))
    }
    else => {}
  }

  expect play(edit cartridge, "011 011 001") == "award 1 on 3, award 2 on 3"
  expect cartridge.statuses[0] == :waiting
}

test "a later reset still beats a success" {
  var cartridge = new_on("010")
  expect play(edit cartridge, "000 011 001") == ""
}

test "so does the first, after a load or a resume" {
  var cartridge = new_on("010")
  match each(0..3) {
    0 => cartridge.load(memory("010"))
    1 => expect cartridge.resume(memory("010"), cartridge.bookmark()) == :resumed
    else => expect cartridge.resume(memory("010"), []) == :history_lost
  }

  expect play(edit cartridge, "011 001") == ""
}

test "or for a challenge that a change of set adds, mends, marks or takes the mark from" {
  (before, after) = each(
    (set()[2], marked(guarded())),
    (Challenge { ..marked(guarded()), goal: is_set(0) }, marked(guarded())),
    (guarded(), marked(guarded())),
    (marked(guarded()), guarded()),
  )
  var cartridge = Cartridge.new(memory("010"), [before])
  _ = cartridge.revise(memory("010"), [after])
  expect play(edit cartridge, "011 001") == ""
}
