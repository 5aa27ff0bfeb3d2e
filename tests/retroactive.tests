// Challenges that reward what a player has already done.
import ../trophy { Cartridge, Challenge, Progress }
import ./opening { clean, flag, guarded, held, is_set, marked, memory, play, switched_on, three }

fn new_on(digits: Str, challenges: [Challenge]) -> Cartridge {
  Cartridge.new(memory(digits), challenges)
}

// Switches on with just this challenge, and tells the events of the frames.
fn events_of(challenge: Challenge, first: Str, frames: Str) -> Text {
  var cartridge = new_on(first, [challenge])
  play(edit cartridge, frames)
}

test "a goal that's met from the start is earned just once, and only with the mark" {
  var cartridge = new_on("001", [flag(), marked(flag())])
  expect cartridge.statuses == [:waiting, :armed]
  expect play(edit cartridge, "001") == "award 1 on 1"
  expect play(edit cartridge, "000 001") == "award 0 on 2"
  cartridge.restart(memory("001"))
  expect play(edit cartridge, "001") == ""
}

test "a restart arms it too, and an award from an earlier session still comes first" {
  var cartridge = switched_on([marked(flag())])
  expect play(edit cartridge, "000") == ""
  cartridge.restart(memory("001"))
  expect cartridge.statuses == [:armed]
  was_awarded = each(false, true)
  if was_awarded { cartridge.mark_awarded(0) }
  expect play(edit cartridge, "001") == if was_awarded { "" } else { "award 0 on 1" }
}

test "the award needs a frame that meets the goal" {
  expect events_of(marked(flag()), "001", "000 001") == "award 0 on 2"
}

test "a pause holds it back" {
  expect events_of(marked(held()), "101", "101 101 001") == "award 0 on 3"
}

test "so does a title screen's reset" {
  var cartridge = new_on("011", [guarded(), marked(guarded())])
  expect play(edit cartridge, "011 011 001") == "award 1 on 3"
  expect cartridge.statuses == [:waiting, :awarded]
}

test "or a reset that only comes on the first frame" {
  expect events_of(marked(guarded()), "001", "011 001") == "award 0 on 2"
}

test "a count can still spoil it, until a reset" {
  expect events_of(marked(clean()), "001", "001") == "award 0 on 1"
  expect events_of(marked(clean()), "001", "101 001 010 001") == "award 0 on 4"
}

test "nothing begins or is counted as the console is switched on" {
  edge = Challenge { title: "Edge", goal: is_set(2).begins() }
  expect events_of(marked(edge), "001", "001 000 001") == "award 0 on 3"
  var cartridge = new_on("100", [marked(three())])
  expect cartridge.progress(0) == Progress { done: 0, total: 3 }
  expect play(edit cartridge, "100 100 100") == "award 0 on 3"
}

test "a reset still beats a success on the same frame" {
  expect events_of(marked(guarded()), "000", "011 001 001 000 001") == "award 0 on 5"
  expect events_of(marked(guarded()), "011", "000 011 001 000 001") == "award 0 on 5"
}

test "but not one that a pause was already holding back" {
  both = marked(Challenge { ..held(), reset_if: is_set(1) })
  expect events_of(both, "000", "101 111 011 001") == "award 0 on 4"
  expect events_of(both, "000", "111 101 001") == ""
}

test "a goal that a loaded state meets isn't earned until a restart" {
  challenges = [marked(guarded())]
  state = each("001", "011")
  var cartridge = new_on(each("000", "001", "011"), challenges)
  match each(0..3) {
    0 => cartridge.load(memory(state))
    1 => expect cartridge.resume(memory(state), new_on(state, challenges).bookmark()) == :resumed
    else => expect cartridge.resume(memory(state), []) == :history_lost
  }

  expect cartridge.statuses == [:waiting] and play(edit cartridge, "001 011 001") == ""
  cartridge.restart(memory("001"))
  expect play(edit cartridge, "001") == "award 0 on 1"
}

test "a load still locks one that has counts" {
  var cartridge = new_on("001", [marked(clean())])
  cartridge.load(memory("001"))
  expect play(edit cartridge, "001") == "" and cartridge.statuses == [:locked]
  expect play(edit cartridge, "010 001") == "award 0 on 2"
}
