// Retroactive challenges in a game that switches on during their reset, as at a title screen.
import ../trophy { Cartridge, Challenge }
import ./helpers/dice { Dice, memory_size }
import ./helpers/story { guarded, is_set, retroactive, memory, new_on, play }
import ./helpers/plain { Checker }

fn set() -> List<Challenge> {
  seen = Challenge { ..guarded(), title: "Seen", goal: is_set(2).once() }
  [guarded(), retroactive(guarded()), retroactive(seen)]
}

test "a battery that's read on the title screen earns the retroactive challenges" {
  first = each("010", "011")
  var cartridge = new_on(first, set())
  match each(0..3) {
    0 => _ = cartridge.revise(memory(first), set())
    1 => {
      cartridge.load(memory("000"))
      cartridge.restart(memory(first))
    }
    else => {}
  }

  expect play(edit cartridge, "011 011 001") == "award 1 on 3, award 2 on 3"
  expect cartridge.statuses[0] == :waiting
}

test "a later reset still beats a success" {
  var cartridge = new_on("010", set())
  expect play(edit cartridge, "000 011 001") == ""
}

test "so does the first, after a load or a resume" {
  var cartridge = new_on("010", set())
  match each(0..3) {
    0 => cartridge.load(memory("010"))
    1 => expect cartridge.resume(memory("010"), cartridge.bookmark()) == :resumed
    else => expect cartridge.resume(memory("010"), []) == :history_lost
  }

  expect play(edit cartridge, "011 001") == ""
}

test "a change of set only keeps the opening of a kept challenge that's retroactive in both sets" {
  (before, after) = each(
    (set()[2], retroactive(guarded())),
    (Challenge { ..retroactive(guarded()), goal: is_set(0) }, retroactive(guarded())),
    (guarded(), retroactive(guarded())),
    (retroactive(guarded()), guarded()),
  )
  var cartridge = new_on("010", [before])
  _ = cartridge.revise(memory("010"), [after])
  expect play(edit cartridge, "011 001") == ""
}

// This doesn't use the model.
test "whatever a goal does on the title screen, it's earned if the first frame after meets it" (
  seed: u32,
) {
  var dice = Dice.new(seed), now = List.filled(memory_size, u8(0))
  challenges = List.filled_by(10, index => {
    retroactive(Challenge { ..guarded(), title: "{index}", goal: dice.condition(2) })
  })

  var goals = challenges.map(each => Checker { condition: each.goal }), history = List<List<u8>>()
  var cartridge = Cartridge.new(now, challenges)
  for frame in 0..=dice.below(6) {
    for _ in 0..3 { dice.play(edit now) }
    now[1] = 1
    history.push(now)
    if frame == 0 { cartridge.restart(now) } else { expect cartridge.frame(now) == [] }
    if dice.one_in(4) { _ = cartridge.revise(now, challenges) }
    expect cartridge.statuses.all(status => status == :armed)
    for edit goal in goals {
      _ = goal.check(history)
      goal.counts.clear()
    }
  }

  dice.play(edit now)
  now[1] = 0
  history.push(now)
  _ = cartridge.frame(now)
  for index, edit goal in goals {
    expect (cartridge.statuses[index] == :awarded) == goal.check(history)
  }
}
