// Challenges that reward what a player has already done, at switch-on and after it.
import ../trophy { Cartridge, Challenge, Progress }
import ./helpers/dice { Dice, memory_size }
import ./helpers/earlier
import ./helpers/plain { Checker }
import ./helpers/story {
  challenge_story, clean, flag, guarded, held, is_set, memory, new_on, play, retroactive,
  switched_on, three,
}

test "a goal that's met from the start is earned just once, and only if it's retroactive" {
  var cartridge = new_on("001", [flag(), retroactive(flag())])
  expect cartridge.statuses == [:waiting, :armed]
  expect play(edit cartridge, "001") == "award 1 on 1"
  expect play(edit cartridge, "000 001") == "award 0 on 2"
  cartridge.restart(memory("001"))
  expect play(edit cartridge, "001") == ""
}

test "a restart arms a retroactive challenge, unless it has an award from an earlier session" {
  var cartridge = switched_on([retroactive(flag())])
  expect play(edit cartridge, "000") == ""
  cartridge.restart(memory("001"))
  expect cartridge.statuses == [:armed]
  was_awarded = each(false, true)
  if was_awarded { cartridge.mark_awarded(0) }
  expect play(edit cartridge, "001") == if was_awarded { "" } else { "award 0 on 1" }
}

test "a retroactive award needs a frame that meets the goal" {
  expect challenge_story(retroactive(flag()), "001", "000 001") == "award 0 on 2"
}

test "a pause holds a retroactive award back" {
  expect challenge_story(retroactive(held()), "101", "101 101 001") == "award 0 on 3"
}

test "a reset that holds at switch-on only holds a retroactive award back" {
  var cartridge = new_on("011", [guarded(), retroactive(guarded())])
  expect play(edit cartridge, "011 011 001") == "award 1 on 3"
  expect cartridge.statuses == [:waiting, :awarded]
}

test "a reset that comes on the first frame only holds a retroactive award back" {
  expect challenge_story(retroactive(guarded()), "001", "011 001") == "award 0 on 2"
}

test "a count can spoil a retroactive goal, until a reset" {
  expect challenge_story(retroactive(clean()), "001", "001") == "award 0 on 1"
  expect challenge_story(retroactive(clean()), "001", "101 001 010 001") == "award 0 on 4"
}

test "nothing begins or is counted as the console is switched on" {
  edge = Challenge { title: "Edge", goal: is_set(2).begins() }
  expect challenge_story(retroactive(edge), "001", "001 000 001") == "award 0 on 3"
  var cartridge = new_on("100", [retroactive(three())])
  expect cartridge.progress(0) == Progress { done: 0, total: 3 }
  expect play(edit cartridge, "100 100 100") == "award 0 on 3"
}

test "a reset beats a retroactive goal that becomes met on the same frame" {
  expect challenge_story(retroactive(guarded()), "000", "011 001 001 000 001") == "award 0 on 5"
  expect challenge_story(retroactive(guarded()), "011", "000 011 001 000 001") == "award 0 on 5"
}

test "a reset doesn't beat a retroactive goal that a pause was already holding back" {
  both = retroactive(Challenge { ..held(), reset_if: is_set(1) })
  expect challenge_story(both, "000", "101 111 011 001") == "award 0 on 4"
  expect challenge_story(both, "000", "111 101 001") == ""
}

// In the next few, the game switches on during the reset, as at a title screen.
fn title_screen_set() -> List<Challenge> {
  seen = Challenge { ..guarded(), title: "Seen", goal: is_set(2).once() }
  [guarded(), retroactive(guarded()), retroactive(seen)]
}

test "a battery that's read on the title screen earns the retroactive challenges" {
  first = each("010", "011")
  var cartridge = new_on(first, title_screen_set())
  match each(0..3) {
    0 => _ = cartridge.revise(memory(first), title_screen_set())
    1 => {
      cartridge.load(memory("000"))
      cartridge.restart(memory(first))
    }
    else => {}
  }

  expect play(edit cartridge, "011 011 001") == "award 1 on 3, award 2 on 3"
  expect cartridge.statuses[0] == :waiting
}

test "a reset that comes after the opening one beats a retroactive success" {
  var cartridge = new_on("010", title_screen_set())
  expect play(edit cartridge, "000 011 001") == ""
}

test "the opening reset beats a retroactive success after a load or a resume" {
  var cartridge = new_on("010", title_screen_set())
  match each(0..3) {
    0 => cartridge.load(memory("010"))
    1 => expect cartridge.resume(memory("010"), cartridge.bookmark()) == :resumed
    else => expect cartridge.resume(memory("010"), []) == :history_lost
  }

  expect play(edit cartridge, "011 001") == ""
}

test "a change of set only keeps the opening of a kept challenge that's retroactive in both sets" {
  (before, after) = each(
    (title_screen_set()[2], retroactive(guarded())),
    (Challenge { ..retroactive(guarded()), goal: is_set(0) }, retroactive(guarded())),
    (guarded(), retroactive(guarded())),
    (retroactive(guarded()), guarded()),
  )
  var cartridge = new_on("010", [before])
  _ = cartridge.revise(memory("010"), [after])
  expect play(edit cartridge, "011 001") == ""
}

// This doesn't use the model.
test "whatever a retroactive goal does on the title screen, it's earned if the next frame meets it" (
  seed: u32,
) {
  var dice = Dice.new(seed), now = List.filled(memory_size, u8(0))
  challenges = List.filled_by(10, index => {
    retroactive(Challenge { ..guarded(), title: "{index}", goal: dice.condition(2) })
  })

  var goals = challenges.map(each => Checker { condition: each.goal }), history = List<List<u8>>()
  var cartridge = Cartridge.new(now, challenges)
  for frame in 0..=dice.below(6) {
    for _ in 0..3 { dice.play(edit now) }
    now[1] = 1
    history.push(now)
    if frame == 0 { cartridge.restart(now) } else { expect cartridge.frame(now) == [] }
    if dice.one_in(4) { _ = cartridge.revise(now, challenges) }
    expect cartridge.statuses.all(status => status == :armed)
    for edit goal in goals {
      _ = goal.check(history)
      goal.counts.clear()
    }
  }

  dice.play(edit now)
  now[1] = 0
  history.push(now)
  _ = cartridge.frame(now)
  for index, edit goal in goals {
    expect (cartridge.statuses[index] == :awarded) == goal.check(history)
  }
}

test "a retroactive goal that a loaded state meets isn't earned until a restart" {
  challenges = [retroactive(guarded())]
  state = each("001", "011")
  var cartridge = new_on(each("000", "001", "011"), challenges)
  match each(0..3) {
    0 => cartridge.load(memory(state))
    1 => expect cartridge.resume(memory(state), new_on(state, challenges).bookmark()) == :resumed
    else => expect cartridge.resume(memory(state), []) == :history_lost
  }

  expect cartridge.statuses == [:waiting] and play(edit cartridge, "001 011 001") == ""
  cartridge.restart(memory("001"))
  expect play(edit cartridge, "001") == "award 0 on 1"
}

test "a load locks a retroactive challenge that has counts" {
  var cartridge = new_on("001", [retroactive(clean())])
  cartridge.load(memory("001"))
  expect play(edit cartridge, "001") == "" and cartridge.statuses == [:locked]
  expect play(edit cartridge, "010 001") == "award 0 on 2"
}

test "a challenge that becomes retroactive is kept, and the same bookmarks fit" {
  var first = switched_on([three()]), second = switched_on([retroactive(three())])
  expect play(edit first, "100 100") == ""
  saved = each(first.bookmark(), earlier.after_two_counts.bytes())
  expect second.resume(memory("100"), saved) == :resumed
  expect first.revise(memory("100"), [retroactive(three())]).challenges == [:kept(0)]
  expect [first.progress(0), second.progress(0)] == [Progress { done: 2, total: 3 }; 2]
  expect play(edit first, "100") == "award 0 on 1" and play(edit second, "100") == "award 0 on 1"
}

test "a change of set keeps a banked goal, even if it's no longer retroactive" {
  (first, frames, due) = each(("001", "001", "award 1 on 1"), ("011", "011 001", "award 1 on 2"))
  var cartridge = new_on(first, [retroactive(guarded())])
  kept = each(retroactive(guarded()), guarded())
  for position in 0..2 {
    expect cartridge.revise(memory(first), [three(), kept]).challenges[1] == :kept(position)
    expect cartridge.statuses[1] == :armed
  }

  expect play(edit cartridge, frames) == due
}

test "a change of set drops a banked goal if a field has changed, which makes it a load" {
  var cartridge = new_on("011", [retroactive(guarded())])
  _ = cartridge.revise(memory("001"), [retroactive(guarded())])
  expect play(edit cartridge, "001") == ""
}

test "a goal that's met as a change of set adds it, mends it or makes it retroactive waits for a restart" {
  mendable = Challenge { ..retroactive(flag()), goal: is_set(0) }
  var cartridge = new_on("001", [each(three(), mendable, flag())])
  _ = cartridge.revise(memory("001"), [retroactive(flag())])
  expect cartridge.statuses == [:waiting] and play(edit cartridge, "001") == ""
  cartridge.restart(memory("001"))
  expect play(edit cartridge, "001") == "award 0 on 1"
}

test "a challenge that's no longer retroactive waits after a restart" {
  var cartridge = new_on("011", [retroactive(guarded())])
  _ = cartridge.revise(memory("011"), [guarded()])
  cartridge.restart(memory("011"))
  expect cartridge.statuses == [:waiting] and play(edit cartridge, "001") == ""
}

test "a change of set doesn't bank a goal that a pause is holding back" {
  both = Challenge { ..held(), reset_if: is_set(1) }
  var cartridge = switched_on([both])
  expect play(edit cartridge, "101") == ""
  _ = cartridge.revise(memory("101"), [each(both, retroactive(both))])
  expect play(edit cartridge, "111 001") == ""
}

// This doesn't use the model.
test "being retroactive changes no bookmark and no other challenge, and only brings awards sooner" (
  seed: u32,
) {
  var dice = Dice.wide(seed), now = List.filled(dice.memory_size, u8(0))
  mixed = dice.challenges(8) + dice.level_challenges(8)
  var cartridge = Cartridge.new(now, mixed)
  var ordinary = Cartridge.new(now, mixed.map(each => Challenge { ..each, is_retroactive: false }))
  expect cartridge.bookmark() == ordinary.bookmark()
  for _ in 0..100 {
    if dice.one_in(5) { dice.change_level(edit now) }
    dice.play(edit now)
    match dice.below(15) {
      0 => _ = (cartridge.restart(now), ordinary.restart(now))
      1 => _ = (cartridge.load(now), ordinary.load(now))
      else => _ = (cartridge.frame(now), ordinary.frame(now))
    }

    for index, status in ordinary.statuses {
      if mixed[index].is_retroactive and status != :awarded { continue }
      expect cartridge.statuses[index] == status
      expect cartridge.progress(index) == ordinary.progress(index)
    }
  }
}
