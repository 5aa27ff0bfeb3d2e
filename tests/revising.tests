// Changing the set during play.
import random
import ../condition { all_of, byte }
import ../trophy { Challenge, Progress, Revision, Run, Split, Timer }
import ./helpers/story { under_way, clean, dash, flag, is_set, memory, play, switched_on, three }

test "what's kept goes on at its new position, and its old bookmarks still work" {
  var cartridge = under_way()
  saved = cartridge.bookmark()
  expect cartridge.revise(memory("100"), [clean(), three()], [dash()])
    == Revision { challenges: [:new, :kept(0)], runs: [:kept(0)] }
  expect play(edit cartridge, "101") == "award 1 on 1, finish 0 in 2 on 1"
  expect cartridge.resume(memory("100"), saved) == :partly_resumed
  expect cartridge.statuses[1] == :awarded
  expect cartridge.timers == [Timer { phase: :running, frames: 1, is_spliced: true }]
}

test "what's mended starts as after a load" {
  var cartridge = under_way()
  two = Challenge { ..three(), goal: is_set(0).times(2) }
  longer = Run { ..dash(), splits: [Split { title: "End", reached_if: byte(2).equals(2) }] }
  expect cartridge.revise(memory("100"), [two], [longer])
    == Revision { challenges: [:mended(0)], runs: [:mended(0)] }
  expect cartridge.statuses == [:locked] and cartridge.timers == [Timer {}]
  expect cartridge.progress(0) == Progress { done: 0, total: 2 }
  expect play(edit cartridge, "100 010 100 100") == "start 0 on 3, award 0 on 4"
}

test "a mended run whose start has a count is locked" {
  var cartridge = under_way()
  _ = cartridge.revise(memory("100"), [], [Run { ..dash(), start_if: is_set(0).once() }])
  expect play(edit cartridge, "000 100 010 100") == "start 0 on 4"
}

test "an award that a pause is holding back survives, but a new goal that's met has to wait" {
  held = Challenge { ..flag(), title: "Held", pause_if: is_set(0) }
  var cartridge = switched_on([held])
  expect play(edit cartridge, "101") == ""
  _ = cartridge.revise(memory("101"), [flag(), held])
  expect cartridge.statuses == [:waiting, :armed]
  expect play(edit cartridge, "001") == "award 1 on 1"
  expect play(edit cartridge, "000 001") == "award 0 on 2"
}

test "a set that can't be compiled changes nothing" {
  var cartridge = under_way()
  outside = Challenge { title: "Outside", goal: is_set(3) }
  expect cartridge.revise(memory("100"), [three(), outside], [dash()]) fails :outside_memory(_, _)
  expect play(edit cartridge, "100") == "award 0 on 1"
}

test "if a field that both sets read has changed, only the awards carry over" {
  var cartridge = under_way()
  expect cartridge.revise(memory("000"), [three()], [dash()])
    == Revision { challenges: [:kept(0)], runs: [:kept(0)] }
  expect cartridge.statuses == [:locked] and cartridge.timers == [Timer {}]
  expect play(edit cartridge, "010 100 100 100") == "start 0 on 2, award 0 on 4"
  _ = cartridge.revise(memory("000"), [clean(), three()])
  expect cartridge.statuses == [:locked, :awarded]
}

test "a field that only one of the sets reads may change" {
  var cartridge = under_way()
  _ = cartridge.revise(memory("107"), [three()])
  _ = cartridge.revise(memory("101"), [three(), flag()])
  expect play(edit cartridge, "101") == "award 0 on 1"
}

test "a new challenge waits by itself, and a later change neither ends nor extends its wait" {
  late = byte(0).previous().previous().equals(1)
  first = Challenge { title: "First", goal: late }
  second = Challenge { title: "Second", goal: all_of([late]) }
  var cartridge = switched_on([first])
  _ = cartridge.revise(memory("000"), [first, second])
  expect play(edit cartridge, "000") == "" and cartridge.statuses == [:armed, :waiting]
  _ = cartridge.revise(memory("000"), [Challenge { ..first, title: "Third" }, second, first])
  expect cartridge.resume(memory("000"), cartridge.bookmark()) == :resumed
  expect cartridge.statuses == [:waiting, :waiting, :armed]
  expect play(edit cartridge, "000") == "" and cartridge.statuses == [:waiting, :armed, :armed]
  expect play(edit cartridge, "000") == "" and cartridge.statuses == [:armed, :armed, :armed]
}

test "runs with the same conditions each keep their own counts, lock and timer" {
  first = Run { ..dash(), start_if: is_set(0).times(2) }
  second = Run { ..first, title: "Second" }
  var cartridge = switched_on([], [first])
  expect play(edit cartridge, "100") == ""
  _ = cartridge.revise(memory("100"), [], [first, second])
  saved = cartridge.bookmark()
  expect cartridge.revise(memory("100"), [], [second, first]).runs == [:kept(1), :kept(0)]
  if each(false, true) { expect cartridge.resume(memory("100"), saved) == :resumed }
  expect play(edit cartridge, "100 100 001") == "start 1 on 1, finish 1 in 2 on 3"
  expect play(edit cartridge, "010 100 100") == "start 0 on 3, start 1 on 3"
}

test "a mended challenge keeps its award, and a removed one gets it back" {
  var cartridge = switched_on([flag()])
  expect play(edit cartridge, "001") == "award 0 on 1"
  mended = Challenge { ..flag(), goal: byte(2).equals(2) }
  expect cartridge.revise(memory("001"), [mended]).challenges == [:mended(0)]
  expect cartridge.statuses == [:awarded]
  _ = cartridge.revise(memory("001"), [])
  expect cartridge.revise(memory("001"), [three(), flag()]).challenges == [:new, :new]
  expect cartridge.statuses == [:locked, :awarded] and play(edit cartridge, "000 001") == ""
}

test "a removed award outlasts restarts and other sets, and goes to just its closest match" {
  renamed = Challenge { ..flag(), title: "Pole" }
  namesake = Challenge { ..flag(), goal: byte(2).equals(2) }
  var cartridge = switched_on([flag()])
  cartridge.mark_awarded(0)
  _ = cartridge.revise(memory("000"), [three()])
  cartridge.restart(memory("000"))
  _ = cartridge.revise(memory("100"), [clean()])
  _ = cartridge.revise(memory("100"), [renamed, namesake])
  expect cartridge.statuses == [:armed, :awarded]
  _ = cartridge.revise(memory("100"), [renamed, namesake, Challenge { ..flag(), title: "Mast" }])
  expect cartridge.statuses == [:armed, :awarded, :armed]
}

test "a removed award doesn't go to a challenge that was there all along" {
  twin = Challenge { ..flag(), title: "Twin" }
  var cartridge = switched_on([flag(), twin])
  cartridge.mark_awarded(0)
  for _ in 0..2 { _ = cartridge.revise(memory("000"), [twin]) }
  expect cartridge.statuses == [:armed]
  _ = cartridge.revise(memory("000"), [twin, flag()])
  expect cartridge.statuses == [:armed, :awarded]
}

test "a removed award doesn't go to a challenge that's renamed or mended into a copy" {
  other = each(Challenge { ..flag(), title: "Twin" }, Challenge { ..flag(), goal: is_set(0) })
  var cartridge = switched_on([flag(), other])
  cartridge.mark_awarded(0)
  for left in [other, flag()] { _ = cartridge.revise(memory("000"), [left]) }
  expect play(edit cartridge, "001") == "award 0 on 1"
}

test "however titles and goals are shuffled, each award that was won can be held again" (
  seed: u32,
) {
  var rng = random.new(seed), cartridge = switched_on([]), now = memory("000"), won = 0
  kinds = List.filled_by(16, i => Challenge { title: "{i / 4}", goal: byte(0).equals(i % 4) })
  for _ in 0..20 {
    _ = cartridge.revise(now, List.filled_by(rng.below(5), _ => kinds[rng.below(kinds.size)]))
    expect cartridge.frame(now) == []
    now[0] = u8(rng.below(4))
    won += cartridge.frame(now).size
  }

  _ = cartridge.revise(now, kinds.flat_map(kind => List.filled(won + 4, kind)))
  expect cartridge.statuses.count(status => status == :awarded) == won
}

fn tiers(bronze: Int, silver: Int) -> List<Challenge> {
  [
    Challenge { title: "Bronze", goal: byte(0).at_least(bronze) },
    Challenge { title: "Silver", goal: byte(0).at_least(silver) },
  ]
}

test "when tiers are made easier or harder, Bronze keeps its award" {
  (first, then) = each((4, 2), (2, 4))
  var cartridge = switched_on(tiers(first, 2 * first))
  expect play(edit cartridge, "{first}00 000") == "award 0 on 1"
  expect cartridge.revise(memory("000"), tiers(then, 2 * then)).challenges
    == [:mended(0), :mended(1)]
  expect cartridge.statuses == [:awarded, :armed]
  expect play(edit cartridge, "{then}00 {2 * then}00") == "award 1 on 2"
}

test "Bronze keeps its award even if the tiers are removed before they're made easier" {
  var cartridge = switched_on(tiers(4, 8))
  expect play(edit cartridge, "400 000") == "award 0 on 1"
  for set in [[], tiers(2, 4)] { _ = cartridge.revise(memory("000"), set) }
  expect cartridge.statuses == [:awarded, :armed]
}

test "runs and bookmarks are paired by their titles before their conditions" {
  slow = Run { ..dash(), title: "Slow", pause_if: is_set(2) }
  traded = [Run { ..slow, title: "Dash" }, Run { ..dash(), title: "Slow" }]
  var cartridge = switched_on([], [dash(), slow])
  saved = cartridge.bookmark()
  expect cartridge.revise(memory("000"), [], traded).runs == [:mended(0), :mended(1)]
  expect cartridge.resume(memory("000"), saved) == :history_lost
}

test "a title that's in my set once, before and after a change, is awarded just if it was" (
  seed: u32,
) {
  var rng = random.new(seed), cartridge = switched_on([]), before = List<Challenge>()
  for _ in 0..20 {
    after = List.filled_by(rng.below(5), _ => Challenge {
      title: "{rng.below(5)}",
      goal: byte(0).equals(rng.below(4)),
    })

    statuses = copy cartridge.statuses
    _ = cartridge.revise([u8(rng.below(4)), 0, 0], after)
    for index, now in after {
      if [before[..], after[..]].all(set => set.count(each => each.title == now.title) == 1) {
        position = before.find_where(each => each.title == now.title) else panic("it's there once")
        expect (cartridge.statuses[index] == :awarded) == (statuses[position] == :awarded)
      }
    }

    _ = cartridge.frame([u8(rng.below(4)), 0, 0])
    before = after
  }
}
