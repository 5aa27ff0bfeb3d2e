// Bookmarks that earlier builds of this package wrote still have to work.
import ../condition { all_of, always, any_of, at_no_time, bits, byte, flag }
import ../trophy { Cartridge, Challenge, Progress, Run, Split }
import ./helpers/earlier
import ./helpers/model { Model }
import ./helpers/story { dash, dash_once, dash_twice, memory, play, switched_on, three }

// Between them, these have every kind of node.
fn challenges() -> List<Challenge> {
  (coins, speed) = (byte(0, :decimal), bits(1, 2, 5, :signed))
  goals = [
    coins.increased().times(20),
    flag(1, 0).in_a_row(300),
    coins.plus(speed.scaled(-3)).previous().previous().equals(7).once(),
    all_of([flag(1, 1).begins(), always().times(40).negated(), byte(2, :ones).at_least(2)]),
    all_of([speed.changed().ends(), at_no_time()]),
    all_of([coins.change().equals(3), coins.equals(18)]),
    coins.at_least(18).begins(),
    speed.exceeds(coins).times(70_000),
  ]

  List.filled_by(2 * goals.size, index => Challenge {
    title: "Old",
    goal: goals[index / 2],
    pause_if: if index % 3 == 0 { flag(2, 2) } else { at_no_time() },
    reset_if: if index % 2 == 0 { any_of([flag(2, 7), always().times(7)]) } else { flag(2, 7) },
  })
}

fn runs() -> List<Run> {
  splits = [2, 9].map(frames => Split { title: "Old", reached_if: flag(1, 0).times(frames) })
  [Run { title: "Old", start_if: flag(0, 0), splits, pause_if: flag(2, 2) }]
}

fn memory_on(frame: Int) -> List<u8> {
  [u8(3 * frame), u8.wrap(frame * frame * 5 / 3), u8(5 * frame)]
}

test "a bookmark in each format that has no label is resumed" {
  var model = Model.new(memory_on(0), challenges(), runs())
  var cartridge = Cartridge.new(memory_on(0), challenges(), runs())
  for frame in 1..=8 { _ = model.frame(memory_on(frame)) }
  for index, status in model.statuses() {
    if status == :awarded { cartridge.mark_awarded(index) }
  }

  model.resume(copy model)
  bookmark = each(earlier.every_node).bytes()
  expect cartridge.resume(memory_on(9), bookmark) == :history_lost
  expect cartridge.resume(memory_on(8), bookmark) == :resumed
  for frame in 9..50 {
    expect cartridge.statuses == model.statuses() and cartridge.timers == model.timers()
    for index in 0..challenges().size { expect cartridge.progress(index) == model.progress(index) }
    expect cartridge.frame(memory_on(frame)) == model.frame(memory_on(frame))
  }
}

test "a damaged bookmark from the first version isn't used" {
  var cartridge = Cartridge.new(memory_on(0), challenges(), runs())
  first = earlier.every_node.first_where(sample => sample.format == :first) else panic("it has one")
  bookmark = first.bytes()
  for at in 0..bookmark.size {
    var damaged = copy bookmark
    damaged[at] ^= 1
    expect cartridge.resume(memory_on(8), damaged) == :history_lost
  }
}

test "an earlier version's bookmark keeps the rest of a load's wait" {
  goal = byte(0).previous().previous().previous().equals(1)
  var cartridge = Cartridge.new([0], [Challenge { title: "Late", goal }])
  expect cartridge.resume([0], earlier.while_waiting.bytes()) == :resumed
  expect cartridge.frame([0]) == [] and cartridge.statuses == [:waiting]
  expect cartridge.frame([0]) == [] and cartridge.statuses == [:armed]
}

test "an earlier version's bookmark keeps a start's count" {
  var cartridge = switched_on([], [dash_twice()])
  expect cartridge.resume(memory("100"), each(earlier.after_one_count).bytes()) == :resumed
  expect play(edit cartridge, "100") == "start 0 on 1"
}

test "an earlier version's bookmark doesn't keep a start's count that it held during a reset" {
  var cartridge = switched_on([], [dash_twice()])
  expect cartridge.resume(memory("110"), each(earlier.during_a_reset).bytes()) == :resumed
  expect play(edit cartridge, "100 100") == "start 0 on 2"
}

test "a bookmark that was kept while the run was locked still locks it" {
  var cartridge = switched_on([], [dash_once()])
  expect cartridge.resume(memory("000"), earlier.while_locked.bytes()) == :resumed
  expect play(edit cartridge, "100 010 100") == "start 0 on 3"
}

test "an earlier version's bookmark doesn't taint a run whose start has no count" {
  var cartridge = switched_on([], [dash()])
  cartridge.load(memory("000"))
  saved = earlier.just_loaded.bytes()
  expect cartridge.resume(memory("000"), saved) == :resumed
  expect play(edit cartridge, "100 101") == "start 0 on 1, finish 0 in 1 on 2"
}

test "a bookmark with no label only fits the conditions that made it" {
  saved = earlier.while_under_way.bytes()
  var same = switched_on([three()], [dash()])
  var other = switched_on([story.flag(), three()], [dash()])
  expect same.resume(memory("100"), saved) == :resumed
  expect same.progress(0) == Progress { done: 2, total: 3 }
  expect other.resume(memory("100"), saved) == :history_lost
}

test "today's version writes the same bytes as those that came before it in the labeled format" {
  var counting = switched_on([three()]), racing = switched_on([], [dash()])
  _ = (play(edit counting, "100 100"), play(edit racing, "100 100 101"))
  expect counting.bookmark() == earlier.after_two_counts.bytes()
  expect racing.bookmark() == earlier.after_a_win.bytes()
}
