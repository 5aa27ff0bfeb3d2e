// Bookmarks that are resumed by another set than the one that made them.
import ../condition { always }
import ../trophy { Cartridge, Challenge, Progress }
import ./helpers/story { under_way, clean, dash, flag, is_set, memory, play, switched_on, three }

test "another set's bookmark brings back the kept challenges, and the others start as after a load" {
  var cartridge = switched_on([flag(), clean(), three()])
  expect cartridge.resume(memory("100"), under_way().bookmark()) == :partly_resumed
  expect cartridge.statuses == [:armed, :locked, :armed]
  expect cartridge.progress(2) == Progress { done: 2, total: 3 }
  expect play(edit cartridge, "101") == "award 0 on 1, award 2 on 1"
  expect play(edit cartridge, "010 001") == "award 1 on 2"
}

test "a bookmark is fully resumed by a set that has renamed a challenge" {
  var cartridge = switched_on([Challenge { ..three(), title: "Thrice" }], [dash()])
  expect cartridge.resume(memory("100"), under_way().bookmark()) == :resumed
  expect play(edit cartridge, "101") == "award 0 on 1, finish 0 in 2 spliced on 1"
}

test "a smaller set fully resumes a bookmark, unless a field that both read has another value" {
  var cartridge = switched_on([three()]), empty = switched_on([])
  saved = under_way().bookmark()
  expect cartridge.resume(memory("100"), saved) == :resumed
  expect cartridge.resume(memory("107"), saved) == :resumed
  expect cartridge.resume(memory("000"), saved) == :history_lost and cartridge.statuses == [:locked]
  expect empty.resume(memory("000"), saved) == :resumed
}

test "another set's history is lost if nothing is kept" {
  var cartridge = switched_on([each(clean(), Challenge { ..three(), goal: is_set(0).times(4) })])
  expect cartridge.resume(memory("100"), under_way().bookmark()) == :history_lost
  expect cartridge.statuses == [:locked]
}

test "another set's history is lost if its bookmark is damaged anywhere" {
  var cartridge = switched_on([flag(), three()])
  saved = under_way().bookmark()
  expect cartridge.resume(memory("100"), saved + [0]) == :history_lost
  for at in 0..saved.size {
    var damaged = copy saved
    damaged[at] ^= 1
    expect cartridge.resume(memory("100"), damaged) == :history_lost
    expect cartridge.resume(memory("100"), saved[..at]) == :history_lost
    expect cartridge.statuses == [:armed, :locked]
  }
}

test "only the same conditions can resume a bookmark in another size of memory" {
  var same = Cartridge.new(memory("0000"), [three()], [dash()])
  var other = Cartridge.new(memory("0000"), [three()])
  expect same.resume(memory("1000"), under_way().bookmark()) == :resumed
  expect other.resume(memory("1000"), under_way().bookmark()) == :history_lost
}

test "a count that needs more than two bytes comes over from another set" {
  patient = Challenge { title: "Patient", goal: always().times(66_002) }
  var first = switched_on([patient]), second = switched_on([three(), patient])
  for _ in 0..66_000 { _ = first.frame([0, 0, 0]) }
  expect second.resume(memory("000"), first.bookmark()) == :partly_resumed
  expect play(edit second, "000 000") == "award 1 on 2"
}

test "a friend's award locks the kept challenge, and isn't passed on" {
  var friend = under_way(), mine = switched_on([flag(), three()])
  expect play(edit friend, "100") == "award 0 on 1"
  expect mine.resume(memory("100"), friend.bookmark()) == :partly_resumed
  expect mine.statuses == [:armed, :locked]
}
