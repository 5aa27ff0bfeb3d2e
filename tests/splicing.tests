// Times that a loaded state had a part in.
import ../coin_hop { autopilot, is_in }
import ../condition { all_of }
import ../console { Machine, start_button }
import ../trophy { Cartridge, Event, Run, Split, SplitTime, Timer }
import ./helpers/earlier
import ./helpers/story { dash, is_set, memory, play, switched_on, three }

const unspliced = "start 0 on 1, finish 0 in 1 on 2"
const spliced = "start 0 on 1, finish 0 in 1 spliced on 2"

fn after_load(digits: Str) -> Cartridge {
  var cartridge = switched_on([], [dash()])
  cartridge.load(memory(digits))
  cartridge
}

fn autoplay(edit machine: Machine, edit cartridge: Cartridge, frames: Int) -> List<Event> {
  rom = coin_hop.rom()
  var events = List<Event>()
  for _ in 0..frames {
    machine.play_frame(rom, autopilot(machine))
    events.append(cartridge.frame(machine.memory))
  }

  events
}

fn finish(frames: Size, is_spliced: Bool) -> Event {
  :finished(SplitTime { run: 0, split: 0, frames, is_spliced })
}

test "a paused state near the end of Coin Hop doesn't give a record" {
  run = Run {
    title: "Any%",
    start_if: is_in(:playing),
    splits: [Split { title: "Won", reached_if: is_in(:won) }],
    pause_if: is_in(:paused),
    reset_if: is_in(:title),
  }

  var machine = Machine.new()
  var honest = Cartridge.new(machine.memory, [], [run])
  var other = Cartridge.new(machine.memory, [], [run])
  expect autoplay(edit machine, edit honest, 850) == [:started(0)]
  machine.play_frame(coin_hop.rom(), start_button)
  expect honest.frame(machine.memory) == []

  var paused = copy machine
  other.load(paused.memory)
  expect autoplay(edit machine, edit honest, 53) == [finish(901, false)]
  expect autoplay(edit paused, edit other, 53) == [:started(0), finish(51, true)]
}

test "after a load, each start is spliced until a reset" {
  var cartridge = after_load("000")
  expect play(edit cartridge, "100 101") == spliced
  expect play(edit cartridge, "000") == "" and play(edit cartridge, "100 101") == spliced
  expect play(edit cartridge, "010") == "" and play(edit cartridge, "100 101") == unspliced
}

test "the loaded state can meet that reset, and a restart does as well" {
  var on_title = after_load("010"), restarted = after_load("000")
  restarted.restart(memory("000"))
  expect play(edit on_title, "100 101") == unspliced
    and play(edit restarted, "100 101") == unspliced
}

test "a beginning in a reset is known to be false after a load, if its condition is false" {
  (loaded, due) = each(("010", unspliced), ("011", spliced))
  reset_if = all_of([is_set(1), is_set(2).begins().negated()])
  var cartridge = switched_on([], [Run { ..dash(), reset_if }])
  cartridge.load(memory(loaded))
  expect play(edit cartridge, "100 101") == due
}

test "a bookmark says whether starts are spliced, to its own set or another" {
  var maker = switched_on([], [dash()])
  before = maker.bookmark()
  maker.load(memory("000"))
  var cartridge = switched_on(if each(false, true) { [three()] } else { [] }, [dash()])
  for (saved, due) in [(before, unspliced), (maker.bookmark(), spliced), (before, unspliced)] {
    expect cartridge.resume(memory("000"), saved) != :history_lost
    expect play(edit cartridge, "100 101") == due
  }
}

test "a run that a change of set adds is spliced too" {
  var cartridge = switched_on([])
  _ = cartridge.revise(memory("000"), [], [dash()])
  expect play(edit cartridge, "100 101") == spliced
}

test "a friend's finished time is spliced, though a change of set leaves it theirs" {
  var friend = switched_on([], [dash()])
  expect play(edit friend, "100 100 101") == "start 0 on 1, finish 0 in 2 on 3"
  _ = friend.revise(memory("101"), [], [dash()])
  won = Timer { phase: :finished, frames: 2, splits: [2] }
  expect friend.timers == [won]

  var mine = switched_on(if each(false, true) { [three()] } else { [] }, [dash()])
  saved = each(friend.bookmark(), earlier.after_a_win.bytes())
  expect mine.resume(memory("101"), saved) != :history_lost
  expect mine.timers == [Timer { ..won, is_spliced: true }]
  expect play(edit mine, "000") == "" and play(edit mine, "100 101") == unspliced
}

test "so is my own abandoned time, but not a timer that shows none" {
  (frames, due) = each(
    ("100 100 010", Timer { frames: 1, is_spliced: true }),
    ("100 010", Timer {}),
    ("010", Timer {}),
  )
  var cartridge = switched_on([], [dash()])
  _ = play(edit cartridge, frames)
  expect cartridge.resume(memory("010"), cartridge.bookmark()) == :resumed
  expect cartridge.timers == [due]
}
