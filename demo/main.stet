// Plays Coin Hop with a cartridge attached, changes its set on the way, and then tries to cheat
// with a saved state.
import trophy { Cartridge, Challenge, Event, Run, Split }
import trophy/coin_hop { autopilot, coins, is_in, is_jumping, level, lives, y }
import trophy/condition { all_of, always, any_of }
import trophy/console { Machine }

fn challenges() -> List<Challenge> {
  [
    Challenge {
      title: "Cross level 1 without jumping",
      goal: all_of([level().equals(1).begins(), is_jumping().once().negated()]),
      reset_if: is_in(:title),
    },
    Challenge {
      title: "Take 10 coins in the first 4 seconds",
      goal: all_of([coins().at_least(10), always().times(240).negated()]),
      pause_if: is_in(:paused),
      reset_if: is_in(:title),
    },
    Challenge {
      title: "Touch the clouds 4 times in one life",
      goal: y().at_most(2).begins().times(4),
      reset_if: any_of([is_in(:title), lives().decreased()]),
    },
    Challenge { title: "Hold 25 coins", goal: coins().at_least(25) },
    Challenge { title: "Hold all 35 coins", goal: coins().at_least(35) },
  ]
}

// The fans add two challenges, rename one, mend one and remove one.
fn second_edition() -> List<Challenge> {
  [no_jumping, _, clouds, some_coins, all_coins] = challenges() else panic("there are five")
  [
    Challenge { title: "Win the game", goal: is_in(:won) },
    Challenge {
      title: "Win without losing a life",
      goal: all_of([is_in(:won), lives().decreased().once().negated()]),
      reset_if: is_in(:title),
    },
    no_jumping,
    Challenge { ..clouds, title: "Head in the clouds" },
    Challenge { ..some_coins, reset_if: is_in(:title) },
    all_coins,
  ]
}

fn any_percent() -> Run {
  Run {
    title: "Any%",
    start_if: is_in(:title).ends(),
    splits: [
      Split { title: "Meadow", reached_if: level().equals(1) },
      Split { title: "Terraces", reached_if: level().equals(2) },
      Split { title: "Spike Field", reached_if: is_in(:won) },
    ],
    pause_if: is_in(:paused),
    reset_if: is_in(:title),
  }
}

fn seconds(frames: Int) -> Text { "{(F64(frames) / 60.0).to_fixed(2)} s" }

fn describe(event: Event, set: [Challenge]) -> Text {
  match event {
    :awarded(index) => "*** Trophy: {set[index].title}"
    :started(_) => "The timer starts."
    :split(time) => "{any_percent().splits[time.split].title}: {seconds(time.frames)}"
    :finished(time) =>
      "Finished in {seconds(time.frames)}{if time.is_spliced { ", with a load" } else { "" }}"
    :abandoned(_) => "The run is abandoned."
  }
}

// Lets the autopilot play, and shows the screen at each award.
fn play(edit machine: Machine, edit cartridge: Cartridge, set: [Challenge], frames: Int) {
  rom = coin_hop.rom()
  for _ in 0..frames {
    machine.play_frame(rom, autopilot(machine))
    for event in cartridge.frame(machine.memory) {
      if event is :awarded(_) { Console.print("\n{machine.screen()}") }
      Console.print(describe(event, set))
      if event is :finished(_) { return }
    }
  }
}

fn print_progress(cartridge: Cartridge, set: [Challenge]) {
  Console.print("")
  for index, challenge in set {
    progress = cartridge.progress(index)
    filled = progress.done * 20 / progress.total
    bar =
      "[{"#".repeat(filled).pad_end(20, '.')}] {"{progress.done}/{progress.total}".pad_start(5)}"
    Console.print("{bar}  {cartridge.statuses[index].name.pad_end(7)}  {challenge.title}")
  }
}

fn main() {
  var machine = Machine.new()
  var cartridge = Cartridge.new(machine.memory, challenges(), [any_percent()])
  machine.play_frame(coin_hop.rom(), 0)
  _ = cartridge.frame(machine.memory)
  play(edit machine, edit cartridge, challenges(), 700)

  // A saved state is the console's own, and the cartridge's bookmark.
  (saved_machine, bookmark) = (copy machine, cartridge.bookmark())

  Console.print("\nA second edition of the set arrives during level 3.")
  set = second_edition()
  revision = cartridge.revise(machine.memory, set, [any_percent()])
  for index, origin in revision.challenges {
    Console.print("{"{origin}".pad_end(9)}  {set[index].title}")
  }

  play(edit machine, edit cartridge, set, 700)
  print_progress(cartridge, set)

  Console.print(
    "\nA friend with the second edition loads a state that the first one saved, and plays on."
  )
  var friend = Cartridge.new(Machine.new().memory, set, [any_percent()])
  machine = copy saved_machine
  if friend.resume(machine.memory, bookmark) != :resumed {
    Console.print(
      "The bookmark doesn't cover every challenge, so some are locked until a new game."
    )
  }

  play(edit machine, edit friend, set, 700)
  print_progress(friend, set)
}
