// Plays Coin Hop with a cartridge attached, and then tries to cheat with a saved state.
import trophy { Cartridge, Challenge, Event, Run, Split }
import trophy/coin_hop { autopilot, coins, is_in, is_jumping, level, lives, y }
import trophy/condition { all_of, always, any_of }
import trophy/console { Machine }

fn challenges() -> List<Challenge> {
  [
    Challenge {
      title: "Cross level 1 without jumping",
      goal: all_of([level().equals(1).begins(), is_jumping().once().negated()]),
      reset_if: is_in(:title),
    },
    Challenge {
      title: "Take 10 coins in the first 4 seconds",
      goal: all_of([coins().at_least(10), always().times(240).negated()]),
      pause_if: is_in(:paused),
      reset_if: is_in(:title),
    },
    Challenge {
      title: "Touch the clouds 4 times in one life",
      goal: y().at_most(2).begins().times(4),
      reset_if: any_of([is_in(:title), lives().decreased()]),
    },
    Challenge { title: "Hold 25 coins", goal: coins().at_least(25) },
    Challenge { title: "Hold all 35 coins", goal: coins().at_least(35) },
  ]
}

fn any_percent() -> Run {
  Run {
    title: "Any%",
    start_if: is_in(:title).ends(),
    splits: [
      Split { title: "Meadow", reached_if: level().equals(1) },
      Split { title: "Terraces", reached_if: level().equals(2) },
      Split { title: "Spike Field", reached_if: is_in(:won) },
    ],
    pause_if: is_in(:paused),
    reset_if: is_in(:title),
  }
}

fn seconds(frames: Int) -> Text { "{(F64(frames) / 60.0).to_fixed(2)} s" }

fn describe(event: Event) -> Text {
  match event {
    :awarded(index) => "*** Trophy: {challenges()[index].title}"
    :started(_) => "The timer starts."
    :split(time) => "{any_percent().splits[time.split].title}: {seconds(time.frames)}"
    :finished(time) =>
      "Finished in {seconds(time.frames)}{if time.is_spliced { ", with a load" } else { "" }}"
    :abandoned(_) => "The run is abandoned."
  }
}

// Lets the autopilot play, and shows the screen at each award.
fn play(edit machine: Machine, edit cartridge: Cartridge, frames: Int) {
  rom = coin_hop.rom()
  for _ in 0..frames {
    machine.play_frame(rom, autopilot(machine))
    for event in cartridge.frame(machine.memory) {
      if event is :awarded(_) { Console.print("\n{machine.screen()}") }
      Console.print(describe(event))
      if event is :finished(_) { return }
    }
  }
}

fn print_progress(cartridge: Cartridge) {
  Console.print("")
  for index, challenge in challenges() {
    progress = cartridge.progress(index)
    filled = progress.done * 20 / progress.total
    bar =
      "[{"#".repeat(filled).pad_end(20, '.')}] {"{progress.done}/{progress.total}".pad_start(5)}"
    Console.print("{bar}  {cartridge.statuses[index].name.pad_end(7)}  {challenge.title}")
  }
}

fn main() {
  var machine = Machine.new()
  var cartridge = Cartridge.new(machine.memory, challenges(), [any_percent()])
  machine.play_frame(coin_hop.rom(), 0)
  _ = cartridge.frame(machine.memory)
  play(edit machine, edit cartridge, 700)

  // A saved state is the console's own, and the cartridge's bookmark.
  (saved_machine, bookmark) = (copy machine, cartridge.bookmark())
  play(edit machine, edit cartridge, 700)
  print_progress(cartridge)

  Console.print("\nA friend with a new cartridge loads a state from level 3, and plays on.")
  var friend = Cartridge.new(Machine.new().memory, challenges(), [any_percent()])
  machine = copy saved_machine
  if friend.resume(machine.memory, bookmark) == :history_lost {
    Console.print("The bookmark didn't fit, so some challenges are locked until a new game.")
  }

  play(edit machine, edit friend, 700)
  print_progress(friend)
}
