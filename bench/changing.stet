// Times a change to Coin Hop's 20,000 challenges. It fails if that disturbs the others, or if a
// call is over its budget.
import random
import trophy { Cartridge }
import trophy/coin_hop { autopilot }
import trophy/console { Machine }
import ./hop_fans

// A busy machine can stall any try, so this takes the middle one.
fn time<T, E>(name: Str, work: fn() -> T fails E) -> Duration fails E {
  var times = List<Duration>()
  for _ in 0..11 {
    start = Clock.monotonic()
    _ = work()
    times.push(Clock.monotonic() - start)
  }

  middle = times.sorted()[times.size / 2]
  Console.print("{name}: {middle}")
  middle
}

fn main() -> u8 {
  var rng = random.new(1), machine = Machine.new()
  rom = coin_hop.rom()
  challenges = List.filled_by(20_000, _ => hop_fans.challenge(edit rng))
  runs = List.filled_by(50, _ => hop_fans.run(edit rng))
  longer = [hop_fans.challenge(edit rng)] + challenges
  var unchanged = Cartridge.new(machine.memory, challenges, runs)
  var revised = Cartridge.new(machine.memory, challenges, runs)
  for frame in 1..=800 {
    machine.play_frame(rom, autopilot(machine))
    _ = (unchanged.frame(machine.memory), revised.frame(machine.memory))
    if frame == 400 { _ = revised.revise(machine.memory, longer, runs) }
  }

  is_undisturbed =
    revised.statuses[1..] == unchanged.statuses and revised.timers == unchanged.timers
  (memory, saved) = (machine.memory, unchanged.bookmark())
  Console.print("a bookmark has {saved.size} bytes")
  compiling = time("new", () => Cartridge.new(memory, challenges, runs))
  checks = [
    is_undisturbed,
    saved.size < 1_000_000,
    time("bookmark", () => unchanged.bookmark()) < 1ms,
    time("resume", () => unchanged.resume(memory, saved)) < 1ms,

    // These may take five times what `new` took before it made a roster, which made it half as long
    // again.
    time("resume from another set", () => revised.resume(memory, saved)) < compiling * 3,
    time("revise", () => revised.revise(memory, longer, runs)) < compiling * 3,
  ]

  if checks.has(false) { 1 } else { 0 }
}
