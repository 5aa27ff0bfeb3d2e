// Times a cartridge's calls, and not the game, on long spells of play. Each spell prints a digest
// of all the answers, so that two builds can be compared.
//
//     stet build bench/main.stet -o tmp/bench && tmp/bench coin_hop large
import random
import trophy { Cartridge, Challenge, Run }
import xxh
import trophy/coin_hop { autopilot }
import trophy/condition { all_of, flag, word }
import trophy/console { Machine, left_button, start_button }
import ./hop_fans
import ./large_game { LargeGame }

const second = 60
const hour = 3_600 * second

// The first two are the ones that the engine is tuned for.
type Spell = coin_hop | large | tiny | no_levels | flicker

type Call = compile | frame | progress | bookmark | resume

type Report { times: List<Duration>, answers: xxh.Xxh64 }

fn Report.new() -> Report {
  Report { times: List.filled(Call.all.size, 0s), answers: xxh.Xxh64.new() }
}

fn Report.time<T, E>(edit self, call: Call, work: fn() -> T fails E) -> T fails E {
  start = Clock.monotonic()
  answer = work()
  @times[Int(call)] += Clock.monotonic() - start
  answer
}

fn Report.compile(edit self, memory: [u8], challenges: [Challenge], runs: [Run] = []) -> Cartridge {
  @time(:compile, () => Cartridge.new(memory, challenges, runs))
}

fn Report.frame(edit self, edit cartridge: Cartridge, memory: [u8], number: Int) {
  events = @time(:frame, () => cartridge.frame(memory))
  for event in events { @answers.add("{number} {event}") }
}

fn Report.print(edit self, cartridge: Cartridge) {
  for index, status in cartridge.statuses { @answers.add("{status} {cartridge.progress(index)}") }
  @answers.add("{cartridge.timers}")
  var total = 0s
  for time in @times { total += time }
  parts = Call.all.map(call => "{call.name} {in_ms(@times[Int(call)])}")
  awards = cartridge.statuses.count(status => status == :awarded)
  Console.print("  {in_ms(total)} ms: {parts.join(", ")}")
  Console.print(
    "  {awards} of {cartridge.statuses.size} awarded, digest {@answers.digest().hex(16)}"
  )
}

fn in_ms(time: Duration) -> Text { (F64(time.micros()) / 1000.0).to_fixed(1) }

fn play_coin_hop(challenge_count: Size, run_count: Size) {
  var rng = random.new(1), machine = Machine.new(), report = Report.new()
  rom = coin_hop.rom()
  challenges = List.filled_by(challenge_count, _ => hop_fans.challenge(edit rng))
  runs = List.filled_by(run_count, _ => hop_fans.run(edit rng))
  var cartridge = report.compile(machine.memory, challenges, runs)
  var saved_machine = copy machine, bookmark = List<u8>()
  for frame in 1..=4 * hour {
    buttons = match rng.below(1_200) {
      0 => start_button
      1..=100 => left_button
      else => autopilot(machine)
    }

    machine.play_frame(rom, buttons)
    report.frame(edit cartridge, machine.memory, frame)
    if frame % second == 0 {
      shown = List.filled_by(20, _ => rng.below(challenge_count))
      bars = report.time(:progress, () => shown.map(index => cartridge.progress(index)))
      report.answers.add("{bars}")
    }

    if frame % (30 * second) == 0 {
      machine = saved_machine
      outcome = report.time(:resume, () => cartridge.resume(machine.memory, bookmark))
      report.answers.add(outcome.name)
      report.answers.add(cartridge.statuses.map(status => u8(Int(status))))
    }

    if frame % (5 * second) == 0 {
      saved_machine = machine
      bookmark = report.time(:bookmark, () => cartridge.bookmark())
    }
  }

  report.print(cartridge)
}

fn play_large_game(has_levels: Bool) {
  var rng = random.new(1), game = LargeGame.new(), report = Report.new()
  challenges = List.filled_by(5_000, _ => game.challenge(edit rng, has_levels))
  var cartridge = report.compile(game.memory, challenges)
  for frame in 1..=hour {
    game.play_frame()
    report.frame(edit cartridge, game.memory, frame)
  }

  report.print(cartridge)
}

// 5,000 different counts all start or stop on every frame.
fn play_flicker() {
  var report = Report.new()
  challenges = List.filled_by(5_000, index => Challenge {
    title: "Generated",
    goal: all_of([flag(0, 0), word(1).below(index + 1)]).times(100_000),
  })

  var cartridge = report.compile([0, 0, 0], challenges)
  for frame in 1..=10_000 { report.frame(edit cartridge, [u8(frame % 2), 0, 0], frame) }
  report.print(cartridge)
}

fn main() -> u8 {
  for name in Env.args() {
    spell = Spell.from_name(name.utf8_lossy()) else {
      Log.line("the spells are {Spell.all.map(each => each.name).join(", ")}")
      return 2
    }

    Console.print(spell.name)
    match spell {
      :coin_hop => play_coin_hop(20_000, 50)
      :large => play_large_game(true)
      :tiny => play_coin_hop(5, 1)
      :no_levels => play_large_game(false)
      :flicker => play_flicker()
    }
  }

  0
}
