// Random packs of challenges and runs come and go, and each has a model that never sees the others.
// A pack has its own part of memory, so it shares nothing as it comes, and starts as after a load.
// Its extras do share its parts, and are only there to disturb it and its layout.
import ../condition { Condition, Field, Value, all_of, any_of, byte }
import ../trophy { Cartridge, Challenge, Event, Resumption, Run, Split, SplitTime }
import ./helpers/dice { Dice }
import ./helpers/model { Model }

fn moved_value(value: Value, offset: u32) -> Value {
  match value {
    :field(field) => :field(Field { ..field, address: field.address + offset })
    :sum(a, b) => moved_value(a, offset).plus(moved_value(b, offset))
    :difference(a, b) => moved_value(a, offset).minus(moved_value(b, offset))
    :product(a, factor) => moved_value(a, offset).scaled(factor)
    :earlier(a) => moved_value(a, offset).previous()
  }
}

fn moved(condition: Condition, offset: u32) -> Condition {
  match condition {
    :equal(value, number) => moved_value(value, offset).equals(number)
    :minimum(value, number) => moved_value(value, offset).at_least(number)
    :opposite(inner) => moved(inner, offset).negated()
    :conjunction(parts) => all_of(parts.map(part => moved(part, offset)))
    :beginning(inner) => moved(inner, offset).begins()
    :tally(inner, frames) => moved(inner, offset).times(frames)
    :streak(inner, frames) => moved(inner, offset).in_a_row(frames)
  }
}

// No two packs have the same pause, so they don't even share a count of `always()`.
fn moved_pause(pause_if: Condition, offset: u32) -> Condition {
  moved(any_of([pause_if, byte(0).equals(-1)]), offset)
}

fn moved_challenges(sources: [Challenge], name: Str, offset: u32) -> List<Challenge> {
  List.filled_by(sources.size, index => Challenge {
    title: "{name} {index} at {offset}",
    goal: moved(sources[index].goal, offset),
    pause_if: moved_pause(sources[index].pause_if, offset),
    reset_if: moved(sources[index].reset_if, offset),
    measure: sources[index].measure.map(measure => moved(measure, offset)),
    is_retroactive: sources[index].is_retroactive,
  })
}

fn moved_runs(sources: [Run], offset: u32) -> List<Run> {
  List.filled_by(sources.size, index => Run {
    title: "Run {index} at {offset}",
    start_if: moved(sources[index].start_if, offset),
    splits: sources[index].splits.map(split => Split {
      ..split,
      reached_if: moved(split.reached_if, offset),
    }),
    pause_if: moved_pause(sources[index].pause_if, offset),
    reset_if: moved(sources[index].reset_if, offset),
  })
}

data Pack {
  challenges: List<Challenge>,
  runs: List<Run>,
  extras: List<Challenge>,
  model: Model,
  is_in: Bool = true,
  saved: Model? = none,  // If it was in the set that made the bookmark.
}

fn Pack.new(edit dice: Dice, memory: [u8], offset: u32) -> Pack {
  drawn = match dice.below(3) {
    0 => dice.challenges(8)
    1 => dice.level_challenges(8)
    else => dice.tangled_challenges(8)
  }

  // An extra never has the conditions of one of the pack's own, so they can't trade awards.
  extras =
    drawn[3..].map(each => Challenge { ..each, goal: all_of([each.goal, byte(0).at_least(-9)]) })
  challenges = moved_challenges(drawn[..4], "Challenge", offset)
  runs = moved_runs(dice.runs(1) + dice.counted_runs(1), offset)
  Pack {
    model: Model.new(memory, challenges, runs),
    challenges,
    runs,
    extras: moved_challenges(extras, "Extra", offset),
  }
}

fn Pack.load(edit self, memory: [u8]) { @model.load(memory, @challenges, @runs) }

type Session {
  dice: Dice,
  memory: List<u8>,
  packs: List<Pack>,
  challenges: List<Challenge>,
  runs: List<Run>,
  cartridge: Cartridge,
  saved_memory: List<u8> = [],
  saved_set: List<Text> = [],
  bookmark: List<u8> = [],
}

const pack_count = 3

fn Session.new(take dice: Dice) -> Session {
  memory = List.filled(pack_count * dice.memory_size, u8(0))
  packs =
    List.filled_by(pack_count, index => Pack.new(edit dice, memory, u32(index * dice.memory_size)))
  (challenges, runs) = (packs.flat_map(pack => pack.challenges), packs.flat_map(pack => pack.runs))
  cartridge = Cartridge.new(memory, challenges, runs)
  Session { dice, memory, packs, challenges, runs, cartridge }
}

fn Session.revise(edit self) {
  (@challenges, @runs) = ([], [])
  for edit pack in @packs {
    if not pack.is_in { pack.load(@memory) }
    pack.is_in = not @dice.one_in(6)
    if not pack.is_in { continue }
    for each in pack.challenges + pack.extras.filter(_ => @dice.one_in(2)) {
      @challenges.insert(@dice.below(@challenges.size + 1), each)
    }

    twins = pack.runs.map(each => Run { ..each, title: "Twin" })
    for each in pack.runs + twins.filter(_ => @dice.one_in(2)) {
      @runs.insert(@dice.below(@runs.size + 1), each)
    }
  }

  _ = @cartridge.revise(@memory, @challenges, @runs)
}

fn Session.save(edit self) {
  (@saved_memory, @saved_set, @bookmark) = (@memory, @untitled(), @cartridge.bookmark())
  for edit pack in @packs {
    pack.saved = if pack.is_in { pack.model } else { none }
  }
}

// Each challenge and run, without its title or `is_retroactive`.
fn Session.untitled(self) -> List<Text> {
  @challenges.map(each => "{Challenge { ..each, title: "", is_retroactive: false }}")
    + @runs.map(each => "{Run { ..each, title: "" }}")
}

fn Session.resume(edit self) {
  @memory = @saved_memory
  for edit pack in @packs {
    if pack.saved is some(saved) { pack.model.resume(saved) } else { pack.load(@memory) }
  }

  var strangers = @untitled(), due = Resumption.history_lost
  for known in @saved_set {
    _ = strangers.remove(strangers.find(known) else continue)
    due = :partly_resumed
  }

  expect @cartridge.resume(@memory, @bookmark) == if strangers.is_empty() { :resumed } else { due }
}

fn Session.load(edit self) {
  @cartridge.load(@memory)
  for edit pack in @packs { pack.load(@memory) }
}

fn Session.restart(edit self) {
  @cartridge.restart(@memory)
  for edit pack in @packs { pack.model.restart(@memory, pack.challenges, pack.runs) }
}

fn Session.frame(edit self) {
  size = @dice.memory_size
  for index in 0..pack_count {
    edit part = @memory[index * size..(index + 1) * size]
    if @dice.one_in(3) { @dice.change_level(edit part) }
    for _ in 0..3 { @dice.play(edit part) }
  }

  events = @cartridge.frame(@memory)
  for index in 0..pack_count {
    if not @packs[index].is_in { continue }
    due = @packs[index].model.frame(@memory)
    found = events.filter_map(event => @as_seen_by(@packs[index], event))
    expect found.size == due.size and due.all(event => found.has(event))
  }
}

// Returns none if the event isn't this pack's.
fn Session.as_seen_by(self, pack: Pack, event: Event) -> Event? {
  match event {
    :awarded(index) => :awarded(try pack.challenges.find(@challenges[index]))
    :started(index) => :started(try pack.runs.find(@runs[index]))
    :abandoned(index) => :abandoned(try pack.runs.find(@runs[index]))
    :split(time) => :split(SplitTime { ..time, run: try pack.runs.find(@runs[time.run]) })
    :finished(time) => :finished(SplitTime { ..time, run: try pack.runs.find(@runs[time.run]) })
  }
}

fn Session.compare(self) {
  for pack in @packs {
    for own, each in pack.challenges {
      index = @challenges.find(each) else continue
      expect @cartridge.statuses[index] == pack.model.statuses()[own]
      expect @cartridge.progress(index) == pack.model.progress(own)
    }

    for own, each in pack.runs {
      index = @runs.find(each) else continue
      expect @cartridge.timers[index] == pack.model.timers()[own]
    }
  }
}

test "however the set changes, each pack gives the results that it would give alone" (seed: u32) {
  set_time_limit(120s)
  var session = Session.new(if seed % 2 == 0 { Dice.new(seed) } else { Dice.wide(seed) })
  session.save()
  for _ in 0..80 {
    match session.dice.below(42) {
      0..=7 => session.revise()
      8..=10 => session.save()
      11..=13 => session.resume()
      14 => session.load()
      15 | 16 => session.restart()
      else => session.frame()
    }

    session.compare()
  }
}
