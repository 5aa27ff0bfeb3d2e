// A cartridge that watches a console's memory, awards challenges and times runs.

pub module

import ./bookmark { Portable }
import ./challenge { Facts, Protection, Standing, protection_due, step }
import ./checkpoint { Checkpoint }
import ./condition { Field }
import ./engine/circuit { Circuit, is_among, is_rising }
import ./engine/listing { Listing }
import ./engine/wiring { Refusal }
import ./flags { Flags }
import ./identity { Identity }
import ./old_bookmark
import ./pairing
import ./roster { Label, Roster, identities_of }
import ./run
import ./transfer

part awarding, resuming, revising, timing

pub type Challenge = challenge.Challenge
pub type Status = challenge.Status
pub type Run = run.Run
pub type Split = run.Split
pub type Timer = run.Timer
pub type Phase = run.Phase
pub type Revision = roster.Revision
pub type Origin = pairing.Origin

// A challenge or a run is named by its position in the list that the cartridge was given.
pub type Event =
  | awarded(Size)
  | started(Size)
  | split(SplitTime)
  | finished(SplitTime)  // The last split, which isn't also reported as a `split`.
  | abandoned(Size)

pub data SplitTime { run: Size, split: Size, frames: Size, is_spliced: Bool }

pub data Progress { done: Int, total: Int }

// With `partly_resumed`, the bookmark's set only had some of the challenges and runs. With
// `history_lost`, it had none or didn't fit, and the state was loaded without it.
pub type Resumption = resumed | partly_resumed | history_lost

// Says which challenge or run couldn't be compiled, and why.
pub type Problem = outside_memory(Text, Field) | too_large(Text)

Problem is Shown {
  fn text(self) -> Text {
    match self {
      :outside_memory(title, field) =>
        "\"{title}\" reads past the end of memory, from address 0x{field.address.hex(4)}"
      :too_large(title) => "\"{title}\" has arithmetic that could overflow 64 bits"
    }
  }
}

// It can't be copied, since going back to a copy would give its later awards again. Use `bookmark`.
pub unique type Cartridge {
  pub readonly memory_size: Size,
  pub readonly statuses: List<Status>,
  pub readonly timers: List<Timer>,
  has_counts: Flags,         // For each challenge.
  is_retroactive: Flags,     // For each challenge.
  split_counts: List<Size>,  // For each run.
  ticking: List<u32> = [],   // The runs that are running, and aren't paused.
  circuit: Circuit,
  label: Label,
  fingerprint: u64,  // Earlier versions' bookmarks have no label, and are sealed with this.
  old_bookmarks: old_bookmark.Reader,
  removed_awards: List<Identity> = [],  // In the order in which their challenges were removed.

  // The challenges that a bookmark locks: those that are locked, and those that were won with
  // counts. Someone who doesn't have an award mustn't get it from the counts that won it.
  is_spent: Flags,

  // For each challenge. A bookmark doesn't have these, since loading one mustn't give an award.
  protections: List<Protection>,
} where circuit.fields.memory_size == memory_size
  // Nobody loses an award. `revise` moves them to new positions, so it has claims of its own.
  claim every pub method except [revise] { keeps_awards(old @statuses, @statuses) }

  claim every pub method except [revise] { @is_retroactive == old @is_retroactive }

  // `new` starts this off, so it's true of every cartridge.
  claim every pub method {
    if (old self).are_runs_followed() { @are_runs_followed() }
  }
  claim every pub method {
    if (old self).are_challenges_followed() { @are_challenges_followed() }
  }

// Compiles the conditions, and attaches to a console that has just been switched on.
pub fn Cartridge.new(memory: [u8], challenges: [Challenge], runs: [Run] = []) -> Cartridge
    fails Problem {
  claim if succeeds {
    result.statuses.size == challenges.size and not result.statuses.has(:awarded)
  }

  claim if succeeds {
    result.are_runs_followed() and result.are_challenges_followed()
  }

  claim if succeeds {
    result.are_switched_on() and every index, source in challenges {
      result.is_retroactive.has(index) == source.is_retroactive
    }
  }

  var wired = wiring.wire_up(memory.size, challenges, runs) catch refusal {
    fail problem_with(refusal)
  }

  listed = Listing.new(wired)  // This comes first, since the circuit adds nodes of its own.
  (circuit, homes) = Circuit.new(edit wired, memory)
  fingerprint = bookmark.fingerprint(listed, homes)
  var cartridge = Cartridge {
    memory_size: memory.size,
    statuses: List.filled(challenges.size, Status.waiting),
    timers: List.filled(runs.size, Timer {}),
    has_counts: Flags.from_list(wired.challenges.map(each => each.has_counts)),
    is_retroactive: Flags.from_list(challenges.map(each => each.is_retroactive)),
    split_counts: runs.map(each => each.splits.size),
    circuit,
    label: Label.new(Roster.new(challenges, runs, wired, homes, fingerprint)),
    fingerprint,
    old_bookmarks: old_bookmark.Reader.new(listed, wired.program, homes),
    is_spent: Flags.new(challenges.size),
    protections: List.filled(challenges.size, Protection {}),
  }

  cartridge.switch_on()
  cartridge
}

// Call this after each frame of the game. It returns the awards, and then the runs' events, each in
// the order of their list.
pub fn Cartridge.frame(edit self, memory: [u8]) -> List<Event> {
  require memory.size == @memory_size

  // Each new award is reported once, and no other is.
  claim every i in 0..@statuses.size {
    result.count(event => event == :awarded(i))
      == Int(@statuses[i] == :awarded and old @statuses[i] != :awarded)
  }

  // An award needs its goal, and a reset or a pause on the same frame beats it. A challenge that's
  // locked or waiting can't have one.
  claim every event in result {
    if event is :awarded(index) {
      (old @statuses).get(index) == :armed
        and @circuit.says_of_challenge(index) is some(facts)
        and facts.is_goal_met
        and not facts.is_reset
        and not facts.is_paused
    }
  }

  // Every status takes one step of the rule, whether or not its challenge was woken.
  claim if (old self).are_challenges_followed() { @have_stepped_from(old self) }

  // A banked goal that's still met is awarded, or stays banked through a pause or a reset. A reset
  // disarms any other goal that's met, unless it has held since switch-on.
  claim if (old self).are_challenges_followed() {
    every index, before in old @statuses {
      if before == :armed
          and not @circuit.is_pulse(index)
          and @circuit.says_of_challenge(index) is some(facts)
          and facts.is_goal_met
          and not facts.is_in_doubt {
        if not facts.is_paused and not facts.is_reset {
          @statuses[index] == :awarded
        } else if (old self).protection(index).is_banked {
          @statuses[index] == :armed and @protection(index).is_banked
        } else {
          (@statuses[index] == :waiting)
            == (facts.is_reset and not (old self).protection(index).is_opening)
        }
      }
    }
  }

  // The reset that the console was switched on with leaves it armed, for just as long as it holds.
  claim if (old self).are_challenges_followed() {
    every index, before in old @statuses {
      if @circuit.says_of_challenge(index) is some(facts) and not facts.is_in_doubt {
        is_still_opening =
          before == :armed and (old self).protection(index).is_opening and facts.is_reset
        @protection(index).is_opening == is_still_opening
          and (@statuses[index] == :armed or not is_still_opening)
      }
    }
  }

  // Breaking the rule on the frame that finishes an attempt disarms it, retroactive or not.
  claim if (old self).are_challenges_followed() {
    every index in 0..@statuses.size {
      if (old self).is_plainly_unmet(index)
          and not (old self).protection(index).is_opening
          and @is_met_and_armed(index) {
        @circuit.says_of_challenge(index) is some(facts) and not facts.is_reset
      }
    }
  }

  // Every timer takes one step of the rule, whether or not its run was woken, and there's one event
  // for each that changes.
  claim if (old self).are_runs_followed() { @has_timed_runs(old @timers, result) }

  claim @circuit.keeps_taints_of(old @circuit)

  // A run that a load has dropped and locked gets no event and no time, up to and including the
  // frame of its reset.
  claim if (old self).are_runs_followed() {
    every index, before in old @timers {
      if (old @circuit).is_run_locked(index) and before.phase == :idle {
        @timers[index] == before and result.count(event => run_of(event) == index) == 0
      }
    }
  }

  // A start is spliced just if its run was tainted, and nothing else changes `is_spliced`.
  claim if (old self).are_runs_followed() {
    every index, before in old @timers {
      @timers[index].is_spliced
        == if before.phase != :running and @timers[index].phase == :running {
          (old @circuit).is_run_tainted(index)
        } else {
          before.is_spliced
        }
    }
  }

  @circuit.advance(memory)
  var events = @give_awards()
  @time_runs(edit events)
  events
}

// Call this when the console has been switched off and on. Only the awards are kept.
pub fn Cartridge.restart(edit self, memory: [u8]) {
  require memory.size == @memory_size

  claim same_awards(old @statuses, @statuses)
  claim if (old self).are_challenges_followed() { @are_switched_on() }
  claim @circuit.has_no_tainted_runs()

  @circuit.restart(memory)
  @timers.fill(Timer {})
  @switch_on()
}

// Call this when the console saves a state after a frame, and keep the bytes with it. They hold the
// counts, the previous values, the locks, the taints and the timers.
pub fn Cartridge.bookmark(self) -> List<u8> {
  concat([@label.bytes, bookmark.write(@circuit, @is_spent, @timers, @label.checksum)])
}

// Call this when the console has loaded a state, with the bookmark that was saved beside it. It
// does what `load` does for the challenges and runs that the bookmark's set didn't have, and for
// all of them if it's damaged or has another value for a field that both sets read. It can't tell
// apart two states that only differ elsewhere.
pub fn Cartridge.resume(edit self, memory: [u8], saved: [u8]) -> Resumption {
  require memory.size == @memory_size

  claim same_awards(old @statuses, @statuses)

  // A goal that the loaded state meets has to be unmet before it can be earned.
  claim if (old self).are_challenges_followed() { @gives_no_head_start() }

  claim if result == :history_lost { @has_dropped_runs() }

  // Whatever the bytes, no time that comes back can pass for one that was played in one piece.
  claim run.show_no_record(@timers)

  found = @read_bookmark(memory, saved)
  outcome = @go_back_or_load(memory, found)
  @splice_timers()
  outcome
}

// Call this when the console has loaded a state that has no bookmark. Each challenge that has a
// count is locked until its next reset. Every run is dropped, and is tainted until its next reset,
// which locks it if its start has a count, and otherwise splices it from each start. Those that
// need previous values wait until they have real ones.
pub fn Cartridge.load(edit self, memory: [u8]) {
  require memory.size == @memory_size

  claim same_awards(old @statuses, @statuses)
  claim if (old self).are_challenges_ready() or (old self).are_challenges_followed() {
    @are_challenges_followed() and @are_rearmed(@has_counts)
  }

  claim @has_dropped_runs()

  @circuit.load(memory)
  @timers.fill(Timer {})
  @rearm(@has_counts)
}

// Changes the set between two frames, given the memory as it was last passed. From then on,
// positions are those of the new lists. The kept challenges and runs go on as they were, and the
// others start as after a `load`. So do they all, if a field that both sets read has changed.
pub fn Cartridge.revise(
  edit self,
  memory: [u8],
  challenges: [Challenge],
  runs: [Run] = [],
) -> Revision fails Problem {
  require memory.size == @memory_size

  claim if fails { identical(self, old self) }
  claim if succeeds {
    pairing.has_no_repeats(result.challenges) and pairing.has_no_repeats(result.runs)
  }

  claim if succeeds {
    result.challenges.size == challenges.size
      and are_awards_moved(old @statuses, @statuses, result.challenges)
  }

  claim if succeeds { @arms_only_kept_goals(old self, result.challenges) }

  var revised = Cartridge.new(memory, challenges, runs)
  portable = bookmark.read_portable(@bookmark()) else panic("a cartridge can read its own bookmark")
  listed = revised.label.roster()
  revision = listed.revision_of(portable.roster)
  (before, after) = (identities_of(portable.roster.challenges), identities_of(listed.challenges))
  revised.inherit_awards(self, before, after, revision.challenges)
  found = revised.read_kept(memory, portable, listed, revision)
  if revised.go_back_or_load(memory, found) != :history_lost {
    revised.keep_armed(revision.challenges, self)
  }

  self = revised
  revision
}

// How far the current attempt has come. An awarded challenge stays complete.
pub fn Cartridge.progress(self, challenge_index: Size) -> Progress {
  require challenge_index < @statuses.size

  total = @circuit.total(challenge_index)
  if @statuses[challenge_index] == :awarded { return Progress { done: total, total } }
  if @statuses[challenge_index] == :locked { return Progress { done: 0, total } }

  // The circuit only clears counts as the next frame begins.
  is_reset = @circuit.is_reset(challenge_index)
  Progress {
    done: if is_reset { 0 } else { @circuit.measure(challenge_index).clamp(0, total) },
    total,
  }
}

// Records an award from an earlier session, so that it isn't given again.
pub fn Cartridge.mark_awarded(edit self, challenge_index: Size) {
  require challenge_index < @statuses.size

  claim @statuses == (old @statuses).with_item_at(challenge_index, :awarded)
  claim @timers == old @timers and @circuit.says_the_same_as(old @circuit)

  // No other challenge is retired.
  claim every other: Size {
    other == challenge_index or @circuit.is_in_play(other) == (old @circuit).is_in_play(other)
  }

  @statuses[challenge_index] = :awarded
  _ = @update_challenge(challenge_index)
}

fn problem_with(refusal: Refusal) -> Problem {
  match refusal.fault {
    :outside_memory(field) => :outside_memory(refusal.title, field)
    :too_large => :too_large(refusal.title)
  }
}
