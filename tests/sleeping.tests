// Random conditions seldom leave a field with just one reason to be awake. So this tries every
// small shape of goal by itself, beside a circuit in which no field can sleep.
import random
import ../bookmark
import ../condition { Condition, all_of, any_of, at_no_time, bits, byte, flag }
import ../engine/circuit { Circuit }
import ../flags { Flags }
import ../trophy { Challenge }
import ./helpers/bare { bare_circuit, with_goals }
import ./helpers/pair { Pair }
import ./helpers/story { in_level, levels }

// Memory is the level, and then a flag for each of these.
const deed = 1
const other_deed = 2
const interruption = 3

fn wrappings(inner: Condition) -> List<Condition> {
  [
    all_of([in_level(1), inner]),
    any_of([in_level(1), inner]),
    all_of([byte(0).at_least(1), flag(other_deed, 0), inner]),
    inner.begins(),
    inner.once(),
    inner.times(2),
    inner.in_a_row(2).negated(),
  ]
}

fn small_goals() -> List<Condition> {
  var layer: List<Condition> = [flag(deed, 0), bits(deed, 0, 1).changed()]
  var goals = List<Condition>()
  for _ in 0..3 {
    layer = layer.flat_map(wrappings)
    goals.extend(layer)
  }

  goals
}

type Player { circuit: Circuit, saved: List<u8> = [] }

fn Player.new(challenge: Challenge, other_goals: [Condition]) -> Player {
  var player = Player {
    circuit: bare_circuit([0; 4], [challenge, levels()] + with_goals(other_goals)),
  }

  player.take_turn(:save, [0; 4])
  player
}

type Turn = frame | restart | save | resume

fn Player.take_turn(edit self, turn: Turn, memory: [u8]) {
  match turn {
    :frame => @circuit.advance(memory)
    :restart => @circuit.restart(memory)
    :save => @saved = bookmark.write(@circuit, Flags.new(0), [], 0)
    :resume => {
      point = bookmark.read_body(@saved, 0, @circuit.fields, memory) else panic("it's undamaged")
      expect point.fits(@circuit, 0, [])
      @circuit.restore(memory, point.history, point.counts else panic("it has counts"))
    }
  }
}

// All that a cartridge's answers depend on.
fn Player.answers(self) -> (Bool, Bool, Bool, Bool, Int) {
  facts = @circuit.facts(0)
  is_held_back = facts.is_paused and facts.is_goal_met and not facts.is_reset
  progress = if facts.is_reset { 0 } else { @circuit.measure(0) }
  (facts.is_goal_met, facts.is_reset, facts.is_surely_reset, is_held_back, progress)
}

fn expect_sleep_changes_nothing(pause_if: Condition, reset_if: Condition) {
  var rng = random.new(1)
  for goal in small_goals() {
    challenge = Challenge { title: "Small", goal, pause_if, reset_if }
    var sleepy = Player.new(challenge, [])
    var awake = Player.new(challenge, [flag(deed, 0), flag(other_deed, 0), flag(interruption, 0)])
    var memory = [u8(0); 4], saved_memory = memory
    for _ in 0..120 {
      turn = if rng.below(4) == 0 { Turn.all[rng.below(4)] } else { :frame }
      match turn {
        :frame | :restart =>
          memory = [u8(rng.below(3)), u8(rng.below(2)), u8(rng.below(2)), u8(rng.below(2))]
        :save => saved_memory = memory
        :resume => memory = saved_memory
      }

      sleepy.take_turn(turn, memory)
      awake.take_turn(turn, memory)
      if sleepy.answers() != awake.answers() { trace(challenge) }
      expect sleepy.answers() == awake.answers()
    }
  }
}

fn pauses() -> List<Condition> { [at_no_time(), flag(interruption, 0), in_level(2)] }

test "sleeping fields change no answer of a small goal that a level resets" {
  set_time_limit(120s)
  for pause in pauses() { expect_sleep_changes_nothing(pause, in_level(1)) }
}

test "sleeping fields change no answer of a small goal that only lasts through one level" {
  set_time_limit(120s)
  for pause in pauses() { expect_sleep_changes_nothing(pause, in_level(2).negated()) }
}

test "sleeping fields change no answer of a small goal whose reset has a count" {
  set_time_limit(120s)
  reset = all_of([in_level(0), any_of([flag(interruption, 0), in_level(2).times(3)])])
  for pause in pauses() { expect_sleep_changes_nothing(pause, reset) }
}

// The next two plays are too unlikely to leave to chance.
fn expect_model_agrees(challenge: Challenge, play: [[u8; 4]]) {
  var pair = Pair.new([0; 4], [challenge, levels()])
  for memory in play { pair.frame(memory) }
}

test "a streak's pause stays awake in the levels where the streak can only fail" {
  streak = all_of([in_level(1), flag(deed, 0)]).in_a_row(2)
  challenge = Challenge {
    title: "Streak",
    goal: all_of([in_level(1), streak]),
    pause_if: flag(interruption, 0),
  }

  expect_model_agrees(challenge, [[1, 1, 0, 0], [2, 1, 0, 1], [2, 1, 0, 0], [1, 1, 0, 0]])
}

test "a tally's pause is awake on the frame that enters a level that resets it" {
  tally = all_of([byte(0).at_least(1), flag(deed, 0)]).times(2)
  challenge = Challenge {
    title: "Tally",
    goal: all_of([in_level(2), tally.ends()]),
    pause_if: flag(interruption, 0),
    reset_if: in_level(1),
  }

  expect_model_agrees(challenge, [[2, 1, 0, 0], [0, 1, 0, 0], [1, 1, 0, 1], [2, 0, 0, 0]])
}
