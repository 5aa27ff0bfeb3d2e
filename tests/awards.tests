import ../condition { Condition, all_of, always, byte, flag, word }
import ../trophy { Cartridge, Challenge }

// Memory is one byte, with a bit for each of these.
const goal = 1
const pause = 2
const reset = 4

fn simple_challenge() -> Challenge {
  Challenge { title: "Simple", goal: flag(0, 0), pause_if: flag(0, 1), reset_if: flag(0, 2) }
}

// Attaches on the first byte, plays the rest, and returns the frames that gave an award.
pub fn award_frames(challenge: Challenge, play: [u8]) -> List<Int> {
  var cartridge = Cartridge.new([play[0]], [challenge]), frames = List<Int>()
  for frame in 1..play.size {
    for _ in cartridge.frame([play[frame]]) { frames.push(frame) }
  }

  frames
}

test "a challenge is awarded once" {
  expect award_frames(simple_challenge(), [0, 0, goal, goal, 0, goal, reset, goal]) == [2]
}

test "a reset beats a success on the same frame, which then has to be earned again" {
  expect award_frames(simple_challenge(), [0, goal | reset, goal, 0, goal]) == [4]
}

test "a pause holds an award back, unless a reset comes first" {
  expect award_frames(simple_challenge(), [0, goal | pause, goal]) == [2]
  expect award_frames(simple_challenge(), [0, goal | pause, goal | pause | reset, goal]) == []
}

test "a goal that's met from the start isn't earned" {
  expect award_frames(simple_challenge(), [goal, goal, 0, goal]) == [3]
}

test "an award from an earlier session isn't given again" {
  var cartridge = Cartridge.new([0], List.filled(3, simple_challenge()))
  cartridge.mark_awarded(1)
  expect cartridge.frame([goal]) == [:awarded(0), :awarded(2)]
}

test "a challenge that can't be compiled is named" {
  for (condition, message) in [
    (word(15).equals(0), `"Bad" reads past the end of memory, from address 0x000f`),
    (byte(0).scaled(1 << 60).equals(0), `"Bad" has arithmetic that could overflow 64 bits`),
  ] {
    challenges = [simple_challenge(), Challenge { title: "Bad", goal: condition }]
    _ = Cartridge.new([0; 16], challenges) catch problem {
      expect "{problem}" == message
      continue
    }

    expect false
  }
}

test "a comparison that always holds reads no field, so its field can be outside memory" {
  anything = Challenge { title: "Anything", goal: byte(99).at_most(Int.max_value()) }
  expect Cartridge.new([0, 0, 0], [anything]).statuses == [:waiting]
}

test "a cartridge can be empty" {
  var cartridge = Cartridge.new([], [])
  expect cartridge.frame([]) == []
}

fn frames_for(goal_condition: Condition, play: [u8]) -> List<Int> {
  award_frames(Challenge { title: "Goal", goal: goal_condition }, play)
}

test "a goal can be about what changed" {
  play: List<u8> = [5, 5, 4, 4, 7, 5, 5]
  expect frames_for(byte(0).changed(), play) == [2]
  expect frames_for(byte(0).decreased(), play) == [2]
  expect frames_for(byte(0).increased(), play) == [4]
  expect frames_for(byte(0).change().equals(-2), play) == [5]
  expect frames_for(byte(0).previous().previous().equals(7), play) == [6]
  expect frames_for(byte(0).equals(5).begins(), play) == [5]
  expect frames_for(byte(0).equals(4).ends(), play) == [4]
}

test "a tally adds up, and a streak starts over" {
  play: List<u8> = [goal, goal, goal, 0, goal, goal, goal]
  expect frames_for(flag(0, 0).times(3), play) == [4]
  expect frames_for(flag(0, 0).in_a_row(3), play) == [6]
  expect frames_for(flag(0, 0).begins().times(2), play) == []
}

test "a pause holds a count, and a reset clears it" {
  challenge = Challenge { ..simple_challenge(), goal: flag(0, 0).in_a_row(3) }
  expect award_frames(challenge, [0, goal, goal | pause, pause, goal, goal]) == [5]
  expect award_frames(challenge, [0, goal, goal, goal | reset, goal, goal, goal]) == [6]
}

test "a reset can have a count of its own, as a time limit does" {
  challenge = Challenge { title: "Quick", goal: flag(0, 0).times(2), reset_if: always().times(3) }
  expect award_frames(challenge, [0, goal, 0, goal, goal, 0, 0, goal, goal]) == [8]
}

test "a pause that has a count lasts until the next reset" {
  challenge = Challenge { ..simple_challenge(), pause_if: flag(0, 1).once() }
  expect award_frames(challenge, [0, pause, 0, goal, reset, goal]) == [5]
}

test "a streak survives a pause that a count begins on the frame when the streak fails" {
  challenge = Challenge {
    title: "Don't let go",
    goal: flag(0, 0).in_a_row(1).ends(),
    pause_if: flag(0, 1).in_a_row(1),
  }

  var cartridge = Cartridge.new([0], [challenge])
  for state in [goal, pause] { _ = cartridge.frame([u8(state)]) }
  expect cartridge.progress(0).done == 0
}

test "a long count ends on its exact frame" {
  frames = each(62, 63, 64, 65, 127, 1000)
  expect frames_for(always().times(frames), List.filled(1100, u8(0))) == [frames]
  early = all_of([flag(0, 0), always().times(frames).negated()])
  expect frames_for(early, List.filled(frames - 1, u8(0)) + [goal]) == [frames - 1]
  expect frames_for(early, List.filled(frames, u8(0)) + [goal]) == []
}
