// A small set for the tests that tell a story. Memory is three bytes, written like "100".
import ../../condition { Condition, all_of, any_of, byte }
import ../../trophy { Cartridge, Challenge, Run, Split }

pub fn memory(digits: Str) -> List<u8> { digits.bytes.map(digit => digit - '0') }
pub fn is_set(address: u32) -> Condition { byte(address).equals(1) }

pub fn three() -> Challenge {
  Challenge { title: "Three", goal: is_set(0).times(3), reset_if: is_set(1) }
}

pub fn clean() -> Challenge {
  goal = all_of([is_set(2), is_set(0).once().negated()])
  Challenge { title: "Clean", goal, reset_if: is_set(1) }
}

pub fn flag() -> Challenge { Challenge { title: "Flag", goal: is_set(2) } }
pub fn held() -> Challenge { Challenge { ..flag(), title: "Held", pause_if: is_set(0) } }

pub fn guarded() -> Challenge {
  Challenge { ..flag(), title: "Guarded", reset_if: is_set(1) }
}

pub fn retroactive(plain: Challenge) -> Challenge {
  Challenge { ..plain, title: "{plain.title}+", is_retroactive: true }
}

// Beside this challenge, the first byte is taken for the level, so the others can sleep.
pub fn levels() -> Challenge {
  Challenge { title: "Levels", goal: any_of([in_level(0), in_level(1), in_level(2)]) }
}

pub fn in_level(number: Int) -> Condition { byte(0).equals(number) }

pub fn dash() -> Run {
  splits = [Split { title: "End", reached_if: is_set(2) }]
  Run { title: "Dash", start_if: is_set(0), splits, reset_if: is_set(1) }
}

// Dash, with a count in its start.
pub fn dash_once() -> Run { dash_from(is_set(0).once()) }
pub fn dash_twice() -> Run { dash_from(is_set(0).times(2)) }
pub fn dash_from(start_if: Condition) -> Run { Run { ..dash(), start_if } }

pub fn new_on(digits: Str, challenges: [Challenge], runs: [Run] = []) -> Cartridge {
  Cartridge.new(memory(digits), challenges, runs)
}

pub fn switched_on(challenges: [Challenge], runs: [Run] = []) -> Cartridge {
  new_on("000", challenges, runs)
}

// Three has counted two frames, and Dash is running.
pub fn under_way() -> Cartridge {
  var cartridge = switched_on([three()], [dash()])
  expect play(edit cartridge, "100 100") == "start 0 on 1"
  cartridge
}

// Plays the frames and tells their events. The first frame is 1.
pub fn play(edit cartridge: Cartridge, frames: Str) -> Text {
  var lines = List<Text>()
  for index, digits in frames.words().list() {
    for event in cartridge.frame(memory(digits)) {
      what = match event {
        :awarded(challenge) => "award {challenge}"
        :started(run) => "start {run}"
        :split(time) => "split {time.split} of {time.run} at {time.frames}"
        :finished(time) =>
          "finish {time.run} in {time.frames}{if time.is_spliced { " spliced" } else { "" }}"
        :abandoned(run) => "abandon {run}"
      }

      lines.push("{what} on {index + 1}")
    }
  }

  lines.join(", ")
}

// Switches on with just this challenge, and tells the events of the frames.
pub fn challenge_story(challenge: Challenge, first: Str, frames: Str) -> Text {
  var cartridge = new_on(first, [challenge])
  play(edit cartridge, frames)
}

// Switches on at "000" with just this run, and tells the events of the frames.
pub fn run_story(run: Run, frames: Str) -> Text {
  var cartridge = switched_on([], [run])
  play(edit cartridge, frames)
}
