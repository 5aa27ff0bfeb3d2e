// A small set for the tests that tell a story. Memory is three bytes, written like "100".
import ../condition { Condition, all_of, byte }
import ../trophy { Cartridge, Challenge, Run, Split }

pub fn memory(digits: Str) -> List<u8> { digits.bytes.map(digit => digit - '0') }
pub fn is_set(address: u32) -> Condition { byte(address).equals(1) }

pub fn three() -> Challenge {
  Challenge { title: "Three", goal: is_set(0).times(3), reset_if: is_set(1) }
}

pub fn clean() -> Challenge {
  goal = all_of([is_set(2), is_set(0).once().negated()])
  Challenge { title: "Clean", goal, reset_if: is_set(1) }
}

pub fn flag() -> Challenge { Challenge { title: "Flag", goal: is_set(2) } }
pub fn held() -> Challenge { Challenge { ..flag(), title: "Held", pause_if: is_set(0) } }

pub fn guarded() -> Challenge {
  Challenge { ..flag(), title: "Guarded", reset_if: is_set(1) }
}

pub fn retroactive(plain: Challenge) -> Challenge {
  Challenge { ..plain, title: "{plain.title}+", is_retroactive: true }
}

pub fn dash() -> Run {
  splits = [Split { title: "End", reached_if: is_set(2) }]
  Run { title: "Dash", start_if: is_set(0), splits, reset_if: is_set(1) }
}

pub fn switched_on(challenges: [Challenge], runs: [Run] = []) -> Cartridge {
  Cartridge.new(memory("000"), challenges, runs)
}

// Three has counted two frames, and Dash is running.
pub fn under_way() -> Cartridge {
  var cartridge = switched_on([three()], [dash()])
  expect play(edit cartridge, "100 100") == "start 0 on 1"
  cartridge
}

// Plays the frames and tells their events. The first frame is 1.
pub fn play(edit cartridge: Cartridge, frames: Str) -> Text {
  var lines = List<Text>()
  for index, digits in frames.words().list() {
    for event in cartridge.frame(memory(digits)) {
      what = match event {
        :awarded(challenge) => "award {challenge}"
        :started(run) => "start {run}"
        :split(time) => "split {time.split} of {time.run} at {time.frames}"
        :finished(time) =>
          "finish {time.run} in {time.frames}{if time.is_spliced { " spliced" } else { "" }}"
        :abandoned(run) => "abandon {run}"
      }

      lines.push("{what} on {index + 1}")
    }
  }

  lines.join(", ")
}
