// A reset that needs two frames of the title screen, so that a flicker isn't one.
import ../condition { Condition, all_of, byte }
import ../trophy { Challenge, Run }
import ./story { dash, is_set, play, switched_on, three }

fn by_count() -> Condition { is_set(1).in_a_row(2) }
fn by_previous() -> Condition { all_of([is_set(1), byte(1).previous().equals(1)]) }

// The third byte is the pause.
fn challenge_story(reset_if: Condition, frames: Str) -> Text {
  var cartridge = switched_on([Challenge { ..three(), pause_if: is_set(2), reset_if }])
  play(edit cartridge, frames)
}

fn run_story(reset_if: Condition, frames: Str) -> Text {
  var cartridge = switched_on([], [Run { ..dash(), start_if: is_set(0).times(2), reset_if }])
  play(edit cartridge, frames)
}

test "during play, a count and a previous value give the same reset" {
  reset_if = each(by_count(), by_previous())
  expect challenge_story(reset_if, "100 100 010 100") == "award 0 on 4"
  expect challenge_story(reset_if, "100 100 010 010 100") == ""
}

test "during a pause, only the previous value does" {
  expect challenge_story(by_count(), "100 100 011 011 100") == "award 0 on 5"
  expect challenge_story(by_previous(), "100 100 011 011 100") == ""
  expect challenge_story(by_previous(), "100 100 011 100") == "award 0 on 4"
}

test "and so it is while a run isn't running" {
  expect run_story(by_count(), "100 010 010 100 100") == "start 0 on 4"
  expect run_story(by_previous(), "100 010 010 100 100") == "start 0 on 5"
  expect run_story(by_previous(), "100 010 100") == "start 0 on 3"
}
