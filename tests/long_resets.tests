// A reset that needs two frames of the title screen, so that a flicker isn't one.
import ../condition { Condition, all_of, byte }
import ../trophy { Challenge, Run }
import ./helpers/story { challenge_story, dash_twice, is_set, run_story, three }

fn by_count() -> Condition { is_set(1).in_a_row(2) }
fn by_previous() -> Condition { all_of([is_set(1), byte(1).previous().equals(1)]) }

// The third byte is the pause.
fn three_with(reset_if: Condition) -> Challenge {
  Challenge { ..three(), pause_if: is_set(2), reset_if }
}

fn dash_with(reset_if: Condition) -> Run { Run { ..dash_twice(), reset_if } }

test "during play, a count and a previous value give the same reset" {
  reset_if = each(by_count(), by_previous())
  expect challenge_story(three_with(reset_if), "000", "100 100 010 100") == "award 0 on 4"
  expect challenge_story(three_with(reset_if), "000", "100 100 010 010 100") == ""
}

test "during a pause, only the previous value does" {
  expect challenge_story(three_with(by_count()), "000", "100 100 011 011 100") == "award 0 on 5"
  expect challenge_story(three_with(by_previous()), "000", "100 100 011 011 100") == ""
  expect challenge_story(three_with(by_previous()), "000", "100 100 011 100") == "award 0 on 4"
}

test "and so it is while a run isn't running" {
  expect run_story(dash_with(by_count()), "100 010 010 100 100") == "start 0 on 4"
  expect run_story(dash_with(by_previous()), "100 010 010 100 100") == "start 0 on 5"
  expect run_story(dash_with(by_previous()), "100 010 100") == "start 0 on 3"
}
