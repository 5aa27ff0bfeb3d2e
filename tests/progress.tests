import ../condition { all_of, always, byte, flag }
import ../trophy { Cartridge, Challenge, Progress }

fn progress_during(challenge: Challenge, play: [u8]) -> List<Text> {
  var cartridge = Cartridge.new([0], [challenge])
  play.map(memory => {
    _ = cartridge.frame([memory])
    Progress { done, total } = cartridge.progress(0)
    "{done}/{total}"
  })
}

test "a count shows its progress on every frame, until a reset or the award" {
  challenge = Challenge {
    title: "Wait",
    goal: always().times(4),
    pause_if: flag(0, 0),
    reset_if: flag(0, 1),
  }

  expect progress_during(challenge, [0, 0, 1, 0, 2, 0, 0, 0, 0, 2])
    == ["1/4", "2/4", "2/4", "3/4", "0/4", "1/4", "2/4", "3/4", "4/4", "4/4"]
}

test "a value's progress stays between zero and the total" {
  coins = byte(0, :signed).at_least(10)
  challenge = Challenge { title: "Rich", goal: all_of([coins, flag(0, 0)]), measure: coins }
  expect progress_during(challenge, [4, 0xfe, 20, 6]) == ["4/10", "0/10", "10/10", "6/10"]
}

test "a goal that's neither a count nor a minimum has its progress out of one" {
  challenge = Challenge { title: "Seven", goal: byte(0).equals(7) }
  expect progress_during(challenge, [6, 7, 8]) == ["0/1", "1/1", "1/1"]
}
