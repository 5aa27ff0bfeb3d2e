import ./condition { all_of, always, at_no_time, bits, byte }
import ./run { Split }

// Each differs from some other in just one way.
fn near_misses() -> List<Condition> {
  (a, b) = (byte(0), byte(1))
  fields = [a, b, byte(0, :signed), bits(0, 1, 8), bits(0, 0, 7), bits(0, 8, 8)]
  formulas = [a.plus(b), b.plus(a), a.minus(b), a.scaled(1), a.scaled(-1), a.previous()]
  (c, d) = (a.equals(1), b.equals(1))
  var conditions = fields.map(value => value.equals(1)) + formulas.map(value => value.equals(1))
  conditions.extend([a.equals(2), a.at_least(1), c.negated(), c.negated().negated(), c.begins()])
  conditions.extend([c.once(), c.times(2), c.in_a_row(2), d.once(), always(), at_no_time()])
  conditions.extend([all_of([c]), all_of([c, d]), all_of([d, c])])
  conditions + [all_of([all_of([c]), d]), all_of([all_of([c, d])])]
}

test "challenges have the same conditions just if they're equal as data" {
  plain = Challenge { title: "Plain", goal: always() }
  challenges = near_misses().flat_map(part => [
    Challenge { ..plain, goal: part },
    Challenge { ..plain, pause_if: part },
    Challenge { ..plain, reset_if: part },
    Challenge { ..plain, measure: part },
  ])

  digests = challenges.map(each => of_challenge(each).conditions)
  expect Set.of(digests).size == Set.of(challenges).size
  renamed = of_challenge(Challenge { ..plain, title: "Renamed" })
  expect renamed.conditions == of_challenge(plain).conditions
  expect renamed.title != of_challenge(plain).title
  expect of_challenge(Challenge { ..plain, is_retroactive: true }) == of_challenge(plain)
}

test "runs have the same conditions just if they're equal as data, whatever their splits are called" {
  end = Split { title: "End", reached_if: always() }
  plain = Run { title: "Plain", start_if: always(), splits: [end] }
  runs = near_misses().flat_map(part => [
    Run { ..plain, start_if: part },
    Run { ..plain, pause_if: part },
    Run { ..plain, reset_if: part },
    Run { ..plain, splits: [end, Split { ..end, reached_if: part }] },
    Run { ..plain, splits: [Split { ..end, reached_if: part }, end] },
  ])

  expect Set.of(runs.map(each => of_run(each).conditions)).size == Set.of(runs).size
  expect of_run(Run { ..plain, splits: [Split { ..end, title: "Renamed" }] }) == of_run(plain)
}
