// Generates the challenges and runs that fans of Coin Hop might write.
import random { Rng }
import trophy { Challenge, Run, Split }
import trophy/coin_hop { coins, is_in, is_jumping, level, lives, tile, x, y }
import trophy/condition { Condition, all_of, always, any_of, at_no_time }

fn place(edit rng: Rng) -> Condition {
  left = 2 + rng.below(74)
  all_of([level().equals(rng.below(3)), x().at_least(left), x().at_most(left + rng.below(12))])
}

fn deed(edit rng: Rng) -> Condition {
  match rng.below(6) {
    0 => is_jumping().begins()
    1 => coins().increased()
    2 => x().decreased()
    3 => y().equals(2 + rng.below(5))
    4 => tile(u8(rng.below(80)), u8(2 + rng.below(5))).changed()
    else => lives().decreased()
  }
}

// These are hard, so that most of them are still in play at the end. An awarded one costs less.
fn goal(edit rng: Rng) -> Condition {
  (here, there, act) = (place(edit rng), place(edit rng), deed(edit rng))
  match rng.below(5) {
    0 => all_of([here, act, coins().at_least(20 + rng.below(20))])
    1 => all_of([here, act]).times(10 + rng.below(200))
    2 => all_of([here, act.negated()]).in_a_row(60 + rng.below(600))
    3 => all_of([here.once(), there.begins(), act.once().negated(), coins().equals(rng.below(36))])
    else => all_of([
      here.begins(),
      coins().at_least(rng.below(36)),
      always().times(rng.below(200)).negated(),
    ])
  }
}

pub fn challenge(edit rng: Rng) -> Challenge {
  slip = match rng.below(4) {
    0 => level().changed()
    1 => lives().decreased()
    2 => deed(edit rng)
    else => at_no_time()
  }

  Challenge {
    title: "Generated",
    goal: goal(edit rng),
    pause_if: is_in(:paused),
    reset_if: any_of([is_in(:title), slip]),
  }
}

pub fn run(edit rng: Rng) -> Run {
  Run {
    title: "Generated",
    start_if: place(edit rng),
    splits: List.filled_by(3, _ => Split { title: "Place", reached_if: place(edit rng) }),
    pause_if: is_in(:paused),
    reset_if: is_in(:title),
  }
}
