# trophy
This package adds challenges and timed runs to a finished game, without changing the game. You describe what to look for in the console's memory, such as crossing a level without jumping. After each frame you pass that memory to a `Cartridge`, and it tells you which challenges were won and how the runs are going.

It works on any block of bytes, and thousands of ordinary challenges take less time than the game does. It comes with a toy console and a platform game, Coin Hop, to try it on.

## A first program
Make a program, and add the package to it:

```sh
stet new hello tool empty
cd hello
stet add PATH/TO/THIS/FOLDER fans/trophy
```

Put this in src/main.stet. It lets an autopilot play Coin Hop, with one challenge and one run.

```stet
import fans/trophy { Cartridge, Challenge, Run, Split }
import fans/trophy/coin_hop
import fans/trophy/condition { all_of, byte, flag }
import fans/trophy/console { Machine }

fn main() {
  // Coin Hop keeps its mode in byte 1 and its level in byte 2, and sets a bit of byte 5 in a jump.
  (on_title_screen, has_won) = (byte(1).equals(0), byte(1).equals(3))
  (is_past_level_1, is_jumping) = (byte(2).equals(1), flag(5, 2))

  no_jumping = Challenge {
    title: "Cross level 1 without jumping",
    goal: all_of([is_past_level_1.begins(), is_jumping.once().negated()]),
    reset_if: on_title_screen,
  }

  whole_game = Run {
    title: "Win the game",
    start_if: on_title_screen.ends(),
    splits: [Split { title: "The end", reached_if: has_won }],
    reset_if: on_title_screen,
  }

  rom = coin_hop.rom()
  var machine = Machine.new()
  var cartridge = Cartridge.new(machine.memory, [no_jumping], [whole_game])
  for frame in 0..=900 {
    machine.play_frame(rom, coin_hop.autopilot(machine))
    for event in cartridge.frame(machine.memory) {
      match event {
        :awarded(_) => Console.print("Frame {frame}: {no_jumping.title}")
        :finished(time) => Console.print("{whole_game.title}: {time.frames} frames")
        else => {}
      }
    }
  }
}
```

Then `stet run src/main.stet` prints:

```text
Frame 296: Cross level 1 without jumping
Win the game: 900 frames
```

For a longer tour, run `stet run demo/main.stet` in this folder.

## Conditions
A **condition** is true or false on each frame. You build one from **fields**, which are numbers in memory.

| For | Write |
|-|-|
| A field | `byte(address)`, `word(address)`, or `bits(address, first_bit, width)` for up to 32 bits. Add `:signed`, `:decimal` for packed digits, or `:ones` for the number of set bits |
| Arithmetic | `a.plus(b)`, `a.minus(b)`, `a.scaled(256)` |
| A comparison | `flag(address, bit)`, `a.equals(3)`, `at_least`, `at_most`, `below`, `a.matches(b)`, `a.exceeds(b)` |
| What changed since the last frame | `a.previous()`, `a.change()`, `changed()`, `increased()`, `decreased()`, and for a condition `c.begins()`, `c.ends()` |
| Logic | `all_of([…])`, `any_of([…])`, `c.negated()`, `always()`, `at_no_time()` |
| A **count** of the frames on which a condition has held | `c.once()`, `c.times(10)`, `c.in_a_row(60)`. A time limit is `always().times(600).negated()` |

`Cartridge.new` fails if a condition reads a field outside memory, or its arithmetic could overflow. `at_most(Int.max_value())` is just `always()`, so it reads no field.

## Challenges
A challenge has a **goal**, and may have a **pause** (`pause_if`) and a **reset** (`reset_if`). All three are conditions. A pause holds the counts still. A reset ends the attempt and clears the counts, even during a pause.

A challenge is **armed** when it can be won, and is then awarded on the first frame that meets its goal with no pause and no reset. If its goal is already met as the console is switched on, or is met during a reset, it's **waiting** instead, and isn't armed until the goal is unmet. During a reset, a goal also counts as met if it would be with its counts at zero.

Events name a challenge or a run by its position in your list. `statuses` says which challenges are armed, waiting or awarded, and `progress(index)` says how far one has come toward its goal, or toward its `measure` if you give it one. Make the cartridge as the console is switched on, and call `restart(memory)` if it's switched off and on again. It's up to you to keep awards between sessions, and to hand them back with `mark_awarded(index)`.

Some games keep their progress on a battery. To reward what a player has already done, make the challenge **retroactive** with `is_retroactive: true`. It's then armed after `new` or `restart` whatever the memory says, and stays so through a reset that has held since then, such as a title screen.

## Runs
A run starts when `start_if` becomes true, and then reaches its **splits** in order. The last split finishes it. A pause stops its clock, and a reset abandons it. `timers` has each run's times, in frames.

## Saved states
When the console saves a state, call `bookmark()`, and keep those bytes with it. When the console loads that state, call `resume(memory, bookmark)`. The counts and timers go back to what they were, and each time that comes back has `is_spliced` set. A **spliced** time wasn't played in one piece, so don't treat it as a record.

If the state has no bookmark, call `load(memory)`. A `resume` does the same, and returns `:history_lost`, if its bookmark is damaged or has another value for a field that the cartridge reads. A load drops every run. It also can't know what came before, so until their next reset or a restart:
- A challenge that has counts is **locked**, which means that it can't be won.
- Every run is **tainted**. If its start has counts, it's locked too, and can't start. Otherwise each of its times is spliced.

Neither call gives an award by itself, since a goal that the loaded state meets is waiting. Bookmarks from earlier versions of this package still work.

## Changing the set
Your **set** is your list of challenges and runs. To change it during play, call `revise(memory, challenges, runs)` between frames, with the memory as you last passed it. It pairs each one with at most one of the old set: first by title and conditions, then by title, and then by conditions.

| It returns | If it's paired | What happens to it |
|-|-|-|
| `:kept(old_position)` | With the same conditions | It goes on as if nothing had happened |
| `:mended(old_position)` | Only by title | It keeps any award, and otherwise starts as after a load |
| `:new` | With none | It starts as after a load |

A challenge that's removed and later added again gets its award back. A bookmark fits other sets too, and `resume` returns `:partly_resumed` if it only covers some of this one.

NOTES.md has the finer rules for all of these calls.

## Limits
**Resets**
- Counts inside a reset stand still during a pause, and while a run isn't running, as a time limit needs. So the reset `byte(1).equals(1).in_a_row(2)` can't come to hold then. `all_of([byte(1).equals(1), byte(1).previous().equals(1)])` can.
- A goal is only tried with its counts at zero on the frames of its reset, and whatever the new attempt counts is earned. So `all_of([place.once(), jump.once().negated()])` is awarded to a player who jumped, and is still in the place after a one-frame reset.
- Clearing a count makes its `ends()` hold for a frame. That doesn't earn the goal `c.in_a_row(2).ends()`, but it does earn one that counts it or looks back on it, such as `c.in_a_row(2).ends().once()`.
- It also earns a retroactive goal such as `c.once().ends()`, as the reset that the console was switched on with ends.

**Runs**
- A run reaches at most one split on a frame. If two splits are `begins()` and begin together, the second is missed until it begins again.

**Saved states**
- A load locks a challenge that has a count and no reset until a restart, or until a bookmark without the lock is resumed. The same goes for a run's taint.
- If a pause is holding an award back, saving and resuming drops it. The goal has to be unmet and then met again.
- `resume` only compares the fields that the conditions read, so a bookmark from another moment can fit, and hide a broken rule. It's your job to keep each bookmark with its own state.
- Playing on from anyone's state can earn an award, even if it was saved one frame short of the goal. A bookmark's checksum catches damage, but doesn't stop someone from forging counts or times.

**Retroactive challenges**
- One still waits if its goal becomes met during a later reset, even if that's only by the clearing of its counts. If the game shows a logo, and then reads its battery on the title screen, a restart won't help. Make the logo part of the reset, or make the title screen the pause.
- One also waits if its goal is met as a state loads, or as `revise` adds it, mends it or makes it retroactive. A restart arms it, unless you always load a state or a set straight afterward.

**Changing the set**
- A title that you reuse takes its award along, even to an unrelated goal, and even if it was removed in between. Give a different challenge a title that you haven't used.
- A removed award can go to a new challenge that only has the same conditions. If the first one then comes back, it can be earned again.
- Titles and conditions are compared by 64-bit digests, so someone who set out to could make two pass for the same.

**Size and speed**
- The cost follows what changes in memory, so thousands of challenges that count in every level, or that each have a sum of their own, can cost more than the game. Tie a challenge to its level inside what it counts, or by its pause or its reset.
- Conditions can be nested tens of thousands deep, but at a million `new` runs out of stack, and stops your program.
- Passing another size of memory, or the position of a challenge that doesn't exist, is a panic. So may be giving `coin_hop.autopilot` a machine that's running another game.

## Speed
On one core of an AMD EPYC, Coin Hop takes 2.5 µs a frame, and a cartridge with 20,000 challenges and 50 runs adds 0.5 µs. That cartridge holds about 4 MB, and takes 30 to 50 ms to make or revise. Its bookmarks have about 560 KB, and take 20 µs to make and 40 µs to resume. You can drop the challenges once the cartridge is made. engine/README.md has more timings, and says how it works.

## What's proved and what's tested
The code in engine/ works out from memory whether each condition holds. **That its answers are right is only tested.** The proofs take those answers as given, and cover the calls that return.

These are proved of every challenge:
- `frame` reports each new award exactly once. It only awards a challenge that was armed, on a frame that meets its goal with no pause and no reset.
- `new`, `load`, `resume` and `restart` award nothing, and `mark_awarded` awards just the challenge that you name.
- No call takes an award from a challenge that stays in the set.
- After `new` or `restart`, a retroactive challenge is armed or already awarded.

These are proved too, except of most goals that are a `begins()` or an `ends()`, or an `all_of` with one as a part, as in the first program. **For those goals they're only tested.**
- A frame gives each challenge the status that checking it would give, even if the cartridge skipped it. So one that's armed does get its award.
- A goal that becomes met on a frame of its reset isn't armed, unless it's retroactive and that reset has held since switch-on.
- A goal that's met as a state loads isn't armed. One that's met at a `revise` is only armed if it's kept and was armed before.
- If a retroactive goal is met at switch-on and stays met, pauses and resets only delay its award, unless a state is loaded. It's only tested that a `revise` doesn't end this, and that it isn't made to wait for previous values.

These are proved of runs:
- Each start, split, finish or abandoned run is reported once, with the right time, even if the cartridge skipped the run. A pause adds no time, and a reset beats a start, a split and a finish.
- A load drops every run, and taints it unless its reset holds. A frame only lifts a taint during that reset. Which resets lift one is only tested.
- A start is spliced just if its run was tainted, and a run that a load has locked gets no event. Finding the counts in its start is only tested.
- After any `resume`, whatever the bytes, each timer that's running or shows any frames is spliced.

These are proved of `revise` and of bookmarks:
- If `revise` fails, it changes nothing. Nothing in the old set is paired twice, and a kept or mended challenge is awarded just if it was before.
- The step that pairs them always pairs a title that's in each list once with itself. The step that moves awards remembers each removed one, and only gives it to a new challenge with the same title or conditions. The rest of pairing and of giving awards back is only tested.
- No bytes can cause a panic while they're read and checked as this set's own bookmark. Restoring a forged one, playing on from it, and reading bytes as the first version's or another set's are only tested. A damaged bookmark may be read in those ways too.

Inside the engine, it's proved that a count moves just as if no frame were skipped, and that no condition is ruled out of a level in which it can hold. Giving a count the right condition, pause and reset is only tested, and so is choosing which fields to ignore in a level.

The rest is only tested:
- Every public call is compared with a plain model that checks every condition on every frame. The tests use random conditions and play, Coin Hop, and every four-frame play of a few small challenges. That covers the engine's answers, progress, bookmarks and changes of set.
- Without that model, the tests check that standing still after a load earns nothing, and that nothing is awarded or timed because of what a load had to guess. They also check that making a challenge retroactive changes nothing about the others.
- The tests keep bookmarks of each earlier format, and resume them.
- The console, its assembler and the game have tests of their own, and scripts check the speed and the program above.

About 450 indexes, sums and conversions inside the package are checked as it runs, and would panic, as would a check in `new` that the proofs about skipping rely on. No input is known to fail one.
