# trophy
An add-on cartridge that watches a console's memory after each frame, awards challenges and times runs. You build conditions by calls. It compiles them into one flat graph with shared reads, and reevaluates only what a frame affects. It works on any block of bytes, and comes with a toy console and a platform game, Coin Hop.

Add it with `stet add PATH/TO/THIS/FOLDER fans/trophy`, and then:

```stet
import fans/trophy { Cartridge, Challenge }
import fans/trophy/coin_hop
import fans/trophy/condition { all_of, byte, flag }
import fans/trophy/console { Machine }

fn main() {
  challenges = [
    Challenge {
      title: "Cross level 1 without jumping",
      goal: all_of([byte(2).equals(1).begins(), flag(5, 2).once().negated()]),
      reset_if: byte(1).equals(0),  // The title screen.
    },
  ]

  rom = coin_hop.rom()
  var machine = Machine.new()
  var cartridge = Cartridge.new(machine.memory, challenges)
  for frame in 0..600 {
    machine.play_frame(rom, coin_hop.autopilot(machine))
    for event in cartridge.frame(machine.memory) {
      if event is :awarded(index) { Console.print("Frame {frame}: {challenges[index].title}") }
    }
  }
}
```

That prints `Frame 296: Cross level 1 without jumping`. For a longer tour, with screens, progress bars, split times, a change of set and a saved state, run `stet run demo/main.stet`.

## Conditions
| For | Write |
|-|-|
| A field | `byte(address)`, `word(address)`, or `bits(address, first_bit, width)` for up to 32 bits. Add `:signed`, `:decimal` for packed digits, or `:ones` to count set bits |
| Arithmetic | `a.plus(b)`, `a.minus(b)`, `a.scaled(256)` |
| A comparison | `flag(address, bit)`, `a.equals(3)`, `at_least`, `at_most`, `below`, and between values `a.matches(b)`, `a.exceeds(b)` |
| What changed | `a.previous()`, `a.change()`, `changed()`, `increased()`, `decreased()`, and for a condition `c.begins()`, `c.ends()` |
| Logic | `all_of([…])`, `any_of([…])`, `c.negated()`, `always()`, `at_no_time()` |
| A count of frames in this attempt | `c.once()`, `c.times(10)`, `c.in_a_row(60)`. A time limit is `always().times(600).negated()` |

A **Challenge** is awarded on the first frame that meets its `goal` with no pause and no reset. `pause_if` holds its counts still. `reset_if` ends the attempt and clears them, even during a pause. A goal that's met as the cartridge starts, as a state loads, or during a reset is `:waiting`, and has to be unmet before it can be earned, though a retroactive challenge can skip that at switch-on. On a frame of its reset, a goal also counts as met if it would be with all its counts at zero, so clearing a jump doesn't earn "get there without jumping" for a player who's already there. Playing on from a loaded state can earn an award, whoever saved it, even if that was one frame short of the goal.

A **Run** starts when `start_if` becomes true, reaches its `splits` in order, and has a pause too, and a reset that works during it. Its times are in frames. The counts in its start are zero on every frame of its reset, whether or not it's running, so each attempt needs its own. It can't count what happens during that reset, but it can count the reset's `ends()`.

**Counts inside a reset stand still** during a pause, and while a run isn't running, as a time limit needs. So the reset `byte(1).equals(1).in_a_row(2)` can't come to hold then. For a two-frame reset that can, use `previous()`:

```stet
reset_if: all_of([byte(1).equals(1), byte(1).previous().equals(1)])
```

A `load` may land in the middle of an attempt, so it locks every run. If the start has counts, they're lost, so the timer stays idle and there are no events. Any other run still starts, but is marked `is_spliced` from each start. The lock lasts until a restart, or a reset that would hold whatever the counts were and whatever previous values the load had to guess. The loaded state can itself meet that reset, as on a title screen. A bookmark keeps the lock.

## Rewarding what's already done
A game that keeps its progress on a battery may meet a goal as it's switched on. Mark a challenge with `is_retroactive: true`, and the player needn't start over:

```stet
gems = Challenge {
  title: "Find all eight gems",
  goal: byte(0, :ones).equals(8),
  reset_if: byte(1).equals(0),  // The title screen.
  is_retroactive: true,
}

var cartridge = Cartridge.new([0xff, 0], [gems])
Console.print("{cartridge.statuses}")          // [armed]
Console.print("{cartridge.frame([0xff, 0])}")  // []
Console.print("{cartridge.frame([0xff, 1])}")  // [awarded(0)]
```

It's `:armed` after `new` or `restart`, whatever the memory, and is awarded on the first frame that meets its goal with no pause and no reset. Its counts, previous values and progress are as usual.

If its reset holds in the memory that you pass to `new` or `restart`, no attempt has begun. So it stays `:armed` for as long as that reset holds without a break, whatever its goal does, and the game can read its battery on the title screen. A `load` or a `resume` ends this, and a `revise` doesn't if the challenge is kept and still marked.

In two cases it's still `:waiting`, until its goal is unmet:
- Its goal becomes met on a frame of any later reset, since a reset beats a success. **If the game does that each time it's switched on, a restart won't help,** as when it shows a logo first, and then reads its battery on the title screen. Make the logo part of the reset, or make the title screen the pause.
- Its goal is met as a state loads, or as `revise` adds, mends or marks it, since neither gives an award by itself. A `restart` arms it again, but that won't help if you always load a state straight after one.

The mark isn't one of its conditions. A challenge that only gains or loses it is kept, and the same bookmarks fit. Runs have no such mark.

## The cartridge
| Call | When |
|-|-|
| `Cartridge.new(memory, challenges, runs)` | At power-on. It fails if a field is outside memory, or arithmetic could overflow |
| `frame(memory)` | After each frame. It returns awards, starts, splits, finishes and abandoned runs |
| `progress(index)`, `statuses`, `timers` | At any time |
| `mark_awarded(index)` | For an award from an earlier session. Keeping those is up to you |
| `bookmark()` | When the console saves a state. Keep these bytes with it |
| `resume(memory, bookmark)` | When the console loads that state. Counts, locks and timers go back to what they were, and each timer that's running or shows any frames is marked `is_spliced`, whoever saved it |
| `load(memory)` | When it loads a state with no bookmark. Runs are dropped. A challenge that has counts is `:locked` until its next reset, and so is every run, as above. With no reset, that lasts until a restart, or until a bookmark without the lock is resumed. Whatever needs previous values waits for real ones, usually for a frame |
| `restart(memory)` | When it's switched off and on |
| `revise(memory, challenges, runs)` | Between frames, to change the set |

If a bookmark is damaged, or has another value for a field that both its set and this one read, `resume` does a `load` and returns `:history_lost`. The rest of memory isn't compared, so it's the host's job to keep each bookmark with its own state. Bookmarks from earlier versions of this package still work, though only with the conditions that made them, and those versions can't read today's.

## Changing the set
Call `revise` between frames, with the memory as you last passed it. It plays no frame, and from then on positions are those of the new lists. It fails as `new` does, and then changes nothing.

```stet
added = Challenge { title: "Reach level 3", goal: byte(2).equals(2) }
renamed = Challenge { ..challenges[0], title: "Feet on the ground" }
revision = cartridge.revise(machine.memory, [added, renamed])
Console.print("{revision.challenges}")  // [new, kept(0)]
```

Each challenge is paired with at most one of the old set: first those with the same title and conditions, then the same title, and then the same conditions, each time in list order. **So a title that you reuse takes its award along,** even to a goal that has nothing to do with the old one, and even if it was removed in between. Give a different challenge a title that you haven't used. Conditions are the same if the goal, pause, reset and measure are all equal as data, so reordering an `all_of` changes them. Runs pair likewise, ignoring their splits' titles. Titles and conditions are compared by 64-bit digests, so someone who set out to could make two pass for the same.

| It returns | If it's paired | A challenge | A run |
|-|-|-|-|
| `:kept(old_position)` | With the same conditions | Goes on as if nothing had happened | The same, and isn't spliced |
| `:mended(old_position)` | Only by title | Keeps its award, or starts as after a `load` | Is dropped, as by a `load` |
| `:new` | With none | Starts as after a `load` | The same |

A mended or new one can use the counts and previous values that it shares with a kept one, as NOTES.md says. The cartridge remembers the awarded challenges that were removed. At a later `revise`, the new ones are paired with those in the same three steps, and get their awards back. If a field that both sets read has another value than before, the set changes and the awards carry over, but the rest is a `load`.

A bookmark fits other sets too, given the same size of memory, so you needn't keep the set that made it. The kept challenges and runs come back, and the others start as after a `load`. `resume` returns `:resumed` if all of this cartridge's are kept, `:partly_resumed` if only some are, and otherwise `:history_lost`.

## Speed
bench/main.stet times the cartridge's calls, compiling included, on long spells of play. On one core of an AMD EPYC, where Coin Hop itself takes 2.5 µs a frame:

| Spell | What it is | In all | A frame |
|-|-|-:|-:|
| `coin_hop` | Four hours with 20,000 challenges and 50 runs, and progress, bookmarks and resumes | 0.5 s | 0.5 µs |
| `large` | An hour of a game with 64 KB and 30 levels, whose 5,000 challenges read 10,000 scattered fields | 0.3 s | 1.4 µs |
| `no_levels` | The same, but every challenge counts in every level | 2.4 s | 11 µs |
| `flicker` | 10,000 frames, on each of which 5,000 counts start or stop | 15 ms | 1.3 µs |
| `tiny` | Four hours with five challenges and a run | 55 ms | 0.06 µs |

In `coin_hop`, compiling takes about 30 ms, a bookmark 20 µs and a resume 40 µs, or 0.3 ms just after a `load`. A `revise` takes 30 to 50 ms, and a resume from another set 5 ms. A bookmark has about 560 KB, and the cartridge holds about 4 MB. You can drop the challenges once they're compiled. Without AVX-512, the first two spells take 0.6 s and 0.5 s.

Thousands of ordinary challenges cost less than the game. But the cost follows what changes, so a set like `no_levels` may cost more. A field sleeps through the levels that don't need it, so tie a challenge to its level inside what it counts, or by its pause or its reset. The cartridge works out which field is the level, and leaves fields awake while that keeps changing. It still copies every field on every frame, for previous values and bookmarks.

## The engine
| In engine/ | Its job |
|-|-|
| compiler, wiring | Turn conditions into one list of shared nodes |
| doubt | Says how long each challenge and run has to wait after a `load` |
| sure_reset | Says whether a reset is sure to hold after a `load` |
| pulses, scenes | Find the goals that can only be met as something begins, and the fields that can sleep |
| layout | Shares the nodes out among the next three |
| clearing | Adds the gates that say whether a reset's clearing would meet a goal |
| mirror, fields, numbers | Find the bytes that changed, and the comparisons that they flip |
| logic | Spreads those flips through AND gates |
| counters | Keeps counts in rows of 32, which sleep until something changes |
| circuit | Runs them all, and says which challenges and runs need a look |

## What's proved and what's tested
The engine works out from memory whether each goal, pause, reset, start and split holds. **That its answers are right is only tested.** The proofs take them as given, and cover the calls that return.

Proved of awards:
- `frame` reports each new award exactly once, and never one that's already held.
- It only awards a challenge that was armed, on a frame that meets its goal with no pause and no reset.
- `new`, `load`, `resume` and `restart` award nothing.
- `mark_awarded` awards that one challenge, and changes no other status and no timer.
- No call takes an award from a challenge that stays in the set.
- After `new` or `restart`, a retroactive challenge is armed or already awarded.

Proved of when a challenge can be earned:
- Skipping a challenge changes nothing. After `frame`, `load` or `restart`, it has the status that checking it would give, except that `restart` arms a retroactive one. So one that's armed does get its award.
- A goal that becomes met on a frame of its reset isn't armed, unless the challenge is marked and that reset has held since switch-on.
- A goal that's met as a state loads isn't armed. One that's met at a `revise` is only armed if it's kept and was armed before.
- If a retroactive goal is met at switch-on and stays met, pauses and resets only delay its award, to the first frame with neither. If its reset holds at switch-on, it stays armed for as long as that does. A load or a resume ends both. **It's only tested that a `revise` keeps them, and only for a kept challenge, and that the wait for previous values only follows a load or a `revise`.**

**Those four are only tested for most goals that are a `begins()` or an `ends()`, or an `all_of` with one as a part,** such as the first example above. For such a goal, they only prove whether it's `:locked`. The proofs of awards cover every goal.

Proved of `revise`:
- If it fails, it changes nothing.
- No old challenge or run is paired twice, and a kept or mended challenge is awarded just if it was before. The step that pairs them always pairs a title with itself if it's in each list once. **It's only tested that this step is given the right titles and chooses the other pairs well, and that `revise` takes up the new list's marks.**
- The step that moves the awards remembers each one that it removes. It only gives one to a new challenge with the same title or conditions, and only forgets it once such a challenge has an award. **The rest is only tested: that titles and conditions are told apart, that removed awards last through other calls, and that each comes back just once.**

Proved of runs:
- Skipping a run changes nothing. Each start, split, finish or abandoned run is reported once, with the right time.
- A pause adds no time and no split, and a reset beats a start, a split and a finish.
- `load`, and a `resume` that returns `:history_lost`, leave every timer idle. They lock each run, unless its reset holds.
- A run that's been dropped and locked gets no event and no time if its start has a count. **Finding those counts is only tested.** A start is spliced just if its run was locked, and no later frame of that attempt takes the mark away.
- After any `resume`, whatever the bytes, each timer that's running or shows any frames is spliced.
- `frame` locks no run, and only lifts a lock on a frame of its reset. `restart` lifts them all. **Which resets lift a lock is only tested.**

Proved of the engine's parts:
- A count of any real size moves on each frame just as if it were never skipped, and gains nothing during a pause. **Giving it the right condition, pause and reset is only tested.**
- No condition is ruled out of a level in which it can hold. **Choosing from that which fields may sleep is only tested.**
- No bytes can cause a panic while the checksum, fields and counts of this set's own bookmark are checked. **The rest of `resume` is only tested:** restoring a forged bookmark, playing on from it, and reading the first version's or another set's. A damaged one may be read in those ways too.

Only tested:
- That the engine's answers and the progress are right, and that no `begins()` or `ends()` goal is missed. Tests compare every public call with a plain model: on random conditions and play with levels, loads and friends' bookmarks, on Coin Hop, and on every four-frame play of a few small challenges. A script checks that the long spells give the first version's answers, apart from the times that a `resume` now splices.
- That a goal which only its counts keep unmet counts as met during a reset. Beside the model, random mixes of places, counts and their beginnings have to award nothing to a player who stands still after one.
- That sleeping fields change no answer. Beside the model, about 800 small goals are each played with and without sleep, under nine pairs of a pause and a reset.
- That a reset clears the counts in a run's start. After one, random starts have to do what they would on a new cartridge.
- That a bookmark brings back the counts, locks and timers, and that earlier versions' bookmarks still work. The tests keep each version's bookmark of a small set and of a large one with levels, and pin the layout of sets of 5,000 and 20,000 challenges.
- That a kept challenge or run goes on as if the set had never changed, and a new one starts as after a load. Random packs of them come and go, through `revise` and bookmarks, and each is compared with a model of its own. What a new challenge shares has to be what really happened, or the load's guess, however the fields sleep. A script checks a change to 20,000 challenges, and its speed.
- That a mark changes nothing about the other challenges, and that the same bookmarks fit. Random sets are played with and without their marks.
- That a `load` knows which challenges have counts, and that nothing is awarded on the frames after it while memory stands still.
- That nothing is awarded, unlocked or timed because of the previous values that a `load` has to guess. Random conditions without counts, and runs whose starts count them, are held against what really happened.
- That a run which is added, mended or missing from a bookmark is locked too. Random starts that come by a state in each way have to be spliced until a reset really happens.
- The speed, the console, the assembler and the game.

Checked at run time, with a panic:
- The size of the memory and the index of the challenge that you pass.
- That `coin_hop.autopilot` is given a machine whose player is on the map, which another ROM's may not be.
- How deeply a condition is nested. `new` sets no limit. Tens of thousands of levels compile, though that can take seconds, but it runs out of stack on a million.
- That each wire is laid out to notify its challenges and runs. `new` checks this once, and the proofs about skipping rely on it.
- About 450 indexes, sums and conversions inside the package, most of them on ids that the engine made itself. No input is known to fail one. Tests try the largest numbers, the ends of memory and each kind of forged number.
