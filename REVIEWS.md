# Reviews

## 2027-01-08, at 41d2d2d
**No bug found.**

### What I tried
- About 48,000 random sessions of a new generator against the tests' model. The challenges and runs shared parts, counts and levels, half the challenges were marked, and they came and went through `revise`, loads, restarts and other sets' bookmarks. Twelve more sessions ran for 250,000 frames, with counts around 32,768 and 65,536. Whatever was kept matched the model.
- In the short ones, each award to a newly added challenge was held against what really happened. One differed: `c.in_a_row(1).begins()`, added on the last frame of its reset, began on the next frame. That's the load's zero count, as NOTES.md gives it.
- 20,000 random bookmarks from each of five earlier versions, built from the history. All resumed, and played on as today's do.
- As an imported package: README.md's first and retroactive examples, no memory at all, 16 MB of it, 500,000 challenges (identical, and each with its own reset), 50,000 runs, 100,000 splits, 3,600 nested `previous()`, and `all_of` with 254 to 5,000 parts. No call took over two seconds.
- The demo, five million frames of clumsy Coin Hop, and odd lines for the assembler.

### For the owner to decide
Each of these follows a written rule, but could hurt a player. Memory and names are as in TICKET.md.

1. **A retroactive challenge can stay out of reach, even after a restart.** This widens the first open question in NOTES.md.
   - Give Guarded+ the goal `byte(2).equals(1).once()`. New on `011`, frames `011`, `011`, `001`, `001` award nothing, and it's `:waiting` at 1/1. Yet both `times(2)` and the plain goal are awarded. The count reaches 1 on the title screen, so the reset beats it. `in_a_row(1)` is stuck too. Neither README.md nor NOTES.md gives this case.
   - So is Guarded+ itself if the game reads its battery on the first frame: new on `010`, then `011`, `011`, `001`.
   - README.md says that it waits "until its goal is unmet or the next `restart`". In both cases a restart only repeats this, so the player has to erase their game, which is what the ticket set out to end.
   - Clean+ new on `001` gets nothing from `101`, `011`, `011`, `001`, though case 6 is awarded.
2. **A removed award can go to the wrong challenge, and then be earned again.** Flag and Flag+ are new on `001`, and frame `001` awards Flag+. Revise to nothing, and then to Flag alone: Flag is `:awarded`, unearned. Revise to both, restart and play `001`: Flag+ is awarded a second time. The pairing rule says so, but rules 1, 12 and 14 of NOTES.md read otherwise, and the mark makes such twins likely. A title is enough too: remove an awarded Flag, later add an unrelated "Flag" that needs `times(1000)`, and it's awarded at once.
3. **A host that loads its set or a state after switch-on gives no retroactive awards** until a restart. New on `001` with no challenges and then revised to Flag+, it waits. So does Guarded+ if it resumes its own bookmark straight after `new`, as rewinding would. This is the second open question.
4. **Someone else's state can earn an award with no play.** For `always().times(600)`, a friend's bookmark from frame 599 is awarded on the next frame. So is a fresh one with 599 written in and its checksum redone.
5. **A bookmark from another moment can hide a broken rule.** Bookmark Clean on `000`, play `100`, `000`, and resume on that memory. It's `:resumed`, and `001` awards it. Only the host can keep a bookmark with its own state.
6. **A `load` locks a counted challenge that has no reset until a restart.** Three without its reset stays at 0/3 through any play.
7. **`new` stops the host on a very deep condition,** where it could fail with a `Problem`. A sum of 262,144 bytes works, and one of a million runs out of stack.

## 2027-01-08, a second review, at 287383f
**No bug found.**

### What I tried
- About 1,000 random sessions against the tests' model, with up to 1,500 challenges and 70 runs, fields of every width and encoding at their extremes, 3 to 200 levels, dense and scattered memory, and `all_of` around 255 and 510 parts. Beside each, a twin was revised again and again, and the two traded bookmarks. Half ran without AVX-512, and 17 more ran as JavaScript. All matched.
- 6,000 bookmarks from each of six earlier commits, resumed and then revised before any frame. All played on as today's do.
- 780,000 forged bookmarks with good checksums, given to their own set or another. About 280,000 were accepted, and were played on, with some revises, and no panic. Bookmarks that were cut at each length, doubled or padded all gave `:history_lost`.
- Eight shapes of set on Coin Hop, with 5,000 challenges each. Seven cost less than the game. The eighth gave each challenge its own sum over the player's position, and cost 1.4 times the game, as README.md warns that such a set may. With 200,000 challenges, removing them all and bringing them back in reverse kept 100,000 awards, in under two seconds.
- Every position that a player can reach in Coin Hop, with each mix of left, right and jump. Nobody leaves the map, and each of the 35 coins can be taken.
- `stet release`, in a copy, which passes.

### For the owner to decide
Each of these looks deliberate, but could hurt a player. Memory and names are as in TICKET.md.

1. **A reset that has a count doesn't work while a run is idle, or during a pause.** Take the reset `byte(1).equals(1).in_a_row(2)`, for a title screen that mustn't be just a flicker. With the plain `byte(1).equals(1)`, none of this happens.
   - A run starts on `byte(0).equals(1).times(2)`. New on `000`, frames `100`, `010`, `010`, `010`, `100` start it, with one count from before the title screen. While `110` is held, it keeps starting and being abandoned.
   - Give Three that reset, and the pause `byte(2).equals(1)`. Frames `100`, `100`, `011`, `011`, `011`, `100` award it, with two counts from the attempt that was quit.
   - Comments in run.stet and challenge.stet say that a reset's counts stand still then, as a time limit needs. But README.md says that a reset works "even during a pause" and "whether or not it's running", and rule 9 of NOTES.md makes no exception.
2. **A loaded state can still give a 51-frame record for Coin Hop.** A run starts on plain `is_in(:playing)`, pauses on `is_in(:paused)`, resets on the title screen and ends at the win. `load` a state that was paused after 850 frames of the autopilot, and play on. Unpausing starts the run, and it finishes in 51 frames, not spliced, where the whole game takes 901. Only a start with a count is locked, though rule 10 reads as if this couldn't happen. The demo's `is_in(:title).ends()` doesn't start there.
3. **A friend's finished time arrives unspliced.** Resume a bookmark that was made after that win, on a new cartridge. There's no event, but `timers` shows `:finished`, 901 frames and `is_spliced: false`. Only a run under way is marked, so a host that takes records from `timers` would break rule 10.
4. **Making tiers easier awards one title twice.** Bronze is `byte(0).at_least(4)`, and Silver needs 8. Frames `400`, `000` award Bronze. Revise them to need 2 and 4. Bronze's award moves to Silver, and frame `200` awards Bronze again. Conditions pair before titles, so this is like the last review's second gap, but takes one `revise` and no removal.
5. **Saving and resuming during a pause drops an award that was only held back.** Held is new on `000`, plays `101`, and resumes its own bookmark of that frame. Frames `001`, `001` award nothing, and it's `:waiting`. If the game never clears that flag, the player has to go back to before it was set.
6. **A run misses a split that begins on the same frame as the one before.** It starts on `byte(0).equals(1)`, and its splits are the `begins()` of the other two bytes being 1. After `100`, `111`, `111`, `111` it's still running, since it reaches at most one split on a frame.
