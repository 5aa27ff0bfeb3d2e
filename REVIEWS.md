# Reviews

## 2027-01-08, at 41d2d2d
**No bug found.**

### What I tried
- About 48,000 random sessions of a new generator against the tests' model. The challenges and runs shared parts, counts and levels, half the challenges were marked, and they came and went through `revise`, loads, restarts and other sets' bookmarks. Twelve more sessions ran for 250,000 frames, with counts around 32,768 and 65,536. Whatever was kept matched the model.
- In the short ones, each award to a newly added challenge was held against what really happened. One differed: `c.in_a_row(1).begins()`, added on the last frame of its reset, began on the next frame. That's the load's zero count, as NOTES.md gives it.
- 20,000 random bookmarks from each of five earlier versions, built from the history. All resumed, and played on as today's do.
- As an imported package: README.md's first and retroactive examples, no memory at all, 16 MB of it, 500,000 challenges (identical, and each with its own reset), 50,000 runs, 100,000 splits, 3,600 nested `previous()`, and `all_of` with 254 to 5,000 parts. No call took over two seconds.
- The demo, five million frames of clumsy Coin Hop, and odd lines for the assembler.

### For the owner to decide
Each of these follows a written rule, but could hurt a player. Memory and names are as in TICKET.md.

1. **A retroactive challenge can stay out of reach, even after a restart.** This widens the first open question in NOTES.md.
   - Give Guarded+ the goal `byte(2).equals(1).once()`. New on `011`, frames `011`, `011`, `001`, `001` award nothing, and it's `:waiting` at 1/1. Yet both `times(2)` and the plain goal are awarded. The count reaches 1 on the title screen, so the reset beats it. `in_a_row(1)` is stuck too. Neither README.md nor NOTES.md gives this case.
   - So is Guarded+ itself if the game reads its battery on the first frame: new on `010`, then `011`, `011`, `001`.
   - README.md says that it waits "until its goal is unmet or the next `restart`". In both cases a restart only repeats this, so the player has to erase their game, which is what the ticket set out to end.
   - Clean+ new on `001` gets nothing from `101`, `011`, `011`, `001`, though case 6 is awarded.
2. **A removed award can go to the wrong challenge, and then be earned again.** Flag and Flag+ are new on `001`, and frame `001` awards Flag+. Revise to nothing, and then to Flag alone: Flag is `:awarded`, unearned. Revise to both, restart and play `001`: Flag+ is awarded a second time. The pairing rule says so, but rules 1, 12 and 14 of NOTES.md read otherwise, and the mark makes such twins likely. A title is enough too: remove an awarded Flag, later add an unrelated "Flag" that needs `times(1000)`, and it's awarded at once.
3. **A host that loads its set or a state after switch-on gives no retroactive awards** until a restart. New on `001` with no challenges and then revised to Flag+, it waits. So does Guarded+ if it resumes its own bookmark straight after `new`, as rewinding would. This is the second open question.
4. **Someone else's state can earn an award with no play.** For `always().times(600)`, a friend's bookmark from frame 599 is awarded on the next frame. So is a fresh one with 599 written in and its checksum redone.
5. **A bookmark from another moment can hide a broken rule.** Bookmark Clean on `000`, play `100`, `000`, and resume on that memory. It's `:resumed`, and `001` awards it. Only the host can keep a bookmark with its own state.
6. **A `load` locks a counted challenge that has no reset until a restart.** Three without its reset stays at 0/3 through any play.
7. **`new` stops the host on a very deep condition,** where it could fail with a `Problem`. A sum of 262,144 bytes works, and one of a million runs out of stack.
