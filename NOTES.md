# Notes

## Rules that must always hold
1. Nobody gets the same award twice, and nobody loses one, even when the set changes. If a title is in my set once, before and after a change, its award stays with it.
2. Neither loading a saved state nor changing the set gives me an award by itself, and a load never gives me an unspliced time for a start that I didn't play.
3. If I break a challenge's rule on the frame that I finish it, I don't get the award. On a frame of its reset, a goal also counts as met if it would be with its counts at zero, so clearing them doesn't earn it. This reaches only the frame of the reset, and whatever the new attempt counts is earned.
4. If my game already meets a retroactive challenge's goal when I switch on, I don't have to undo anything to earn it, and the reset that I switched on with breaks no rule.
5. While a challenge or a run is paused, nothing counts toward it, and nothing from before a run's reset counts toward its next start. But counts inside a reset stand still during a pause and while a run isn't running, so one that needs them doesn't happen then.
6. I get exactly the awards, progress and split times that I'd get if every condition were checked on every frame. A kept challenge or run gives the same ones as if the set had never changed.
7. Thousands of ordinary challenges take less time than the game does.
8. A bookmark that an earlier version made still works.
9. Nothing in the console's memory or in a bookmark can make the cartridge stop the game.

## Other rules
### Conditions and challenges
- In a `:decimal` field, a digit from 10 to 15 counts at its face value.
- Nothing is counted on the memory that's passed to `new`, `restart`, `load` or `resume`. Except with a bookmark, previous values start equal to the current ones, so nothing "changes" or "begins" there, and a run whose start already holds doesn't start.
- Neither a pause nor a reset stops or clears previous values, so a change that happens during a pause is never counted.
- Counts inside `pause_if` go on during the pause, so `pause_if: c.once()` lasts until the next reset. A reset clears them, and its own counts too.
- When a goal is tried with its counts at zero, a `begins()` in it holds if its condition then would, unless that really held on both this frame and the last. So a count that's only reached on the reset's own frame doesn't earn its `ends()` either.
- Progress is 0 during a reset and while a challenge is locked, and is full once it's awarded.

### Retroactive challenges
- An armed one banks its goal if that's met at switch-on, during a reset that has held since then, or on a paused frame with no reset. A reset then only holds the award back. The goal stays banked until it's unmet, or a state is loaded, even the player's own.
- One whose reset holds at switch-on is opening, and stays armed whatever its goal does. That ends with the first frame without the reset, or with a `load` or a `resume`. It lasts through a `revise` if the challenge is kept, and is retroactive in both sets.
- `is_retroactive` isn't one of a challenge's conditions, so the same bookmarks fit. A kept challenge for which it changes keeps its status, and any goal that it has banked. The change counts from the next frame.

### Runs
- A run reaches no split on the frame that starts it, and its start is ignored while it's running.
- A reset works during a pause. The counts in a start are zero on every frame of the reset, whether or not the run is running, so it can't count what happens then, but it can count the reset's `ends()`.
- A load or a restart drops a run with no `abandoned` event.

### Loads
- After a `load` the previous values are only a guess. So a challenge whose conditions look back n frames isn't armed or unlocked until n frames have been played, and such a run doesn't start. A challenge that looks back just one frame doesn't wait, unless the guess could fake its reset, or hide a goal that can stay met.
- A lock or a taint is only lifted by a reset that would hold whatever the counts and the guesses were, so a time limit running out doesn't lift it. The loaded state can itself meet that reset, as on a title screen.
- For a run's taint, a comparison that reads a count or a guess is unknown, even if every value would give the same answer. So is a `begins()` that reads one, except that it's known to be false if its condition is known to be false now. The rest of the reset has to decide it, as `title` can in `any_of([title, time_limit])`.
- If a run's start counts something that looks back n frames, its counts stay at zero until the nth frame after a `load`, even if the taint has been lifted. Otherwise they could count the guess.

### Bookmarks
- A bookmark keeps the locks, the taints and the counts in a run's start. A `resume` only splices a timer that's running or shows any frames, whoever saved it, so a later start isn't spliced unless the run is tainted.
- A challenge with counts that was already awarded when a bookmark was made is locked for anyone who resumes it without that award.
- A bookmark fits its own conditions on another size of memory. Any other set needs the same size, and the same value in each field that both sets read.
- In another set, the kept challenges and runs come back, and the others start as after a `load`. `resume` returns `:resumed` if all are kept, as in an empty set, and `:history_lost` if none is.
- A bookmark from before sets could change only fits the conditions that made it, and those versions can't read today's.
- The first versions never tainted a run, and later ones only tainted those whose starts have counts. Their bookmarks taint no others, even one that was made just after a `load`. Such a bookmark keeps the counts that it has for a start, unless the reset holds in its state.

### Changing the set
- `revise` plays no frame, and from then on positions are those of the new lists. It fails as `new` does. If a field that both sets read has another value than before, the set changes and the awards carry over, but the rest is a `load`.
- Each step of the pairing goes in list order. Conditions are the same if the goal, pause, reset and measure are all equal as data, so reordering an `all_of` changes them. Runs pair likewise, ignoring their splits' titles.
- Removed awards are paired with the new challenges in the same three steps, in the order of their removal, and each is handed to one. They last through loads and restarts, but aren't in a bookmark.
- A removed challenge's award only goes to a new one. One that's renamed or mended into a copy of it is still another challenge, with an award of its own to earn.
- After a `revise`, or a `resume` from another set, a mended or new one uses the counts and previous values that it shares with a kept one. So a challenge can show progress at once, and be armed or unlocked by something that has really just happened. It waits as long as after a `load`, and takes nothing from one that was mended or removed.
- Two challenges share a count if they count the same condition in the same way, up to any number, and have the same pause and reset. A run's counts are its own. Any two share the `previous()` of the same value, or the `begins()` of the same condition.
- Where the old set had no use for a shared count or previous value just then, as when it belongs to another level, a mended or new one may get the load's zero or guess after all.
