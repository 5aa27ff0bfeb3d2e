# Notes

## Open questions
- **How far does "by itself" go when a state is loaded?** We take it strictly. A goal that's already met in the loaded state isn't awarded until it has been unmet and then met again. But a state saved one frame short of a goal still earns the award when that frame is played.
- **Does a reset work during a pause?** SPEC.md doesn't say. Here it does, so quitting from a pause menu ends the attempt.

## Rules that must always hold
1. Nobody gets the same award twice, and nobody loses one.
2. If I break a challenge's rule on the frame that I finish it, I don't get the award.
3. Loading a saved state never gives me an award by itself.
4. I get exactly the awards, progress and split times that I'd get if every condition were checked on every frame.
5. While a challenge or a run is paused, nothing counts toward it.
6. Thousands of challenges take less time than the game does.
