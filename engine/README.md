# The engine
It compiles conditions into one flat graph with shared reads, and reevaluates only what a frame affects. circuit.stet is the way in.

| Files | Their job |
|-|-|
| compiler, wiring, program | Turn conditions into one list of shared nodes |
| lookback, doubt, waits | Say how long each challenge and run has to wait after a `load` |
| sure_reset | Says whether a reset lifts a lock or a taint |
| pulses, pulse_table | Find the goals that can only be met as something begins, and look them up then |
| scenes | Works out which field is the level, and which others can sleep through the levels that don't need them |
| layout | Shares the nodes out among the fields, the numbers, the logic and the counters |
| clearing | Adds the gates that say whether a reset's clearing would meet a goal |
| mirror, fields, numbers | Find the bytes that changed, and the comparisons that they flip |
| logic | Spreads those flips through AND gates |
| counters | Keeps counts in rows of 32, which sleep until something changes |
| listing, slot | Identify the program, its counts and its previous values to bookmarks |
| circuit and its parts | Run them all, and say which challenges and runs need a look |

## Speed
bench/main.stet times the cartridge's calls, compiling included, on long spells of play. These times are from one core of an AMD EPYC, where Coin Hop itself takes 2.5 µs a frame.

| Spell | What it is | In all | A frame |
|-|-|-:|-:|
| `coin_hop` | Four hours with 20,000 challenges and 50 runs, and progress, bookmarks and resumes | 0.5 s | 0.5 µs |
| `large` | An hour of a game with 64 KB and 30 levels, whose 5,000 challenges read 10,000 scattered fields | 0.3 s | 1.4 µs |
| `no_levels` | The same, but every challenge counts in every level | 2.4 s | 11 µs |
| `flicker` | 10,000 frames, on each of which 5,000 counts start or stop | 15 ms | 1.3 µs |
| `tiny` | Four hours with five challenges and a run | 55 ms | 0.06 µs |

Without AVX-512, the first two take 0.6 s and 0.5 s. In `coin_hop`, a resume takes 0.3 ms just after a `load`, and 5 ms from another set. Fields stay awake while the level keeps changing, and every field is copied on every frame, for previous values and bookmarks.
