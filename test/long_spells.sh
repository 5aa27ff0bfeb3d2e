#!/bin/sh
# Plays the benchmark's long spells, and checks each digest against the one that the first engine gave.
# coin_hop ends on a resume, so its digest is that engine's with each time at the end marked as spliced.
set -e
stet build bench/main.stet -o tmp/long_spells
tmp/long_spells coin_hop large no_levels flicker | tee tmp/long_spells.txt
digests=$(sed -n 's/.*digest //p' tmp/long_spells.txt | tr '\n' ' ')
test "$digests" = "a0d18d610f47f2fd 864bbc2097d8f209 d425dbd56143b52e f5cd611ea2c569f1 "
