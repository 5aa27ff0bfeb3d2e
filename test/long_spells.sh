#!/bin/sh
# Plays the benchmark's long spells, and checks each digest against the one that the first engine gave.
set -e
stet build bench/main.stet -o tmp/long_spells
tmp/long_spells coin_hop large no_levels flicker | tee tmp/long_spells.txt
digests=$(sed -n 's/.*digest //p' tmp/long_spells.txt | tr '\n' ' ')
test "$digests" = "ac3bcb5a09245ae7 864bbc2097d8f209 d425dbd56143b52e f5cd611ea2c569f1 "
