#!/bin/sh
# Checks the results, the size and the speed of a change to a large set.
set -e
stet build bench/changing.stet -o tmp/changing
tmp/changing
