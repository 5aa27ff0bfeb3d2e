#!/bin/sh
# A .stet script is run without optimization, so this builds the speed test as a host would.
set -e
stet build bench/speed.stet -o tmp/speed
tmp/speed
