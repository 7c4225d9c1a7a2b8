#!/bin/sh
# The longer jobs of bench/pairs.stet, which test/pairs.sh leaves out. Run it from the top.
set -e
mkdir -p tmp
stet build bench/pairs.stet -o tmp/slow_pairs

answer=$(tmp/slow_pairs periods)
[ "$answer" = "[5ms] give 0.0915960040, of 21" ] || { echo "periods gave: $answer"; exit 1; }
